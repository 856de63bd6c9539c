// The Silent Moving Partner: takes over the terminal, and runs the game until the player quits.
import cli
import io
import screen_io { ScreenIo }
import terminal
import extra/term_ui as ui
import ./app { App }
import ./houses { House }
import ./view

// Carry furniture with a partner who has to guess where it goes.
data Options {
  house: HouseNumber = 1,  // start at this house
  seed: u64?,              // get the same rooms each time
}

type HouseNumber = Int where 1 <= it <= House.all.size

Options is cli.Cli

// Few enough that a seed is easy to type in again.
const random_seeds = 100_000

// How long the program has to finish after a signal such as SIGTERM.
const time_to_stop = 5s

// Takes over the terminal, runs the view until it ends, and then puts the terminal back.
fn run_on_screen(edit app: App) -> ui.Ending {
  (ending, received) = terminal.full_screen(time_to_stop, screen => with ScreenIo = screen.io() {
    ui.run(edit app, (edit draft, edit provider) => with ui.View = edit provider {
      view.show(edit draft)
    })
  })

  // If a signal stopped the program, it exits by that signal once main has returned.
  if received is some(signal) { Signals.exit_with_signal(signal) }
  ending
}

fn main() -> u8 {
  options = cli.read<Options>("movers") catch e { return cli.report(e) }
  seed = options.seed else u64(Random.below(random_seeds))
  var app = App { ..App.new(House.all[options.house - 1], seed), is_help_open: true }
  ending = run_on_screen(edit app) catch e {
    return io.report(1, "movers: can't use the terminal: {e}")
  }

  match ending {
    :quit => {
      Console.print("To play this house again, add --house {Int(app.house) + 1} --seed {app.seed}")
      0
    }
    :interrupted => 130  // as a shell reports Ctrl-C
  }
}
