// These tests run the real main on a fake terminal. Time is simulated, so waiting takes no time.
import sockets { FakeSignals }
import system { FakeEnv, FakeLog, FakeStdin, FakeStdout }
import unix { FakeTerminal }
import ./player { folly_win }

with Env = FakeEnv.new(),
  Log = FakeLog.new(),
  Signals = FakeSignals.new(),
  Stdin = FakeStdin { input: [], stays_open: true },
  Stdout, Console = FakeStdout.new(),
  Terminal = FakeTerminal.new()

test "q quits, and the terminal is put back" {
  // If the q were lost, the program would rightly keep running.
  run_as_written()
  Stdin.after(2s, "q")
  expect main() == 0 and Terminal.mode is :normal
  expect Stdout.out.contains("The Silent Moving Partner")
}

test "--house chooses where to start, and quitting says how to come back" {
  run_as_written()
  Env.arguments = ["--house", "5", "--seed", "42"]
  Stdin.after(1s, "q")
  expect main() == 0 and Stdout.out.contains("The Folly")
  expect Stdout.out.ends_with("add --house 5 --seed 42\n")
}

test "after the last house and a new game, quitting gives the next seed" {
  run_as_written()
  Env.arguments = ["--house", "5", "--seed", "1"]
  Stdin.after(1s, "\r{folly_win}nq")
  expect main() == 0
  expect Stdout.out.ends_with("To play this house again, add --house 1 --seed 2\n")
}

test "--seed chooses the rooms" {
  run_as_written()
  seed: u64 = each(42, 43, 44)
  Env.arguments = ["--seed", "{seed}"]
  Stdin.after(1s, "q")
  room = App.new(:bungalow, seed).job.errands[0].room
  expect main() == 0 and Stdout.out.contains("sofa → ★ {room.title}")
}

test "the README's keys deliver the first piece" {
  run_as_written()
  Env.arguments = ["--house", "1", "--seed", "1"]
  Stdin.after(1s, "\rdsdddddd\r")
  Stdin.after(2s, "q")
  expect main() == 0 and Stdout.out.contains("It's in! You both go back for the corner desk.")
}

test "a house that doesn't exist is refused" {
  Env.arguments = ["--house", each("0", "6")]
  expect main() == 2
}

test "Ctrl-C isn't a success" {
  run_as_written()
  Stdin.after(1s, "\x03")
  expect main() == 130
}

test "the terminal is put back after SIGTERM" {
  run_as_written()  // If the signal were lost, the program would rightly keep running.
  Signals.after(1s, :term)
  _ = main()
  expect Terminal.mode is :normal and Signals.exit_signal == :term
}

test "it says so if there's no terminal" {
  Terminal.attached = false
  expect main() == 1 and Log.lines.any(line => line.contains("can't use the terminal"))
}
