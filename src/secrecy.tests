// The partner never peeks: nothing but the header and the star depends on a piece's room.
import extra/tui { Style }
import ./carry { Action }
import ./fixtures { chart_of }
import ./houses { House }
import ./job { Errand, Job }
import ./plan { Plan, Room }
import ./player { PaintedCell, Screen, best_keys, player_bound_for }

test "the partner does the same whichever room the piece is for" (actions: List<Action>) {
  sofa = chart_of(:bungalow, :sofa)
  var a = Job.new([Errand.new(sofa, :kitchen)], 100), b = Job.new([Errand.new(sofa, :nursery)], 100)
  for action in actions.first_items(100) {
    outcomes = [a.play(action), b.play(action)]
    if outcomes.has(:delivered) { return }
    expect a.carry.pose == b.carry.pose and a.carry.belief == b.carry.belief
  }
}

// Returns the screen below the header, with these rooms' names blanked out, and any star in them.
// Empty floor there keeps only its background, which is all that can be seen of it.
fn without_stars(screen: Screen, rooms: [Room], plan: Plan) -> List<List<PaintedCell>> {
  var cells = copy screen.cells
  for room in rooms {
    name_row = screen.top + plan.tiles_of(room)[0].y + 1
    for row, edit line in cells {
      for column, edit cell in line {
        if plan.ground(screen.tile_at(column, row)) != :room(room) { continue }
        if row == name_row or cell.glyph == '★' or (cell.glyph == ' ' and not cell.style.reverse) {
          cell = PaintedCell { glyph: ' ', style: Style { background: cell.style.background } }
        }
      }
    }
  }

  copy cells[1..]
}

fn header_styles(screen: Screen) -> List<Style> {
  var styles = screen.cells[0].map(cell => cell.style)
  styles.dedup()
  styles
}

test "but for the header and the star, the screen is the same whichever room the piece is for" {
  house = each(House.all)
  chart = chart_of(house, house.pieces[0])
  for index, route in chart.routes {
    rooms = [route.room, chart.routes[(index + 1) % chart.routes.size].room]
    var right = player_bound_for(house, chart, rooms[0])
    var wrong = player_bound_for(house, chart, rooms[1])

    // This bumps a wall, rests at the entrance, goes to the first room, and wavers there.
    best = best_keys(right.app.job.errands[0])
    for key in ["aaa", "\r", "dd", "\r"] + best[..best.size - 1] + [" ", "z", "w", "a", "s"] {
      seen = [right.press(key), wrong.press(key), right.see_answer(), wrong.see_answer()]
      shown = seen.map(screen => without_stars(screen, rooms, chart.plan))
      expect shown[0] == shown[1] and shown[2] == shown[3]
      expect header_styles(seen[0]) == header_styles(seen[1])
    }
  }
}
