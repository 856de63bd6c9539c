// The plan shows the star or its arrow, and neither hides the piece, a carrier or the sign.
import ./app { App }
import ./carry { Carry }
import ./chart { Chart }
import ./fixtures { chart_of }
import ./furniture { Piece }
import ./geometry { Direction, Tile }
import ./houses { House }
import ./motion { Pose }
import ./picture { along_best_play, cells_showing, drawn }
import ./player { PaintedCell, Player }

test "the header and the star move on to each piece's room" {
  house = each(House.all)
  var starred = List<Room>()
  along_best_play(house, (screen, job, _) => {
    errand = job.errands[job.deliveries.size]
    number = "{job.deliveries.size + 1}/{house.pieces.size}"
    task = "{errand.chart.piece.title} → ★ {errand.room.title} par {errand.par}"
    expect screen.line(0)
      == "{house.title} {number} {task} {job.budget - job.steps_used} steps left"
    expect screen.cells[1..].sum(row => row.count(cell => cell.glyph == '★')) == 1
    expect screen.find('★') is some(tile) and house.plan().ground(tile) == :room(errand.room)
    starred.push_unique(errand.room)
  })

  expect starred.size == house.pieces.size
}

// These go clockwise from the east, 45 degrees apart.
const arrows = "→↘↓↙←↖↑↗"

test "an arrow on the edge points to the star just when that's off screen, and spares the piece" {
  set_time_limit(120s)
  house = each(House.all)
  (columns, rows) = each((30, 5), (40, 9), (40, 21))
  carry = Carry.new(chart_of(house, house.pieces[0]))
  for route in carry.chart.routes {
    // The whole plan is drawn at the same scale here, so it shows how far the star is from YOU.
    whole = drawn((77, house.plan().height()), carry, carry.pose, route.room)
    (star, start) = (cells_showing(whole, "★")[0], cells_showing(whole, "Y")[0])
    for index in 0..carry.chart.poses.size by 23 {
      pose = carry.chart.poses.keys()[index]
      cells = drawn((columns, rows), carry, pose, route.room)
      hub = Layout.new(house.plan(), columns, rows, pose.hub).area(pose.hub)
      you = carry.pose.place(carry.chart.shape.your_end)
      home = Cell {
        column: hub.column + 2 * (you.x - pose.hub.x) + star.column - start.column,
        row: hub.row + you.y - pose.hub.y + star.row - start.row,
      }

      found = cells_showing(cells, arrows)
      var unmarked = drawn((columns, rows), carry, pose, none)
      if 0 <= home.column < columns and 0 <= home.row < rows {
        [shown] = cells_showing(cells, "★") else panic("there isn't just one star")

        // If it's covered, it moves by no more than a square's width.
        leeway = if is_load_or_sign(unmarked[home.row][home.column], house.pieces[0]) {
          3
        } else {
          0
        }

        shift = (shown.column - home.column).abs() + (shown.row - home.row).abs()
        expect found.is_empty() and shift <= leeway
        continue
      }

      [Cell { column, row }] = found else panic("there isn't just one arrow")
      expect column == 0 or column == columns - 1 or row == 0 or row == rows - 1
      heading = F64(45 * (arrows.char_list().find(cells[row][column].glyph) else panic("no arrow")))
      bearing = F64(2 * (home.row - row)).atan2(F64(home.column - column))
      expect (bearing - heading.to_radians()).cos() > 30.0.to_radians().cos()

      // Off the star's row, the arrow is all that the destination changes.
      covered = replace(edit unmarked[row][column], cells[row][column]).style
      for at, line in cells { expect at == home.row or line == unmarked[at] }
      expect not covered.reverse
      expect covered.background != palette.upholstery(house.pieces[0]).1.background
    }
  }
}

// Whether a cell shows some of the piece, either carrier or the partner's sign.
fn is_load_or_sign(cell: PaintedCell, piece: Piece) -> Bool {
  cell.style.reverse
    or cell.glyph == '♪'
    or cell.style.background == palette.upholstery(piece).1.background
}

// Whether any of the piece is on a room's floor, or so near that the partner's sign could be.
fn is_at(chart: Chart, pose: Pose, room: Room) -> Bool {
  chart.shape.body.any(part => {
    Direction.all.any(side => chart.plan.ground(pose.place(part).plus(side.offset)) == :room(room))
  })
}

// A terminal of 30 by 8 leaves the plan five rows, or three below the longest hint. There every
// pose is tried with every room. Where the whole plan fits, it's tried with the rooms that it's at.
test "wherever the piece is, the plan has one star or one arrow, which hides none of the load" {
  set_time_limit(120s)
  house = each(House.all)
  piece = each(house.pieces)
  size = each((30, 3), (30, 5), (80, 21), (120, 47))
  carry = Carry.new(chart_of(house, piece))
  chart = carry.chart
  for pose in chart.poses {
    unmarked = drawn(size, carry, pose, none)
    layout = Layout.new(chart.plan, size.0, size.1, pose.hub)
    for room in chart.routes.map(route => route.room) {
      is_whole = size.0 >= 80
      if is_whole and not is_at(chart, pose, room) { continue }

      cells = drawn(size, carry, pose, room)
      found = cells_showing(cells, "★{arrows}")
      expect found.size == 1
      for row, line in unmarked {
        for column, cell in line {
          if is_load_or_sign(cell, piece) { expect cells[row][column] == cell }
        }
      }

      Cell { column, row } = found[0]
      (mark, hidden) = (cells[row][column], unmarked[row][column])
      if is_whole { expect mark.glyph == '★' }
      if mark.glyph == '★' {
        expect chart.plan.tiles_of(room).any(tile => layout.area(tile).has(found[0]))
        expect mark.style.background == hidden.style.background
        expect hidden.glyph is not '·' | '∘' | '•'

        home = layout.name_area(chart.plan, room).centered("★ {room.title}").first_cell()
        expect (found[0] == home) == not is_load_or_sign(unmarked[home.row][home.column], piece)
        expect not (row == home.row and 2 <= column - home.column < 2 + room.title.size)
      }
    }
  }
}

test "the star steps aside for the sofa, and goes back once that has moved on" {
  var player = Player.new(App.new(:bungalow, 4))
  covered = player.after("dsddddx aad")
  expect cells_showing(copy covered.cells[1..], "★").size == 1
  expect covered.line(15).contains("┃ • YOU • • • • ┃")
  expect covered.line(16).contains("╹ ★▒▒▒dining room ┃")
  expect covered.line(17).contains("┊ • o • • • • ┃")
  expect covered.line(18).contains("┊ ▒▒▒ ┃")
  expect covered.line(19).contains("┊ • o_O? • • • • ┃")

  clear = player.after("d")
  expect cells_showing(copy clear.cells[1..], "★").size == 1
  expect clear.line(16).contains("╹ ★ d▒▒▒ng room ┃")
}

test "an arrow stands in for a covered star that has no free spot in view" {
  carry = Carry.new(chart_of(:folly, :harp))
  pose = Pose { hub: Tile { x: 3, y: 1 }, facing: :east }
  layout = Layout.new(carry.chart.plan, 3, 3, pose.hub)
  home = layout.name_area(carry.chart.plan, :office).centered("★ office").first_cell()
  cells = drawn((3, 3), carry, pose, :office)
  expect is_load_or_sign(cells[home.row][home.column], :harp)
  expect cells_showing(cells, "★").is_empty() and cells_showing(cells, arrows).size == 1
}

test "at 40 by 12, an arrow points to the courtyard's dining room" {
  var player = Player.new(App.new(:courtyard, 1))
  expect player.look_at((40, 12)).words().contains("↘")
    and not player.look_at((80, 24)).words().contains("↘")
}
