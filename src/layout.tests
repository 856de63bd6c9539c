import ./houses { House }

test "on any screen, tiles meet without overlapping, and walls are one cell thick" (
  house: House,
  columns: u8,
  rows: u8,
  x: u8,
  y: u8,
) {
  plan = house.plan()
  focus = Tile { x: x % plan.width(), y: y % plan.height() }
  layout = Layout.new(plan, columns, rows, focus)
  area = layout.area(focus)
  diagonal = layout.area(focus.plus(Tile { x: 1, y: 1 }))
  expect (diagonal.column, diagonal.row) == (area.column + area.columns, area.row + area.rows)

  // A square has room for a face, which is three cells wide.
  expect if focus.x % 2 == 0 { area.columns == 1 } else { area.columns >= 3 }
  expect if focus.y % 2 == 0 { area.rows == 1 } else { area.rows >= 1 }
}

fn is_on_screen(area: Area, columns: Int, rows: Int) -> Bool {
  0 <= area.column <= columns - area.columns and 0 <= area.row <= rows - area.rows
}

test "all of a plan is shown if there's room for it" (
  house: House,
  more_columns: u8,
  more_rows: u8,
) {
  (plan, columns, rows) = (house.plan(), 80 + Int(more_columns), 21 + Int(more_rows))
  layout = Layout.new(plan, columns, rows, plan.entrance)
  for corner in [Tile { x: 0, y: 0 }, Tile { x: plan.width() - 1, y: plan.height() - 1 }] {
    expect is_on_screen(layout.area(corner), columns, rows)
  }
}

test "a small screen shows the piece's hub, wherever that is" {
  plan = each(House.all).plan()
  (columns, rows) = each((8, 4), (30, 9), (79, 20), (200, 5), (10, 60))
  for y in 0..plan.height() {
    for x in 0..plan.width() {
      hub = Tile { x, y }
      expect is_on_screen(Layout.new(plan, columns, rows, hub).area(hub), columns, rows)
    }
  }
}
