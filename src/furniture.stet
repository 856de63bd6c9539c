// The pieces of furniture, and their shapes.
import ./geometry { Tile }

// A drawing has one character for each tile, and faces east. `@` is your end, `&` is the partner's,
// and `o` is the hub, on which the piece pivots.
pub table Piece | title: Str        | drawing: Str {
  sofa          | "sofa"            | "@=o=&"
  desk          | "corner desk"     | "@=o\n  =\n  &"
  carpet        | "rolled carpet"   | "@===o=&"
  piano         | "grand piano"     | "@=o=&\n  =\n  ="
  giraffe       | "stuffed giraffe" | "=\n=\n@=o=&"
  harp          | "harp"            | "@=o\n  =\n  ==&"
}

// Offsets from the hub. The body includes both ends, where the carriers stand.
pub data Shape { body: List<Tile>, your_end: Tile, partner_end: Tile }

pub fn Piece.shape(self) -> Shape {
  hub = find_marks(@drawing, "o")[0]
  Shape {
    body: find_marks(@drawing, "@&o=").map(tile => tile.minus(hub)),
    your_end: find_marks(@drawing, "@")[0].minus(hub),
    partner_end: find_marks(@drawing, "&")[0].minus(hub),
  }
}

fn find_marks(drawing: Str, marks: Str) -> List<Tile> {
  var tiles = List<Tile>()
  for y, line in drawing.lines() {
    for x, mark in line.bytes {
      if marks.bytes.has(mark) { tiles.push(Tile { x, y }) }
    }
  }

  tiles
}

test "a shape is measured from its hub" {
  shape = Piece.desk.shape()
  expect shape.your_end == Tile { x: -2, y: 0 } and shape.partner_end == Tile { x: 0, y: 2 }
  expect shape.body.size == 5
}

test "both carriers stand on squares" {
  shape = each(Piece.all).shape()
  expect [shape.your_end, shape.partner_end].all(end => end.x % 2 == 0 and end.y % 2 == 0)
}
