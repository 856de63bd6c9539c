// A house's floor plan: its walls, halls, doorways and rooms.
//
// Walls are thin. A tile whose x and y are both odd is a *square*, where someone can stand. The
// tiles between the squares are where walls and doorways go, so one step covers two tiles.
import ./geometry { Tile }

pub table Room | letter: Char | title: Str {
  aviary       | 'a'          | "aviary"
  bedroom      | 'b'          | "bedroom"
  conservatory | 'c'          | "conservatory"
  dining_room  | 'd'          | "dining room"
  gallery      | 'g'          | "gallery"
  kitchen      | 'k'          | "kitchen"
  lounge       | 'l'          | "lounge"
  music_room   | 'm'          | "music room"
  nursery      | 'n'          | "nursery"
  office       | 'o'          | "office"
  pantry       | 'p'          | "pantry"
  study        | 's'          | "study"
  bathroom     | 't'          | "bathroom"
  workshop     | 'w'          | "workshop"
}

// A fixture is something built in, such as a staircase or a chimney.
pub type Ground = outside | wall | fixture | hall | doorway | room(Room)

pub type Plan {
  rows: List<List<Ground>>,
  // The square where each piece of furniture arrives.
  pub readonly entrance: Tile,
}

// Reads a drawing, which has one character for each tile, and `>` at the entrance. Drawings are
// part of the program, so a mistake in one is a bug.
pub fn Plan.parse(drawing: Str) -> Plan {
  var rows = List<List<Ground>>(), entrance: Tile? = none
  for y, line in drawing.lines() {
    marks = line.char_list()
    if marks.find('>') is some(x) { entrance = Tile { x, y } }
    rows.push(marks.map(ground_for))
  }

  Plan { rows, entrance: entrance else panic("a plan has no entrance") }
}

fn ground_for(mark: Char) -> Ground {
  match mark {
    ' ' => :outside
    '#' => :wall
    '%' => :fixture
    '.' | '>' => :hall
    ':' => :doorway
    else => :room(Room.all.first_where(room => room.letter == mark) else panic("an unknown mark"))
  }
}

pub fn Plan.width(self) -> Size { @rows.map(row => row.size).max() else 0 }

pub fn Plan.height(self) -> Size { @rows.size }

pub fn Plan.ground(self, tile: Tile) -> Ground {
  row = @rows.get(tile.y) else return :outside
  row.get(tile.x) else :outside
}

pub fn Plan.is_floor(self, tile: Tile) -> Bool { @ground(tile) is :hall | :doorway | :room(_) }

pub fn Plan.rooms(self) -> List<Room> {
  Room.all.filter(room => @rows.any(row => row.has(:room(room))))
}

// Returns a room's tiles in reading order.
pub fn Plan.tiles_of(self, room: Room) -> List<Tile> {
  var tiles = List<Tile>()
  for y, row in @rows {
    for x, ground in row {
      if ground == :room(room) { tiles.push(Tile { x, y }) }
    }
  }

  tiles
}

// Returns the tile at the middle of one of this plan's rooms.
pub fn Plan.middle_of(self, room: Room) -> Tile {
  tiles = @tiles_of(room)
  Tile { x: tiles.sum(tile => tile.x) / tiles.size, y: tiles.sum(tile => tile.y) / tiles.size }
}
