const flat = """
    #########
    #kkk#%%%#
    #kkk#####
    #kkk:.>.#
    #######
    """

test "a drawing is read tile by tile" {
  plan = Plan.parse(flat)
  expect (plan.width(), plan.height()) == (9, 5)
  expect plan.entrance == Tile { x: 6, y: 3 }
  expect plan.rooms() == [:kitchen]
  expect plan.middle_of(:kitchen) == Tile { x: 2, y: 2 }
}

test "only halls, doorways and rooms are floor" {
  plan = Plan.parse(flat)
  expect every x in 0..9 { plan.is_floor(Tile { x, y: 3 }) == (1 <= x <= 7) }
  expect plan.ground(Tile { x: 5, y: 1 }) == :fixture and not plan.is_floor(Tile { x: 5, y: 1 })
}

test "whatever isn't drawn is outside" {
  (x, y) = each((-1, 0), (0, -1), (8, 4), (9, 0), (0, 5))
  expect Plan.parse(flat).ground(Tile { x, y }) == :outside
}

test "each room has its own letter" {
  expect Set.of(Room.all.map(room => room.letter)).size == Room.all.size
}
