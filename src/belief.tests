fn opinion_after(moves: [List<Int>]) -> Opinion {
  var belief = Belief.new(3)
  for fits in moves { belief = belief.after(fits) }
  belief.opinion()
}

test "moves that fit several rooms alike leave the partner torn" {
  expect opinion_after([]) == :torn
  expect opinion_after([[6, 6, -6], [6, 6, -6]]) == :torn
  expect Belief.new(3).after([6, 6, -6]).favorites() == [0, 1]
}

test "a slight lead is a hunch, and more makes the partner sure" {
  expect opinion_after([[5, 6, 5]]) == :hunch(1)
  expect opinion_after([[5, 6, 5], [5, 6, 5]]) == :sure(1)
}

test "however long it was sure, three of the least clear steps change its mind" {
  convinced: List<List<Int>> = List.filled(100, [6, -6, -6])
  clear: List<Int> = [-2, 2, -2]
  expect opinion_after(convinced + [clear, clear]) == :sure(0)
  expect opinion_after(convinced + [clear, clear, clear]) == :hunch(1)
}

test aim {
  :east, Tile { x: 9, y: 3 }  => 2
  :east, Tile { x: 3, y: -9 } => 1
  :east, Tile { x: 1, y: 9 }  => 0
  :north, Tile { x: 9, y: 3 } => -1
  :north, Tile { x: 0, y: 3 } => -2
}
