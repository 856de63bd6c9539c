import math { pi }
import ./furniture { Piece }

const flat = """
    #############
    #.....#kkkkk#
    #.....#kkkkk#
    #..>..:kkkkk#
    #.....#kkkkk#
    #.....#kkkkk#
    #############
    """

const pillared_hall = """
    #######
    #..>..#
    #.....#
    #.....#
    #...#.#
    #.....#
    #######
    """

fn pose_at(x: Int, y: Int, facing: Direction) -> Pose { Pose { hub: Tile { x, y }, facing } }

fn sofa_moved(pose: Pose, move: Move) -> Pose? {
  moved(Plan.parse(flat), Piece.sofa.shape(), pose, move)
}

test "a sofa goes through a narrow door lengthwise, but not sideways" {
  expect sofa_moved(pose_at(3, 3, :east), :step(:east)) == pose_at(5, 3, :east)
  expect sofa_moved(pose_at(5, 3, :south), :step(:east)) is none
}

test "a pivot needs room on the way, and not just at its end" {
  expect sofa_moved(pose_at(3, 3, :east), :pivot(:clockwise)) == pose_at(3, 3, :south)
  expect fits(Plan.parse(flat), Piece.sofa.shape(), pose_at(5, 3, :south))
  expect sofa_moved(pose_at(5, 3, :east), :pivot(:clockwise)) is none
}

test "a swing leaves your end where it is" {
  expect sofa_moved(pose_at(3, 1, :east), :swing(:clockwise)) == pose_at(1, 3, :south)
}

test "a swing needs room on the way too" {
  pillared = Plan.parse(pillared_hall)
  (shape, start) = (Piece.sofa.shape(), pose_at(3, 1, :east))
  expect fits(pillared, shape, start) and fits(pillared, shape, pose_at(1, 3, :south))
  expect moved(pillared, shape, start, :swing(:clockwise)) is none
}

test "a piece in a doorway isn't inside the room yet" {
  (plan, shape) = (Plan.parse(flat), Piece.sofa.shape())
  expect not is_inside(plan, shape, pose_at(7, 3, :east), :kitchen)
  expect is_inside(plan, shape, pose_at(9, 3, :east), :kitchen)
}

// A slow model, which plays a move in small frames with real angles, and lists the tiles touched.
fn filmed(shape: Shape, pose: Pose, move: Move) -> Set<Tile> {
  center = if move is :swing(_) { pose.place(shape.your_end) } else { pose.hub }
  var touched = Set<Tile>()
  for part in shape.body {
    start = pose.place(part).minus(center)
    (x, y) = (F64(start.x), F64(start.y))
    for frame in 1..=400 {
      done = F64(frame) / 400.0
      (dx, dy) = match move {
        :step(way) => (x + 2.0 * done * F64(way.offset.x), y + 2.0 * done * F64(way.offset.y))
        :pivot(spin) | :swing(spin) => {
          angle = done * pi / if spin is :clockwise { 2.0 } else { -2.0 }
          (x * angle.cos() - y * angle.sin(), x * angle.sin() + y * angle.cos())
        }
      }

      touched.add(center.plus(Tile { x: nearest(dx), y: nearest(dy) }))
    }
  }

  touched
}

fn nearest(number: F64) -> Int { number.round().to_int() else panic("it isn't finite") }

test "a move is stopped by just the tiles that a film of it touches" {
  shape = each(Piece.all).shape()
  pose = pose_at(21, 21, each(Direction.all))
  no_floor = Plan.parse(">")
  standing = Set.of(shape.body.map(part => pose.place(part)))
  for move in all_moves {
    hit = Set.of(obstacles(no_floor, shape, pose, move))
    expect hit.union(standing) == filmed(shape, pose, move).union(standing)
    expect shape.body.all(part => hit.has(end_of(shape, pose, move).place(part)))
  }
}
