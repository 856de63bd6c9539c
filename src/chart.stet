// All that the floor plan says about carrying one piece: where it can go, and how far it is from
// each room. A chart is the same whichever room the piece is for.
import ./furniture { Piece, Shape }
import ./geometry { Tile }
import ./motion { Move, Pose, all_moves, your_moves }
import ./plan { Plan, Room }

// The way to one room.
pub type Route { pub readonly room: Room, pub readonly middle: Tile, distances: Map<Pose, Size> }

pub type Chart {
  pub readonly plan: Plan,
  pub readonly piece: Piece,
  pub readonly shape: Shape,
  pub readonly start: Pose,
  // The poses that your own moves can reach from the start.
  pub readonly poses: Set<Pose>,
  // For each of them that has all of the piece in one room, that room. It's stored because a search
  // asks about it for every move that the partner weighs, and a lookup is quicker than the plan.
  rooms: Map<Pose, Room>,
  links: Map<(Pose, Move), Pose>,
  // One for each room that the piece can be got into.
  pub readonly routes: List<Route>,
}
  claim motion.fits(@plan, @shape, @start)
  claim every _, end in @links { motion.fits(@plan, @shape, end) }
  // The links only remember what the walls allow.
  claim every link, end in @links { motion.moved(@plan, @shape, link.0, link.1) == end }
  claim lists_rooms(@plan, @shape, @poses, @rooms)
  // No move leaves the chart, and only a wall can stop one of yours.
  claim @poses.has(@start) and every link, end in @links { @poses.has(link.0) and @poses.has(end) }
  claim every pose in @poses {
    every move in your_moves {
      @links.get((pose, move)) == motion.moved(@plan, @shape, pose, move)
    }
  }
  // Wherever the piece gets to, there's a way from there to each room.
  claim every route in @routes {
    every pose in @poses { route.covers(pose) }
  }

pub fn Chart.new(plan: Plan, piece: Piece) -> Chart {
  claim identical(result.plan, plan) and result.piece == piece and result.shape == piece.shape()

  shape = piece.shape()
  start = Pose { hub: plan.entrance, facing: :east }
  if not motion.fits(plan, shape, start) { panic("a piece doesn't fit at the entrance") }

  poses = reachable_poses(plan, shape, start)
  rooms = find_rooms(plan, shape, poses)
  links = link_poses(plan, shape, poses)
  var chart = Chart { plan, piece, shape, start, poses, rooms, links, routes: [] }
  for room in plan.rooms() {
    distances = chart.distances_to(room)
    if distances.is_empty() { continue }
    if not chart.poses.all(pose => distances.has(pose)) { panic("a piece could get stranded") }
    chart.routes.push(Route { room, middle: plan.middle_of(room), distances })
  }

  chart
}

spec fn leads_only_to(
  plan: Plan,
  shape: Shape,
  pose: Pose,
  moves: [Move],
  poses: Set<Pose>,
) -> Bool {
  every move in moves {
    if motion.moved(plan, shape, pose, move) is some(next) { poses.has(next) }
  }
}

fn reachable_poses(plan: Plan, shape: Shape, start: Pose) -> Set<Pose> {
  claim result.has(start)
  claim every pose in result { leads_only_to(plan, shape, pose, your_moves, result) }

  var poses = Set.of([start]), waiting: List<Pose> = [start]
  while waiting.pop() is some(pose) {
    invariant every known in poses {
      waiting.has(known) or leads_only_to(plan, shape, known, your_moves, poses)
    }

    for at, move in your_moves {
      invariant poses.has(start) and leads_only_to(plan, shape, pose, your_moves[..at], poses)
      invariant every known in poses {
        known == pose or waiting.has(known) or leads_only_to(plan, shape, known, your_moves, poses)
      }

      if motion.moved(plan, shape, pose, move) is some(next) and not poses.has(next) {
        poses.add(next)
        waiting.push(next)
      }
    }
  }

  poses
}

spec fn lists_rooms(plan: Plan, shape: Shape, poses: Set<Pose>, rooms: Map<Pose, Room>) -> Bool {
  opaque
  every pose in poses {
    every room: Room {
      (rooms.get(pose) == room) == motion.is_inside(plan, shape, pose, room)
    }
  }
}

fn find_rooms(plan: Plan, shape: Shape, poses: Set<Pose>) -> Map<Pose, Room> {
  claim lists_rooms(plan, shape, poses, result)

  var rooms = Map<Pose, Room>()
  for pose in poses {
    invariant every known, room in rooms { room_around(plan, shape, known) == room }

    if room_around(plan, shape, pose) is some(room) { rooms[pose] = room }
  }

  rooms
}

// Only the room that one part of the piece is in can have all of it.
fn room_around(plan: Plan, shape: Shape, pose: Pose) -> Room? {
  claim every room: Room {
    (result == room) == motion.is_inside(plan, shape, pose, room)
  }

  :room(room) = plan.ground(pose.place(shape.body[0])) else return none
  if motion.is_inside(plan, shape, pose, room) { room } else { none }
}

// A swing to any other pose is left out, so the partner can't wedge the piece where you'd be stuck.
fn link_poses(plan: Plan, shape: Shape, poses: Set<Pose>) -> Map<(Pose, Move), Pose> {
  claim every _, end in result { motion.fits(plan, shape, end) }
  claim every link, end in result { motion.moved(plan, shape, link.0, link.1) == end }
  claim every link, _ in result { poses.has(link.0) }
  claim every _, end in result { poses.has(end) }
  claim every pose in poses {
    every move in your_moves {
      if motion.moved(plan, shape, pose, move) is some(next) and poses.has(next) {
        result.get((pose, move)) == next
      }
    }
  }

  var links = Map<(Pose, Move), Pose>()
  for pose in poses {
    for move in all_moves {
      if motion.moved(plan, shape, pose, move) is some(next) and poses.has(next) {
        links[(pose, move)] = next
      }
    }
  }

  links
}

// Whether some room has all of the piece at `from`, but not at `to`.
pub spec fn takes_it_out(plan: Plan, shape: Shape, from: Pose, to: Pose) -> Bool {
  any room: Room {
    motion.is_inside(plan, shape, from, room) and not motion.is_inside(plan, shape, to, room)
  }
}

// Returns the pose after a move, or none if it can't be made.
pub fn Chart.moved(self, pose: Pose, move: Move) -> Pose? {
  claim if result is some(end) {
    @fits(end) and @poses.has(end) and motion.moved(@plan, @shape, pose, move) == end
  }

  claim if @poses.has(pose) and move is not :swing(_) {
    result == motion.moved(@plan, @shape, pose, move)
  }

  @links.get((pose, move))
}

pub fn Chart.fits(self, pose: Pose) -> Bool { motion.fits(@plan, @shape, pose) }

pub fn Chart.is_inside(self, pose: Pose, room: Room) -> Bool {
  motion.is_inside(@plan, @shape, pose, room)
}

pub fn Chart.is_in_a_room(self, pose: Pose) -> Bool {
  claim if @poses.has(pose) {
    result == any room: Room { @is_inside(pose, room) }
  }

  @rooms.has(pose)
}

// Whether a move from one pose to another takes any of the piece out of a room that it's all in.
pub fn Chart.leaves_room(self, from: Pose, to: Pose) -> Bool {
  claim every move: Move {
    if @moved(from, move) == to { result == takes_it_out(@plan, @shape, from, to) }
  }

  @rooms.get(from) is some(room) and @rooms.get(to) != room
}

pub proof fn Chart.stays_inside(self, from: Pose, move: Move, to: Pose, room: Room) {
  require @moved(from, move) == to and not @leaves_room(from, to)
  claim if @is_inside(from, room) returns true and @is_inside(to, room) returns is_still_inside {
    is_still_inside
  }
}

pub fn Chart.poses_inside(self, room: Room) -> List<Pose> {
  @rooms.filter_map((pose, around) => if around == room { pose } else { none })
}

// Returns how many of your moves it takes to get from each pose to wholly inside a room. Every move
// can be undone by another, so this searches outward from the room.
fn Chart.distances_to(self, room: Room) -> Map<Pose, Size> {
  inside = @poses_inside(room)
  var distances = Map.of(inside, pose => (pose, Size(0))), waiting = Deque.of(inside)
  while waiting.pop_front() is some(pose) {
    distance = distances[pose] + 1
    for move in your_moves {
      if @moved(pose, move) is some(next) and not distances.has(next) {
        distances[next] = distance
        waiting.push_back(next)
      }
    }
  }

  distances
}

pub spec fn Route.covers(self, pose: Pose) -> Bool { @distances.has(pose) }

// Returns how many moves you'd need to get the piece into the room with no help.
pub fn Route.distance(self, pose: Pose) -> Int {
  proved require @covers(pose)
  claim never panics

  @distances.get(pose) else panic("the pose isn't on the chart")
}
