import ./fixtures { each_chart }

const flat = """
    ###################
    #ppppp#.....#kkkkk#
    #ppppp#.....#kkkkk#
    #ppppp:..>..:kkkkk#
    #ppppp#.....:kkkkk#
    #ppppp#.....:kkkkk#
    ###################
    """

fn rooms_for(piece: Piece) -> List<Room> {
  Chart.new(Plan.parse(flat), piece).routes.map(route => route.room)
}

test "a room is left out if the piece can't get through its door" {
  expect rooms_for(:sofa) == [:kitchen, :pantry]
  expect rooms_for(:piano) == [:kitchen]
}

test "a distance counts the moves until all of the piece is inside" {
  chart = Chart.new(Plan.parse(flat), :sofa)
  expect chart.routes[0].distance(chart.start) == 3
  expect chart.routes[0].distance(Pose { ..chart.start, facing: :south }) == 4
}

test "from anywhere, one of your own moves leads a step nearer to each room" {
  chart = each_chart()
  for route in chart.routes {
    for pose in chart.poses {
      here = route.distance(pose)
      nearby = your_moves.filter_map(move => chart.moved(pose, move)).map(p => route.distance(p))
      expect (here == 0) == chart.is_inside(pose, route.room)
      expect (here == 0 or nearby.has(here - 1)) and nearby.all(next => (next - here).abs() <= 1)
    }
  }
}

test "the partner considers just the rooms that the piece can be carried into" {
  chart = each_chart()
  expect chart.routes.map(route => route.room)
    == Room.all.filter(room => chart.poses.any(pose => chart.is_inside(pose, room)))
}
