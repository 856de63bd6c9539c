// These tests go through every piece in every house, and every room that it could be meant for.
import ./carry { Action, Carry }
import ./chart { Chart, Route }
import ./fixtures { chart_of }
import ./geometry
import ./job { Errand }
import ./solver { fewest_turns_among }

fn charts_of(house: House) -> List<Frozen<Chart>> {
  house.pieces.map(piece => chart_of(house, piece))
}

test "a plan fits an 80 by 24 terminal, and its floor is walled in" {
  plan = each(House.all).plan()
  expect plan.width() <= 39 and plan.height() <= 21
  for y in 0..plan.height() {
    for x in 0..plan.width() {
      tile = geometry.Tile { x, y }
      if not plan.is_floor(tile) { continue }
      for side in geometry.Direction.all {
        expect plan.ground(tile.plus(side.offset)) is not :outside | :fixture
      }
    }
  }
}

test "there are 6 spare steps for each piece, and one fewer in each later house" {
  expect House.all.map(house => house.spare) == [6, 5, 4, 3, 2]
}

test "every room can take a piece, and every piece has plenty of rooms" {
  house = each(House.all)
  charts = charts_of(house)
  expect charts.all(chart => chart.routes.size >= max(house.pieces.size, 4))
  for room in house.plan().rooms() {
    expect charts.any(chart => chart.routes.any(route => route.room == room))
  }
}

// Returns each piece's par for each room that it can get into.
fn pars_in(house: House) -> List<Text> {
  charts_of(house).map(chart => {
    chart.routes.map(route => "{Errand.new(chart, route.room).par}").join(" ")
  })
}

test pars_in {
  :bungalow     => ["10 9 9 8 9 11", "12 11 9 15 12", "10 13 16 9 11"]
  :cottage      => ["12 14 8 11 10 11", "14 15 18 12 14 13", "13 13 18 11 14 13"]
  :railway_flat => ["11 13 8 12 5 13", "11 14 9 11 5", "13 15 9 12 5 13", "12 14 10 12 6"]
  :courtyard    => ["12 12 15 16 19 11", "9 11 12 14 14 11", "12 12 14 14 18 12", "11 14 18 9"]
  :folly        => ["13 11 14 17 6 9 7", "13 10 14 17 6 9 6", "6 9 9 14 7 8 6", "11 11 14 16 6 8 7", "12 11 14 17 6 8 7"]
}

// Waiting for the partner isn't a detour, and nor is any move along a shortest route.
fn is_detour(carry: Carry, action: Action, route: Route) -> Bool {
  move = action.move() else return false
  next = carry.chart.moved(carry.pose, move) else return false
  route.distance(next) >= route.distance(carry.pose)
}

test "a detour to be understood beats every shortest route, in 2 of 5 deliveries or more" {
  var deliveries = 0, wins = 0
  for chart in charts_of(each(House.all)) {
    for index, route in chart.routes {
      direct = fewest_turns_among(
        chart,
        route.room,
        (carry, action) => not is_detour(carry, action, route),
      )
      explaining = fewest_turns_among(chart, route.room, (carry, action) => {
        not is_detour(carry, action, route) or carry.belief.opinion() != :sure(index)
      })

      deliveries += 1
      if explaining < direct { wins += 1 }
    }
  }

  expect 5 * wins >= 2 * deliveries
}
