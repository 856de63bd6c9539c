// Charts and carries for tests to start from.
import ./carry { Action, Carry }
import ./chart { Chart }
import ./furniture { Piece }
import ./houses { House }

pub fn chart_of(house: House, piece: Piece) -> Frozen<Chart> {
  Frozen.of(Chart.new(house.plan(), piece))
}

// The test that calls this runs once for every piece in every house.
pub fn each_chart() -> Frozen<Chart> {
  house = each(House.all)
  chart_of(house, each(house.pieces))
}

// Returns the carry after these turns, none of which may be stopped by a wall.
pub fn carried(chart: Frozen<Chart>, actions: [Action]) -> Carry {
  var carry = Carry.new(chart)
  for action in actions {
    carry = carry.after(action) else panic("{action} was blocked")
  }

  carry
}
