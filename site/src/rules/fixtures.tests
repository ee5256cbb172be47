import ./point { Point }
import ./town { Household, River, Town, houses }

// Eight rows of eight houses, each joined to those above, below and beside it. From the corner at
// house 0, a story finds 1, 2, 3, 4, 5 and then 6 new readers.
pub fn grid_town() -> Town {
  households = houses().map(house => Household {
    name: "No. {house}",
    place: Point { x: F64(house % 8) * 70.0, y: F64(house / 8) * 70.0 },
    neighbors: houses().filter(other => lanes_between(house, other) == 1),
  })

  Town { name: "Gridley", river: River { middle: 900.0, slant: 0.0, phase: 0.0 }, households }
}

pub fn lanes_between(a: Int, b: Int) -> Int { (a % 8 - b % 8).abs() + (a / 8 - b / 8).abs() }
