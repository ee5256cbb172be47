// What travels along the lanes in one step of the game, for the map to animate.
import ./paper { Paper }
import ./story { Story }
import ./town { House }

// `paper` is the one whose story is being sold, or corrected.
pub data Courier { paper: Paper, from: House, to: House, is_correction: Bool }

pub fn couriers_between(before: [Story], after: [Story]) -> List<Courier> {
  var found = List<Courier>()
  for position, was in before {
    now = after[position]
    for sale in now.sales[was.sales.size..] {
      found.push(Courier {
        paper: now.paper,
        from: sale.from,
        to: sale.house,
        is_correction: false,
      })
    }

    for sale in now.corrected() {
      if was.has_burned(sale.house) { continue }
      found.push(Courier { paper: now.paper, from: sale.from, to: sale.house, is_correction: true })
    }
  }

  found
}
