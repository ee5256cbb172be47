// Invents a town from a seed. The same seed always gives the same town.
import math { tau }
import random { Rng }
import ./point { Point }
import ./town { House, Household, River, Town, house_count, houses, map_height, map_width }

const name_starts: List<Text> = [
  "Little", "Great", "Upper", "Nether", "Much", "Old", "Long", "East",
]

const name_ends: List<Text> = [
  "Tattling", "Hearsay", "Murmuring", "Prattle", "Blather", "Natterby", "Whispering", "Earwig",
  "Chinwag", "Fibbing", "Muttering", "Babbleton",
]

const surnames: List<Text> = [
  "Abbot", "Acheson", "Amadi", "Bagley", "Banerjee", "Birtle", "Bloom", "Catchpole", "Chen", "Cobb",
  "Crumb", "Dabney", "Dimmock", "Duarte", "Eccles", "Elphick", "Farouk", "Fenn", "Fudge", "Garlick",
  "Gotobed", "Grubb", "Haddad", "Hobday", "Huckle", "Inchley", "Ito", "Jellicoe", "Jolly", "Kettle",
  "Kowalski", "Larkin", "Lovage", "Mbeki", "Moss", "Muffett", "Nettle", "Novak", "Oddie", "Okafor",
  "Parsley", "Patel", "Pocock", "Quill", "Quince", "Rook", "Rossi", "Rudge", "Silva", "Sprake",
  "Swaffer", "Thrupp", "Tran", "Twigg", "Umber", "Upjohn", "Varga", "Vetch", "Wick", "Winkle",
  "Wren", "Yarrow", "Yilmaz", "Zeal",
]

// With more neighbors than this, one doorstep would be the best choice for every story.
const most_neighbors = 4

pub fn invent_town(seed: Int) -> Town {
  var rng = random.new(seed)
  name = "{name_starts[rng.below(name_starts.size)]} {name_ends[rng.below(name_ends.size)]}"
  river = River {
    middle: map_width * (0.4 + 0.2 * rng.float()),
    slant: 0.6 * (rng.float() - 0.5),
    phase: tau * rng.float(),
  }

  var households = List<Household>()
  for house in 0..house_count {
    place = roomy_plot(river, households, edit rng)
    households.push(Household { name: surnames[house], place })
  }

  var town = Town { name, river, households }
  lay_lanes(edit town, edit rng)
  town
}

// Taking the roomiest of many plots spaces the houses evenly, without putting them in rows.
fn roomy_plot(river: River, households: [Household], edit rng: Rng) -> Point {
  plots = List.filled_by(80, _ => dry_plot(river, edit rng))
  plots.max_by(plot => room_at(households, plot)) else panic("there are always plots")
}

fn room_at(households: [Household], plot: Point) -> F64 {
  var room = map_width
  for household in households { room = min(room, household.place.distance_to(plot)) }
  room
}

// A plot that's clear of the river, and of the corners, which are left for woods and labels.
fn dry_plot(river: River, edit rng: Rng) -> Point {
  loop {
    (across, down) = (2.0 * rng.float() - 1.0, 2.0 * rng.float() - 1.0)
    x = map_width / 2.0 + across * (map_width / 2.0 - 40.0)
    y = map_height / 2.0 + 10.0 + down * (map_height / 2.0 - 46.0)
    is_inside = across * across * across.abs() + down * down * down.abs() <= 1.0
    if is_inside and (x - river.x_at(y)).abs() > 48.0 { return Point { x, y } }
  }
}

fn lay_lanes(edit town: Town, edit rng: Rng) {
  routes = clear_routes(town)
  crossings = routes
    .filter(route => is_crossing(town, route))
    .sorted_by(((a, b)) => town.place(a).y + town.place(b).y)
  var streets = routes.filter(route => not is_crossing(town, route))
  join_everyone(edit town, streets + crossings)

  // There are bridges upstream, in the middle and downstream.
  for sixths in [1, 3, 5] {
    if crossings.get(crossings.size * sixths / 6) is some((a, b)) { join(edit town, a, b) }
  }

  rng.shuffle(edit streets)
  for (a, b) in streets {
    busiest = max(town.households[a].neighbors.size, town.households[b].neighbors.size)
    if busiest < most_neighbors and rng.chance(0.3) { join(edit town, a, b) }
  }
}

fn is_crossing(town: Town, route: (House, House)) -> Bool {
  town.river.separates(town.place(route.0), town.place(route.1))
}

// The pairs of houses with no other in the circle between them, shortest first. These never cross
// one another, and are always enough to join up the town.
fn clear_routes(town: Town) -> List<(House, House)> {
  all = houses()
  var routes = List<(House, House)>()
  for a in all {
    for b in all[a + 1..] {
      middle = town.place(a).toward(town.place(b), 0.5)
      radius = middle.distance_to(town.place(a))
      is_blocked = all.any(c => c != a and c != b and town.place(c).distance_to(middle) < radius)
      if not is_blocked { routes.push((a, b)) }
    }
  }

  routes.sorted_by(((a, b)) => town.place(a).distance_to(town.place(b)))
}

// Lays each route, in order, that joins two parts of the town that were still apart.
fn join_everyone(edit town: Town, routes: [(House, House)]) {
  var parts = houses()
  for (a, b) in routes {
    (kept, merged) = (parts[a], parts[b])
    if kept == merged { continue }
    join(edit town, a, b)
    for edit part in parts {
      if part == merged { part = kept }
    }
  }
}

fn join(edit town: Town, a: House, b: House) {
  if town.households[a].neighbors.has(b) { return }
  town.households[a].neighbors.push(b)
  town.households[b].neighbors.push(a)
}
