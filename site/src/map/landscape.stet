// The shapes that dress a town. They make no difference to the game.
import math { tau }
import random
import ../rules/point { Point }
import ../rules/town { House, Town, houses, map_height, map_width }

const garden_radius = 54.0
const hedge_width = 2.0

pub data Tree { place: Point, size: F64 }
pub data Landscape { gardens: List<List<Point>>, trees: List<Tree> }

pub fn Landscape.new(town: Town) -> Landscape {
  Landscape { gardens: houses().map(house => garden(town, house)), trees: woods(town) }
}

// A garden is the land round a house that's nearer to it than to any other.
fn garden(town: Town, house: House) -> List<Point> {
  home = town.place(house)
  var corners = List.filled_by(9, i => {
    angle = tau * F64(i) / 9.0 + F64(house)
    Point { x: home.x + garden_radius * angle.cos(), y: home.y + garden_radius * angle.sin() }
  })

  for other in houses() {
    if other != house { corners = fence_off(corners, home, town.place(other)) }
  }

  corners
}

// Cuts away the part of a shape that's on the other's side of the hedge between two houses.
fn fence_off(corners: [Point], home: Point, other: Point) -> List<Point> {
  var kept = List<Point>()
  for i, corner in corners {
    next = corners[(i + 1) % corners.size]
    (here, there) = (past_hedge(corner, home, other), past_hedge(next, home, other))
    if here <= 0.0 { kept.push(corner) }
    if (here <= 0.0) != (there <= 0.0) { kept.push(corner.toward(next, here / (here - there))) }
  }

  kept
}

fn past_hedge(point: Point, home: Point, other: Point) -> F64 {
  gap = home.distance_to(other)
  along = (point.x - home.x) * (other.x - home.x) + (point.y - home.y) * (other.y - home.y)
  along / gap - gap / 2.0 + hedge_width
}

// Trees grow wherever there's no garden or water. The farthest come first, to be drawn behind.
fn woods(town: Town) -> List<Tree> {
  var rng = random.new(0), trees = List<Tree>()
  for _ in 0..1200 {
    place = Point { x: map_width * rng.float(), y: map_height * rng.float() }
    is_wild = town.households.all(near => near.place.distance_to(place) > garden_radius + 6.0)
    is_dry = (place.x - town.river.x_at(place.y)).abs() > 32.0
    has_room = trees.all(tree => tree.place.distance_to(place) > 17.0)
    if is_wild and is_dry and has_room { trees.push(Tree { place, size: 7.0 + 5.0 * rng.float() }) }
  }

  trees.sorted_by(tree => tree.place.y)
}
