// The lower layer of the map, which only changes when a household changes its mind.
import browser
import ../rules/point { Point }
import ../rules/standing { Opinion }
import ../rules/town { River, Town, houses, map_height, map_width }
import ./landscape { Landscape, Tree }
import ./strokes { Pen, add_line, circle, fill, ink, newsprint, polygon, stroke }

pub fn draw_ground(pen: Pen, town: Town, landscape: Landscape, opinions: [Opinion]) {
  pen.fill_style = "#cfd3a8"
  pen.fill_rect(0, 0, map_width, map_height)
  for house in houses() {
    draw_garden(pen, town.place(house), landscape.gardens[house], opinions[house])
  }

  draw_river(pen, town.river)
  for tree in landscape.trees { draw_tree(pen, tree) }
  draw_lanes(pen, town)
}

// A garden takes the color of the household's favorite paper.
fn draw_garden(pen: Pen, home: Point, corners: [Point], opinion: Opinion) {
  polygon(pen, corners.map(corner => (corner.x, corner.y)))
  fill(pen, "#f0e9d2")
  if opinion.favorite is some(paper) { fill(pen, "{paper.color}5c") }
  stroke(pen, opinion.favorite?.color else "#b3b78c", 1.0)
  if not opinion.distrusted.is_empty() { scorch(pen, home, opinion.distrusted.size) }
}

// Chars the garden that has just been traced, more deeply for each paper that has burned it.
fn scorch(pen: Pen, home: Point, fires: Int) {
  soot = pen.create_radial_gradient(home.x, home.y, 14, home.x, home.y, 28 + 9 * fires)
  soot.add_color_stop(0, "{ink}a8")
  soot.add_color_stop(1, "{ink}00")
  pen.fill_style = soot
  pen.fill()
}

fn draw_river(pen: Pen, river: River) {
  trace_river(pen, river, 0.0)
  stroke(pen, "#cfd3a8", 42.0)
  stroke(pen, "#6f9c98", 30.0)
  stroke(pen, "#a9d0c8", 27.0)
  for offset in [-6.0, 5.0] {
    pen.set_line_dash([14.0, 36.0 + offset])
    trace_river(pen, river, offset)
    stroke(pen, "#e3f2ec", 1.5)
  }

  pen.set_line_dash(List<F64>())
}

fn trace_river(pen: Pen, river: River, offset: F64) {
  pen.begin_path()
  for step in -2..63 {
    y = map_height * F64(step) / 60.0
    pen.line_to(river.x_at(y) + offset, y)
  }
}

fn draw_tree(pen: Pen, tree: Tree) {
  (x, y) = (tree.place.x, tree.place.y)
  pen.begin_path()
  add_line(pen, tree.place, Point { x, y: y + tree.size + 4.0 })
  stroke(pen, "#5f5236", 2.0)
  circle(pen, x, y, tree.size)
  fill(pen, "#8fa36e")
  stroke(pen, "#5c6e46", 1.0)
  circle(pen, x - tree.size * 0.25, y - tree.size * 0.25, tree.size * 0.5)
  fill(pen, "#a6b882")
}

fn draw_lanes(pen: Pen, town: Town) {
  lanes = town.lanes().map(((a, b)) => (town.place(a), town.place(b)))
  pen.begin_path()
  for (from, to) in lanes { add_line(pen, from, to) }
  stroke(pen, "{ink}66", 7.5)
  stroke(pen, newsprint, 5.5)
  for (from, to) in lanes {
    if town.river.separates(from, to) { draw_bridge(pen, town.river, from, to) }
  }
}

fn draw_bridge(pen: Pen, river: River, from: Point, to: Point) {
  pen.save()
  pen.line_cap = :butt
  pen.begin_path()
  for step in 0..=60 {
    point = from.toward(to, F64(step) / 60.0)
    if (point.x - river.x_at(point.y)).abs() < 23.0 { pen.line_to(point.x, point.y) }
  }

  stroke(pen, ink, 14.0)
  stroke(pen, "#d9bd8f", 10.5)
  pen.set_line_dash([1.0, 4.0])
  stroke(pen, "#8d7147", 10.5)
  pen.restore()
}
