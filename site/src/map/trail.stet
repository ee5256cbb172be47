// Marks the way that one story goes through the town.
import browser
import ../rules/paper { Paper }
import ../rules/story { Sale }
import ../rules/town { Town }
import ./strokes { Pen, add_line, circle, draw_at, fill, fill_outlined, newsprint, stroke }

pub data Trail { paper: Paper, sales: List<Sale> }

// This goes under the houses.
pub fn draw_trail(pen: Pen, town: Town, trail: Trail) {
  pen.begin_path()
  for sale in trail.sales { add_line(pen, town.place(sale.from), town.place(sale.house)) }
  stroke(pen, trail.paper.color, 5.0)
  for sale in trail.sales {
    place = town.place(sale.house)
    circle(pen, place.x, place.y - 3.0, 24.0)
    fill(pen, "{newsprint}d8")
    stroke(pen, trail.paper.color, 3.0)
  }
}

// A pin bobs over the first doorstep.
pub fn draw_pin(pen: Pen, town: Town, trail: Trail, seconds: F64) {
  first = trail.sales.first() else return
  draw_at(pen, town.place(first.house), () => {
    pen.translate(0, -17.0 + 2.0 * (seconds * 4.0).sin())
    pen.begin_path()
    pen.move_to(0, 0)
    pen.arc(0, -22, 12, 2.5, 0.64)
    pen.close_path()
    stroke(pen, newsprint, 6.0)
    fill_outlined(pen, trail.paper.color)
    circle(pen, 0.0, -22.0, 4.5)
    fill(pen, newsprint)
  })
}
