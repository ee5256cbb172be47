// The inks and strokes that every part of the map is drawn with.
import browser
import math { tau }
import ../rules/point { Point }

pub type Pen = CanvasRenderingContext2D

pub const ink = "#29231e"
pub const newsprint = "#fffaf0"
pub const serif = "Georgia, 'Times New Roman', serif"

pub fn circle(pen: Pen, x: F64, y: F64, radius: F64) {
  pen.begin_path()
  pen.arc(x, y, radius, 0, tau)
}

pub fn box(pen: Pen, x: F64, y: F64, width: F64, height: F64) {
  pen.begin_path()
  pen.rect(x, y, width, height)
}

pub fn polygon(pen: Pen, corners: [(F64, F64)]) {
  pen.begin_path()
  for (x, y) in corners { pen.line_to(x, y) }
  pen.close_path()
}

// Adds a line to the path, so that many can be stroked at once.
pub fn add_line(pen: Pen, from: Point, to: Point) {
  pen.move_to(from.x, from.y)
  pen.line_to(to.x, to.y)
}

pub fn fill(pen: Pen, color: Str) {
  pen.fill_style = color
  pen.fill()
}

pub fn stroke(pen: Pen, color: Str, width: F64) {
  pen.stroke_style = color
  pen.line_width = width
  pen.stroke()
}

pub fn fill_outlined(pen: Pen, color: Str) {
  fill(pen, color)
  stroke(pen, ink, 1.3)
}

// Draws with the origin at `place`, and then puts the pen back as it was.
pub fn draw_at(pen: Pen, place: Point, draw: fn()) {
  pen.save()
  pen.translate(place.x, place.y)
  draw()
  pen.restore()
}
