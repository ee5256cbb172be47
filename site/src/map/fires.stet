// A burned household has a fire for each paper that it has stopped trusting, in that paper's color.
import browser
import ../rules/paper { Paper }
import ../rules/point { Point }
import ./strokes { Pen, draw_at, fill, stroke }

// Each paper's fire has its own place, so that they can be told apart without their colors.
table hearth(owner: Paper) -> Point {
  :bugle   => Point { x: -18.0, y: 15.0 }
  :comet   => Point { x: 0.0, y: 23.0 }
  :lantern => Point { x: 18.0, y: 15.0 }
}

// The house is at the origin.
pub fn draw_fires(pen: Pen, distrusted: [Paper], seconds: F64) {
  for owner in distrusted {
    flicker = seconds * 6.0 + 2.0 * F64(Int(owner))
    draw_at(pen, hearth(owner), () => {
      trace_flame(pen, 8.0, 25.0 + 2.0 * (flicker * 1.3).sin(), 2.5 * flicker.sin())
      stroke(pen, "#ffe9bd", 2.6)
      fill(pen, owner.color)
      trace_flame(pen, 3.2, 9.0, -flicker.sin())
      fill(pen, "#ffe9bd")
    })
  }
}

// A tall tongue of flame, with a short one on its left.
fn trace_flame(pen: Pen, side: F64, height: F64, lean: F64) {
  pen.begin_path()
  pen.move_to(0, 0)
  pen.bezier_curve_to(side * 1.4, 0, side * 1.2, -height * 0.5, lean + 1.0, -height)
  pen.quadratic_curve_to(0, -height * 0.7, -side * 0.35, -height * 0.52)
  pen.line_to(-side * 0.75 + lean * 0.4, -height * 0.68)
  pen.bezier_curve_to(-side * 1.2, -height * 0.3, -side * 1.1, 0, 0, 0)
}
