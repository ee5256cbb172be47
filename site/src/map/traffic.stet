// The stories and corrections that are on their way along the lanes.
import browser
import math { pi }
import ../rules/couriers { Courier }
import ../rules/town { Town }
import ./strokes {
  Pen, add_line, box, circle, draw_at, fill, fill_outlined, ink, newsprint, polygon, serif, stroke,
}

// `progress` runs from 0 to 1 along the lane.
pub fn draw_courier(pen: Pen, town: Town, courier: Courier, progress: F64) {
  from = town.place(courier.from)
  place = from.toward(town.place(courier.to), progress)
  pen.begin_path()
  add_line(pen, from, place)
  stroke(pen, if courier.is_correction { ink } else { courier.paper.color }, 5.0)
  draw_at(pen, place, () => {
    if courier.is_correction {
      draw_clerk(pen, progress)
    } else {
      draw_newspaper(pen, courier, progress)
    }
  })
}

// A correction goes on foot, with a clerk in a top hat who carries a lamp.
fn draw_clerk(pen: Pen, progress: F64) {
  lamplight = pen.create_radial_gradient(0, -10, 10, 0, -10, 36)
  lamplight.add_color_stop(0, "#fff3c4f0")
  lamplight.add_color_stop(1, "#fff3c400")
  pen.fill_style = lamplight
  pen.fill_rect(-36, -46, 72, 72)

  stride = 5.0 * (progress * 6.0 * pi).sin()
  polygon(pen, [(-stride, 5.0), (0.0, -5.0), (stride, 5.0), (0.0, -5.0)])
  stroke(pen, ink, 2.6)
  polygon(pen, [(-6.0, -3.0), (-3.0, -15.0), (3.0, -15.0), (6.0, -3.0)])
  fill(pen, ink)
  circle(pen, 0.0, -18.0, 3.6)
  fill_outlined(pen, newsprint)
  box(pen, 7.0, -12.0, 5.0, 7.0)
  fill_outlined(pen, "#ffd34d")
  pen.fill_style = ink
  pen.fill_rect(-6, -21.5, 12, 2)
  pen.fill_rect(-3.5, -28, 7, 7)
}

// Each paper is tossed to its own height, so that two on the same lane can both be seen.
fn draw_newspaper(pen: Pen, courier: Courier, progress: F64) {
  pen.translate(0, -(progress * pi).sin() * (6.0 + 13.0 * F64(Int(courier.paper))))
  pen.rotate(0.5 * (progress * 7.0 + F64(courier.to)).sin())
  box(pen, -11.0, -9.0, 22.0, 18.0)
  fill_outlined(pen, newsprint)
  pen.fill_style = courier.paper.color
  pen.fill_rect(-10, -8, 20, 8)
  pen.fill_style = ink
  for y in [2, 5] { pen.fill_rect(-8, y, 16, 1.2) }
}

// A coin rises from a house that has just paid.
pub fn draw_payment(pen: Pen, town: Town, courier: Courier, progress: F64) {
  draw_at(pen, town.place(courier.to), () => {
    pen.translate(16 * (Int(courier.paper) - 1), -22.0 - 22.0 * progress)
    pen.global_alpha = 1.0 - progress * progress * progress
    circle(pen, 0.0, 0.0, 10.0)
    fill(pen, courier.paper.color)
    stroke(pen, newsprint, 1.5)
    pen.fill_style = newsprint
    pen.font = "bold 12px {serif}"
    pen.fill_text("+1", 0, 4)
  })
}
