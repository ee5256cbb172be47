// A house, drawn about the origin.
import browser
import ../rules/standing { Opinion }
import ../rules/town { House }
import ./strokes { Pen, box, fill_outlined, ink, newsprint, polygon }

// These are half of the walls' width, the heights of the eaves and the ridge, and half of the
// ridge's length.
table Style | side: F64 | eaves: F64 | top: F64 | ridge: F64 {
  cottage   | 14.0      | -3.0       | -16.0    | 9.0
  gabled    | 12.0      | -4.0       | -20.0    | 0.0
  townhouse | 10.5      | -10.0      | -21.0    | 6.0
  farmhouse | 16.0      | -2.0       | -14.0    | 13.0
}

const ground_level = 11.0

// The roof takes the color of the household's favorite paper.
pub fn draw_house(pen: Pen, house: House, opinion: Opinion) {
  style = style_of(house)
  box(pen, -style.side, style.eaves, 2.0 * style.side, ground_level - style.eaves)
  fill_outlined(pen, newsprint)
  box(pen, style.side - 8.0, style.top - 2.0, 4.0, 12.0)
  fill_outlined(pen, "#b9a78c")

  overhang = style.side + 3.0
  polygon(pen, [
    (-overhang, style.eaves),
    (-style.ridge, style.top),
    (style.ridge, style.top),
    (overhang, style.eaves),
  ])
  fill_outlined(pen, opinion.favorite?.color else "#b5ab99")

  pen.fill_style = ink
  pen.fill_rect(-2.3, ground_level - 9.0, 4.6, 9)
  draw_windows(pen, house, "#7d8a8c")
}

pub fn draw_windows(pen: Pen, house: House, color: Str) {
  style = style_of(house)
  pen.fill_style = color
  for x in [-style.side * 0.62 - 2.0, style.side * 0.62 - 2.0] {
    pen.fill_rect(x, 1.5, 4, 4.5)
    if style == :townhouse { pen.fill_rect(x, -7, 4, 4.5) }
  }
}

fn style_of(house: House) -> Style { Style.all[house % Style.all.size] }
