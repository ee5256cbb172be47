// The words that are written on the map.
import browser
import ../rules/paper { Paper, titles }
import ../rules/point { Point }
import ../rules/standing { Standing, burners, winners }
import ../rules/town { Household, map_height, map_width }
import ./strokes { Pen, box, draw_at, fill, ink, newsprint, serif, stroke }

// Two plaques, in opposite corners, say who won the town and who burned it.
pub fn draw_outcome(pen: Pen, standings: [Standing]) {
  draw_at(pen, Point { x: 82.0, y: 32.0 }, () => {
    draw_plaque(pen, "WON BY", winners(standings), newsprint, ink)
  })

  draw_at(pen, Point { x: map_width - 82.0, y: map_height - 32.0 }, () => {
    draw_plaque(pen, "BURNED BY", burners(standings), ink, newsprint)
  })
}

fn draw_plaque(pen: Pen, caption: Str, papers: [Paper], background: Str, lettering: Str) {
  pen.rotate(-0.04)
  box(pen, -75.0, -25.0, 150.0, 50.0)
  fill(pen, background)
  for i, one in papers {
    width = 150.0 / F64(papers.size)
    pen.fill_style = one.color
    pen.fill_rect(-75.0 + width * F64(i), 17, width, 8)
  }

  stroke(pen, ink, 2.0)
  pen.fill_style = lettering
  pen.font = "12px {serif}"
  pen.fill_text(caption, 0, -11)
  pen.font = "bold 23px {serif}"
  pen.fill_text(if papers.is_empty() { "Nobody" } else { titles(papers) }, 0, 11, 140)
}

pub fn draw_name(pen: Pen, household: Household) {
  draw_at(pen, household.place, () => {
    box(pen, -38.0, 16.0, 76.0, 19.0)
    fill(pen, ink)
    pen.fill_style = newsprint
    pen.font = "bold 14px {serif}"
    pen.fill_text(household.name, 0, 30, 70)
  })
}
