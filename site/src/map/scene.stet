// The upper layer of the map, which is drawn afresh on every frame.
import browser
import ../rules/town { House, houses, map_height, map_width }
import ../session
import ../spotlight
import ../travel
import ./buildings { draw_house, draw_windows }
import ./fires { draw_fires }
import ./labels { draw_outcome }
import ./strokes { Pen, draw_at }
import ./traffic { draw_courier, draw_payment }
import ./trail { Trail, draw_pin, draw_trail }

live lit_trail =
  spotlight.lit_story.map(lit => Trail { paper: lit.paper, sales: session.game.forecast(lit) })

// `seconds` sets how the flames flicker, and `darkness` runs from 0 by day to 1 at night.
pub fn draw_town(pen: Pen, seconds: F64, darkness: F64) {
  if @lit_trail is some(lit) { draw_trail(pen, session.town, lit) }
  at_each_house(pen, house => draw_house(pen, house, session.opinions[house]))
  if darkness > 0.0 { draw_night(pen, darkness) }
  at_each_house(
    pen,
    house => draw_fires(pen, session.opinions[house].distrusted, seconds + F64(house)),
  )
  if @lit_trail is some(lit) { draw_pin(pen, session.town, lit, seconds) }
  draw_traffic(pen, travel.progress())
  if session.game.phase == :over { draw_outcome(pen, session.standings) }
}

fn at_each_house(pen: Pen, draw: fn(House)) {
  for house in houses() { draw_at(pen, session.town.place(house), () => draw(house)) }
}

fn draw_night(pen: Pen, darkness: F64) {
  pen.global_alpha = darkness
  pen.fill_style = "#0c1a6b7c"
  pen.fill_rect(0, 0, map_width, map_height)
  at_each_house(pen, house => draw_windows(pen, house, "#ffe27a"))
  pen.global_alpha = 1
}

fn draw_traffic(pen: Pen, progress: F64) {
  for courier in travel.leg.traveling { draw_courier(pen, session.town, courier, progress) }
  for courier in travel.leg.arrived {
    if not courier.is_correction { draw_payment(pen, session.town, courier, progress) }
  }
}
