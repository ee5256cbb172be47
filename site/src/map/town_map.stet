// The map is two canvases, one over the other, so that the ground needn't be drawn on every frame.
import browser
import ../draft
import ../rules/point { Point }
import ../rules/standing { Opinion }
import ../rules/town { Heading, House, map_height, map_width }
import ../session
import ./caption { Caption }
import ./ground { draw_ground }
import ./labels { draw_name }
import ./landscape { Landscape }
import ./scene { draw_town }
import ./strokes { Pen }

live scenery = Landscape(session.town)

var pointed_at: House? = none

pub view TownMap() {
  <div class="map-and-caption">
    <div
      class="map"
      class.can-pick={if @pointed_at is some(house) { draft.can_start_at(house) } else { false }}
      role="presentation"
      on.click={pick(event)}
      on.pointermove={@pointed_at = house_under(event)}
      on.pointerleave={@pointed_at = none}
    >
      <canvas id="ground" aria-hidden="true" on.mount={await paint_ground(element)}></canvas>
      <canvas
        id="town"
        role="application"
        aria-label="Map of {session.town.name}"
        aria-describedby="map-keys"
        tabindex="0"
        on.focus={@pointed_at = current_house()}
        on.blur={@pointed_at = none}
        on.keydown={press(event)}
        on.mount={await paint_town(element)}
      ></canvas>
      <p id="map-keys">"The arrow keys go from house to house, and Enter picks a doorstep."</p>
    </div>
    <Caption house={@pointed_at}/>
  </div>
}

fn pick(event: PointerEvent) {
  @pointed_at = house_under(event)
  if @pointed_at is some(house) { draft.choose_doorstep(house) }
}

// The keyboard starts from today's doorstep, if there is one.
fn current_house() -> House { @pointed_at else (draft.front_page?.doorstep else 0) }

fn press(event: KeyEvent) {
  // Some of these are the browser's own shortcuts, such as Back.
  if event.alt or event.ctrl or event.meta { return }
  match event.key {
    "ArrowLeft" => step(:west)
    "ArrowRight" => step(:east)
    "ArrowUp" => step(:north)
    "ArrowDown" => step(:south)
    "Enter" => draft.choose_doorstep(current_house())
    else => return
  }

  event.prevent_default()
}

fn step(heading: Heading) {
  from = current_house()
  @pointed_at = session.town.house_beyond(from, heading) else from
}

fn house_under(event: PointerEvent) -> House? {
  scale = map_width / event.width
  session.town.house_near(Point { x: event.x * scale, y: event.y * scale })
}

fn paint_ground(canvas: HTMLCanvasElement) {
  pen = canvas.get_context("2d") else return
  var painted: (Int, Int, List<Opinion>)? = none
  loop {
    wanted = (sharp_width(canvas), session.game.seed, session.opinions)
    if painted != wanted {
      wipe(canvas, pen)
      draw_ground(pen, session.town, @scenery, session.opinions)
      painted = wanted
    }

    _ = await Window.next_frame()
  }
}

fn paint_town(canvas: HTMLCanvasElement) {
  pen = canvas.get_context("2d") else return
  var darkness = 0.0, last_frame = 0.0
  loop {
    seconds = (await Window.next_frame()) / 1000.0
    wipe(canvas, pen)
    darkness = fade(darkness, seconds - last_frame)
    last_frame = seconds
    is_calm = Window.matches_media("(prefers-reduced-motion: reduce)")
    draw_town(pen, if is_calm { 0.0 } else { seconds }, darkness)
    if @pointed_at is some(house) { draw_name(pen, session.town.households[house]) }
  }
}

// Night falls, and lifts, in half a second.
fn fade(darkness: F64, seconds: F64) -> F64 {
  is_night = session.game.phase is :correcting(_) | :resting
  (darkness + seconds * if is_night { 2.0 } else { -2.0 }).clamp(0.0, 1.0)
}

// How many of the screen's own pixels the canvas spans.
fn sharp_width(canvas: HTMLCanvasElement) -> Int {
  (F64(canvas.client_width) * window.device_pixel_ratio).to_int_clamped(1, 2880)
}

// Clears the canvas, and sets the pen to draw in the map's own units at any size.
fn wipe(canvas: HTMLCanvasElement, pen: Pen) {
  width = sharp_width(canvas)
  scale = F64(width) / map_width
  height = (map_height * scale).to_int_clamped(1, 1800)
  if canvas.width != width or canvas.height != height {
    canvas.width = width
    canvas.height = height
  }

  pen.set_transform(scale, 0, 0, scale, 0, 0)
  pen.clear_rect(0, 0, map_width, map_height)
  pen.line_cap = :round
  pen.line_join = :round
  pen.text_align = :center
}
