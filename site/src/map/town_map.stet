// The map is two canvases, one over the other, so that the ground needn't be drawn on every frame.
import browser
import ../rules/standing { Opinion }
import ../rules/town { houses, map_height, map_width }
import ../session
import ./buildings { draw_house }
import ./ground { draw_ground }
import ./landscape { Landscape }
import ./strokes { Pen, draw_at }

live scenery = Landscape(session.town)

pub view TownMap() {
  <div class="map">
    <canvas id="ground" aria-hidden="true" on.mount={await paint_ground(element)}></canvas>
    <canvas
      id="town"
      role="img"
      aria-label="Map of {session.town.name}"
      on.mount={await paint_town(element)}
    ></canvas>
  </div>
}

fn paint_ground(canvas: HTMLCanvasElement) {
  pen = canvas.get_context("2d") else return
  var painted: (Int, Int, List<Opinion>)? = none
  loop {
    wanted = (sharp_width(canvas), session.game.seed, session.opinions)
    if painted != wanted {
      wipe(canvas, pen)
      draw_ground(pen, session.town, @scenery, session.opinions)
      painted = wanted
    }

    _ = await Window.next_frame()
  }
}

fn paint_town(canvas: HTMLCanvasElement) {
  pen = canvas.get_context("2d") else return
  loop {
    wipe(canvas, pen)
    for house in houses() {
      draw_at(pen, session.town.place(house), () => draw_house(pen, house, session.opinions[house]))
    }

    _ = await Window.next_frame()
  }
}

// How many of the screen's own pixels the canvas spans.
fn sharp_width(canvas: HTMLCanvasElement) -> Int {
  (F64(canvas.client_width) * window.device_pixel_ratio).to_int_clamped(1, 2880)
}

// Clears the canvas, and sets the pen to draw in the map's own units at any size.
fn wipe(canvas: HTMLCanvasElement, pen: Pen) {
  width = sharp_width(canvas)
  scale = F64(width) / map_width
  height = (map_height * scale).to_int_clamped(1, 1800)
  if canvas.width != width or canvas.height != height {
    canvas.width = width
    canvas.height = height
  }

  pen.set_transform(scale, 0, 0, scale, 0, 0)
  pen.clear_rect(0, 0, map_width, map_height)
  pen.line_cap = :round
  pen.line_join = :round
  pen.text_align = :center
}
