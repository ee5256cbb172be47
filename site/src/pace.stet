// A step is a move, a cover lifted or a town started. After each, the desk takes no other until the
// page has shown its answer for a second, so that a double tap can't press a button unseen.
import browser

const pause_time = 1s

// In milliseconds, on the clock that stamps events. It's none until the answer is showing.
var ready_at: F64? = 0.0

// On the same clock. It's none once the pointer has clicked.
var pointer_down_at: F64? = none

pub live is_ready = not pause.running

pub action pause() {
  restart if running

  // The first frame draws the answer, which is slow on a slow phone. By the second, it's showing.
  @ready_at = none
  for _ in 0..2 { _ = await Window.next_frame() }
  @ready_at = window.performance.now() + F64(pause_time.ms())
  await sleep(pause_time)
}

pub fn note_pointer_down(event: PointerEvent) { @pointer_down_at = event.time_stamp }

task hear_clicks { window.on_click(_ => @pointer_down_at = none) }

// A press is judged by when it began, since it may be held, or a busy page may hear of it late.
pub fn counts(click: PointerEvent) -> Bool {
  began = if click.click_count > 0 { @pointer_down_at } else { none }
  was_ready(began else click.time_stamp)
}

// The space bar clicks as it's let go, unless it was stopped as it went down.
pub fn stop_early_space(event: KeyEvent) {
  if event.key == " " and (event.repeat or not was_ready(event.time_stamp)) {
    event.prevent_default()
  }
}

fn was_ready(time_stamp: F64) -> Bool { time_stamp >= (@ready_at else return false) }
