// The one-second wait. A step is a move, a cover lifted or a town started. After each, the desk
// takes no other until the page has shown its answer for a second, so that a double tap can't press
// a button unseen. package.stet lets no other module take a step.
import browser
import ./draft
import ./rules/friends { Friends }
import ./rules/moves { Move }
import ./session

const pause_time = 1s

pub type Step = make(Move) | lift_cover | replay | new_town(Friends)

// In milliseconds, on the clock that stamps events. It's none until the answer is showing.
var ready_at: F64? = 0.0

// On the same clock. It's none once the pointer has clicked.
var pointer_down_at: F64? = none

// While it's unready it can still take the focus, so that a quick Tab doesn't go past it.
pub view StepButton(step: Step, children: view(), ...button) {
  <button
    aria-disabled={pause.running}
    on.keydown={stop_early_space(event)}
    on.click={if counts(event) { take_step(step) }}
    ...
  >
    children()
  </button>
}

pub view MoveButton(move: Move, children: view()) {
  <StepButton class="move primary" step={:make(move)}>children()</StepButton>
}

// The masthead's buttons don't wait, but the desk waits after them.
pub fn start_new_town_at_once(friends: Friends) { take_step(:new_town(friends)) }

// A step that's refused, or that the player backs out of, starts no wait.
action take_step(step: Step) {
  skip if running

  is_taken = match step {
    :make(move) => await session.make(move)
    :lift_cover => {
      draft.lift_cover()
      true
    }
    :replay => await session.start(session.game.seed, session.game.friends)
    :new_town(friends) => await session.start_new_town(friends)
  }

  if is_taken { pause() }
}

action pause() {
  restart if running

  // The first frame draws the answer, which is slow on a slow phone. By the second, it's showing.
  @ready_at = none
  for _ in 0..2 { _ = await Window.next_frame() }
  @ready_at = window.performance.now() + F64(pause_time.ms())
  await sleep(pause_time)
}

// A press is judged by when it began, since it may be held, or a busy page may hear of it late.
fn counts(click: PointerEvent) -> Bool {
  began = if click.click_count > 0 { @pointer_down_at } else { none }
  was_ready(began else click.time_stamp)
}

// This goes round the whole page, since a finger may come down before the button is under it. A
// listener on the window wouldn't do, as its events aren't stamped on a page test's clock.
pub view PacedPage(children: view(), ...div) {
  <div on.pointerdown={@pointer_down_at = event.time_stamp} ...>children()</div>
}

// A screen reader may click with no pointer going down, and mustn't be judged by an earlier press.
// The window hears of a click last, so by then the button has judged it.
task forget_pointer { window.on_click(_ => @pointer_down_at = none) }

// The space bar clicks as it's let go, unless it was stopped as it went down.
fn stop_early_space(event: KeyEvent) {
  if event.key == " " and (event.repeat or not was_ready(event.time_stamp)) {
    event.prevent_default()
  }
}

fn was_ready(time_stamp: F64) -> Bool { time_stamp >= (@ready_at else return false) }
