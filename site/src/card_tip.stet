// The tip of a printed card. Stet's tooltips don't open for a finger, and keep the words that they
// opened with. This one remembers only which card it's for.
import browser
import page
import widgets/floating

// Long enough for the pointer to pass over a card, or to cross from one to its tip.
const hover_time = 300ms

type Opener = pointer | keyboard | tap

// `position` is the card's place among the game's stories.
data Tip { position: Size, opener: Opener }

var open: Tip? = none

pub live position = @open?.position

// Each card has to have the id "card-POSITION", and call the handlers below.
pub view CardTip(position: Size, words: Str) {
  var anchor: floating.Anchor = :element("#card-{position}")

  task follow_card {
    await page.watch_rect("#card-{position}", box => @anchor = anchor_for(position, box))
  }

  <div class="card-tip" on.pointerenter={change.stop()} on.pointerleave={leave()}>
    <floating.Panel
      id="card-tip"
      anchor={@anchor}
      placement={floating.Placement { align: :center }}
    >
      <span role="tooltip">{words}</span>
    </floating.Panel>
  </div>
}

// A tip would follow its card out of the window. So it waits a third of the way down, where it's
// clear of the masthead and of the desk's main button.
fn anchor_for(position: Size, card: page.Rect?) -> floating.Anchor {
  (width, height) = Window.size()
  in_view = page.Rect { x: 0.0, y: 0.0, width: F64(width), height: F64(height) }
  if card?.overlaps(in_view) == true {
    :element("#card-{position}")
  } else {
    :point(F64(width) / 2.0, F64(height) / 3.0)
  }
}

pub fn enter(position: Size, event: PointerEvent) {
  if event.touch { return }
  change(Tip { position, opener: :pointer }, delay: if @open is none { hover_time } else { 0s })
}

pub fn leave() {
  if (@open?.opener else :pointer) == :pointer { change(none, delay: hover_time) }
}

// A click or a tap gives a card the focus too, but not visibly.
pub fn focus(position: Size) {
  if page.exists("#card-{position}:focus-visible") { change(Tip { position, opener: :keyboard }) }
}

pub fn blur() {
  if @open?.opener == Opener.keyboard { close() }
}

pub fn lift(position: Size, event: PointerEvent) {
  if event.touch or event.pen { change(Tip { position, opener: :tap }) } else { close() }
}

pub fn close() { change(none) }

action change(next: Tip?, delay: Duration = 0s) {
  restart if running

  if delay > 0s { await sleep(delay) }
  @open = next
}

task close_at_any_input {
  run while @open is some(tip) and tip.opener != :tap
  restart on @open

  // The scroll that brought the card into view doesn't count.
  _ = await Window.next_frame()
  _ = await Window.wait_for_input(true)
  close()
}

// A finger that scrolls the page is canceled and not lifted, so that leaves the tip open.
task close_at_a_tap_elsewhere {
  window.on_pointerup(event => {
    if event.target?.as<Element>()?.closest(".printed button, .card-tip") is none { close() }
  })
}
