// The printed story that the player is pointing at. The map shows its trail, and its card on the
// scoreboard has a tip.
//
// The two have to differ, so each has its own position among the game's stories. The trail follows
// the pointer or the focus at once, on the desk as well as the scoreboard. The tip waits for the
// pointer to rest, and then stays to be read, even once the trail has gone or is another story's.
import browser
import page
import widgets/floating
import ./draft
import ./rules/story { Story }
import ./session

// Long enough for the pointer to pass over a card, or to cross from one to its tip.
const hover_time = 300ms

type Opener = pointer | keyboard | tap

data Tip { position: Size, opener: Opener }

var trail: Size? = none
var tip: Tip? = none

pub live lit_story = find_lit_story()
pub live tip_position = @tip?.position

fn find_lit_story() -> Story? {
  position = @trail else return draft.front_page
  session.game.stories.get(position)
}

pub fn show_trail(position: Size) { @trail = position }

pub fn hide_trail() { @trail = none }

pub fn clear() {
  hide_trail()
  close_tip()
}

fn card_id(position: Size) -> HtmlName { "card-{position}" }

// A card on the scoreboard, which can be pointed at by a mouse, the keyboard or a finger.
pub view CardButton(position: Size, children: view(), ...button) {
  fn enter(event: PointerEvent) {
    show_trail(position)

    // A finger may only be starting to scroll, so its tip waits until it's lifted.
    if event.touch { return }
    change_tip(
      Tip { position, opener: :pointer },
      delay: if @tip is none { hover_time } else { 0s },
    )
  }

  fn lift(event: PointerEvent) {
    if event.touch or event.pen { change_tip(Tip { position, opener: :tap }) } else { close_tip() }
  }

  fn leave() {
    hide_trail()
    let_tip_linger()
  }

  fn focus() {
    show_trail(position)

    // A click or a tap gives a card the focus too, but not visibly.
    if page.exists("#{card_id(position)}:focus-visible") {
      change_tip(Tip { position, opener: :keyboard })
    }
  }

  fn blur() {
    hide_trail()
    if @tip?.opener == Opener.keyboard { close_tip() }
  }

  <button
    id={card_id(position)}
    on.pointerenter={enter(event)}
    on.pointerup={lift(event)}
    on.pointerleave={leave()}
    on.focus={focus()}
    on.blur={blur()}
    ...
  >
    children()
  </button>
}

// Stet's tooltips don't open for a finger, and keep the words that they opened with.
pub view CardTip(position: Size, words: Str) {
  live card = "#{card_id(position)}"
  var anchor: floating.Anchor = :element(@card)

  task follow_card {
    await page.watch_rect(@card, box => @anchor = anchor_for(@card, box))
  }

  <div class="card-tip" on.pointerenter={change_tip.stop()} on.pointerleave={let_tip_linger()}>
    <floating.Panel
      id="card-tip"
      anchor={@anchor}
      placement={floating.Placement { align: :center }}
    >
      <span role="tooltip">{words}</span>
    </floating.Panel>
  </div>
}

// A tip would follow its card out of the window. So it waits a third of the way down, where it's
// clear of the masthead and of the desk's main button.
fn anchor_for(card: Str, box: page.Rect?) -> floating.Anchor {
  (width, height) = Window.size()
  in_view = page.Rect { x: 0.0, y: 0.0, width: F64(width), height: F64(height) }
  if box?.overlaps(in_view) == true {
    :element(card)
  } else {
    :point(F64(width) / 2.0, F64(height) / 3.0)
  }
}

// The pointer has left. Its own tip goes soon, and one that a key or a tap opened stays.
fn let_tip_linger() {
  if (@tip?.opener else :pointer) == :pointer { change_tip(none, delay: hover_time) }
}

fn close_tip() { change_tip(none) }

action change_tip(next: Tip?, delay: Duration = 0s) {
  restart if running

  if delay > 0s { await sleep(delay) }
  @tip = next
}

task close_tip_at_any_input {
  run while @tip is some(tip) and tip.opener != :tap
  restart on @tip

  // The scroll that brought the card into view doesn't count.
  _ = await Window.next_frame()
  _ = await Window.wait_for_input(true)
  close_tip()
}

// A finger that scrolls the page is canceled and not lifted, so that leaves the tip open.
task close_tip_at_a_tap_elsewhere {
  window.on_pointerup(event => {
    if event.target?.as<Element>()?.closest(".printed button, .card-tip") is none { close_tip() }
  })
}
