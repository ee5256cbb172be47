// A press can't take a step that the player hasn't had a second to see.
import random
import test_tabs { BrowserTab, css, wait }
import ./playing {
  click_and_watch, desk_heading, faces, hold, open_game, phone, play_days, print_card, saved_game,
}
import ./rules/fixtures { save_after }
import ./rules/game { Edition, day_names }
import ./rules/paper { Paper }
import ./rules/saves { thursday_in_4242 }

with test_tabs

const with_friends = "/?town=7&friends=comet,lantern"

// Taps the right half of a button, and then whatever is at that spot, or `drift` pixels left of it.
fn tap_again(tab: BrowserTab, label: Str, gap: Duration, drift: F64 = 0.0, taps: Int = 2) {
  // At the top of the page, the desk's main button is always at the foot of the screen.
  tab.scroll_by(css(".map"), 0.0, -2000.0)
  wait(500ms)
  button = tab.bounding_box(label)
  for tap in 0..taps {
    if tap > 0 { wait(gap) }
    page = tab.bounding_box(css("html"))
    x = button.x + button.width * 0.75 - drift * F64(tap)
    tab.finger_down(css("html"), x - page.x, button.y + button.height / 2.0 - page.y)
    tab.finger_up()
  }
}

test "tapping Print again doesn't show the next person's hand" {
  set_time_limit(120s)
  (gap, drift, taps) = each((200ms, 40.0, 2), (550ms, 0.0, 2), (900ms, 0.0, 2), (300ms, 0.0, 3))
  tab = open_game(with_friends, touch_screen: phone)
  tab.tap("Show my cards")
  wait(2s)
  tap_again(tab, "Print it face down", gap, drift: drift, taps: taps)
  expect desk_heading(tab) == "Pass to The Comet"
  wait(5s)
  expect desk_heading(tab) == "Pass to The Comet"
}

test "a tap a second and a half after printing does show it" {
  set_time_limit(120s)
  tab = open_game(with_friends, touch_screen: phone)
  tab.tap("Show my cards")
  wait(2s)
  tap_again(tab, "Print it face down", 1500ms)
  expect tab.texts(css(".hand .truth"))
    == ["Puddle Swallows Bicycle", "Sheep Looks Over Gate", "Every Left Sock in Town Gone"]
}

test "a double tap doesn't pass the next person's evening" {
  set_time_limit(120s)
  tab = open_game(with_friends, touch_screen: phone)
  for _ in 0..3 {
    click_and_watch(tab, "Show my cards")
    click_and_watch(tab, "Print it face down")
  }

  tap_again(tab, "Check nothing tonight", 550ms)
  wait(2s)
  expect desk_heading(tab) == "The Comet’s turn to check" and saved_game(tab).moves.size == 4
}

test "a double tap on Next morning doesn't print my story" {
  set_time_limit(120s)
  wednesday_night = thursday_in_4242.replace(`,"sleep"]`, "]")
  tab = open_game("/", saved: wednesday_night, touch_screen: (1180, 820))
  tap_again(tab, "Next morning", 200ms, drift: 40.0)
  wait(2s)
  expect tab.texts(css("[aria-current=date], .desk h2")) == ["Thursday", "Make today’s front page"]
  expect faces(tab, :bugle).size == 3 and tab.texts(css(".score")) == ["183", "99", "173"]
}

test "a double tap on See the final map doesn't throw the final edition away" {
  set_time_limit(120s)
  tab = open_game("/", saved: thursday_in_4242, touch_screen: phone)
  play_days(tab, [4, 5, 5])
  click_and_watch(tab, "Check nothing tonight")
  tap_again(tab, "See the final map", 600ms)
  wait(2s)
  expect tab.is_visible("Final edition") and tab.texts(css(".score")) == ["216", "155", "158"]
  expect saved_game(tab).seed == 4242 and saved_game(tab).replay().phase == :over
}

type WayToPress = mouse | finger | enter | space | screen_reader

fn press(tab: BrowserTab, button: Str, way: WayToPress) {
  match way {
    :mouse => tab.click(button)
    :finger => tab.tap(button)
    :enter => tab.press_in(button, "enter")
    :space => tab.press_in(button, "space")
    :screen_reader => tab.fire_event(button, "click")
  }
}

// What a press that counts would change: the save, or whether a hand is showing.
fn progress(tab: BrowserTab) -> (Text?, Int) {
  (tab.stored(:local, "game"), tab.count(css(".hand")))
}

// Every button of the desk that's on offer, but for those that choose or look and do no more.
fn step_buttons(tab: BrowserTab) -> List<Text> {
  labels = tab.texts(css(".desk button:not([aria-pressed], [aria-label])"))
  checks = Paper.all.flat_map(paper => day_names.map(day => "Check {paper.title}’s {day} story"))
  labels.filter(label => label != "Turn over every card")
    + checks.filter(label => tab.count(css("button[aria-label='{label}']:enabled")) > 0)
}

test "all week, a press counts only once the last one's answer has shown for a second" {
  set_time_limit(5m)
  (seed, names) = each((3, ""), (7, "comet,lantern"))
  tab = open_game("/?town={seed}&friends={names}", touch_screen: phone)
  var rng = random.new(seed), towns_finished = 0
  while towns_finished == 0 or saved_game(tab).moves.is_empty() {
    if tab.is_visible("Final edition") { towns_finished += 1 }
    before = progress(tab)
    button = rng.choice(step_buttons(tab)) else panic("the desk has nothing to press")
    press(tab, button, WayToPress.all[rng.below(WayToPress.all.size)])
    after = progress(tab)
    expect after != before

    wait(Duration.from_ms(rng.between(0, 999)))
    for hasty in step_buttons(tab) {
      press(tab, hasty, WayToPress.all[rng.below(WayToPress.all.size)])
    }

    wait(3s)
    expect progress(tab) == after
  }
}

fn is_unready(tab: BrowserTab, label: Str) -> Bool {
  tab.attribute(label, "aria-disabled") == "true"
}

test "the desk's buttons look unready for a second, and then a press counts" {
  set_time_limit(120s)
  tab = open_game("/", saved: save_after(19, 7), touch_screen: phone)
  expect not is_unready(tab, "See the final map")
  tab.tap("See the final map")
  wait(990ms)
  expect is_unready(tab, "Replay this town") and is_unready(tab, "Play a new town")
  expect not is_unready(tab, "Turn over every card") and not is_unready(tab, "New town")
  wait(250ms)
  expect not is_unready(tab, "Replay this town") and not is_unready(tab, "Play a new town")
  tab.tap("Replay this town")
  expect saved_game(tab).moves.is_empty()
}

test "a town that's started from the masthead makes the desk wait too" {
  set_time_limit(120s)
  tab = open_game(with_friends, touch_screen: phone)
  for label in each<List<Text>>(["New town"], ["Players", "Start a new town"]) { tab.tap(label) }
  wait(900ms)
  tab.tap("Show my cards")
  wait(2s)
  expect desk_heading(tab) == "Pass to The Bugle" and not tab.is_visible("Old Prattle")
}

test "a press that begins too soon doesn't count, however long it's held" {
  set_time_limit(120s)
  tab = open_game(with_friends, touch_screen: phone)
  tab.tap("Show my cards")
  wait(800ms)
  match each("mouse", "finger", "enter", "space") {
    "mouse" => {
      tab.hover("Print it face down")
      tab.pointer_down()
      wait(2s)
      tab.pointer_up()
    }
    "finger" => {
      tab.finger_down("Print it face down", 20.0, 20.0)
      wait(450ms)
      tab.finger_up()
    }
    key => hold(tab, "Print it face down", key)
  }

  wait(2s)
  expect desk_heading(tab) == "Make today’s front page"
  tab.tap("Print it face down")
  expect desk_heading(tab) == "Pass to The Comet"
}

test "choosing a card, a claim or a doorstep never waits, even where the last button was" {
  set_time_limit(120s)
  tab = open_game(with_friends, touch_screen: (390, 740))
  tap_again(tab, "Show my cards", 200ms)
  tab.tap("Claim 5 stars")
  tab.type("Doorstep", "Cobb")
  expect is_unready(tab, "Print it face down")
  wait(1500ms)
  tab.tap("Print it face down")
  expect saved_game(tab).moves == [:print(Edition { subject: 6, claimed: 5, doorstep: 9 })]
}

test "after a question, the wait starts at a yes, however late that comes, and not at a no" {
  set_time_limit(120s)
  tab = open_game("/?town=7", saved: thursday_in_4242)
  for (answer, is_waiting) in [("Keep it", false), ("Give it up", true)] {
    click_and_watch(tab, "New town")
    tab.click(answer)
    expect is_unready(tab, "Print it face down") == is_waiting
  }
}
