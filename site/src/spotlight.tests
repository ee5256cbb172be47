import test_tabs { BoundingBox, BrowserTab, becomes_true, css, role, wait }
import ./playing {
  card, card_label, colors_by_house, open_game, open_save, open_town, open_with_big_lie, phone,
  tips, trail_ring,
}
import ./rules/fixtures { save_after }
import ./rules/game { Day }
import ./rules/paper { Paper }
import ./rules/saves { thursday_in_4242 }

with test_tabs

test "on a phone, a tap shows a card's tip until the next tap" {
  set_time_limit(120s)
  tab = open_game("/", saved: thursday_in_4242, touch_screen: phone)
  tab.tap(card(:bugle, 1))
  wait(5s)
  expect tips(tab) == [
    "Tuesday: “High Note Levels Chapel”, 41 readers, not checked. Really 3 stars: “Soprano Shatters Window”",
  ]
  tab.tap(card(:comet, 1))
  expect tips(tab) == ["Tuesday: “Goose Holds High Street Hostage”, 28 readers, not checked"]
  tab.tap(css("h1"))
  expect tips(tab).is_empty() and tab.stored(:local, "game") == thursday_in_4242
}

type WayToAsk = mouse | keyboard | finger

fn touch_screen_for(way: WayToAsk) -> (Int, Int)? {
  if way == :finger { phone } else { none }
}

fn open_tip(tab: BrowserTab, paper: Paper, day: Day, way: WayToAsk) {
  target = card(paper, day)
  match way {
    :mouse => {
      // A scroll hides the tip, so the card is brought into view first.
      tab.hover(target)
      wait(500ms)
      tab.hover(card(paper, if day == 0 { 1 } else { 0 }))
      tab.hover(target)
    }
    :keyboard => {
      tab.press_in(target, "shift+tab")
      tab.press("tab")
    }
    :finger => tab.tap(target)
  }

  wait(500ms)
}

fn is_on_screen(box: BoundingBox, width: Int, height: Int) -> Bool {
  0.0 <= box.x <= F64(width) - box.width and 0.0 <= box.y <= F64(height) - box.height
}

test "however a card is asked, its one tip is what's read aloud, and is all on the screen" {
  set_time_limit(5m)
  (way, width, height) = each(
    (WayToAsk.mouse, 1280, 800),
    (WayToAsk.keyboard, 390, 664),
    (WayToAsk.finger, 320, 568),
    (WayToAsk.finger, 844, 390),
    (WayToAsk.finger, 1180, 820),
  )
  tab = open_game("/", saved: save_after(19, 7), touch_screen: touch_screen_for(way))
  tab.resize(width, height)
  for paper in Paper.all {
    for day in [0, 2, 5] {
      open_tip(tab, paper, day, way)
      expect tips(tab) == [card_label(tab, paper, day)]
      expect is_on_screen(tab.bounding_box(role(:tooltip)), width, height)
    }
  }
}

test "a mouse's or the keyboard's tip goes when they move on, or at a press, a key or a scroll" {
  set_time_limit(120s)
  tab = open_save(thursday_in_4242)
  tab.resize(800, 700)
  way = each(WayToAsk.mouse, WayToAsk.keyboard)
  open_tip(tab, :lantern, 2, way)
  if way == :mouse { tab.hover(role(:tooltip)) }
  wait(2s)
  expect tips(tab).size == 1
  match each("move on", "press", "escape", "scroll") {
    "move on" => if way == :mouse { tab.hover(css(".bugle h2")) } else { tab.focus("Share") }
    "press" => tab.click(card(:lantern, 2))
    "escape" => tab.press("escape")
    else => tab.scroll_by(card(:lantern, 2), 0.0, -40.0)
  }

  wait(1s)
  expect tips(tab).is_empty()
}

test "a tip that's left open counts the readers as they come" {
  set_time_limit(120s)
  tab = open_town(7)
  tab.type("Doorstep", "Cobb")
  tab.click("Claim 5 stars")
  tab.click("Print it face down")
  wait(500ms)
  tab.hover(card(:bugle, 0))
  wait(4s)
  expect tab.is_visible("Do you believe them?")
  expect tips(tab) == [
    "Monday: “Postman Is Spy for Six Nations”, 19 readers, not checked. Really 2 stars: “Letter Arrives a Year Late”",
  ]
}

test "for as long as any card's tip is open, it says what's read aloud" {
  set_time_limit(5m)
  (way, paper) = each(
    (WayToAsk.mouse, Paper.bugle),
    (WayToAsk.finger, Paper.comet),
    (WayToAsk.keyboard, Paper.lantern),
  )
  tab = open_game("/?town=7", touch_screen: touch_screen_for(way))
  tab.resize(1280, 1000)
  tab.click("Claim 5 stars")
  var changes = 0
  for day in 0..3 {
    for label in ["Print it face down", "Check nothing tonight", "Next morning"] {
      tab.click(label)
      open_tip(tab, paper, day, way)
      opened_with = tips(tab)
      expect opened_with.size == 1
      for _ in 0..8 {
        wait(400ms)
        for words in tips(tab) {
          expect words == card_label(tab, paper, day)
          if [words] != opened_with { changes += 1 }
        }
      }
    }
  }

  expect changes > 0
}

test "a tapped tip stays on the screen through a scroll, another tap on it, and the evening" {
  set_time_limit(120s)
  tab = open_game("/?town=7", touch_screen: phone)
  tab.tap("Print it face down")
  tab.tap(card(:lantern, 0))
  for happening in ["tap the card", "tap the tip", "scroll", "evening"] {
    match happening {
      "tap the card" => tab.tap(card(:lantern, 0))
      "tap the tip" => tab.tap(role(:tooltip))
      "scroll" => {
        tab.finger_down(css(".map"), 20.0, 20.0)
        tab.finger_move(css(".map"), 20.0, 400.0)
        tab.finger_up()
      }
      else => expect becomes_true(5s, () => tab.is_visible("Do you believe them?"))
    }

    wait(400ms)
    expect tips(tab) == [card_label(tab, :lantern, 0)]
    expect is_on_screen(tab.bounding_box(role(:tooltip)), 390, 664)
  }
}

// The papers whose color is on the rings of the map's trail.
fn trails(tab: BrowserTab) -> List<Paper> {
  rings = colors_by_house(tab, 7, trail_ring)
  Paper.all.filter(paper => rings.any(color => color == paper.color))
}

test "a tip can outlast its card's trail, and a story on the desk has a trail but no tip" {
  set_time_limit(120s)
  tab = open_with_big_lie()
  tab.resize(1280, 1000)
  comet_tip = [card_label(tab, :comet, 0)]
  tab.hover(css(".clipping.lantern"))
  expect trails(tab) == [:lantern] and tips(tab).is_empty()
  tab.hover(card(:comet, 0))
  expect trails(tab) == [:comet] and tips(tab) == comet_tip
  tab.hover(role(:tooltip))
  expect trails(tab).is_empty() and tips(tab) == comet_tip
  tab.tap(card(:comet, 0))
  tab.focus("Check The Lantern’s Monday story")
  expect trails(tab) == [:lantern] and tips(tab) == comet_tip
}
