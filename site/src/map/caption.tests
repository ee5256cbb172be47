import test_tabs { BrowserTab, css }
import ../playing { click_and_watch, click_map, open_town, open_with_big_lie, place_of }
import ../rules/survey { invent_town }
import ../rules/town { Household }

test "pointing at a house says what it thinks of each paper" with test_tabs {
  set_time_limit(120s)
  tab = open_with_big_lie()
  click_and_watch(tab, "Check nothing tonight")

  // The Cobbs bought all three papers, and the Lantern has also brought them a correction.
  click_map(tab, place_of(7, 9))
  expect tab.texts(css(".caption")) == [
    "Cobb: loyal to The Lantern. Won’t take The Bugle. "
      + "Has had 1 from The Bugle, 1 from The Comet, 2 from The Lantern.",
  ]
  tab.hover("Next morning")
  expect tab.has_text(css(".caption"), "A roof shows")
}

test "the keyboard can ask what a house thinks" with test_tabs {
  tab = open_town(7)
  tab.press("shift+tab")
  expect tab.texts(css(".caption"))
    == ["Varga: undecided. Has had 0 from The Bugle, 0 from The Comet, 0 from The Lantern."]
}

fn named_in_caption(tab: BrowserTab, homes: [Household]) -> Household {
  shown = tab.texts(css(".caption b"))
  homes.first_where(home => shown == ["{home.name}:"]) else panic("the caption names no house")
}

// Presses the arrow that points most nearly at the goal, until it gets there.
fn steer(tab: BrowserTab, homes: [Household], goal: Household) -> Bool {
  for _ in 0..30 {
    here = named_in_caption(tab, homes)
    if here == goal { return true }
    (right, down) = (goal.place.x - here.place.x, goal.place.y - here.place.y)
    if right.abs() > down.abs() {
      tab.press(if right > 0.0 { "right" } else { "left" })
    } else {
      tab.press(if down > 0.0 { "down" } else { "up" })
    }
  }

  false
}

test "the arrow keys get to every house, and Enter makes it the doorstep" with test_tabs {
  set_time_limit(120s)
  tab = open_town(7)
  homes = invent_town(7).households
  tab.press("shift+tab")
  for goal in homes.sorted_by(home => home.place.x) { expect steer(tab, homes, goal) }

  expect steer(tab, homes, homes[3]) and tab.value("Doorstep") != "3"
  tab.press("enter")
  expect tab.value("Doorstep") == "3"
  tab.press("tab")
  expect tab.has_text(css(".caption"), "A roof shows")
}

test "an arrow key with Ctrl, Alt or Meta is left to the browser" with test_tabs {
  tab = open_town(7)
  tab.focus(css("#town"))
  expect tab.texts(css(".caption b")) == ["Varga:"]
  for keys in ["ctrl+down", "alt+down", "meta+down"] {
    tab.press(keys)
    expect tab.texts(css(".caption b")) == ["Varga:"]
  }

  tab.press("down")
  expect tab.texts(css(".caption b")) == ["Birtle:"]
}
