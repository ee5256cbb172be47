import test_tabs { BrowserTab, css, in_row }
import ./playing { click_and_watch, desk_heading, open_town, open_with_friends, print_card }

with test_tabs

fn people(tab: BrowserTab) -> List<Text> {
  tab.texts(css(".paper h2", showing: "A person")).map(text => text.cut_text(" A person").0)
}

test "confirming the players starts a new town, and later towns keep them" {
  set_time_limit(120s)
  tab = open_town(7)
  tab.click("Players")
  expect tab.is_checked(in_row("The Lantern", "The computer"))
  tab.click(in_row("The Lantern", "A person"))
  click_and_watch(tab, "Start a new town")
  expect not tab.is_visible("Old Prattle") and desk_heading(tab) == "Pass to The Bugle"
  tab.reload()
  expect people(tab) == ["The Bugle", "The Lantern"]

  // The new town's cards are covered, though the last ones weren't.
  tab.click("Show my cards")
  click_and_watch(tab, "New town")
  expect people(tab) == ["The Bugle", "The Lantern"] and desk_heading(tab) == "Pass to The Bugle"

  tab.click("Players")
  tab.press_in(in_row("The Lantern", "A person"), "right")
  tab.press("enter")
  expect people(tab).is_empty() and desk_heading(tab) == "Make today’s front page"
}

test "an unfinished week is left only if the player agrees, and backing out changes nothing" {
  set_time_limit(120s)
  tab = open_with_friends()
  print_card(tab, 1, 5, "Cobb")
  before = (tab.texts(css(".dateline, .desk, .papers")), tab.stored(:local, "game"), tab.address())
  for way_out in ["Cancel", "escape", "Stay"] {
    tab.click("Players")
    expect tab.is_checked(in_row("The Comet", "A person"))
    tab.click(in_row("The Comet", "The computer"))
    if way_out == "Stay" { click_and_watch(tab, "Start a new town") }
    if way_out == "escape" { tab.press("escape") } else { click_and_watch(tab, way_out) }
    expect before
      == (tab.texts(css(".dateline, .desk, .papers")), tab.stored(:local, "game"), tab.address())
    expect tab.is_focused("Players")
  }

  tab.click("Players")
  tab.click(in_row("The Comet", "The computer"))
  click_and_watch(tab, "Start a new town")
  expect tab.is_visible("Leave Old Prattle?")
  click_and_watch(tab, "Leave")
  tab.reload()
  expect people(tab) == ["The Bugle", "The Lantern"] and not tab.is_visible("Old Prattle")
}
