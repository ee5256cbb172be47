import json
import test_tabs { BrowserTab, css, open_blank_tab, open_tab, wait }
import ./playing { click_and_watch, open_town, open_with_big_lie, within }
import ./rules/game { day_names }
import ./rules/moves { player }

with test_tabs

test "readers pay as the story reaches them, a lane at a time" {
  tab = open_town(7)
  tab.type("Doorstep", "Cobb")
  tab.click("Claim 5 stars")
  tab.click("Print it face down")
  wait(100ms)
  for lanes in 0..=3 {
    expect tab.texts(css(".paper.bugle li"))[0] == "{10 + within(7, 9, lanes).size} coins"
    wait(750ms)
  }
}

test "a reload in the middle of the night neither undoes a check nor repeats it" {
  tab = open_with_big_lie()
  tab.click("Check The Comet’s Monday story")
  tab.visit("/")
  expect tab.texts(css(".paper li:first-child")) == ["19 coins", "35 coins", "13 coins"]
  expect tab.is_visible("Old Prattle") and tab.is_visible("Next morning")
}

// Makes a move, and expects a second tab, which has only the save to go on, to show the same.
fn play_and_compare(tab: BrowserTab, label: Str) {
  click_and_watch(tab, label)
  restored = open_tab("/")
  shown = css(".dateline, .desk, .papers")
  expect restored.texts(shown) == tab.texts(shown)
  restored.close()
}

test "all week, the saved game opens just as it was played" {
  set_time_limit(5m)
  tab = open_town(7)
  for day, stars in [5, 2, 4, 1, 3, 5] {
    tab.click("Claim {stars.with_noun("star", "stars")}")
    play_and_compare(tab, "Print it face down")
    check = "Check The Comet’s {day_names[day]} story"
    play_and_compare(tab, if day is 0 | 3 { check } else { "Check nothing tonight" })
    play_and_compare(tab, "Next morning")
  }

  play_and_compare(tab, "Check nothing tonight")
  play_and_compare(tab, "See the final map")
  expect tab.is_visible("Final edition")

  // The rules, run outside the browser, make the same week of that save.
  week = json.decode<History>(tab.stored(:local, "game") else "").replay()
  expect week.phase == :over and week.stories.count(story => story.checker == player) == 2
  expect tab.texts(css(".score")) == standing.standings(week.stories).map(one => "{one.score()}")
}

test "leaving town asks first, and stops the gossip that was under way" {
  tab = open_town(7)
  tab.click("Print it face down")
  tab.click("New town")
  tab.click("Stay")
  expect tab.is_visible("Old Prattle") and tab.is_visible("Read all about it!")
  tab.click("New town")
  click_and_watch(tab, "Leave")
  expect tab.texts(css(".score")) == ["10", "10", "10"] and not tab.is_visible("Old Prattle")
  name = tab.texts(css(".dateline strong"))
  tab.reload()
  expect tab.texts(css(".dateline strong")) == name
}

test "looking at a friend's town doesn't lose the saved game" {
  tab = open_with_big_lie()
  tab.click("Share")
  expect (tab.copied() else "").ends_with("/?town=7")
  tab.visit("/?town=8")
  expect tab.texts(css(".score")) == ["10", "10", "10"]
  tab.visit("/")
  expect tab.is_visible("Do you believe them?")
}

test "printing in a friend's town doesn't silently replace the saved game" {
  tab = open_with_big_lie()
  tab.visit("/?town=8")
  tab.click("Print it face down")
  tab.visit("/")
  expect tab.is_visible("Old Prattle") and tab.is_visible("Do you believe them?")
}

test "two tabs each play their own game, and the last to move is saved" {
  (first, second) = (open_town(7), open_town(7))
  first.click("Claim 1 star")
  first.click("Print it face down")
  second.click("Claim 5 stars")
  click_and_watch(second, "Print it face down")
  expect first.texts(css(".paper.bugle button")) == ["1 ★"]
  first.reload()
  expect first.texts(css(".papers")) == second.texts(css(".papers"))
}

test "a damaged save, or a senseless address, gives a fresh game" {
  tab = open_blank_tab()
  tab.store(:local, "game", each("nonsense", `{"seed":7,"moves":["sleep",{"check":99}]}`))
  tab.visit(each("/?town=pickle", "/?town=-9223372036854775808"))
  expect tab.texts(css(".score")) == ["10", "10", "10"]
}
