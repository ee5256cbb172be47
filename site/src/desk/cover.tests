import json
import test_tabs { BrowserTab, css, wait }
import ../playing {
  card_label, click_and_watch, coins, colors_by_house, desk_heading, draft_card, hold, open_save,
  open_with_friends, print_card, trail_ring,
}
import ../rules/fixtures { week_of_lies }
import ../rules/paper { Paper }
import ../rules/survey { invent_town }

with test_tabs

fn is_covered_for(tab: BrowserTab, paper: Paper) -> Bool {
  desk_heading(tab) == "Pass to {paper.title}"
    and tab.count(css(".hand, .claims, .front-page, .doorstep, .figures")) == 0
}

test "the hand goes as soon as it's printed, and the town waits for the next person" {
  set_time_limit(120s)
  tab = open_with_friends()
  expect is_covered_for(tab, :bugle)
  draft_card(tab, 1, 5, "Cobb")
  expect tab.texts(css(".hand [aria-pressed=true] .truth")) == ["Letter Arrives a Year Late"]
  tab.click("Print it face down")
  expect is_covered_for(tab, :comet) and coins(tab) == [11, 10, 10]
  expect tab.texts(css(".clipping h3")) == ["Postman Is Spy for Six Nations"]
  wait(1m)
  expect is_covered_for(tab, :comet) and coins(tab) == [11, 10, 10]
  tab.click("Show my cards")
  tab.reload()
  expect is_covered_for(tab, :comet) and coins(tab) == [11, 10, 10]
}

test "each person drafts afresh from their own hand, and the gossip starts after the last" {
  set_time_limit(120s)
  tab = open_with_friends()
  print_card(tab, 1, 5, "Cobb")
  tab.click("Show my cards")
  expect tab.texts(css(".hand button")) == [
    "★★★ Puddle Swallows Bicycle",
    "★ Sheep Looks Over Gate",
    "★★★★ Every Left Sock in Town Gone",
  ]
  expect tab.texts(css(".front-page")) == ["The Comet Puddle Swallows Bicycle"]
  expect tab.attribute("Claim 3 stars", "aria-pressed") == "true" and tab.value("Doorstep") != "9"
  expect tab.has_text(css(".advice"), "You edit the Comet.")
  tab.reload()
  print_card(tab, 3, 4, "Umber")
  expect is_covered_for(tab, :lantern) and coins(tab) == [11, 11, 10]
  print_card(tab, 3, 2, "Varga")
  expect card_label(tab, :lantern, 0).contains("Hen Lays Double Yolk")
  expect coins(tab) == [29, 25, 23]
  expect tab.texts(css(".paper li:nth-child(2)")) == ["5 loyal", "7 loyal", "10 loyal"]
}

fn rings(tab: BrowserTab) -> Int {
  colors_by_house(tab, 7, trail_ring).count(color => Paper.all.any(one => one.color == color))
}

// The suggested doorstep, and the size of the trail, would each give away a card's stars.
test "under the cover, the map has no trail, and its keyboard starts at no draft's doorstep" {
  set_time_limit(120s)
  tab = open_with_friends()
  for _ in 0..3 {
    expect rings(tab) == 0
    tab.focus(css("#town"))
    first_house = "{invent_town(7).households[0].name}:"
    expect tab.texts(css(".caption b")) == [first_house]
    click_and_watch(tab, "Show my cards")
    expect rings(tab) > 0
    tab.tap(css("#town"))
    expect tab.count(css(".caption b")) == 1
    tab.tap("Print it face down")
    expect tab.count(css(".caption b")) == 0
    wait(1s)
  }
}

test "a double click or a held key doesn't lift the next cover, or print unseen" {
  set_time_limit(120s)
  tab = open_with_friends()
  (width, height) = each((1280, 800), (390, 700))
  tab.resize(width, height)
  tab.double_click("Show my cards")
  wait(2s)
  expect coins(tab) == [10, 10, 10]
  tab.double_click("Print it face down")
  wait(2s)
  expect is_covered_for(tab, :comet) and coins(tab) == [11, 10, 10]

  key = each("enter", "space")
  hold(tab, "Show my cards", key)
  wait(2s)
  expect coins(tab) == [11, 10, 10]
  hold(tab, "Print it face down", key)
  expect is_covered_for(tab, :lantern) and tab.is_focused(css(".desk h2"))
}

test "a friend whom nobody will buy from still gets a turn, is told why, and passes" {
  set_time_limit(120s)
  tab = open_save(json.encode(week_of_lies(0)))
  click_and_watch(tab, "Show my cards")
  click_and_watch(tab, css(".desk footer button"))
  expect is_covered_for(tab, :bugle)
  click_and_watch(tab, "Show my cards")
  expect tab.has_text(css(".desk"), "will take the Bugle now.")
  tab.click("Leave the presses cold")
  expect is_covered_for(tab, :comet)
}
