import test_tabs { BrowserTab, css, wait }
import ../playing {
  bugle_fire, card_label, check_nothing, click_and_watch, click_map, coins, colors_by_house,
  comet_fire, desk_heading, hold, open_after_threes, open_evening_with_friends, open_save,
  open_town, open_with_big_lie, place_of, play_days, print_threes, within,
}
import ../rules/fixtures { save_after }
import ../rules/friends { Friends }
import ../rules/paper { Paper }
import ../rules/town { houses }

with test_tabs

test "the evening lists the rivals' stories, face down, with their doubt and reach" {
  set_time_limit(120s)
  tab = open_with_big_lie()
  expect tab.texts(css(".evidence p")) == [
    "20% doubt. A correction could reach {within(7, 56, 2).size} readers.",
    "30% doubt. A correction could reach {within(7, 54, 4).size} readers.",
  ]
  expect tab.count(css(".face-up")) == 0
}

test "checking an honest story hands over the fee, and costs it no readers" {
  set_time_limit(120s)
  tab = open_with_big_lie()
  click_and_watch(tab, "Check The Comet’s Monday story")
  expect tab.has_text(css(".clipping.comet"), "Cleared You checked it.")
  expect tab.texts(css(".face-up")) == ["★★★★", "★★"]
  expect tab.texts(css(".paper li:first-child")) == ["19 coins", "35 coins", "13 coins"]
  expect tab.texts(css(".paper.comet li:last-child")) == ["0 burned"]
}

test "an exposed lie burns just the houses that its correction has reached" {
  set_time_limit(120s)
  tab = open_with_big_lie()
  click_and_watch(tab, "Check nothing tonight")
  expect tab.texts(css(".clipping.bugle p"))[1..] == [
    "Exposed The Lantern checked it.",
    "The truth: Letter Arrives a Year Late",
    "The correction has reached 10 of 19 readers.",
  ]
  expect tab.texts(css(".paper li:last-child")) == ["10 burned", "0 burned", "0 burned"]
  flames = colors_by_house(tab, 7, bugle_fire)
  expect houses().filter(house => flames[house] == Paper.bugle.color) == within(7, 9, 2)
}

test "the next morning, rivals doubt a liar more, and burned doorsteps are shut" {
  set_time_limit(120s)
  tab = open_with_big_lie()
  click_and_watch(tab, "Check nothing tonight")
  tab.click("Next morning")
  tab.click("Claim 5 stars")
  expect tab.texts(css(".figures dd"))[1] == "50%"
  expect tab.count(css("option")) == 54
  click_map(tab, place_of(7, 3))
  click_map(tab, place_of(7, 9))
  expect tab.value("Doorstep") == "3"
}

test "a double click doesn't make the next move too" {
  set_time_limit(120s)
  tab = open_with_big_lie()
  tab.double_click("Check The Comet’s Monday story")
  wait(4s)
  tab.double_click("Next morning")
  expect tab.is_visible("Make today’s front page")
  expect tab.texts(css(".paper.bugle li"))[0] == "19 coins"
}

test "catching a rival's lie burns its readers, and the story can't be checked again" {
  set_time_limit(120s)
  tab = open_town(12)
  play_days(tab, [4])
  click_and_watch(tab, "Print it face down")

  // Until it's checked, the lie shows only the four stars that were claimed.
  expect tab.texts(css(".clipping.comet .byline"))[0] == "The Comet, Tuesday ★★★★"
  click_and_watch(tab, "Check The Comet’s Tuesday story")
  expect tab.has_text(css(".clipping.comet"), "Exposed You checked it.")
  fires = colors_by_house(tab, 12, comet_fire).count(color => color == Paper.comet.color)
  expect fires > 0 and tab.texts(css(".paper.comet li"))[2] == "{fires} burned"
  expect tab.has_text(css(".clipping.comet"), "The correction has reached {fires} of")
  click_and_watch(tab, "Next morning")
  click_and_watch(tab, "Print it face down")
  expect not tab.is_visible("Check The Comet’s Tuesday story")
}

test "an editor who hasn't the fee is told so" {
  set_time_limit(120s)
  tab = open_town(7)
  for label in [
    "Claim 1 star",
    "Print it face down",
    "Check The Comet’s Monday story",
    "Next morning",
  ] {
    click_and_watch(tab, label)
  }

  tab.click("Claim 1 star")
  dead_end = houses().first_where(house => within(7, house, 1).size == 2) else panic("there's one")
  click_map(tab, place_of(7, dead_end))
  click_and_watch(tab, "Print it face down")
  expect tab.has_text(css(".desk"), "A check costs 10 coins, and you have 7.")
  expect tab.is_disabled("Check The Lantern’s Tuesday story")
}

test "a quiet night leaves the stories standing for now, but on Sunday for good" {
  set_time_limit(120s)
  tab = open_town(7)
  var quiet_nights = List<Text>()
  for stars in [3, 4, 3, 3, 5, 4] {
    tab.click("Claim {stars} stars")
    click_and_watch(tab, "Print it face down")
    click_and_watch(tab, "Check nothing tonight")
    quiet_nights += tab.texts(css(".pile > p", showing: "Nobody paid"))
    click_and_watch(tab, "Next morning")
  }

  expect Set.of(quiet_nights)
    == Set.of(["Nobody paid for a check. Today’s stories stand, for now."])
  click_and_watch(tab, "Check nothing tonight")
  expect tab.texts(css(".pile > p", showing: "Nobody paid"))
    == ["Nobody paid for a check. The week’s unchecked stories stand for good."]
}

// The stories that the desk offers to check.
fn suspects(tab: BrowserTab) -> List<Text> { tab.texts(css(".clipping:has(.evidence) .byline")) }

test "friends check in turn, and each sees the verdicts so far" {
  set_time_limit(120s)
  tab = open_evening_with_friends()
  expect desk_heading(tab) == "The Bugle’s turn to check" and not tab.is_visible("Show my cards")
  expect suspects(tab) == ["The Lantern, Monday ★★", "The Comet, Monday ★★★★"]
  expect tab.texts(css(".evidence p"))[0]
    == "20% doubt, as a rule of thumb. A correction could reach 13 readers."
  tab.click("Check The Comet’s Monday story")
  expect desk_heading(tab) == "The Comet’s turn to check" and coins(tab) == [19, 35, 23]
  expect tab.texts(css(".clipping.comet p"))[1..]
    == ["Cleared The Bugle checked it.", "The Comet keeps every reader, and the fee of 10 coins."]
  expect suspects(tab) == ["The Lantern, Monday ★★", "The Bugle, Monday ★★★★★"]

  // However long the Lantern takes, the correction waits at the doorstep.
  wait(2s)
  click_and_watch(tab, "Check The Bugle’s Monday story")
  expect desk_heading(tab) == "The Lantern’s turn to check" and coins(tab) == [19, 25, 23]
  expect tab.has_text(css(".clipping.comet"), "Cleared The Bugle checked it.")
  expect tab.texts(css(".clipping.bugle p"))[1..] == [
    "Exposed The Comet checked it.",
    "The Comet paid the fee of 10 coins.",
    "The truth: Letter Arrives a Year Late",
    "The correction has reached 1 of 19 readers.",
  ]
  expect tab.is_visible("There’s nothing left to check.") and suspects(tab).is_empty()
  click_and_watch(tab, "Check nothing tonight")
  click_and_watch(tab, "Next morning")
  expect tab.texts(css(".score")) == ["22", "70", "41"]
  expect tab.texts(css(".paper.bugle li"))[2] == "10 burned"

  for order in [[Paper.comet, :lantern, :bugle], [Paper.lantern, :bugle, :comet]] {
    pass_day(tab, order)
  }
}

// Expects the people to go in this order, morning and evening.
fn pass_day(tab: BrowserTab, order: [Paper]) {
  for paper in order {
    expect desk_heading(tab) == "Pass to {paper.title}"
    click_and_watch(tab, "Show my cards")
    click_and_watch(tab, "Print it face down")
  }

  for paper in order {
    expect desk_heading(tab) == "{paper.title}’s turn to check"
    click_and_watch(tab, "Check nothing tonight")
  }

  click_and_watch(tab, "Next morning")
}

test "a computer prints and checks after both people, with no cover" {
  set_time_limit(120s)
  tab = open_evening_with_friends(names: "comet")
  expect card_label(tab, :lantern, 0) == "Monday: “Hen Lays Double Yolk”, 13 readers, not checked"
  click_and_watch(tab, "Check nothing tonight")
  expect desk_heading(tab) == "The Comet’s turn to check" and coins(tab) == [29, 25, 23]
  click_and_watch(tab, "Check nothing tonight")
  expect tab.has_text(css(".clipping.bugle"), "Exposed The Lantern checked it.")
  expect coins(tab) == [29, 25, 13]
  click_and_watch(tab, "Next morning")
  pass_day(tab, [:comet, :bugle])
  expect desk_heading(tab) == "Pass to The Bugle"
}

test "a double click or a held key doesn't take the next person's turn to check" {
  set_time_limit(120s)
  tab = open_evening_with_friends()
  label = each("Check nothing tonight", "Check The Lantern’s Monday story")
  if each(true, false) {
    tab.double_click(label)
  } else {
    hold(tab, label, "enter")
    expect tab.is_focused(css(".desk h2"))
  }

  wait(2s)
  expect desk_heading(tab) == "The Comet’s turn to check"
  click_and_watch(tab, "Check nothing tonight")
  click_and_watch(tab, "Check nothing tonight")
  tab.double_click("Next morning")
  expect desk_heading(tab) == "Pass to The Comet"
}

test "a friend who hasn't the fee still gets a turn, is told why, and passes" {
  set_time_limit(120s)
  tab = open_save(save_after(10, 73, friends: Friends { comet: true, lantern: true }))
  expect desk_heading(tab) == "The Comet’s turn to check" and coins(tab)[1] == 7
  expect tab.is_visible("A check costs 10 coins, and you have 7.")
  expect suspects(tab).size > 0 and tab.count(css(".evidence button:enabled")) == 0
  tab.click("Check nothing tonight")
  expect desk_heading(tab) == "The Lantern’s turn to check"
}

test "on a phone, a check from the foot of a long list brings its verdict into view" {
  set_time_limit(120s)
  tab = open_save(save_after(31, 7, friends: Friends { comet: true, lantern: true }))
  tab.resize(390, 740)
  tab.click(css(".pile > :last-child button"))
  wait(1s)
  (map, verdict) = (tab.bounding_box(css(".map-and-caption")), tab.bounding_box(css(".finding")))
  expect tab.bounding_box(css(".desk h2")).y >= map.y + map.height
  expect verdict.y + verdict.height <= tab.bounding_box(css(".desk footer")).y
}

test "the desk says when a paper has more big claims than big cards" {
  set_time_limit(120s)
  tab = open_after_threes(2)
  click_and_watch(tab, "Next morning")
  print_threes(tab)
  expect tab.texts(css(".evidence p"))[0]
    == "25% doubt, as a rule of thumb. A correction could reach 19 readers."
  check_nothing(tab)
  click_and_watch(tab, "Next morning")
  print_threes(tab)
  expect tab.texts(css(".evidence p"))[0]
    == "65% doubt, as a rule of thumb. A correction could reach 19 readers. More big claims than big cards!"
}

test "a quiet night says how far an earlier correction has got" {
  set_time_limit(120s)
  tab = open_with_big_lie()
  click_and_watch(tab, "Check nothing tonight")
  expect tab.has_text(css(".clipping.bugle"), "Exposed The Lantern checked it.")
  for reached in [30, 41] {
    for label in ["Next morning", "Claim 1 star", "Print it face down", "Check nothing tonight"] {
      click_and_watch(tab, label)
    }

    expect desk_heading(tab) == "A quiet night"
    expect tab.texts(css(".earlier"))
      == ["The Bugle, Monday. The correction has reached {reached} of 41 readers."]
  }
}
