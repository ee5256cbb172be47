import test_tabs { css, wait }
import ../playing {
  click_and_watch, click_map, colors_by_house, open_town, open_with_big_lie, place_of, play_days,
  within,
}
import ../rules/paper { Paper }
import ../rules/town { houses }

with test_tabs

test "the evening lists the rivals' stories, face down, with their doubt and reach" {
  set_time_limit(120s)
  tab = open_with_big_lie()
  expect tab.texts(css(".evidence p")) == [
    "20% doubt. A correction could reach {within(7, 56, 2).size} readers.",
    "30% doubt. A correction could reach {within(7, 54, 4).size} readers.",
  ]
  expect tab.count(css(".face-up")) == 0
}

test "checking an honest story hands over the fee, and costs it no readers" {
  set_time_limit(120s)
  tab = open_with_big_lie()
  click_and_watch(tab, "Check The Comet’s Monday story")
  expect tab.has_text(css(".clipping.comet"), "Cleared You checked it.")
  expect tab.texts(css(".face-up")) == ["★★★★", "★★"]
  expect tab.texts(css(".paper li:first-child")) == ["19 coins", "35 coins", "13 coins"]
  expect tab.texts(css(".paper.comet li:last-child")) == ["0 burned"]
}

test "an exposed lie burns just the houses that its correction has reached" {
  set_time_limit(120s)
  tab = open_with_big_lie()
  click_and_watch(tab, "Check nothing tonight")
  expect tab.texts(css(".clipping.bugle p"))[1..] == [
    "Exposed The Lantern checked it.",
    "The truth: Letter Arrives a Year Late",
    "The correction has reached 10 of 19 readers.",
  ]
  expect tab.texts(css(".paper li:last-child")) == ["10 burned", "0 burned", "0 burned"]
  flames = colors_by_house(tab, 7, -15.5, 2.5)
  expect houses().filter(house => flames[house] == player.color) == within(7, 9, 2)
}

test "the next morning, rivals doubt a liar more, and burned doorsteps are shut" {
  set_time_limit(120s)
  tab = open_with_big_lie()
  click_and_watch(tab, "Check nothing tonight")
  tab.click("Next morning")
  tab.click("Claim 5 stars")
  expect tab.texts(css(".figures dd"))[1] == "50%"
  expect tab.count(css("option")) == 54
  click_map(tab, place_of(7, 3))
  click_map(tab, place_of(7, 9))
  expect tab.value("Doorstep") == "3"
}

test "a double click doesn't make the next move too" {
  set_time_limit(120s)
  tab = open_with_big_lie()
  tab.double_click("Check The Comet’s Monday story")
  wait(4s)
  tab.double_click("Next morning")
  expect tab.is_visible("Make today’s front page")
  expect tab.texts(css(".paper.bugle li"))[0] == "19 coins"
}

test "catching a rival's lie burns its readers, and the story can't be checked again" {
  set_time_limit(120s)
  tab = open_town(12)
  play_days(tab, [4])
  click_and_watch(tab, "Print it face down")

  // Until it's checked, the lie shows only the four stars that were claimed.
  expect tab.texts(css(".clipping.comet .byline"))[0] == "The Comet, Tuesday ★★★★"
  click_and_watch(tab, "Check The Comet’s Tuesday story")
  expect tab.has_text(css(".clipping.comet"), "Exposed You checked it.")
  fires = colors_by_house(tab, 12, 2.5, 10.5).count(color => color == Paper.comet.color)
  expect fires > 0 and tab.texts(css(".paper.comet li"))[2] == "{fires} burned"
  expect tab.has_text(css(".clipping.comet"), "The correction has reached {fires} of")
  click_and_watch(tab, "Next morning")
  click_and_watch(tab, "Print it face down")
  expect not tab.is_visible("Check The Comet’s Tuesday story")
}

test "an editor who hasn't the fee is told so" {
  set_time_limit(120s)
  tab = open_town(7)
  for label in [
    "Claim 1 star",
    "Print it face down",
    "Check The Comet’s Monday story",
    "Next morning",
  ] {
    click_and_watch(tab, label)
  }

  tab.click("Claim 1 star")
  dead_end = houses().first_where(house => within(7, house, 1).size == 2) else panic("there's one")
  click_map(tab, place_of(7, dead_end))
  click_and_watch(tab, "Print it face down")
  expect tab.has_text(css(".desk"), "A check costs 10 coins, and you have 7.")
  expect tab.is_disabled("Check The Lantern’s Tuesday story")
}

test "a quiet night leaves the stories standing for now, but on Sunday for good" {
  set_time_limit(120s)
  tab = open_town(7)
  var quiet_nights = List<Text>()
  for stars in [3, 4, 3, 3, 5, 4] {
    tab.click("Claim {stars} stars")
    click_and_watch(tab, "Print it face down")
    click_and_watch(tab, "Check nothing tonight")
    quiet_nights += tab.texts(css(".pile > p", showing: "Nobody paid"))
    click_and_watch(tab, "Next morning")
  }

  expect Set.of(quiet_nights)
    == Set.of(["Nobody paid for a check. Today’s stories stand, for now."])
  click_and_watch(tab, "Check nothing tonight")
  expect tab.texts(css(".pile > p", showing: "Nobody paid"))
    == ["Nobody paid for a check. The week’s unchecked stories stand for good."]
}
