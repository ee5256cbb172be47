import test_tabs { css }
import ../playing {
  card_label, click_and_watch, click_map, colors_by_house, open_town, open_with_big_lie,
  open_with_friends, place_of, print_card, trail_ring, within,
}
import ../rules/paper { Paper }
import ../rules/point { Point }
import ../rules/town { houses }

with test_tabs

test "a bigger claim has a wilder headline, more readers and more to lose" {
  tab = open_town(7)
  tab.type("Doorstep", "Cobb")
  expect within(7, 9, 2).size == 10 and within(7, 9, 5).size == 41
  expect tab.texts(css(".front-page strong")) == ["Letter Arrives a Year Late"]
  expect tab.texts(css(".figures dd")) == ["10", "20%", "0"]
  expect tab.has_text(css(".advice"), "Honest.")

  tab.click("Claim 5 stars")
  expect tab.texts(css(".front-page strong")) == ["Postman Is Spy for Six Nations"]
  expect tab.texts(css(".figures dd")) == ["41", "35%", "41"]
  expect tab.has_text(css(".advice"), "Exaggerated.")
}

test "another card starts out honest, but the same card keeps its claim" {
  tab = open_town(7)
  tab.click("Claim 5 stars")
  tab.click("2 stars Letter Arrives a Year Late")
  expect tab.attribute("Claim 5 stars", "aria-pressed") == "true"
  tab.click("3 stars Pale Figure Seen in Library")
  expect tab.attribute("Claim 3 stars", "aria-pressed") == "true"
}

test "a click on a house moves the doorstep, and the map rings just the readers" {
  set_time_limit(120s)
  tab = open_town(7)
  click_map(tab, place_of(7, 3))
  click_map(tab, Point { x: 5.0, y: 5.0 })
  expect tab.value("Doorstep") == "3"
  rings = colors_by_house(tab, 7, trail_ring)
  expect houses().filter(house => rings[house] == Paper.bugle.color) == within(7, 3, 2)
}

test "the readers promised leave out those whom last night's correction will get to first" {
  set_time_limit(120s)
  tab = open_with_big_lie()
  click_and_watch(tab, "Check nothing tonight")
  click_and_watch(tab, "Next morning")

  // This is a true four. Its last lane is run on Wednesday, by when four of those houses are
  // burned.
  tab.type("Doorstep", "Twigg")
  tab.click("Claim 4 stars")
  promised = tab.texts(css(".figures dd"))[0]
  for label in [
    "Print it face down",
    "Check nothing tonight",
    "Next morning",
    "Print it face down",
  ] {
    click_and_watch(tab, label)
  }

  expect card_label(tab, :bugle, 1).contains(", 10 readers,")
  expect promised == "10"
}

test "with friends, a draft shows doubt only if a computer is playing, as a rule of thumb" {
  (names, figures) = each(
    ("comet", "Readers 13 Doubt (rule of thumb) 20% At risk 0"),
    ("lantern", "Readers 13 Doubt (rule of thumb) 20% At risk 0"),
    ("comet,lantern", "Readers 13 At risk 0"),
  )
  tab = open_with_friends(names: names)
  tab.click("Show my cards")
  expect tab.texts(css(".figures")) == [figures]
}

test "a draft warns when rivals can count that its claim is one too many" {
  set_time_limit(120s)
  tab = open_with_friends(names: "comet")
  print_card(tab, 1, 5, "Cobb")
  print_card(tab, 1, 5, "Umber")
  for label in ["Check nothing tonight", "Check nothing tonight", "Next morning", "Show my cards"] {
    click_and_watch(tab, label)
  }

  warning = " Rivals can count that your deck hasn’t this many big stories."
  expect tab.texts(css(".nameplate")) == ["The Comet"]
  tab.click("Claim 5 stars")
  advice = tab.texts(css(".advice"))[0]
  expect tab.texts(css(".figures dd"))[1] == "75%" and advice.ends_with(warning)
  tab.click("Claim 4 stars")
  expect tab.texts(css(".figures dd"))[1] == "30%"
  expect tab.texts(css(".advice")) == [advice.replace(warning, "")]
}
