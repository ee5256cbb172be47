import test_tabs { css }
import ../playing { click_and_watch, click_map, open_town, open_with_big_lie, place_of }

test "pointing at a house says what it thinks of each paper" with test_tabs {
  tab = open_with_big_lie()
  click_and_watch(tab, "Check nothing tonight")

  // The Cobbs bought all three papers, and the Lantern has also brought them a correction.
  click_map(tab, place_of(7, 9))
  expect tab.texts(css(".caption")) == [
    "Cobb: loyal to The Lantern. Won’t take The Bugle. "
      + "Has had 1 from The Bugle, 1 from The Comet, 2 from The Lantern.",
  ]
  tab.hover("Next morning")
  expect tab.has_text(css(".caption"), "A roof shows")
}

test "the keyboard can ask what a house thinks" with test_tabs {
  tab = open_town(7)
  tab.press("shift+tab")
  expect tab.texts(css(".caption"))
    == ["Varga: undecided. Has had 0 from The Bugle, 0 from The Comet, 0 from The Lantern."]
}
