import test_tabs { css, wait }
import ../playing {
  check_nothing, click_and_watch, color_on_map, desk_heading, open_after_threes, open_save,
  open_town, open_with_friends, play_days, play_week, print_card,
}
import ../rules/fixtures { save_after }
import ../rules/friends { Friends }
import ../rules/paper { Paper }
import ../rules/point { Point }
import ../rules/rivals { temper }

with test_tabs

// Each of the final map's two plaques has a band in its paper's color.
const won_by_band = Point { x: 82.0, y: 53.0 }
const burned_by_band = Point { x: 878.0, y: 589.0 }

test "the final edition and the map agree with the week's stories" {
  set_time_limit(120s)
  tab = open_town(7)
  play_week(tab, [3, 4, 3, 3, 5, 4])
  expect tab.texts(css(".outcome h2, .burner"))
    == ["The Lantern wins the town", "The Bugle burned it, losing 44 of 64 households."]
  expect tab.texts(css(".ranking li")) == [
    "The Lantern, 218 points Ambrose Pell, a stickler, exaggerated 1 of 6 stories and got away with 1.",
    "The Comet, 214 points Vesper Crake, a chancer, exaggerated 3 of 6 stories and got away with 2.",
    "The Bugle, 171 points You exaggerated 3 of 6 stories and got away with 1.",
  ]
  expect tab.texts(css(".clipping h3")) == ["Sheep Board the Morning Train"]
  expect color_on_map(tab, won_by_band) == Paper.lantern.color
  expect color_on_map(tab, burned_by_band) == Paper.bugle.color

  tab.click("Turn over every card")
  expect tab.count(css("tbody tr")) == 18
  expect tab.texts(css("tbody tr", showing: "The Bugle")) == [
    "Postman Reads Your Postcards Really: Letter Arrives a Year Late Monday The Bugle ★★☆ 23 Exposed",
    "Shed Sighted Over France Tuesday The Bugle ★★★★ 31 Honest",
    "Pale Figure Seen in Library Wednesday The Bugle ★★★ 23 Honest",
    "Pike Drags Angler Into River Really: Angler Catches Nothing Thursday The Bugle ★☆☆ 23 Got away",
    "Next Tuesday Has Been Canceled Friday The Bugle ★★★★★ 27 Cleared",
    "Mayor Bet Treasury on Darts Really: Mayor Mislays Hat Saturday The Bugle ★☆☆☆ 21 Exposed",
  ]
  expect tab.texts(css("tbody tr:has(.bugle) .false")) == ["Exposed", "Got away", "Exposed"]
  expect tab.texts(css("tbody tr:has(.bugle) .true")) == ["Honest", "Honest", "Cleared"]
  tab.click("Close")

  // The Bugle has its first ten coins, one from each of those readers, and Friday's fee.
  expect tab.texts(css(".paper.bugle li"))[0] == "{10 + 23 + 31 + 23 + 23 + 27 + 21 + 10} coins"

  tab.click("Replay this town")
  expect tab.texts(css(".score")) == ["10", "10", "10"] and tab.is_visible("Old Prattle")
}

test "a paper that never exaggerates never burns anyone" {
  set_time_limit(120s)
  tab = open_town(1)
  name = tab.texts(css(".dateline strong"))
  play_week(tab, [3, 5, 2, 4, 1, 2])
  expect tab.is_visible("You win the town!")
  expect tab.has_text(css(".ranking .bugle"), "You never once exaggerated.")
  expect tab.count(css(".paper.bugle .cleared")) > 0
  expect tab.texts(css(".paper.bugle li"))[2] == "0 burned"
  tab.click("Play a new town")
  expect tab.texts(css(".score")) == ["10", "10", "10"]
    and tab.texts(css(".dateline strong")) != name
}

test "a paper that has burned the whole town can still finish the week" {
  set_time_limit(120s)
  tab = open_town(33)
  play_days(tab, [5, 5, 5, 5, 5])
  for label in ["Leave the presses cold", "Check nothing tonight", "Next morning"] {
    click_and_watch(tab, label)
  }

  play_week(tab, [])
  expect tab.texts(css(".burner")) == ["The Bugle burned it, losing 64 of 64 households."]
}

test "three friends finish a week, and the final edition names their papers" {
  set_time_limit(5m)
  tab = open_with_friends()
  doorsteps = ["Cobb", "Fenn", "Varga"]
  for day in 0..6 {
    for turn in 0..3 { print_card(tab, 1, 3, doorsteps[(day + turn) % 3]) }
    check_nothing(tab)
    click_and_watch(tab, "Next morning")
  }

  for paper in Paper.all {
    expect desk_heading(tab) == "{paper.title}’s turn to check"
    click_and_watch(
      tab,
      if paper == :comet { "Check The Bugle’s Monday story" } else { "Check nothing tonight" },
    )
  }

  click_and_watch(tab, "See the final map")
  expect tab.texts(css(".score")) == ["127", "138", "196"]
  expect tab.texts(css(".outcome h2, .burner"))
    == ["The Lantern wins the town", "The Bugle burned it, losing 10 of 64 households."]
  expect tab.texts(css(".ranking li")) == [
    "The Lantern, 196 points The Lantern exaggerated 4 of 6 stories and got away with 4.",
    "The Comet, 138 points The Comet exaggerated 4 of 6 stories and got away with 4.",
    "The Bugle, 127 points The Bugle exaggerated 3 of 6 stories and got away with 2.",
  ]
  expect not tab.screen().words().list().has("You")
  tab.click("Replay this town")
  expect tab.texts(css(".dateline strong, [aria-current=date], .desk h2"))
    == ["Old Prattle", "Monday", "Pass to The Bugle"]
}

test "a Bugle that beats a friend is named, and only the computer has a temper" {
  set_time_limit(120s)
  tab = open_save(save_after(33, 6, friends: Friends { lantern: true }))
  expect desk_heading(tab) == "The Bugle wins the town"
  expect tab.has_text(css(".ranking .bugle"), "The Bugle exaggerated")
  expect tab.has_text(
    css(".ranking .comet"),
    "Vesper Crake, {temper(6, :comet).label}, exaggerated",
  )
  expect tab.has_text(css(".ranking .lantern"), "The Lantern exaggerated")
  tab.click("Play a new town")
  expect desk_heading(tab) == "Pass to The Bugle"
  expect tab.texts(css(".paper h2 small"))[1..] == ["Vesper Crake, computer", "A person"]
}

test "after Sunday's gossip, papers that tie share a town that nobody burned" {
  set_time_limit(5m)
  tab = open_after_threes(6)
  tab.click("Next morning")
  expect tab.texts(css(".desk :is(h2, p)"))
    == ["Read all about it!", "The presses rest on Sunday, but the gossip doesn’t."]
  wait(4s)
  check_nothing(tab)
  click_and_watch(tab, "See the final map")
  expect tab.texts(css(".score")) == ["124", "124", "124"]
  expect tab.texts(css(".paper li:nth-child(2)")) == ["0 loyal", "0 loyal", "0 loyal"]
  expect tab.texts(css(".outcome h2, .burner")) == [
    "The Bugle and The Comet and The Lantern share the town",
    "Nobody burned it. The town still believes every word.",
  ]
  expect tab.texts(css(".clipping :is(h3, p)"))[1..] == [
    "Postman Reads Your Postcards",
    "The biggest lie that got away fooled 19 readers.",
    "The truth: Letter Arrives a Year Late",
  ]
}

test "two papers can burn the town equally, and an exposed lie isn't one that got away" {
  set_time_limit(5m)
  tab = open_after_threes(6)
  for label in [
    "Next morning",
    "Check The Comet’s Tuesday story",
    "Check The Bugle’s Monday story",
    "Check nothing tonight",
    "See the final map",
  ] {
    click_and_watch(tab, label)
  }

  expect tab.texts(css(".score")) == ["114", "114", "154"]
  expect tab.texts(css(".outcome h2, .burner")) == [
    "The Lantern wins the town",
    "The Bugle and The Comet burned it, each losing 10 of 64 households.",
  ]
  expect tab.texts(css(".clipping.lantern :is(h3, p)"))[1..3]
    == ["Film Star Seen at Inn", "The biggest lie that got away fooled 19 readers."]
}
