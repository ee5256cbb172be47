import test_tabs { css, wait }
import ./playing {
  click_and_watch, colors_by_house, open_town, open_with_big_lie, open_with_friends, print_card,
  within,
}
import ./rules/paper { Paper }
import ./rules/town { House, houses }

with test_tabs

// On the first day, a house is loyal to whichever paper gets there first, alone.
fn first_to_arrive() -> Map<House, Paper> {
  var reached = Set<House>(), firsts = Map<House, Paper>()
  for lanes in 0..=3 {
    readers = [within(7, 9, lanes), within(7, 54, lanes), within(7, 56, min(lanes, 2))]
    for house in houses().filter(house => not reached.has(house)) {
      arrivals = Paper.all.filter(one => readers[Int(one)].has(house))
      if not arrivals.is_empty() { reached.add(house) }
      if arrivals is [only] { firsts[house] = only }
    }
  }

  firsts
}

test "a paper scores a coin for each reader, and three points for each loyal one" {
  set_time_limit(120s)
  tab = open_with_big_lie()
  coins = [within(7, 9, 3), within(7, 54, 3), within(7, 56, 2)].map(readers => 10 + readers.size)
  firsts = first_to_arrive()
  loyal = Paper.all.map(one => firsts.count((_, first) => first == one))
  for i in 0..3 {
    expect tab.texts(css(".paper ul"))[i] == "{coins[i]} coins {loyal[i]} loyal 0 burned"
    expect tab.texts(css(".score"))[i] == "{coins[i] + 3 * loyal[i]}"
  }

  expect tab.name_of(css(".paper.comet button"))
    == "Monday: “Every Left Sock in Town Gone”, 15 readers, not checked"
}

// Each paper's color, at 36% over the bare garden.
table garden_color(owner: Paper) -> Str {
  :bugle   => "#a5b8cd"
  :comet   => "#e3a6aa"
  :lantern => "#eacf8c"
}

// Browsers round a blend differently.
fn is_close(a: Str, b: Str) -> Bool {
  [1, 3, 5].all(at => (channel(a, at) - channel(b, at)).abs() <= 2)
}

fn channel(color: Str, at: Int) -> Int { color[at..at + 2].parse_digits(16) else panic("not hex") }

test "roofs and gardens take the color of each household's favorite paper" {
  set_time_limit(120s)
  tab = open_with_big_lie()
  firsts = first_to_arrive()
  roofs = colors_by_house(tab, 7, 0.0, -10.0)

  // Two of the four styles of house have the middle of their roofs at this height.
  for house in houses().filter(house => house % 4 < 2) {
    expect roofs[house] == (firsts.get(house)?.color else "#b5ab99")
  }

  // A lane may cover any one spot in a garden, so this looks at four.
  spots = [(0.0, -18.0), (17.0, 6.0), (-10.0, 15.0), (-17.0, -6.0)]
  gardens = spots.map(((right, down)) => colors_by_house(tab, 7, right, down, layer: "#ground"))
  for house in houses() {
    expected = if firsts.get(house) is some(first) { garden_color(first) } else { "#f0e9d2" }
    expect gardens.any(colors => is_close(colors[house], expected))
  }
}

test "pointing at a printed card rings the houses that it will reach" {
  set_time_limit(120s)
  tab = open_with_big_lie()
  tab.hover(css(".paper.comet button"))
  rings = colors_by_house(tab, 7, -24.0, -3.0)
  expect houses().filter(house => rings[house] == Paper.comet.color) == within(7, 54, 4)
}

test "with friends, the scoreboard says who's a person, and whose turn it is" {
  set_time_limit(120s)
  editors = css(".paper h2 small")
  expect open_town(7).texts(editors) == ["You", "Vesper Crake", "Ambrose Pell"]

  tab = open_with_friends(names: "lantern")
  expect tab.texts(editors) == ["A person Their turn", "Vesper Crake, computer", "A person"]
  print_card(tab, 1, 5, "Cobb")
  expect tab.texts(editors) == ["A person", "Vesper Crake, computer", "A person Their turn"]
  tab.click("Show my cards")
  tab.click("Print it face down")
  expect not tab.is_visible("Their turn")
  wait(4s)
  for paper in [Paper.bugle, :lantern] {
    expect tab.texts(css(".has-turn h2")) == ["{paper.title} A person Their turn"]
    click_and_watch(tab, "Check nothing tonight")
  }

  expect not tab.is_visible("Their turn")
}
