import test_tabs { css }
import ./playing { colors_by_house, open_with_big_lie, within }
import ./rules/paper { Paper }
import ./rules/town { House, houses }

with test_tabs

// On the first day, a house is loyal to whichever paper gets there first, alone.
fn first_to_arrive() -> Map<House, Paper> {
  var reached = Set<House>(), firsts = Map<House, Paper>()
  for lanes in 0..=3 {
    readers = [within(7, 9, lanes), within(7, 54, lanes), within(7, 56, min(lanes, 2))]
    for house in houses().filter(house => not reached.has(house)) {
      arrivals = Paper.all.filter(one => readers[Int(one)].has(house))
      if not arrivals.is_empty() { reached.add(house) }
      if arrivals is [only] { firsts[house] = only }
    }
  }

  firsts
}

test "a paper scores a coin for each reader, and three points for each loyal one" {
  tab = open_with_big_lie()
  coins = [within(7, 9, 3), within(7, 54, 3), within(7, 56, 2)].map(readers => 10 + readers.size)
  firsts = first_to_arrive()
  loyal = Paper.all.map(one => firsts.count((_, first) => first == one))
  for i in 0..3 {
    expect tab.texts(css(".paper ul"))[i] == "{coins[i]} coins {loyal[i]} loyal 0 burned"
    expect tab.texts(css(".score"))[i] == "{coins[i] + 3 * loyal[i]}"
  }

  expect tab.name_of(css(".paper.comet button"))
    == "Monday: “Every Left Sock in Town Gone”, 15 readers, not checked"
}

test "roofs and gardens take the color of each household's favorite paper" {
  tab = open_with_big_lie()
  firsts = first_to_arrive()
  roofs = colors_by_house(tab, 7, 0.0, -10.0)
  gardens = colors_by_house(tab, 7, 0.0, -12.0, layer: "#ground")

  // Two of the four styles of house have the middle of their roofs at this height.
  for house in houses().filter(house => house % 4 < 2) {
    expect roofs[house] == (firsts.get(house)?.color else "#b5ab99")
    if firsts.has(house) { expect gardens[house] != "#f0e9d2" }
  }

  expect gardens.has("#f0e9d2")
}

test "pointing at a printed card rings the houses that it will reach" {
  tab = open_with_big_lie()
  tab.hover(css(".paper.comet button"))
  rings = colors_by_house(tab, 7, -24.0, -3.0)
  expect houses().filter(house => rings[house] == Paper.comet.color) == within(7, 54, 4)
}
