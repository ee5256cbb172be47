import test_tabs { BrowserTab, css, role, wait }
import ./playing {
  card, card_label, click_and_watch, coins, colors_by_house, faces, open_evening_with_friends,
  open_save, open_town, open_with_big_lie, open_with_friends, play_week, print_card, red_corners,
  roof, tips, trail_ring, within,
}
import ./rules/paper { Paper }
import ./rules/point { Point }
import ./rules/saves { thursday_in_4242 }
import ./rules/town { House, houses }

with test_tabs

// On the first day, a house is loyal to whichever paper gets there first, alone.
fn first_to_arrive() -> Map<House, Paper> {
  var reached = Set<House>(), firsts = Map<House, Paper>()
  for lanes in 0..=3 {
    readers = [within(7, 9, lanes), within(7, 54, lanes), within(7, 56, min(lanes, 2))]
    for house in houses().filter(house => not reached.has(house)) {
      arrivals = Paper.all.filter(one => readers[Int(one)].has(house))
      if not arrivals.is_empty() { reached.add(house) }
      if arrivals is [only] { firsts[house] = only }
    }
  }

  firsts
}

test "a paper scores a coin for each reader, and three points for each loyal one" {
  set_time_limit(120s)
  tab = open_with_big_lie()
  coins = [within(7, 9, 3), within(7, 54, 3), within(7, 56, 2)].map(readers => 10 + readers.size)
  firsts = first_to_arrive()
  loyal = Paper.all.map(one => firsts.count((_, first) => first == one))
  for i in 0..3 {
    expect tab.texts(css(".paper ul"))[i] == "{coins[i]} coins {loyal[i]} loyal 0 burned"
    expect tab.texts(css(".score"))[i] == "{coins[i] + 3 * loyal[i]}"
  }

  expect card_label(tab, :comet, 0)
    == "Monday: “Every Left Sock in Town Gone”, 15 readers, not checked"
}

// Each paper's color, at 36% over the bare garden.
table garden_color(owner: Paper) -> Str {
  :bugle   => "#a5b8cd"
  :comet   => "#e3a6aa"
  :lantern => "#eacf8c"
}

// Browsers round a blend differently.
fn is_close(a: Str, b: Str) -> Bool {
  [1, 3, 5].all(at => (channel(a, at) - channel(b, at)).abs() <= 2)
}

fn channel(color: Str, at: Int) -> Int { color[at..at + 2].parse_digits(16) else panic("not hex") }

test "roofs and gardens take the color of each household's favorite paper" {
  set_time_limit(120s)
  tab = open_with_big_lie()
  firsts = first_to_arrive()
  roofs = colors_by_house(tab, 7, roof)

  // Two of the four styles of house have the middle of their roofs at this height.
  for house in houses().filter(house => house % 4 < 2) {
    expect roofs[house] == (firsts.get(house)?.color else "#b5ab99")
  }

  // A lane may cover any one spot in a garden, so this looks at four.
  spots = [(0.0, -18.0), (17.0, 6.0), (-10.0, 15.0), (-17.0, -6.0)]
  gardens = spots.map(((x, y)) => colors_by_house(tab, 7, Point { x, y }, layer: "#ground"))
  for house in houses() {
    expected = if firsts.get(house) is some(first) { garden_color(first) } else { "#f0e9d2" }
    expect gardens.any(colors => is_close(colors[house], expected))
  }
}

test "pointing at a printed card rings the houses that it will reach" {
  set_time_limit(120s)
  tab = open_with_big_lie()
  tab.hover(card(:comet, 0))
  rings = colors_by_house(tab, 7, trail_ring)
  expect houses().filter(house => rings[house] == Paper.comet.color) == within(7, 54, 4)
}

test "with friends, the scoreboard says who's a person, and whose turn it is" {
  set_time_limit(120s)
  editors = css(".paper h2 small")
  expect open_town(7).texts(editors) == ["You", "Vesper Crake", "Ambrose Pell"]

  tab = open_with_friends(names: "lantern")
  expect tab.texts(editors) == ["A person Their turn", "Vesper Crake, computer", "A person"]
  print_card(tab, 1, 5, "Cobb")
  expect tab.texts(editors) == ["A person", "Vesper Crake, computer", "A person Their turn"]
  click_and_watch(tab, "Show my cards")
  tab.click("Print it face down")
  expect not tab.is_visible("Their turn")
  wait(4s)
  for paper in [Paper.bugle, :lantern] {
    expect tab.texts(css(".has-turn h2")) == ["{paper.title} A person Their turn"]
    click_and_watch(tab, "Check nothing tonight")
  }

  expect not tab.is_visible("Their turn")
}

fn all_faces(tab: BrowserTab) -> List<Text> { Paper.all.flat_map(paper => faces(tab, paper)) }

test "alone, my own card shows its real stars, and a rival's doesn't" {
  set_time_limit(120s)
  tab = open_with_big_lie()
  expect all_faces(tab) == ["5 ★ was 2", "4 ★", "2 ★"]
  expect red_corners(tab) == ["bugle Monday"]
  expect card_label(tab, :bugle, 0)
    == "Monday: “Postman Is Spy for Six Nations”, 19 readers, not checked. Really 2 stars: “Letter Arrives a Year Late”"
  expect card_label(tab, :comet, 0)
    == "Monday: “Every Left Sock in Town Gone”, 15 readers, not checked"
  expect coins(tab) == [29, 25, 23]
}

test "a checked card shows its real stars, the next morning and after a reload too" {
  set_time_limit(120s)
  tab = open_with_big_lie()
  for step in ["Check The Comet’s Monday story", "Next morning", "reload"] {
    if step == "reload" { tab.reload() } else { click_and_watch(tab, step) }
    expect all_faces(tab) == ["5 ✗ was 2", "4 ✓ was 4", "2 ★"] and red_corners(tab).is_empty()
    expect card_label(tab, :comet, 0)
      == "Monday: “Every Left Sock in Town Gone”, 15 readers, cleared. Really 4 stars: “Every Left Sock in Town Gone”"
    expect coins(tab) == [19, 35, 13]
  }
}

test "a card that was played down shows its real stars too" {
  set_time_limit(120s)
  tab = open_town(7)
  tab.click(css(".hand button", showing: "Shed Sighted Over France"))
  tab.click("Claim 2 stars")
  tab.type("Doorstep", "Cobb")
  click_and_watch(tab, "Print it face down")
  expect faces(tab, :bugle) == ["2 ★ was 4"] and red_corners(tab).is_empty()
  expect card_label(tab, :bugle, 0)
    == "Monday: “Loud Bang in Inventor’s Shed”, 10 readers, not checked. Really 4 stars: “Shed Sighted Over France”"
}

test "an old save shows what my cards were, and looking at them changes nothing" {
  set_time_limit(120s)
  tab = open_save(thursday_in_4242)
  expect faces(tab, :bugle) == ["4 ✓ was 4", "5 ★ was 3", "3 ★ was 5"]
  expect red_corners(tab) == ["bugle Tuesday"]
  for day in 0..3 {
    tab.hover(card(:bugle, day))
    click_and_watch(tab, card(:bugle, day))
  }

  expect tab.texts(css(".score")) == ["183", "99", "173"]
  expect tab.stored(:local, "game") == thursday_in_4242 and tab.is_visible("Print it face down")
}

test "the final edition shows every card's real stars" {
  set_time_limit(120s)
  tab = open_save(thursday_in_4242)
  play_week(tab, [4, 5, 5])
  expect tab.texts(css(".score")) == ["216", "155", "158"]
  truths = [[4, 3, 5, 1, 2, 1], [4, 1, 3, 2, 5, 2], [5, 1, 3, 2, 4, 2]]
  for paper in Paper.all {
    expect tab.texts(css(".paper.{paper.name} .was"))
      == truths[Int(paper)].map(truth => "was {truth}")
  }

  expect red_corners(tab) == ["bugle Friday", "bugle Saturday"]
  expect card_label(tab, :bugle, 5)
    == "Saturday: “Next Tuesday Has Been Canceled”, 20 readers, not checked. Really 1 star: “Church Clock a Minute Slow”"
  tab.click("Replay this town")
  expect all_faces(tab).is_empty()
}

// At 412 pixels two papers fit side by side, so the cards are at their narrowest.
test "on a phone, six cards fit in a row with their real stars, and so does a tip" {
  set_time_limit(120s)
  tab = open_save(thursday_in_4242)
  play_week(tab, [4, 5, 5])
  for width in [320, 390, 412] {
    tab.resize(width, 800)
    expect not tab.overflows_horizontally(css("html, .printed"))
    cards = tab.bounding_boxes(css(".printed button"))
    claims = tab.bounding_boxes(css(".printed .claim"))
    truths = tab.bounding_boxes(css(".printed .was"))
    expect truths.size == 18
    for i, outline in cards {
      expect outline.y == cards[i / 6 * 6].y
      expect outline.x <= truths[i].x and truths[i].x + truths[i].width <= outline.x + outline.width
      expect claims[i].y + claims[i].height <= truths[i].y
      expect truths[i].y + truths[i].height <= outline.y + outline.height
    }

    // The first of these may scroll the page, which hides a tip.
    for day in [4, 5] {
      tab.hover(card(:bugle, day))
      wait(1s)
    }

    expect tips(tab) == [card_label(tab, :bugle, 5)]
    box = tab.bounding_box(role(:tooltip))
    expect box.x >= 0.0 and box.x + box.width <= F64(width)
    expect not tab.overflows_horizontally(role(:tooltip))
  }
}

test "with friends, each card shows its real stars as it's checked" {
  set_time_limit(120s)
  tab = open_evening_with_friends()
  expect all_faces(tab) == ["5 ★", "4 ★", "2 ★"] and red_corners(tab).is_empty()
  click_and_watch(tab, "Check The Comet’s Monday story")
  expect all_faces(tab) == ["5 ★", "4 ✓ was 4", "2 ★"]
  click_and_watch(tab, "Check The Lantern’s Monday story")
  expect all_faces(tab) == ["5 ★", "4 ✓ was 4", "2 ✓ was 2"]
  click_and_watch(tab, "Check The Bugle’s Monday story")
  expect all_faces(tab) == ["5 ✗ was 2", "4 ✓ was 4", "2 ✓ was 2"]
  expect coins(tab) == [19, 25, 23] and red_corners(tab).is_empty()
}
