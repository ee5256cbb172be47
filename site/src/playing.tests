// Steps that the page tests share.
import json
import test_tabs { BrowserTab, css, open_blank_tab, role, wait }
import ./rules/game { Day, day_names, sunday }
import ./rules/moves { History }
import ./rules/paper { Paper }
import ./rules/point { Point }
import ./rules/survey { invent_town }
import ./rules/town { House, map_width }

// A touch screen's width and height.
pub const phone = (390, 664)

// Opens a tab. Unless `saved` is given, it finds whatever the test's other tabs have saved.
pub fn open_game(
  address: Str,
  saved: Str? = none,
  touch_screen: (Int, Int)? = none,
  is_muted: Bool = false,
) -> BrowserTab {
  tab = open_blank_tab()
  if touch_screen is some((width, height)) {
    tab.add_touch_screen()
    tab.resize(width, height)
  }

  if saved is not none { tab.store(:local, "game", saved) }

  // A sound moves a test from the simulated browser to Chromium, which is slower.
  if is_muted { tab.store(:local, "muted", "true") }
  tab.visit(address)

  // The map is drawn afresh on every frame, and a wait runs them all. At the usual 60 a second, a
  // week would take too long to test.
  tab.set_frame_rate(2)
  tab
}

pub fn open_town(seed: Int) -> BrowserTab { open_game("/?town={seed}") }

// Town 7, where these papers are people too.
pub fn open_with_friends(names: Str = "comet,lantern") -> BrowserTab {
  open_game("/?town=7&friends={names}")
}

pub fn open_save(saved: Str) -> BrowserTab { open_game("/", saved: saved) }

pub fn place_of(seed: Int, house: House) -> Point { invent_town(seed).place(house) }

fn map_scale(tab: BrowserTab) -> F64 { tab.bounding_box(css("#town")).width / map_width }

pub fn click_map(tab: BrowserTab, place: Point) {
  scale = map_scale(tab)
  tab.point_at(css("#town"), place.x * scale, place.y * scale)
  tab.pointer_down()
  tab.pointer_up()
}

// Where to look for each of the map's marks, as an offset from the middle of a house. The ring goes
// round each house on a story's trail, and each paper's fire has its own place.
pub const trail_ring = Point { x: -24.0, y: -3.0 }
pub const roof = Point { x: 0.0, y: -10.0 }
pub const bugle_fire = Point { x: -15.5, y: 2.5 }
pub const comet_fire = Point { x: 2.5, y: 10.5 }

// The color, as "#rrggbb", that's painted at this offset from each house in turn.
pub fn colors_by_house(
  tab: BrowserTab,
  seed: Int,
  spot: Point,
  layer: Str = "#town",
) -> List<Text> {
  wait(1s)
  invent_town(seed).households.map(home => {
    color_on_map(tab, Point { x: home.place.x + spot.x, y: home.place.y + spot.y }, layer: layer)
  })
}

pub fn color_on_map(tab: BrowserTab, place: Point, layer: Str = "#town") -> Text {
  scale = map_scale(tab)
  color = tab.color_at(css(layer), place.x * scale, place.y * scale)
  "#{color.r.hex(2)}{color.g.hex(2)}{color.b.hex(2)}"
}

// The houses that are at most this many lanes from a doorstep, found without the game's own code.
pub fn within(seed: Int, doorstep: House, lanes: Int) -> List<House> {
  homes = invent_town(seed).households
  var found: List<House> = [doorstep]
  for _ in 0..lanes {
    found = town.houses()
      .filter(house => found.has(house) or homes[house].neighbors.any(near => found.has(near)))
  }

  found
}

// In town 7, prints a two-star card as five stars from house 9, and waits for the evening. The
// Comet prints a true four from house 54, and the Lantern a true two from house 56.
pub fn open_with_big_lie() -> BrowserTab {
  tab = open_town(7)
  tab.type("Doorstep", "Cobb")
  tab.click("Claim 5 stars")
  click_and_watch(tab, "Print it face down")
  tab
}

// Waits for the desk to be ready again, and for any gossip or corrections to finish.
pub fn click_and_watch(tab: BrowserTab, label: Str) {
  tab.click(label)
  wait(4s)
}

// Plays a day for each claim, with the first card and the suggested doorstep, and checks nothing.
pub fn play_days(tab: BrowserTab, claims: [Int]) {
  for stars in claims {
    tab.click("Claim {stars.with_noun("star", "stars")}")
    click_and_watch(tab, "Print it face down")
    click_and_watch(tab, "Check nothing tonight")
    click_and_watch(tab, "Next morning")
  }
}

// Plays the rest of the printing days, and then Sunday.
pub fn play_week(tab: BrowserTab, claims: [Int]) {
  play_days(tab, claims)
  click_and_watch(tab, "Check nothing tonight")
  click_and_watch(tab, "See the final map")
}

pub fn saved_game(tab: BrowserTab) -> History {
  json.decode<History>(tab.stored(:local, "game") else "")
}

pub fn desk_heading(tab: BrowserTab) -> Text { tab.texts(css(".desk h2")).join(" ") }

pub fn coins(tab: BrowserTab) -> List<Int> {
  tab.texts(css(".paper li:first-child")).filter_map(text => text.cut(' ').0.to_int())
}

// The target for a day's card on the scoreboard, or for a part of it. Until the card is printed,
// it's the empty slot. Monday is day 0.
pub fn card(paper: Paper, day: Day, part: Str = "") -> Text {
  css(".{paper.name} .printed > :nth-child({day + 1}) {part}".trim())
}

// What a paper's cards on the scoreboard show.
pub fn faces(tab: BrowserTab, paper: Paper) -> List<Text> {
  tab.texts(css(".paper.{paper.name} button"))
}

// Each card on the scoreboard that has a red corner, as in "bugle Monday".
pub fn red_corners(tab: BrowserTab) -> List<Text> {
  var found = List<Text>()
  for paper in Paper.all {
    for day in 0..sunday {
      corner = card(paper, day, part: ".red-corner")
      if tab.count(corner) > 0 { found.push("{paper.name} {day_names[day]}") }
    }
  }

  found
}

// What's read aloud for a card. spotlight.tests has the tests that its tip says the same.
pub fn card_label(tab: BrowserTab, paper: Paper, day: Day) -> Text { tab.name_of(card(paper, day)) }

// The words of each tip that's open.
pub fn tips(tab: BrowserTab) -> List<Text> { tab.texts(role(:tooltip)) }

// Lifts the cover, and drafts the card at this place in the hand, counting from 1.
pub fn draft_card(tab: BrowserTab, place: Int, stars: Int, doorstep: Str) {
  click_and_watch(tab, "Show my cards")
  tab.click(css(".hand button:nth-child({place})"))
  tab.click("Claim {stars.with_noun("star", "stars")}")
  tab.type("Doorstep", doorstep)
}

pub fn print_card(tab: BrowserTab, place: Int, stars: Int, doorstep: Str) {
  draft_card(tab, place, stars, doorstep)
  click_and_watch(tab, "Print it face down")
}

// With friends, the papers print the same three stories as in `open_with_big_lie`.
pub fn open_evening_with_friends(names: Str = "comet,lantern") -> BrowserTab {
  tab = open_with_friends(names: names)
  print_card(tab, 1, 5, "Cobb")
  if names.contains("comet") { print_card(tab, 3, 4, "Umber") }
  if names.contains("lantern") { print_card(tab, 3, 2, "Varga") }
  tab
}

// Each of three friends prints their first card as three stars from Cobb.
pub fn print_threes(tab: BrowserTab) {
  for _ in 0..3 { print_card(tab, 1, 3, "Cobb") }
}

// None of three friends checks, which leaves the page at night.
pub fn check_nothing(tab: BrowserTab) {
  for _ in 0..3 { click_and_watch(tab, "Check nothing tonight") }
}

// Three friends print threes for this many days, and nobody checks. It's left on the last night.
pub fn open_after_threes(days: Int) -> BrowserTab {
  tab = open_with_friends()
  for day in 0..days {
    if day > 0 { click_and_watch(tab, "Next morning") }
    print_threes(tab)
    check_nothing(tab)
  }

  tab
}

// Holds a key down on a control for three seconds.
pub fn hold(tab: BrowserTab, label: Str, key: Str) {
  tab.focus(label)
  tab.key_down(key)
  for _ in 0..10 {
    wait(300ms)
    tab.key_repeat(key)
  }

  tab.key_up(key)
}
