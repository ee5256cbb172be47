// Steps that the page tests share.
import test_tabs { BrowserTab, css, open_tab, wait }
import ./rules/point { Point }
import ./rules/survey { invent_town }
import ./rules/town { House, map_width }

pub fn open_town(seed: Int) -> BrowserTab {
  tab = open_tab("/?town={seed}")
  tab.set_frame_rate(2)
  tab
}

pub fn place_of(seed: Int, house: House) -> Point { invent_town(seed).place(house) }

fn map_scale(tab: BrowserTab) -> F64 { tab.bounding_box(css("#town")).width / map_width }

pub fn click_map(tab: BrowserTab, place: Point) {
  scale = map_scale(tab)
  tab.point_at(css("#town"), place.x * scale, place.y * scale)
  tab.pointer_down()
  tab.pointer_up()
}

// The color, as "#rrggbb", that's painted at this offset from each house in turn.
pub fn colors_by_house(
  tab: BrowserTab,
  seed: Int,
  right: F64,
  down: F64,
  layer: Str = "#town",
) -> List<Text> {
  wait(1s)
  invent_town(seed).households.map(home => {
    color_on_map(tab, Point { x: home.place.x + right, y: home.place.y + down }, layer: layer)
  })
}

pub fn color_on_map(tab: BrowserTab, place: Point, layer: Str = "#town") -> Text {
  scale = map_scale(tab)
  color = tab.color_at(css(layer), place.x * scale, place.y * scale)
  "#{color.r.hex(2)}{color.g.hex(2)}{color.b.hex(2)}"
}

// The houses that are at most this many lanes from a doorstep, found without the game's own code.
pub fn within(seed: Int, doorstep: House, lanes: Int) -> List<House> {
  homes = invent_town(seed).households
  var found: List<House> = [doorstep]
  for _ in 0..lanes {
    found = town.houses()
      .filter(house => found.has(house) or homes[house].neighbors.any(near => found.has(near)))
  }

  found
}

// In town 7, prints a two-star card as five stars from house 9, and waits for the evening. The
// Comet prints a true four from house 54, and the Lantern a true two from house 56.
pub fn open_with_big_lie() -> BrowserTab {
  tab = open_town(7)
  tab.type("Doorstep", "Cobb")
  tab.click("Claim 5 stars")
  click_and_watch(tab, "Print it face down")
  tab
}

pub fn click_and_watch(tab: BrowserTab, label: Str) {
  tab.click(label)
  wait(4s)
}

// Plays a day for each claim, with the first card and the suggested doorstep, and checks nothing.
pub fn play_days(tab: BrowserTab, claims: [Int]) {
  for stars in claims {
    tab.click("Claim {stars.with_noun("star", "stars")}")
    click_and_watch(tab, "Print it face down")
    click_and_watch(tab, "Check nothing tonight")
    click_and_watch(tab, "Next morning")
  }
}

// Plays the rest of the printing days, and then Sunday.
pub fn play_week(tab: BrowserTab, claims: [Int]) {
  play_days(tab, claims)
  click_and_watch(tab, "Check nothing tonight")
  click_and_watch(tab, "See the final map")
}
