import test_tabs { BrowserTab, css, role, wait }
import ./playing { open_touch_screen }
import ./rules/game { Day }
import ./rules/paper { Paper }
import ./rules/saves { thursday_in_4242 }

with test_tabs

fn card(paper: Paper, day: Day) -> Text { css(".paper.{paper.name} button:nth-child({day + 1})") }

fn tips(tab: BrowserTab) -> List<Text> { tab.texts(role(:tooltip)) }

test "on a phone, a tap shows a card's tip until the next tap" {
  set_time_limit(120s)
  tab = open_touch_screen("/", saved: thursday_in_4242)
  tab.tap(card(:bugle, 1))
  wait(5s)
  expect tips(tab) == [
    "Tuesday: “High Note Levels Chapel”, 41 readers, not checked. Really 3 stars: “Soprano Shatters Window”",
  ]
  tab.tap(card(:comet, 1))
  expect tips(tab) == ["Tuesday: “Goose Holds High Street Hostage”, 28 readers, not checked"]
  tab.tap(css("h1"))
  expect tips(tab).is_empty() and tab.stored(:local, "game") == thursday_in_4242
}
