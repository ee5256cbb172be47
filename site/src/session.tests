import test_tabs { css, wait }
import ./playing { open_town, within }

with test_tabs

test "readers pay as the story reaches them, a lane at a time" {
  tab = open_town(7)
  tab.type("Doorstep", "Cobb")
  tab.click("Claim 5 stars")
  tab.click("Print it face down")
  wait(100ms)
  for lanes in 0..=3 {
    expect tab.texts(css(".paper.bugle li"))[0] == "{10 + within(7, 9, lanes).size} coins"
    wait(750ms)
  }
}
