import test_tabs { css, wait }
import ./playing { open_town, within }

test "a paper scores a coin for each reader, and three points for each loyal one" with test_tabs {
  tab = open_town(7)
  expect tab.texts(css(".score")) == ["10", "10", "10"]
  tab.type("Doorstep", "Cobb")
  tab.click("Claim 5 stars")
  tab.click("Print it face down")
  wait(5s)

  // The Comet prints at house 54 and the Lantern at 56. Only those who read one paper are loyal.
  readers = [within(7, 9, 3), within(7, 54, 3), within(7, 56, 2)]
  expect readers.map(own => own.size) == [19, 15, 13]
  expect readers.map(own => own.count(house => readers.count(all => all.has(house)) == 1))
    == [1, 3, 0]
  expect tab.texts(css(".paper ul"))
    == ["29 coins 1 loyal 0 burned", "25 coins 3 loyal 0 burned", "23 coins 0 loyal 0 burned"]
  expect tab.texts(css(".score")) == ["32", "34", "23"]
  expect tab.name_of(css(".paper.comet button"))
    == "Monday: “Every Left Sock in Town Gone”, 15 readers, not checked"
}
