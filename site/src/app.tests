import test_tabs { css, open_tab, wait }
import ./playing { click_and_watch, coins, desk_heading, open_town, open_with_friends }

test "the page opens on Monday, with the town drawn" with test_tabs {
  set_time_limit(120s)
  tab = open_tab("/")
  expect tab.texts(css("[aria-current=date]")) == ["Monday"]
  expect tab.color_at(css("#ground"), 400.0, 250.0).a == 255
}

test "the first day goes as README.md shows it" with test_tabs {
  set_time_limit(120s)
  tab = open_town(7)
  expect tab.texts(css(".hand [aria-pressed=true]")) == ["★★ Letter Arrives a Year Late"]
  tab.click("Claim 5 stars")
  expect tab.texts(css(".front-page strong")) == ["Postman Is Spy for Six Nations"]
  tab.type("Doorstep", "Cobb")
  expect tab.texts(css(".figures")) == ["Readers 41 Rivals’ doubt 35% At risk 41"]
  click_and_watch(tab, "Print it face down")
  expect coins(tab) == [29, 25, 23] and tab.texts(css(".score")) == ["44", "46", "53"]
  click_and_watch(tab, "Check nothing tonight")
  expect tab.has_text(css(".clipping.bugle"), "Exposed The Lantern checked it.")
  expect tab.is_visible("The correction has reached 10 of 19 readers.")
  expect tab.texts(css(".score")) == ["32", "49", "52"]
  tab.click("Next morning")
  expect tab.texts(css("[aria-current=date]")) == ["Tuesday"]
}

test "reading the rules leaves a half-made front page as it was" with test_tabs {
  tab = open_town(7)
  tab.click("Claim 4 stars")
  tab.click("How to play")
  expect tab.texts(css(".deck .stars")).map(stars => stars.char_count()) == [1, 1, 1, 2, 2, 3, 4, 5]
  tab.press("escape")
  expect tab.attribute("Claim 4 stars", "aria-pressed") == "true"
}

test "the help explains the real stars and the red corner" with test_tabs {
  tab = open_town(7)
  tab.click("How to play")
  expect tab.has_text(css(".rules"), "“was 2” gives the real stars")
  expect tab.has_text(css(".rules"), "a red corner marks an exaggeration that nobody has checked")
}

test "a whole day fits a phone, and the focus follows the desk" with test_tabs {
  set_time_limit(120s)
  tab = open_town(7)
  tab.resize(360, 740)
  for label in ["Claim 5 stars", "Print it face down", "Check nothing tonight", "Next morning"] {
    click_and_watch(tab, label)
    expect not tab.overflows_horizontally(css("html"))
  }

  expect tab.is_focused(css(".desk h2"))
}

test "a day with friends fits a phone, and can be played by keyboard" with test_tabs {
  set_time_limit(120s)
  tab = open_with_friends(names: "comet")
  tab.resize(360, 740)
  morning = ["Show my cards", "Print it face down"]
  evening = ["Check The Comet’s Monday story", "Check nothing tonight", "Next morning"]
  for label in morning[..] + morning + evening {
    expect tab.is_focused(css(".desk h2")) and not tab.overflows_horizontally(css("html"))
    for _ in 0..12 {
      if not tab.is_focused(label) { tab.press("tab") }
    }

    tab.press("enter")
    wait(4s)
  }

  expect desk_heading(tab) == "Pass to The Comet"
}

test "the page stays muted after a reload" with test_tabs {
  tab = open_town(7)
  tab.click("Mute")
  tab.reload()
  expect tab.is_visible("Unmute")
}

test "clicking about at random breaks nothing" with test_tabs {
  set_time_limit(120s)
  open_town(each(7, 12)).run_random_steps(60)
}

test "clicking about at random with friends breaks nothing" with test_tabs {
  set_time_limit(120s)
  open_with_friends(names: each("comet", "comet,lantern")).run_random_steps(60)
}
