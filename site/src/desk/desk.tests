import test_tabs { BrowserTab, css, wait }
import ../playing { click_and_watch, open_town, play_days }

with test_tabs

// The desk's main button sticks to the bottom of the window, over whatever scrolls under it.
fn is_focus_in_view(tab: BrowserTab) -> Bool {
  wait(500ms)
  focused = tab.bounding_box(css(":focus"))
  focused.y + focused.height / 2.0 < tab.bounding_box(css(".desk footer")).y
}

test "on a narrow window, Tab doesn't leave the claims under the print button" {
  set_time_limit(120s)
  tab = open_town(7)
  tab.resize(390, 700)
  for _ in 0..4 { tab.press("tab") }
  expect tab.is_focused("Claim 1 star") and is_focus_in_view(tab)
}

fn expect_each_control_in_view(tab: BrowserTab) {
  for _ in 1..tab.count(css(".desk :is(button, select):enabled")) {
    tab.press("tab")
    expect is_focus_in_view(tab)
  }

  tab.press("tab")
  expect tab.is_focused(css(".desk footer button"))
}

test "at any size, Tab keeps each of the desk's controls in view, morning and evening" {
  set_time_limit(120s)
  tab = open_town(7)
  (width, height) = each((390, 700), (800, 700), (640, 360), (1280, 560))
  tab.resize(width, height)
  expect_each_control_in_view(tab)
  play_days(tab, [2, 2])
  click_and_watch(tab, "Print it face down")
  expect_each_control_in_view(tab)
}
