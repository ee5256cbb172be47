import test_tabs { BrowserTab, css, wait }
import ../playing { open_town }

with test_tabs

// The desk's main button sticks to the bottom of the window, over whatever scrolls under it.
fn is_focus_in_view(tab: BrowserTab) -> Bool {
  wait(500ms)
  focused = tab.bounding_box(css(":focus"))
  focused.y + focused.height / 2.0 < tab.bounding_box(css(".desk footer")).y
}

test "on a narrow window, Tab doesn't leave the claims under the print button" {
  set_time_limit(120s)
  tab = open_town(7)
  tab.resize(390, 700)
  for _ in 0..4 { tab.press("tab") }
  expect tab.is_focused("Claim 1 star") and is_focus_in_view(tab)
}
