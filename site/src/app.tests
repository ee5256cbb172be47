import test_tabs { css, open_tab }

test "the page opens on Monday, with the town drawn" with test_tabs {
  tab = open_tab("/")
  expect tab.texts(css("[aria-current=date]")) == ["Monday"]
  expect tab.color_at(css("#ground"), 400.0, 250.0).a == 255
}
