import test_tabs { css, open_tab, wait }

with test_tabs

test "the page opens on a branch" {
  tab = open_tab("/")
  wait(100ms)
  expect tab.is_visible("The Living Shortcut") and tab.is_visible(css("canvas"))
}
