import test_tabs { BrowserTab, css, wait }
import ./player { build, open_game, play_through }

with test_tabs

fn stars_on_tab(tab: BrowserTab, number: Int) -> Int {
  tab.count(css("[role=tab]:nth-child({number}) .earned"))
}

test "a branch keeps its best stars, through a worse game and a reload" {
  set_time_limit(120s)
  tab = open_game()
  play_through(tab, [14])
  expect stars_on_tab(tab, 1) == 2
  tab.click("Try again")
  play_through(tab, [0])
  tab.reload()
  expect stars_on_tab(tab, 1) == 2 and stars_on_tab(tab, 2) == 0
}

test "a save that makes no sense is ignored" {
  tab = open_game()
  tab.store(:local, "progress", `{"stars":{"switchback":3}}`)
  expect stars_on_tab(tab, 2) == 3
  tab.store(:local, "progress", `{"stars":{"switchback":9}}`)
  tab.reload()
  expect stars_on_tab(tab, 2) == 0 and tab.is_visible("Gap 1 of 1")
}

test "a perfect game keeps its stars if the player starts over a second later" {
  set_time_limit(120s)
  tab = open_game()
  build(tab, 19)
  wait(1s)
  tab.press("r")
  expect stars_on_tab(tab, 1) == 3
}
