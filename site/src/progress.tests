import test_tabs { BrowserTab, css, open_tab, wait }
import ./player {
  branch_tab, build, open_game, play_through, stars_on_tabs, wait_for_bridge_ants, wait_for_dusk,
}

with test_tabs

test "a branch keeps its best stars, through a worse game and a reload" {
  set_time_limit(120s)
  tab = open_game()
  play_through(tab, [14])
  expect stars_on_tabs(tab) == ["First Crack: 2"]
  tab.click("Try again")
  play_through(tab, [0])
  tab.reload()
  expect stars_on_tabs(tab) == ["First Crack: 2"]
}

test "a save that makes no sense is ignored" {
  tab = open_game()
  tab.store(:local, "progress", `{"stars":{"switchback":3}}`)
  expect stars_on_tabs(tab) == ["Switchback: 3"]
  tab.store(:local, "progress", `{"stars":{"switchback":9}}`)
  tab.reload()
  expect stars_on_tabs(tab) == [] and tab.is_visible("Gap 1 of 1")
}

test "a perfect game keeps its stars if the player starts over a second later" {
  set_time_limit(120s)
  tab = open_game()
  build(tab, 19)
  wait(1s)
  tab.press("r")
  expect stars_on_tabs(tab) == ["First Crack: 3"]
}

type Ending = let_go | enter | finish_it_here | skip

// Plays Switchback up to the moment that its last gap is settled, and returns the stars earned.
fn settle(tab: BrowserTab, ending: Ending) -> Int {
  tab.click(branch_tab("Switchback"))
  build(tab, 15)
  match ending {
    :let_go => build(tab, 13)
    :enter | :finish_it_here => {
      tab.press("enter")
      wait_for_bridge_ants(tab, 15 + 13)
      tab.press(if ending == :enter { "enter" } else { "space" })
      if ending == :finish_it_here { tab.click("Finish it here") }
    }
    :skip => tab.press("s")
  }

  if ending == :skip { 1 } else { 3 }
}

// No frame passes before the tab closes, so there's nothing that a player could do sooner.
test "however the last gap is settled, the stars are saved at that moment, and not yet shown" {
  set_time_limit(120s)
  tab = open_game(is_small: true)
  stars = settle(tab, Ending.all[each(0..Ending.all.size)])
  expect tab.is_visible(css(".tally")) and tab.count(css(".earned")) == 0
  tab.close()
  reopened = open_tab("/")
  expect stars_on_tabs(reopened) == ["Switchback: {stars}"]
    and reopened.count(css(".earned")) == stars
}

test "new stars show at dusk or on leaving the game, and a worse game never hides the old ones" {
  set_time_limit(120s)
  tab = open_game(is_small: true)
  build(tab, 19)
  wait(1s)
  expect stars_on_tabs(tab) == []
  match each("dusk", "start over", "another branch", "reload") {
    "dusk" => wait_for_dusk(tab)
    "start over" => tab.press("r")
    "another branch" => tab.click(branch_tab("Switchback"))
    else => tab.reload()
  }

  expect stars_on_tabs(tab) == ["First Crack: 3"]

  tab.click(branch_tab("First Crack"))
  tab.press("r")
  build(tab, 14)
  wait(1s)
  expect stars_on_tabs(tab) == ["First Crack: 3"]
  tab.press("r")
  expect stars_on_tabs(tab) == ["First Crack: 3"]
}

// On First Crack, 17 to 21 ants earn three stars, and 16 or 22 earn two.
test "sending one back saves any new star at once, shows none early, and takes none away" {
  set_time_limit(120s)
  (ants, earned) = each((22, 3), (17, 2))
  tab = open_game(is_small: true)
  build(tab, ants)
  tab.press("b")
  expect stars_on_tabs(tab) == []
  expect tab.stored(:local, "progress") == `{"stars":{"first_crack":3}}`
  wait_for_dusk(tab)
  expect tab.count(css(".score .earned")) == earned and stars_on_tabs(tab) == ["First Crack: 3"]
}
