// The figures here were worked out separately, in floating point, from the shapes in levels.stet.
import test_tabs { BrowserTab, becomes_true, css }
import ./player {
  advice, branch_tab, bridge_ants, census, chosen_tab, open_game, open_level, play_through,
  skip_day, wait_for_dusk,
}

with test_tabs

fn score(tab: BrowserTab) -> List<Text> { tab.texts(css(".score h2, .score p")) }

fn cards(tab: BrowserTab) -> List<Text> { tab.texts(css(".results h3, .results li p")) }

test "stopping at each peak is perfect, and leads on to the next branch" {
  set_time_limit(120s)
  tab = open_game()
  tab.click(branch_tab("Switchback"))
  play_through(tab, [15, 13])
  expect score(tab) == [
    "Perfect!",
    "2,729 mg",
    "570 mg more than with no bridges.",
    "The best possible is 2,729 mg.",
  ]
  expect cards(tab) == ["Gap 1: 15 ants", "Just right", "Gap 2: 13 ants", "Just right"]
  expect tab.count(css(".score .earned")) == 3
  tab.press("space")
  expect tab.is_visible("Gap 1 of 3") and bridge_ants(tab) == 0
}

test "a wild branch leads on to another, and not to the migration" {
  set_time_limit(120s)
  tab = open_level("Wild Branch")
  skip_day(tab)
  wait_for_dusk(tab)
  tab.click("Grow another")
  expect chosen_tab(tab) == "Wild Branch" and tab.address() == "/"
}

test "each gap is charged for its own mistake" {
  set_time_limit(120s)
  tab = open_game()
  tab.click(branch_tab("Switchback"))
  play_through(tab, [9, 0])
  expect cards(tab)[..5] == ["Gap 1: 9 ants", "6 too few", "−50 mg", "Gap 2: 0 ants", "17 too few"]

  // The first chart runs from 0 to 21 ants, across 156 units from x = 7.
  expect chart_x(tab, "built").is_near(7.0 + 156.0 * 9.0 / 21.0, 0.1)
  expect chart_x(tab, "ideal").is_near(7.0 + 156.0 * 15.0 / 21.0, 0.1)
}

fn chart_x(tab: BrowserTab, mark: Str) -> F64 {
  tab.attribute(css("li:first-child circle.{mark}"), "cx")?.to_float() else panic("it has no mark")
}

test "holding too long loses food" {
  set_time_limit(120s)
  tab = open_game()
  play_through(tab, [23])
  expect score(tab)[..2] == ["Well judged", "2,205 mg"] and tab.count(css(".score .earned")) == 2
  expect cards(tab) == ["Gap 1: 23 ants", "4 too many", "−31 mg"]
  expect tab.has_text(css(".coach"), "You won 91% of what bridges could add.")
}

test "a bridge that doesn't span is worse than none, and the branch can be tried again" {
  tab = open_game()
  play_through(tab, [3])
  expect score(tab)[..3] == ["A lean day", "1,796 mg", "62 mg less than with no bridges."]
  tab.press("enter")
  expect tab.is_visible("Gap 1 of 1") and tab.is_visible("Forecast 1,858 mg")
}

test "a bridge at a gap that didn't need one was best skipped" {
  expect verdict(GapReview { forecasts: [90, 80, 70], built: 2, ideal: 0, food_lost: 20 })
    == "Best skipped"
}

test "holding Space through the day doesn't dismiss the results" {
  set_time_limit(120s)
  tab = open_game()
  tab.press("s")
  tab.key_down("space")
  expect becomes_true(10s, () => tab.is_visible("Try again"))
  tab.key_repeat("space")
  tab.key_up("space")
  expect tab.is_visible("Try again")
}

test "only a key that goes down after the results appear can dismiss them" {
  set_time_limit(120s)
  key = each("space", "enter", "r")
  tab = open_game()
  tab.key_down(key)

  // Starting over ends any hold that the key began.
  tab.click("Start over")
  tab.click("Skip this gap")
  expect becomes_true(10s, () => tab.is_visible("Try again"))
  tab.key_repeat(key)
  tab.key_up(key)
  expect tab.is_visible("Try again")

  tab.key_down(key)
  tab.key_repeat(key)
  tab.key_up(key)
  expect tab.is_visible("Gap 1 of 1") and not tab.is_visible("Let go to finish")
}

test "the night branches have results too, and lead on to the wild one" {
  set_time_limit(120s)
  tab = open_level("Moonrise")
  play_through(tab, [13, 14])
  expect score(tab)[..3] == ["Perfect!", "2,443 mg", "500 mg more than with no bridges."]
  tab.click("Next branch")
  expect chosen_tab(tab) == "The Long Night" and census(tab)[0] == "300 walking"

  play_through(tab, [0, 0, 0, 0, 0])
  expect score(tab)[1] == "2,213 mg" and score(tab)[3] == "The best possible is 2,870 mg."
  expect tab.texts(css(".results li p:last-child"))
    == ["−258 mg", "−128 mg", "−175 mg", "Just right", "−96 mg"]
  expect tab.is_focused("Try again")
  tab.click("Next branch")
  expect chosen_tab(tab) == "Wild Branch"
}

test "one ant too few earns three stars, but isn't perfect" {
  set_time_limit(120s)
  tab = open_game(is_small: true)
  play_through(tab, [18])
  expect score(tab)[..2] == ["A feast", "2,234 mg"] and tab.count(css(".score .earned")) == 3
  expect advice(tab).starts_with("You won 99% ")
  expect cards(tab) == ["Gap 1: 18 ants", "1 too few", "−2 mg"]
}
