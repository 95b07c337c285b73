// A migration's final results.
import test_tabs { BrowserTab, css, wait }
import ./player {
  branch_tab, build, itinerary, open_at_last_dawn, open_migration, pass_days, play_through, resume,
  skip_day, stagger_arrivals, stars_on_tabs, wait_for_dusk, whereabouts,
}
import ./rules/samples { greedy, idle, reckless }

with test_tabs

fn column(tab: BrowserTab, number: Int) -> Text {
  tab.texts(css("tbody td:nth-child({number})")).join(" | ")
}

fn verdict(tab: BrowserTab) -> List<Text> { tab.texts(css(".verdict h2, .verdict p")) }

test "skipping every gap of every day earns nothing, and each day has its cost" {
  set_time_limit(180s)
  tab = open_migration(7)
  pass_days(tab, 4)
  play_through(tab, [0, 0, 0, 0, 0])
  expect tab.texts(css("th")) == ["Day", "Colony", "Food", "Left behind", "Hatched", "Cost"]
  expect column(tab, 1) == "1 | 2 | 3 | 4 | 5" and column(tab, 2) == "240 | 262 | 290 | 310 | 337"
  expect column(tab, 3) == "2,203 mg | 2,869 mg | 2,074 mg | 2,766 mg | 2,496 mg"
  expect column(tab, 6) == "140 mg | 365 mg | 321 mg | 774 mg | 574 mg"
  expect verdict(tab) == [
    "A lean march",
    "12,408 mg",
    "The same as with no bridges.",
    "The best possible is 14,582 mg.",
    "You won 0% of what bridges could add.",
  ]
  expect stars_on_tabs(tab) == [] and tab.count(css(".score .earned")) == 0
  expect tab.is_visible("The colony arrives with 361 ants.") and not tab.is_visible("Next day")

  // Neither Space, which went on from the other dusks, nor starting over throws the results away.
  tab.press("space")
  tab.press("r")
  expect verdict(tab)[1] == "12,408 mg"
  tab.click("Back to day 1")
  expect itinerary(tab)[..3] == ["Day 1 of 5", "Migration 7", "0 mg from earlier days"]
}

test "a perfect migration's stars are saved at the last release, and shown at dusk or on return" {
  set_time_limit(180s)
  (last_day, reloads) = each(([9, 9, 8, 6, 12], true), ([9, 9, 7, 7, 11], false))
  tab = open_at_last_dawn()
  for ants in last_day { build(tab, ants) }
  wait(1s)
  expect stars_on_tabs(tab) == [] and tab.is_visible(css(".tally"))
  if reloads { tab.reload() } else { wait_for_dusk(tab) }

  expect stars_on_tabs(tab) == ["Migration: 3"] and tab.count(css(".score .earned")) == 3
  expect verdict(tab)[..2] == ["Perfect!", "14,582 mg"] and verdict(tab)[4].contains(" 100% ")
  expect column(tab, 2) == "240 | 261 | 284 | 298 | 320"
  expect column(tab, 3) == "2,407 mg | 3,405 mg | 2,454 mg | 3,424 mg | 2,892 mg"
  expect column(tab, 4) == "3 | 11 | 10 | 12 | 14" and column(tab, 5) == "24 | 34 | 24 | 34 | 28"
  expect column(tab, 6) == "0 mg | 0 mg | 0 mg | 0 mg | 0 mg"
}

test "gathering the most on each day earns one star, and all bridge earns none" {
  set_time_limit(120s)
  (days, costs, score, percent, earned) = each(
    (greedy, "232 mg | 90 mg | 68 mg | 11 mg | 0 mg", "14,181 mg", 81, 1),
    (reckless, "7,882 mg | 3,951 mg | 1,530 mg | 864 mg | 355 mg", "0 mg", 0, 0),
  )
  tab = resume(days)
  expect column(tab, 6) == costs and verdict(tab)[1] == score
  expect verdict(tab)[4] == "You won {percent}% of what bridges could add."
  expect tab.count(css(".score .earned")) == earned
}

test "the tab's best stars stay on show through a day, and outlast a worse migration" {
  set_time_limit(120s)
  tab = resume(idle[..3])
  tab.store(:local, "progress", `{"stars":{"migration":2}}`)
  for _ in 0..2 {
    skip_day(tab)
    expect stars_on_tabs(tab) == ["Migration: 2"]
    tab.press("r")
  }

  expect verdict(tab)[1] == "12,408 mg" and stars_on_tabs(tab) == ["Migration: 2"]
}

test "the results fit across a phone, either way up, and can be left and come back to" {
  set_time_limit(120s)
  (width, height) = each((320, 570), (360, 660), (740, 360))
  tab = resume(reckless[..3] + idle[3..])
  tab.resize(width, height)
  tab.click(branch_tab("Wild Branch"))
  tab.click(branch_tab("Migration"))
  expect itinerary(tab) == ["Day 5 of 5", "Migration 7"]
  for part in ["html", ".dusk", ".day-table"] { expect not tab.overflows_horizontally(css(part)) }
}

test "sending one back from the very last bridge gives the final results of the smaller one" {
  set_time_limit(180s)
  tab = open_at_last_dawn()
  for ants in [9, 9, 8, 6, 13] { build(tab, ants) }
  tab.press("b")
  expect stars_on_tabs(tab) == []
  wait_for_dusk(tab)
  expect verdict(tab)[..2] == ["Perfect!", "14,582 mg"] and stars_on_tabs(tab) == ["Migration: 3"]

  tab.reload()
  tab.press("b")
  expect verdict(tab)[..2] == ["Perfect!", "14,582 mg"] and not tab.is_visible("Send one back")
}

test "eight ants at every gap of migration 3 earn two stars" {
  set_time_limit(180s)
  tab = resume([4, 3, 3, 4].map(gaps => List.filled(gaps, Size(8))), number: 3)
  expect whereabouts(tab)
    == "Day 5 of 5 | Migration 3 | 13,230 mg from earlier days | 335 walking | Gap 1 of 4"
  stagger_arrivals(600ms)
  play_through(tab, [8, 8, 8, 8])
  expect verdict(tab)[..2] == ["Well judged", "17,005 mg"] and tab.count(css(".score .earned")) == 2
  expect verdict(tab)[3..]
    == ["The best possible is 17,327 mg.", "You won 89% of what bridges could add."]
  expect column(tab, 6) == "102 mg | 48 mg | 88 mg | 39 mg | 45 mg"
  expect tab.is_visible("The colony arrives with 362 ants.")
}
