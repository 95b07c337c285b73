import test_tabs { BrowserTab, css }
import ./player { census, itinerary, open_migration, pass_days, play_through, saved_migration }

with test_tabs

fn figures(tab: BrowserTab) -> List<Text> { tab.texts(css(".dusk dd, .dusk .lesson")) }

test "dusk reports the day in place of stars and charts, and Space goes on to the next" {
  set_time_limit(120s)
  tab = open_migration(7)
  play_through(tab, [7, 8, 9, 9])
  expect tab.texts(css(".dusk dt")) == ["Food", "Cost", "Left behind", "Hatched", "New colony"]
  expect figures(tab) == [
    "2,590 mg",
    "232 mg",
    "11",
    "25",
    "254",
    "Bridges of 4, 7, 0, 0 would have cost nothing on day 1.",
  ]
  expect itinerary(tab) == ["Day 1 of 5", "Migration 7"]
    and tab.count(css(".game .stars, .hill")) == 0
  expect tab.is_focused("Next day")
  tab.press("space")
  expect itinerary(tab)[..3] == ["Day 2 of 5", "Migration 7", "2,590 mg from earlier days"]
  expect census(tab)[..2] == ["254 walking", "0 in bridges"]
}

test "bridges that don't span have a price too, and the best ones cost nothing" {
  set_time_limit(120s)
  (bridges, expected, lesson) = each(
    (
      [2, 2, 0, 0],
      "2,166 mg | 301 mg | 1 | 21 | 260",
      "Bridges of 4, 7, 0, 0 would have cost nothing on day 1.",
    ),
    ([4, 7, 0, 0], "2,407 mg | 0 mg | 3 | 24 | 261", "Day 1 was perfectly judged."),
  )
  tab = open_migration(7)
  play_through(tab, bridges)
  expect figures(tab).join(" | ") == "{expected} | {lesson}"
}

test "going back to day 1, or on to a new migration, replaces the saved one once I agree" {
  set_time_limit(120s)
  choice = each("Back to day 1", "New migration")
  tab = open_migration(7)
  pass_days(tab, 1)
  play_through(tab, [0, 0, 0])
  expect figures(tab)[..5] == ["2,869 mg", "365 mg", "0", "28", "290"]
  tab.click(choice)
  tab.click("Replace")
  dawn = itinerary(tab)
  expect dawn[0] == "Day 1 of 5"
    and dawn[2] == "0 mg from earlier days"
    and census(tab)[0] == "240 walking"
  expect (dawn[1] == "Migration 7") == (choice == "Back to day 1")

  number = dawn[1].strip_prefix("Migration ") else panic("it has no number")
  expect tab.address() == "/#migration={number}"
  expect saved_migration(tab) == "\{\"number\":{number},\"days\":[]}"
  tab.reload()
  expect itinerary(tab) == dawn and census(tab)[0] == "240 walking"
}
