import test_tabs { css, wait }
import ./player {
  advice, branch_tab, build, census, gauge, itinerary, open_migration, pass_days, skip_day,
  wait_for_bridge_ants,
}

with test_tabs

test "a migration begins with 240 ants, and each dawn's forecast counts the empty gap as skipped" {
  set_time_limit(120s)
  tab = open_migration(7)
  expect itinerary(tab)
    == ["Day 1 of 5", "Migration 7", "0 mg from earlier days", "0 would stay behind"]
  expect census(tab) == ["240 walking", "0 in bridges", "2,179 paces of trail", "0 saved"]
  expect gauge(tab) == ["Today's forecast 2,515 mg", "Stopping early saves ants"]
  expect tab.is_visible("Gap 1 of 4")
  pass_days(tab, 1)
  expect gauge(tab) == ["Today's forecast 3,314 mg", "Stopping early saves ants"]
}

test "each day has its own branch, colony and light, and the food of those before it" {
  set_time_limit(120s)
  tab = open_migration(7)
  for (day, gaps, colony, earlier) in [
    (1, 4, 240, "0"),
    (2, 3, 262, "2,203"),
    (3, 5, 290, "5,072"),
    (4, 4, 310, "7,146"),
    (5, 5, 337, "9,912"),
  ] {
    expected: List<Text> = ["Day {day} of 5", "Migration 7", "{earlier} mg from earlier days"]
    expect itinerary(tab)[..3] == expected and tab.is_visible("Gap 1 of {gaps}")
    expect census(tab)[0] == "{colony} walking"
    expect tab.is_visible("No forecast") == (day is 3 | 5)
    skip_day(tab)
    expect itinerary(tab)[..3] == expected
    tab.press("r")
  }
}

test "the ants that would stay behind are a third of all the bridges so far" {
  set_time_limit(120s)
  tab = open_migration(7)
  build(tab, 2)
  expect itinerary(tab)[3] == "0 would stay behind"
  build(tab, 2)
  expect itinerary(tab)[3] == "1 would stay behind"
    and census(tab)[..2] == ["236 walking", "4 in bridges"]
}

test "the forecast and the advice are about today alone, but only in a migration" {
  set_time_limit(120s)
  tab = open_migration(7)
  tab.key_down("space")
  wait_for_bridge_ants(tab, 5)
  expect gauge(tab) == ["Today's forecast 2,584 mg", "+7 mg"]
  expect advice(tab) == "Each new ant still adds to today's food."
  expect itinerary(tab)[3] == "1 would stay behind"
  tab.click(branch_tab("First Crack"))
  expect gauge(tab) == ["Forecast 1,858 mg", "Let go when it peaks"] and itinerary(tab) == []
}

test "a migration's figures and its button fit a phone, either way up, by day and by night" {
  set_time_limit(120s)
  (width, height) = each((360, 660), (740, 360))
  tab = open_migration(99999)
  tab.resize(width, height)
  for _ in 0..3 {
    wait(100ms)
    for box in tab.bounding_boxes(css("#hold, .itinerary p, .gauge p, .gauge small")) {
      expect box.x + box.width <= F64(width) and box.y + box.height <= F64(height)
    }

    expect not tab.overflows_horizontally(css("html"))
    pass_days(tab, 1)
  }
}
