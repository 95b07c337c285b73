import test_tabs { BrowserTab, css, wait }
import ./player {
  advice, branch_tab, bridge_ants, build, is_asking, itinerary, open_at_foraging, open_game,
  open_migration, pass_days, save_migration, saved_migration, skip_day, stars_on_tabs,
  wait_for_dusk, whereabouts,
}

with test_tabs

const second_dawn =
  "Day 2 of 5 | Migration 7 | 2,203 mg from earlier days | 262 walking | Gap 1 of 3"

const third_dawn =
  "Day 3 of 5 | Migration 7 | 5,072 mg from earlier days | 290 walking | Gap 1 of 5"

type Return = start_over | reload | other_tab

fn come_back(tab: BrowserTab, way: Return) {
  match way {
    :start_over => tab.press("r")
    :reload => tab.reload()
    :other_tab => {
      tab.click(branch_tab("Switchback"))
      tab.click(branch_tab("Migration"))
    }
  }
}

test "coming back leads on from a day that has counted, and replays one that hasn't" {
  set_time_limit(120s)
  way = Return.all[each(0..Return.all.size)]
  tab = open_migration(7)
  skip_day(tab)
  wait(1s)
  come_back(tab, way)
  expect whereabouts(tab) == second_dawn
  build(tab, 10)
  come_back(tab, way)
  expect whereabouts(tab) == second_dawn and bridge_ants(tab) == 0
}

// No frame passes before the tab closes, so there's nothing that a player could do sooner.
test "a day is saved at the moment that its last gap is settled" {
  set_time_limit(120s)
  tab = open_migration(7)
  skip_day(tab)
  tab.close()
  reopened = open_game(is_small: true)
  reopened.click(branch_tab("Migration"))
  expect whereabouts(reopened) == second_dawn
}

test "a number that the tab has drawn is kept, even before its first day counts" {
  set_time_limit(120s)
  tab = open_game(is_small: true)
  tab.click(branch_tab("Migration"))
  drawn = whereabouts(tab)
  for way in Return.all {
    come_back(tab, way)
    expect whereabouts(tab) == drawn
  }
}

test "a link to another migration replaces the saved one only when its first day counts, if I agree" {
  set_time_limit(120s)
  tab = open_migration(7)
  skip_day(tab)
  tab.visit("/#migration=3")
  tab.press("r")
  expect whereabouts(tab)
    == "Day 1 of 5 | Migration 3 | 0 mg from earlier days | 240 walking | Gap 1 of 4"
  come_back(tab, :other_tab)
  expect whereabouts(tab) == second_dawn and tab.address() == "/#migration=7"

  tab.visit("/#migration=3")
  skip_day(tab)
  tab.click("Replace")
  come_back(tab, :other_tab)
  expect whereabouts(tab)
    == "Day 2 of 5 | Migration 3 | 2,027 mg from earlier days | 260 walking | Gap 1 of 3"
}

test "a bad link leaves the saved migration as it was" {
  set_time_limit(120s)
  tab = open_migration(7)
  skip_day(tab)
  for bad in ["0", "100000", "abc"] {
    tab.visit("/#migration={bad}")
    expect advice(tab) == "There's no migration with that number."
    tab.click(branch_tab("Migration"))
    expect whereabouts(tab) == second_dawn
  }
}

test "a saved migration that makes no sense is ignored, and costs no stars" {
  set_time_limit(120s)
  tab = open_migration(7)
  tab.store(:local, "progress", `{"stars":{"switchback":3,"migration":2}}`)
  for (saved, day) in [
    (`{"number":7,"days":[[0,0,0,0]]}`, 2),
    (`{"number":7,"days":[[241,0,0,0]]}`, 1),
    (`{"number":7,"days":[[-1,0,0,0]]}`, 1),
    (`{"number":7,"days":[[0,0,0]]}`, 1),
    (`{"number":0,"days":[]}`, 1),
    (`{"number":7,"da`, 1),
  ] {
    save_migration(tab, saved)
    tab.reload()
    expect itinerary(tab)[..2] == ["Day {day} of 5", "Migration 7"]
      and tab.count(css(".earned")) == 5
  }

  come_back(tab, :other_tab)
  expect itinerary(tab)[0] == "Day 1 of 5" and tab.count(css(".earned")) == 5
}

test "two windows on one migration neither lose a day nor count one twice" {
  set_time_limit(120s)
  (first, second) = (open_migration(7), open_migration(7))
  pass_days(first, 1)
  skip_day(first)
  for _ in 0..4 { second.press("s") }
  expect whereabouts(second) == third_dawn and advice(second).contains("another window")

  skip_day(second)
  first.press("r")
  expect itinerary(first)[..3] == ["Day 4 of 5", "Migration 7", "7,146 mg from earlier days"]
}

test "if the browser can't save, the migration still goes on" {
  set_time_limit(120s)
  tab = open_migration(7)
  tab.set_storage_full(true)
  pass_days(tab, 1)
  expect whereabouts(tab) == second_dawn
  skip_day(tab)
  come_back(tab, :other_tab)
  expect whereabouts(tab) == third_dawn
}

// 238 walkers gather 2,184 mg on the detour. None stays behind, and 21 hatch.
const corrected_dawn =
  "Day 2 of 5 | Migration 7 | 2,184 mg from earlier days | 261 walking | Gap 1 of 3"

test "sending one back after the last gap corrects the saved day at once, and counts it once" {
  set_time_limit(120s)
  tab = open_at_foraging()
  tab.press("b")
  expect saved_migration(tab) == `{"number":7,"days":[[0,0,0,2]]}`
  expect itinerary(tab)
    == ["Day 1 of 5", "Migration 7", "0 mg from earlier days", "0 would stay behind"]
  come_back(tab, Return.all[each(0..Return.all.size)])
  tab.press("b")
  expect whereabouts(tab) == corrected_dawn
}

test "dusk reports the corrected day, even if the browser couldn't save it" {
  set_time_limit(120s)
  tab = open_at_foraging()
  tab.set_storage_full(each(false, true))
  tab.press("b")
  wait_for_dusk(tab)
  expect tab.texts(css(".dusk dd"))[0] == "2,184 mg"
  tab.click("Next day")
  expect whereabouts(tab) == corrected_dawn
}

test "sending one back never undoes a later day that another window has saved" {
  set_time_limit(120s)
  first = open_at_foraging()
  second = open_migration(7)
  skip_day(second)
  first.press("b")
  expect saved_migration(first) == `{"number":7,"days":[[0,0,0,3],[0,0,0]]}`
  expect itinerary(first)[0] == "Day 3 of 5" and advice(first).contains("another window")
}

test "a window that went on from a day before it was corrected takes up the correction" {
  set_time_limit(120s)
  first = open_at_foraging()
  second = open_migration(7)
  first.press("b")
  for _ in 0..3 { second.press("s") }
  expect whereabouts(second) == corrected_dawn and advice(second).contains("another window")
}

test "a day that ends in another migration leaves the saved one's days alone" {
  set_time_limit(120s)
  first = open_migration(7)
  pass_days(first, 1)
  four_days = `{"number":3,"days":[[0,0,0,0],[0,0,0],[0,0,0],[0,0,0,0]]}`
  save_migration(first, four_days, is_heard: each(true, false))
  skip_day(first)
  expect saved_migration(first) == four_days
}

test "nor does sending one back after the last gap replace another migration" {
  set_time_limit(120s)
  tab = open_at_foraging()
  one_day = `{"number":8,"days":[[0,0,0,0]]}`
  save_migration(tab, one_day)
  tab.press("b")
  expect saved_migration(tab) == one_day
}

test "a branch and a migration that are each left before dusk don't affect each other" {
  set_time_limit(120s)
  tab = open_migration(7)
  skip_day(tab)
  tab.click(branch_tab("First Crack"))
  build(tab, 20)
  tab.press("b")
  tab.click(branch_tab("Migration"))
  expect not is_asking(tab) and not tab.is_visible("Send one back")
  tab.press("b")
  expect whereabouts(tab) == second_dawn
  expect stars_on_tabs(tab) == ["First Crack: 3"]
}
