import test_tabs { BoundingBox, BrowserTab, css, wait }
import ./player {
  advice, build, hold_button, is_asking, itinerary, open_at_foraging, open_at_last_dawn,
  open_migration, pass_days, resume, save_migration, saved_migration, skip_day, stars_on_tabs,
  wait_for_dusk, whereabouts,
}
import ./rules/samples { idle, perfect }

with test_tabs

const one_day_of_8 = `{"number":8,"days":[[0,0,0,0]]}`

fn asks_about(tab: BrowserTab, number: Int, days: Str) -> Bool {
  tab.texts(css("dialog h2")) == ["Replace migration {number}?"]
    and tab.texts(css("dialog p"))[0].starts_with("Its {days} would go")
    and tab.is_focused("Keep")
}

test "each of two windows asks before it replaces the other's migration" {
  set_time_limit(180s)
  first = open_migration(7)
  pass_days(first, 1)
  second = open_migration(3)
  skip_day(second)
  expect asks_about(second, 7, "1 day")
  second.click("Replace")
  second.press("r")
  pass_days(second, 2)
  skip_day(second)
  expect not is_asking(second)
  skip_day(first)
  expect asks_about(first, 3, "4 days")

  fifth_dawn = "Day 5 of 5 | Migration 3 | 10,954 mg from earlier days | 347 walking | Gap 1 of 4"
  match each("keep", "replace", "close") {
    "keep" => {
      first.click("Keep")
      expect whereabouts(first) == fifth_dawn and first.address() == "/#migration=3"
      expect first.is_focused(hold_button)
    }
    "replace" => {
      first.click("Replace")
      wait_for_dusk(first)
      expect first.texts(css(".dusk dd"))[0] == "2,869 mg" and first.is_focused("Next day")
      first.reload()
      expect whereabouts(first)
        == "Day 3 of 5 | Migration 7 | 5,072 mg from earlier days | 290 walking | Gap 1 of 5"
    }
    else => {
      first.close()
      second.reload()
      expect whereabouts(second) == fifth_dawn
    }
  }
}

test "sending one back asks too, and Escape keeps" {
  set_time_limit(120s)
  other = open_migration(8)
  tab = open_at_foraging()
  skip_day(other)
  other.click("Replace")
  other.close()
  tab.press("b")
  expect asks_about(tab, 8, "1 day")
  if each(true, false) {
    tab.press("escape")
    expect whereabouts(tab)
      == "Day 2 of 5 | Migration 8 | 1,963 mg from earlier days | 259 walking | Gap 1 of 4"
  } else {
    tab.click("Replace")
    tab.press("r")
    expect whereabouts(tab)
      == "Day 2 of 5 | Migration 7 | 2,184 mg from earlier days | 261 walking | Gap 1 of 3"
  }
}

// Ends day 1 of migration 7 with a bridge, by Enter, while migration 8 is under way.
fn open_at_question() -> BrowserTab {
  tab = open_migration(7)
  save_migration(tab, one_day_of_8)
  for _ in 0..3 { tab.press("s") }
  tab.press("enter")
  wait(2s)
  tab.key_down("enter")
  tab.key_repeat("enter")
  tab.key_up("enter")
  expect asks_about(tab, 8, "1 day")
  tab
}

test "the game waits for the answer, whatever else is pressed, and then goes on" {
  set_time_limit(120s)
  tab = open_at_question()
  before = tab.screen()
  for _ in 0..2 {
    for key in ["s", "b", "r"] { tab.press(key) }
    tab.point_at(css("dialog"), 180.0, 500.0)
    tab.pointer_down()
    tab.pointer_up()
  }

  wait(10s)
  expect tab.screen() == before and saved_migration(tab) == one_day_of_8
  tab.click("Replace")
  expect tab.is_visible("Send one back")
  tab.press("b")
  wait_for_dusk(tab)
  expect saved_migration(tab).starts_with(`{"number":7,`) and not is_asking(tab)
}

test "leaving the page, or following a link in it, keeps what's saved" {
  set_time_limit(120s)
  tab = open_at_question()
  match each("reload", "link", "no link") {
    "reload" => tab.reload()
    "link" => tab.visit("/#migration=3")
    else => tab.visit("/#")
  }

  expect saved_migration(tab) == one_day_of_8 and not is_asking(tab) and tab.is_visible(hold_button)
}

test "either answer goes by what's saved when it's given" {
  set_time_limit(120s)
  tab = open_migration(7)
  two_days = `{"number":8,"days":[[0,0,0,0],[0,0,0,0]]}`
  (meanwhile, answer) = each(
    (two_days, "Replace"),
    (two_days, "Keep"),
    (`{"number":8,"days":[]}`, "Replace"),
    (`{"number":7,"days":[[0,0,0,0],[0,0,0]]}`, "Replace"),
  )
  save_migration(tab, one_day_of_8)
  skip_day(tab)
  save_migration(tab, meanwhile, is_heard: false)

  if answer == "Keep" {
    tab.click("Keep")
    expect itinerary(tab)[..2] == ["Day 3 of 5", "Migration 8"]
      and saved_migration(tab) == meanwhile
  } else if meanwhile == two_days {
    tab.double_click("Replace")
    expect tab.has_text(css("dialog"), "Its 2 days") and saved_migration(tab) == meanwhile
  } else if meanwhile.starts_with(`{"number":7`) {
    tab.click("Replace")
    expect advice(tab).contains("another window")
      and saved_migration(tab) == meanwhile
      and not is_asking(tab)
  } else {
    tab.click("Replace")
    expect saved_migration(tab) == `{"number":7,"days":[[0,0,0,0]]}` and not is_asking(tab)
  }
}

test "a fifth day's stars are saved before the answer, and kept either way" {
  set_time_limit(180s)
  tab = open_at_last_dawn()
  save_migration(tab, one_day_of_8)
  for ants in perfect[4] { build(tab, ants) }
  expect asks_about(tab, 8, "1 day") and tab.count(css(".earned")) == 0
  expect tab.stored(:local, "progress") == `{"stars":{"migration":3}}`
  if each(true, false) {
    tab.click("Keep")
  } else {
    tab.click("Replace")
    wait_for_dusk(tab)
    expect tab.texts(css(".verdict .food")) == ["14,582 mg"]
  }

  expect stars_on_tabs(tab) == ["Migration: 3"]
}

const screens: List<(Int, Int)> = [
  (320, 570),
  (360, 660),
  (390, 844),
  (568, 320),
  (740, 360),
  (844, 390),
  (820, 1180),
  (1280, 800),
]

// Looks at the question, and then keeps.
fn expect_answers_clear_of(tab: BrowserTab, pressed: [BoundingBox], width: Int, height: Int) {
  for answer in tab.bounding_boxes(css("dialog button")) {
    expect not pressed.any(box => box.overlaps(answer)) and answer.y + answer.height <= F64(height)
    expect answer.x + answer.width <= F64(width)
  }

  tab.click("Keep")
}

test "neither answer appears where a button that can bring up the question was" {
  set_time_limit(180s)
  (width, height) = screens[each(0..screens.size)]
  tab = open_migration(7)
  tab.resize(width, height)
  save_migration(tab, one_day_of_8)
  for ants in [0, 0, 1] { build(tab, ants) }
  pressed = [hold_button, "Skip this gap", "Send one back"].map(label => tab.bounding_box(label))
  skip_day(tab)
  expect_answers_clear_of(tab, pressed, width, height)

  skip_day(tab)
  wait_for_dusk(tab)
  tab.click("New migration")
  expect_answers_clear_of(tab, tab.bounding_boxes(css(".dusk button")), width, height)
}

test "a stray touch at dusk throws no day away, and nor does another in the same spot" {
  set_time_limit(120s)
  tab = open_migration(7)
  tab.resize(390, 844)
  pass_days(tab, 3)
  skip_day(tab)
  expect not is_asking(tab)
  wait_for_dusk(tab)
  four_days = saved_migration(tab)
  label = each("New migration", "Back to day 1")
  button = tab.bounding_box(label)
  tab.tap(label)
  expect saved_migration(tab) == four_days and asks_about(tab, 7, "4 days")

  wait(1s)
  question = tab.bounding_box(css("dialog"))
  tab.finger_down(css("dialog"), button.x + 20.0 - question.x, button.y + 20.0 - question.y)
  tab.finger_up()
  tab.press("r")
  expect saved_migration(tab) == four_days and is_asking(tab)

  if label == "New migration" {
    tab.tap("Keep")
    expect saved_migration(tab) == four_days and tab.texts(css(".dusk dd"))[0] == "2,766 mg"
    tab.tap("Next day")
    expect whereabouts(tab)
      == "Day 5 of 5 | Migration 7 | 9,912 mg from earlier days | 337 walking | Gap 1 of 5"
  } else {
    tab.tap("Replace")
    expect whereabouts(tab)
      == "Day 1 of 5 | Migration 7 | 0 mg from earlier days | 240 walking | Gap 1 of 4"
  }
}

test "a migration that's finished, or has no days, is replaced with no question" {
  set_time_limit(120s)
  tab = resume(idle)
  expect tab.texts(css(".verdict .food")) == ["12,408 mg"]
  tab.click("New migration")
  expect saved_migration(tab).ends_with(`"days":[]}`) and not is_asking(tab)
  tab.visit("/#migration=3")
  skip_day(tab)
  expect saved_migration(tab) == `{"number":3,"days":[[0,0,0,0]]}` and not is_asking(tab)
}

test "the final results ask about whichever migration is saved by then, and stay if it's kept" {
  set_time_limit(120s)
  tab = resume(idle)
  save_migration(tab, one_day_of_8)
  for label in ["Back to day 1", "New migration"] {
    tab.click(label)
    expect asks_about(tab, 8, "1 day")
    tab.press("escape")
    expect saved_migration(tab) == one_day_of_8
      and tab.texts(css(".verdict .food")) == ["12,408 mg"]
  }
}

test "a yes doesn't cover a day that another window has saved since the question" {
  set_time_limit(120s)
  first = open_migration(7)
  skip_day(first)
  wait_for_dusk(first)
  first.click("New migration")
  expect asks_about(first, 7, "1 day")
  skip_day(open_migration(7))
  first.click("Replace")
  expect asks_about(first, 7, "2 days")
    and saved_migration(first) == `{"number":7,"days":[[0,0,0,0],[0,0,0]]}`
  first.click("Replace")
  expect itinerary(first)[0] == "Day 1 of 5" and saved_migration(first).ends_with(`"days":[]}`)
}
