// What the page tests do and read, as a player would.
import json
import test_tabs { BrowserTab, becomes_true, css, open_blank_tab, wait }
import ./rules/samples { perfect }

pub const hold_button = "Hold to build"

pub fn branch_tab(title: Str) -> Text { css("[role=tab]", showing: title) }

// Ten frames a second is the fewest at which the game keeps its speed. A small window is quicker to
// paint, which suits a long test.
pub fn open_game(address: Str = "/", is_small: Bool = false) -> BrowserTab {
  tab = open_blank_tab()
  tab.set_frame_rate(10)
  if is_small { tab.resize(360, 660) }
  tab.visit(address)
  tab
}

pub fn open_level(title: Str) -> BrowserTab {
  tab = open_game(is_small: true)
  tab.click(branch_tab(title))
  tab
}

// Follows a link to a migration, and leaves whatever is saved as it is.
pub fn open_migration(number: Int) -> BrowserTab {
  open_game(address: "/#migration={number}", is_small: true)
}

// Opens a migration with these days already saved.
pub fn resume(days: [List<Size>], number: Int = 7) -> BrowserTab {
  tab = open_game(is_small: true)
  save_migration(tab, "\{\"number\":{number},\"days\":{json.encode(days)}}")
  tab.visit("/#migration={number}")
  tab
}

// Opens day 5 of migration 7, after four perfect days.
pub fn open_at_last_dawn() -> BrowserTab {
  tab = resume(perfect[..4])
  stagger_arrivals(900ms)
  tab
}

// Ends day 1 of migration 7 with a bridge of three ants at its last gap, which can give one back.
pub fn open_at_foraging() -> BrowserTab {
  tab = open_migration(7)
  stagger_arrivals(300ms)
  for ants in [0, 0, 0, 3] { build(tab, ants) }
  expect saved_migration(tab) == `{"number":7,"days":[[0,0,0,3]]}`
  tab
}

// Holds Space until this many more ants have joined, or skips the gap if that's none.
pub fn build(tab: BrowserTab, ants: Int) {
  if ants == 0 {
    tab.press("s")
    return
  }

  before = bridge_ants(tab)
  tab.key_down("space")
  wait_for_bridge_ants(tab, before + ants)
  tab.key_up("space")
}

// If this finds one ant too many, the test needs `stagger_arrivals`.
pub fn wait_for_bridge_ants(tab: BrowserTab, ants: Int) {
  expect becomes_true(30s, () => bridge_ants(tab) >= ants)
  expect bridge_ants(tab) == ants
}

// Two ants can reach a gap in one slow frame, so that a hold passes over the size that a test
// wants. Letting the column march first changes which ones do. The right pause is found by trying.
pub fn stagger_arrivals(pause: Duration) { wait(pause) }

// Leaves the window and comes back, which ends a hold without finishing its bridge.
pub fn interrupt_hold(tab: BrowserTab) {
  tab.hide()
  tab.show()
}

// Builds each bridge in turn, and waits for the day to end.
pub fn play_through(tab: BrowserTab, bridges: [Int]) {
  for ants in bridges { build(tab, ants) }
  wait_for_dusk(tab)
}

pub fn wait_for_dusk(tab: BrowserTab) {
  expect becomes_true(10s, () => tab.is_visible("Try again") or tab.is_visible("Back to day 1"))
}

// Skips every gap that's left, which makes the day count, and stays in that day.
pub fn skip_day(tab: BrowserTab) {
  while tab.is_visible(hold_button) { tab.press("s") }
}

// Skips this many days of a migration, and goes on from each without waiting for dusk.
pub fn pass_days(tab: BrowserTab, days: Int) {
  for _ in 0..days {
    skip_day(tab)
    expect not is_asking(tab)
    tab.press("r")
  }
}

// Saves this text, as another window would. The page isn't always told of that in time.
pub fn save_migration(tab: BrowserTab, text: Str, is_heard: Bool = true) {
  tab.store(:local, "migration", text, is_heard: is_heard)
}

pub fn saved_migration(tab: BrowserTab) -> Text { tab.stored(:local, "migration") else "nothing" }

pub fn is_asking(tab: BrowserTab) -> Bool { tab.is_visible(css("dialog")) }

pub fn chosen_tab(tab: BrowserTab) -> Text {
  tab.texts(css("[role=tab][aria-selected=true]")).join("")
}

pub fn advice(tab: BrowserTab) -> Text { tab.texts(css(".coach")).join("") }

pub fn census(tab: BrowserTab) -> List<Text> { tab.texts(css(".census p")) }

pub fn bridge_ants(tab: BrowserTab) -> Int {
  tab.texts(css(".census b"))[1].to_int() else panic("the census has no number")
}

pub fn itinerary(tab: BrowserTab) -> List<Text> { tab.texts(css(".itinerary p")) }

// Where a migration stands, while a gap is left.
pub fn whereabouts(tab: BrowserTab) -> Text {
  (itinerary(tab)[..3] + [census(tab)[0]] + tab.texts(css(".gap-count"))).join(" | ")
}

pub fn gauge(tab: BrowserTab) -> List<Text> { tab.texts(css(".gauge p, .gauge small")) }

// Each tab that shows any stars, as in "Switchback: 2".
pub fn stars_on_tabs(tab: BrowserTab) -> List<Text> {
  var starred = List<Text>()
  for i, title in tab.texts(css("[role=tab]")) {
    stars = tab.count(css("[role=tab]:nth-child({i + 1}) .earned"))
    if stars > 0 { starred.push("{title}: {stars}") }
  }

  starred
}
