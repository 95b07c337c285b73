// What the page tests do and read, as a player would.
import json
import test_tabs { BrowserTab, becomes_true, css, open_blank_tab, wait }

pub const hold_button = "Hold to build"

// Ten frames a second is the fewest at which the game keeps its speed.
pub fn open_game() -> BrowserTab {
  tab = open_blank_tab()
  tab.set_frame_rate(10)
  tab.visit("/")
  tab
}

// A small window is quicker to paint, which suits a long test.
pub fn open_small_game() -> BrowserTab {
  tab = open_game()
  tab.resize(360, 660)
  tab
}

pub fn census(tab: BrowserTab) -> List<Text> { tab.texts(css(".census p")) }

pub fn advice(tab: BrowserTab) -> Text { tab.texts(css(".coach")).join("") }

pub fn bridge_ants(tab: BrowserTab) -> Int {
  tab.texts(css(".census b"))[1].to_int() else panic("the census has no number")
}

// Two ants can arrive in one slow frame, so a test has to choose a number that is not passed over.
pub fn wait_for_bridge_ants(tab: BrowserTab, ants: Int) {
  expect becomes_true(30s, () => bridge_ants(tab) >= ants)
  expect bridge_ants(tab) == ants
}

// Holds Space until this many more ants have joined, or skips the gap if that's none.
pub fn build(tab: BrowserTab, ants: Int) {
  if ants == 0 {
    tab.press("s")
    return
  }

  before = bridge_ants(tab)
  tab.key_down("space")
  wait_for_bridge_ants(tab, before + ants)
  tab.key_up("space")
}

// Builds each bridge in turn, and waits for the day to end.
pub fn play_through(tab: BrowserTab, bridges: [Int]) {
  for ants in bridges { build(tab, ants) }
  wait_for_dusk(tab)
}

pub fn wait_for_dusk(tab: BrowserTab) {
  expect becomes_true(10s, () => tab.is_visible("Try again") or tab.is_visible("Back to day 1"))
}

pub fn branch_tab(title: Str) -> Text { css("[role=tab]", showing: title) }

pub fn chosen_tab(tab: BrowserTab) -> Text {
  tab.texts(css("[role=tab][aria-selected=true]")).join("")
}

// Opens a link, in a small window.
pub fn open_link(address: Str) -> BrowserTab {
  tab = open_blank_tab()
  tab.set_frame_rate(10)
  tab.resize(360, 660)
  tab.visit(address)
  tab
}

pub fn itinerary(tab: BrowserTab) -> List<Text> { tab.texts(css(".itinerary p")) }

// Skips every gap that's left, which makes the day count.
pub fn skip_day(tab: BrowserTab) {
  while tab.is_visible(hold_button) { tab.press("s") }
}

// Opens a migration, with these days already saved.
pub fn resume(days: [List<Size>], number: Int = 7) -> BrowserTab {
  tab = open_link("/")
  tab.store(:local, "migration", "\{\"number\":{number},\"days\":{json.encode(days)}}")
  tab.visit("/#migration={number}")
  tab
}

// Ends day 1 of migration 7 with a bridge of three ants at its last gap, which can give one back.
pub fn open_at_foraging() -> BrowserTab {
  tab = open_link("/#migration=7")

  // Without this pause, the third and fourth ants arrive in the same frame.
  wait(300ms)
  for ants in [0, 0, 0, 3] { build(tab, ants) }
  expect tab.stored(:local, "migration") == `{"number":7,"days":[[0,0,0,3]]}`
  tab
}
