import test_tabs { BrowserTab, css, role, wait }
import ./player { bridge_ants, build, interrupt_hold, open_game, open_level }

with test_tabs

// Going forward from the last control leaves the window, which interrupts a hold.
fn tab_to(tab: BrowserTab, label: Str, key: Str = "tab") {
  expect 12.any_below(_ => {
    tab.press(key)
    tab.is_focused(role(:button, label))
  })
}

fn is_muted(tab: BrowserTab) -> Bool {
  tab.attribute(role(:button, "Mute"), "aria-pressed") == "true"
}

// Leaves an unfinished bridge at the first of Switchback's two gaps.
fn open_half_built() -> BrowserTab {
  tab = open_level("Switchback")
  tab.key_down("space")
  wait(1s)
  interrupt_hold(tab)
  tab.key_up("space")
  expect tab.is_visible("Finish it here")
  tab
}

fn press_by_tab(tab: BrowserTab, label: Str) {
  tab_to(tab, label)
  tab.key_down("space")
  tab.key_repeat("space")
  expect not tab.is_visible("Let go to finish")
  tab.key_up("space")
}

test "Space presses each button that was reached by Tab" {
  set_time_limit(120s)
  tab = open_half_built()
  press_by_tab(tab, "Finish it here")
  expect tab.is_visible("Gap 2 of 2") and bridge_ants(tab) > 0
  press_by_tab(tab, "Start over")
  press_by_tab(tab, "Mute")
  expect is_muted(tab) and tab.is_visible("Gap 1 of 2") and bridge_ants(tab) == 0
  press_by_tab(tab, "Skip this gap")
  expect tab.is_visible("Gap 2 of 2") and bridge_ants(tab) == 0
  press_by_tab(tab, "How to play")
  expect tab.is_visible(role(:dialog))
}

test "after a click or a touch on a button, Space builds, even if Tab had reached it first" {
  set_time_limit(120s)
  label = each("Start over", "Mute", "How to play", "Skip this gap", "Finish it here")
  tab = open_half_built()
  if label == "Skip this gap" { tab.press("r") }
  tab_to(tab, label)
  if each(true, false) { tab.click(role(:button, label)) } else { tab.tap(role(:button, label)) }
  if label == "How to play" {
    tab_to(tab, "Back to the ants")
    tab.press("space")
    expect not tab.is_visible(role(:dialog))
  }

  (built, was_muted) = (bridge_ants(tab), is_muted(tab))
  tab.key_down("space")
  wait(1s)
  tab.key_up("space")
  expect bridge_ants(tab) > built and is_muted(tab) == was_muted
}

test "Space presses a button that was clicked, once Tab has come back to it" {
  tab = open_game(is_small: true)
  tab.click(role(:button, "Mute"))
  for key in ["tab", "shift+tab", "space"] { tab.press(key) }
  expect not is_muted(tab)
}

test "Space presses Mute without ending a hold that Enter began" {
  tab = open_game(is_small: true)
  tab.press("enter")
  tab_to(tab, "Mute", key: "shift+tab")
  tab.press("space")
  expect is_muted(tab) and tab.is_visible("Let go to finish")
}

test "with Ctrl, Alt or Meta down, Space starts nothing, but letting go ends its hold" {
  set_time_limit(120s)
  modifier = each("ctrl", "alt", "meta")
  tab = open_game(is_small: true)
  press_by_tab(tab, "Mute")
  tab.press("{modifier}+space")
  expect is_muted(tab) and tab.is_visible("Gap 1 of 1") and bridge_ants(tab) == 0

  tab.click(role(:button, "Mute"))
  for key in [modifier, "space"] { tab.key_down(key) }
  wait(2s)
  for key in ["space", modifier] { tab.key_up(key) }
  expect not is_muted(tab) and bridge_ants(tab) == 0

  tab.key_down("space")
  wait(2s)
  tab.key_down(modifier)
  tab.key_up("space")
  expect not is_muted(tab) and bridge_ants(tab) > 0 and tab.is_visible(css(".tally"))
}

test "letting go of Space ends its hold, and presses nothing, after Tab has moved to a button" {
  tab = open_game(is_small: true)
  tab.key_down("space")
  wait(1s)
  tab_to(tab, "Mute", key: "shift+tab")
  tab.key_repeat("space")
  tab.key_up("space")
  expect not is_muted(tab) and tab.is_visible(css(".tally"))
}

test "Space presses Send one back if Tab reached it, at the next gap and while foraging" {
  set_time_limit(120s)
  tab = open_level("Switchback")
  build(tab, 2)
  tab_to(tab, "Send one back", key: "shift+tab")
  tab.press("space")
  expect bridge_ants(tab) == 1 and tab.is_focused("Hold to build")

  build(tab, 2)
  press_by_tab(tab, "Send one back")
  expect bridge_ants(tab) == 2 and tab.is_visible(css(".tally"))
}

test "Space builds after a click on Send one back, even one that slid off it" {
  set_time_limit(120s)
  tab = open_level("Switchback")
  build(tab, 2)
  tab.hover("Send one back")
  tab.pointer_down()
  slides_off = each(true, false)
  if slides_off { tab.point_at("Send one back", 20.0, -60.0) }
  tab.pointer_up()
  expect tab.is_visible("Send one back") == slides_off
  build(tab, 2)
  expect bridge_ants(tab) == if slides_off { 4 } else { 3 }
}
