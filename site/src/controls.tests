import test_tabs { BrowserTab, becomes_true, css, wait }
import ./player {
  advice, branch_tab, bridge_ants, census, hold_button, interrupt_hold, open_game, open_level,
  wait_for_dusk,
}

with test_tabs

test "a mouse builds until it's let go, even if it has slid off the button" {
  tab = open_game()
  tab.hover(hold_button)
  tab.pointer_down()
  wait(1s)
  tab.point_at(hold_button, 20.0, -200.0)
  expect tab.is_visible("Let go to finish")
  tab.pointer_up()
  built = bridge_ants(tab)
  wait(1s)
  expect built > 0 and bridge_ants(tab) == built and tab.is_visible(css(".tally"))
}

test "only the hand that began a hold ends it" {
  tab = open_game()
  tab.key_down("space")
  tab.key_repeat("space")
  wait(1s)
  tab.tap(hold_button)
  expect tab.is_visible("Let go to finish") and tab.is_disabled("Skip this gap")
  tab.key_up("space")
  expect tab.is_visible(css(".tally"))
}

test "an interrupted touch leaves the bridge unfinished, to carry on with or to fix" {
  tab = open_game()
  tab.finger_down(hold_button, 40.0, 20.0)
  wait(1s)
  tab.cancel_touch()
  built = bridge_ants(tab)
  wait(1s)
  expect bridge_ants(tab) == built and tab.is_visible("Gap 1 of 1")
  expect tab.is_visible("Hold again to carry on with this bridge, or finish it here.")

  tab.finger_down(hold_button, 40.0, 20.0)
  wait(1s)
  tab.cancel_touch()
  tab.click("Finish it here")
  expect bridge_ants(tab) > built and tab.is_visible(css(".tally"))
}

test "leaving the tab ends a hold without fixing the bridge" {
  tab = open_game()
  tab.key_down("space")
  wait(1s)
  built = bridge_ants(tab)
  interrupt_hold(tab)
  wait(1s)
  tab.key_up("space")
  expect bridge_ants(tab) == built and tab.is_visible("Finish it here")
}

test "one press of Enter starts a hold, and the next ends it" {
  tab = open_game()
  tab.press("enter")
  wait(1s)
  tab.press("enter")
  expect bridge_ants(tab) > 0 and tab.is_visible(css(".tally"))
}

test "a gap can be skipped without losing an ant" {
  tab = open_game()
  tab.click("Skip this gap")
  expect bridge_ants(tab) == 0 and tab.is_visible(css(".tally"))
}

test "keeping Enter down doesn't click through the gaps" {
  tab = open_game()
  tab.key_down("enter")
  for _ in 0..3 { tab.key_repeat("enter") }
  tab.key_up("enter")
  expect tab.is_visible("Let go to finish")

  // The mouse can end that hold too.
  wait(1s)
  tab.click(hold_button)
  expect tab.is_visible(css(".tally"))
}

test "a stray touch that's canceled doesn't stop Space from building" {
  tab = open_game()
  tab.key_down("space")
  tab.finger_down(hold_button, 40.0, 20.0)
  tab.cancel_touch()
  wait(1s)
  expect bridge_ants(tab) > 0 and tab.is_visible("Let go to finish")
}

type Device = keyboard | mouse | finger

table Gesture    | device: Device {
  space          | :keyboard
  enter          | :keyboard
  skip           | :keyboard
  click          | :mouse
  right_click    | :mouse
  tap            | :finger
  canceled_touch | :finger
}

fn make(tab: BrowserTab, gesture: Gesture) {
  match gesture {
    :space | :enter => tab.press(gesture.name)
    :skip => tab.press("s")
    :click => tab.click(hold_button)
    :right_click => tab.right_click(hold_button)
    :tap => tab.tap(hold_button)
    :canceled_touch => {
      hold_with(tab, :finger)
      tab.cancel_touch()
    }
  }
}

fn hold_with(tab: BrowserTab, device: Device) {
  match device {
    :keyboard => tab.key_down("space")
    :finger => tab.finger_down(hold_button, 40.0, 20.0)
    :mouse => {
      tab.hover(hold_button)
      tab.pointer_down()
    }
  }
}

fn let_go_with(tab: BrowserTab, device: Device) {
  match device {
    :keyboard => tab.key_up("space")
    :finger => tab.finger_up()
    :mouse => tab.pointer_up()
  }
}

fn press_for(tab: BrowserTab, device: Device, time: Duration) {
  hold_with(tab, device)
  wait(time)
  let_go_with(tab, device)
}

test "a hold lasts until it's let go, whatever the other devices do" {
  set_time_limit(120s)
  holder = Device.all[each(0..Device.all.size)]
  tab = open_game()
  hold_with(tab, holder)
  wait(1s)
  for gesture in Gesture.all.filter(gesture => gesture.device != holder) {
    make(tab, gesture)
    expect tab.is_visible("Let go to finish")
  }

  let_go_with(tab, holder)
  expect tab.is_visible(css(".tally"))
}

const keep_it_down = "Keep the button down to build, or skip this gap."

test "twenty taps cost no ant and no gap" {
  set_time_limit(120s)
  device = Device.all[each(0..Device.all.size)]
  tab = open_game(is_small: true)
  for _ in 0..20 {
    press_for(tab, device, 200ms)
    wait(300ms)
  }

  expect census(tab)[..2] == ["90 walking", "0 in bridges"]
  expect tab.is_visible("Gap 1 of 1") and advice(tab) == keep_it_down
  tab.press("s")
  wait_for_dusk(tab)
  expect tab.texts(css(".food")) == ["1,858 mg"]
}

test "a tap neither adds to an unfinished bridge nor finishes it" {
  set_time_limit(120s)
  tab = open_game()
  tab.key_down("space")
  wait(2s)
  interrupt_hold(tab)
  tab.key_up("space")
  built = bridge_ants(tab)
  for device in Device.all {
    for time in [0ms, 100ms, 249ms] { press_for(tab, device, time) }
  }

  expect built > 0 and bridge_ants(tab) == built
  expect advice(tab) == "Hold again to carry on with this bridge, or finish it here."

  // A quarter of a second is no longer a tap.
  if each(true, false) { tab.click("Finish it here") } else { press_for(tab, :mouse, 250ms) }
  expect tab.is_visible(css(".tally"))
}

test "a hold that no ant joins keeps the gap, and the advice lasts while that gap has no ants" {
  set_time_limit(120s)
  tab = open_game()
  tab.click(branch_tab("Switchback"))
  press_for(tab, :keyboard, 260ms)
  expect bridge_ants(tab) == 0 and tab.is_visible("Gap 1 of 2") and advice(tab) == keep_it_down

  (key, said) = each(
    ("s", "No ants joined, so that gap has no bridge."),
    ("r", "Letting go finishes one bridge, and moves you on to the next gap."),
    ("space", "Keep holding. The bridge has to reach across."),
  )
  tab.key_down(key)
  wait(1s)
  expect advice(tab) == said
}

test "with the whole colony in one bridge, only skipping passes the next gap" {
  set_time_limit(240s)
  tab = open_level("Switchback")
  tab.key_down("space")
  expect becomes_true(120s, () => bridge_ants(tab) == 150)
  tab.key_up("space")
  press_for(tab, :keyboard, 2s)
  expect tab.is_visible("Gap 2 of 2")
  expect advice(tab) == "The whole colony is bridge. Nobody is left to carry food."
  tab.press("s")
  wait_for_dusk(tab)
  expect tab.texts(css(".food")) == ["0 mg"]
}

test "Enter has no least time, but doesn't pass a gap that has no ants" {
  tab = open_game()
  for _ in 0..2 { tab.press("enter") }
  expect tab.is_visible("Gap 1 of 1") and advice(tab) == keep_it_down

  expect 5.any_below(_ => {
    tab.press("enter")
    wait(200ms)
    tab.press("enter")
    bridge_ants(tab) > 0
  })

  expect tab.is_visible(css(".tally"))
}

test "a click or a touch finishes what Enter began, and a tap of Space only stops it" {
  set_time_limit(120s)
  device = Device.all[each(0..Device.all.size)]
  tab = open_game()
  tab.press("enter")
  wait(1s)
  built = bridge_ants(tab)
  press_for(tab, device, 200ms)
  wait(1s)
  expect built > 0 and bridge_ants(tab) == built
  expect tab.is_visible(if device == :keyboard { "Finish it here" } else { css(".tally") })
}
