import test_tabs { BrowserTab, css, wait }
import ./player { bridge_ants, hold_button, open_game }

with test_tabs

test "a mouse builds until it's let go, even if it has slid off the button" {
  tab = open_game()
  tab.hover(hold_button)
  tab.pointer_down()
  wait(1s)
  tab.point_at(hold_button, 20.0, -200.0)
  expect tab.is_visible("Let go to finish")
  tab.pointer_up()
  built = bridge_ants(tab)
  wait(1s)
  expect built > 0 and bridge_ants(tab) == built and tab.is_visible(css(".tally"))
}

test "only the hand that began a hold ends it" {
  tab = open_game()
  tab.key_down("space")
  tab.key_repeat("space")
  tab.tap(hold_button)
  expect tab.is_visible("Let go to finish") and tab.is_disabled("Skip this gap")
  tab.key_up("space")
  expect tab.is_visible(css(".tally"))
}

test "an interrupted touch leaves the bridge unfinished, to carry on with or to fix" {
  tab = open_game()
  tab.finger_down(hold_button, 40.0, 20.0)
  wait(1s)
  tab.cancel_touch()
  built = bridge_ants(tab)
  wait(1s)
  expect bridge_ants(tab) == built and tab.is_visible("Gap 1 of 1")
  expect tab.is_visible("Hold again to carry on with this bridge, or finish it here.")

  tab.finger_down(hold_button, 40.0, 20.0)
  wait(1s)
  tab.cancel_touch()
  tab.click("Finish it here")
  expect bridge_ants(tab) > built and tab.is_visible(css(".tally"))
}

test "leaving the tab ends a hold without fixing the bridge" {
  tab = open_game()
  tab.key_down("space")
  wait(1s)
  tab.hide()
  built = bridge_ants(tab)
  tab.show()
  wait(1s)
  tab.key_up("space")
  expect bridge_ants(tab) == built and tab.is_visible("Finish it here")
}

test "one press of Enter starts a hold, and the next ends it" {
  tab = open_game()
  tab.press("enter")
  wait(1s)
  tab.press("enter")
  expect bridge_ants(tab) > 0 and tab.is_visible(css(".tally"))
}

test "a gap can be skipped without losing an ant" {
  tab = open_game()
  tab.click("Skip this gap")
  expect bridge_ants(tab) == 0 and tab.is_visible(css(".tally"))
}

test "keeping Enter down doesn't click through the gaps" {
  tab = open_game()
  tab.key_down("enter")
  for _ in 0..3 { tab.key_repeat("enter") }
  tab.key_up("enter")
  expect tab.is_visible("Let go to finish")

  // The mouse can end that hold too.
  tab.click(hold_button)
  expect tab.is_visible(css(".tally"))
}

test "a stray touch that's canceled doesn't stop Space from building" {
  tab = open_game()
  tab.key_down("space")
  tab.finger_down(hold_button, 40.0, 20.0)
  tab.cancel_touch()
  wait(1s)
  expect bridge_ants(tab) > 0 and tab.is_visible("Let go to finish")
}

type Device = keyboard | mouse | finger

table Gesture    | device: Device {
  space          | :keyboard
  enter          | :keyboard
  skip           | :keyboard
  click          | :mouse
  right_click    | :mouse
  tap            | :finger
  canceled_touch | :finger
}

fn make(tab: BrowserTab, gesture: Gesture) {
  match gesture {
    :space | :enter => tab.press(gesture.name)
    :skip => tab.press("s")
    :click => tab.click(hold_button)
    :right_click => tab.right_click(hold_button)
    :tap => tab.tap(hold_button)
    :canceled_touch => {
      hold_with(tab, :finger)
      tab.cancel_touch()
    }
  }
}

fn hold_with(tab: BrowserTab, device: Device) {
  match device {
    :keyboard => tab.key_down("space")
    :finger => tab.finger_down(hold_button, 40.0, 20.0)
    :mouse => {
      tab.hover(hold_button)
      tab.pointer_down()
    }
  }
}

test "a hold lasts until it's let go, whatever the other devices do" {
  set_time_limit(120s)
  holder = Device.all[each(0..Device.all.size)]
  tab = open_game()
  hold_with(tab, holder)
  for gesture in Gesture.all.filter(gesture => gesture.device != holder) {
    make(tab, gesture)
    expect tab.is_visible("Let go to finish")
  }

  match holder {
    :keyboard => tab.key_up("space")
    :finger => tab.finger_up()
    :mouse => tab.pointer_up()
  }

  expect tab.is_visible(css(".tally"))
}
