import test_tabs { role, wait }
import ./player { branch_tab, bridge_ants, open_game }

with test_tabs

test "S skips one gap however long it's held, and R starts over" {
  tab = open_game()
  tab.click(branch_tab("False Economy"))
  tab.key_down("s")
  tab.key_repeat("s")
  tab.key_up("s")
  expect tab.is_visible("Gap 2 of 3")
  tab.press("r")
  expect tab.is_visible("Gap 1 of 3")
}

test "opening the help in the middle of a hold stops the recruiting, and keeps the gap" {
  tab = open_game()
  tab.key_down("space")
  wait(1s)
  tab.press("?")
  built = bridge_ants(tab)
  wait(1s)
  tab.key_up("space")
  tab.press("space")
  expect tab.is_visible(role(:dialog))
  tab.click("Back to the ants")
  expect bridge_ants(tab) == built and tab.is_visible("Finish it here")
}

test "muting is remembered" {
  tab = open_game()
  tab.click("Mute")
  tab.reload()
  expect tab.attribute("Mute", "aria-pressed") == "true"
  tab.press("m")
  expect tab.attribute("Mute", "aria-pressed") == "false"
}
