import test_tabs { css, wait }
import ./player { branch_tab, bridge_ants, build, census, open_game }

with test_tabs

test "Space builds on a branch that was just chosen, and each release moves on a gap" {
  tab = open_game()
  tab.click(branch_tab("False Economy"))
  expect census(tab)[0] == "170 walking" and tab.is_visible("Gap 1 of 3")
  build(tab, 2)
  expect tab.is_visible("Gap 2 of 3")
  tab.click("Skip this gap")
  tab.key_down("space")
  wait(1s)
  expect tab.is_visible("Gap 3 of 3") and bridge_ants(tab) > 2
}

test "starting over in the middle of a hold frees every ant, and ignores the release" {
  tab = open_game()
  tab.key_down("space")
  wait(1s)
  tab.click(each("Start over", branch_tab("Switchback")))
  tab.key_repeat("space")
  wait(1s)
  tab.key_up("space")
  expect bridge_ants(tab) == 0 and tab.screen().contains("Gap 1 of")
}

test "the wild branch is the same after starting over, and new on the next visit" {
  tab = open_game()
  tab.click(branch_tab("Wild Branch"))
  first = census(tab)
  tab.click("Start over")
  expect census(tab) == first
  tab.click(branch_tab("Switchback"))
  tab.click(branch_tab("Wild Branch"))
  expect census(tab) != first
}

test "every tab is in sight in a window that's wider than a phone" {
  set_time_limit(120s)
  tab = open_game()
  for width in [900, 1_130, 1_220] {
    tab.resize(width, 700)
    expect not tab.overflows_horizontally(css("[role=tablist]"))
  }
}
