// The figures here were worked out separately, in floating point, from the shapes in levels.stet.
import test_tabs { css, role, wait }
import ./player {
  advice, branch_tab, build, census, gauge, open_game, open_level, stagger_arrivals,
  wait_for_bridge_ants,
}

with test_tabs

test "the forecast dips until the bridge spans, climbs to a peak, and then falls" {
  set_time_limit(120s)
  tab = open_game()
  expect gauge(tab) == ["Forecast 1,858 mg", "Let go when it peaks"]
  tab.key_down("space")
  for (ants, forecast, payoff, said) in [
    (3, "1,796", "2 more to span", "Keep holding. The bridge has to reach across."),
    (10, "2,118", "+23 mg", "Each new ant is still paying off."),
    (19, "2,236", "+2 mg", "The gains are nearly gone."),
    (22, "2,219", "−10 mg", "That ant cost more than it saved."),
  ] {
    wait_for_bridge_ants(tab, ants)
    expect gauge(tab) == ["Forecast {forecast} mg", payoff] and advice(tab) == said
    line = tab.attribute(css(".hill polyline"), "points") else ""
    expect line.split(' ').list().size == ants + 1
  }
}

test "at night there's no forecast, only the length of the trail" {
  tab = open_game()
  expect tab.is_visible(css(".hill"))
  tab.click(branch_tab("Moonrise"))
  tab.key_down("space")
  wait_for_bridge_ants(tab, 7)
  expect gauge(tab) == ["No forecast", "19 paces shorter"] and not tab.is_visible(css(".hill"))
  expect tab.texts(css(".offer")) == ["Let go now for 133 walkers on a trail of 1,284 paces."]
}

test "after a release, the advice says whether the bridge can be crossed" {
  set_time_limit(120s)
  (ants, said) = each(
    (0, "No ants joined, so that gap has no bridge."),
    (4, "That bridge is 1 ant short, so nobody can cross it."),
    (5, "The column takes your bridge of 5 ants."),
  )
  tab = open_game()
  build(tab, ants)
  expect advice(tab) == said
}

test "the forecast starts afresh at the next gap, and counts the bridge before it" {
  tab = open_game()
  tab.click(branch_tab("Switchback"))
  build(tab, 9)
  expect gauge(tab) == ["Forecast 2,411 mg", "Let go when it peaks"]
  tab.key_down("space")
  wait_for_bridge_ants(tab, 9 + 12)
  expect gauge(tab) == ["Forecast 2,651 mg", "+12 mg"]
}

test "the keyboard can find out what the forecast means" {
  tab = open_game()
  tab.focus("Skip this gap")
  tab.press("tab")
  wait(500ms)
  expect tab.texts(role(:tooltip))
    == ["The final tally if you let go now, and judge any later gaps perfectly"]
}

test "a recruit that pays off isn't praised while its bridge is behind skipping the gap" {
  set_time_limit(120s)
  tab = open_game()
  tab.click(branch_tab("False Economy"))
  build(tab, 15)
  expect gauge(tab) == ["Forecast 2,326 mg", "Let go when it peaks"]
  stagger_arrivals(1s)
  tab.key_down("space")
  wait_for_bridge_ants(tab, 15 + 9)
  expect advice(tab) == "Keep holding. The bridge has to reach across."
  wait_for_bridge_ants(tab, 15 + 10)
  expect gauge(tab) == ["Forecast 2,198 mg", "+20 mg"]
  expect advice(tab) == "This bridge is still 128 mg behind skipping the gap."
  wait_for_bridge_ants(tab, 15 + 11)
  expect advice(tab) == "That ant cost more than it saved."
}

test "a bridge that spans, but is out of the way, costs its ants and saves nothing" {
  set_time_limit(120s)
  tab = open_level("False Economy")
  build(tab, 25)
  expect census(tab)[2] == "1,441 paces of trail"
  build(tab, 14)
  expect advice(tab) == "That bridge is out of the way, so the column ignores it."
  expect census(tab)[..3] == ["131 walking", "39 in bridges", "1,441 paces of trail"]
}

test "at night, a bridge that has crept too far is said to make the trail longer" {
  set_time_limit(120s)
  tab = open_level("Moonrise")
  tab.key_down("space")
  wait_for_bridge_ants(tab, 38)
  expect gauge(tab) == ["No forecast", "4 paces longer"]
  expect tab.texts(css(".offer")) == ["Let go now for 102 walkers on a trail of 1,042 paces."]
}
