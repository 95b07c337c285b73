import test_tabs { BrowserTab, TestColor, becomes_true, css, wait }
import ./player {
  branch_tab, bridge_ants, build, interrupt_hold, open_game, open_level, wait_for_bridge_ants,
}

with test_tabs

// The color at a place on the branch, while the camera shows all of one that's `length` paces long.
fn color_on_branch(
  tab: BrowserTab,
  length: F64,
  x: F64,
  y: F64,
  paces_high: F64 = 840.0,
) -> TestColor {
  box = tab.bounding_box(css("canvas"))
  zoom = box.height / paces_high
  across = box.width / 2.0 + (x - length / 2.0) * zoom
  tab.color_at(css("canvas"), across, box.height / 2.0 + (y + 20.0) * zoom)
}

fn is_amber(color: TestColor) -> Bool { color.r > 215 and color.g > 130 and color.b < 120 }

// Looks for bridge ants in a band across the middle of the first branch's gap.
fn has_bridge_at(tab: BrowserTab, y: F64) -> Bool {
  20.any_below(i => is_amber(color_on_branch(tab, 600.0, 290.0 + 2.0 * F64(i), y + F64(i % 5))))
}

test "the picture has wood, a gap and a fig where the rules do" {
  tab = open_game()
  wait(200ms)
  (wood, gap) =
    (color_on_branch(tab, 600.0, 150.0, 150.0), color_on_branch(tab, 600.0, 310.0, 200.0))
  fig = color_on_branch(tab, 600.0, 636.0, 150.0)
  expect wood.r > wood.g > wood.b and gap.g > gap.r and fig.r > 2 * fig.g
}

test "a bridge is drawn where the trail crosses, and is gone after starting over" {
  tab = open_game()
  tab.set_reduced_motion(true)
  build(tab, 17)
  wait(700ms)

  // The trail crosses at y = 42, and the bridge hangs just below it.
  expect has_bridge_at(tab, 60.0)
    and not has_bridge_at(tab, -10.0)
    and not has_bridge_at(tab, 110.0)
  tab.click("Start over")
  tab.click("Skip this gap")
  wait(200ms)
  expect not has_bridge_at(tab, 60.0)
}

test "a night branch is lit in blue" {
  tab = open_game()
  tab.click(branch_tab("Moonrise"))
  wait(200ms)
  wood = color_on_branch(tab, 840.0, 0.0, 120.0)
  expect wood.b >= wood.r
}

test "the second bridge is drawn in the second gap" {
  tab = open_game()
  tab.set_reduced_motion(true)
  tab.click(branch_tab("Switchback"))
  for ants in [0, 13] { build(tab, ants) }
  wait(700ms)

  // The trail crosses from (520, 30) to (611, 30).
  expect 20.any_below(i => is_amber(color_on_branch(tab, 820.0, 545.0 + 2.0 * F64(i), 50.0)))
}

// Looks along the line from (0, 170) to (248, 42), where nothing but a dot is nearly white.
fn has_dots_toward_17_ants(tab: BrowserTab) -> Bool {
  20.any_below(i => {
    x = 170.0 + F64(i)
    color_on_branch(tab, 600.0, x, 170.0 - 128.0 * x / 248.0, paces_high: 790.0).b > 210
  })
}

test "a dotted line runs from the nest to the end of the bridge, and never gets ahead of it" {
  set_time_limit(120s)
  tab = open_game()
  tab.set_reduced_motion(true)
  tab.key_down("space")
  wait_for_bridge_ants(tab, 17)
  expect not has_dots_toward_17_ants(tab)

  // The last ants latch on, and no more join.
  interrupt_hold(tab)
  wait(700ms)
  expect has_dots_toward_17_ants(tab)
}

// Whether a crumb passes a spot on the first branch, which shows that ants are walking there.
fn sees_a_crumb(tab: BrowserTab, x: F64, y: F64, paces_high: F64 = 840.0) -> Bool {
  8.any_below(_ => {
    wait(100ms)
    16.any_below(i => {
      color = color_on_branch(tab, 600.0, x, y - 30.0 + 2.0 * F64(i), paces_high: paces_high)
      color.r > 215 and color.b > color.g + 15
    })
  })
}

// At x = 420 the detour is at y = -72, and the way to a bridge of 17 ants is at y = 67.
test "the column is painted on the detour until the bridge is finished" {
  set_time_limit(120s)
  tab = open_game()
  tab.set_reduced_motion(true)
  tab.key_down("space")
  wait_for_bridge_ants(tab, 17)
  interrupt_hold(tab)
  expect sees_a_crumb(tab, 420.0, -72.0, paces_high: 790.0)
  expect not sees_a_crumb(tab, 420.0, 67.0, paces_high: 790.0)

  tab.click("Finish it here")
  wait(1s)
  expect sees_a_crumb(tab, 420.0, 67.0) and not sees_a_crumb(tab, 420.0, -72.0)
}

// Whether a label's red letters are among the 40 pixels to the right of this point of the canvas.
fn has_red_letters(tab: BrowserTab, x: F64, y: F64) -> Bool {
  40.any_below(i => {
    color = tab.color_at(css("canvas"), x + F64(i), y)
    color.r > 200 and color.g < 160 and color.g > color.b > color.g - 30
  })
}

test "the picture's edge doesn't cut off the label of a bridge at the mouth" {
  set_time_limit(120s)
  tab = open_game()
  tab.key_down("space")
  wait_for_bridge_ants(tab, 53)
  height = tab.bounding_box(css("canvas")).height
  expect 4.any_below(i => has_red_letters(tab, 640.0, height - 7.0 * F64(i + 1)))
  expect not has_red_letters(tab, 640.0, height - 1.0)
}

test "the advice doesn't cover the label at a gap that opens upward" {
  set_time_limit(120s)
  tab = open_level("False Economy")
  tab.key_down("space")
  expect becomes_true(30s, () => bridge_ants(tab) >= 45)
  advice = tab.bounding_box(css(".coach"))
  covered = advice.y + advice.height - tab.bounding_box(css("canvas")).y
  expect not 6.any_below(i => has_red_letters(tab, 125.0, covered - 5.0 * F64(i)))
  expect 4.any_below(i => has_red_letters(tab, 125.0, covered + 5.0 * F64(i + 1)))
}

// Looks along the way from the bridge's right end to the fig, where only the glow is nearly white.
fn has_glow_past_the_bridge(tab: BrowserTab) -> Bool {
  10.any_below(i => color_on_branch(tab, 600.0, 400.0 + 5.0 * F64(i), 60.0 + 2.0 * F64(i)).b > 170)
}

test "an ant that's sent back glows as it walks away from the bridge" {
  set_time_limit(120s)
  tab = open_game()
  tab.set_reduced_motion(true)
  build(tab, 20)
  wait(1s)
  expect not has_glow_past_the_bridge(tab)
  tab.press("b")
  wait(600ms)
  expect has_glow_past_the_bridge(tab)
  wait(2s)
  expect not has_glow_past_the_bridge(tab)
}
