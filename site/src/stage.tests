import test_tabs { BrowserTab, TestColor, css, wait }
import ./player { branch_tab, build, open_game }

with test_tabs

// The color at a place on the branch, while the camera shows all of one that's `length` paces long.
fn color_on_branch(tab: BrowserTab, length: F64, x: F64, y: F64) -> TestColor {
  box = tab.bounding_box(css("canvas"))
  zoom = box.height / 840.0
  across = box.width / 2.0 + (x - length / 2.0) * zoom
  tab.color_at(css("canvas"), across, box.height / 2.0 + (y + 20.0) * zoom)
}

fn is_amber(color: TestColor) -> Bool { color.r > 215 and color.g > 130 and color.b < 120 }

// Looks for bridge ants in a band across the middle of the first branch's gap.
fn has_bridge_at(tab: BrowserTab, y: F64) -> Bool {
  20.any_below(i => is_amber(color_on_branch(tab, 600.0, 290.0 + 2.0 * F64(i), y + F64(i % 5))))
}

test "the picture has wood, a gap and a fig where the rules do" {
  tab = open_game()
  wait(200ms)
  (wood, gap) =
    (color_on_branch(tab, 600.0, 150.0, 150.0), color_on_branch(tab, 600.0, 310.0, 200.0))
  fig = color_on_branch(tab, 600.0, 636.0, 150.0)
  expect wood.r > wood.g > wood.b and gap.g > gap.r and fig.r > 2 * fig.g
}

test "a bridge is drawn where the trail crosses, and is gone after starting over" {
  tab = open_game()
  tab.set_reduced_motion(true)
  build(tab, 17)
  wait(700ms)

  // The trail crosses at y = 42, and the bridge hangs just below it.
  expect has_bridge_at(tab, 60.0)
    and not has_bridge_at(tab, -10.0)
    and not has_bridge_at(tab, 110.0)
  tab.click("Start over")
  tab.click("Skip this gap")
  wait(200ms)
  expect not has_bridge_at(tab, 60.0)
}

test "a night branch is lit in blue" {
  tab = open_game()
  tab.click(branch_tab("Moonrise"))
  wait(200ms)
  wood = color_on_branch(tab, 840.0, 0.0, 120.0)
  expect wood.b >= wood.r
}
