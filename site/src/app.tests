import test_tabs { BrowserTab, css, role, wait }
import ./player { branch_tab, build, census, hold_button, open_game, play_through }

with test_tabs

// The nest is at (0, 170), the tip at (300, -220) and the fig at (600, 150), so that's 492 + 476.
test "the whole colony takes the detour until the button is held" {
  tab = open_game()
  wait(1s)
  expect census(tab) == ["90 walking", "0 in bridges", "968 paces of trail", "0 saved"]
}

// 17 ants make a bridge of 119 paces, from (248, 42) to (367, 42), so the trail is 279 + 119 + 257.
// In a day of 4,000 paces, 73 walkers then make 222.8 round trips, at 10 mg each.
test "a bridge shortens the trail, and the walkers that are left bring in the food" {
  set_time_limit(120s)
  tab = open_game()
  build(tab, 17)
  expect census(tab) == ["73 walking", "17 in bridges", "655 paces of trail", "313 saved"]
  wait(7s)
  expect tab.texts(css(".food")) == ["2,228 mg"]
}

test "a bridge that's too short keeps its ants and saves nothing" {
  tab = open_game()
  build(tab, 4)
  expect census(tab) == ["86 walking", "4 in bridges", "968 paces of trail", "0 saved"]
}

test "the button and the results fit a phone, either way up" {
  set_time_limit(120s)
  (width, height) = each((360, 660), (740, 360))
  tab = open_game()
  tab.resize(width, height)
  tab.click(branch_tab("Lightning Scar"))
  button = tab.bounding_box(hold_button)
  expect button.y + button.height <= F64(height) and not tab.overflows_horizontally(css("html"))
  play_through(tab, [0, 0, 0, 0])
  expect not tab.overflows_horizontally(css("html"))
}

test "clicking about at random breaks nothing" {
  set_time_limit(120s)
  tab = open_game()
  tab.set_frame_rate(2)
  tab.run_random_steps(40)
  expect tab.title() == "The Living Shortcut"
}

fn tab_shows_every_tip(tab: BrowserTab) -> Bool {
  var shown = Set<Text>()
  for _ in 0..=tab.count(css("button, a, input, [tabindex]")) {
    tab.press("tab")
    for tip in tab.texts(role(:tooltip)) { _ = shown.add(tip) }
  }

  shown.size == tab.count(css("[data-tip], [title]"))
}

test "Tab reaches every tooltip, while building and at the results" {
  set_time_limit(120s)
  tab = open_game()
  expect tab_shows_every_tip(tab)
  play_through(tab, [0])
  expect tab_shows_every_tip(tab)
}
