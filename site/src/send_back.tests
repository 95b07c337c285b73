import test_tabs { BrowserTab, css, role, wait }
import ./player {
  advice, branch_tab, bridge_ants, build, census, hold_button, interrupt_hold, itinerary, open_game,
  open_level, open_migration, skip_day, wait_for_dusk,
}

with test_tabs

const button = "Send one back"

fn figures(tab: BrowserTab) -> List<Text> { census(tab)[..3] + tab.texts(css(".gauge p")) }

// Checks that the button isn't there, and that B changes nothing.
fn expect_no_offer(tab: BrowserTab) {
  before = tab.screen()
  expect not tab.is_visible(button)
  tab.press("b")
  expect tab.screen() == before
}

test "each bridge gives back one ant, and the game goes on as if it had been let go sooner" {
  set_time_limit(120s)
  tab = open_level("Switchback")
  build(tab, 16)
  expect figures(tab)
    == ["134 walking", "16 in bridges", "1,056 paces of trail", "Forecast 2,538 mg"]
  tab.press("b")
  expect figures(tab)
    == ["135 walking", "15 in bridges", "1,069 paces of trail", "Forecast 2,525 mg"]
  expect tab.is_visible("Gap 2 of 2") and advice(tab) == "The column takes your bridge of 15 ants."
  expect_no_offer(tab)

  build(tab, 14)
  tab.click(button)
  expect_no_offer(tab)
  wait_for_dusk(tab)
  expect tab.texts(css(".food")) == ["2,729 mg"] and advice(tab).starts_with("You won 100% ")
  expect tab.texts(css(".results h3")) == ["Gap 1: 15 ants", "Gap 2: 13 ants"]
}

test "it's offered from a finished bridge until an ant joins the next, but not during a hold" {
  set_time_limit(120s)
  tab = open_level("Switchback")
  expect_no_offer(tab)
  tab.press("s")
  expect_no_offer(tab)
  tab.press("r")
  build(tab, 16)
  tab.press("space")
  expect tab.is_visible(button)

  tab.key_down("space")
  expect_no_offer(tab)
  expect bridge_ants(tab) == 16
  wait(1s)
  interrupt_hold(tab)
  tab.key_up("space")
  expect tab.is_visible("Finish it here")
  expect_no_offer(tab)

  tab.click("Finish it here")
  expect tab.is_visible(button)
}

test "skipping a gap, starting over or changing tab ends the offer" {
  set_time_limit(120s)
  tab = open_level("False Economy")
  build(tab, 5)
  expect tab.is_visible(button)
  match each("s", "r", "tab") {
    "tab" => tab.click(branch_tab("Switchback"))
    key => tab.press(key)
  }

  expect_no_offer(tab)
}

test "after the last gap, it starts the foraging afresh" {
  set_time_limit(120s)
  tab = open_game(is_small: true)
  build(tab, 20)
  wait(2s)
  expect tab.texts(css(".food")) != ["0 mg"]
  tab.press("b")
  expect tab.texts(css(".food")) == ["0 mg"]
  expect figures(tab) == ["71 walking", "19 in bridges", "635 paces of trail", "Forecast 2,236 mg"]
  wait_for_dusk(tab)
  expect tab.texts(css(".food, .results h3")) == ["2,236 mg", "Gap 1: 19 ants"]
}

test "dusk ends the offer" {
  set_time_limit(120s)
  tab = open_game(is_small: true)
  build(tab, 20)
  wait_for_dusk(tab)
  expect_no_offer(tab)
  expect tab.texts(css(".food, .results h3")) == ["2,235 mg", "Gap 1: 20 ants"]
}

test "at night, the promised walkers and trail follow" {
  set_time_limit(120s)
  tab = open_level("Moonrise")
  build(tab, 14)
  expect tab.texts(css(".offer")) == ["Let go now for 126 walkers on a trail of 1,171 paces."]
  tab.press("b")
  expect tab.texts(css(".offer")) == ["Let go now for 127 walkers on a trail of 1,185 paces."]
}

test "a bridge of one ant becomes a skipped gap" {
  set_time_limit(120s)
  tab = open_level("Switchback")
  build(tab, 1)
  tab.press("b")
  expect census(tab)[..3] == ["150 walking", "0 in bridges", "1,389 paces of trail"]
  expect tab.is_visible("Gap 2 of 2")
    and advice(tab) == "No ants joined, so that gap has no bridge."
  expect_no_offer(tab)
}

test "in a migration, it saves the day's cost" {
  set_time_limit(120s)
  (sends_back, report) =
    each((true, "2,407 mg | 0 mg | 3 | 24 | 261"), (false, "2,420 mg | 47 mg | 4 | 24 | 260"))
  tab = open_migration(7)
  for ants in [4, 8] { build(tab, ants) }
  expect census(tab)[0] == "228 walking" and itinerary(tab)[3] == "4 would stay behind"
  expect figures(tab)[3] == "Today's forecast 2,499 mg"
  if sends_back {
    tab.press("b")
    expect census(tab)[0] == "229 walking" and itinerary(tab)[3] == "3 would stay behind"
    expect figures(tab)[3] == "Today's forecast 2,484 mg"
  }

  skip_day(tab)
  wait_for_dusk(tab)
  expect tab.texts(css(".dusk dd")).join(" | ") == report
}

test "on a phone it's within reach, and the hold button stays put as it comes and goes" {
  set_time_limit(120s)
  (width, height) = each((320, 570), (360, 660), (740, 360))
  tab = open_game(address: each("/#migration=7", "/"), is_small: true)
  tab.resize(width, height)
  if itinerary(tab).is_empty() { tab.click(branch_tab("Moonrise")) }

  // Space scrolls the hold button into view, if the page is taller than the phone.
  tab.press("space")
  wait(300ms)
  at_first = tab.bounding_box(hold_button)
  build(tab, 2)

  // The hold button takes a moment to spring back.
  wait(300ms)
  expect tab.bounding_box(hold_button) == at_first
  (box, picture) = (tab.bounding_box(button), tab.bounding_box(css("canvas")))
  expect box.height >= 40.0 and box.x > 0.0 and box.x + box.width < picture.width
  expect picture.y < box.y and box.y + box.height < picture.y + picture.height

  tab.tap(role(:button, button))
  expect bridge_ants(tab) == 1 and not tab.is_visible(button)
  expect tab.bounding_box(hold_button) == at_first
}
