import test_tabs
import ./player { advice, branch_tab, census, chosen_tab, itinerary, open_game, open_migration }

with test_tabs

test "the address names a migration while one is shown, and only then" {
  set_time_limit(120s)
  tab = open_game(address: "/?from=mail", is_small: true)
  expect tab.address() == "/?from=mail"
  tab.click(branch_tab("Migration"))
  number = itinerary(tab)[1].strip_prefix("Migration ") else panic("it has no number")
  expect tab.address() == "/?from=mail#migration={number}"
  tab.click(branch_tab("Switchback"))
  expect tab.address() == "/?from=mail" and tab.is_visible("Gap 1 of 2")
}

test "a link opens its migration, also in a page that's already open" {
  set_time_limit(120s)
  tab = open_migration(99999)
  expect itinerary(tab)[..2] == ["Day 1 of 5", "Migration 99999"]
  tab.visit("/#migration=003")
  expect itinerary(tab)[..2] == ["Day 1 of 5", "Migration 3"] and tab.address() == "/#migration=3"
  tab.back()
  expect itinerary(tab)[1] == "Migration 99999" and tab.address() == "/#migration=99999"
}

test "going back to an address with no migration leaves it" {
  set_time_limit(120s)
  tab = open_game(is_small: true)
  tab.visit("/#migration=3")
  expect census(tab)[0] == "240 walking"
  tab.back()
  expect tab.is_visible("Gap 1 of 1") and tab.address() == "/"
}

test "a bad number opens First Crack, and says why" {
  set_time_limit(120s)
  link = "/#migration={each("0", "100000", "abc")}"
  tab = open_game(address: each(link, "/#migration=7"), is_small: true)
  if tab.address() != "/" { tab.visit(link) }
  expect advice(tab) == "There's no migration with that number."
  expect census(tab)[0] == "90 walking" and tab.address() == "/"
  tab.click(branch_tab("Switchback"))
  expect advice(tab) == "Letting go finishes one bridge, and moves you on to the next gap."
}

test "an address that ends in something else shows First Crack, and is left as it is" {
  set_time_limit(120s)
  tab = open_game(address: "/#hello", is_small: true)
  at_first = tab.screen()
  expect chosen_tab(tab) == "First Crack" and tab.address() == "/#hello"
  expect advice(tab).starts_with("Hold to turn marching ants into a bridge.")
  tab.visit("/#migration=7")
  expect itinerary(tab)[1] == "Migration 7"
  tab.visit("/#hello")
  expect tab.screen() == at_first and tab.address() == "/#hello"
}
