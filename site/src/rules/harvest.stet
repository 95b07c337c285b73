// How much food a colony gathers.
import ./point { pace }

// How far each walker goes between dawn and dusk.
pub const day_march = 4_000 * pace

// What a walker brings home from each round trip, in milligrams.
pub const crumb_weight = 10

// The milligrams gathered once each walker has marched this far. Part of a trip counts in
// proportion.
pub fn food_gathered(walkers: Int, trail_length: Int, marched: Int = day_march) -> Int {
  require trail_length > 0

  walkers * marched * crumb_weight / (2 * trail_length)
}

// The same for a whole day, in a form that can't overflow.
pub spec fn days_food(walkers: Int, trail_length: Int) -> Int {
  require trail_length > 0

  walkers * day_march * crumb_weight / (2 * trail_length)
}

// Losing a walker never brings in more food in a day, and nor does a longer trail.
pub proof fn only_a_shorter_trail_pays(walkers: Size, fewer: Size, length: Size, longer: Size) {
  require fewer <= walkers and 0 < length <= longer
  claim food_gathered(fewer, longer) <= food_gathered(walkers, length)
  claim food_gathered(0, length) == 0
}

// A hundred ants each make two round trips of 2,000 paces.
expect food_gathered(100, 1_000 * pace) == 2_000
