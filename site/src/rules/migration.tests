import ./samples { greedy, idle, perfect, played, reckless }

fn dawns(migration: Migration) -> List<Int> { migration.days.map(day => Int(day.colony)) }

fn food(migration: Migration) -> List<Int> { migration.days.map(day => Int(day.food)) }

test "a colony that builds nothing only grows" {
  migration = played(7, idle)
  expect dawns(migration) == [240, 262, 290, 310, 337]
  expect food(migration) == [2_203, 2_869, 2_074, 2_766, 2_496]
  expect migration.score() == 12_408 and migration.is_over()
}

test "bridges bring in more food, and leave a smaller colony" {
  migration = played(7, perfect)
  expect dawns(migration) == [240, 261, 284, 298, 320]
  expect food(migration) == [2_407, 3_405, 2_454, 3_424, 2_892]
  expect migration.score() == 14_582
  expect played(7, perfect[..4] + [[9, 9, 7, 7, 11]]).score() == 14_582
}

test "a third of the bridge ants stay behind, and each whole 100 mg hatches one" {
  day = played(7, greedy).days[0]
  expect (day.food, day.left_behind(), day.hatched(), day.next_colony()) == (2_590, 11, 25, 254)
}

test "the third is of all the bridges together, even those that don't span" {
  day = played(7, [[2, 2, 0, 0]]).days[0]
  expect (day.food, day.left_behind(), day.hatched(), day.next_colony()) == (2_166, 1, 21, 260)
}

test "a colony that's all bridge gathers nothing, and dwindles" {
  migration = played(7, reckless)
  expect dawns(migration) == [240, 160, 107, 72, 48] and migration.score() == 0
}

test "each number has its own branches" {
  migration = played(3, [[0, 0, 0, 0]])
  expect migration.score() == 2_027 and migration.colony() == 260
}

expect [1, 2, 3, 4, 5].filter(day => light_on(day) == :night) == [3, 5]
