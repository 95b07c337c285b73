// Why working back through each day's shortcuts is as good as trying every migration.
part of outlook

// The food of this day and of those after it.
spec fn worth(choice: Shortcut, colony: Int, later: [Int]) -> Int {
  worth_of(choice.ants, days_food(colony - choice.ants, choice.length), colony, later)
}

spec fn worth_of(ants: Int, food: Int, colony: Int, later: [Int]) -> Int {
  food + (later.get(colony - ants / 3 + food / 100) else 0)
}

spec fn are_usable(choices: [Shortcut]) -> Bool {
  (any choice in choices { choice.ants == 0 })
    and every choice in choices { choice.length >= shortest_march }
}

spec fn are_choices(choices: [Shortcut], number: Number, done: Int) -> Bool {
  require 0 <= done < days_of_march

  branch = branch_on(number, done + 1, largest_colony(done))
  are_usable(choices)
    and are_unbeaten(choices, branch)
    and every choice in choices { choice.is_true_of(branch) }
}

// The table has an entry for whatever this colony grows to in a day.
spec fn has_room(later: [Int], colony: Int) -> Bool {
  0 <= colony and colony + colony / 5 < later.size
}

// It has an entry for every colony that there can be after this many days, and they never fall.
spec fn is_table(most: [Int], done: Int) -> Bool {
  most.size == largest_colony(done) + 1 and never_falls(most)
}

spec fn never_falls(most: [Int]) -> Bool {
  every larger in 0..most.size {
    every smaller in 0..larger { most[smaller] <= most[larger] }
  }
}

spec fn is_most(total: Int, choices: [Shortcut], colony: Int, later: [Int]) -> Bool {
  (any choice in choices {
    choice.ants <= colony and worth(choice, colony, later) == total
  })
    and every choice in choices {
      choice.ants > colony or worth(choice, colony, later) <= total
    }
}

spec fn follows_from(most: [Int], choices: [Shortcut], later: [Int]) -> Bool {
  every colony in 0..most.size { is_most(most[colony], choices, colony, later) }
}

spec fn is_worked_back(choices: [List<Shortcut>], most: [List<Int>]) -> Bool {
  choices.size == days_of_march
    and 1 <= most.size <= days_of_march + 1
    and (every total in most[0] { total == 0 })
    and (every left in 0..most.size { is_table(most[left], days_of_march - left) })
    and every left in 1..most.size {
      follows_from(most[left], choices[days_of_march - left], most[left - 1])
    }
}

// The best score that's still possible, according to the tables.
spec fn Outlook.within_reach(self, migration: Migration) -> Int {
  migration.score() + (@most[days_of_march - migration.days.size].get(migration.colony()) else 0)
}

proof fn shortcuts_are_usable(choices: [Shortcut], branch: Branch) {
  require branch.food.x - branch.nest.x >= shortest_march and are_unbeaten(choices, branch)
  require every choice in choices { choice.is_true_of(branch) }
  claim are_usable(choices)

  nothing = branch.gaps.map(_ => Size(0))
  prove is_plan(branch, [], nothing)
  prove every choice in choices { choice.length >= shortest_march } by {
    trail_is_long(branch, choice.bridges)
  }
}

// A larger colony, fewer bridge ants and a shorter trail are each at least as good.
proof fn better_day_is_worth_more(
  later: [Int],
  colony: Int,
  ants: Int,
  length: Int,
  larger: Int,
  fewer: Int,
  shorter: Int,
) {
  require never_falls(later) and has_room(later, larger)
  require 0 <= fewer <= ants <= colony <= larger and shortest_march <= shorter <= length
  claim worth_of(ants, days_food(colony - ants, length), colony, later)
    <= worth_of(fewer, days_food(larger - fewer, shorter), larger, later)

  prove days_food(colony - ants, length) <= days_food(larger - fewer, shorter)
}

proof fn more_ants_never_hurt(most: [Int], choices: [Shortcut], later: [Int]) {
  require are_usable(choices) and follows_from(most, choices, later)
  require never_falls(later) and has_room(later, most.size - 1)
  claim never_falls(most)

  prove every larger in 0..most.size {
    every smaller in 0..larger { most[smaller] <= most[larger] }
  } by {
    // The larger colony can build whatever the smaller one does, and has more walkers left.
    prove every choice in choices {
      if choice.ants <= smaller {
        worth(choice, smaller, later) <= worth(choice, larger, later)
      }
    }
  }
}

// A shortcut's bridges can be built on a branch with any colony that's large enough.
proof fn trail_ignores_colony(branch: Branch, other: Branch, plan: [Size]) {
  require other == Branch { ..branch, colony: other.colony }
  claim shortest_trail(other, plan).length == shortest_trail(branch, plan).length
}

spec fn is_next_day(dawn: Migration, dusk: Migration) -> Bool {
  dusk.continues(dawn) and dusk.days.size == dawn.days.size + 1
}

// What a day adds to the score and does to the colony, in the tables' terms.
proof fn day_is_worth(outlook: Outlook, dawn: Migration, dusk: Migration) {
  require is_next_day(dawn, dusk) and dawn.number == outlook.number

  spec done = dawn.days.size
  spec bridges = dusk.days[done].bridges
  spec branch = branch_on(outlook.number, done + 1, largest_colony(done))
  spec length = shortest_trail(branch, bridges).length
  spec food = days_food(dawn.colony() - bridges.sum(), length)
  claim is_plan(branch, [], bridges) and bridges.sum() <= dawn.colony() and length >= shortest_march
  claim outlook.within_reach(dusk)
    == dawn.score()
      + worth_of(bridges.sum(), food, dawn.colony(), outlook.most[days_of_march - 1 - done])

  prove dusk.days[done].colony == dawn.colony()
  prove dusk.score() == dawn.score() + dusk.days[done].food
  trail_ignores_colony(branch, branch_on(outlook.number, done + 1, dawn.colony()), bridges)
  trail_is_long(branch, bridges)
}

// Building the best choice's bridges puts nothing out of reach.
proof fn choice_is_kept_to(outlook: Outlook, dawn: Migration, dusk: Migration, choice: Shortcut) {
  require is_next_day(dawn, dusk) and dawn.number == outlook.number

  spec done = dawn.days.size
  spec later = outlook.most[days_of_march - 1 - done]

  require outlook.choices[done].has(choice) and dusk.days[done].bridges == choice.bridges
  require is_most(worth(choice, dawn.colony(), later), outlook.choices[done], dawn.colony(), later)

  claim outlook.within_reach(dusk) >= outlook.within_reach(dawn)

  day_is_worth(outlook, dawn, dusk)
  branch = branch_on(outlook.number, done + 1, largest_colony(done))
  length = shortest_trail(branch, choice.bridges).length
  better_day_is_worth_more(
    later,
    dawn.colony(),
    choice.ants,
    choice.length,
    dawn.colony(),
    choice.ants,
    length,
  )
}

// No day brings more within reach.
proof fn no_day_does_better(outlook: Outlook, dawn: Migration, dusk: Migration) {
  require is_next_day(dawn, dusk) and dawn.number == outlook.number
  claim outlook.within_reach(dusk) <= outlook.within_reach(dawn)

  day_is_worth(outlook, dawn, dusk)
  (done, colony) = (dawn.days.size, dawn.colony())
  later = outlook.most[days_of_march - 1 - done]
  bridges = dusk.days[done].bridges
  length = shortest_trail(branch_on(outlook.number, done + 1, largest_colony(done)), bridges).length
  total = outlook.most[days_of_march - done][colony]
  matched_day_is_no_better(outlook.choices[done], later, total, colony, bridges.sum(), length)
}

proof fn matched_day_is_no_better(
  choices: [Shortcut],
  later: [Int],
  total: Int,
  colony: Int,
  ants: Int,
  length: Int,
) {
  require are_usable(choices) and has_match(choices, ants, length) and ants <= colony
  require never_falls(later) and has_room(later, colony) and is_most(total, choices, colony, later)
  claim worth_of(ants, days_food(colony - ants, length), colony, later) <= total

  if choices.first_where(choice => choice.ants <= ants and choice.length <= length)
      is some(choice) {
    better_day_is_worth_more(later, colony, ants, length, colony, choice.ants, choice.length)
  }
}

proof fn nothing_scores_more(outlook: Outlook, so_far: Migration, other: Migration) {
  require other.continues(so_far) and so_far.number == outlook.number
  claim outlook.within_reach(other) <= outlook.within_reach(so_far)
  decreases other.days.size

  if other.days.size > so_far.days.size {
    dawn = other.first_days(other.days.size - 1)
    nothing_scores_more(outlook, so_far, dawn)
    no_day_does_better(outlook, dawn, other)
  }
}
