import ./samples { drawn, greedy, idle, perfect, played }

test "any migration comes back from its saved text" (number: Number, sizes: [u8; 25], done: u8) {
  migration = drawn(number, sizes, done % 6)
  expect json.decode<MigrationLog>(json.encode(log_of(migration))).replay() == migration
}

test "a log that no migration could have left is refused" {
  days: List<List<Size>> = each(
    [[]],
    [[0, 0, 0]],
    [[0, 0, 0, 0, 0]],
    [[120, 121, 0, 0]],
    [[240, 0, 0, 0], [161, 0, 0]],
    [[1 << 56, 1 << 56, 1 << 56, 1 << 56]],
    idle + [[0, 0, 0]],
  )
  expect MigrationLog { number: 7, days }.replay() is none
}

test "the saved migration stands only if it has days of the same one that a window lacks" {
  (own, ahead, other_way) = (played(7, idle[..2]), played(7, idle[..3]), played(7, greedy[..1]))
  expect later_of(own, ahead) == ahead and later_of(own, other_way) == other_way
  expect later_of(ahead, own) == ahead and later_of(own, Migration(7)) == own
  expect later_of(Migration(3), own) == Migration(3) and later_of(own, none) == own
}

test "a corrected day replaces the saved one, unless another window has gone on or differs" {
  counted = played(7, [perfect[0], [10, 12, 14]])
  corrected = counted.with_last_day(perfect[1]) else panic("it's a plan")
  expect corrected == played(7, perfect[..2])
  for saved in [counted, corrected, played(7, perfect[..1]), Migration(3)] {
    expect after_correction(counted, corrected, saved) == corrected
  }

  expect after_correction(counted, corrected, none) == corrected
  for saved in [played(7, [perfect[0], [10, 12, 14], idle[2]]), played(7, [perfect[0], idle[1]])] {
    expect after_correction(counted, corrected, saved) == saved
  }
}

test "replacing a migration that's under way takes a yes to exactly what's saved" {
  (days, other) = (each(0..=5), played(3, [[0, 0, 0, 0]]))
  saved = played(7, idle[..days])
  (entry, own) = each(
    (Entry.day(other), other),
    (Entry.correction(Correction { counted: other, corrected: other }), other),
    (Entry.first_dawn(3), Migration(3)),
    (Entry.first_dawn(7), Migration(7)),
  )
  for agreed in [none, some(other), some(played(7, greedy[..max(days, 1)])), some(saved)] {
    var log = some(log_of(saved))
    outcome = enter(edit log, entry, agreed)
    if days is 0 | 5 or agreed == saved {
      expect outcome == :saved(own) and log?.replay() == own
    } else {
      expect outcome == :withheld(saved) and log?.replay() == saved
    }
  }
}
