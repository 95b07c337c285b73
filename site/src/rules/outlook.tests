import ./branch { Branch }
import ./counting { lengths_by_ants }
import ./levels { Level }
import ./samples { drawn, perfect, played }

// A slow model, from the rules in README.md. It goes forward through every colony that can be
// reached, and tries every number of bridge ants, including those that waste some.
fn by_going_forward(so_far: Migration) -> Int {
  var scores = Map<Int, Int>()
  scores[so_far.colony()] = so_far.score()
  for day in so_far.days.size + 1..=5 {
    branch = Branch { ..Level.wild.branch(10 * so_far.number + day), colony: 1_000 }
    lengths = lengths_by_ants(branch, [])
    var next = Map<Int, Int>()
    for colony, score in scores {
      var length = lengths[0]
      for ants in 0..=colony {
        length = min(length, lengths.get(ants) else length)
        food = (colony - ants) * 400_000 * 10 / (2 * length)
        edit best = next.get_or_insert(colony - ants / 3 + food / 100, 0)
        best = max(best, score + food)
      }
    }

    scores = next
  }

  scores.values().max() else panic("no colony is left")
}

test "the best of migration 7 gives up food on the first day" {
  best = Outlook(7).best_finish(Migration(7))
  expect best.score() == 14_582
  expect best.days[..4] == played(7, perfect[..4]).days
}

test "the best finish matches the model, in any migration and after any days" (
  number: Number,
  sizes: [u8; 25],
  done: u8,
) {
  set_time_limit(240s)
  so_far = drawn(number, sizes, done % 6)
  finish = Outlook(number).best_finish(so_far)
  expect finish.is_over() and finish.continues(so_far)
  expect finish.score() == by_going_forward(so_far)
}

test "so does the best of the first and last migrations" {
  start = Migration(each(1, 99_999))
  expect Outlook(start.number).best_finish(start).score() == by_going_forward(start)
}
