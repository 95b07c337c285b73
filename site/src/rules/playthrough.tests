// Whole games on the branches that players meet, from the first move to the review.
import ./game { Game }
import ./harvest { day_march }
import ./levels { Level }
import ./playing { Move, hold_until, make_moves }
import ./point { pace }
import ./review { Review, review_of }

type Moves = List<Move> where it.size <= 24

// Makes the moves, skips any gaps that are left, and lets the day pass.
fn play_out(edit game: Game, moves: [Move]) -> Review {
  skips = game.branch.gaps.map(_ => Move.release)
  joined = make_moves(edit game, copy moves + skips)
  _ = game.march(day_march, false)
  expect game.phase() == :finished
  everyone = List.filled_by(game.branch.colony, id => id)
  expect (game.walkers + joined).map(ant => ant.id).sorted() == everyone

  review = review_of(game.branch, game.bridges)
  expect review.score.food == game.food() and review.score.food <= review.score.best
  expect review.gaps.map(gap => gap.built) == game.bridges.map(ants => Int(ants))
  expect review.gaps.all(gap => gap.food_lost >= 0)
  expect review.gaps.sum(gap => gap.food_lost) == review.score.best - review.score.food
  review
}

// Left to itself, nearly every drawn game would run out of ants at its first gap or two.
fn tempered(moves: [Move], is_sparing: Bool) -> List<Move> {
  moves.filter(move => not (is_sparing and move == :hold_for_everyone))
}

test "any moves on each level lead to a review of that game" (moves: Moves, is_sparing: Bool) {
  set_time_limit(120s)
  for level in Level.all {
    var game = Game(level.branch(0))
    _ = play_out(edit game, tempered(moves, is_sparing))
  }
}

test "so do any moves on any wild branch" (seed: u32, moves: Moves, is_sparing: Bool) {
  set_time_limit(120s)
  var game = Game(Level.wild.branch(seed))
  _ = play_out(edit game, tempered(moves, is_sparing))
}

test "a hold that uses up the colony, at any gap, ends with no food and no stars" {
  set_time_limit(120s)
  var game = Game(Level.all[each(0..Level.all.size)].branch(7)), moves = List<Move>()
  place = each(0..game.branch.gaps.size)
  for _ in 0..place { moves += [:hold(50_000), :release, :walk(3_000)] }
  review = play_out(edit game, moves + [:hold_for_everyone, :hold(900), :release, :hold(900)])
  expect game.walkers.is_empty() and review.score.food == 0 and review.score.stars() == 0

  // With nobody left to recruit, the later gaps aren't blamed.
  expect review.gaps[place].food_lost > 0
  expect review.gaps[place + 1..].all(gap => gap.forecasts == [0] and gap.food_lost == 0)
}

// The paces of a hold, whether an ant is then sent back, and the march before that.
type Turn = (u8, Bool, u16)

test "sending one back gives the trail and the tally of a bridge that was one ant smaller" (
  level: Level,
  seed: u32,
  turns: [Turn; 5],
) {
  set_time_limit(120s)
  var game = Game(level.branch(seed)), sizes = List<Size>()
  for (held, sends_back, stride) in turns[..game.branch.gaps.size] {
    _ = game.march(Int(held) * pace, true)
    game.release()
    built = game.bridges[sizes.size]
    _ = game.march(stride, false)
    expect game.can_send_back() == (built > 0)
    if sends_back and built > 0 { _ = game.send_back() }
    sizes.push(if sends_back and built > 0 { built - 1 } else { built })
    expect game.walkers.all(ant => 0 <= ant.id < game.branch.colony)
  }

  expect game.bridges == sizes
  _ = game.march(day_march, false)
  sooner = Game.at_dusk(game.branch, sizes)
  expect game.trail == sooner.trail and game.food() == sooner.food()
}

test "a colony that was all bridge gets one walker back" {
  var game = Game(Level.first_crack.branch(0))
  _ = make_moves(edit game, [:hold_for_everyone, :release])
  returning = game.send_back()
  expect game.walkers == [returning] and game.bridges == [89]
  _ = game.march(day_march, false)
  expect game.food() == review_of(game.branch, [89]).score.food > 0
}

test "nobody walks backward to close the hole that a long hold leaves" {
  var game = Game(Level.long_night.branch(0))
  hold_until(edit game, 120, pace)
  game.release()
  before = copy game.walkers
  _ = game.march(pace, false)
  for i, ant in game.walkers {
    expect 0 < (ant.position - before[i].position).floor_mod(game.trail.round_trip()) < 2 * pace
  }
}
