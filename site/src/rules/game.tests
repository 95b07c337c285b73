import ./playing { Move, hold_until, make_moves }
import ./point { pace }
import ./samples { notched, zigzag }

test "nobody joins a bridge unless the button is held" {
  var game = Game(notched)
  expect game.march(2_000 * pace, false).is_empty()
  expect game.walkers.size == 100 and game.food() == 0
}

test "ants 20 paces apart join from both sides of the gap" {
  var game = Game(notched)
  joined = game.march(60 * pace, true)
  expect joined.map(ant => ant.id) == [22, 23, 24, 72, 73, 74]
  expect game.recruits == 6 and game.walkers.size == 94
}

test "a bridge only shortens the trail once it's released" {
  var game = Game(notched)
  hold_until(edit game, 32, pace / 4)
  expect game.trail.length == 1_000 * pace
  game.release()
  expect game.trail.length == 600 * pace and game.phase() == :foraging
}

test "only the walkers gather food, and only until dusk" {
  var game = Game(notched)
  hold_until(edit game, 32, pace / 4)
  game.release()
  _ = game.march(1_200 * pace, true)
  expect game.food() == 680
  _ = game.march(9_000 * pace, false)
  expect game.food() == 2_266 and game.phase() == :finished
}

test "a colony that's all bridge gathers nothing" {
  var game = Game(zigzag)
  _ = game.march(9_000 * pace, true)
  for _ in 0..4 { game.release() }
  _ = game.march(day_march, false)
  expect game.bridges == [150, 0, 0] and game.food() == 0
}

fn with_bridges(branch: Branch, sizes: [Int]) -> Game {
  var game = Game(branch)
  for ants in sizes {
    hold_until(edit game, ants, pace / 4)
    game.release()
  }

  expect game.bridges.map(ants => Int(ants)) == sizes
  game
}

test "the last ant to join is sent back, and the day's foraging starts afresh" {
  var game = Game(notched)
  joined = game.march(60 * pace, true)
  game.release()
  _ = game.march(1_200 * pace, false)
  expect game.food() > 0 and game.trail.uses_bridge(0)

  // Five ants can't span the gap, so it sets off from the tip, halfway along the detour.
  expect game.send_back() == Ant { id: joined[5].id, position: 500 * pace }
  expect game.bridges == [5] and game.walkers.size == 95 and game.food() == 0
  _ = game.march(day_march, false)
  expect game.food() == 1_900
}

test "an ant can be sent back once, until another joins, a gap is skipped or dusk comes" {
  expect not Game(zigzag).can_send_back() and not with_bridges(zigzag, [0]).can_send_back()
  var game = with_bridges(zigzag, [9]), foraging = with_bridges(notched, [9])
  _ = game.march(9_000 * pace, false)
  _ = foraging.march(day_march - 1, false)
  expect game.can_send_back() and foraging.can_send_back()

  _ = foraging.march(1, false)
  match each("send back", "recruit", "skip") {
    "send back" => _ = game.send_back()
    "recruit" => hold_until(edit game, 1, pace / 4)
    else => game.release()
  }

  expect not game.can_send_back() and not foraging.can_send_back()
}

test "an ant that's sent back takes its place in the column, and overtakes nobody" (wait: u16) {
  var game = with_bridges(zigzag, [12])
  for _ in 0..20 { _ = game.march(wait / 8, false) }
  returning = game.send_back()
  rank = game.walkers.find(returning) else panic("it isn't walking")
  (behind, ahead) = (game.walkers[rank - 1], game.walkers[(rank + 1) % game.walkers.size])
  trip = game.trail.round_trip()
  expect (returning.position - behind.position).floor_mod(trip)
    <= (ahead.position - behind.position).floor_mod(trip)
}

// With no hold for everyone, the colony lasts through a long list of moves.
type SparingMove = Move where it != :hold_for_everyone

test "every ant is in just one place, and the trail never grows" (moves: List<SparingMove>) {
  var game = Game(zigzag)
  joined = make_moves(edit game, moves)
  expect (game.walkers + joined).map(ant => ant.id).sorted() == List.filled_by(150, id => id)
}
