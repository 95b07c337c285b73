// Ways to play a game, for the tests of the rules and of the picture.
import ./column { Ant }
import ./game { Game }

// Holds until the bridge has at least this many ants. The longer the stride, the more likely it is
// that two arrive together.
pub fn hold_until(edit game: Game, ants: Int, stride: Size) {
  watch_hold(edit game, ants, stride, (_, _) => {})
}

// The same, but after each stride `watch` is given the game and the ants that have just joined.
pub fn watch_hold(edit game: Game, ants: Int, stride: Size, watch: fn(Game, [Ant])) {
  while game.recruits < ants {
    expect not game.walkers.is_empty()
    joined = game.march(stride, true)
    watch(game, joined)
  }
}

pub type Move = walk(u16) | hold(u16) | hold_for_everyone | release

// Makes the moves in a new game, and checks the trail and the column after each. Returns the ants
// that joined a bridge.
pub fn make_moves(edit game: Game, moves: [Move]) -> List<Ant> {
  var joined = List<Ant>()
  for move in moves {
    length = game.trail.length
    match move {
      :walk(stride) => joined.append(game.march(stride, false))
      :hold(stride) => joined.append(game.march(stride / 4, true))
      :hold_for_everyone => joined.append(game.march(game.trail.round_trip(), true))
      :release => game.release()
    }

    expect game.trail.length <= length
    expect game.walkers.all(ant => 0 <= ant.position < game.trail.round_trip())
    expect game.bridge_ants() == joined.size
  }

  joined
}
