import ../rules/gap { Gap }
import ../rules/levels { Level }
import ../rules/playing { hold_until, watch_hold }
import ../rules/samples { notched }
import ./bridges { bridge_poses }
import ./footing {
  corner_cut, has_footing, has_footing_in_retreat, in_gap, is_a_crossing, leg_reach,
}
import ./pose { Look }

// How far the column marches in a frame, and how long the frame lasts.
data Tempo { paces: Int, seconds: F64 }

const sixty_a_second = Tempo { paces: 1, seconds: 1.0 / 60.0 }
const twenty_a_second = Tempo { paces: 3, seconds: 0.05 }

// Where the walkers were drawn before a frame, and are after it.
data Frame { before: List<Pose>, after: List<Pose> }

// Marches for some frames, checks that every walker has its footing after each, and then calls
// `look`. `sent_back` is an ant that has just left the last bridge, which is still shrinking.
fn film(
  edit game: Game,
  edit motion: Motion,
  frames: Int,
  tempo: Tempo,
  sent_back: Ant?,
  look: fn(Game, Motion, Frame),
) {
  var before = walker_poses(game, motion)
  for _ in 0..frames {
    _ = game.march(tempo.paces * pace, false)
    motion.now += tempo.seconds
    after = walker_poses(game, motion)
    expect after.size == game.walkers.size
    for i, pose in after {
      match sent_back {
        none => expect has_footing(game, pose.at)
        some(ant) => expect game.walkers[i].id == ant.id or has_footing_in_retreat(game, pose.at)
      }
    }

    look(game, motion, Frame { before, after })
    before = after
  }
}

fn expect_footing(edit game: Game, edit motion: Motion, frames: Int, tempo: Tempo) {
  film(edit game, edit motion, frames, tempo, none, (_, _, _) => {})
}

// The walkers that went from one side of a gap to the other, as where each was and where it is.
fn Frame.crossers(self, gap: Gap) -> List<(Spot, Spot)> {
  steps = List.filled_by(@after.size, i => (@before[i].at, @after[i].at))
  steps.filter(((from, to)) => in_gap(gap, from).is_on_left() != in_gap(gap, to).is_on_left())
}

// Checks that walkers only pass a gap by its tip or by a finished bridge.
fn expect_fair_crossings(edit game: Game, edit motion: Motion, frames: Int) {
  tempo = Tempo { paces: 3, seconds: 0.15 }
  film(edit game, edit motion, frames, tempo, none, (shown, moving, frame) => {
    // An ant that's running to a new trail can be far from where it crossed by the next look.
    may_be_running = not moving.recent_reroutes().is_empty()
    for place, gap in shown.branch.gaps {
      for (from, to) in frame.crossers(gap) {
        expect is_a_crossing(shown, place, to)
          or (may_be_running and is_a_crossing(shown, place, from))
      }
    }
  })
}

// The furthest that any walker is drawn from where it was.
fn longest_step(before: [Pose], after: [Pose]) -> F64 {
  expect before.size == after.size
  var longest = 0.0
  for i, pose in after { longest = max(longest, (pose.at - before[i].at).length()) }
  longest
}

fn release_in_place(edit game: Game, edit motion: Motion) {
  before = walker_poses(game, motion)
  motion.note_release(game)
  game.release()
  expect longest_step(before, walker_poses(game, motion)) < 0.1
}

// The longest slide, off the middle of a bridge and across the whole branch, is under 900 paces, or
// 75 in its fastest twentieth of a second. Slides that overlap add up.
fn longest_fair_step(slides: Int) -> F64 { 5.0 + 75.0 * F64(max(slides, 1)) }

fn slides_under_way(motion: Motion) -> Int {
  motion.recent_reroutes().count(reroute => reroute.before.recruits > 0)
}

fn expect_no_jumps(edit game: Game, edit motion: Motion, frames: Int) {
  var slides = slides_under_way(motion)
  film(edit game, edit motion, frames, twenty_a_second, none, (_, moving, frame) => {
    expect longest_step(frame.before, frame.after) < longest_fair_step(slides)
    slides = slides_under_way(moving)
  })
}

test "every walker is drawn beside the detour, and the laden ones face home" {
  poses = walker_poses(Game(notched), Motion {})
  expect poses.size == 100 and poses.count(pose => pose.look == Look.laden) == 50
  for pose in poses {
    // The detour drops four paces for every three from its tip at (300, -200).
    off_trail = (3.0 * (pose.at.y + 200.0) - 4.0 * (pose.at.x - 300.0).abs()) / 5.0
    expect off_trail.abs() <= 23.0
    expect (pose.angle.cos() < 0.0) == (pose.look == Look.laden)
  }
}

test "after a release, the column slides from the old trail to the new one" {
  var game = Game(notched), motion = Motion {}
  hold_until(edit game, 32, pace / 4)
  release_in_place(edit game, edit motion)

  // With 32 ants in the bridge, the trail is level.
  motion.now += 1.0
  expect walker_poses(game, motion).all(pose => (pose.at.y - 200.0).abs() <= 23.0)
}

test "a walker is only drawn across a gap on a finished bridge that spans it" (
  level: Level,
  seed: u32,
  sizes: [u8; 5],
) {
  set_time_limit(120s)
  var game = Game(level.branch(seed)), motion = Motion {}
  for size in sizes[..game.branch.gaps.size] {
    hold_until(edit game, size % 48, pace)
    expect_fair_crossings(edit game, edit motion, 12)
    release_in_place(edit game, edit motion)
    expect_fair_crossings(edit game, edit motion, 12)
  }
}

// How far from a gap's tip each walker is drawn, as it passes from one side to the other.
fn crossings(edit game: Game, gap: Gap) -> List<F64> {
  var found = List<F64>(), motion = Motion {}
  for _ in 0..game.trail.length / (5 * pace) {
    film(edit game, edit motion, 1, Tempo { paces: 5, seconds: 0.0 }, none, (_, _, frame) => {
      for (_, to) in frame.crossers(gap) { found.push(in_gap(gap, to).from_tip) }
    })

    if found.size >= 10 { return found }
  }

  panic("nobody is getting past the gap")
}

test "at every gap, the column goes round a bridge that's one ant short, or isn't finished" {
  set_time_limit(120s)
  var game = Game(Level.all[each(0..Level.all.size)].branch(7))
  place = each(0..game.branch.gaps.size)
  gap = copy game.branch.gaps[place]
  for _ in 0..place { game.release() }
  hold_until(edit game, gap.ants_to_span() - 1, pace / 20)

  var too_short = copy game
  too_short.release()
  expect too_short.bridges.last() == gap.ants_to_span() - 1
  expect crossings(edit too_short, gap).all(from_tip => from_tip.abs() < corner_cut)

  hold_until(edit game, 20, pace)
  expect crossings(edit game, gap).all(from_tip => from_tip.abs() < corner_cut)

  // Once the same bridge is finished, everyone takes it.
  span = gap.span(game.recruits) else panic("twenty ants should span it")
  bridge = in_gap(gap, spot_of(span.left))
  game.release()
  expect crossings(edit game, gap).all(from_tip => from_tip.is_near(bridge.from_tip, leg_reach))
}

test "a column that only grazes a tip keeps to the wood there" {
  var game = Game(Level.false_economy.branch(0)), motion = Motion {}
  hold_until(edit game, 34, pace)
  expect game.branch.gaps[0].span(game.recruits) is not none
  game.release()
  expect game.trail.stops.all(stop => stop.place != 1)
  expect_fair_crossings(edit game, edit motion, 240)
}

test "a column that leaves a bridge along the gap's wall keeps to the wood there" {
  var game = Game(Level.lightning_scar.branch(0)), motion = Motion {}
  hold_until(edit game, 12, pace)
  expect game.branch.gaps[0].span(game.recruits) is not none
  game.release()
  expect_fair_crossings(edit game, edit motion, 960)
}

test "an ant joins a bridge when it's abreast of the current gap" (
  level: Level,
  seed: u32,
  strides: [u8; 5],
) {
  var game = Game(level.branch(seed))
  for place, gap in copy game.branch.gaps {
    for _ in 0..strides[place] / 2 {
      joined = game.march(4 * pace, true)
      for ant in joined {
        at = along(corners(game.trail), F64(ant.distance_from_nest(game.trail)) / F64(pace))
        expect at.x.is_near(F64(gap.x), 4.1)
      }
    }

    game.release()
  }
}

test "the first ants to take a new bridge get there by the wood" {
  var game = Game(Level.first_crack.branch(0)), motion = Motion {}
  hold_until(edit game, 19, pace)
  release_in_place(edit game, edit motion)
  expect_footing(edit game, edit motion, 60, sixty_a_second)
}

test "every walker always has wood or a finished bridge under it" (
  level: Level,
  seed: u32,
  turns: [(u8, u8); 5],
) {
  set_time_limit(120s)
  var game = Game(level.branch(seed)), motion = Motion {}
  for (size, frames) in turns[..game.branch.gaps.size] {
    hold_until(edit game, size % 48, pace)
    release_in_place(edit game, edit motion)

    // The next release may come before the column has settled.
    expect_footing(edit game, edit motion, 12 - frames % 12, Tempo { paces: 10, seconds: 0.1 })
  }
}

test "skipping two gaps just after a release moves no walker" {
  var game = Game(Level.false_economy.branch(0)), motion = Motion {}
  hold_until(edit game, 15, pace)
  for frames in [4, 4, 20] {
    release_in_place(edit game, edit motion)
    expect_no_jumps(edit game, edit motion, frames)
  }

  expect game.bridges == [15, 0, 0]
}

// The size of a bridge, or none for a skip, and how many frames pass before the next.
type Turn = (u8?, u8)

test "no walker jumps, however quickly the gaps follow each other" (
  level: Level,
  seed: u32,
  turns: [Turn; 5],
) {
  set_time_limit(120s)
  var game = Game(level.branch(seed)), motion = Motion {}
  for (size, frames) in turns[..game.branch.gaps.size] {
    hold_until(edit game, (size else 0) % 48, pace)
    release_in_place(edit game, edit motion)
    expect_no_jumps(edit game, edit motion, frames % 12)
  }

  // And they all get to the trail in the end.
  expect_no_jumps(edit game, edit motion, 19)
  expect walker_poses(game, motion) == poses_on(game.branch, game.trail, game.walkers)
}

test "an ant that joins during a slide sets off from where it's drawn, by the wood" (
  level: Level,
  seed: u32,
  sizes: [u8; 4],
) {
  set_time_limit(120s)
  var game = Game(level.branch(seed)), motion = Motion {}
  for size in sizes[..game.branch.gaps.size - 1] {
    hold_until(edit game, size % 48, pace)
    release_in_place(edit game, edit motion)
    for _ in 0..4 {
      motion.now += 0.15
      (column, poses) = (copy game.walkers, walker_poses(game, motion))
      joined = game.march(4 * pace, true)
      motion.recruits.clear()
      send_to_bridge(game, edit motion, joined)
      for i, pose in bridge_poses(game.branch, motion) {
        rank = column.find(joined[i]) else panic("it wasn't in the column")
        expect (pose.at - poses[rank].at).length() < 0.1
        for tenths in 0..=10 {
          expect has_footing(game, pose.at.mix(motion.recruits[i].turnoff, F64(tenths) / 10.0))
        }
      }
    }
  }
}

// Holds until the bridge has at least this many ants, and has each set off for it.
fn enlist(edit game: Game, edit motion: Motion, ants: Int, stride: Size) {
  watch_hold(edit game, ants, stride, (held, joined) => send_to_bridge(held, edit motion, joined))
}

// Returns the ant that was sent back. Neither it nor any other is drawn in a new place.
fn send_back_in_place(edit game: Game, edit motion: Motion) -> Ant {
  before = copy game
  (column, bridges) = (walker_poses(game, motion), bridge_poses(game.branch, motion))
  ant = game.send_back()
  send_to_column(before, game, edit motion, ant)

  var walking = walker_poses(game, motion)
  leaving = walking.remove(game.walkers.find(ant) else panic("it isn't walking"))
  expect longest_step(column, walking) < 0.1
  expect longest_step(bridges, bridge_poses(game.branch, motion) + [leaving]) < 0.1
  ant
}

test "when one is sent back, however soon, no ant jumps and the column keeps its footing" (
  level: Level,
  seed: u32,
  turns: [(u8, u8); 2],
) {
  set_time_limit(120s)
  var game = Game(level.branch(seed)), motion = Motion {}
  for (size, frames) in turns[..min(game.branch.gaps.size, 2)] {
    enlist(edit game, edit motion, 1 + size % 48, pace)
    release_in_place(edit game, edit motion)
    expect_no_jumps(edit game, edit motion, frames % 20)
    ant = send_back_in_place(edit game, edit motion)
    film(edit game, edit motion, 19, twenty_a_second, ant, (_, _, frame) => {
      expect longest_step(frame.before, frame.after) < longest_fair_step(2)
    })

    settled = walker_poses(game, motion).map(pose => pose.at)
    expect settled == poses_on(game.branch, game.trail, game.walkers).map(pose => pose.at)
    expect settled.all(at => has_footing(game, at))
  }
}

test "the ant that's sent back walks out of its bridge, and the bridge closes up behind it" {
  ants = each(1, 4, 5, 6, 19, 20, 60)
  var game = Game(Level.first_crack.branch(0)), motion = Motion {}
  enlist(edit game, edit motion, ants, pace / 20)
  release_in_place(edit game, edit motion)
  expect_no_jumps(edit game, edit motion, 20)
  ant = send_back_in_place(edit game, edit motion)
  rank = game.walkers.find(ant) else panic("it isn't walking")
  var before = bridge_poses(game.branch, motion) + [walker_poses(game, motion)[rank]]
  film(edit game, edit motion, 60, sixty_a_second, ant, (shown, moving, frame) => {
    poses = bridge_poses(shown.branch, moving) + [frame.after[rank]]
    expect poses.size == ants and longest_step(before, poses) < 15.0

    // It hung at the very end of the bridge, so it can climb up by the wall.
    at = poses[ants - 1].at
    over = in_gap(shown.branch.gaps[0], at)
    expect has_footing_in_retreat(shown, at) or min(over.from_left, over.from_right) < leg_reach
    before = poses
  })

  // It ends as a bridge that had been built with one ant fewer.
  sooner = Motion { ..Motion.settled(game), now: motion.now }
  expect bridge_poses(game.branch, motion) == bridge_poses(game.branch, sooner)
  expect has_footing(game, before[ants - 1].at) and before[ants - 1].at.x > 300.0
}
