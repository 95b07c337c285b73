import ../rules/gap { Gap, at_mouth, first_foothold }
import ../rules/levels { Level }
import ../rules/playing { hold_until, watch_hold }
import ../rules/samples { notched }
import ./bridges { bridge_poses }
import ./pose { Look }

test "every walker is drawn beside the detour, and the laden ones face home" {
  poses = walker_poses(Game(notched), Motion {})
  expect poses.size == 100 and poses.count(pose => pose.look == Look.laden) == 50
  for pose in poses {
    // The detour drops four paces for every three from its tip at (300, -200).
    off_trail = (3.0 * (pose.at.y + 200.0) - 4.0 * (pose.at.x - 300.0).abs()) / 5.0
    expect off_trail.abs() <= 23.0
    expect (pose.angle.cos() < 0.0) == (pose.look == Look.laden)
  }
}

test "after a release, the column slides from the old trail to the new one" {
  var game = Game(notched), motion = Motion {}
  hold_until(edit game, 32, pace / 4)
  before = walker_poses(game, motion)
  motion.note_release(game)
  game.release()
  for i, pose in walker_poses(game, motion) { expect (pose.at - before[i].at).length() < 0.1 }

  // With 32 ants in the bridge, the trail is level.
  motion.now += 1.0
  expect walker_poses(game, motion).all(pose => (pose.at.y - 200.0).abs() <= 23.0)
}

// Ants walk beside the trail, so they cut the corner at a tip by up to this many paces. The nearest
// that any bridge comes to its tip is 52.
const corner_cut = 30.0

// How far an ant's middle may be from the line of the bridge that it's on.
const leg_reach = 13.0

// A gap is drawn 6 paces narrower on each side than the rules have it.
const drawn_ledge = 6.0

// Where a spot is in a gap, in paces. On the wood, one of these is negative.
data InGap { from_tip: F64, from_left: F64, from_right: F64 }

fn in_gap(gap: Gap, at: Spot) -> InGap {
  from_tip = (at.y - spot_of(gap.tip()).y) * F64(gap.edge.outward)
  creep = (F64(at_mouth) * from_tip / F64(gap.depth)).to_int_clamped(0, at_mouth)
  (left, right) = (spot_of(gap.wall_at(:left, creep)), spot_of(gap.wall_at(:right, creep)))
  InGap { from_tip, from_left: at.x - left.x, from_right: right.x - at.x }
}

fn InGap.is_on_left(self) -> Bool { @from_left < @from_right }

// Whether a spot is over the gap, and not on a bridge whose y is `span`.
fn is_in_midair(at: Spot, gap: Gap, span: F64?) -> Bool {
  if span is some(y) and at.y.is_near(y, leg_reach) { return false }
  over = in_gap(gap, at)
  min(over.from_left, over.from_right) >= drawn_ledge
}

// Whether a spot is level with the way round the gap, or with that bridge.
fn is_a_crossing(at: Spot, gap: Gap, span: F64?) -> Bool {
  in_gap(gap, at).from_tip < corner_cut or (span is some(y) and at.y.is_near(y, leg_reach))
}

// Watches the column for a while. `spans` has the y of each gap's bridge, if that may be crossed.
fn watch(edit game: Game, edit motion: Motion, spans: [F64?]) {
  var before = walker_poses(game, motion)
  for _ in 0..12 {
    _ = game.march(3 * pace, false)
    motion.now += 0.15
    poses = walker_poses(game, motion)
    expect poses.size == game.walkers.size
    for place, gap in game.branch.gaps {
      span = spans.get(place) else none
      for i, pose in poses {
        expect not is_in_midair(pose.at, gap, span)
        if in_gap(gap, pose.at).is_on_left() == in_gap(gap, before[i].at).is_on_left() { continue }

        // An ant that's running to a new trail can be far from where it crossed by the next look.
        if not motion.recent_reroutes().is_empty() and is_a_crossing(before[i].at, gap, span) {
          continue
        }

        expect is_a_crossing(pose.at, gap, span)
      }
    }

    before = poses
  }
}

test "a walker is only drawn across a gap on a finished bridge that spans it" (
  level: Level,
  seed: u32,
  sizes: [u8; 5],
) {
  set_time_limit(120s)
  var game = Game(level.branch(seed)), motion = Motion {}, spans = List<F64?>()
  for place, gap in copy game.branch.gaps {
    hold_until(edit game, sizes[place] % 48, pace)
    watch(edit game, edit motion, spans)
    spans.push(gap.span(game.recruits).map(span => spot_of(span.left).y))
    motion.note_release(game)
    game.release()
    watch(edit game, edit motion, spans)
  }
}

// How far from a gap's tip each walker is drawn, as it passes from one side to the other.
fn crossings(edit game: Game, gap: Gap) -> List<F64> {
  var found = List<F64>(), before = walker_poses(game, Motion {})
  for _ in 0..game.trail.length / (5 * pace) {
    _ = game.march(5 * pace, false)
    poses = walker_poses(game, Motion {})
    for i, pose in poses {
      now = in_gap(gap, pose.at)
      if now.is_on_left() != in_gap(gap, before[i].at).is_on_left() { found.push(now.from_tip) }
    }

    if found.size >= 10 { return found }
    before = poses
  }

  panic("nobody is getting past the gap")
}

test "at every gap, the column goes round a bridge that's one ant short, or isn't finished" {
  set_time_limit(120s)
  var game = Game(Level.all[each(0..Level.all.size)].branch(7))
  place = each(0..game.branch.gaps.size)
  gap = copy game.branch.gaps[place]
  for _ in 0..place { game.release() }
  hold_until(edit game, gap.ants_to_span() - 1, pace / 20)

  var too_short = copy game
  too_short.release()
  expect too_short.bridges.last() == gap.ants_to_span() - 1
  expect crossings(edit too_short, gap).all(from_tip => from_tip.abs() < corner_cut)

  hold_until(edit game, 20, pace)
  expect crossings(edit game, gap).all(from_tip => from_tip.abs() < corner_cut)

  // Once the same bridge is finished, everyone takes it.
  span = gap.span(game.recruits) else panic("twenty ants should span it")
  bridge = in_gap(gap, spot_of(span.left))
  game.release()
  expect crossings(edit game, gap).all(from_tip => from_tip.is_near(bridge.from_tip, leg_reach))
}

test "a column that only grazes a tip keeps to the wood there" {
  var game = Game(Level.false_economy.branch(0)), motion = Motion {}
  hold_until(edit game, 34, pace)
  span = game.branch.gaps[0].span(game.recruits) else panic("there's no span")
  game.release()
  expect game.trail.stops.all(stop => stop.place != 1)
  for _ in 0..20 { watch(edit game, edit motion, [spot_of(span.left).y]) }
}

test "a column that leaves a bridge along the gap's wall keeps to the wood there" {
  var game = Game(Level.lightning_scar.branch(0)), motion = Motion {}
  hold_until(edit game, 12, pace)
  span = game.branch.gaps[0].span(game.recruits) else panic("there's no span")
  game.release()
  for _ in 0..80 { watch(edit game, edit motion, [spot_of(span.left).y]) }
}

test "an ant joins a bridge when it's abreast of the current gap" (
  level: Level,
  seed: u32,
  strides: [u8; 5],
) {
  var game = Game(level.branch(seed))
  for place, gap in copy game.branch.gaps {
    for _ in 0..strides[place] / 2 {
      joined = game.march(4 * pace, true)
      for ant in joined {
        at = along(corners(game.trail), F64(ant.distance_from_nest(game.trail)) / F64(pace))
        expect at.x.is_near(F64(gap.x), 4.1)
      }
    }

    game.release()
  }
}

test "the first ants to take a new bridge get there by the wood" {
  var game = Game(Level.first_crack.branch(0)), motion = Motion {}
  gap = copy game.branch.gaps[0]
  hold_until(edit game, 19, pace)
  span = gap.span(game.recruits).map(span => spot_of(span.left).y)
  motion.note_release(game)
  game.release()
  for _ in 0..60 {
    _ = game.march(pace, false)
    motion.now += 1.0 / 60.0
    for pose in walker_poses(game, motion) { expect not is_in_midair(pose.at, gap, span) }
  }
}

test "every walker always has wood or a finished bridge under it" (
  level: Level,
  seed: u32,
  turns: [(u8, u8); 5],
) {
  set_time_limit(120s)
  var game = Game(level.branch(seed)), motion = Motion {}, spans = List<F64?>()
  for place in 0..game.branch.gaps.size {
    (size, frames) = turns[place]
    hold_until(edit game, size % 48, pace)
    spans.push(game.branch.gaps[place].span(game.recruits).map(span => spot_of(span.left).y))
    motion.note_release(game)
    game.release()

    // The next release may come before the column has settled.
    for _ in 0..12 - frames % 12 {
      _ = game.march(10 * pace, false)
      motion.now += 0.1
      for pose in walker_poses(game, motion) {
        for i, gap in game.branch.gaps {
          expect not is_in_midair(pose.at, gap, spans.get(i) else none)
        }
      }
    }
  }
}

// The furthest that any walker is drawn from where it was.
fn longest_step(before: [Pose], after: [Pose]) -> F64 {
  expect before.size == after.size
  var longest = 0.0
  for i, pose in after { longest = max(longest, (pose.at - before[i].at).length()) }
  longest
}

fn release_in_place(edit game: Game, edit motion: Motion) {
  before = walker_poses(game, motion)
  motion.note_release(game)
  game.release()
  expect longest_step(before, walker_poses(game, motion)) < 0.1
}

fn has_footing(game: Game, at: Spot) -> Bool {
  for place, gap in game.branch.gaps {
    span = gap.span(game.bridges.get(place) else 0).map(span => spot_of(span.left).y)
    if is_in_midair(at, gap, span) { return false }
  }

  true
}

// Each frame is a twentieth of a second. The longest slide, off the middle of a bridge and across
// the whole branch, is under 900 paces, or 75 in its fastest frame. Slides that overlap add up.
fn film(edit game: Game, edit motion: Motion, frames: Int) {
  var before = walker_poses(game, motion)
  for _ in 0..frames {
    slides = motion.recent_reroutes().count(reroute => reroute.before.recruits > 0)
    _ = game.march(3 * pace, false)
    motion.now += 0.05
    poses = walker_poses(game, motion)
    expect longest_step(before, poses) < 5.0 + 75.0 * F64(max(slides, 1))
    expect poses.all(pose => has_footing(game, pose.at))
    before = poses
  }
}

test "skipping two gaps just after a release moves no walker" {
  var game = Game(Level.false_economy.branch(0)), motion = Motion {}
  hold_until(edit game, 15, pace)
  for frames in [4, 4, 20] {
    release_in_place(edit game, edit motion)
    film(edit game, edit motion, frames)
  }

  expect game.bridges == [15, 0, 0]
}

// The size of a bridge, or none for a skip, and how many frames pass before the next.
type Turn = (u8?, u8)

test "no walker jumps, however quickly the gaps follow each other" (
  level: Level,
  seed: u32,
  turns: [Turn; 5],
) {
  set_time_limit(120s)
  var game = Game(level.branch(seed)), motion = Motion {}
  for (size, frames) in turns[..game.branch.gaps.size] {
    hold_until(edit game, (size else 0) % 48, pace)
    release_in_place(edit game, edit motion)
    film(edit game, edit motion, frames % 12)
  }

  // And they all get to the trail in the end.
  film(edit game, edit motion, 19)
  expect walker_poses(game, motion) == poses_on(game.branch, game.trail, game.walkers)
}

test "an ant that joins during a slide sets off from where it's drawn, by the wood" (
  level: Level,
  seed: u32,
  sizes: [u8; 4],
) {
  set_time_limit(120s)
  var game = Game(level.branch(seed)), motion = Motion {}
  for size in sizes[..game.branch.gaps.size - 1] {
    hold_until(edit game, size % 48, pace)
    release_in_place(edit game, edit motion)
    for _ in 0..4 {
      motion.now += 0.15
      (column, poses) = (copy game.walkers, walker_poses(game, motion))
      joined = game.march(4 * pace, true)
      motion.recruits.clear()
      send_to_bridge(game, edit motion, joined)
      for i, pose in bridge_poses(game.branch, motion) {
        rank = column.find(joined[i]) else panic("it wasn't in the column")
        expect (pose.at - poses[rank].at).length() < 0.1
        for tenths in 0..=10 {
          expect has_footing(game, pose.at.mix(motion.recruits[i].turnoff, F64(tenths) / 10.0))
        }
      }
    }
  }
}

// Holds until the bridge has at least this many ants, and has each set off for it.
fn enlist(edit game: Game, edit motion: Motion, ants: Int, stride: Size) {
  watch_hold(edit game, ants, stride, (held, joined) => send_to_bridge(held, edit motion, joined))
}

// Returns the ant that was sent back. Neither it nor any other is drawn in a new place.
fn send_back_in_place(edit game: Game, edit motion: Motion) -> Ant {
  before = copy game
  (column, bridges) = (walker_poses(game, motion), bridge_poses(game.branch, motion))
  ant = game.send_back()
  send_to_column(before, game, edit motion, ant)

  var walking = walker_poses(game, motion)
  leaving = walking.remove(game.walkers.find(ant) else panic("it isn't walking"))
  expect longest_step(column, walking) < 0.1
  expect longest_step(bridges, bridge_poses(game.branch, motion) + [leaving]) < 0.1
  ant
}

// Whether a spot is on the wood, or on a bridge. The last bridge may be anywhere between where it
// was finished and where it is now.
fn has_footing_in_retreat(game: Game, at: Spot) -> Bool {
  place = game.bridges.size - 1
  gap = game.branch.gaps[place]
  if not is_in_midair(at, gap, none) { return has_footing(game, at) }
  (from, to) = (line_of(gap, game.finished_with[place]), line_of(gap, game.bridges[place]))
  min(from, to) - leg_reach <= at.y <= max(from, to) + leg_reach
}

// The y of a bridge, which hangs from the first foothold if it's too short.
fn line_of(gap: Gap, ants: Size) -> F64 {
  spot_of(gap.wall_at(:left, gap.span(ants)?.creep else first_foothold)).y
}

test "when one is sent back, however soon, no ant jumps and the column keeps its footing" (
  level: Level,
  seed: u32,
  turns: [(u8, u8); 2],
) {
  set_time_limit(120s)
  var game = Game(level.branch(seed)), motion = Motion {}
  for (size, frames) in turns[..min(game.branch.gaps.size, 2)] {
    enlist(edit game, edit motion, 1 + size % 48, pace)
    release_in_place(edit game, edit motion)
    film(edit game, edit motion, frames % 20)
    ant = send_back_in_place(edit game, edit motion)
    var before = walker_poses(game, motion)
    for _ in 0..19 {
      _ = game.march(3 * pace, false)
      motion.now += 0.05
      poses = walker_poses(game, motion)
      expect longest_step(before, poses) < 5.0 + 75.0 * 2.0
      for i, pose in poses {
        expect game.walkers[i].id == ant.id or has_footing_in_retreat(game, pose.at)
      }

      before = poses
    }

    expect before.map(pose => pose.at)
      == poses_on(game.branch, game.trail, game.walkers).map(pose => pose.at)
    expect before.all(pose => has_footing(game, pose.at))
  }
}

test "the ant that's sent back walks out of its bridge, and the bridge closes up behind it" {
  ants = each(1, 4, 5, 6, 19, 20, 60)
  var game = Game(Level.first_crack.branch(0)), motion = Motion {}
  enlist(edit game, edit motion, ants, pace / 20)
  release_in_place(edit game, edit motion)
  film(edit game, edit motion, 20)
  ant = send_back_in_place(edit game, edit motion)
  rank = game.walkers.find(ant) else panic("it isn't walking")
  var before = bridge_poses(game.branch, motion) + [walker_poses(game, motion)[rank]]
  for _ in 0..60 {
    _ = game.march(pace, false)
    motion.now += 1.0 / 60.0
    poses = bridge_poses(game.branch, motion) + [walker_poses(game, motion)[rank]]
    expect poses.size == ants and longest_step(before, poses) < 15.0

    // It hung at the very end of the bridge, so it can climb up by the wall.
    at = poses[ants - 1].at
    over = in_gap(game.branch.gaps[0], at)
    expect has_footing_in_retreat(game, at) or min(over.from_left, over.from_right) < leg_reach
    before = poses
  }

  // It ends as a bridge that had been built with one ant fewer.
  sooner = Motion { ..Motion.settled(game), now: motion.now }
  expect bridge_poses(game.branch, motion) == bridge_poses(game.branch, sooner)
  expect has_footing(game, before[ants - 1].at) and before[ants - 1].at.x > 300.0
}
