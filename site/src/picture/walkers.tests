import ../rules/samples { notched }
import ./pose { Look }

test "every walker is drawn beside the detour, and the laden ones face home" {
  poses = walker_poses(Game(notched), Motion {})
  expect poses.size == 100 and poses.count(pose => pose.look == Look.laden) == 50
  for pose in poses {
    // The detour drops four paces for every three from its tip at (300, -200).
    off_trail = (3.0 * (pose.at.y + 200.0) - 4.0 * (pose.at.x - 300.0).abs()) / 5.0
    expect off_trail.abs() <= 23.0
    expect (pose.angle.cos() < 0.0) == (pose.look == Look.laden)
  }
}

test "after a release, the column slides from the old trail to the new one" {
  var game = Game(notched), motion = Motion {}
  while game.recruits < 32 { _ = game.march(pace / 4, true) }
  before = walker_poses(game, motion)
  motion.leave(game.trail)
  game.release()
  for i, pose in walker_poses(game, motion) { expect (pose.at - before[i].at).length() < 0.1 }

  // With 32 ants in the bridge, the trail is level.
  motion.now += 1.0
  expect walker_poses(game, motion).all(pose => (pose.at.y - 200.0).abs() <= 23.0)
}
