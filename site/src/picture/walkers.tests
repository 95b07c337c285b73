import ../rules/samples { notched }
import ./pose { Look }

test "every walker is drawn beside the detour, and the laden ones face home" {
  poses = walker_poses(Game(notched))
  expect poses.size == 100 and poses.count(pose => pose.look == Look.laden) == 50
  for pose in poses {
    // The detour drops four paces for every three from its tip at (300, -200).
    off_trail = (3.0 * (pose.at.y + 200.0) - 4.0 * (pose.at.x - 300.0).abs()) / 5.0
    expect off_trail.abs() <= 14.0
    expect (pose.angle.cos() < 0.0) == (pose.look == Look.laden)
  }
}
