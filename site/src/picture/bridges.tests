import ../rules/samples { notched }

fn settled_bridge(ants: Int) -> List<Spot> {
  var motion = Motion {}
  at_tip = Pose { look: :laden, at: spot(300.0, -200.0), angle: 0.0, gait: 0.0 }
  for _ in 0..ants { motion.enlist(0, at_tip, at_tip.at) }
  motion.now = 5.0
  poses = bridge_poses(notched, motion)
  expect poses.size == ants and poses.all(pose => pose.look == :bridging)
  poses.map(pose => pose.at).sorted_by(at => at.x)
}

test "twenty ants are drawn from wall to wall halfway down, with no hole between them" {
  spots = settled_bridge(20)
  expect spots[0].x.is_near(230.0, 4.0) and spots[19].x.is_near(370.0, 4.0)
  expect spots.all(at => 45.0 < at.y < 75.0)
  for next in 1..20 { expect spots[next].x - spots[next - 1].x < 11.0 }
}

test "too few ants hang from the walls, and leave the middle open" {
  expect settled_bridge(each(1..=5)).all(at => (at.x - 300.0).abs() > 15.0)
}
