// Its walls are straight, so it's 42 paces wide at the first foothold and 140 halfway down.
const wedge = Gap { edge: :bottom, x: 300, depth: 500, mouth_width: 280, flare: 0 }

test "five ants can't span 42 paces, and six can" {
  expect wedge.span(5) is none
  expect wedge.span(6)?.creep == first_foothold
}

test "twenty ants sit halfway to the mouth" {
  span = wedge.span(20) else panic("there's no span")
  expect span.left == Point { x: 230 * pace, y: 50 * pace }
  expect span.right == Point { x: 370 * pace, y: 50 * pace }
}

test "a bridge stops at the mouth" {
  expect wedge.ants_to_reach_mouth() == 40
  expect wedge.span(each(40, 41, 500))?.left == Point { x: 160 * pace, y: 300 * pace }
}

test "a gap can open upward, flare and lean" {
  gap = Gap { ..wedge, edge: :top, flare: 100, lean: 40 }
  expect gap.tip() == Point { x: 300 * pace, y: 200 * pace }
  expect gap.wall_at(:left, 5_000) == Point { x: 285 * pace, y: -50 * pace }
  expect gap.wall_at(:right, 5_000) == Point { x: 355 * pace, y: -50 * pace }
}

test "each recruit lengthens a bridge and moves it toward the mouth" (flare: Flare, extra: u8) {
  gap = Gap { ..wedge, flare, mouth_width: 150 + Int(extra) }
  for ants in gap.ants_to_span()..gap.ants_to_reach_mouth() {
    (some(before), some(after)) = (gap.span(ants), gap.span(ants + 1)) else panic("no span")
    expect after.left.y > before.left.y
    expect after.right.x - after.left.x > before.right.x - before.left.x
  }
}
