// What grows on the branch. None of it matters to the ants.
import browser
import math { pi }
import random { Rng }
import ../rules/branch { Branch }
import ../rules/gap { Edge }
import ./brush { Pen, add_leaf, fill, path_through, pick, stroke }
import ./spot { Spot, spot, toward }
import ./wood { edge_at, mouth }

const up = -pi / 2.0

// Everything of one color is in one path.
pub type Plants { stems: Path2D, shaded: Path2D, sunlit: Path2D, stalks: Path2D, caps: Path2D }

pub fn grow_plants(branch: Branch, from_x: F64, to_x: F64) -> Plants {
  plants = Plants {
    stems: Path2D(),
    shaded: Path2D(),
    sunlit: Path2D(),
    stalks: Path2D(),
    caps: Path2D(),
  }

  var rng = random.new(branch.colony), x = from_x
  while x < to_x {
    if has_wood(branch, :top, x) {
      root = edge_at(:top, x) + spot(0.0, 5.0)
      match rng.below(7) {
        0 => plants.add_mushrooms(root, edit rng)
        1 | 2 => plants.add_sprig(root, up + pick(edit rng, -0.6, 0.6), edit rng)
        else => plants.add_tuft(root, edit rng)
      }
    }

    if has_wood(branch, :bottom, x) and rng.chance(0.3) {
      plants.add_sprig(edge_at(:bottom, x), -up, edit rng)
    }

    x += pick(edit rng, 25.0, 80.0)
  }

  plants
}

fn has_wood(branch: Branch, edge: Edge, x: F64) -> Bool {
  not branch.gaps.any(gap => {
    gap.edge == edge and mouth(gap, :left).x - 40.0 < x < mouth(gap, :right).x + 40.0
  })
}

fn Plants.add_tuft(self, root: Spot, edit rng: Rng) {
  for blade in 0..7 {
    leaves = if blade % 2 == 0 { @shaded } else { @sunlit }
    angle = up + pick(edit rng, -0.9, 0.9)
    add_leaf(leaves, root, angle, pick(edit rng, 18.0, 46.0), breadth: 0.12)
  }
}

fn Plants.add_sprig(self, root: Spot, heading: F64, edit rng: Rng) {
  (joints, curl) = (rng.between(4, 9), pick(edit rng, -0.14, 0.14))
  var stem: List<Spot> = [root]
  for joint in 0..joints {
    angle = heading + curl * F64(joint)
    at = stem[joint] + toward(angle) * 16.0
    size = 14.0 + 4.0 * F64(joints - joint)
    add_leaf(@sunlit, at, angle - 0.95, size)
    add_leaf(@shaded, at, angle + 0.95, size)
    stem.push(at)
  }

  @stems.add_path(path_through(stem))
}

fn Plants.add_mushrooms(self, root: Spot, edit rng: Rng) {
  for i in 0..rng.between(1, 3) {
    tilt = pick(edit rng, -0.15, 0.15) + [0.0, 0.8, -0.9][i]
    height = pick(edit rng, 36.0, 46.0) - 9.0 * F64(i)
    top = root + toward(up + tilt) * height
    @stalks.add_path(path_through([root, top]))
    @caps.move_to(top.x, top.y)
    @caps.ellipse(top.x, top.y, 0.48 * height, 0.36 * height, tilt / 2.0, pi, 0)
  }
}

pub fn Plants.draw(self, pen: Pen) {
  stroke(pen, @stems, 2.5, "#2c5a2c")
  fill(pen, @shaded, "#2f6d37")
  fill(pen, @sunlit, "#6fa843")
  stroke(pen, @stalks, 6.0, "#eadfc2")
  fill(pen, @caps, "#d9683e")
}
