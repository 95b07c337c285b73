// The branches that the player can choose from.
import random
import ./branch { Branch, Colony, are_apart }
import ./gap { Edge, Gap }
import ./point { Point, pace }

// After dark, the player gets no forecast.
pub type Light = day | night

pub table Level  | title: Str       | light: Light {
  first_crack    | "First Crack"    | :day
  switchback     | "Switchback"     | :day
  false_economy  | "False Economy"  | :day
  lightning_scar | "Lightning Scar" | :day
  moonrise       | "Moonrise"       | :night
  long_night     | "The Long Night" | :night
  wild           | "Wild Branch"    | :day
}

// Where a level's results lead. A wild branch leads to another.
pub table level_after(level: Level) -> Level {
  :first_crack         => :switchback
  :switchback          => :false_economy
  :false_economy       => :lightning_scar
  :lightning_scar      => :moonrise
  :moonrise            => :long_night
  :long_night or :wild => :wild
}

// Only wild branches depend on the seed.
pub fn Level.branch(self, seed: Int) -> Branch {
  claim never panics

  match self {
    :first_crack => branch_of(90, nest_y: 170, food_y: 150, gaps: [
      Gap { edge: :bottom, x: 300, depth: 520, mouth_width: 270, flare: 25, lean: 15 },
    ])
    :switchback => branch_of(150, nest_y: 130, food_y: -110, gaps: [
      Gap { edge: :bottom, x: 260, depth: 530, mouth_width: 280, flare: 35, lean: -20 },
      Gap { edge: :top, x: 560, depth: 510, mouth_width: 320, flare: 30, lean: 15 },
    ])
    :false_economy => branch_of(170, nest_y: -120, food_y: -90, gaps: [
      Gap { edge: :top, x: 250, depth: 530, mouth_width: 260, flare: 30, lean: 10 },
      Gap { edge: :bottom, x: 580, depth: 380, mouth_width: 440, flare: 0 },
      Gap { edge: :top, x: 910, depth: 520, mouth_width: 300, flare: 45, lean: -25 },
    ])
    :lightning_scar => branch_of(250, nest_y: 100, food_y: -120, gaps: [
      Gap { edge: :bottom, x: 250, depth: 530, mouth_width: 330, flare: 40, lean: 30 },
      Gap { edge: :top, x: 520, depth: 535, mouth_width: 190, flare: 15, lean: 35 },
      Gap { edge: :bottom, x: 810, depth: 520, mouth_width: 310, flare: 45, lean: -10 },
      Gap { edge: :top, x: 1090, depth: 530, mouth_width: 260, flare: 25, lean: -30 },
    ])
    :moonrise => branch_of(140, nest_y: -140, food_y: 130, gaps: [
      Gap { edge: :top, x: 270, depth: 520, mouth_width: 330, flare: 40, lean: 20 },
      Gap { edge: :bottom, x: 570, depth: 530, mouth_width: 250, flare: 25, lean: -15 },
    ])
    :long_night => branch_of(300, nest_y: 120, food_y: 110, gaps: [
      Gap { edge: :bottom, x: 240, depth: 525, mouth_width: 250, flare: 30, lean: -10 },
      Gap { edge: :top, x: 520, depth: 520, mouth_width: 360, flare: 45, lean: 10 },
      Gap { edge: :bottom, x: 810, depth: 530, mouth_width: 230, flare: 20, lean: 25 },
      Gap { edge: :top, x: 1120, depth: 350, mouth_width: 420, flare: 0 },
      Gap { edge: :bottom, x: 1420, depth: 520, mouth_width: 300, flare: 35, lean: -20 },
    ])
    :wild => wild_branch(seed)
  }
}

// The food is as far beyond the last gap as the nest is before the first.
fn branch_of(colony: Colony, nest_y: Int = 0, food_y: Int = 0, gaps: List<Gap> = []) -> Branch {
  proved require 1 <= gaps.size <= 5 and gaps[0].x > 0 and are_apart(gaps)

  food_x = gaps[0].x + gaps[gaps.size - 1].x
  nest = Point { x: 0, y: nest_y * pace }
  Branch { colony, nest, gaps, food: Point { x: food_x * pace, y: food_y * pace } }
}

// The gaps alternate between the edges, and are far enough apart that the wood stays in one piece.
pub fn wild_branch(seed: Int) -> Branch {
  claim never panics
  claim result.food.x - result.nest.x >= 1_000 * pace

  var rng = random.new(seed), gaps = List<Gap>(), x = 0
  var edge = if rng.chance(0.5) { Edge.top } else { Edge.bottom }
  nest_y = edge.outward * rng.between(0, 160)
  for place in 0..rng.between(3, 5) {
    invariant gaps.size == place and 280 * place <= x <= 330 * place and are_apart(gaps)
    invariant every i, gap in gaps { gap.x >= 280 * (i + 1) }
    invariant every gap in gaps { 0 < gap.x <= x and gap.sprawl() < 280 * pace }

    x += rng.between(280, 330)
    gaps.push(Gap {
      edge,
      x,
      depth: rng.between(460, 535),
      mouth_width: rng.between(200, 330),
      flare: rng.between(10, 50),
      lean: rng.between(-25, 25),
    })

    edge = if edge == :top { :bottom } else { :top }
  }

  food_y = -edge.outward * rng.between(0, 150)
  branch_of(gaps.size * rng.between(55, 70), nest_y: nest_y, food_y: food_y, gaps: gaps)
}
