// Branches for the tests of the rules.
import ./branch { Branch }
import ./gap { Gap }
import ./point { Point, pace }

pub fn at(x: Int, y: Int) -> Point { Point { x: x * pace, y: y * pace } }

// The way round its one gap is 500 paces up and 500 down. Six ants can span it.
pub const notched = Branch {
  colony: 100,
  nest: at(0, 200),
  gaps: [Gap { edge: :bottom, x: 300, depth: 500, mouth_width: 280, flare: 0 }],
  food: at(600, 200),
}

// Its middle gap is shallow, so the trail can miss it once the others have long bridges.
pub const zigzag = Branch {
  colony: 150,
  nest: at(0, 0),
  gaps: [
    Gap { edge: :bottom, x: 220, depth: 520, mouth_width: 140, flare: 30, lean: 20 },
    Gap { edge: :top, x: 480, depth: 360, mouth_width: 160, flare: 0 },
    Gap { edge: :bottom, x: 740, depth: 480, mouth_width: 120, flare: 60, lean: -20 },
  ],
  food: at(960, 40),
}
