// Branches and migrations for the tests of the rules.
import ./branch { Branch }
import ./gap { Gap }
import ./migration { Migration, Number }
import ./point { Point, pace }

pub fn at(x: Int, y: Int) -> Point { Point { x: x * pace, y: y * pace } }

// The way round its one gap is 500 paces up and 500 down. Six ants can span it.
pub const notched = Branch {
  colony: 100,
  nest: at(0, 200),
  gaps: [Gap { edge: :bottom, x: 300, depth: 500, mouth_width: 280, flare: 0 }],
  food: at(600, 200),
}

// Its middle gap is shallow, so the trail can miss it once the others have long bridges.
pub const zigzag = Branch {
  colony: 150,
  nest: at(0, 0),
  gaps: [
    Gap { edge: :bottom, x: 220, depth: 520, mouth_width: 140, flare: 30, lean: 20 },
    Gap { edge: :top, x: 480, depth: 360, mouth_width: 160, flare: 0 },
    Gap { edge: :bottom, x: 740, depth: 480, mouth_width: 120, flare: 60, lean: -20 },
  ],
  food: at(960, 40),
}

pub fn played(number: Number, plans: [List<Size>]) -> Migration {
  var migration = Migration(number)
  for bridges in plans { migration.add_day(bridges) }
  migration
}

// Plays this many days, with bridges that are made from generated sizes.
pub fn drawn(number: Number, sizes: [u8; 25], days: Int) -> Migration {
  var migration = Migration(number)
  for day in 0..days {
    var bridges = List<Size>()
    for size in sizes[5 * day..][..migration.next_branch().gaps.size] {
      bridges.push(min(size % 64, migration.colony() - bridges.sum()))
    }

    migration.add_day(bridges)
  }

  migration
}

// Four ways to play migration 7: with no bridges, for the best score, for the most food on each
// day, and with every ant in a bridge.
pub const idle: List<List<Size>> = [
  [0, 0, 0, 0],
  [0, 0, 0],
  [0, 0, 0, 0, 0],
  [0, 0, 0, 0],
  [0, 0, 0, 0, 0],
]

pub const perfect: List<List<Size>> = [
  [4, 7, 0, 0],
  [10, 12, 13],
  [4, 10, 7, 11, 0],
  [12, 6, 13, 7],
  [9, 9, 8, 6, 12],
]

pub const greedy: List<List<Size>> = [
  [7, 8, 9, 9],
  [16, 12, 17],
  [6, 13, 10, 12, 6],
  [13, 6, 13, 7],
  [9, 9, 7, 7, 11],
]

pub const reckless: List<List<Size>> = [
  [240, 0, 0, 0],
  [160, 0, 0],
  [107, 0, 0, 0, 0],
  [72, 0, 0, 0],
  [48, 0, 0, 0, 0],
]
