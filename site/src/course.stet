// What the player can choose to play. Each course has a tab, and stars of its own.
import ./rules/levels { Level }

pub type Course = level(Level) | migration

// These are in the order of the tabs.
pub const courses: List<Course> = Level.all.map(level => Course.level(level)) + [Course.migration]

// A course's stars are saved under this, so it mustn't change.
pub fn Course.name(self) -> Literal {
  match self {
    :level(level) => level.name
    :migration => "migration"
  }
}

pub fn Course.title(self) -> Str {
  match self {
    :level(level) => level.title
    :migration => "Migration"
  }
}

expect courses.map(course => course.name()).join(" ")
  == "first_crack switchback false_economy lightning_scar moonrise long_night wild migration"
