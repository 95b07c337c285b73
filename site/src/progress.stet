// The stars that have been earned, which the browser keeps between visits.
import json { Json }
import storage
import ./course { Course }
import ./play
import ./rules/review { Stars }

// The keys are the courses' names.
data Progress { stars: Map<Text, Stars> = Map() }
Progress is Json

live saved = storage.slot("progress", Progress {})

// The stars that the course had before this game's were saved.
var former_stars: Stars = 0

fn stars_on(course: Course) -> Stars { @saved.value.stars.get(course.name()) else 0 }

// New stars are a surprise until dusk, or until the player leaves the game.
pub fn stars_to_show(course: Course) -> Stars {
  if course == play.course and play.phase == :foraging { @former_stars } else { stars_on(course) }
}

// This has to be called as the foraging begins, before the game's stars are recorded.
pub fn hide_new_stars() { @former_stars = stars_on(play.course) }

pub fn record(course: Course, stars: Stars) {
  @saved.change(it => it.keep_best(course.name(), stars))
}

fn Progress.keep_best(edit self, name: Str, earned: Stars) {
  claim @stars.get(name) == max(earned, (old @stars).get(name) else 0)

  // No course ever loses a star.
  claim every branch, stars in old @stars { @stars.get(branch) is some(kept) and kept >= stars }

  @stars[name] = max(earned, @stars.get(name) else 0)
}
