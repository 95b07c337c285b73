// The stars that have been earned, which the browser keeps between visits.
import json { Json }
import storage
import ./course { Course }
import ./rules/review { Stars }

// The keys are the courses' names.
data Progress { stars: Map<Text, Stars> = Map() }
Progress is Json

live saved = storage.slot("progress", Progress {})

pub fn stars_on(course: Course) -> Stars { @saved.value.stars.get(course.name()) else 0 }

pub fn record(course: Course, stars: Stars) {
  @saved.change(it => it.keep_best(course.name(), stars))
}

fn Progress.keep_best(edit self, name: Str, earned: Stars) {
  claim @stars.get(name) == max(earned, (old @stars).get(name) else 0)

  // No course ever loses a star.
  claim every branch, stars in old @stars { @stars.get(branch) is some(kept) and kept >= stars }

  @stars[name] = max(earned, @stars.get(name) else 0)
}
