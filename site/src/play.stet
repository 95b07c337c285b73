// The game that's being played.
import ./course { Course }
import ./holding
import ./logbook
import ./lookahead
import ./picture/motion { Motion }
import ./picture/walkers { send_to_bridge, send_to_column }
import ./progress
import ./rules/forecast { best_food_with }
import ./rules/game { Game }
import ./rules/hold { Hand }
import ./rules/levels { Level }
import ./rules/log { Correction, Entry }
import ./rules/migration { Migration, Number, light_on }
import ./rules/payoff { latest_payoff }
import ./rules/report { Report }
import ./rules/review { Review, Stars, review_of, score_of }
import ./sound

// What the game is part of. A migration has today among its days once the last gap is settled.
pub type Setting = level(Level) | migration(Migration)
pub var setting = Setting.level(:first_crack)

// Why this game is being shown, if it isn't the one that was asked for.
pub type Detour = bad_link | overtaken
pub var detour: Detour? = none

// Whether `entry` may replace a saved migration that's under way. The game waits for the answer.
pub data Question { saved: Migration, entry: Entry }
pub var question: Question? = none

// This goes up each time that a game begins.
pub var round = 0
pub var game = Game(Level.first_crack.branch(0))
pub var motion = Motion {}

// The forecast for each size that the latest bridge has had.
pub var forecasts: List<Int> = [forecast(@game, 0)]

// What's shown from dusk on. A level has a review, and a migration has a report.
pub type Summary = review(Review) | report(Report)
pub var summary: Summary? = none

// The stars that the branch had before this game's were saved.
var former_stars: Stars = 0

pub live course: Course = match @setting {
  :level(level) => :level(level)
  :migration(_) => :migration
}

pub live migration: Migration? = if @setting is :migration(shown) { shown } else { none }
pub live phase = @game.phase()
pub live can_send_back = @game.can_send_back() and not holding.is_on

pub live light = match @setting {
  :level(level) => level.light
  :migration(shown) => light_on(today(shown))
}

pub live payoff = latest_payoff(@game, @forecasts, @light)

// The picture has each bridge's ants, and no others.
tested claim @motion.recruits.size == @game.bridge_ants()

tested claim every place, ants in @game.bridges + [@game.recruits] {
  @motion.recruits.count(recruit => recruit.place == place) == ants
}

// The forecast is for the bridge as it stands, and the review is of the food that came in.
tested claim if @phase == :building { @forecasts.size == @game.recruits + 1 }
tested claim (@summary is not none) == (@phase == :finished)

tested claim if @summary is some(:review(review)) {
  @setting is :level(_) and review.score.food == @game.food() and @forecasts.last() == review.score.food
}

// A migration's game is on that day's branch with that dawn's colony, and is what the day counts.
tested claim if @migration is some(shown) {
  if @phase == :building {
    @game.branch == shown.next_branch()
  } else {
    @game.branch == shown.last_branch() and shown.days.last()?.bridges == @game.bridges
  }
}

tested claim if @summary is some(:report(report)) {
  report.days.map(entry => entry.day) == @migration?.days
    and report.days.last()?.day.food == @game.food()
}

// Which day of the migration is being shown, from 1.
pub fn today(shown: Migration) -> Int {
  shown.days.size + if @phase == :building { 1 } else { 0 }
}

pub fn start(chosen: Course) {
  :level(level) = chosen else {
    saved = logbook.saved() else return set_out(logbook.draw_number())
    return migrate(saved)
  }

  @setting = :level(level)
  begin(Game(level.branch(Random.below(1_000_000))))
}

pub fn start_over() {
  if @migration is some(shown) { migrate(logbook.latest(shown)) } else { begin(Game(@game.branch)) }
}

// Replaces the saved migration with this one, at its first dawn.
pub fn set_out(number: Number, agreed: Migration? = none) {
  entry = Entry.first_dawn(number)
  match logbook.record(entry, agreed) {
    :withheld(saved) => @question = Question { saved, entry }
    :saved(kept) => migrate(kept)
  }
}

pub fn follow_link(number: Number?) {
  if number is some(named) { return migrate(logbook.latest(Migration(named))) }
  start(:level(:first_crack))
  @detour = :bad_link
}

// Shows a migration at its next dawn, or else at its last dusk.
fn migrate(take chosen: Migration) {
  if chosen.is_over() {
    begin(Game.at_dusk(chosen.last_branch(), chosen.days[chosen.days.size - 1].bridges))
    @summary = :report(lookahead.report(chosen))
  } else {
    begin(Game(chosen.next_branch()))
  }

  @setting = :migration(chosen)
}

fn begin(take fresh: Game) {
  @round += 1
  @game = fresh
  @motion = if @phase == :building { Motion {} } else { Motion.settled(@game) }
  @summary = none
  (@detour, @question) = (none, none)
  @forecasts = [if @phase == :building { forecast(@game, 0) } else { @game.food() }]
  holding.reset_for_new_gap()
}

// `time` is the event's own, since a busy page may hear of it late.
pub fn press(hand: Hand, time: F64) {
  if @phase == :building { holding.begin(hand, time) }
}

pub fn let_go(hand: Hand, time: F64) {
  ended = holding.end(hand) else return
  if ended.finishes(@game.recruits, time) { move_on() }
}

pub fn move_on() {
  if @phase != :building or holding.is_on { return }
  @motion.note_release(@game)
  @game.release()
  holding.reset_for_new_gap()
  sound.release(@game.trail.uses_bridge(@game.bridges.size - 1))
  if @phase == :building { @forecasts = [forecast(@game, 0)] } else { settle() }
}

pub fn send_back() {
  if not @can_send_back { return }
  before = copy @game
  ant = @game.send_back()
  send_to_column(before, @game, edit @motion, ant)
  sound.release(@game.trail.uses_bridge(@game.bridges.size - 1))
  if @phase == :building { @forecasts = [forecast(@game, 0)] } else { settle_again() }
}

// The outcome is known as soon as the last gap is finished or skipped.
fn settle() {
  @former_stars = progress.stars_on(@course)
  dawn = @migration else return record_stars()
  dusk = dawn.with_day(@game.bridges) else panic("the game isn't the migration's next day")
  count_day(:day(dusk))
}

// The last gap's bridge has given an ant back, so the outcome that was saved is out of date.
fn settle_again() {
  _ = @forecasts.pop()
  counted = @migration else return record_stars()
  dusk = counted.with_last_day(@game.bridges) else panic("the game isn't the migration's last day")
  count_day(:correction(Correction { counted, corrected: dusk }))
}

fn record_stars() {
  progress.record(@course, score_of(@game.branch, @game.bridges).stars())
}

fn count_day(entry: Entry, agreed: Migration? = none) {
  dusk = entry.migration()
  match logbook.record(entry, agreed) {
    :withheld(saved) => @question = Question { saved, entry }
    :saved(kept) => if kept != dusk {
      migrate(kept)
      @detour = :overtaken
      return
    }
  }

  // The stars don't wait for an answer, since they're kept either way.
  @setting = :migration(dusk)
  if dusk.is_over() and lookahead.report(dusk).verdict is some(verdict) {
    progress.record(:migration, verdict.stars())
  }
}

pub fn replace_saved() {
  asked = @question.take() else return
  match asked.entry {
    :first_dawn(number) => set_out(number, agreed: asked.saved)
    :day(_) | :correction(_) => count_day(asked.entry, agreed: asked.saved)
  }
}

pub fn keep_saved() {
  asked = @question.take() else return
  if asked.entry is not :first_dawn(_) { migrate(logbook.saved() else asked.saved) }
}

// New stars are a surprise until dusk, or until the player leaves the game.
pub fn stars_to_show(listed: Course) -> Stars {
  if listed == @course and @phase == :foraging { @former_stars } else { progress.stars_on(listed) }
}

fn forecast(played: Game, ants: Size) -> Int { best_food_with(played.branch, played.bridges, ants) }

task look_ahead {
  restart on @migration?.number

  if @migration?.number is some(number) { await lookahead.prepare(number) }
}

// The picture goes on moving even while the column waits.
pub fn animate(seconds: F64) { @motion.now += seconds }

pub fn march(stride: Size) {
  joined = @game.march(stride, holding.is_on)
  send_to_bridge(@game, edit @motion, joined)
  for _ in joined { @forecasts.push(forecast(@game, @forecasts.size)) }

  if not joined.is_empty() and @payoff is some(payoff) { sound.recruit(payoff, @game.recruits) }
  if @phase == :finished and @summary is none { sum_up() }
}

fn sum_up() {
  if @migration is some(shown) {
    report = lookahead.report(shown)
    sound.fanfare(report.verdict?.stars() else 0)
    @summary = :report(report)
  } else {
    review = review_of(@game.branch, @game.bridges)
    sound.fanfare(review.score.stars())
    @summary = :review(review)
  }
}
