// The game that's on show, with its picture, its forecasts and its sounds. Nothing here saves it,
// so the player's moves go through moves.stet.
import ./course { Course }
import ./holding
import ./logbook
import ./lookahead
import ./picture/motion { Motion }
import ./picture/walkers { send_to_bridge, send_to_column }
import ./rules/forecast { best_food_with }
import ./rules/game { Game }
import ./rules/levels { Level }
import ./rules/migration { Migration, light_on }
import ./rules/payoff { latest_payoff }
import ./rules/report { Report }
import ./rules/review { Review, review_of }
import ./sound

// What the game is part of. A migration has today among its days once the last gap is settled.
pub type Setting = level(Level) | migration(Migration)
pub var setting = Setting.level(:first_crack)

// Why this game is being shown, if it isn't the one that was asked for.
pub type Detour = bad_link | overtaken
pub var detour: Detour? = none

// This goes up each time that a game begins.
pub var round = 0
pub var game = Game(Level.first_crack.branch(0))
pub var motion = Motion {}

// The forecast for each size that the latest bridge has had.
pub var forecasts: List<Int> = [forecast(@game, 0)]

// What's shown from dusk on. A level has a review, and a migration has a report.
pub type Summary = review(Review) | report(Report)
pub var summary: Summary? = none

pub live course: Course = match @setting {
  :level(level) => :level(level)
  :migration(_) => :migration
}

pub live migration: Migration? = if @setting is :migration(shown) { shown } else { none }
pub live phase = @game.phase()

pub live light = match @setting {
  :level(level) => level.light
  :migration(shown) => light_on(today(shown))
}

pub live payoff = latest_payoff(@game, @forecasts, @light)

// The picture has each bridge's ants, and no others.
tested claim @motion.recruits.size == @game.bridge_ants()

tested claim every place, ants in @game.bridges + [@game.recruits] {
  @motion.recruits.count(recruit => recruit.place == place) == ants
}

// The forecast is for the bridge as it stands, and the review is of the food that came in.
tested claim if @phase == :building { @forecasts.size == @game.recruits + 1 }
tested claim (@summary is not none) == (@phase == :finished)

tested claim if @summary is some(:review(review)) {
  @setting is :level(_)
    and review.score.food == @game.food()
    and @forecasts.last() == review.score.food
}

// A migration's game is on that day's branch with that dawn's colony, and is what the day counts.
tested claim if @migration is some(shown) {
  if @phase == :building {
    @game.branch == shown.next_branch()
  } else {
    @game.branch == shown.last_branch() and shown.days.last()?.bridges == @game.bridges
  }
}

tested claim if @summary is some(:report(report)) {
  report.days.map(entry => entry.day) == @migration?.days
    and report.days.last()?.day.food == @game.food()
}

// Which day of the migration is being shown, from 1.
pub fn today(shown: Migration) -> Int {
  shown.days.size + if @phase == :building { 1 } else { 0 }
}

// A wild branch is a new one each time.
pub fn open_level(level: Level, detour: Detour? = none) {
  replace_game(:level(level), Game(level.branch(Random.below(1_000_000))), detour)
}

pub fn replay_branch() { replace_game(@setting, Game(@game.branch), none) }

// Shows a migration at its next dawn, or else at its last dusk.
pub fn open_migration(chosen: Migration, detour: Detour? = none) {
  if chosen.is_over() {
    last_bridges = chosen.days[chosen.days.size - 1].bridges
    replace_game(:migration(chosen), Game.at_dusk(chosen.last_branch(), last_bridges), detour)
    @summary = :report(lookahead.report(chosen))
  } else {
    replace_game(:migration(chosen), Game(chosen.next_branch()), detour)
  }
}

// Nothing of the last game is left, not even a hold or a question.
fn replace_game(take part_of: Setting, take fresh: Game, why: Detour?) {
  @round += 1
  (@setting, @game, @detour, @summary) = (part_of, fresh, why, none)
  @motion = if @phase == :building { Motion {} } else { Motion.settled(@game) }
  @forecasts = [if @phase == :building { forecast(@game, 0) } else { @game.food() }]
  holding.reset_for_new_gap()
  _ = logbook.close_question()
}

// The game goes on, now as the last day of `counted`.
pub fn update_migration(counted: Migration) { @setting = :migration(counted) }

pub fn release() {
  @motion.note_release(@game)
  @game.release()
  holding.reset_for_new_gap()
  sound.release(@game.trail.uses_bridge(@game.bridges.size - 1))
  if @phase == :building { @forecasts = [forecast(@game, 0)] }
}

pub fn send_back() {
  before = copy @game
  ant = @game.send_back()
  send_to_column(before, @game, edit @motion, ant)
  sound.release(@game.trail.uses_bridge(@game.bridges.size - 1))

  // After the last gap there's no next bridge, so the chart goes on showing the one that's shrunk.
  if @phase == :building { @forecasts = [forecast(@game, 0)] } else { _ = @forecasts.pop() }
}

fn forecast(played: Game, ants: Size) -> Int { best_food_with(played.branch, played.bridges, ants) }

// The picture goes on moving even while the column waits.
pub fn animate(seconds: F64) { @motion.now += seconds }

pub fn march(stride: Size) {
  joined = @game.march(stride, holding.is_on)
  send_to_bridge(@game, edit @motion, joined)
  for _ in joined { @forecasts.push(forecast(@game, @forecasts.size)) }

  if not joined.is_empty() and @payoff is some(payoff) { sound.recruit(payoff, @game.recruits) }
  if @phase == :finished and @summary is none { sum_up() }
}

fn sum_up() {
  if @migration is some(shown) {
    report = lookahead.report(shown)
    sound.fanfare(report.verdict?.stars() else 0)
    @summary = :report(report)
  } else {
    review = review_of(@game.branch, @game.bridges)
    sound.fanfare(review.score.stars())
    @summary = :review(review)
  }
}
