// The game that's being played, the player's hold on it, and the passing of time.
import ./picture/motion { Motion }
import ./picture/walkers { poses_on }
import ./progress
import ./rules/branch { Branch }
import ./rules/forecast { best_food_with }
import ./rules/game { Game }
import ./rules/harvest { day_march }
import ./rules/levels { Level }
import ./rules/payoff { latest_payoff }
import ./rules/point { in_paces, pace }
import ./rules/review { Review, review_of }
import ./sound

// These are in paces a second. Time slows during a hold, so that each recruit can be judged.
const marching_speed = 64.0
const holding_speed = 28.0
const time_lapse_speed = 1_600.0

// A hidden tab gets no frames, so a longer gap between two counts as this many seconds.
const longest_frame = 0.1

// What's holding the button. Not everyone can keep one down, so a click that comes from Enter or
// from assistive software holds it until the next.
pub type Hand = space_bar | pointer(Int) | click

pub var level = Level.first_crack

// This goes up each time that a game begins.
pub var round = 0
pub var game = Game(Level.first_crack.branch(0))
pub var motion = Motion {}

// The forecast for each size that the latest bridge has had.
pub var forecasts: List<Int> = [forecast(@game, 0)]
pub var review: Review? = none
var holder: Hand? = none

pub live phase = @game.phase()
pub live is_holding = @holder is not none
pub live payoff = latest_payoff(@game, @forecasts, @level.light)

// The picture has each bridge's ants, and no others.
tested claim @motion.recruits.size == @game.bridge_ants()

tested claim every place, ants in @game.bridges + [@game.recruits] {
  @motion.recruits.count(recruit => recruit.place == place) == ants
}

// The forecast is for the bridge as it stands, and the review is of the food that came in.
tested claim if @phase == :building { @forecasts.size == @game.recruits + 1 }
tested claim (@review is not none) == (@phase == :finished)

tested claim if @review is some(review) {
  review.food == @game.food() and @forecasts.last() == review.food
}

pub fn start(chosen: Level) {
  @level = chosen
  begin(chosen.branch(Random.below(1_000_000)))
}

pub fn start_over() { begin(@game.branch) }

fn begin(take branch: Branch) {
  @round += 1
  @game = Game(branch)
  @motion = Motion {}
  @review = none
  @forecasts = [forecast(@game, 0)]
  @holder = none
}

// A real press takes over from a click, so that a hold is never left stuck on.
pub fn press(hand: Hand) {
  if @phase == :building and (@holder is none or @holder == Hand.click) { @holder = hand }
}

// Only the hand that began a hold can end it, so that a second finger doesn't skip a gap.
pub fn let_go(hand: Hand) {
  if @holder != hand { return }
  @holder = none
  move_on()
}

// Ends the hold without fixing the bridge, so that the player can carry on with it.
pub fn interrupt() { @holder = none }

// The browser has taken this hand off the button.
pub fn cancel(hand: Hand) {
  if @holder == hand { interrupt() }
}

pub fn move_on() {
  if @phase != :building or @is_holding { return }
  @motion.note_release(@game)
  @game.release()
  sound.release(@game.trail.uses_bridge(@game.bridges.size - 1))
  if @phase == :building { @forecasts = [forecast(@game, 0)] }
}

fn forecast(played: Game, ants: Size) -> Int { best_food_with(played.branch, played.bridges, ants) }

// A key that's let go in another window is never reported.
task notice_leaving {
  loop {
    await Window.wait_for(["blur"])
    interrupt()
  }
}

task march {
  var last_frame = await Window.next_frame()
  loop {
    now = await Window.next_frame()
    advance(min((now - last_frame) / 1000.0, longest_frame))
    last_frame = now
  }
}

fn advance(seconds: F64) {
  stride = (seconds * speed() * F64(pace)).round().to_int_clamped(0)
  joined = @game.march(stride, @is_holding)
  @motion.now += seconds
  for pose in poses_on(@game.branch, @game.trail, joined) {
    @motion.enlist(@game.bridges.size, pose)
    @forecasts.push(forecast(@game, @forecasts.size))
  }

  if not joined.is_empty() and @payoff is some(payoff) { sound.recruit(payoff, @game.recruits) }
  if @phase == :finished and @review is none { finish() }
}

fn finish() {
  outcome = review_of(@game.branch, @game.bridges)
  progress.record(@level, outcome.stars())
  sound.fanfare(outcome.stars())
  @review = outcome
}

// The day of foraging passes in a few seconds, speeding up from dawn and slowing toward dusk.
fn speed() -> F64 {
  if @is_holding { return holding_speed }
  from_twilight = in_paces(min(@game.foraged, day_march - @game.foraged))
  min(marching_speed + 1.6 * F64(from_twilight), time_lapse_speed)
}
