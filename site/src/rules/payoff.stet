// What the latest recruit did for the colony, as far as the player is told.
import ./game { Game }
import ./levels { Light }
import ./point { in_paces }
import ./trail { shortest_trail }

pub type Payoff = short_by(ants: Int) | food(milligrams: Int) | trail(paces_saved: Int)

// `forecasts[n]` is the forecast from when the current bridge had n ants.
pub fn latest_payoff(game: Game, forecasts: [Int], light: Light) -> Payoff? {
  gap = game.branch.gaps[try game.current_place()]
  ants = game.recruits
  if ants == 0 { return none }
  if ants < gap.ants_to_span() { return :short_by(gap.ants_to_span() - ants) }
  match light {
    :day => :food(forecasts[ants] - forecasts[ants - 1])
    :night => :trail(in_paces(length_with(game, ants - 1) - length_with(game, ants)))
  }
}

// How much more food skipping the gap would have gathered, if a recruit's gain would hide that.
pub fn Payoff.behind_skipping(self, forecasts: [Int]) -> Int? {
  require not forecasts.is_empty()

  // A losing bridge is never simply praised, and one that isn't losing is never said to be.
  spec loss = forecasts[0] - forecasts[forecasts.size - 1]
  claim (result is not none) == (loss > 0 and @mood() is :paying | :fading)
  claim if result is some(milligrams) { milligrams == loss }

  :food(gain) = self else return none
  behind = forecasts[0] - forecasts[forecasts.size - 1]
  if gain >= 0 and behind > 0 { behind } else { none }
}

// How long the trail would be if the current bridge were finished with this many ants.
pub fn length_with(game: Game, ants: Size) -> Int {
  shortest_trail(game.branch, game.bridges + [ants]).length
}

pub fn Payoff.label(self) -> Text {
  match self {
    :short_by(ants) => "{ants} more to span"
    :food(milligrams) if milligrams < 0 => "−{-milligrams} mg"
    :food(milligrams) => "+{milligrams} mg"
    :trail(paces) if paces < 0 => "{(-paces).with_noun("pace")} longer"
    :trail(paces) => "{paces.with_noun("pace")} shorter"
  }
}

pub type Mood = neutral | paying | fading | costing

pub fn Payoff.mood(self) -> Mood {
  match self {
    :food(amount) | :trail(amount) if amount < 0 => :costing
    :food(milligrams) if milligrams <= 5 => :fading
    :food(_) => :paying
    :short_by(_) | :trail(_) => :neutral
  }
}
