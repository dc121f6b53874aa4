// One game: ten fares, each with a tighter margin than the last.
import random
import ../rules/fare { Place }
import ../rules/score { Outcome, judge }
import ./instruments { Instrument }
import ./lineup { Lineup, Margin, has_margin, line_up }

pub const fare_count = 10

// The same number always gives the same fares, so that a friend can try them.
pub type ShiftNumber = Int where 0 <= it < 1_000_000

pub data Round { lineup: Lineup, pick: Place }

pub fn Round.outcome(self) -> Outcome { judge(@lineup.fare, @pick) }

// A fare that runs out of time says nothing about the player, so it's only counted in `timeouts`,
// and another takes its place.
pub type Shift {
  pub readonly number: ShiftNumber,
  pub readonly rounds: List<Round> = [],
  pub readonly timeouts: Size = 0,
  retries: Size = 0,  // These are the timeouts since the last answer.
}
  claim @rounds.size <= fare_count

pub fn Shift.new(number: ShiftNumber) -> Shift { Shift { number } }

pub fn Shift.is_over(self) -> Bool { @rounds.size == fare_count }

pub fn Shift.outcomes(self) -> List<Outcome> { @rounds.map(round => round.outcome()) }

// The margin starts at 10 cm, and loses one with each fare that's answered.
pub fn margin_at(round: Int) -> Margin {
  require 0 <= round < fare_count

  10 * (fare_count - round)
}

pub fn Shift.next_lineup(self) -> Lineup {
  require not @is_over()
  claim has_margin(result.fare, 100 - 10 * @rounds.size)

  round = @rounds.size
  var rng = random.stream(@number, 1 + round + fare_count * @retries)
  line_up(running_order(@number)[round], margin_at(round), edit rng)
}

// The bass opens and closes the shift, and every other case comes once in between.
fn running_order(number: ShiftNumber) -> List<Instrument> {
  var others = Instrument.all.filter(it => it != :double_bass)
  var rng = random.stream(number, 0)
  rng.shuffle(edit others)
  [Instrument.double_bass] + others + [Instrument.double_bass]
}

pub fn Shift.record(edit self, take round: Round) {
  require not @is_over()
  claim @rounds == old @rounds + [round] and @timeouts == old @timeouts

  @rounds.push(round)
  @retries = 0
}

pub fn Shift.time_out(edit self) {
  claim @rounds == old @rounds and @timeouts == old @timeouts + 1

  @timeouts += 1
  @retries += 1
}
