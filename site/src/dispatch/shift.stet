// One game: ten fares, each with a tighter margin than the last.
import ../rules/fare { Place }
import ../rules/score { Outcome, judge }
import ./docket { Docket, fare_count }
import ./lineup { Lineup, has_margin }

pub data Round { lineup: Lineup, pick: Place }

pub fn Round.outcome(self) -> Outcome { judge(@lineup.fare, @pick) }

// A fare that runs out of time says nothing about the player, so it's only counted in `timeouts`,
// and another takes its place on the docket.
pub type Shift {
  pub readonly docket: Docket,
  pub readonly rounds: List<Round> = [],
  pub readonly timeouts: Size = 0,
  asked: Lineup? = none,  // This is the fare that's waiting for an answer.
}
  claim @rounds.size <= fare_count
  // The docket gives exactly the cases and cabs that the player was scored on, in order.
  claim every index, round in @rounds { @docket.gives(index, round.lineup) }
  claim if @asked is some(lineup) { @docket.gives(@rounds.size, lineup) }

pub fn Shift.new(take docket: Docket) -> Shift { Shift { docket } }

pub fn Shift.is_over(self) -> Bool { @rounds.size == fare_count }

pub fn Shift.outcomes(self) -> List<Outcome> { @rounds.map(round => round.outcome()) }

pub fn Shift.ask(edit self) -> Lineup {
  require not @is_over() and @asked is none
  claim has_margin(result.fare, 100 - 10 * @rounds.size)
  claim @asked == result and @rounds == old @rounds and @timeouts == old @timeouts
  claim @docket == old @docket

  lineup = @docket.lineup(@rounds.size)
  @asked = lineup
  lineup
}

pub fn Shift.answer(edit self, pick: Place) {
  claim old @asked is some(lineup) and @rounds == old @rounds + [Round { lineup, pick }]
  claim @timeouts == old @timeouts

  // So a link gives away no picks.
  claim @docket == old @docket

  @rounds.push(Round { lineup: @asked.take() else panic("no fare is being asked"), pick })
}

pub fn Shift.time_out(edit self) {
  require @asked is not none
  claim @rounds == old @rounds and @timeouts == old @timeouts + 1

  @asked = none
  @timeouts += 1
  @docket.redraw(@rounds.size)
}
