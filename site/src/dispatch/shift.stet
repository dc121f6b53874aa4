// One game: ten fares, each with a tighter margin than the last.
import ../rules/cab { Cab }
import ../rules/fare { Place }
import ../rules/score { Outcome, judge }
import ./docket { Docket, fare_count }
import ./lineup { Lineup, has_margin }

pub data Round { lineup: Lineup, pick: Place }

pub fn Round.outcome(self) -> Outcome { judge(@lineup.fare, @pick) }

// What a player would know a fare again by. Two draws now and then give the same cabs.
data Sight { round: Size, cabs: List<Cab> }

fn sight(round: Size, lineup: Lineup) -> Sight {
  Sight { round, cabs: lineup.fare.offers.map(offer => offer.cab) }
}

// A fare that runs out of time says nothing about the player, so it's only noted in `missed`, and
// another takes its place on the docket.
pub type Shift {
  pub readonly docket: Docket,
  pub readonly rounds: List<Round> = [],
  missed: List<Sight> = [],
  asked: Lineup? = none,  // This is the fare that's waiting for an answer.
}
  claim @rounds.size <= fare_count
  // The docket gives exactly the cases and cabs that the player was scored on, in order.
  claim every index, round in @rounds { @docket.gives(index, round.lineup) }
  claim if @asked is some(lineup) { @docket.gives(@rounds.size, lineup) }
  // Nobody is asked or scored on a fare that they've seen and left unanswered.
  claim every index, round in @rounds { not @missed.has(sight(index, round.lineup)) }
  claim if @asked is some(lineup) { not @missed.has(sight(@rounds.size, lineup)) }

pub fn Shift.new(take docket: Docket) -> Shift { Shift { docket } }

pub fn Shift.is_over(self) -> Bool { @rounds.size == fare_count }

pub fn Shift.timeouts(self) -> Size { @missed.size }

pub fn Shift.outcomes(self) -> List<Outcome> { @rounds.map(round => round.outcome()) }

pub fn Shift.ask(edit self) -> Lineup {
  require not @is_over() and @asked is none
  claim has_margin(result.fare, 100 - 10 * @rounds.size)
  claim @asked == result and @rounds == old @rounds and @missed == old @missed

  // Until its time has run out once, a round's fare is the one that the link named.
  claim if not @missed.any(it => it.round == @rounds.size) { @docket == old @docket }

  round = @rounds.size
  var lineup = @docket.lineup(round)
  while @missed.has(sight(round, lineup)) {
    @docket.redraw(round)
    lineup = @docket.lineup(round)
  }

  @asked = lineup
  lineup
}

pub fn Shift.answer(edit self, pick: Place) {
  claim old @asked is some(lineup) and @rounds == old @rounds + [Round { lineup, pick }]
  claim @missed == old @missed

  // So a link gives away no picks.
  claim @docket == old @docket

  @rounds.push(Round { lineup: @asked.take() else panic("no fare is being asked"), pick })
}

pub fn Shift.time_out(edit self) {
  claim @rounds == old @rounds and @timeouts() == old @timeouts() + 1
  claim old @asked is some(lineup) and @missed == old @missed + [sight(@rounds.size, lineup)]

  @missed.push(sight(@rounds.size, @asked.take() else panic("no fare is being asked")))
  @docket.redraw(@rounds.size)
}
