// One game: ten fares, each with a tighter margin than the last.
import json { Json }
import ../rules/cab { Cab }
import ../rules/fare { Place }
import ../rules/route { Route }
import ../rules/score { Outcome, judge }
import ../rules/way { is_way_in }
import ./docket { Docket, fare_count }
import ./lineup { Lineup, has_margin }

pub data Round { lineup: Lineup, pick: Place, is_loaded_by_hand: Bool = false }

pub fn Round.outcome(self) -> Outcome { judge(@lineup.fare, @pick) }

// What a player would know a fare again by. Two draws now and then give the same cabs.
data Sight { round: Size, cabs: List<Cab> }
Sight is Json

fn sight(round: Size, lineup: Lineup) -> Sight {
  Sight { round, cabs: lineup.fare.offers.map(offer => offer.cab) }
}

// A fare that runs out of time says nothing about the player, so it's only noted in `missed`, and
// another takes its place on the docket.
pub type Shift {
  opening: Docket,  // This is the docket as it was before any timeouts.
  pub readonly docket: Docket,
  pub readonly rounds: List<Round> = [],
  missed: List<Sight> = [],
  asked: Lineup? = none,  // This is the fare that's waiting for an answer.
}
  claim @rounds.size <= fare_count
  // The docket gives exactly the cases and cabs that the player was scored on, in order.
  claim every index, round in @rounds { @docket.gives(index, round.lineup) }
  claim if @asked is some(lineup) { @docket.gives(@rounds.size, lineup) }
  // Nobody is asked or scored on a fare that they've seen and left unanswered.
  claim every index, round in @rounds { not @missed.has(sight(index, round.lineup)) }
  claim if @asked is some(lineup) { not @missed.has(sight(@rounds.size, lineup)) }

pub fn Shift.new(take docket: Docket) -> Shift {
  // A friend starts on the sender's fares, with none of their timeouts.
  claim result.docket == docket and result.rounds.is_empty() and result.timeouts() == 0

  Shift { opening: docket, docket }
}

pub fn Shift.is_over(self) -> Bool { @rounds.size == fare_count }

pub fn Shift.timeouts(self) -> Size { @missed.size }

pub fn Shift.outcomes(self) -> List<Outcome> { @rounds.map(round => round.outcome()) }

pub fn Shift.ask(edit self) -> Lineup {
  require not @is_over() and @asked is none
  claim has_margin(result.fare, 100 - 10 * @rounds.size)
  claim @asked == result and @rounds == old @rounds and @missed == old @missed

  // Until its time has run out once, a round's fare is the one that the link named.
  claim if not @missed.any(it => it.round == @rounds.size) { @docket == old @docket }
  claim @docket.differs_only_at(@rounds.size, old @docket)

  round = @rounds.size
  var lineup = @docket.lineup(round)
  while @missed.has(sight(round, lineup)) {
    @docket.redraw(round)
    lineup = @docket.lineup(round)
  }

  @asked = lineup
  lineup
}

pub fn Shift.answer(edit self, pick: Place) {
  claim old @asked is some(lineup) and @rounds == old @rounds + [Round { lineup, pick }]
  claim @missed == old @missed

  // So a link gives away no picks.
  claim @docket == old @docket

  @rounds.push(Round { lineup: @asked.take() else panic("no fare is being asked"), pick })
}

pub fn Shift.time_out(edit self) {
  claim @rounds == old @rounds and @timeouts() == old @timeouts() + 1
  claim old @asked is some(lineup) and @missed == old @missed + [sight(@rounds.size, lineup)]
  claim @docket.differs_only_at(@rounds.size, old @docket)

  @missed.push(sight(@rounds.size, @asked.take() else panic("no fare is being asked")))
  @docket.redraw(@rounds.size)
}

pub fn Shift.loaded_by_hand(self) -> Size { @rounds.count(round => round.is_loaded_by_hand) }

// Whether a load by hand counts, and if not, why.
pub type Credit = counted | timed_out | larger_cab | taken_over | counted_before

pub fn Shift.credit(edit self, route: Route, is_taken_over: Bool) -> Credit {
  require route.is_in()

  // No try changes a pick, a timeout or the link, and so none changes the title.
  claim @docket == old @docket and @missed == old @missed and @rounds.size == old @rounds.size
  claim every i, round in old @rounds {
    @rounds[i].lineup == round.lineup and @rounds[i].pick == round.pick
  }

  // A fare gains its mark only by a way into its own smallest cab, and never loses it.
  claim every i, round in old @rounds {
    fare = round.lineup.fare
    if @rounds[i].is_loaded_by_hand != round.is_loaded_by_hand {
      result == :counted
        and @rounds[i].is_loaded_by_hand
        and not is_taken_over
        and fare == route.fare
        and route.place == fare.answer
        and is_way_in(fare.shape, fare.offers[fare.answer].cab, route.poses)
    }
  }

  // Such a load always leaves its fare marked.
  claim if not is_taken_over
      and route.place == route.fare.answer
      and any round in old @rounds { round.lineup.fare == route.fare } {
    any round in @rounds { round.lineup.fare == route.fare and round.is_loaded_by_hand }
  }

  index = @rounds.find_where(round => round.lineup.fare == route.fare) else return :timed_out
  if route.place != route.fare.answer { return :larger_cab }
  if is_taken_over { return :taken_over }
  if @rounds[index].is_loaded_by_hand { return :counted_before }
  @rounds[index].is_loaded_by_hand = true
  :counted
}

// What the browser keeps of a shift. It has no verdicts or ways in, so each fare that comes back is
// made and checked afresh.
pub type Bookmark {
  opening: Docket,
  docket: Docket,
  picks: List<Place>,
  missed: List<Sight>,
  by_hand: List<Bool> = [],  // This has one for each pick, unless an older page kept it.
} where picks.size <= fare_count and by_hand.size <= picks.size

pub Bookmark is Json

pub fn Bookmark.answered(self) -> Size { @picks.size }

// Whether this is the link that the shift began from, or the one that it would send.
pub fn Bookmark.is_for(self, link: Docket) -> Bool { link == @opening or link == @docket }

pub fn Bookmark.has_answers_of(self, other: Bookmark) -> Bool {
  @docket == other.docket and @picks == other.picks and @missed == other.missed
}

// The shift as it would stand if the player left now.
pub fn Shift.bookmark(self) -> Bookmark {
  // No answer or load by hand is lost or changed. A fare that's showing is one more timeout, and so
  // can't come back.
  claim Shift.resume(result) returns _
    and Shift.resume(result) is some(resumed)
    and resumed.rounds == @rounds
    and resumed.docket.differs_only_at(@rounds.size, @docket)
    and if @asked is some(lineup) {
      resumed.missed == @missed + [sight(@rounds.size, lineup)]
    } else {
      resumed.missed == @missed and resumed.docket == @docket
    }

  var left = copy self
  if @asked is not none { left.time_out() }
  picks = @rounds.map(round => round.pick)
  by_hand = @rounds.map(round => round.is_loaded_by_hand)
  Bookmark { opening: @opening, docket: left.docket, picks, missed: left.missed, by_hand }
}

// This is none if the bookmark has a pick for a fare that timed out, which only damage can do.
pub fn Shift.resume(bookmark: Bookmark) -> Shift? {
  Bookmark { opening, docket, picks, missed, by_hand } = bookmark
  var rounds = List<Round>()
  for index, pick in picks {
    lineup = docket.lineup(index)
    if missed.has(sight(index, lineup)) { return none }
    rounds.push(Round { lineup, pick, is_loaded_by_hand: by_hand.get(index) == true })
  }

  Shift { opening, docket, rounds, missed }
}
