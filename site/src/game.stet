// The state of the game, and the moves that change it.
import router
import ./dispatch/docket { Docket }
import ./dispatch/lineup { Lineup }
import ./dispatch/shift { Shift }
import ./frames { next_tick }
import ./projector
import ./rules/fare { Place }
import ./settings

// No pick is taken while the cabs pull up, so the second half of a double click can't make one.
const arrival = 900ms

// The pick is none if the time ran out.
pub type Phase = welcome | arriving | choosing | reviewing(pick: Place?) | finished

pub var phase = Phase.welcome
pub var shift = Shift(linked_docket() else random_docket())

// The fare on the street, and which of the shift's rounds it belongs to.
pub var lineup: Lineup = @shift.docket.lineup(0)
pub var round = 0

// This counts every set of cabs that has pulled up, so that a view can tell one from the next.
pub var arrivals = 0

pub var seconds_left = 0.0

pub live is_revealed = @phase is :reviewing(_) and projector.has_told

// A friend's link names the fares that they answered.
pub fn linked_docket() -> Docket? { Docket.read(try router.query("shift")) }

fn random_docket() -> Docket { Docket(Random.below(1_000_000)) }

pub fn start() {
  if @phase == :finished { @shift = Shift(random_docket()) }
  if @phase is :welcome | :finished { call_cabs() }
}

pub fn go_on() {
  if @phase is not :reviewing(_) or projector.has_just_told { return }
  if not @is_revealed { return projector.skip_to_end() }
  if @shift.is_over() { @phase = :finished } else { call_cabs() }
}

// Goes back from the report to one of its fares. Going on from there returns to the report.
pub fn revisit(index: Int) {
  if @phase != :finished { return }
  played = @shift.rounds[index]
  @lineup = played.lineup
  @round = index
  @phase = :reviewing(played.pick)
  projector.show(@lineup, played.pick)
  scroll_to_street()
}

fn call_cabs() {
  projector.clear()
  @lineup = @shift.ask()
  @round = @shift.rounds.size
  @arrivals += 1
  @seconds_left = F64(settings.seconds_to_choose)
  @phase = :arriving
  scroll_to_street()
}

// On a phone, the player may have scrolled down to read.
fn scroll_to_street() { Window.scroll_to("top") }

// The first cab that's chosen is the player's answer. Once they've had the verdict, they can watch
// any.
pub fn choose(place: Place) {
  if @phase == :choosing {
    @shift.answer(place)
    @phase = :reviewing(place)
    projector.show(@lineup, place)
  } else if @is_revealed {
    projector.show(@lineup, place)
  }
}

task pull_up {
  run while @phase == :arriving

  await sleep(arrival)
  @phase = :choosing
}

task run_meter {
  run while @phase == :choosing

  var last = await Window.next_frame()
  while @seconds_left > 0.0 {
    passed = await next_tick(edit last)
    @seconds_left = max(@seconds_left - passed, 0.0)
  }

  @shift.time_out()
  projector.show(@lineup, @lineup.fare.answer)
  projector.tell()  // There's no suspense to keep.
  @phase = :reviewing(none)
}
