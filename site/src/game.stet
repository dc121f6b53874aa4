// The course of a shift, from one fare to the next. visit.stet decides which shift that is.
import ./dispatch/docket { Docket }
import ./dispatch/lineup { Lineup }
import ./dispatch/shift { Credit, Shift }
import ./frames { next_tick }
import ./hands/trial { Trial }
import ./kept
import ./projector
import ./rules/fare { Place }
import ./settings
import ./trying

// No pick is taken while the cabs pull up, so the second half of a double click can't make one.
const arrival = 900ms

// The pick is none if the time ran out.
pub type Phase = welcome | arriving | choosing | reviewing(pick: Place?) | finished

pub var phase = Phase.welcome

// Nothing reads this, or the fare below, until a shift has been begun or carried on.
pub var shift = Shift(Docket(0))

// The fare on the street, and which of the shift's rounds it belongs to.
pub var lineup: Lineup = @shift.docket.lineup(0)
pub var round = 0

// This counts every set of cabs that has pulled up, so that a view can tell one from the next.
pub var arrivals = 0

pub var seconds_left = 0.0

pub live is_revealed = @phase is :reviewing(_) and projector.has_told

// Goes on with a shift from wherever it stands, which may be its start or its report.
pub fn take_up(take opened: Shift) {
  @shift = opened
  take_next_step()
}

pub fn return_to_welcome() {
  trying.end()
  projector.clear()
  @phase = :welcome
}

pub fn go_on() {
  if @phase is not :reviewing(_) or projector.has_just_told { return }
  if @is_revealed { take_next_step() } else { projector.skip_to_end() }
}

fn take_next_step() {
  trying.end()
  if @shift.is_over() { @phase = :finished } else { call_cabs() }
}

// Goes back from the report to one of its fares. Going on from there returns to the report.
pub fn revisit(index: Int) {
  if @phase != :finished { return }
  played = @shift.rounds[index]
  @lineup = played.lineup
  @round = index
  @phase = :reviewing(played.pick)
  projector.show(@lineup, played.pick)
  projector.tell()
  scroll_to_street()
}

fn call_cabs() {
  projector.clear()
  @lineup = @shift.ask()
  kept.save(@shift)
  @round = @shift.rounds.size
  @arrivals += 1
  @seconds_left = F64(settings.seconds_to_choose)
  @phase = :arriving
  scroll_to_street()
}

// On a phone, the player may have scrolled down to read.
pub fn scroll_to_street() { Window.scroll_to("top") }

// The first cab that's chosen is the player's answer. Once they've had the verdict, they can watch
// any.
pub fn choose(place: Place) {
  if @phase == :choosing {
    @shift.answer(place)
    kept.save(@shift)
    @phase = :reviewing(place)
    projector.show(@lineup, place)
  } else if @is_revealed {
    trying.end()
    projector.show(@lineup, place)
  }
}

pub fn credit(loaded: Trial) -> Credit {
  earned = @shift.credit(loaded.route, loaded.is_taken_over)
  if earned == :counted { kept.save_load_by_hand(@shift) }
  earned
}

pub fn step_back() {
  trying.end()
  projector.step_back()
}

task pull_up {
  run while @phase == :arriving

  await sleep(arrival)
  @phase = :choosing
}

task run_meter {
  run while @phase == :choosing

  var last = await Window.next_frame()
  while @seconds_left > 0.0 {
    passed = await next_tick(edit last)
    @seconds_left = max(@seconds_left - passed, 0.0)
  }

  @shift.time_out()  // The bookmark has counted this since the fare was shown.
  projector.show(@lineup, @lineup.fare.answer)
  projector.tell_unasked()  // There's no suspense to keep.
  @phase = :reviewing(none)
}
