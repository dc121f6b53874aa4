// The state of the game, and the moves that change it.
import router
import ./dispatch/docket { Docket, fare_count }
import ./dispatch/lineup { Lineup }
import ./dispatch/shift { Bookmark, Credit, Shift }
import ./frames { next_tick }
import ./hands/trial { Trial }
import ./kept
import ./projector
import ./rules/fare { Place }
import ./settings
import ./trying

// No pick is taken while the cabs pull up, so the second half of a double click can't make one.
const arrival = 900ms

// The pick is none if the time ran out.
pub type Phase = welcome | arriving | choosing | reviewing(pick: Place?) | finished

pub var phase = Phase.welcome

// Nothing reads this, or the fare below, until a shift has been begun or carried on.
pub var shift = Shift(Docket(0))

// The fare on the street, and which of the shift's rounds it belongs to.
pub var lineup: Lineup = @shift.docket.lineup(0)
pub var round = 0

// This counts every set of cabs that has pulled up, so that a view can tell one from the next.
pub var arrivals = 0

pub var seconds_left = 0.0

pub live is_revealed = @phase is :reviewing(_) and projector.has_told

// A friend's link names the fares that they answered. It's on offer unless it's for the kept shift.
pub live invitation = link_to_other_fares()

// Otherwise the page offers the kept shift, if there is one.
pub live bookmark: Bookmark? = if @invitation is none { kept.bookmark } else { none }

fn link_to_other_fares() -> Docket? {
  link = try Docket.read(try router.query("shift"))
  if kept.bookmark is some(it) and it.is_for(link) { none } else { link }
}

pub fn start() {
  if @phase is not (:welcome | :finished) { return }
  @shift = Shift(@invitation else Docket(Random.below(1_000_000)))
  call_cabs()
}

pub fn carry_on() {
  if @phase != :welcome { return }
  @shift = Shift.resume(@bookmark else return) else return kept.forget()
  take_next_step()
}

// This runs as the page opens, and also if another tab finishes the shift.
task reopen_report {
  run while @phase == :welcome and @bookmark?.answered() == fare_count

  carry_on()
}

// A page that's brought back still has the shift as it was left, and would save that over a newer
// one. So it starts from the first screen, as a reload does.
task catch_up {
  loop {
    if await kept.changes_while_away() {
      trying.end()
      projector.clear()
      @phase = :welcome
    }
  }
}

// A link is used up once the first screen has gone. If it stayed in the address, a reload during a
// later shift would offer its fares again.
task drop_link {
  run while @phase != :welcome

  if router.query("shift") is not none { router.replace("?") }
}

pub fn go_on() {
  if @phase is not :reviewing(_) or projector.has_just_told { return }
  if @is_revealed { take_next_step() } else { projector.skip_to_end() }
}

fn take_next_step() {
  trying.end()
  if @shift.is_over() { @phase = :finished } else { call_cabs() }
}

// Goes back from the report to one of its fares. Going on from there returns to the report.
pub fn revisit(index: Int) {
  if @phase != :finished { return }
  played = @shift.rounds[index]
  @lineup = played.lineup
  @round = index
  @phase = :reviewing(played.pick)
  projector.show(@lineup, played.pick)
  projector.tell()
  scroll_to_street()
}

fn call_cabs() {
  projector.clear()
  @lineup = @shift.ask()
  kept.save(@shift)
  @round = @shift.rounds.size
  @arrivals += 1
  @seconds_left = F64(settings.seconds_to_choose)
  @phase = :arriving
  scroll_to_street()
}

// On a phone, the player may have scrolled down to read.
pub fn scroll_to_street() { Window.scroll_to("top") }

// The first cab that's chosen is the player's answer. Once they've had the verdict, they can watch
// any.
pub fn choose(place: Place) {
  if @phase == :choosing {
    @shift.answer(place)
    kept.save(@shift)
    @phase = :reviewing(place)
    projector.show(@lineup, place)
  } else if @is_revealed {
    trying.end()
    projector.show(@lineup, place)
  }
}

pub fn credit(loaded: Trial) -> Credit {
  earned = @shift.credit(loaded.route, loaded.is_taken_over)
  if earned == :counted { kept.save_load_by_hand(@shift) }
  earned
}

pub fn step_back() {
  trying.end()
  projector.step_back()
}

task pull_up {
  run while @phase == :arriving

  await sleep(arrival)
  @phase = :choosing
}

task run_meter {
  run while @phase == :choosing

  var last = await Window.next_frame()
  while @seconds_left > 0.0 {
    passed = await next_tick(edit last)
    @seconds_left = max(@seconds_left - passed, 0.0)
  }

  @shift.time_out()  // The bookmark has counted this since the fare was shown.
  projector.show(@lineup, @lineup.fare.answer)
  projector.tell_unasked()  // There's no suspense to keep.
  @phase = :reviewing(none)
}
