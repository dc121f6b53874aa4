// The player's own try at the cab that they're watching.
import ./dispatch/shift { Credit }
import ./game
import ./geometry/shape { Pose }
import ./geometry/vector { Vector }
import ./hands/hold { Grasp, Hold }
import ./hands/keys { Nudge }
import ./hands/trial { Trial }
import ./hands/yard { Yard }
import ./projector

pub data Try { trial: Trial, stage: Stage }

// A try goes through these in order. The load is earned as the case leaves the player's hands, and
// it's `being_pushed` only while the musician first eases it in, if they do. Once it's loaded, the
// try lasts for as long as its own film is showing.
pub type Stage = in_hand(Handling) | being_pushed(Credit) | loaded(Credit)

// The case is left short if it was let go within reach of a push, but none came, and it hasn't
// moved since.
pub data Handling { hold: Hold = Hold(), is_left_short: Bool = false }

pub var current: Try? = none

// A try is only ever at the cab that's being watched, and after the verdict.
tested claim if @current?.trial is some(it) {
  game.is_revealed and projector.film?.place == it.route.place and it.route.fare == game.lineup.fare
}

// The case leaves the player's hands just when it's in.
tested claim if @current is some(it) { (it.stage is :in_hand(_)) != it.trial.route.is_in() }

pub live yard: Yard? = if @current is none { none } else { watched_yard() }

// Where the case is, for as long as it's in the player's hands.
pub live held: Pose? = if @current is some(it) and it.stage is :in_hand(_) {
  it.trial.route.end()
} else {
  none
}

// The case is in the player's hands, or in the musician's.
pub live is_under_way = @current is some(it) and it.stage is not :loaded(_)

fn watched_yard() -> Yard? { Yard(game.lineup.fare, try projector.film?.place) }

pub fn begin() {
  film = projector.film else return
  if not projector.is_playing and film.way_so_far(projector.seconds) is some(shown) {
    taken = Trial.taking_over(game.lineup, film.place, shown)

    // A way goes on a little after the case is in, by when there's nothing left to take over.
    if not taken.route.is_in() { return take_hold(taken) }
  }

  start_again()
}

pub fn start_again() {
  take_hold(Trial.from_pavement(game.lineup, projector.film?.place else return))
}

fn take_hold(take trial: Trial) {
  if not game.is_revealed { return }
  projector.pause()
  @current = Try { trial, stage: :in_hand(Handling {}) }
  game.scroll_to_street()
}

pub fn end() { @current = none }

pub fn undo() {
  move((trial, handling) => {
    handling.hold = Hold()
    trial.undo()
  })
}

pub fn press(nudge: Nudge, is_repeat: Bool) {
  move((trial, _) => nudge.apply(edit trial, is_repeat))
}

pub fn grab(grasp: Grasp, pointer: Int, point: Vector) {
  move((trial, handling) => handling.hold.grab(edit trial, grasp, pointer, point))
}

pub fn pull(pointer: Int, point: Vector) {
  if @current?.stage is some(:in_hand(it)) and it.hold.is_dragged_by(pointer) {
    move((trial, handling) => handling.hold.pull(edit trial, point))
  }
}

pub fn let_go(pointer: Int) {
  move((trial, handling) => {
    was_last = handling.hold.release(pointer)
    if not was_last { return }
    trial.let_go()
    handling.is_left_short = trial.route.is_nearly_in_at(trial.route.end())
  })
}

// This is for a touch that the phone interrupts, which isn't letting go.
pub fn lose_hold(pointer: Int) {
  move((_, handling) => { _ = handling.hold.release(pointer) })
}

// Makes a move if the case is in the player's hands, and goes on to the next stage if it's then in.
fn move(make: fn(edit Trial, edit Handling)) {
  before = @held else return
  if edit @current is some(it) and edit it.stage is :in_hand(handling) {
    make(edit it.trial, edit handling)
    if it.trial.route.end() != before { handling.is_left_short = false }
  }

  if @current?.trial is some(it) and it.route.is_in() {
    credit = game.credit(it)
    projector.show_own(game.lineup, it.route, it.pushed)
    enter(if @is_going_in { :being_pushed(credit) } else { :loaded(credit) })
  }
}

fn enter(take stage: Stage) {
  if edit @current is some(it) { it.stage = stage }
}

live is_going_in =
  projector.is_playing and projector.film is some(it) and projector.seconds < it.climax()

task see_it_in {
  run while @current?.stage is some(:being_pushed(_)) and not @is_going_in

  if @current?.stage is some(:being_pushed(credit)) { enter(:loaded(credit)) }
}
