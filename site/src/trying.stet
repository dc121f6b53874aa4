// The player's own try at the cab that they're watching.
import ./dispatch/shift { Credit }
import ./game
import ./geometry/shape { Pose }
import ./geometry/vector { Vector }
import ./hands/hold { Grasp, Hold }
import ./hands/keys { Nudge }
import ./hands/trial { Trial }
import ./hands/yard { Yard }
import ./projector

// Once the case is in, the try lasts for as long as its own film is showing.
pub var trial: Trial? = none

// A try is only ever at the cab that's being watched, and after the verdict.
tested claim if @trial is some(it) {
  game.is_revealed and projector.film?.place == it.route.place and it.route.fare == game.lineup.fare
}

// This is none until the load is earned.
pub var credit: Credit? = none

// The musician is still easing the case in. A replay of the push doesn't count.
pub var is_being_pushed = false

// The case was let go within reach of a push, but none came, and it hasn't moved since.
pub var is_left_short = false

live is_going_in =
  projector.is_playing and projector.film is some(it) and projector.seconds < it.climax()

task see_it_in {
  run while @is_being_pushed and not @is_going_in

  @is_being_pushed = false
}

pub live yard: Yard? = if @trial is none { none } else { watched_yard() }

// Where the case is, for as long as it's in the player's hands.
pub live held: Pose? = if @trial is some(it) and not it.route.is_in() {
  it.route.end()
} else {
  none
}

// The case is in the player's hands, or in the musician's.
pub live is_under_way = @held is not none or @is_being_pushed

fn watched_yard() -> Yard? { Yard(game.lineup.fare, try projector.film?.place) }

pub fn begin() {
  film = projector.film else return
  if not projector.is_playing and film.way_so_far(projector.seconds) is some(shown) {
    taken = Trial.taking_over(game.lineup, film.place, shown)

    // A way goes on a little after the case is in, by when there's nothing left to take over.
    if not taken.route.is_in() { return take_hold(taken) }
  }

  start_again()
}

pub fn start_again() {
  take_hold(Trial.from_pavement(game.lineup, projector.film?.place else return))
}

fn take_hold(take fresh: Trial) {
  if not game.is_revealed { return }
  projector.pause()
  (@trial, @credit, @hold) = (fresh, none, Hold())
  @is_left_short = false
  game.scroll_to_street()
}

pub fn end() { (@trial, @is_being_pushed) = (none, false) }

pub fn undo() {
  @hold = Hold()
  move(it => it.undo())
}

pub fn press(nudge: Nudge, is_repeat: Bool) { move(it => nudge.apply(edit it, is_repeat)) }

var hold = Hold()

pub fn grab(grasp: Grasp, pointer: Int, point: Vector) {
  move(it => @hold.grab(edit it, grasp, pointer, point))
}

pub fn pull(pointer: Int, point: Vector) {
  if @hold.is_dragged_by(pointer) { move(it => @hold.pull(edit it, point)) }
}

pub fn let_go(pointer: Int) {
  is_last = @hold.is_only(pointer)
  lose_hold(pointer)
  if not is_last { return }
  move(it => it.let_go())
  @is_left_short = @held is some(pose) and @trial is some(it) and it.route.is_nearly_in_at(pose)
}

// By itself, this is for a touch that the phone interrupts.
pub fn lose_hold(pointer: Int) { @hold.release(pointer) }

fn move(make: fn(edit Trial)) {
  before = @held else return
  if edit @trial is some(it) { make(edit it) }
  if @held != before { @is_left_short = false }
  if @trial is some(it) and it.route.is_in() {
    @credit = game.credit(it)
    projector.show_own(game.lineup, it.route, it.pushed)
    @is_being_pushed = @is_going_in
  }
}
