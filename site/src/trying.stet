// The player's own try at the cab that they're watching.
import widgets/shortcuts { Command }
import ./dispatch/layout { is_turned }
import ./dispatch/shift { Credit }
import ./game
import ./geometry/position { position, short_way_round }
import ./geometry/shape { Pose, nearest }
import ./geometry/vector { Vector }
import ./hands/steering { notch }
import ./hands/trial { Trial }
import ./hands/yard { Yard }
import ./projector

// Once the case is in, the try lasts for as long as its own film is showing.
pub var trial: Trial? = none

// A try is only ever at the cab that's being watched, and after the verdict.
tested claim if @trial is some(it) {
  game.is_revealed and projector.film?.place == it.route.place and it.route.fare == game.lineup.fare
}

// This is none until the load is earned.
pub var credit: Credit? = none

// The musician is still easing the case in. A replay of the push doesn't count.
pub var is_being_pushed = false

// The case was let go within reach of a push, but none came, and it hasn't moved since.
pub var is_left_short = false

live is_going_in =
  projector.is_playing and projector.film is some(it) and projector.seconds < it.climax()

task see_it_in {
  run while @is_being_pushed and not @is_going_in

  @is_being_pushed = false
}

pub live yard: Yard? = if @trial is none { none } else { watched_yard() }

// Where the case is, for as long as it's in the player's hands.
pub live held: Pose? = if @trial is some(it) and not it.route.is_in() {
  it.route.end()
} else {
  none
}

// The case is in the player's hands, or in the musician's.
pub live is_under_way = @held is not none or @is_being_pushed

fn watched_yard() -> Yard? { Yard(game.lineup.fare, try projector.film?.place) }

pub fn begin() {
  film = projector.film else return
  if not projector.is_playing and film.way_so_far(projector.seconds) is some(shown) {
    taken = Trial.taking_over(game.lineup, film.place, shown)

    // A way goes on a little after the case is in, by when there's nothing left to take over.
    if not taken.route.is_in() { return take_hold(taken) }
  }

  start_again()
}

pub fn start_again() {
  take_hold(Trial.from_pavement(game.lineup, projector.film?.place else return))
}

fn take_hold(take fresh: Trial) {
  if not game.is_revealed { return }
  projector.pause()
  (@trial, @credit, @drag, @holders) = (fresh, none, none, [])
  @is_left_short = false
  game.scroll_to_street()
}

pub fn end() { (@trial, @is_being_pushed) = (none, false) }

pub fn undo() {
  (@drag, @holders) = (none, [])
  move(it => it.undo())
}

// What a key does on the screen, in millimeters or in tenths of a degree clockwise.
pub data Nudge { right: Int = 0, down: Int = 0, turn: Int = 0 }

// These stay on once the case is in, so that a press too many doesn't scroll the page.
pub live keys: List<Command<Nudge>> = if @trial is none {
  []
} else {
  keys_for("", 10) + keys_for("shift+", 1)
}

fn keys_for(modifier: Str, size: Int) -> List<Command<Nudge>> {
  [
    Command { id: Nudge { right: -size }, label: "Move left", keys: "{modifier}left" },
    Command { id: Nudge { right: size }, label: "Move right", keys: "{modifier}right" },
    Command { id: Nudge { down: -size }, label: "Move up", keys: "{modifier}up" },
    Command { id: Nudge { down: size }, label: "Move down", keys: "{modifier}down" },
    Command { id: Nudge { turn: -size }, label: "Turn counterclockwise", keys: "{modifier}q" },
    Command { id: Nudge { turn: size }, label: "Turn clockwise", keys: "{modifier}e" },
  ]
}

// A held key's repeats belong to its first press.
pub fn press(nudge: Nudge, is_repeat: Bool) {
  sense = if is_turned(@trial?.route.place else return) { -1 } else { 1 }
  move(it => {
    if not is_repeat { it.begin_move() }
    if nudge.turn == 0 {
      it.push(sense * nudge.right, sense * nudge.down)
    } else {
      it.turn(nudge.turn)
    }
  })
}

pub type Grasp = body | handle

// The case keeps this offset, or this angle, from the pointer whenever nothing is in its way.
type Lead = offset(Vector) | angle(F64)
data Drag { pointer: Int, lead: Lead }

var drag: Drag? = none

// Each pointer that's down on the case or its handle, even if it isn't the one that drags.
var holders: List<Int> = []

// Points are in the cab's frame. While one finger has the case, another is ignored.
pub fn grab(grasp: Grasp, pointer: Int, point: Vector) {
  if not @holders.has(pointer) { @holders.push(pointer) }
  if @drag is some(it) and it.pointer != pointer { return }
  case = position(@held else return)
  lead: Lead = match grasp {
    :body => :offset(case.at - point)
    :handle => :angle(case.radians - (point - case.at).radians())
  }

  @drag = Drag { pointer, lead }
  move(it => it.begin_move())
}

pub fn pull(pointer: Int, point: Vector) {
  (case, current) = (position(@held else return), @drag else return)
  if current.pointer != pointer { return }
  match current.lead {
    :offset(offset) => move(it => it.drag(nearest(point.x + offset.x), nearest(point.y + offset.y)))
    :angle(angle) => {
      turn = short_way_round((point - case.at).radians() + angle - case.radians)
      move(it => it.turn(nearest(turn / notch)))
    }
  }
}

pub fn let_go(pointer: Int) {
  is_last = @holders == [pointer]
  lose_hold(pointer)
  if not is_last { return }
  move(it => it.let_go())
  @is_left_short = @held is some(pose) and @trial is some(it) and it.route.is_nearly_in_at(pose)
}

// By itself, this is for a touch that the phone interrupts.
pub fn lose_hold(pointer: Int) {
  @holders.retain(it => it != pointer)
  if @drag?.pointer == pointer { @drag = none }
}

fn move(make: fn(edit Trial)) {
  before = @held else return
  if edit @trial is some(it) { make(edit it) }
  if @held != before { @is_left_short = false }
  if @trial is some(it) and it.route.is_in() {
    @credit = game.credit(it)
    projector.show_own(game.lineup, it.route, it.pushed)
    @is_being_pushed = @is_going_in
  }
}
