// The mouse or the fingers that have hold of a case. Points are in the cab's frame.
import ../geometry/position { position, short_way_round }
import ../geometry/shape { nearest }
import ../geometry/vector { Vector }
import ./steering { notch }
import ./trial { Trial }

pub type Grasp = body | handle

// The case keeps this offset, or this angle, from the pointer whenever nothing is in its way.
type Lead = offset(Vector) | angle(F64)
data Drag { pointer: Int, lead: Lead }

// `pointers` has each one that is down on the case or its handle, whether or not it drags.
pub type Hold { pointers: List<Int>, drag: Drag? }

pub fn Hold.new() -> Hold { Hold { pointers: [], drag: none } }

pub fn Hold.is_dragged_by(self, pointer: Int) -> Bool { @drag?.pointer == pointer }

// While one finger drags the case, another only holds it.
pub fn Hold.grab(edit self, edit trial: Trial, grasp: Grasp, pointer: Int, point: Vector) {
  if not @pointers.has(pointer) { @pointers.push(pointer) }
  if @drag is some(it) and it.pointer != pointer { return }
  case = position(trial.route.end())
  lead: Lead = match grasp {
    :body => :offset(case.at - point)
    :handle => :angle(case.radians - (point - case.at).radians())
  }

  @drag = Drag { pointer, lead }
  trial.begin_move()
}

// The case follows the pointer that drags it to this point.
pub fn Hold.pull(self, edit trial: Trial, point: Vector) {
  case = position(trial.route.end())
  lead = @drag?.lead else return
  match lead {
    :offset(offset) => trial.drag(nearest(point.x + offset.x), nearest(point.y + offset.y))
    :angle(angle) => {
      turn = short_way_round((point - case.at).radians() + angle - case.radians)
      trial.turn(nearest(turn / notch))
    }
  }
}

// Returns whether this was the last pointer on the case.
pub fn Hold.release(edit self, pointer: Int) -> Bool {
  was_last = @pointers == [pointer]
  @pointers.retain(it => it != pointer)
  if @is_dragged_by(pointer) { @drag = none }
  was_last
}
