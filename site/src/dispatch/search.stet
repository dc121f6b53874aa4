// Works out how a case should turn as it goes in. The case is pushed in a little at a time, and is
// kept against the cabin's front wall, so the only choice at each push is its angle. That makes a
// grid of pushes and angles, and the best maneuver is the cheapest path down it.
import math { tau }
import ../geometry/outline { Outline }
import ../rules/cab { Cab, wall_thickness }

const push = 15.0
const angle_count = 180
const angle_step = tau / F64(angle_count)
const most_steps_per_push = 3

pub data Stance { y: F64, radians: F64 }

// The room that a case takes up in one stance. `front` is the x of its frontmost point that's past
// the curb, and the door and the length are measured from there.
pub data Room { front: F64, door: F64, length: F64, depth: F64 }

// This is none while the case is wholly on the pavement.
pub fn room_taken(turned: Outline, y: F64) -> Room? {
  curb = -F64(wall_thickness) - y
  past_curb = try turned.slice(curb, F64.max_value())
  in_doorway = turned.slice(curb, -y)
  Room {
    front: past_curb.low,
    door: (in_doorway?.high else past_curb.low) - past_curb.low,
    length: past_curb.high - past_curb.low,
    depth: turned.heights().high + y,
  }
}

// The cheapest way to one angle at one push. `turn` is how many steps it turned to get there.
data Cell { cost: F64, turn: Int = 0, front: F64? = none }

// The stances, from the pavement to the cabin, that overrun the cab `goal` by the least.
pub fn best_stances(outline: Outline, goal: Cab) -> List<Stance> {
  turned = List.filled_by(angle_count, angle => outline.turned(F64(angle) * angle_step))
  start = -outline.radius() - F64(wall_thickness) - push
  var rows: List<List<Cell>> = [List.filled(angle_count, Cell { cost: 0.0 })]
  var best = (F64.infinity(), 0, 0)
  for row in 1..=((outline.radius() - start) / push).ceil().to_int_clamped() {
    y = start + F64(row) * push
    cells = List.filled_by(
      angle_count,
      angle => cheapest(rows[row - 1], angle, room_taken(turned[angle], y), goal),
    )
    for angle, cell in cells {
      if cell.cost < best.0 and turned[angle].heights().low + y >= 0.0 {
        best = (cell.cost, row, angle)
      }
    }

    rows.push(cells)
  }

  trace_back(rows[..=best.1], best.2, start)
}

fn cheapest(above: [Cell], angle: Int, room: Room?, goal: Cab) -> Cell {
  front = room?.front
  var best = Cell { cost: F64.infinity(), front }
  for turn in -most_steps_per_push..=most_steps_per_push {
    from = above[(angle - turn).floor_mod(angle_count)]
    cost = from.cost + F64(turn * turn) + lurch(from.front, front)
    if cost < best.cost { best = Cell { cost, turn, front } }
  }

  Cell { ..best, cost: best.cost + (room.map(it => overrun(it, goal)) else 0.0) }
}

// A sudden move sideways would mean that a part of the case had run into the outside of the cab.
fn lurch(from: F64?, to: F64?) -> F64 {
  slide = (to else return 0.0) - (from else return 0.0)
  steep(slide.abs() - 3.0 * push)
}

fn overrun(room: Room, goal: Cab) -> F64 {
  steep(room.door - F64(goal.door))
    + steep(room.length - F64(goal.length))
    + steep(room.depth - F64(goal.depth))
}

// A cab has to allow for the worst moment, so one large overrun costs more than many small ones.
fn steep(excess: F64) -> F64 {
  if excess <= 0.0 { return 0.0 }
  squared = excess * excess / 100.0
  squared * squared
}

fn trace_back(rows: [List<Cell>], last_angle: Int, start: F64) -> List<Stance> {
  var stances = List<Stance>(), angle = last_angle
  for row, cells in reverse rows {
    stances.push(Stance { y: start + F64(row) * push, radians: F64(angle) * angle_step })
    cell = cells[angle.floor_mod(angle_count)]
    if cell.front is none { break }
    angle -= cell.turn
  }

  stances.reversed()
}
