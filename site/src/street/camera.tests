import random
import ../dispatch/instruments { Instrument }
import ../dispatch/layout { nose, tail }
import ../dispatch/seeded { seeded_lineup }
import ../geometry/position { position }
import ../geometry/vector { center }
import ../hands/trial { Trial }
import ../rules/samples { drum_fare }

test "the overview takes in every cab from bumper to bumper" {
  layout = Layout(drum_fare())
  camera = overview(layout)
  for place, cab in layout.cabs {
    for x in [-nose, F64(cab.length) + tail] {
      seen = (layout.bay(place).apply(Vector { x, y: F64(cab.depth + 50) }) - camera.center)
        * camera.zoom
      expect seen.x.abs() < frame.x / 2.0 and seen.y.abs() < frame.y / 2.0
    }
  }
}

// Whether a circle on the street is wholly in a camera's view.
fn takes_in(camera: Camera, at: Vector, radius: F64) -> Bool {
  (off, half) = (at - camera.center, camera.size / (2.0 * camera.zoom))
  off.x.abs() + radius <= half.x + 0.001 and off.y.abs() + radius <= half.y + 0.001
}

test "wherever it's flung, a case stays in the picture with room for its handle, and off the other cabs" {
  set_time_limit(120s)
  (lineup, place) = (seeded_lineup(each(Instrument.all), 40, 1), each(0..4))
  (layout, yard) = (Layout(lineup.fare), Yard(lineup.fare, place))
  var trial = Trial.from_pavement(lineup, place), rng = random.new(place)
  for _ in 0..25 {
    trial.drag(rng.between(-6000, 6000), rng.between(-6000, 3000))
    trial.turn(rng.between(-900, 900))
    pose = trial.route.end()
    for disc in lineup.fare.shape.discs() {
      (at, radius) = (layout.bay(place).place(position(pose)).apply(center(disc)), F64(disc.radius))
      expect takes_in(over_yard(yard), at, radius)
      for other, offer in lineup.fare.offers {
        bay = layout.bay(other)
        seen = (at - bay.at).turned_by(Vector.at_angle(-bay.radians))
        is_alongside = -1050.0 - radius < seen.x < F64(offer.cab.length + 360) + radius
        if other != place and is_alongside { expect seen.y + radius < -50.0 }
      }
    }

    // No handle is further out than this, or larger.
    handle = in_picture(yard, position(pose).at, 1900.0, pose.radians(), 550.0)
    expect takes_in(over_yard(yard), yard.bay.apply(handle), 550.0)
  }
}
