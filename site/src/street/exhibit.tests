import ../dispatch/instruments { Instrument }
import ../dispatch/seeded { seeded_lineup }
import ../rules/reason { thinnest }

fn Ruler.length(self) -> F64 { (@to - @from).length() }

// Whether a point is on the edge of a disc of the case. Figures are rounded down by up to a
// centimeter.
fn Exhibit.is_on_rim(self, point: Vector, disc: Disc) -> Bool {
  -10.0 <= (@case.apply(center(disc)) - point).length() - F64(disc.radius) <= 0.001
}

test "each tape is as long as its figure, and lies across what it measures" {
  fare = seeded_lineup(each(Instrument.all), 40, each(0..5)).fare
  for offer in fare.offers {
    :ruled_out(reason) = offer.verdict else continue
    shown = exhibit(reason, offer.cab, fare.best_way())
    expect shown.needs.length().is_near(F64(reason.needs), 0.001)
    expect shown.has.length().is_near(F64(reason.has), 0.001)
    match reason.gauge {
      :circle(disc) => {
        expect shown.has
          == Ruler { from: Vector { y: -25.0 }, to: Vector { x: F64(offer.cab.door), y: -25.0 } }
        expect shown.is_on_rim(shown.needs.from, disc) and shown.is_on_rim(shown.needs.to, disc)
      }
      :wedge(part) => {
        xs = part.discs().map(disc => shown.case.apply(center(disc)).x).sorted()
        expect (xs[0] - F64(thinnest(part))).is_near(shown.needs.from.x, 5.0)
        expect (xs[2] + F64(thinnest(part))).is_near(shown.needs.to.x, 5.0)
      }
      :span(a, b) => {
        (near, far) = if shown.is_on_rim(shown.needs.from, a) { (a, b) } else { (b, a) }
        expect shown.is_on_rim(shown.needs.from, near) and shown.is_on_rim(shown.needs.to, far)
        expect shown.berth is some(berth) and offer.cab.holds(berth)
      }
    }
  }
}
