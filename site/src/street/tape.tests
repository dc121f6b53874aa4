// Reads each reason back from the page, and holds it against the case and the cab that are drawn.
import test_tabs { BrowserTab, css }
import ../geometry/position { Position }
import ../geometry/shape { Shape }
import ../geometry/vector { Vector }
import ../rules/cab { Cab }
import ../rules/reason { Reason }
import ../testing/playing { at_each_fare, click_cab }
import ../testing/reading { drawn_position, number_in, text_of }
import ../words { letter }
import ./tracing { true_reach, worst_error }

with test_tabs

// A tape's line is "M 0 0 V ASIDE H LENGTH V 0", in its own frame.
fn drawn_ruler(tab: BrowserTab, tape: Str) -> Ruler {
  line = tab.attribute(css("{tape} .line"), "d") else ""
  length = line.words().list()[6].to_float() else panic("{tape} has no length")
  frame = drawn_position(tab, tape)
  Ruler { from: frame.at, to: frame.apply(Vector { x: length }) }
}

fn measured_piece(gauge: Gauge) -> Shape {
  parts: List<Part> = match gauge {
    :circle(disc) => [tube(disc, disc)]
    :span(a, b) => [tube(a, a), tube(b, b)]
    :wedge(part) => {
      [a, b, c] = part.discs()
          .map(disc => Disc { ..disc, radius: part.discs().map(it => it.radius).min() else 0 })
        else panic("a part has three discs")
      [Part { a, b, c }]
    }
  }

  Shape { parts }
}

// How much further the piece reaches than each end of the ruler, added up.
fn overhang(piece: Shape, held: Position, ruler: Ruler) -> F64 {
  along = (ruler.to - ruler.from).direction()
  [(along, ruler.to), (-along, ruler.from)].sum(((out, end)) => {
    own = out.turned_by(Vector.at_angle(-held.radians))
    reach = piece.parts.map(part => true_reach(part, own)).max() else panic("a piece has parts")
    (held.at.dot(out) + reach - end.dot(out)).abs()
  })
}

fn is_at(point: Vector, other: Vector) -> Bool { (point - other).length() < 0.5 }

fn expect_reason_is_drawn(tab: BrowserTab, place: Int, cab: Cab, reason: Reason) {
  bay = drawn_position(tab, ".bay[data-place='{place}']")
  expect drawn_position(tab, "g:has(> .tapes)") == bay

  // The piece is drawn at its true size, over the case that it's a piece of.
  (piece, held) = (measured_piece(reason.gauge), drawn_position(tab, "g:has(> .gauge)"))
  paths = List.filled_by(
    tab.count(css(".gauge")),
    i => tab.attribute(css(".gauge:nth-child({i + 1})"), "d") else "",
  )
  expect worst_error(paths.join(" "), piece) <= 0.2
  for point in [Vector {}, Vector { x: 1000.0 }] {
    expect is_at(drawn_position(tab, ".luggage").apply(point), bay.apply(held.apply(point)))
  }

  // Each tape is as long as its figure. The case's is rounded down by up to a centimeter.
  (needs, has) = (drawn_ruler(tab, ".needs"), drawn_ruler(tab, ".has"))
  expect (needs.to - needs.from).length().is_near(F64(reason.needs), 0.01)
  expect (has.to - has.from).length().is_near(F64(reason.has), 0.01)
  expect text_of(tab, ".needs") == "case {reason.needs / 10} cm"
  expect text_of(tab, ".has").ends_with(" {reason.has / 10} cm")
  expect overhang(piece, held, needs) <= 10.5

  if reason.gauge is :span(a, b) {
    // The cabin's tape runs across both ends, each pushed into a corner, and is rounded up.
    berth = Vector { x: number_in(tab, ".berth", "cx"), y: number_in(tab, ".berth", "cy") }
    (near, far) = if berth.x == F64(cab.length - b.radius) { (a, b) } else { (b, a) }
    first = Disc { ..near, x: near.radius, y: near.radius }
    last = Disc { ..far, x: cab.length - far.radius, y: cab.depth - far.radius }
    expect berth == Vector { x: F64(last.x), y: F64(last.y) }
    expect overhang(Shape { parts: [tube(first, last)] }, Position { at: Vector {} }, has) <= 10.5
    expect has.from == needs.from
  } else {
    expect is_at(has.from, Vector { y: -25.0 })
      and is_at(has.to, Vector { x: F64(cab.door), y: -25.0 })
  }
}

test "every reason is drawn on its own cab, with tapes across the very things that they measure" {
  set_time_limit(120s)
  var gauges = List<Gauge>()
  at_each_fare((tab, lineup) => {
    for place, offer in lineup.fare.offers {
      :ruled_out(reason) = offer.verdict else continue
      click_cab(tab, letter(place))
      expect_reason_is_drawn(tab, place, offer.cab, reason)
      gauges.push(reason.gauge)
    }
  })

  expect gauges.any(it => it is :circle(_))
    and gauges.any(it => it is :wedge(_))
    and gauges.any(it => it is :span(_, _))
}
