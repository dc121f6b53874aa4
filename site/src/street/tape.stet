// Draws an exhibit over the case: the solid piece that's measured, and a tape for each length.
import ../geometry/shape { Disc, Part, tube }
import ../rules/reason { Gauge, thinnest }
import ../words { cm }
import ./exhibit { Exhibit, Ruler }
import ./paths { part_path }

const tape_offset = 140.0

pub view Tapes(exhibit: Exhibit, is_turned: Bool) {
  live reason = exhibit.reason
  live is_span = @reason.gauge is :span(_, _)

  <g class="tapes">
    <g transform={exhibit.case.transform()}>
      for i, part in pieces(@reason.gauge) key i { <path class="gauge" d={part_path(part, 0.0)}/> }
    </g>
    if exhibit.berth is some(berth) {
      <circle class="berth" cx={berth.x} cy={berth.y} r={berth.radius - 6}/>
    }
    <Tape
      class="has"
      ruler={exhibit.has}
      aside={-tape_offset}
      label="{if @is_span { "cabin" } else { "door" }} {cm(@reason.has)}"
      is_turned={is_turned}
    />
    <Tape
      class="needs"
      ruler={exhibit.needs}
      aside={tape_offset}
      label="case {cm(@reason.needs)}"
      is_turned={is_turned}
    />
    for i, end in overruns(exhibit) key i {
      <line class="overrun" x1={end.from.x} y1={end.from.y} x2={end.to.x} y2={end.to.y}/>
      <circle class="pinch" cx={end.to.x} cy={end.to.y} r="90"/>
    }
  </g>
}

// The solid pieces of the case that a gauge measures.
fn pieces(gauge: Gauge) -> List<Part> {
  match gauge {
    :circle(disc) => [tube(disc, disc)]
    :span(a, b) => [tube(a, a), tube(b, b)]
    :wedge(part) => {
      radius = thinnest(part)
      [
        Part {
          a: Disc { ..part.a, radius },
          b: Disc { ..part.b, radius },
          c: Disc { ..part.c, radius },
        },
      ]
    }
  }
}

// Each stretch by which the case's tape is the longer.
fn overruns(exhibit: Exhibit) -> List<Ruler> {
  (needs, has) = (exhibit.needs, exhibit.has)
  [Ruler { from: has.from, to: needs.from }, Ruler { from: has.to, to: needs.to }].filter(
    it => it.from != it.to
  )
}

// A dimension line, drawn `aside` from what it measures, with a tick back to each end.
view Tape(ruler: Ruler, aside: F64, label: Str, is_turned: Bool, ...g) {
  live length = (ruler.to - ruler.from).length()
  live degrees = (ruler.to - ruler.from).radians().to_degrees()
  live line = "M 0 0 V {aside} H {@length} V 0"

  <g class="tape" transform="translate({ruler.from.x} {ruler.from.y}) rotate({@degrees})" ...>
    <path class="halo" d={@line}/>
    <path class="line" d={@line}/>
    <g transform="translate({@length / 2.0} {aside}) rotate({if is_turned { 180 } else { 0 }})">
      <g class="figure">
        <rect x={-19 * label.size - 16} y="-52" width={38 * label.size + 32} height="104" rx="52"/>
        <text y="23">{label}</text>
      </g>
    </g>
  </g>
}
