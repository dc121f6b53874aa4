// A dial whose needle points right for an optimist.
import ../geometry/vector { Vector }
import ../rules/score { mild_lean, strong_lean }

// The dial ends at this many millimeters each way, where the needle lies flat.
const full_scale = 40
const radius = 100.0

pub view Dial(lean: Int) {
  <svg class="dial" viewBox="-150 -136 300 164" aria-hidden="true">
    <path class="band careful" d={arc(-full_scale, -strong_lean)}/>
    <path class="band careful mild" d={arc(-strong_lean, -mild_lean)}/>
    <path class="band spot-on" d={arc(-mild_lean, mild_lean)}/>
    <path class="band hopeful mild" d={arc(mild_lean, strong_lean)}/>
    <path class="band hopeful" d={arc(strong_lean, full_scale)}/>
    for mm in -full_scale..=full_scale by 20 {
      at = point(mm) * 1.26
      <text x={at.x} y={at.y + 3.0}>
        if mm == 0 { "0" } else { "{mm.abs() / 10} cm" }
      </text>
    }
    <text class="end careful" x={-radius} y="20">"Careful"</text>
    <text class="end hopeful" x={radius} y="20">"Optimistic"</text>
    <g class="pointer" transform="rotate({degrees(lean)})">
      <path class="needle" d="M -5 0 L 0 -104 L 5 0 Z"/>
    </g>
    <circle class="hub" r="9"/>
  </svg>
}

// Clockwise from straight up.
fn degrees(mm: Int) -> F64 {
  90.0 * F64(mm.clamp(-full_scale, full_scale)) / F64(full_scale)
}

fn point(mm: Int) -> Vector { Vector.at_angle((degrees(mm) - 90.0).to_radians()) * radius }

fn arc(from: Int, to: Int) -> Text {
  (start, end) = (point(from), point(to))
  "M {start.x} {start.y} A {radius} {radius} 0 0 1 {end.x} {end.y}"
}
