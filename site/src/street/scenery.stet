// The street itself, which goes on well past the edges of any window.
import ../geometry/position { Position }

const far = 30_000.0

pub view Scenery(curb: F64) {
  <defs>
    <pattern id="slabs" width="1240" height="820" patternUnits="userSpaceOnUse">
      <rect class="slab" width="1240" height="820"/>
      <rect class="worn-slab" x="310" y="410" width="620" height="410"/>
      <path
        class="joint"
        d="M 0 5 H 1240 M 0 410 H 1240 M 5 0 V 410 M 620 0 V 410 M 310 410 V 820 M 930 410 V 820"
      />
    </pattern>
    <pattern id="mat" width="70" height="70" patternUnits="userSpaceOnUse">
      <rect class="mat" width="70" height="70"/>
      <circle class="stud" cx="35" cy="35" r="9"/>
    </pattern>
    <linearGradient id="beam" x1="1" x2="0">
      <stop offset="0" stop-color="#fff3c4" stop-opacity="0.3"/>
      <stop offset="1" stop-color="#fff3c4" stop-opacity="0"/>
    </linearGradient>
    <linearGradient id="door-light" x1="0" x2="0" y1="1" y2="0">
      <stop offset="0.1" stop-color="#fffaf0"/>
      <stop offset="1" stop-color="#fffaf0" stop-opacity="0"/>
    </linearGradient>
  </defs>
  <rect class="road" x={-far} y={-far} width={2.0 * far} height={2.0 * far}/>
  <rect fill="url(#slabs)" x={-far} y={-curb} width={2.0 * far} height={2.0 * curb}/>
  for side in [1, -1] {
    <g transform="scale({side})">
      <path class="curb" d="M {-far} {curb - 50.0} H {far}"/>
      <path class="lane" d="M {-far} {curb + 2350.0} H {far}"/>
      <circle class="manhole" cx="-300" cy={curb + 3100.0} r="300"/>
    </g>
  }
}

// The musician is drawn at the origin, facing right.
pub view Musician(position: Position, is_carrying: Bool) {
  <g class="musician" transform={position.transform()}>
    <ellipse class="shade" cx="10" cy="20" rx="150" ry="260"/>
    <path class="sleeve" d="M 0 -185 L 175 -95"/>
    <circle class="hand" cx="200" cy="-80" r="42"/>
    if is_carrying {
      <path class="sleeve" d="M 0 185 L 175 95"/>
      <circle class="hand" cx="200" cy="80" r="42"/>
    } else {
      <g class="hailing">
        <path class="sleeve" d="M 0 185 L 40 400"/>
        <circle class="hand" cx="48" cy="440" r="42"/>
      </g>
    }
    <ellipse class="coat" rx="115" ry="230"/>
    <path class="scarf" d="M -60 40 Q -150 60 -230 140"/>
    <circle class="hand" cx="112" r="26"/>
    <circle class="beret" r="112"/>
    <circle class="coat" cx="-8" r="16"/>
  </g>
}
