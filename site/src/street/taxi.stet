// A cab from above, with the roof cut away from its cabin. It's drawn in the cab's own frame, and
// nothing solid is drawn on the pavement's side of the wall.
import ../dispatch/layout { nose, tail }
import ../rules/cab { Cab, wall_thickness }

const wall = F64(wall_thickness)

// `shut` runs from 0 for an open door to 1 for a closed one.
pub view Taxi(cab: Cab, sign: Str, is_turned: Bool, shut: F64) {
  live door = F64(cab.door)
  live length = F64(cab.length)
  live depth = F64(cab.depth)
  live span = nose + @length + tail

  <g class="taxi">
    for i, y in [150.0, @depth - 150.0] key i {
      <path
        class="beam"
        fill="url(#beam)"
        d="M {60.0 - nose} {y - 70.0} l -900 -130 v 400 l 900 -130 Z"
      />
    }
    <rect
      class="shadow"
      x={-nose - 30.0}
      y={-wall - 10.0}
      width={@span + 60.0}
      height={@depth + 2.0 * wall + 60.0}
      rx="270"
    />
    <rect class="paint" x={-nose} y={-wall} width={@span} height={@depth + 2.0 * wall} rx="240"/>
    <Front depth={@depth}/>
    <Back length={@length} depth={@depth}/>
    <rect class="trim" x="-16" y="-16" width={cab.length + 32} height={cab.depth + 32}/>
    <rect class="floor" width={cab.length} height={cab.depth}/>
    <path
      class="door-light"
      opacity={1.0 - shut}
      d="M 0 0 V -50 l -110 -480 h {@door + 220.0} l -110 480 V 0 Z"
    />
    <rect class="doorway" y={-wall} width={cab.door} height={wall + 10.0}/>
    <rect class="door" x={@door * (1.0 - shut)} y={-wall} width={@door * shut} height={wall}/>
    <rect class="post" x="-70" y={-wall} width="70" height={wall}/>
    <rect class="post" x={cab.door} y={-wall} width="70" height={wall}/>
    <g
      class="sign"
      transform="translate(-300 {@depth / 2.0}) rotate({if is_turned { 180 } else { 0 }})"
    >
      <rect x="-185" y="-160" width="370" height="320" rx="70"/>
      <text y="82">{sign}</text>
    </g>
  </g>
}

view Front(depth: F64) {
  <path
    class="glass"
    d="M -540 90 L -720 30 Q -830 {depth / 2.0} -720 {depth - 30.0} L -540 {depth - 90.0} Q -590 {depth / 2.0} -540 90 Z"
  />
  <path
    class="crease"
    d="M -790 {depth * 0.27} L -990 {depth * 0.32} M -790 {depth * 0.73} L -990 {depth * 0.68}"
  />
  <path
    class="glass"
    d="M -640 -22 H -110 V 42 H -500 Z M -640 {depth + 22.0} H -110 V {depth - 42.0} H -500 Z"
  />
  for i, y in [170.0, depth - 170.0] key i {
    <ellipse class="headlight" cx={55.0 - nose} cy={y} rx="42" ry="85"/>
  }
}

view Back(length: F64, depth: F64) {
  <path
    class="checks"
    d="M {length + 140.0} 40 V {depth - 40.0} M {length + 200.0} 100 V {depth - 40.0}"
  />
  for i, y in [130.0, depth - 290.0] key i {
    <rect class="tail-light" x={length + tail - 50.0} y={y} width="46" height="160" rx="22"/>
  }
}
