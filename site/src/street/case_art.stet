// The cases, drawn open so that the instrument shows. Only the shell counts, and it has no stroke,
// so it's exactly as large as the rules think it is. The instruments are drawn in centimeters.
import ../dispatch/instruments { Instrument }
import ../dispatch/lineup { Passenger }
import ./paths { shape_path }

pub view Case(passenger: Passenger) {
  live shape = passenger.instrument.case(percent: passenger.percent)

  <g class="case case-{passenger.instrument.name}">
    <path class="shell" d={shape_path(@shape)}/>
    <path class="lining" d={shape_path(@shape, inset: 22.0)}/>
    <g transform="scale({F64(passenger.percent) / 10.0})">
      <Contents instrument={passenger.instrument}/>
    </g>
  </g>
}

view Contents(instrument: Instrument) {
  match instrument {
    :double_bass => <DoubleBass/>
    :harp => <Harp/>
    :sousaphone => <Sousaphone/>
    :theorbo => <Theorbo/>
    :balalaika => <Balalaika/>
    :alphorn => <Alphorn/>
    :serpent => <Serpent/>
    :marimba => <Marimba/>
    :saxophone => <Saxophone/>
  }
}

// For an instrument that's just the shape of its case, but thinner. The inset is in millimeters.
view Snug(instrument: Instrument, inset: F64, ...path) {
  <path transform="scale(0.1)" d={shape_path(instrument.case(), inset: inset)} .../>
}

view DoubleBass() {
  for side in [1, -1] {
    <g transform="scale(1 {side})">
      <path
        class="varnish"
        d="M -91 -0.3 C -91 20 -77 31 -60 31 C -48 31 -41 26 -36 22 C -37 13 -14 11 -13 20 C -7 22 0 24 6 23.5 C 21 23 24 8 36 4 V -0.3 Z"
      />
      <path class="ink" stroke-width="1.8" d="M -50 14 c 2 4 6 2 9 -1 s 11 -7 14 -3"/>
      <path class="ink brassy" stroke-width="1.8" d="M 78 3 v 3 M 83 3 v 3"/>
    </g>
  }
  <path class="varnish" d="M 70 -3.5 H 88 a 4 4 0 1 1 0 7 H 70 Z"/>
  <path class="ebony" d="M -22 -5 L 73 -2.6 V 2.6 L -22 5 Z M -88 -2 L -58 -6 V 6 L -88 2 Z"/>
  <rect class="spruce" x="-40" y="-8" width="2.6" height="16" rx="1"/>
  for i, string in [-3.0, -1.0, 1.0, 3.0] key i {
    <path class="string" d="M -60 {string * 1.3} L -39 {string * 1.7} L 74 {string * 0.6}"/>
  }
}

view Harp() {
  for i in 0..13 {
    y = 20.0 - 4.2 * F64(i)
    <path
      class="string"
      d="M {-62.0 + 7.2 * F64(i)} {y} H {71.0 - 0.2 * F64(i * i) - 0.6 * F64(i)}"
    />
  }
  <path class="ink spruce-line" stroke-width="11" d="M -68 19 L 33 -38"/>
  <path class="ink varnish-line" stroke-width="8" d="M 34 -40 C 50 -34 46 -16 58 -6 S 76 10 78 24"/>
  <path class="ink brassy" stroke-width="7" d="M -74 28 H 76"/>
  <circle class="brass" cx="78" cy="26" r="8"/>
  <rect class="varnish" x="-83" y="8" width="17" height="25" rx="6"/>
}

view Sousaphone() {
  <circle class="ink brassy" stroke-width="9" cx="-44" r="31"/>
  <path class="ink brassy" stroke-width="14" d="M -34 -28 C -16 -24 -4 -12 24 -12"/>
  <path
    class="ink brassy"
    stroke-width="3"
    d="M -70 12 H -24 M -66 19 H -30 a 5 5 0 0 0 0 -14 H -36"
  />
  for valve in 0..3 {
    <rect class="pearl" x={-58 + 7 * valve} y="2" width="4.5" height="20" rx="2"/>
  }
  <circle class="brass" cx="52" r="31"/>
  <circle class="dark-brass" cx="49" cy="-1" r="21"/>
  <circle class="ebony" cx="45" cy="-3" r="10"/>
}

view Theorbo() {
  <path
    class="spruce"
    d="M -76 -23 C -58 -23 -44 -10 -32 -4 V 4 C -44 10 -58 23 -76 23 a 23 23 0 0 1 0 -46 Z"
  />
  <path class="ink varnish-line" stroke-width="5" d="M 20 0 H 46 L 93 -8"/>
  <circle class="varnish" cx="95" cy="-8" r="5"/>
  <path class="ebony" d="M -40 -4.5 L 22 -3.5 V 3.5 L -40 4.5 Z M -88 -10 h 3 v 20 h -3 Z"/>
  for i, (x, y) in [(-56, 0), (-65, -6), (-65, 6)] key i {
    <circle class="rose" cx={x} cy={y} r="4"/>
  }
  <path
    class="ink pearly"
    stroke-width="1.5"
    d="M 26 -5 v 10 M 31 -5 v 10 M 36 -5 v 10 M 80 -10 l 1.5 9 M 85 -11 l 1.5 9"
  />
  <path
    class="string"
    d="M -86 7 L 24 2 M -86 3 L 24 0.5 M -86 -1 L 24 -1 M -86 -5 L 90 -7 M -86 -8 L 90 -9"
  />
}

view Balalaika() {
  <path class="spruce" d="M -81 -47 L 6 -3 V 3 L -81 47 Z"/>
  <path
    class="varnish"
    d="M -81 -47 L -62 -37.5 L -81 -28 Z M -81 47 L -62 37.5 L -81 28 Z M -22 -17 L 6 -3 V 3 L -22 17 Q -14 0 -22 -17 Z M 64 -3 L 84 -5.5 V 5.5 L 64 3 Z"
  />
  <path class="ebony" d="M -14 -3.6 L 66 -2.8 V 2.8 L -14 3.6 Z M -62 -11 h 2.5 v 22 h -2.5 Z"/>
  <circle class="rose" cx="-36" r="7"/>
  <path class="string" d="M -80 -4 L -61 -5 L 76 -1.6 M -80 0 H 80 M -80 4 L -61 5 L 76 1.6"/>
}

view Alphorn() {
  <Snug class="spruce" instrument={:alphorn} inset={45.0}/>
  <ellipse class="varnish" rx="13" ry="9" transform="translate(-105 -20) rotate(-36)"/>
  <ellipse class="ebony" rx="9" ry="5.5" transform="translate(-106 -21) rotate(-36)"/>
  <path
    class="ink varnish-line"
    stroke-width="2.5"
    d="M -56 10.5 v 11 M -10 8.5 v 8.5 M 36 6.5 v 6 M 80 4.5 v 4"
  />
  <circle class="pearl" cx="-85" cy="6" r="3.5"/>
  <circle class="brass" cx="-85" cy="6" r="1.5"/>
}

view Serpent() {
  <Snug class="leather" instrument={:serpent} inset={48.0}/>
  <circle class="brass" cx="-76" cy="-4" r="12.5"/>
  <circle class="ebony" cx="-76" cy="-4" r="9"/>
  for i, (x, y) in [(-52, 20), (-44, 21), (-36, 18), (-9, -18), (-2, -20), (5, -21)] key i {
    <circle class="pearl" cx={x} cy={y} r="2.2"/>
  }
  <path class="ink brassy" stroke-width="4.5" d="M 62 6 L 68 -6 L 88 -8"/>
}

view Marimba() {
  for bar in 0..17 {
    half = 36.0 - 1.45 * F64(bar)
    <rect class="varnish" x={-85 + 10 * bar} y="1" width="8" height={half} rx="1.5"/>
    if bar % 7 is not (2 | 6) and bar < 16 {
      <rect class="spruce" x={-80 + 10 * bar} y={-half} width="8" height={half - 1.0} rx="1.5"/>
    }
  }
  <path class="string" d="M -86 29 L 84 10 M -82 -28 L 80 -10"/>
}

view Saxophone() {
  <path
    class="brass"
    d="M 56 12.5 L -52 5 a 5 5 0 0 1 0 -10 L -12 -2 L -8 -34 Q -24 -22 -56 -20 a 20 20 0 0 0 0 40 L 56 19.5 Z"
  />
  <ellipse class="brass" rx="10" ry="19" transform="translate(-6 -17) rotate(-14)"/>
  <ellipse class="ebony" rx="6.5" ry="15" transform="translate(-5 -17) rotate(-14)"/>
  <path class="ink brassy" stroke-width="5.5" d="M 50 16 Q 62 16 76 6"/>
  <path class="ink" stroke-width="4" d="M 77 5.5 L 86 1"/>
  for i, (x, y, r) in [(-44, -13, 5), (-30, -13, 6), (-40, 13, 5), (-26, 13, 5)] key i {
    <circle class="dark-brass" cx={x} cy={y} r={r}/>
  }
  for pearl in 0..6 {
    <circle class="pearl" cx={-12 + 10 * pearl} cy={14.0 + 0.3 * F64(pearl)} r="2.4"/>
  }
}
