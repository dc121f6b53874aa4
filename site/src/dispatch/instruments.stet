// The cases that turn up at the curb.
import ../geometry/shape { Disc, Part, Shape, tube }

// Where a cab can be made a near miss. For some cases no simple measurement comes close to the best
// maneuver at the door, or in the cabin, so every cab that's offered has enough room there.
pub type Pinch = door | cabin | either

// A cabin for the case is about `depth` percent of its length deep, which is too shallow to push it
// straight in.
pub table Instrument | title: Str             | pinch: Pinch | depth: Int {
  double_bass        | "double bass"          | :either      | 65
  harp               | "harp"                 | :either      | 62
  sousaphone         | "sousaphone"           | :either      | 70
  theorbo            | "theorbo"              | :either      | 60
  balalaika          | "contrabass balalaika" | :door        | 68
  alphorn            | "alphorn"              | :cabin       | 54
  serpent            | "contrabass serpent"   | :cabin       | 68
  marimba            | "marimba"              | :door        | 66
  saxophone          | "bass saxophone"       | :cabin       | 70
}

// The case at `percent` of its usual size. Its origin is near its middle.
pub fn Instrument.case(self, percent: Int = 100) -> Shape {
  Shape {
    parts: @parts().map(part => Part {
      a: scaled(part.a, percent),
      b: scaled(part.b, percent),
      c: scaled(part.c, percent),
    }),
  }
}

// A radius is kept to half centimeters, so that a circle's width is a whole number of them.
fn scaled(disc: Disc, percent: Int) -> Disc {
  Disc {
    x: disc.x * percent / 100,
    y: disc.y * percent / 100,
    radius: (disc.radius * percent + 250) / 500 * 5,
  }
}

fn Instrument.parts(self) -> List<Part> {
  match self {
    :double_bass => chain([cm(-60, 0, 37), cm(-24, 0, 22)])
      + chain([cm(-24, 0, 22), cm(6, 0, 29), cm(40, 0, 9), cm(87, 0, 10)])
    :harp => [
      Part { a: cm(-76, 26, 13), b: cm(78, 26, 13), c: cm(34, -40, 13) },
      tube(cm(-70, 19, 20), cm(-50, 22, 15)),
    ]
    :sousaphone => chain([cm(-44, 0, 42), cm(6, -14, 15), cm(52, 0, 36)])
    :theorbo => chain([cm(-76, 0, 28), cm(-30, 0, 11), cm(46, 0, 9), cm(94, -8, 10)])
    :balalaika => [Part { a: cm(-78, -46, 9), b: cm(-78, 46, 9), c: cm(4, 0, 9) }]
      + chain([cm(4, 0, 9), cm(60, 0, 8), cm(80, 0, 10)])
    :alphorn => chain([cm(-104, -18, 18), cm(-84, 8, 13), cm(-56, 16, 11), cm(116, 4, 6)])
    :serpent => chain([
      cm(-76, -4, 17), cm(-62, 18, 15), cm(-40, 22, 14), cm(-24, 6, 13), cm(-14, -16, 12),
      cm(4, -22, 12), cm(20, -10, 11), cm(28, 12, 10), cm(44, 20, 10), cm(60, 10, 9), cm(68, -6, 8),
      cm(88, -8, 7),
    ])
    :marimba => [
      Part { a: cm(-84, -34, 9), b: cm(-84, 34, 9), c: cm(84, 10, 9) },
      Part { a: cm(-84, -34, 9), b: cm(84, 10, 9), c: cm(84, -10, 9) },
    ]
    :saxophone => [tube(cm(-56, 0, 26), cm(-8, -16, 25))]
      + chain([cm(-56, 0, 26), cm(0, 16, 13), cm(56, 16, 10), cm(84, 2, 8)])
  }
}

fn cm(x: Int, y: Int, radius: Int) -> Disc { Disc { x: 10 * x, y: 10 * y, radius: 10 * radius } }

// A tube from each disc to the next.
fn chain(discs: [Disc]) -> List<Part> {
  List.filled_by(discs.size - 1, i => tube(discs[i], discs[i + 1]))
}
