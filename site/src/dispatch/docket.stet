// Names ten fares in a few numbers, from which they can be made again.
import json { Json }
import random
import ./instruments { Instrument }
import ./lineup { Lineup, Margin, has_margin, line_up }

pub const fare_count = 10

pub type ShiftNumber = Int where 0 <= it < 1_000_000

// Which of a round's fares is meant: 0 is the first, and the rest are replacements. They form a
// ring, so that even the last one that a link can name has a replacement that a link can name.
pub type Draw = Int where 0 <= it < draw_count
const draw_count = 1_000_000_000

// Links and browsers hold these, so the same docket must always give the same fares.
pub data Docket { number: ShiftNumber, draws: List<Draw> } where draws.size == fare_count
pub Docket is Json

pub fn Docket.new(number: ShiftNumber) -> Docket {
  Docket { number, draws: List.filled(fare_count, 0) }
}

// The margin starts at 10 cm, and loses one with each fare that's answered.
pub fn margin_at(round: Int) -> Margin {
  require 0 <= round < fare_count

  10 * (fare_count - round)
}

pub fn Docket.lineup(self, round: Int) -> Lineup {
  require 0 <= round < fare_count
  claim has_margin(result.fare, 100 - 10 * round)

  drawn_lineup(@number, round, @draws[round])
}

fn drawn_lineup(number: ShiftNumber, round: Int, draw: Draw) -> Lineup {
  var rng = random.stream(number, 1 + round + fare_count * draw)
  line_up(running_order(number)[round], margin_at(round), edit rng)
}

// The bass opens and closes the shift, and every other case comes once in between.
fn running_order(number: ShiftNumber) -> List<Instrument> {
  var others = Instrument.all.filter(it => it != :double_bass)
  var rng = random.stream(number, 0)
  rng.shuffle(edit others)
  [Instrument.double_bass] + others + [Instrument.double_bass]
}

pub spec fn Docket.gives(self, round: Int, lineup: Lineup) -> Bool {
  0 <= round < fare_count and @lineup(round) returns _ and @lineup(round) == lineup
}

pub spec fn Docket.differs_only_at(self, round: Int, other: Docket) -> Bool {
  @number == other.number and every i in 0..fare_count { i == round or @draws[i] == other.draws[i] }
}

pub fn Docket.redraw(edit self, round: Int) { @draws[round] = (@draws[round] + 1) % draw_count }

// What follows `?shift=` in a link: "5", or with replacements "5.1.0.0.2.0.0.0.0.0.0".
pub fn Docket.code(self) -> Text {
  claim Docket.read(result) == self

  var code = "{@number}"
  if @draws.all(draw => draw == 0) { return code }
  for index, draw in @draws {
    invariant spells(code.parts('.'), @number, @draws[..index])

    proof parts_join(code.bytes, '.', signed_decimal(draw))
    code.add(".{draw}")
  }

  code
}

// Whether the parts between a code's dots are just these numbers.
spec fn spells(parts: [[u8]], number: Int, draws: [Draw]) -> Bool {
  parts.size == 1 + draws.size
    and parsed_int(parts[0]) == some(number)
    and every index, draw in draws { parsed_int(parts[index + 1]) == some(Int(draw)) }
}

pub fn Docket.read(code: Str) -> Docket? {
  claim every docket: Docket {
    if spells(code.parts('.'), docket.number, docket.draws) { result == docket }
  }

  claim every number: ShiftNumber {
    if spells(code.parts('.'), number, []) { result == Docket(number) }
  }

  parts = code.split('.').list()
  var docket = Docket(try ShiftNumber.of(try parts[0].to_int()))
  if parts.size == 1 { return docket }
  if parts.size != 1 + fare_count { return none }
  for round in 0..fare_count {
    invariant spells(code.parts('.')[..=round], docket.number, docket.draws[..round])

    docket.draws[round] = try Draw.of(try parts[round + 1].to_int())
  }

  docket
}
