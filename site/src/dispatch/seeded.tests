// Lineups for the tests that go through every instrument.
import random { Rng }
import ./instruments { Instrument }
import ./lineup { Lineup, Margin, line_up }

pub fn seeded_lineup(instrument: Instrument, margin: Margin, seed: Int) -> Lineup {
  seeded_lineup_and_rng(instrument, margin, seed).0
}

// For a test that goes on to draw its own numbers from the same seed.
pub fn seeded_lineup_and_rng(instrument: Instrument, margin: Margin, seed: Int) -> (Lineup, Rng) {
  var rng = random.stream(seed, Int(instrument))
  lineup = line_up(instrument, margin, edit rng)
  (lineup, rng)
}
