// What the street shows before a shift starts: one case after another, going into its cab.
import random
import ./dispatch/instruments { Instrument }
import ./dispatch/lineup { Lineup, line_up }
import ./frames { next_tick, prefers_stillness }
import ./street/film { Film }
import ./street/street { Street }

const margin = 30
const seconds_before = 1.6
const seconds_after = 1.6

fn demo_lineup(turn: Int) -> Lineup {
  // No shift has a negative number, so the demonstration gives no fare away.
  var rng = random.stream(-1, turn)
  line_up(Instrument.all[turn % Instrument.all.size], margin, edit rng)
}

pub view Demo() {
  var turn = 0

  // The film starts at 0, and until then the cabs are pulling up.
  var seconds = -seconds_before

  live lineup = demo_lineup(@turn)
  live film = Film(@lineup, @lineup.fare.answer)

  task play {
    if prefers_stillness() {
      @seconds = @film.climax() * 0.7
      return
    }

    var last = await Window.next_frame()
    loop {
      passed = await next_tick(edit last)
      @seconds += passed
      if @seconds > @film.seconds() + seconds_after {
        (@turn, @seconds) = (@turn + 1, -seconds_before)
      }
    }
  }

  <div class="stage" inert>
    <Street
      key={@turn}
      lineup={@lineup}
      film={if @seconds < 0.0 { none } else { @film }}
      seconds={@seconds}
      is_labeled={false}
      on.cab_click={}
    />
  </div>
}
