// The end of a shift: how optimistic a packer the player is, and the fares that show it.
import icons { Icon }
import ../dispatch/docket { fare_count, margin_at }
import ../dispatch/shift { Round }
import ../game
import ../panel/welcome { PaceSwitch }
import ../rules/score { hits, lean, packer, worst_miss }
import ../street/case_art { Case }
import ../visit
import ../words
import ./dial { Dial }
import ./share { ShareButton }

live outcomes = game.shift.outcomes()

pub view Report() {
  <section class="report">
    <Dial lean={lean(@outcomes)}/>
    <hgroup tabindex="-1" autofocus>
      <h2>{packer(@outcomes).title}</h2>
      <p class="finding">{words.finding(@outcomes)}</p>
      <p class="motto">{packer(@outcomes).motto}</p>
    </hgroup>
    <ol aria-label="Your fares, to watch again">
      for index, round in game.shift.rounds key index {
        <li><Tile round={round} index={index}/></li>
      }
    </ol>
  </section>
}

view Tile(round: Round, index: Int) {
  live passenger = round.lineup.passenger

  <button class="plain tile" data-fare={index + 1} on.click={game.revisit(index)}>
    <svg viewBox="-1350 -650 2700 1300" role="img" aria-label={@passenger.instrument.title}>
      <Case passenger={@passenger}/>
    </svg>
    <strong class={words.tone(round.outcome())}>{words.outcome_label(round.outcome())}</strong>
    <small>"Margin {words.cm(margin_at(index))}"</small>
    if round.is_loaded_by_hand {
      <span class="by-hand"><Icon name={icons.hand}/>"By hand"</span>
    }
  </button>
}

pub view ReportPanel() {
  <h2 class="receipt-title">"Your receipt"</h2>
  <dl class="receipt">
    <div class="spot-on"><dt>"Spot on"</dt><dd>"{hits(@outcomes)} of {fare_count}"</dd></div>
    <div class="hopeful">
      <dt>"Too optimistic"</dt><dd>{@outcomes.count(it => it is :hopeful(_))}</dd>
    </div>
    <div class="careful">
      <dt>"Too careful"</dt><dd>{@outcomes.count(it => it is :careful(_))}</dd>
    </div>
    if game.shift.timeouts() > 0 {
      <div><dt>"Ran out of time"</dt><dd>{game.shift.timeouts()}</dd></div>
    }
    if @outcomes.find_last_where(it => it is :spot_on) is some(round) {
      <div><dt>"Tightest fit found"</dt><dd>{words.cm(margin_at(round))}</dd></div>
    }
    if game.shift.loaded_by_hand() > 0 {
      <div><dt>"Loaded by hand"</dt><dd>"{game.shift.loaded_by_hand()} of {fare_count}"</dd></div>
    }
  </dl>
  <ShareButton shift={game.shift}/>
  <p class="small-print">
    "Choose a fare to watch it again. The average is over all {fare_count} fares, and no miss counts "
    "for more than {words.cm(worst_miss)}."
  </p>
  <button class="onward again" on.click={visit.start()}>"Play a new shift"</button>
  <PaceSwitch/>
}
