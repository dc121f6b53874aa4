import ./dispatch/instruments { Instrument }
import ./dispatch/lineup { Passenger }
import ./street/case_art { Case }

view Page() {
  <main>
    for instrument in Instrument.all {
      <svg viewBox="-1300 -700 2600 1400" width="400" role="img" aria-label={instrument.title}>
        <Case passenger={Passenger { instrument, percent: 100 }}/>
      </svg>
    }
  </main>
}
