import ./dispatch/shift { Shift }
import ./street/street { Street }

var lineup = Shift(1).next_lineup()

view Page() {
  <main style.height="100dvh"><Street lineup={@lineup} on.choose={}/></main>
}
