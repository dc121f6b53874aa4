// Says in words what the street is showing about one cab.
import ../game
import ../projector
import ../words

pub view Details() {
  <div class="details" aria-live="polite">
    if projector.film is some(film) {
      offer = game.lineup.fare.offers[film.place]
      <h3>"Cab {words.letter(film.place)} " <small>{words.cab_figures(offer.cab)}</small></h3>
      <p class="why">{words.explanation(offer.verdict)}</p>
    }
    <p class="hint">"Choose any cab to see the way in, or why there's none."</p>
  </div>
}
