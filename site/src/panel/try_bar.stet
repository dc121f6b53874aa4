// What's under the street during a try. It doesn't lie over the picture, so it can't hide the case.
import icons { Icon }
import ../game
import ../trying
import ../words
import ./controls { Controls }

const hint = "Drag the case, and turn it by its handle. Or use the arrows, Q and E. Shift makes smaller steps. Let go within 5 cm for a last push."

pub view TryBar() {
  <div
    class="try"
    role="group"
    aria-label="Your try"
    aria-describedby="try-says"
    tabindex="-1"
    autofocus
  >
    <p id="try-says" role="status" data-hint={hint}>
      if trying.credit is some(credit) and not trying.is_being_pushed {
        <strong>"You got it in."</strong> " "
        <span>{words.credit_note(credit, game.lineup.fare)}</span>
      } else if trying.is_left_short and trying.trial is some(it) {
        <span class="no-push">
          {words.no_push_note(it.route.fare.offers[it.route.place].verdict)}
        </span>
      } else {
        {hint}
      }
    </p>
    if trying.held is none { <Controls/> } else { <Buttons/> }
  </div>
}

view Buttons() {
  trial = trying.trial else return

  <div class="buttons">
    // A disabled button would drop the focus.
    <button class="ghost" aria-disabled={not trial.can_undo()} on.click={trying.undo()}>
      <Icon name={icons.undo_2}/>"Undo"
    </button>
    <button class="ghost" on.click={trying.start_again()}>
      <Icon name={icons.rotate_ccw}/>"Start again"
    </button>
    <button class="ghost" on.click={game.choose(trial.route.place)}>
      <Icon name={icons.play}/>"Show me"
    </button>
  </div>
}
