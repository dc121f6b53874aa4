// What's under the street during a try. It doesn't lie over the picture, so it can't hide the case.
import icons { Icon }
import ../game
import ../hands/trial { Trial }
import ../trying { Try }
import ../words
import ./controls { Controls }

const hint = "Drag the case, and turn it by its handle. Or use the arrows, Q and E. Shift makes smaller steps. Let go within 5 cm for a last push."

pub view TryBar(current: Try) {
  verdict = game.lineup.fare.offers[current.trial.route.place].verdict

  <div
    class="try"
    role="group"
    aria-label="Your try"
    aria-describedby="try-says"
    tabindex="-1"
    autofocus
  >
    <p id="try-says" role="status" data-hint={hint}>
      match current.stage {
        :loaded(credit) => {
          <strong>"You got it in."</strong> " "
          <span>{words.credit_note(credit, game.lineup.fare)}</span>
        }
        :in_hand(it) if it.is_left_short => {
          <span class="no-push">{words.no_push_note(verdict)}</span>
        }
        :in_hand(_) | :being_pushed(_) => "{hint}"
      }
    </p>
    if current.stage is :in_hand(_) { <Buttons trial={current.trial}/> } else { <Controls/> }
  </div>
}

view Buttons(trial: Trial) {
  <div class="buttons">
    // A disabled button would drop the focus.
    <button class="ghost" aria-disabled={not trial.can_undo()} on.click={trying.undo()}>
      <Icon name={icons.undo_2}/>"Undo"
    </button>
    <button class="ghost" on.click={trying.start_again()}>
      <Icon name={icons.rotate_ccw}/>"Start again"
    </button>
    <button class="ghost" on.click={game.choose(trial.route.place)}>
      <Icon name={icons.play}/>"Show me"
    </button>
  </div>
}
