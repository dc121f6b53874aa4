// Copies a result, with a link that gives a friend the same ten fares.
import browser
import icons { Icon }
import widgets/toasts
import ../dispatch/docket { fare_count }
import ../dispatch/shift { Shift }
import ../rules/score { Outcome, hits, packer }

pub view ShareButton(shift: Shift) {
  var address = "{window.origin}{window.location.pathname}"
  var was_refused = false

  live link = "{@address}?shift={shift.docket.code()}"

  action share() {
    skip if running

    is_copied = await Clipboard.write(boast(shift.outcomes(), @link))
    @was_refused = not is_copied
    if is_copied {
      toasts.show("Copied, with a link to the same fares.", kind: :success)
    }
  }

  <button on.click={share()}><Icon name={icons.share_2}/>"Challenge a friend"</button>
  if @was_refused {
    <label>
      "This browser wouldn't copy it, so here's the link." <input readonly value={@link}/>
    </label>
  }
}

fn boast(outcomes: [Outcome], link: Str) -> Text {
  squares = outcomes.map(outcome => square(outcome)).join("")
  "Will the Bass Fit: {packer(outcomes).title}, {hits(outcomes)} of {fare_count}\n{squares}\n{link}"
}

table square(outcome: Outcome) -> Str {
  :spot_on    => "🟩"
  :hopeful(_) => "🟥"
  :careful(_) => "🟦"
}
