// The panel before a shift starts.
import ../dispatch/docket { fare_count, margin_at }
import ../settings
import ../visit
import ../words { cm }

pub view Welcome() {
  <h2>"Four cabs. One musician. " <em>"Far too much instrument."</em></h2>
  if visit.bookmark is some(bookmark) {
    <p class="bookmark">
      "Your shift is under way. Fare {bookmark.answered() + 1} of {fare_count} is next."
    </p>
    <button class="onward" autofocus on.click={visit.carry_on()}>"Carry on"</button>
    <button class="onward quiet" on.click={visit.start()}>"Play a new shift"</button>
  } else {
    <Introduction/>
  }
  <PaceSwitch/>
}

view Introduction() {
  <p class="introduction">
    "You have {settings.seconds_to_choose} seconds to pick the " <strong>"smallest cab"</strong>
    " that will take the case. It has to turn through the door, and then lie flat inside."
  </p>
  <p>
    "Over {fare_count} fares the margin shrinks from {cm(margin_at(0))} to {cm(margin_at(fare_count - 1))}, "
    "and then you'll learn how optimistic a packer you are."
  </p>
  if visit.invitation is not none {
    <p class="invitation">"You'll get the same fares as whoever sent you this link."</p>
  }
  <button class="onward" autofocus on.click={visit.start()}>"Hail a cab"</button>
}

pub view PaceSwitch() {
  <label>
    <input
      type="checkbox"
      role="switch"
      checked={settings.is_unhurried}
      on.change={settings.set_unhurried(checked)}
    />
    "Give me {settings.unhurried_seconds} seconds a fare"
  </label>
}
