// Which loads by hand count, and what's kept of them.
import test_tabs { BrowserTab, css, wait }
import ../dispatch/docket { Docket }
import ../rules/fare { Place }
import ../testing/keying { keys_into, press_all }
import ../testing/opening { open_first_fare, open_muted }
import ../testing/playing { answer, play, reveal_with, try_cab }
import ../testing/reading { challenge_link, counted, fare_on, picks_on, said, text_of, timeouts_on }
import ../words { letter }

with test_tabs

// Loads a cab of shift 5 from the pavement, and returns what the page says to that.
fn load(tab: BrowserTab, round: Int, place: Place) -> Text {
  try_cab(tab, letter(place))
  press_all(tab, keys_into(Docket(5).lineup(round), place))
  said(tab)
}

// The receipt's line, and the numbers of the tiles that are marked.
fn by_hand(tab: BrowserTab) -> (List<Text>, List<Int>) {
  (
    tab.texts(css(".receipt div", showing: "by hand")),
    List.filled_by(10, i => i + 1).filter(n => tab.count(css("[data-fare='{n}'] .by-hand")) == 1),
  )
}

test "a fare counts once, in its smallest cab, and the count is kept but isn't in the link" {
  set_time_limit(300s)
  tab = reveal_with("1")
  expect load(tab, 0, 1) == counted
  expect load(tab, 0, 1)
    == "You got it in. | It doesn't count again, because it's on your receipt already."
  tab.click("Next fare")
  play(tab, "4 3")
  answer(tab, "3")
  expect load(tab, 3, 3) == "You got it in. | It doesn't count, because L would have done."
  tab.click("Next fare")
  play(tab, "4 3 4 1 4 4")
  expect by_hand(tab) == (["Loaded by hand 1 of 10"], [1])

  tab.click(css("[data-fare='3']"))
  expect load(tab, 2, 2) == counted
  tab.reload()
  expect by_hand(tab) == (["Loaded by hand 2 of 10"], [1, 3])
  expect text_of(tab, "hgroup h2, .finding, .receipt .spot-on dd")
    == "Hopeful packer | On average, you see 0.9 cm of room that isn't there. | 8 of 10"
  expect challenge_link(tab) == "/?shift=5"

  friend = open_muted("/?shift=5", browser: "friend")
  friend.click("Hail a cab")
  play(friend, "1 4 3 3 4 3 4 1 4 4")
  expect friend.is_visible("Hopeful packer") and by_hand(friend) == ([], [])
}

test "a fare that timed out doesn't count, and trying it changes nothing" {
  set_time_limit(180s)
  tab = open_first_fare()
  wait(9s)
  expect load(tab, 0, 1) == "You got it in. | It doesn't count, because this fare timed out."
  tab.click("Try it yourself")
  press_all(tab, ["up", "e"])
  tab.reload()
  tab.click("Carry on")
  expect text_of(tab, ".count") == "Fare 1 of 10"
  expect fare_on(tab).starts_with("The double bass, about 203 cm long")
  play(tab, "1 1 1 1 1 1 1 1 1 1")
  expect timeouts_on(tab) == 1 and by_hand(tab) == ([], [])
}

// The page wrote this before it had tries. Its picks are S, XL and M.
const older_shift = `{"opening":{"number":5,"draws":[0,0,0,0,0,0,0,0,0,0]},"docket":{"number":5,"draws":[0,0,0,0,0,0,0,0,0,0]},"picks":[0,3,1],"missed":[]}`

test "a shift that the older page kept carries on, at zero" {
  set_time_limit(120s)
  tab = open_muted("/")
  tab.store(:local, "shift", older_shift)
  tab.visit("/?shift=5")
  tab.click("Carry on")
  expect text_of(tab, ".count") == "Fare 4 of 10"
  play(tab, "3 4 3 4 1 4 2")
  expect by_hand(tab) == ([], []) and timeouts_on(tab) == 0
  expect picks_on(tab) == "S XL M L XL L XL S XL M"
}

test "with storage full, a load is still on the receipt, and doesn't cost the shift that was kept" {
  set_time_limit(180s)
  tab = open_first_fare()
  is_full_at_first = each(true, false)
  tab.set_storage_full(is_full_at_first)
  play(tab, "2 4 3 3 4 3 4 1 4 2")
  tab.set_storage_full(true)
  tab.click(css("[data-fare='1']"))
  expect load(tab, 0, 1) == counted
  tab.click("See your report")
  expect by_hand(tab) == (["Loaded by hand 1 of 10"], [1])
  tab.reload()
  expect tab.is_visible(if is_full_at_first { "Hail a cab" } else { "Human tape measure" })
}

test "a load in a tab that's behind doesn't undo the picks that another has kept" {
  set_time_limit(180s)
  (behind, ahead) = (reveal_with("2"), open_muted("/"))
  ahead.click("Carry on")
  play(ahead, "4")
  answer(ahead, "3")
  expect load(behind, 0, 1) == counted
  ahead.reload()
  expect text_of(ahead, ".bookmark") == "Your shift is under way. Fare 4 of 10 is next."
}
