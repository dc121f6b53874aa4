// Answers fares and starts tries, as a player would.
import test_tabs { BrowserTab, css, wait }
import ../dispatch/docket { Docket, fare_count }
import ../dispatch/lineup { Lineup }
import ../words { letter }
import ./opening { open_first_fare, open_shift, open_shift_in }

pub fn click_cab(tab: BrowserTab, letter: Str) {
  place = ["S", "M", "L", "XL"].find(letter) else panic("there's no cab {letter}")
  tab.click(css(".cab:nth-child({place + 1})"))
}

// Answers one fare, and stops at its verdict.
pub fn answer(tab: BrowserTab, key: Str) {
  wait(1s)
  tab.press(key)
  tab.click("Skip ahead")
}

// Answers each fare in turn with these keys. Shift 5's answers are 2 4 3 3 4 3 4 1 4 2.
pub fn play(tab: BrowserTab, keys: Str) {
  for key in keys.split(' ') {
    answer(tab, key)
    tab.click(css(".onward"))
  }
}

// Lets the meter run out, and goes on to the replacement.
pub fn run_out(tab: BrowserTab) {
  wait(10s)
  tab.click("Next fare")
}

// Answers the first fare with this key, and stops at the verdict.
pub fn reveal_with(key: Str) -> BrowserTab {
  tab = open_shift()
  tab.click("Hail a cab")
  answer(tab, key)
  tab
}

// The same, with a click on the cab's button.
pub fn reveal_by_button(letter: Str) -> BrowserTab {
  tab = open_first_fare()
  click_cab(tab, letter)
  tab.click("Skip ahead")
  tab
}

// Plays these picks on a small touch screen, and stops at the next fare's verdict.
pub fn reveal_on_a_phone(picks: Str) -> BrowserTab {
  tab = open_shift_in(375, 553, true)
  tab.click("Hail a cab")
  if picks != "" { play(tab, picks) }
  answer(tab, "1")
  tab
}

// Starts a try from the pavement.
pub fn try_cab(tab: BrowserTab, letter: Str) {
  click_cab(tab, letter)
  tab.click("Try it yourself")
}

// Winds the film to this many thousandths, and starts a try from there.
pub fn take_over_at(tab: BrowserTab, wound: Int) {
  tab.type("Wind the maneuver", "{wound}")
  tab.click("Try it yourself")
}

// Plays shift 5, which has every case, and looks at each fare once its answer has been picked. With
// less motion, the film is at its end by then, and nothing is still moving.
pub fn at_each_fare(look: fn(BrowserTab, Lineup)) {
  tab = open_first_fare()
  tab.set_reduced_motion(true)
  for round in 0..fare_count {
    lineup = Docket(5).lineup(round)
    click_cab(tab, letter(lineup.fare.answer))
    look(tab, lineup)
    tab.click(css(".onward"))
    wait(1s)
  }
}
