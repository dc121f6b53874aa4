import random
import test_tabs { css }
import ../testing/opening { open_first_fare, open_muted }
import ../testing/playing { play, run_out }
import ../testing/reading { challenge_link, fare_on, text_of, timeouts_on }

with test_tabs

test "a friend gets the replacements that the sender answered, and none of their timeouts" {
  set_time_limit(120s)
  sender = open_first_fare()
  run_out(sender)
  play(sender, "1 4 3")
  run_out(sender)
  run_out(sender)
  play(sender, "4 4 3 4 1 4 2")
  expect text_of(sender, ".receipt div")
    == "Spot on 10 of 10 | Too optimistic 0 | Too careful 0 | Ran out of time 3 | Tightest fit found 1 cm"

  friend = open_muted(challenge_link(sender), browser: "friend")
  expect friend.count(css(".invitation")) == 1
  friend.click("Hail a cab")
  expect fare_on(friend).starts_with("The double bass, about 203 cm long")
  expect fare_on(friend).contains("Cab S: door 93 cm, cabin 192 × 143 cm.")
  play(friend, "1 4 3")
  expect fare_on(friend).starts_with("The contrabass serpent, about 197 cm long")
  expect fare_on(friend).contains("Cab XL: door 98 cm, cabin 173 × 138 cm.")
  play(friend, "4 4 3 4 1 4 2")
  expect text_of(friend, ".receipt div")
    == "Spot on 10 of 10 | Too optimistic 0 | Too careful 0 | Tightest fit found 1 cm"
}

test "down a chain of friends, each is first offered just what the last was scored on" {
  set_time_limit(120s)
  var rng = random.new(each(1, 2))
  var link = "/?shift={rng.below(1_000_000)}", scored_on = List<Text>()
  for player in ["first", "second", "third"] {
    tab = open_muted(link, browser: player)
    tab.set_frame_rate(4)
    tab.click("Hail a cab")
    var answered = List<Text>(), timeouts = 0
    for round in 0..10 {
      if player != "first" { expect fare_on(tab) == scored_on[round] }
      var seen = List<Text>()
      while player != "third" and rng.chance(0.35) {
        seen.push(fare_on(tab))
        run_out(tab)
        expect not seen.has(fare_on(tab))
      }

      timeouts += seen.size
      answered.push(fare_on(tab))
      play(tab, "{1 + rng.below(4)}")
    }

    expect timeouts_on(tab) == timeouts
    next_link = challenge_link(tab)

    // The third player's picks are their own, so the link says nothing of anyone's.
    if player == "third" { expect next_link == link }
    (link, scored_on) = (next_link, answered)
    tab.close()
  }
}

test "even the last draw that a link can name has a replacement, which can be sent on" {
  set_time_limit(120s)
  tab = open_muted("/?shift=999999{".999999999".repeat(10)}")
  tab.click("Hail a cab")
  run_out(tab)
  play(tab, "1 1 1 1 1 1 1 1 1 1")
  expect challenge_link(tab) == "/?shift=999999.0{".999999999".repeat(9)}"
}
