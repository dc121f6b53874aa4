import test_tabs { css }
import ../playing { challenge_link, fare_on, open_first_fare, open_muted, play, run_out, text_of }

with test_tabs

test "a friend gets the replacements that the sender answered, and none of their timeouts" {
  set_time_limit(120s)
  sender = open_first_fare()
  run_out(sender)
  play(sender, "1 4 3")
  run_out(sender)
  run_out(sender)
  play(sender, "4 4 3 4 1 4 2")
  expect text_of(sender, ".receipt div")
    == "Spot on 10 of 10 | Too optimistic 0 | Too careful 0 | Ran out of time 3 | Tightest fit found 1 cm"

  friend = open_muted(challenge_link(sender), browser: "friend")
  expect friend.count(css(".invitation")) == 1
  friend.click("Hail a cab")
  expect fare_on(friend).starts_with("The double bass, about 203 cm long")
  expect fare_on(friend).contains("Cab S: door 93 cm, cabin 192 × 143 cm.")
  play(friend, "1 4 3")
  expect fare_on(friend).starts_with("The contrabass serpent, about 197 cm long")
  expect fare_on(friend).contains("Cab XL: door 98 cm, cabin 173 × 138 cm.")
  play(friend, "4 4 3 4 1 4 2")
  expect text_of(friend, ".receipt div")
    == "Spot on 10 of 10 | Too optimistic 0 | Too careful 0 | Tightest fit found 1 cm"
}
