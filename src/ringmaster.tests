import ./fixtures { equinox_act }
import ./model

fn headliner(acts: [Act]) -> Turn { bill.draw_up(acts).turns[0] }

test "a bottle at midnight is billed before Dhaka, in the spec's own words" {
  turn = headliner([equinox_act("00:00", "warmed a bottle")])
  expect announce(turn) == "Warmed a Bottle, Before the Waking Millions of Dhaka"
  expect crowd(turn, 2) == "A house of an estimated 380 million, with Kolkata, Guwahati & more"
  expect when_and_encores(turn) == "12:00 am, 20 March 2026"
}

expect deed(equinox_act("00:00", "a look at émile's iPad to go to"))
  == "A Look at Émile's iPad to Go To"

expect deed_in_capitals(equinox_act("00:00", "μωρό 5 μg")) == "ΜΩΡΌ 5 μg"

expect [0, 7, 99, 104, 105, 994, 995, 1249, 1250].map(n => estimate(n).replace("an estimated ", ""))
  == [
    "nobody", "7 million", "99 million", "100 million", "110 million", "990 million", "1 billion",
    "1.2 billion", "1.3 billion",
  ]

test "every crowd that the house can hold is rounded to two figures" {
  for millions in 0..=8000 { expect estimate(millions) == model.estimated(millions) }
}

test "encores are counted" {
  act = equinox_act("00:00", "sang")
  expect when_and_encores(headliner([act, act, act, act]))
    == "12:00 am, 20 March 2026, and 2 encores"
}

test "the tiny act owns up to any crowd ashore" {
  sigh = equinox_act("15:00", "sighed")
  expect "{deed(sigh)}{tiny_venue(sigh)}" == "Sighed, Before the Open North Pacific"
  expect tiny_crowd(sigh) == "Estimated attendance: one albatross."
  expect tiny_crowd(equinox_act("17:30", "sighed")).ends_with("ashore, an estimated 1 million.")
}

test "the foot counts the house and regrets a city" {
  house = House([equinox_act("00:00", "sang")], unbilled: [])
  expect takings(house) == "Of eight billion in the house, you played to an estimated 380 million"
  expect regret(house) == "The Management regrets Shanghai, whose every sunrise you slept through."
}

test "dark seats aren't claimed, even when the rest of the log leaves nothing to regret" {
  vigil = List.filled_by(48, n => equinox_act("{(n / 2).zero_pad(2)}:{n % 2 * 3}0", "paced"))
  house = House([equinox_act("00:00", "sang")], unbilled: vigil)
  expect takings(house) == "Of eight billion in the house, you played to an estimated 380 million"
  expect regret(house) == "The Management has no regrets. It begs you to get some sleep."
}

expect more(143, 2) == "And 143 more performances on the following sheets"
expect more(2, 1) == "And 2 more performances on the following sheet"
expect more(1, 1) == "And 1 more performance on the following sheet"
