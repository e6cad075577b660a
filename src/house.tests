import ./almanac { minutes_since_sunrise, utc }
import ./fixtures { Entry, act_at, acts_of, equinox_act }

test "the regret is the largest city that was missed" {
  expect House([equinox_act("11:00", "made toast")], unbilled: []).regret() == :dhaka
  expect House([equinox_act("00:00", "warmed a bottle")], unbilled: []).regret() == :shanghai
}

test "an unbilled act lights nothing, but its cities aren't regretted" {
  toast = equinox_act("11:00", "made toast")
  house = House([toast], unbilled: [equinox_act("00:00", "warmed a bottle")])
  expect house.lit == House([toast], unbilled: []).lit and house.lit_millions() == toast.millions
  expect house.regret() == :shanghai
}

test "playing to the same cities again adds nobody" {
  act = equinox_act("00:00", "sang")
  expect House([act, act], unbilled: []).lit_millions() == act.millions
}

test "a day without sleep fills the house, and leaves no regret" {
  house = House(
    List.filled_by(48, step => act_at(utc("2026-03-20T00:00:00Z") + 30m * step, "paced")),
    unbilled: [],
  )
  expect (house.lit_millions(), house.dark_millions(), house.regret()) == (8000, 0, none)
  expect house.is_full()
}

test "a city is lit if the almanac has it waking for some event" (entries: List<Entry>) {
  acts = acts_of(entries)
  house = House(acts, unbilled: [])
  expect house.lit_millions() + house.dark_millions() == 8000
  for city in City.all {
    gaps = acts.map(act => minutes_since_sunrise(city.latitude, city.longitude, act.event.moment))
    if gaps.any(gap => gap.abs() <= 19.0) { expect house.lit.has(city) and house.regret() != city }
    if gaps.all(gap => gap.abs() >= 21.0) { expect not house.lit.has(city) }
  }
}
