import ./almanac { minutes_since_sunrise }
import ./fixtures { Entry, acts_of, equinox_act }

fn summary(bill: Bill) -> List<(Text, Venue, Int)> {
  bill.turns.map(turn => (turn.act.event.deed, turn.venue, turn.encores.size))
}

test "the grandest act leads, repeats are encores, and the smallest plays to the ocean" {
  bill = draw_up([
    equinox_act("15:00", "sighed"),
    equinox_act("11:00", "made toast"),
    equinox_act("00:00", "warmed a bottle"),
    equinox_act("00:00", "warmed a bottle"),
    equinox_act("00:00", "sang"),
    equinox_act("15:10", "yawned"),
  ])
  expect summary(bill) == [
    ("warmed a bottle", :city(:dhaka), 1),
    ("sang", :city(:kolkata), 0),
    ("made toast", :city(:bogota), 0),
    ("sighed", :ocean(:north_pacific), 0),
  ]
  expect bill.tiny?.event.deed == "yawned"
}

test "a lone event is the headliner, even before an empty house" {
  bill = draw_up([equinox_act("15:00", "sighed")])
  expect summary(bill) == [("sighed", :ocean(:north_pacific), 0)]
  expect bill.tiny is none
}

test "each event is billed once, in order, before a city that the almanac has waking" (
  entries: List<Entry>,
) {
  acts = acts_of(entries)
  bill = draw_up(acts)
  var billed = List<Act>()
  for turn in bill.turns {
    for act in [turn.act] + turn.encores {
      billed.push(act)
      expect act.event.deed == turn.act.event.deed and act.millions <= turn.act.millions
      match turn.venue {
        :city(city) =>
          expect minutes_since_sunrise(city.latitude, city.longitude, act.event.moment).abs() < 21.0
        :ocean(ocean) => expect act.millions == 0 and ocean == act.water().ocean
      }
    }
  }

  if bill.tiny is some(tiny) {
    expect acts.all(act => act.millions >= tiny.millions)
    billed.push(tiny)
  }

  expect (bill.tiny is none) == (acts.size < 2)
  expect bill.turns.map(turn => -turn.act.millions).is_sorted()
  expect billed.map(act => (act.event.moment, act.event.deed)).sorted()
    == acts.map(act => (act.event.moment, act.event.deed)).sorted()
}
