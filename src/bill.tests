import ./almanac { minutes_since_sunrise }
import ./cities { City }
import ./fixtures { Entry, acts_of, equinox_act }

fn summary(bill: Bill) -> List<(Text, Venue, Int)> {
  bill.turns.map(turn => (turn.act.event.deed, turn.venue, turn.encores.size))
}

test "the grandest act leads, repeats are encores, and the smallest plays to the ocean" {
  bill = draw_up([
    equinox_act("15:00", "sighed"),
    equinox_act("11:00", "made toast"),
    equinox_act("00:00", "warmed a bottle"),
    equinox_act("00:00", "warmed a bottle"),
    equinox_act("00:00", "sang"),
    equinox_act("15:10", "yawned"),
  ])
  expect summary(bill) == [
    ("warmed a bottle", :city(:dhaka), 1),
    ("sang", :city(:kolkata), 0),
    ("made toast", :city(:bogota), 0),
    ("sighed", :ocean(:north_pacific), 0),
  ]
  expect bill.tiny?.event.deed == "yawned"
}

test "a lone event is the headliner, even before an empty house" {
  bill = draw_up([equinox_act("15:00", "sighed")])
  expect summary(bill) == [("sighed", :ocean(:north_pacific), 0)]
  expect bill.tiny is none
}

test "each event is billed once, in order, before a city that the almanac has waking" (
  entries: List<Entry>,
) {
  acts = acts_of(entries)
  bill = draw_up(acts)
  var billed = List<Act>()
  for turn in bill.turns {
    for act in [turn.act] + turn.encores {
      billed.push(act)
      expect act.event.deed == turn.act.event.deed and act.millions <= turn.act.millions
      match turn.venue {
        :city(city) =>
          expect minutes_since_sunrise(city.latitude, city.longitude, act.event.moment).abs() < 21.0
        :ocean(ocean) => expect act.millions == 0 and ocean == act.water().ocean
      }
    }
  }

  if bill.tiny is some(tiny) {
    expect acts.all(act => act.millions >= tiny.millions)
    billed.push(tiny)
  }

  expect (bill.tiny is none) == (acts.size < 2)
  expect bill.turns.map(turn => -turn.act.millions).is_sorted()
  expect billed.map(act => (act.event.moment, act.event.deed)).sorted()
    == acts.map(act => (act.event.moment, act.event.deed)).sorted()
}

// The last act has no crowd, so it's the tiny one.
fn encores_of(first: Str, second: Str) -> List<Int> {
  acts = [equinox_act("00:00", first), equinox_act("00:00", second), equinox_act("15:00", "sat")]
  draw_up(acts).turns.map(turn => turn.encores.size)
}

test "events that are printed alike share a turn, however they were typed" {
  (first, second) = each(
    ("straße", "STRASSE"),
    ("Пела", "пела"),
    ("café", "CAFE\u{301}"),
    ("baby's bath", "baby’s bath"),
    ("Gave 5 \u{b5}g", "gave 5 \u{3bc}g"),
    ("fed her", "\u{200e}fed \u{200b} h\u{ad}er\u{feff}"),
    ("fed her", "fed\u{200d} her\u{fe0f}"),
    ("fed \u{1}", "fed \u{ffff}"),
  )

  expect encores_of(first, second) == [1]
}

test "events that are printed differently don't share a turn" {
  (first, second) = each(
    ("5 \u{b5}g", "5 mg"),
    ("5 \u{3bc}g", "5 \u{39c}G"),
    ("5 \u{b5}g", "5 \u{b5}G"),
    ("5 \u{b5}", "5 \u{3bc}"),
    ("café", "cafe"),
    ("2²", "22"),
    ("fed her", "fed her!"),
    ("fed her", "fedher"),
    ("👩\u{200d}🍼", "👩🍼"),
    ("\u{202e}stop", "stop"),
  )

  expect encores_of(first, second) == [0, 0]
}

// A turn's city is known by its name.
expect Set.of(City.all.map(city => "{city.title}")).size == City.all.size
