// Decides the billing: which act goes where on the poster, and before whom.
import ./audience
import ./cities { City }
import ./diary { Event }
import ./likeness
import ./oceans { Ocean }
import ./ringmaster
import ./sun { Dawn }

// An event, and the cities that were waking for it with the largest first.
pub type Act {
  pub readonly event: Event,
  pub readonly cities: List<City>,
  pub readonly millions: Int,
}
  claim every city: City {
    @cities.has(city) == audience.is_waking(city, Dawn(@event.moment))
  }
  claim every city: City { @cities.count_of(city) <= 1 }
  claim every i in 0..@cities.size {
    every j in 0..i { @cities[j].millions >= @cities[i].millions }
  }
  claim @millions == @cities.sum(city => city.millions)
  claim 0 <= @millions <= 8000

pub fn Act.new(take event: Event) -> Act {
  claim result.event == old event

  cities = audience.waking(Dawn(event.moment))
  Act { event, millions: audience.millions_in(cities), cities }
}

pub fn Act.water(self) -> oceans.Water {
  claim oceans.has_sunrise(result.ocean, Dawn(@event.moment))

  oceans.waking(Dawn(@event.moment))
}

pub type Venue = city(City) | ocean(Ocean)

// One entry on the bill. Encores have the same words and the same venue, and no larger a crowd.
pub data Turn { venue: Venue, act: Act, encores: List<Act> }

// An act may be billed before a city that was waking, or if none was, before an ocean that was.
spec fn plays_to(act: Act, venue: Venue) -> Bool {
  match venue {
    :city(city) => act.cities.has(city)
    :ocean(ocean) => act.cities.is_empty() and oceans.has_sunrise(ocean, Dawn(act.event.moment))
  }
}

spec fn is_truthful(turn: Turn) -> Bool {
  plays_to(turn.act, turn.venue) and every encore in turn.encores {
    plays_to(encore, turn.venue)
      and likeness.of(encore) == likeness.of(turn.act)
      and encore.millions <= turn.act.millions
  }
}

spec fn is_grandest_first(turns: [Turn]) -> Bool {
  every i in 0..turns.size {
    every j in 0..i { turns[j].act.millions >= turns[i].act.millions }
  }
}

spec fn has_no_repeats(turns: [Turn]) -> Bool {
  every i in 0..turns.size {
    every j in 0..i {
      turns[i].venue != turns[j].venue or likeness.of(turns[i].act) != likeness.of(turns[j].act)
    }
  }
}

pub spec fn performance_count(turns: [Turn]) -> Int { turns.sum(turn => 1 + turn.encores.size) }

spec fn times_billed(turns: [Turn], act: Act) -> Int {
  turns.sum(turn => (if turn.act == act { 1 } else { 0 }) + turn.encores.count_of(act))
}

// The turns are in order with the grandest first. The tiny act plays to open ocean.
pub data Bill { turns: List<Turn>, tiny: Act? }

pub fn draw_up(acts: [Act]) -> Bill {
  claim every turn in result.turns { is_truthful(turn) }
  claim is_grandest_first(result.turns)

  // No two turns are printed with the same words before the same venue.
  claim has_no_repeats(result.turns)
  claim every i in 0..result.turns.size {
    every j in 0..i {
      result.turns[i].venue != result.turns[j].venue
        or ringmaster.deed_in_capitals(result.turns[i].act)
          != ringmaster.deed_in_capitals(result.turns[j].act)
    }
  }

  // An event that's logged twice is billed twice, and nothing is billed that wasn't logged.
  claim every act: Act {
    times_billed(result.turns, act) + (if result.tiny == act { 1 } else { 0 }) == acts.count_of(act)
  }

  claim (result.tiny is none) == (acts.size < 2)
  claim performance_count(result.turns) == if acts.size < 2 { acts.size } else { acts.size - 1 }
  claim if result.tiny is some(tiny) {
    every act in acts { tiny.millions <= act.millions }
  }

  var ranked = acts.sorted_by(act => -act.millions)
  tiny = if ranked.size >= 2 { ranked.pop() } else { none }
  Bill { turns: book(ranked), tiny }
}

fn book(ranked: [Act]) -> List<Turn> {
  proved require every i in 0..ranked.size {
    every j in 0..i { ranked[j].millions >= ranked[i].millions }
  }

  claim every turn in result { is_truthful(turn) }
  claim is_grandest_first(result)
  claim has_no_repeats(result)
  claim performance_count(result) == ranked.size
  claim every act: Act { times_billed(result, act) == ranked.count_of(act) }

  var turns = Map<(Text, Venue), Turn>(), named = Set<Venue>()
  for done, act in ranked {
    invariant every key, turn in turns {
      is_truthful(turn) and key == (likeness.of(turn.act), turn.venue)
    }

    invariant every _, turn in turns {
      every later in ranked[done..] { later.millions <= turn.act.millions }
    }

    invariant is_grandest_first(turns.values())
    invariant performance_count(turns.values()) == done
    invariant every booked: Act {
      times_billed(turns.values(), booked) == ranked[..done].count_of(booked)
    }

    words = likeness.of(act)
    venues = venues_for(act)

    // Joining a turn keeps the bill short, and a fresh name keeps it from being all Dhaka.
    venue = venues.first_where(venue => turns.has((words, venue)))
      else venues.first_where(venue => not named.has(venue))
      else venues[0]
    named.add(venue)
    if edit turns.get((words, venue)) is some(turn) {
      turn.encores.push(act)
    } else {
      turns[(words, venue)] = Turn { venue, act, encores: [] }
    }
  }

  turns.values()
}

// An act may be billed before any of its three largest cities.
fn venues_for(act: Act) -> List<Venue> {
  claim result.size > 0 and every venue in result { plays_to(act, venue) }

  if act.cities.is_empty() { return [:ocean(act.water().ocean)] }
  act.cities.first_items(3).map(city => Venue.city(city))
}
