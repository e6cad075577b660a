// Decides the billing: which act goes where on the poster, and before whom.
import ./audience
import ./cities { City }
import ./diary { Event }
import ./oceans { Ocean }
import ./sun { Dawn }

// An event, and the cities that were waking for it with the largest first.
pub type Act {
  pub readonly event: Event,
  pub readonly cities: List<City>,
  pub readonly millions: Int,
}

pub fn Act.new(take event: Event) -> Act {
  cities = audience.waking(Dawn(event.moment))
  Act { event, millions: audience.millions_in(cities), cities }
}

pub fn Act.water(self) -> oceans.Water { oceans.waking(Dawn(@event.moment)) }

pub type Venue = city(City) | ocean(Ocean)

// One entry on the bill. Encores did the same deed before the same venue, for no larger a crowd.
pub data Turn { venue: Venue, act: Act, encores: List<Act> }

// The turns are in order with the grandest first. The tiny act plays to open ocean.
pub data Bill { turns: List<Turn>, tiny: Act? }

pub fn draw_up(acts: [Act]) -> Bill {
  var ranked = acts.sorted_by(act => -act.millions)
  tiny = if ranked.size >= 2 { ranked.pop() } else { none }
  Bill { turns: book(ranked), tiny }
}

fn book(ranked: [Act]) -> List<Turn> {
  var turns = Map<(Text, Venue), Turn>(), named = Set<Venue>()
  for act in ranked {
    venues = venues_for(act)

    // Joining a turn keeps the bill short, and a fresh name keeps it from being all Dhaka.
    venue = venues.first_where(venue => turns.has((act.event.deed, venue)))
      else venues.first_where(venue => not named.has(venue))
      else venues[0]
    named.add(venue)
    if edit turns.get((act.event.deed, venue)) is some(turn) {
      turn.encores.push(act)
    } else {
      turns[(act.event.deed, venue)] = Turn { venue, act, encores: [] }
    }
  }

  turns.values()
}

// An act may be billed before any of its three largest cities.
fn venues_for(act: Act) -> List<Venue> {
  if act.cities.is_empty() { return [:ocean(act.water().ocean)] }
  act.cities.first_items(3).map(city => Venue.city(city))
}
