// What a log did to the house: which seats its bill lit, and which cities it never reached.
import ./audience
import ./bill { Act }
import ./cities { City, house_is_eight_billion }
import ./sun { Dawn }

// The log's unbilled acts light no seats, but a city that they reached wasn't always slept through.
pub type House {
  pub readonly lit: Set<City>,
  pub readonly reached_unbilled: Set<City>,
  pub readonly is_whole_log: Bool,
}

spec fn was_reached(city: City, acts: [Act]) -> Bool {
  any act in acts { act.cities.has(city) }
}

pub spec fn is_house_of(house: House, acts: [Act], unbilled: [Act]) -> Bool {
  house.is_whole_log == unbilled.is_empty() and every city: City {
    house.lit.has(city) == was_reached(city, acts)
      and house.reached_unbilled.has(city) == was_reached(city, unbilled)
  }
}

pub fn House.new(acts: [Act], unbilled: [Act]) -> House {
  claim is_house_of(result, acts, unbilled)

  House {
    lit: reached_by(acts),
    reached_unbilled: reached_by(unbilled),
    is_whole_log: unbilled.is_empty(),
  }
}

fn reached_by(acts: [Act]) -> Set<City> {
  claim every city: City { result.has(city) == was_reached(city, acts) }

  var reached = Set<City>()
  for act in acts { reached.extend(act.cities) }
  reached
}

// A city counts once, however many acts it saw.
pub fn House.lit_millions(self) -> Int {
  claim result == City.all.filter(city => @lit.has(city)).sum(city => city.millions)

  audience.millions_in(City.all.filter(city => @lit.has(city)))
}

pub fn House.dark_millions(self) -> Int {
  claim result + @lit_millions() == 8000

  proof house_is_eight_billion()
  proof filter_sum(City.all, city => @lit.has(city), city => city.millions)
  audience.millions_in(@dark())
}

pub fn House.is_full(self) -> Bool {
  claim result == every city: City { @lit.has(city) }

  prove every city: City { City.all[Int(city)] == city }
  @dark().is_empty()
}

spec fn House.has_reached(self, city: City) -> Bool {
  @lit.has(city) or @reached_unbilled.has(city)
}

// Returns the largest city that no act reached, billed or not, if there is one.
pub fn House.regret(self) -> City? {
  claim if result is none {
    every city: City { @has_reached(city) }
  }

  claim if result is some(missed) {
    not @has_reached(missed)
      and every city: City { @has_reached(city) or city.millions <= missed.millions }
  }

  prove every city: City { City.all[Int(city)] == city }
  @dark().filter(city => not @reached_unbilled.has(city)).max_by(city => city.millions)
}

// Whichever days are billed, nobody is told that they slept through a sunrise that they were up
// for.
pub proof fn regret_was_never_reached(acts: [Act], unbilled: [Act]) {
  claim if House(acts, unbilled).regret() is some(missed) {
    every act in acts + unbilled { not audience.is_waking(missed, Dawn(act.event.moment)) }
  }
}

fn House.dark(self) -> List<City> { City.all.filter(city => not @lit.has(city)) }
