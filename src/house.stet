// What a whole log did to the house: which seats it lit, and which it left dark.
import ./audience
import ./bill { Act }
import ./cities { City, house_is_eight_billion }

pub type House { pub readonly lit: Set<City> }

pub spec fn is_house_of(house: House, acts: [Act]) -> Bool {
  every city: City {
    house.lit.has(city) == any act in acts { act.cities.has(city) }
  }
}

pub fn House.new(acts: [Act]) -> House {
  claim is_house_of(result, acts)

  var lit = Set<City>()
  for act in acts { lit.extend(act.cities) }
  House { lit }
}

// A city counts once, however many acts it saw.
pub fn House.lit_millions(self) -> Int {
  claim result == City.all.filter(city => @lit.has(city)).sum(city => city.millions)

  audience.millions_in(City.all.filter(city => @lit.has(city)))
}

pub fn House.dark_millions(self) -> Int {
  claim result + @lit_millions() == 8000

  proof house_is_eight_billion()
  proof filter_sum(City.all, city => @lit.has(city), city => city.millions)
  audience.millions_in(@dark())
}

// Returns the largest city that no act reached, or none after a full house.
pub fn House.regret(self) -> City? {
  claim if result is none {
    every city: City { @lit.has(city) }
  }

  claim if result is some(missed) {
    not @lit.has(missed) and every city: City { @lit.has(city) or city.millions <= missed.millions }
  }

  prove every city: City { City.all[Int(city)] == city }
  @dark().max_by(city => city.millions)
}

fn House.dark(self) -> List<City> { City.all.filter(city => not @lit.has(city)) }
