// What a whole log did to the house: which seats it lit, and which it left dark.
import ./audience
import ./bill { Act }
import ./cities { City }

pub type House { pub readonly lit: Set<City> }

pub fn House.new(acts: [Act]) -> House {
  var lit = Set<City>()
  for act in acts { lit.extend(act.cities) }
  House { lit }
}

// A city counts once, however many acts it saw.
pub fn House.lit_millions(self) -> Int {
  audience.millions_in(City.all.filter(city => @lit.has(city)))
}

pub fn House.dark_millions(self) -> Int { audience.millions_in(@dark()) }

// Returns the largest city that no act reached, or none after a full house.
pub fn House.regret(self) -> City? { @dark().max_by(city => city.millions) }

fn House.dark(self) -> List<City> { City.all.filter(city => not @lit.has(city)) }
