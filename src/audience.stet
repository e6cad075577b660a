// Who is waking at a moment.
import ./cities { City }
import ./sun { Dawn, Spot }

const spots: List<Spot> = City.all.map(city => Spot(city.latitude, city.longitude))

pub fn is_waking(city: City, dawn: Dawn) -> Bool { dawn.reaches(spots[Int(city)]) }

// Returns the cities that are near sunrise, with the largest crowd first.
pub fn waking(dawn: Dawn) -> List<City> {
  claim every city: City { result.has(city) == is_waking(city, dawn) }

  prove every city: City { City.all[Int(city)] == city }
  City.all.filter(city => is_waking(city, dawn)).sorted_by(city => -city.millions)
}

pub fn millions_in(cities: [City]) -> Int { cities.sum(city => city.millions) }
