// Who is waking at a moment.
import ./cities { City, house_is_eight_billion }
import ./sun { Dawn, Spot }

const spots: List<Spot> = City.all.map(city => Spot(city.latitude, city.longitude))

pub fn is_waking(city: City, dawn: Dawn) -> Bool { dawn.reaches(spots[Int(city)]) }

// Returns the cities that are near sunrise, with the largest crowd first.
pub fn waking(dawn: Dawn) -> List<City> {
  claim every city: City { result.has(city) == is_waking(city, dawn) }
  claim every i in 0..result.size {
    every j in 0..i { result[j].millions >= result[i].millions }
  }

  // Nobody is counted twice, so no crowd is larger than the whole house.
  claim every city: City { result.count_of(city) <= 1 }
  claim result.sum(city => city.millions) <= 8000

  prove every city: City { City.all[Int(city)] == city }
  prove every city: City { City.all.count_of(city) <= 1 }
  awake = City.all.filter(city => is_waking(city, dawn))
  prove every city: City { awake.count_of(city) <= 1 }
  proof house_is_eight_billion()
  proof filter_sum(City.all, city => is_waking(city, dawn), city => city.millions)
  prove awake.sum(city => city.millions) <= 8000
  awake.sorted_by(city => -city.millions)
}

pub fn millions_in(cities: [City]) -> Int { cities.sum(city => city.millions) }
