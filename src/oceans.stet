// The open water that an act plays to when it draws the smallest house, or none at all.
import ./sun { Dawn, Spot }

// Each is a stretch of one parallel that's clear of land, from `west` to `east` in degrees east.
// Earlier rows are preferred. The last circles the Earth, so every dawn crosses it.
pub table Ocean  | title: Str       | latitude: F64 | west: Int | east: Int | patron: Str {
  north_pacific  | "North Pacific"  | 33.0          | 150       | 232       | "one albatross"
  south_atlantic | "South Atlantic" | -25.0         | -36       | 6         | "a whale, who did not clap"
  north_atlantic | "North Atlantic" | 28.0          | -72       | -22       | "several flying fish"
  south_pacific  | "South Pacific"  | -38.0         | 186       | 276       | "one petrel, passing"
  indian         | "Indian Ocean"   | -25.0         | 62        | 106       | "a turtle, who left early"
  southern       | "Southern Ocean" | -60.0         | -180      | 180       | "a penguin, in evening dress"
}

// A point on an ocean's stretch.
pub type Water { pub readonly ocean: Ocean, pub readonly longitude: Int, pub readonly spot: Spot }
  claim @ocean.west <= @longitude <= @ocean.east
  claim identical(@spot, Spot(@ocean.latitude, F64(@longitude)))

// Points two degrees apart, where dawn's band is ten degrees wide.
const waters: List<Water> = Ocean.all.flat_map(ocean => soundings(ocean))

fn soundings(ocean: Ocean) -> List<Water> {
  List.filled_by((ocean.east - ocean.west) / 2 + 1, step => {
    longitude = ocean.west + 2 * step
    Water { ocean, longitude, spot: Spot(ocean.latitude, F64(longitude)) }
  })
}

pub spec fn has_sunrise(ocean: Ocean, dawn: Dawn) -> Bool {
  any east in ocean.west..=ocean.east { dawn.reaches(Spot(ocean.latitude, F64(east))) }
}

pub fn waking(dawn: Dawn) -> Water {
  claim dawn.reaches(result.spot)
  claim has_sunrise(result.ocean, dawn)

  waters.first_where(water => dawn.reaches(water.spot))
    else panic("every dawn crosses the Southern Ocean")
}
