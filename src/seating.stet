// The seating plan, which puts each city's crowd in the stands behind its own longitude.
import math { tau }
import ./cities { City }

// A city's last seat may hold fewer.
pub const millions_per_seat = 4

const front_radius = 260.0
const row_depth = 11.0
const seat_width = 9.6
const rows = 32

// Aisles cut the stands into one section for each hour of the Earth's turn.
pub const sections = 24
pub const section_degrees = 15.0

// Sitting this many degrees to one side is as bad as sitting one row further back.
const degrees_per_row = 4.0

pub data Seat { city: City, row: Int, degrees: F64 }

pub fn Seat.section(self) -> Int { whole(@degrees / section_degrees).floor_mod(sections) }

pub fn row_radius(row: Int) -> F64 { front_radius + row_depth * F64(row) }

// Northern cities choose first. So the stands carry on the map, with the south further out.
pub fn plan() -> List<Seat> {
  var seats = List<Seat>(), taken = Set<(Int, Int)>()
  for city in City.all.sorted_by(city => -city.latitude) {
    wishes = by_preference(city.longitude).filter(wish => not taken.has((wish.row, wish.number)))
    for wish in wishes[..city.millions.ceil_div(millions_per_seat)] {
      taken.add((wish.row, wish.number))
      seats.push(Seat { city, row: wish.row, degrees: wish.degrees })
    }
  }

  seats
}

data Wish { row: Int, number: Int, degrees: F64, cost: F64 }

// Returns the seats around a longitude, with the best first.
fn by_preference(longitude: F64) -> List<Wish> {
  var wishes = List<Wish>()
  nearest = whole(longitude / section_degrees)
  for row in 0..rows {
    abreast = whole(tau * row_radius(row) / F64(sections) / seat_width) - 1
    for section in nearest - 1..=nearest + 1 {
      for seat in 0..abreast {
        // One seat's width is left for the aisle.
        degrees = (F64(section) + F64(seat + 1) / F64(abreast + 1)) * section_degrees
        cost = F64(row) + ((degrees - longitude) / degrees_per_row).powi(2)
        wishes.push(Wish {
          row,
          number: section.floor_mod(sections) * abreast + seat,
          degrees,
          cost,
        })
      }
    }
  }

  wishes.sorted_by(wish => wish.cost)
}

fn whole(number: F64) -> Int {
  number.floor().to_int() else panic("the stands are of a modest size")
}
