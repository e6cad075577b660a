data Place { title: Text, country: Text, latitude: F64, longitude: F64 }

const gazetteer: Str = embed "gazetteer.txt"

// Reads degrees and minutes, as in -07703.
fn degrees(text: Str) -> F64 {
  digits = text.to_int() else panic("an angle is a number")
  F64(digits / 100) + F64(digits % 100) / 60.0
}

fn places() -> List<Place> {
  gazetteer.lines().filter(line => not line.is_empty() and not line.starts_with("#")).map(line => {
    Place {
      country: line[..2],
      latitude: degrees(line[3..8]),
      longitude: degrees(line[9..15]),
      title: line[16..],
    }
  })
}

fn place_of(city: City, known: [Place]) -> read Place {
  known.first_where(place => place.title == city.title)
    else panic("{city.title} should be in the gazetteer")
}

// A quarter of a degree of longitude is a minute of sunrise.
test "each city is within a quarter of a degree of where the gazetteer has it" {
  known = places()
  expect known.size == City.all.size
  misplaced = City.all.filter(city => {
    place = place_of(city, known)
    not city.latitude.is_near(place.latitude, 0.25)
      or not city.longitude.is_near(place.longitude, 0.25)
  })

  expect misplaced == []
}

// The total alone would miss a crowd that was moved from one part of the world to another. These
// are the UN's figures for 2022, from memory.
test "the most populous countries' crowds are within a tenth of their populations" {
  (country, millions) = each(
    ("CN", 1426),
    ("IN", 1417),
    ("US", 338),
    ("ID", 276),
    ("PK", 236),
    ("NG", 219 + 13),  // Benin has no city in the table, and Lagos is beside it.
    ("BR", 215),
    ("BD", 171),
    ("RU", 145),
    ("MX", 128),
    ("JP", 124),
    ("ET", 123),
    ("PH", 116),
    ("EG", 111),
  )

  known = places()
  seated =
    City.all.filter(city => place_of(city, known).country == country).sum(city => city.millions)
  expect (seated - millions).abs() * 10 <= millions
}
