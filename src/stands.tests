import ./cities
import ./fixtures { Entry, acts_of }

test "just the seats of the cities that some act reached are drawn lit" (entries: List<Entry>) {
  acts = acts_of(entries)
  seats = cities.City.all.map(city => Seat { city, row: Int(city), degrees: 0.0 })
  lines = Set.of(draw(seats, House(acts, unbilled: [])).text().lines().map(line => "{line}"))
  for seat in seats {
    figure = if acts.any(act => act.cities.has(seat.city)) { "lit" } else { "dark" }
    expect lines.has("<use href='#{figure}' x='{row_radius(seat.row)}' y='0'/>")
  }
}

expect figure(true).text().contains(gold) and not figure(false).text().contains(gold)
