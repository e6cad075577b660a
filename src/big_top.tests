import ./cities { City }
import ./fixtures { equinox_act }
import ./surveyor

test "each sign is behind its own part of the world" {
  (gallery, west, east) = each(
    (Gallery.asia, 60.0, 145.0),
    (Gallery.pacific, 155.0, 235.0),
    (Gallery.americas, 235.0, 325.0),
    (Gallery.europe_and_africa, -18.0, 50.0),
  )

  expect west <= gallery.degrees <= east
}

// A4 needs the largest lettering, at about 18.5.
test "on paper, the flags of any city and its neighbors are clear of all other lettering" {
  least = each(6.5, 13.5, 18.6)
  on_paper = Medium.paper(least)
  act = equinox_act("00:00", "sang")
  house = each(House([act], unbilled: []), House([act], unbilled: [act]))
  seats = seating.plan()
  lettering = Html.join(Gallery.all.map(gallery => sign(gallery, on_paper)))
  seal = svg.moved(Point { x: width - 122.0, y: height - 118.0 }, rosette(on_paper))
  fixed = "{svg.moved(ring, lettering).text()}{key(house, on_paper).text()}{seal.text()}"
  for city in City.all {
    near = City.all.sorted_by(
      other => (other.longitude - city.longitude).hypot(other.latitude - city.latitude)
    )
    for (billed, missed) in [(near[..3], near[3]), (near[1..4], city), (near[..0], city)] {
      flags = svg.moved(ring, pennants.draw(billed, missed, seats, flag_limits(on_paper)))
      tent = surveyor.Area { left: 0.0, top: 0.0, right: width, bottom: height }
      expect surveyor.survey("{fixed}{flags.text()}").misprints(tent, least - 0.001) == []
    }
  }
}
