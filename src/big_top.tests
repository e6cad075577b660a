test "each sign is behind its own part of the world" {
  (gallery, west, east) = each(
    (Gallery.asia, 60.0, 145.0),
    (Gallery.pacific, 155.0, 235.0),
    (Gallery.americas, 235.0, 325.0),
    (Gallery.europe_and_africa, -18.0, 50.0),
  )

  expect west <= gallery.degrees <= east
}
