test "neighbors get one flag each, and no flag hides another" {
  limits = Limits { medium: :long_poster }
  pennants = plant([:dhaka, :kolkata, :dhaka, :chittagong], :patna, seating.plan(), limits)
  expect pennants.map(pennant => pennant.words)
    == ["DHAKA", "KOLKATA", "CHITTAGONG", "Patna, missed"]
  for index, pennant in pennants {
    expect not pennants[..index].any(other => overlaps(pennant, other))
  }
}
