// Adds up a band's strength over some hours, counted from the start of the contest.
fn Openings.total(self, band: Band, from_hour: Int, to_hour: Int) -> Int {
  @by_band[Int(band)][from_hour * 60..to_hour * 60].sum()
}

test "no band changes by more than 1% of full strength in a minute" (seed: u64) {
  for curve in Openings.new(seed).by_band {
    expect every minute in 1..curve.size { (curve[minute] - curve[minute - 1]).abs() <= 10 }
  }
}

test "every band opens and fades on both days" (seed: u64) {
  for curve in Openings.new(seed).by_band {
    for day in curve.chunks(24 * 60) {
      peak = day.max() else 0
      expect peak >= 50
      expect day.any(strength => strength < peak * 3 / 4)
    }
  }
}

test "the low bands are closed at noon, and the high bands at midnight" (seed: u64) {
  openings = Openings.new(seed)
  expect openings.total(:m160, 11, 13) + openings.total(:m80, 11, 13) == 0
  expect openings.total(:m15, 23, 25) + openings.total(:m10, 23, 25) == 0
}

test "Sunday isn't a copy of Saturday, nor one seed of another" {
  band = each(Band.all)
  openings = Openings.new(1)
  expect openings.total(band, 0, 24) != openings.total(band, 24, 48)
  expect openings.total(band, 0, 48) != Openings.new(2).total(band, 0, 48)
}
