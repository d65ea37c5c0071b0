test "slots are in order of time, and never on a closed band" (seed: u64, count: u8) {
  openings = Openings.new(seed)
  slots = draw(openings, count, 255, seed +% 1)
  expect slots.size == count
  expect slots.map(slot => slot.second).is_sorted()
  expect slots.all(slot => openings.strength(slot.band, slot.second / 60) > 0)
}

test "each band's hourly rate is its share of the openings, give or take chance" {
  seed: u64 = each(1, 2, 3)
  openings = Openings.new(seed)
  var counts = Map<(Band, Int), Int>(), strengths = Map<(Band, Int), Int>()
  for slot in draw(openings, 100_000, 100_000, seed +% 1) {
    counts.increment((slot.band, slot.second / 3600))
  }

  for band in Band.all {
    for minute in 0..2879 {
      strengths.get_or_insert((band, minute / 60), 0) += openings.strength(band, minute)
    }
  }

  total = strengths.values().sum()
  for band_and_hour, strength in strengths {
    expected = 100_000.0 * F64(strength) / F64(total)
    four_deviations = 4.0 * expected.sqrt()
    expect (F64(counts.get(band_and_hour) else 0) - expected).abs() <= four_deviations + 1.0
  }
}

test "a band takes as many contacts as it has room for, and no more" {
  openings = Openings.new(1)
  slots = draw(openings, 50, 50, 1)
  busiest = Band.all.map(band => slots.count(slot => slot.band == band)).max() else 0
  expect draw(openings, 50, busiest, 1) == slots
  expect draw(openings, 50, busiest - 1, 1) fails BandFull { .. }
}

expect room_on_a_band(2, :mixed) == 2
expect room_on_a_band(5, :mixed) == 20
expect room_on_a_band(2, :cw) == 1
expect room_on_a_band(5, :ssb) == 10
