fn looks_like_a_call(call: Str) -> Bool {
  digit_at = call.bytes.find_last_where(byte => byte.is_digit()) else return false
  suffix = call.bytes[digit_at + 1..]
  1 <= digit_at <= 2 and 2 <= suffix.size <= 3 and suffix.all(byte => byte is 'A'..='Z')
}

test "stations have ordinary calls, in order" (count: u8, seed: u64) {
  calls = enter(count, seed).map(station => station.call)
  expect calls.size == count
  expect calls.is_sorted()
  expect calls.all(call => looks_like_a_call(call))
}

test "no two stations share a call, even in a crowd" {
  expect Set.of(enter(20_000, 1).map(station => station.call)).size == 20_000
}

fn without_logs(entrants: [Station], count: Size, seed: u64) -> List<Station> {
  withhold_logs(entrants, count, seed).filter(station => station.role is :no_log)
}

test "each station that's asked for is one more with no log" (seed: u64) {
  entrants = enter(12, 1)
  expect without_logs(entrants, 0, seed).is_empty()
  for count in 1..12 {
    drawn = without_logs(entrants, count, seed)
    expect drawn.size == count
    expect without_logs(entrants, count - 1, seed).all(station => drawn.has(station))
  }
}

test "the less active are likelier to send no log, but anyone may" {
  entrants = enter(20_000, 1)
  drawn = without_logs(entrants, 4000, each(1, 2))
  percentages = [1, 2, 4, 8].map(activity => {
    100 * drawn.count(station => station.activity == activity)
      / entrants.count(station => station.activity == activity)
  })

  expect percentages[3] > 0 and every at in 1..4 { percentages[at] < percentages[at - 1] }
}

test "the seed decides who sends no log" {
  entrants = enter(100, 1)
  expect without_logs(entrants, 20, 1) != without_logs(entrants, 20, 2)
}

test "uniques have ordinary calls of their own, in no order" {
  calls = add_uniques(enter(5000, 1), 5000, 2).map(station => station.call)
  expect Set.of(calls).size == 10_000
  expect calls.all(call => looks_like_a_call(call))
  expect not calls[5000..].is_sorted()
}
