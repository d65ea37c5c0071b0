fn looks_like_a_call(call: Str) -> Bool {
  digit_at = call.bytes.find_last_where(byte => byte.is_digit()) else return false
  suffix = call.bytes[digit_at + 1..]
  1 <= digit_at <= 2 and 2 <= suffix.size <= 3 and suffix.all(byte => byte is 'A'..='Z')
}

test "stations have ordinary calls, in order" (count: u8, seed: u64) {
  calls = enter(count, seed).map(station => station.call)
  expect calls.size == count
  expect calls.is_sorted()
  expect calls.all(call => looks_like_a_call(call))
}

test "no two stations share a call, even in a crowd" {
  expect Set.of(enter(20_000, 1).map(station => station.call)).size == 20_000
}
