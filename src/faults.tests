// M5N and N5M are both easily heard as M5M, which is a station, and as N5N, which is not.
test "a misheard call is nobody's call, and never makes a duplicate" (seed: u64) {
  calls = ["DL1AA", "M5N", "N5M", "M5M"]
  stations = calls.map(call => Station { call, activity: 1, clock_error: 0 })
  channel = Channel { band: :m20, mode: :phone }
  contacts = [(0, 1), (0, 2), (0, 3)].map(((runner, caller)) => {
    Contact { second: 0, channel, kilohertz: 14200, runner, caller }
  })

  book = log_with_faults(stations, contacts, Counts { misheard_calls: 3 }, seed)
  expect book.logs.sum(log => log.count(line => not calls.has(line.call))) == 3
  expect Set.of(book.logs[0].map(line => line.call)).size == 3
}
