import ./samples { contact_at }

fn three_stations() -> Logbook {
  Logbook.new([
    Station { call: "DL1AA", activity: 1, clock_error: 0 },
    Station { call: "G4BB", activity: 1, clock_error: 59 },
    Station { call: "OK1CC", activity: 1, clock_error: 30 },
  ])
}

fn Logbook.summary(self, id: Size) -> List<Text> {
  @logs[id]
    .filter(line => line.is_logged)
    .map(line => "{line.minute} {line.sent} {line.call} {line.received}")
}

test "each station logs the other's call and serial, by its own clock" {
  var book = three_stations()
  book.record(contact_at(1, 14025, 0, 1))
  book.record(contact_at(125, 14025, 2, 0))
  expect book.summary(0) == ["0 1 G4BB 1", "2 2 OK1CC 1"]
  expect book.summary(1) == ["1 1 DL1AA 1"]
  expect book.summary(2) == ["2 1 DL1AA 2"]
}

test "the fastest clock logs the latest contact in the contest's last minute" {
  var book = three_stations()
  book.record(contact_at(2879 * 60 - 1, 14025, 0, 1))
  expect book.summary(1) == ["2879 1 DL1AA 1"]
}

test "a station that leaves a contact out sends that serial again" {
  var book = three_stations()
  book.record(contact_at(0, 14025, 0, 1))
  book.leave_out_last(0)
  book.record(contact_at(60, 14025, 0, 2))
  book.record(contact_at(120, 14025, 1, 0))
  expect book.summary(0) == ["1 1 OK1CC 1", "2 2 G4BB 2"]
  expect book.summary(1) == ["0 1 DL1AA 1", "2 2 DL1AA 2"]
  expect book.summary(2) == ["1 1 DL1AA 1"]
}
