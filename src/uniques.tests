import ./stations as entries

// Stations 0 to 3 send logs, 4 and 5 don't, and the rest are uniques.
fn field(unique_count: Size) -> List<Station> {
  var entrants = entries.enter(6, 1)
  for id in 4..6 { entrants[id].role = :no_log }
  entries.add_uniques(entrants, unique_count, 2)
}

fn contact_at(second: Int, kilohertz: Int, runner: Size, caller: Size) -> Contact {
  band: Band = if kilohertz < 14000 { :m40 } else { :m20 }
  Contact { second, channel: Channel { band, mode: :cw }, kilohertz, runner, caller }
}

// Returns the station and the frequency that a unique gets on 20m, at second 100.
fn answer_to(contacts: [Contact], seed: u64) -> (Size, Int) {
  made = arrange(field(1), contacts, [Slot { second: 100, band: :m20 }], :mixed, seed)[0]
  (made.runner, made.kilohertz)
}

test "a unique works the station that last held a frequency on its band" (seed: u64) {
  contacts = [
    contact_at(10, 14010, 0, 4),
    contact_at(100, 14020, 1, 5),
    contact_at(100, 7010, 2, 3),
    contact_at(101, 14030, 3, 4),
  ]

  expect answer_to(contacts, seed) == (1, 14020)
}

test "it passes over a station that sends no log, or has moved since" (seed: u64) {
  contacts = [
    contact_at(10, 14010, 0, 4),
    contact_at(20, 14020, 1, 5),
    contact_at(30, 14030, 4, 2),
    contact_at(40, 7010, 5, 1),
  ]

  expect answer_to(contacts, seed) == (0, 14010)
}

test "failing that, it works a station that answered a call there" (seed: u64) {
  expect answer_to([contact_at(30, 14030, 4, 2)], seed) == (2, 14030)
}

test "on an empty band it works any station that sends a log, on the frequency that it had" {
  contacts = [contact_at(10, 14010, 0, 4), contact_at(20, 7010, 0, 5)]
  slots = List.filled_by(100, at => Slot { second: 100 + at, band: :m20 })
  answers = Set.of(
    arrange(field(100), contacts, slots, :mixed, 1).map(made => (made.runner, made.kilohertz))
  )
  expect answers.map(answer => answer.0).sorted() == [0, 1, 2, 3]
  expect answers.has((0, 14010))
}

test "a station that's new to the band comes to it on the contest's mode" (seed: u64) {
  slots = Band.all.map(band => Slot { second: 100, band })
  expect arrange(field(6), [], slots, :cw, seed).all(made => made.channel.mode is :cw)
  expect arrange(field(6), [], slots, :ssb, seed).all(made => made.channel.mode is :phone)
}

test "the uniques' contacts take their places among the others" {
  contacts = [contact_at(10, 14010, 0, 1), contact_at(30, 14020, 2, 3)]
  slots = [10, 20, 40].map(second => Slot { second, band: :m20 })
  expect add_contacts(field(3), contacts, slots, :mixed, 1) == [
    contacts[0],
    contact_at(10, 14010, 0, 6),
    contact_at(20, 14010, 0, 7),
    contacts[1],
    contact_at(40, 14020, 2, 8),
  ]
}
