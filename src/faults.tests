import ./bands { Mode }
import ./samples { contact_at }

// M5N and N5M are both easily heard as M5M, which is a station, and as N5N, which is not.
test "a misheard call is nobody's call, and never makes a duplicate" (seed: u64) {
  calls = ["DL1AA", "M5N", "N5M", "M5M"]
  stations = calls.map(call => Station { call, activity: 1, clock_error: 0 })
  channel = Channel { band: :m20, mode: :phone }
  contacts = [(0, 1), (0, 2), (0, 3)].map(((runner, caller)) => {
    Contact { second: 0, channel, kilohertz: 14200, runner, caller }
  })

  book = log_with_faults(stations, contacts, Counts { misheard_calls: 3 }, seed)
  expect book.logs.sum(log => log.count(line => not calls.has(line.call))) == 3
  expect Set.of(book.logs[0].map(line => line.call)).size == 3
}

fn five_stations() -> List<Station> {
  ["DL1AA", "F5BB", "G4CC", "OK1DD", "SP2EE"].map(call => {
    Station { call, activity: 1, clock_error: 0 }
  })
}

// Repeats every contact with many seeds, and returns each second and frequency that the first
// contact's dupe was given.
fn occasions_of_first_dupe(contacts: [Contact]) -> List<(Int, Int)> {
  first = contacts[0]
  var occasions = Set<(Int, Int)>()
  for seed in 0..50 {
    var rng = random.new(seed)
    planned = plan(five_stations(), contacts, Counts { duplicates: contacts.size }, edit rng)
    meetings = planned.map(item => item.contact).filter(contact => {
      (contact.runner, contact.caller, contact.channel)
        == (first.runner, first.caller, first.channel)
    })

    expect meetings.size == 2 and meetings[0] == first
    occasions.add((meetings[1].second, meetings[1].kilohertz))
  }

  occasions.keys().sorted()
}

test "a dupe comes at any later time when the runner holds a frequency on that band and mode" {
  contacts = [
    contact_at(100, 14010, 0, 1),
    contact_at(500, 14020, 0, 2),
    contact_at(700, 14030, 2, 3),
    contact_at(9000, 14040, 0, 3),
  ]

  expect occasions_of_first_dupe(contacts) == [(500, 14020), (9000, 14040)]
}

test "a contact in the same second isn't a later time" {
  contacts = [
    contact_at(100, 14010, 0, 1),
    contact_at(100, 14010, 0, 2),
    contact_at(500, 14020, 0, 3),
  ]
  expect occasions_of_first_dupe(contacts) == [(500, 14020)]
}

test "a dupe comes at once if the runner never holds a frequency on that band and mode again" {
  contacts = [
    contact_at(100, 14010, 0, 1),
    contact_at(200, 14020, 2, 0),
    contact_at(300, 14030, 1, 2),
    Contact { ..contact_at(400, 14200, 0, 3), channel: Channel { band: :m20, mode: :phone } },
    contact_at(500, 7010, 0, 4),
  ]

  expect occasions_of_first_dupe(contacts) == [(100, 14010)]
}

test "a mistake suits its contact's mode, and may be in either log" {
  (mode, expected) = each(
    (Mode.cw, "C1C 1, C1C 2, C1K 1, C2C 1, K1C 1, M1O 1, O1M 1, O1O 1, O1O 2, O2O 1"),
    (Mode.phone, "C1C 1, C1C 4, C1Z 1, C4C 1, L1O 1, O1L 1, O1O 1, O1O 4, O4O 1, Z1C 1"),
  )

  stations = ["C1C", "O1O"].map(call => Station { call, activity: 1, clock_error: 0 })
  contacts = [Contact { ..contact_at(0, 14020, 0, 1), channel: Channel { band: :m20, mode } }]
  var copied = Set<Text>()
  for seed in 0..100 {
    for counts in [Counts { misheard_calls: 1 }, Counts { wrong_serials: 1 }] {
      for log in log_with_faults(stations, contacts, counts, u64(seed)).logs {
        copied.add("{log[0].call} {log[0].received}")
      }
    }
  }

  expect copied.keys().sorted().join(", ") == expected
}

test "a fault of any kind may fall on any contact" {
  counts = each(
    Counts { duplicates: 1 },
    Counts { misheard_calls: 1 },
    Counts { wrong_serials: 1 },
    Counts { not_in_log: 1 },
  )
  contacts = List.filled_by(4, at => contact_at(at * 100, 14020, 0, at + 1))
  var callers = Set<Size>()
  for seed in 0..50 {
    var rng = random.new(seed)
    for item in plan(five_stations(), contacts, counts, edit rng) {
      if item.fault is not none { callers.add(item.contact.caller) }
    }
  }

  expect callers.size == contacts.size
}

test "either station may leave a contact out" {
  contacts = [contact_at(0, 14020, 0, 1)]
  var culprits = Set<Int?>()
  for seed in 0..20 {
    book = log_with_faults(five_stations(), contacts, Counts { not_in_log: 1 }, u64(seed))
    culprits.add(book.logs.find_where(log => log.any(line => not line.is_logged)))
  }

  expect culprits.size == 2 and culprits.has(0) and culprits.has(1)
}

test "a serial that's sent again is logged correctly, though its contact has a fault" (seed: u64) {
  contacts = List.filled_by(4, at => contact_at(at * 100, 14020, 0, at + 1))
  book =
    log_with_faults(five_stations(), contacts, Counts { not_in_log: 2, wrong_serials: 2 }, seed)
  for at in 1..4 {
    (before, answer) = (book.logs[0][at - 1], book.logs[at + 1][0])
    expect before.is_logged or (answer.is_logged and answer.received == before.sent)
  }
}
