import ./samples { contact_at }
import ./stations as entries

// Stations 0 to 3 send logs, 4 and 5 don't, and the rest are uniques.
fn field(unique_count: Size) -> List<Station> {
  var entrants = entries.enter(6, 1)
  for id in 4..6 { entrants[id].role = :no_log }
  entries.add_uniques(entrants, unique_count, 2)
}

// Returns the station and the frequency that a unique gets on 20m, at second 100.
fn answer_to(contacts: [Contact], seed: u64) -> (Size, Int) {
  made = arrange(field(1), contacts, [Slot { second: 100, band: :m20 }], :mixed, seed)[0]
  (made.runner, made.kilohertz)
}

test "a unique works the station that last held a frequency on its band" (seed: u64) {
  contacts = [
    contact_at(10, 14010, 0, 4),
    contact_at(100, 14020, 1, 5),
    contact_at(100, 7010, 2, 3),
    contact_at(101, 14030, 3, 4),
  ]

  expect answer_to(contacts, seed) == (1, 14020)
}

test "it passes over a station that sends no log, or has moved since" (seed: u64) {
  contacts = [
    contact_at(10, 14010, 0, 4),
    contact_at(20, 14020, 1, 5),
    contact_at(30, 14030, 4, 2),
    contact_at(40, 7010, 5, 1),
  ]

  expect answer_to(contacts, seed) == (0, 14010)
}

test "failing that, it works a station that answered a call there" (seed: u64) {
  expect answer_to([contact_at(30, 14030, 4, 2)], seed) == (2, 14030)
}

// If working a unique brought a station to the band, the first one's would get all of the others.
test "on an empty band it works any station that sends a log, on the frequency that it had" {
  contacts = [contact_at(10, 14010, 0, 4), contact_at(20, 7010, 0, 5)]
  slots = List.filled_by(100, at => Slot { second: 100 + at, band: :m20 })
  answers = Set.of(
    arrange(field(100), contacts, slots, :mixed, 1).map(made => (made.runner, made.kilohertz))
  )
  expect answers.map(answer => answer.0).sorted() == [0, 1, 2, 3]
  expect answers.has((0, 14010))
}

test "working a unique takes no station off its band" (seed: u64) {
  // Only station 0 is on 20m, and the uniques on 40m call it among the others.
  slots = List.filled_by(100, at => Slot { second: 100 + at, band: [Band.m40, :m20][at % 2] })
  made = arrange(field(100), [contact_at(10, 14010, 0, 4)], slots, :mixed, seed)
  expect made.all(contact => contact.channel.band is :m40 or contact.runner == 0)
}

type Instant = Int where 0 <= it < 12
type Entrant = Int where 0 <= it < 6
data Sample { second: Instant, is_on_20m: Bool, runner: Entrant, caller: Entrant }

// A slow reading of the rule in NOTES.md. It's never told of another unique, so none can count.
// Returns none if no station that sends a log is on the band.
fn expected_answer(contacts: [Contact], slot: Slot) -> (Size, Int)? {
  so_far = contacts.filter(contact => contact.second <= slot.second)
  for wants_runner in [true, false] {
    for at, contact in reverse so_far {
      id = if wants_runner { contact.runner } else { contact.caller }
      is_latest = not so_far[at + 1..].any(later => later.runner == id or later.caller == id)
      if id < 4 and is_latest and contact.channel.band == slot.band {
        return (id, contact.kilohertz)
      }
    }
  }

  none
}

test "whom a unique works goes by the entrants' contacts alone" (samples: List<Sample>, seed: u64) {
  var contacts = List<Contact>()
  for at, sample in samples.sorted_by(sample => sample.second) {
    if sample.runner == sample.caller { continue }
    kilohertz = (if sample.is_on_20m { 14001 } else { 7001 }) + at % 40
    contacts.push(contact_at(sample.second, kilohertz, sample.runner, sample.caller))
  }

  // Nobody is ever on 10m, so its uniques call stations from the other two bands.
  bands = [Band.m10, :m20, :m10, :m40]
  slots = List.filled_by(48, at => Slot { second: at / 4, band: bands[at % 4] })
  for at, made in arrange(field(48), contacts, slots, :mixed, seed) {
    if expected_answer(contacts, slots[at]) is some(answer) {
      expect (made.runner, made.kilohertz) == answer
    }
  }
}

test "a station that's new to the band comes to it on the contest's mode" (seed: u64) {
  slots = Band.all.map(band => Slot { second: 100, band })
  expect arrange(field(6), [], slots, :cw, seed).all(made => made.channel.mode is :cw)
  expect arrange(field(6), [], slots, :ssb, seed).all(made => made.channel.mode is :phone)
}

test "the uniques' contacts take their places among the others" {
  contacts = [contact_at(10, 14010, 0, 1), contact_at(30, 14020, 2, 3)]
  slots = [10, 20, 40].map(second => Slot { second, band: :m20 })
  expect add_contacts(field(3), contacts, slots, :mixed, 1) == [
    contacts[0],
    contact_at(10, 14010, 0, 6),
    contact_at(20, 14010, 0, 7),
    contacts[1],
    contact_at(40, 14020, 2, 8),
  ]
}
