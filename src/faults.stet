// Injects the faults that were asked for.
import random
import ./bands { Channel }
import ./contacts { Contact }
import ./logbook { Logbook }
import ./miscopy
import ./stations { Station }

pub table Fault | label: Str {
  duplicate     | "dupe"
  misheard_call | "misheard_call"
  wrong_serial  | "wrong_serial"
}

// How many faults of each kind to inject.
pub data Counts { duplicates: Size = 0, misheard_calls: Size = 0, wrong_serials: Size = 0 }

// Each fault gets a contact of its own, so that one can't hide another. For example, a duplicate
// of a contact whose call was misheard wouldn't look like a duplicate in that log.
pub data TooManyFaults { faults: Int }

type Mistake = in_call | in_serial

// A contact, and what one of its two stations will get wrong.
data Planned { contact: Contact, mistake: Mistake? = none }

// Writes the true contacts in the stations' logs, along with the faults.
pub fn log_with_faults(
  stations: [Station],
  contacts: [Contact],
  counts: Counts,
  seed: u64,
) -> Logbook {
  var rng = random.new(seed), book = Logbook.new(stations)
  var ears = Ears { true_calls: Set.of(stations.map(station => station.call)) }
  for planned in plan(contacts, stations.size, counts, edit rng) {
    contact = planned.contact
    book.record(contact)
    mistake = planned.mistake else continue
    id = if rng.chance(0.5) { contact.runner } else { contact.caller }
    at = book.logs[id].size - 1
    match mistake {
      :in_call => ears.mishear(edit book, id, at, edit rng)
      :in_serial => {
        sent = book.true_serial(book.logs[id][at])
        book.miscopy_serial(id, at, miscopy.wrong_serial(sent, contact.channel.mode, edit rng))
      }
    }
  }

  book
}

// Returns the true contacts and their duplicates, in order of time.
fn plan(
  contacts: [Contact],
  station_count: Size,
  counts: Counts,
  edit rng: random.Rng,
) -> List<Planned> {
  total = counts.duplicates + counts.misheard_calls + counts.wrong_serials
  if total > contacts.size { fail TooManyFaults { faults: total } }

  var planned = contacts.map(contact => Planned { contact })
  chosen = rng.sample(List.filled_by(contacts.size, at => at), total)
  for at in chosen.first_items(counts.misheard_calls) { planned[at].mistake = :in_call }
  for at in chosen.last_items(counts.wrong_serials) { planned[at].mistake = :in_serial }
  repeated = chosen[counts.misheard_calls..total - counts.wrong_serials]

  var runs = List.filled(station_count, List<Size>())
  for at, contact in contacts { runs[contact.runner].push(at) }
  for at in repeated {
    planned.push(Planned { contact: repeat(contacts, at, runs[contacts[at].runner], edit rng) })
  }

  // The sort is stable, so a duplicate stays after the contact that it repeats.
  planned.sort_by_int(item => item.contact.second)
  planned
}

// The caller forgets the contact, and calls again at some later time when the runner is on that
// channel. If there's no such time, it calls again at once. `runs` are the runner's contacts.
fn repeat(contacts: [Contact], at: Size, runs: [Size], edit rng: random.Rng) -> Contact {
  original = contacts[at]
  later = runs.filter(other => {
    contacts[other].second > original.second and contacts[other].channel == original.channel
  })

  occasion = contacts[rng.choice(later) else at]
  Contact { ..original, second: occasion.second, kilohertz: occasion.kilohertz }
}

// Keeps a misheard call from being another station's, or from being logged twice by one station on
// one channel. Either could make a duplicate that nobody asked for.
type Ears { true_calls: Set<Text>, misheard: Set<(Size, Channel, Text)> = Set() }

fn Ears.mishear(edit self, edit book: Logbook, id: Size, at: Size, edit rng: random.Rng) {
  line = book.logs[id][at]
  channel = line.channel
  heard = miscopy.mishear(
    book.true_call(line),
    channel.mode,
    call => not @true_calls.has(call) and not @misheard.has((id, channel, call)),
    edit rng,
  )

  @misheard.add((id, channel, heard))
  book.mishear(id, at, heard)
}
