// Decides where the faults go.
import random
import ./contacts { Contact }

pub table Fault | label: Str {
  duplicate     | "dupe"
}

// How many faults of each kind to inject.
pub data Counts { duplicates: Size = 0 }

// Each fault needs a contact of its own.
pub data TooManyFaults { faults: Int }

// Returns the true contacts and their duplicates, in order of time.
pub fn inject(
  contacts: [Contact],
  station_count: Size,
  counts: Counts,
  seed: u64,
) -> List<Contact> {
  total = counts.duplicates
  if total > contacts.size { fail TooManyFaults { faults: total } }

  var rng = random.new(seed)
  repeated = rng.sample(List.filled_by(contacts.size, at => at), total)

  var runs = List.filled(station_count, List<Size>())
  for at, contact in contacts { runs[contact.runner].push(at) }

  var all = copy contacts
  for at in repeated {
    all.push(repeat(contacts, at, runs[contacts[at].runner], edit rng))
  }

  // The sort is stable, so a duplicate stays after the contact that it repeats.
  all.sort_by_int(contact => contact.second)
  all
}

// The caller forgets the contact, and calls again at some later time when the runner is on that
// channel. If there's no such time, it calls again at once. `runs` are the runner's contacts.
fn repeat(contacts: [Contact], at: Size, runs: [Size], edit rng: random.Rng) -> Contact {
  original = contacts[at]
  later = runs.filter(other => other > at and contacts[other].channel == original.channel)
  occasion = contacts[rng.choice(later) else at]
  Contact { ..original, second: occasion.second, kilohertz: occasion.kilohertz }
}
