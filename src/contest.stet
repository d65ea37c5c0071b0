// Generates a whole contest from a seed.
import random
import ./bands { ModeCategory }
import ./contacts { Contact }
import ./faults { Counts, Fault }
import ./key { Finding }
import ./logbook { Logbook }
import ./openings { Openings }
import ./rules
import ./stations { Station }
import ./traffic
import ./uniques

pub type StationCount = u32 where it >= 2

pub data Request {
  seed: u64,
  stations: StationCount,
  contacts: Size,
  faults: Counts,
  no_log: Size = 0,   // How many of the stations send no log.
  uniques: Size = 0,  // These stations, and their contacts, are in addition.
  category: ModeCategory = :mixed,
} where no_log < stations

pub type Contest {
  pub readonly category: ModeCategory,
  pub readonly openings: Openings,
  pub readonly book: Logbook,
  pub readonly findings: List<List<Finding>>,  // The faults in each log, if it's sent.
  true_contacts: ProofOnly<List<Contact>>,
  entrants_contacts: ProofOnly<List<Contact>>,  // The true contacts that aren't with a unique.
}
  // The findings are the faults of these very logs.
  claim key.is_key_to(@book, @findings)
  claim key.explains_every_missing_line(@book, @findings)

  // No true contact repeats another. Each has a line in both logs, which have nothing else but
  // dupes.
  claim contacts.has_no_dupe(@true_contacts)
  claim rules.has_every_contact(@book, @true_contacts)
  claim rules.has_no_other_line(@book, @true_contacts)
  claim rules.has_dupes_on_time(@book, @true_contacts)
  claim rules.has_logs_in_time_order(@book)
  claim every contact in @entrants_contacts { @true_contacts.has(contact) }
  claim rules.has_one_contact_per_unique(@book)

  // No fault hides another, or makes one that wasn't meant.
  claim stations.have_different_calls(@book.stations)
  claim rules.has_one_fault_per_contact(@book)
  claim rules.has_no_borrowed_call(@book)
  claim rules.has_no_false_dupe(@book)
  claim rules.has_faults_only_in_sent_logs(@book)

  // Nobody logs a contact on a band that these openings have closed.
  claim rules.uses_only_open_bands(@book, @openings)

  // The band that a checker gets from a line's frequency is the band that these rules speak of.
  claim rules.has_frequencies_in_band(@book)

  claim rules.keeps_to_its_modes(@book, @category)

const usual_log_size = 300

// A small contest gets as many contacts as one band can hold, which fits whatever the seed.
pub fn usual_contact_count(station_count: StationCount, category: ModeCategory) -> Size {
  claim result <= traffic.room_on_a_band(station_count, category)

  room = traffic.room_on_a_band(station_count, category)
  Size(min(i128(station_count) * usual_log_size / 2, room))
}

// Each stage has its own seed, so that an option disturbs only the stages that depend on it.
data Seeds {
  openings: u64,
  entrants: u64,
  entrants_slots: u64,
  entrants_contacts: u64,
  faults: u64,
  no_log: u64,
  uniques: u64,
  uniques_slots: u64,
  uniques_contacts: u64,
}

// Careful: the order of these draws fixes every seed's files, which mustn't change (rule 7 in
// NOTES.md). So a new stage draws last, wherever it runs. That's why the faults draw fifth, though
// they run last: the four stages below them were added later.
fn Seeds.new(seed: u64) -> Seeds {
  var rng = random.new(seed)
  Seeds {
    openings: rng.next(),
    entrants: rng.next(),
    entrants_slots: rng.next(),
    entrants_contacts: rng.next(),
    faults: rng.next(),
    no_log: rng.next(),
    uniques: rng.next(),
    uniques_slots: rng.next(),
    uniques_contacts: rng.next(),
  }
}

pub fn generate(request: Request) -> Contest {
  // Where every log is sent, faults are refused only if there are more of them than contacts.
  spec wanted = request.faults.duplicates
    + request.faults.misheard_calls
    + request.faults.wrong_serials
    + request.faults.not_in_log
  claim if fails faults.TooManyFaults(_) and request.no_log == 0 { wanted > request.contacts }

  // A request that one band could hold is refused for nothing but its faults.
  claim if request.contacts <= traffic.room_on_a_band(request.stations, request.category) {
    succeeds or (wanted > 0 and fails faults.TooManyFaults(_))
  }

  claim if wanted > request.contacts { fails }
  claim if succeeds {
    not faults.is_too_many(request.faults, result.book.stations, result.true_contacts)
  }

  claim if succeeds {
    result.book.stations.count(station => station.role is :no_log) == request.no_log
  }

  claim if succeeds {
    result.book.stations.size == request.stations + request.uniques
  }

  claim if succeeds {
    every id, station in result.book.stations {
      (station.role is :unique) == (id >= request.stations)
    }
  }

  claim if succeeds { result.category == request.category }
  claim if succeeds { result.entrants_contacts.size == request.contacts }
  claim if succeeds {
    result.true_contacts.size == request.contacts + request.uniques
  }

  claim if succeeds {
    result.book.logs.sum(log => log.size)
      == 2 * (request.contacts + request.uniques + request.faults.duplicates)
  }

  // This one holds because it's checked on every call.
  claim if succeeds {
    is_as_requested(result.book, result.findings, request.faults)
  }

  seeds = Seeds.new(request.seed)
  category = request.category
  openings = Openings.new(seeds.openings)
  entrants = stations.enter(request.stations, seeds.entrants)
  room = traffic.room_on_a_band(request.stations, category)
  slots = traffic.draw(openings, request.contacts, room, seeds.entrants_slots)
  var true_contacts = contacts.arrange(entrants, openings, slots, category, seeds.entrants_contacts)
  spec entrants_contacts = true_contacts  // The uniques' are added below.
  field = stations.withhold_logs(entrants, request.no_log, seeds.no_log)
  everyone = stations.add_uniques(field, request.uniques, seeds.uniques)

  // A unique can't make a dupe, so any band has room for them all.
  uniques_slots = traffic.draw(openings, request.uniques, request.uniques, seeds.uniques_slots)
  true_contacts =
    uniques.add_contacts(everyone, true_contacts, uniques_slots, category, seeds.uniques_contacts)
  prove if request.no_log == 0 {
    every contact in entrants_contacts {
      rules.are_senders(everyone, contact.runner, contact.caller)
    }
  }

  proof all_have_room(everyone, entrants_contacts)
  book = faults.log_with_faults(everyone, true_contacts, request.faults, seeds.faults)

  findings = List.filled_by(book.logs.size, id => key.findings_in(book, id))
  if not is_as_requested(book, findings, request.faults) {
    panic("the logs have an unintended fault")
  }

  proof dupes_use_open_bands(book, true_contacts, openings)
  proof dupes_stay_in_band(book, true_contacts)
  proof dupes_keep_their_mode(book, true_contacts, category)
  proof uniques_are_logged_once(book, true_contacts)
  proof key.missing_lines_are_listed(book, findings)
  Contest {
    category,
    openings,
    book,
    findings,
    true_contacts: proof_only(true_contacts),
    entrants_contacts: proof_only(entrants_contacts),
  }
}

// Asking for faults leaves the seed's stations, openings and true contacts as they were.
pub proof fn faults_change_nothing_else(request: Request, other_faults: Counts) {
  claim if generate(request) returns one
      and generate(Request { ..request, faults: other_faults }) returns other {
    one.book.stations == other.book.stations
      and one.openings == other.openings
      and one.true_contacts == other.true_contacts
  }
}

// Each of the next four names what a seed fixes, so long as the options in its `require` lines stay
// the same. Only the last needs the same mode, so the mode changes no station and no opening.
pub proof fn seed_fixes_entrants_and_openings(request: Request, changed: Request) {
  require changed.seed == request.seed, changed.stations == request.stations
  claim if generate(request) returns one and generate(changed) returns other {
    one.openings == other.openings and every id in 0..Int(request.stations) {
      (was, now) = (one.book.stations[id], other.book.stations[id])
      Station { ..now, role: :sends_log } == Station { ..was, role: :sends_log }
    }
  }
}

pub proof fn seed_fixes_who_sends_no_log(request: Request, changed: Request) {
  require changed.seed == request.seed, changed.stations == request.stations
  require changed.no_log == request.no_log
  claim if generate(request) returns one and generate(changed) returns other {
    every id in 0..Int(request.stations) { one.book.stations[id] == other.book.stations[id] }
  }
}

pub proof fn seed_fixes_who_the_uniques_are(request: Request, changed: Request) {
  require changed.seed == request.seed, changed.stations == request.stations
  require changed.no_log == request.no_log, changed.uniques == request.uniques
  claim if generate(request) returns one and generate(changed) returns other {
    one.book.stations == other.book.stations
  }
}

pub proof fn seed_fixes_entrants_contacts(request: Request, changed: Request) {
  require changed.seed == request.seed, changed.stations == request.stations
  require changed.contacts == request.contacts, changed.category == request.category
  claim if generate(request) returns one and generate(changed) returns other {
    one.entrants_contacts == other.entrants_contacts
  }
}

// Faults are refused only if the contest without them has too few contacts that could take them,
// and then the refusal says how many it has.
pub proof fn faults_fit_whenever_they_can(request: Request) {
  claim if generate(Request { ..request, faults: Counts {} }) returns clean
      and generate(request) fails faults.TooManyFaults(excess) {
    faults.is_too_many(request.faults, clean.book.stations, clean.true_contacts)
      and excess.room == rules.room_for_faults(clean.book.stations, clean.true_contacts)
      and excess.room_for_not_in_log
        == rules.room_for_not_in_log(clean.book.stations, clean.true_contacts)
  }
}

proof fn all_have_room(everyone: [Station], made: [Contact]) {
  claim if every contact in made { rules.are_senders(everyone, contact.runner, contact.caller) } {
    rules.room_for_faults(everyone, made) == made.size
      and rules.room_for_not_in_log(everyone, made) == made.size
  }
}

proof fn dupes_use_open_bands(book: Logbook, true_contacts: [Contact], openings: Openings) {
  require rules.has_no_other_line(book, true_contacts)
  require every contact in true_contacts {
    openings.is_open(contact.channel.band, contact.second / 60)
  }

  claim rules.uses_only_open_bands(book, openings)
}

proof fn dupes_stay_in_band(book: Logbook, true_contacts: [Contact]) {
  require rules.has_no_other_line(book, true_contacts)
  require every contact in true_contacts { contact.channel.band.has(contact.kilohertz) }
  claim rules.has_frequencies_in_band(book)
}

proof fn dupes_keep_their_mode(book: Logbook, true_contacts: [Contact], category: ModeCategory) {
  require rules.has_no_other_line(book, true_contacts)
  require contacts.are_on_allowed_modes(true_contacts, category)
  claim rules.keeps_to_its_modes(book, category)
}

proof fn uniques_are_logged_once(book: Logbook, true_contacts: [Contact]) {
  require rules.has_every_contact(book, true_contacts), rules.has_no_other_line(book, true_contacts)
  require rules.has_faults_only_in_sent_logs(book)
  require uniques.gives_each_one_contact(book.stations, true_contacts)
  claim rules.has_one_contact_per_unique(book)
}

fn is_as_requested(book: Logbook, findings: [List<Finding>], counts: Counts) -> Bool {
  Fault.all.all(fault => {
    // Counting in halves lets a duplicate that's in two sent logs count as one.
    var halves = 0
    for id, in_log in findings {
      for finding in in_log {
        if finding.fault != fault { continue }
        partner = book.stations[book.logs[id][finding.at].partner]
        halves += if fault is :duplicate and partner.sends_log() { 1 } else { 2 }
      }
    }

    halves
      == 2 * match fault {
        :duplicate => counts.duplicates
        :misheard_call => counts.misheard_calls
        :wrong_serial => counts.wrong_serials
        :not_in_log => counts.not_in_log
      }
  })
}
