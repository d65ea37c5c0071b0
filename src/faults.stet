// Injects the faults that were asked for.
part proofs/faults

import random
import ./bands { Channel }
import ./contacts { Contact, has_no_repeat, is_in_time_order, is_repeat }
import ./logbook { Line, Logbook }
import ./miscopy
import ./rules {
  are_senders, can_take_a_fault, is_dupe_of, is_later_run, is_misheard, is_sender, is_true_or_dupe,
}
import ./stations { Station, have_different_calls }

pub table Fault | label: Str {
  duplicate     | "dupe"
  misheard_call | "misheard_call"
  wrong_serial  | "wrong_serial"
  not_in_log    | "not_in_log"
}

// How many faults of each kind to inject.
pub data Counts {
  duplicates: Size = 0,
  misheard_calls: Size = 0,
  wrong_serials: Size = 0,
  not_in_log: Size = 0,
}

// Each fault gets a contact of its own, so that one can't hide another. For example, a duplicate
// of a contact whose call was misheard wouldn't look like a duplicate in that log.
pub data TooManyFaults {
  room: Size,                 // How many contacts could take a fault.
  room_for_not_in_log: Size,  // How many of those are in two logs that are sent.
}

pub fn Counts.total(self) -> Int { @duplicates + @misheard_calls + @wrong_serials + @not_in_log }

// A contact that could be left out could take any other fault, so these two limits are all there
// are.
pub spec fn is_too_many(counts: Counts, stations: [Station], contacts: [Contact]) -> Bool {
  counts.not_in_log > rules.room_for_not_in_log(stations, contacts)
    or counts.duplicates + counts.misheard_calls + counts.wrong_serials + counts.not_in_log
      > rules.room_for_faults(stations, contacts)
}

// A contact, which may be a duplicate or have something that one of its stations will get wrong.
data Planned { contact: Contact, fault: Fault? = none }

// Writes the true contacts in the stations' logs, along with the faults.
pub fn log_with_faults(
  stations: [Station],
  contacts: [Contact],
  counts: Counts,
  seed: u64,
) -> Logbook {
  proved require is_in_time_order(contacts)
  claim fails == is_too_many(counts, stations, contacts)
  claim if fails TooManyFaults(excess) {
    excess.room == rules.room_for_faults(stations, contacts)
      and excess.room_for_not_in_log == rules.room_for_not_in_log(stations, contacts)
  }

  claim if succeeds { result.stations == stations }
  claim if succeeds {
    result.logs.sum(log => log.size) == 2 * (contacts.size + counts.duplicates)
  }

  claim if succeeds { rules.has_every_contact(result, contacts) }
  claim if succeeds { rules.has_no_other_line(result, contacts) }
  claim if succeeds { rules.is_in_order_of_time(result) }
  claim if succeeds { rules.has_no_borrowed_call(result) }
  claim if succeeds and has_no_repeat(contacts) { rules.has_one_fault_per_contact(result) }
  claim if succeeds and has_no_repeat(contacts) { rules.has_dupes_on_time(result, contacts) }
  claim if succeeds and has_no_repeat(contacts) { rules.has_faults_only_in_sent_logs(result) }
  claim if succeeds and have_different_calls(stations) { rules.has_no_false_dupe(result) }

  var rng = random.new(seed)
  schedule = plan(stations, contacts, counts, edit rng)
  book = write_logs(stations, schedule, edit rng)
  proof contacts_reach_the_logs(book, schedule, contacts)
  proof faults_stay_apart(book, schedule, contacts)
  proof dupes_are_on_time(book, schedule, contacts)
  proof faults_are_in_sent_logs(book, schedule, contacts)
  book
}

fn write_logs(stations: [Station], schedule: [Planned], edit rng: random.Rng) -> Logbook {
  proved require is_well_placed(stations, schedule)
  claim result.stations == stations and has_recorded(result, schedule)
  claim has_only_planned_mistakes(result, schedule)
  claim rules.has_no_borrowed_call(result)
  claim if have_different_calls(stations) { rules.has_no_false_dupe(result) }

  var book = Logbook.new(stations)
  var ears = Ears { true_calls: Set.of(stations.map(station => station.call)) }
  for done, planned in schedule {
    invariant book.stations == stations and has_recorded(book, schedule[..done])
    invariant ears.remembers(book)

    // The plan keeps the faults apart, so the logs do for as long as they follow it.
    invariant has_only_planned_mistakes(book, schedule)

    contact = planned.contact
    spec before = book
    book.record(contact)
    proof recording_makes_no_mistake(before, book, schedule, ears)
    if planned.fault is none | some(:duplicate) { continue }
    id = who_errs(book, contact, edit rng)
    at = book.logs[id].size - 1
    prove book.logs[id][at].number == done and rules.mistakes_in(book, book.logs[id][at]) == 0
    spec faultless = book
    if planned.fault == :misheard_call {
      ears.mishear(edit book, id, at, edit rng)
    } else if planned.fault == :not_in_log {
      book.leave_out_last(id)
    } else {
      sent = book.true_serial(book.logs[id][at])
      book.miscopy_serial(id, at, miscopy.wrong_serial(sent, contact.channel.mode, edit rng))
    }

    proof one_mistake_is_planned(faultless, book, id, at, schedule)
  }

  proof calls_stay_apart(book, ears)
  book
}

// Picks the station that makes the mistake, which has to be one that sends its log.
fn who_errs(book: Logbook, contact: Contact, edit rng: random.Rng) -> Size {
  claim result == contact.runner or result == contact.caller
  claim if can_take_a_fault(book.stations, contact.runner, contact.caller) {
    is_sender(book.stations, result)
  }

  (runner, caller) = (contact.runner, contact.caller)
  if not book.stations[runner].sends_log() { return caller }
  if not book.stations[caller].sends_log() { return runner }

  // A serial that's sent again should reach the other log, so its sender is the one that errs.
  match (is_resending(book.logs[runner]), is_resending(book.logs[caller])) {
    (true, false) => runner
    (false, true) => caller
    else => if rng.chance(0.5) { runner } else { caller }
  }
}

// Whether the latest line's serial was also sent in a contact that was left out.
fn is_resending(log: [Line]) -> Bool { log.size >= 2 and not log[log.size - 2].is_logged }

// Counts the sent logs in which this contact could have a fault.
fn logs_for_faults(stations: [Station], contact: Contact) -> Int {
  claim (result >= 1) == can_take_a_fault(stations, contact.runner, contact.caller)
  claim (result >= 2) == are_senders(stations, contact.runner, contact.caller)

  match (stations[contact.runner].role, stations[contact.caller].role) {
    (:unique, _) | (_, :unique) | (:no_log, :no_log) => 0
    (:sends_log, :no_log) | (:no_log, :sends_log) => 1
    (:sends_log, :sends_log) => 2
  }
}

// Returns the true contacts and their duplicates, in order of time.
fn plan(
  stations: [Station],
  contacts: [Contact],
  counts: Counts,
  edit rng: random.Rng,
) -> List<Planned> {
  proved require is_in_time_order(contacts)
  claim fails == is_too_many(counts, stations, contacts)
  claim if fails TooManyFaults(excess) {
    excess.room == rules.room_for_faults(stations, contacts)
      and excess.room_for_not_in_log == rules.room_for_not_in_log(stations, contacts)
  }

  claim if succeeds { result.size == contacts.size + counts.duplicates }
  claim if succeeds {
    every contact in contacts {
      any item in result { item.contact == contact }
    }
  }

  claim if succeeds {
    every item in result { is_true_or_dupe(contacts, item.contact) }
  }

  claim if succeeds and has_no_repeat(contacts) { keeps_faults_apart(contacts, result) }
  claim if succeeds { is_in_order(result) and is_well_placed(stations, result) }

  room = contacts.count(contact => logs_for_faults(stations, contact) >= 1)
  room_for_not_in_log = contacts.count(contact => logs_for_faults(stations, contact) >= 2)
  if counts.total() > room or counts.not_in_log > room_for_not_in_log {
    fail TooManyFaults { room, room_for_not_in_log }
  }

  // The kind that fewest contacts can take goes first, so that the others can't crowd it out.
  var planned = contacts.map(contact => Planned { contact })
  for at in draw_faultless(stations, planned, 2, counts.not_in_log, edit rng) {
    planned[at].fault = :not_in_log
  }

  total = counts.total() - counts.not_in_log
  chosen = draw_faultless(stations, planned, 1, total, edit rng)
  (first_repeated, end_of_repeated) = (counts.misheard_calls, total - counts.wrong_serials)
  for n, at in chosen {
    if n < first_repeated { planned[at].fault = :misheard_call }
    if n >= end_of_repeated { planned[at].fault = :wrong_serial }
  }

  runs = runs_in(contacts)
  repeated = chosen[first_repeated..end_of_repeated]
  for n, at in repeated {
    invariant planned.size == contacts.size + n
    invariant every i, contact in contacts { planned[i].contact == contact }
    invariant every other in repeated { planned[other].fault is none }
    invariant every i in 0..n {
      planned[contacts.size + i].fault == :duplicate
        and is_repeat(planned[contacts.size + i].contact, contacts[repeated[i]])
    }

    invariant is_well_placed(stations, planned)
    invariant every item in planned { is_true_or_dupe(contacts, item.contact) }
    invariant if has_no_repeat(contacts) { keeps_faults_apart(contacts, planned) }

    contact = repeat(proof_only(contacts), contacts[at], runs, edit rng)
    planned.push(Planned { contact, fault: :duplicate })
  }

  // The sort is stable, so a duplicate stays after the contact that it repeats.
  planned.sort_by_int(item => item.contact.second)
  planned
}

// Draws the positions of contacts that have no fault yet, and could have one in that many logs.
fn draw_faultless(
  stations: [Station],
  planned: [Planned],
  least_logs: Int,
  count: Size,
  edit rng: random.Rng,
) -> List<Size> {
  require 1 <= least_logs <= 2
  claim result.size == min(count, planned.count(item => is_free(stations, item, least_logs)))
  claim every at in result {
    at < planned.size and is_free(stations, planned[at], least_logs)
  }

  claim every i in 0..result.size {
    every j in 0..i { result[i] != result[j] }
  }

  var suitable = List<Size>()
  for at, item in planned {
    invariant suitable.size == planned[..at].count(done => is_free(stations, done, least_logs))
    invariant every i, found in suitable {
      found < at
        and is_free(stations, planned[found], least_logs)
        and every j in 0..i { suitable[j] < found }
    }

    if item.fault is none and logs_for_faults(stations, item.contact) >= least_logs {
      suitable.push(at)
    }
  }

  rng.sample(suitable, count)
}

// For each station and channel, the contacts in which it held the frequency, in order of time.
type Runs = Map<(Size, Channel), List<Contact>>

fn runs_in(contacts: [Contact]) -> Runs {
  proved require is_in_time_order(contacts)
  claim are_runs_in(contacts, result)

  var runs = Runs()
  for done, contact in contacts {
    invariant are_runs_in(contacts[..done], runs)

    runs.get_or_insert((contact.runner, contact.channel), []).push(contact)
  }

  runs
}

// The caller forgets the contact, and calls again at some later time when the runner is on that
// channel. If there's no such time, it calls again at once.
fn repeat(
  contacts: ProofOnly<[Contact]>,
  original: Contact,
  runs: Runs,
  edit rng: random.Rng,
) -> Contact {
  proved require are_runs_in(contacts, runs)
  claim is_dupe_of(contacts, original, result) and is_repeat(original, result)

  run = runs.get((original.runner, original.channel)) else panic("the contact is in a run")
  later = run[run.partition_point(other => other.second <= original.second)..]
  occasion = rng.choice(later) else return original
  Contact { ..original, second: occasion.second, kilohertz: occasion.kilohertz }
}

// Keeps a misheard call from being another station's, or from being logged twice by one station on
// one channel. Either could make a duplicate that nobody asked for.
type Ears { true_calls: Set<Text>, misheard: Set<(Size, Channel, Text)> = Set() }

fn Ears.mishear(edit self, edit book: Logbook, id: Size, at: Size, edit rng: random.Rng) {
  proved require @knows_every_call(book), @remembers(book)
  claim @knows_every_call(book) and @remembers(book)
  claim book.differs_only_at(old book, id, at)
  claim book.logs[id][at] == Line { ..(old book).logs[id][at], call: book.logs[id][at].call }

  line = book.logs[id][at]
  channel = line.channel
  heard = miscopy.mishear(
    book.true_call(line),
    channel.mode,
    call => not @true_calls.has(call) and not @misheard.has((id, channel, call)),
    edit rng,
  )

  @misheard.add((id, channel, heard))
  book.mishear(id, at, heard)
}
