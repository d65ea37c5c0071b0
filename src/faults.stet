// Injects the faults that were asked for.
part proofs/faults

import random
import ./bands { Channel }
import ./contacts { Contact, are_contacts_in_time_order, has_no_dupe, is_repeat }
import ./logbook { Line, Logbook }
import ./miscopy
import ./rules {
  are_senders, can_take_a_fault, is_dupe_of, is_later_run, is_misheard, is_sender, is_true_or_dupe,
}
import ./stations { Station, have_different_calls }

pub table Fault | label: Str {
  duplicate     | "dupe"
  misheard_call | "misheard_call"
  wrong_serial  | "wrong_serial"
  not_in_log    | "not_in_log"
}

// How many faults of each kind to inject.
pub data Counts {
  duplicates: Size = 0,
  misheard_calls: Size = 0,
  wrong_serials: Size = 0,
  not_in_log: Size = 0,
}

// Each fault gets a contact of its own, so that one can't hide another. For example, a duplicate
// of a contact whose call was misheard wouldn't look like a duplicate in that log.
pub data TooManyFaults {
  room: Size,                 // How many contacts could take a fault.
  room_for_not_in_log: Size,  // How many of those are in two logs that are sent.
}

pub fn Counts.total(self) -> Int { @duplicates + @misheard_calls + @wrong_serials + @not_in_log }

// A contact that could be left out could take any other fault, so these two limits are all there
// are.
pub spec fn is_too_many(counts: Counts, stations: [Station], contacts: [Contact]) -> Bool {
  counts.not_in_log > rules.room_for_not_in_log(stations, contacts)
    or counts.duplicates + counts.misheard_calls + counts.wrong_serials + counts.not_in_log
      > rules.room_for_faults(stations, contacts)
}

// A contact, which may be a duplicate or have something that one of its stations will get wrong.
data Planned { contact: Contact, fault: Fault? = none }

// Writes the true contacts in the stations' logs, along with the faults.
pub fn log_with_faults(
  stations: [Station],
  contacts: [Contact],
  counts: Counts,
  seed: u64,
) -> Logbook {
  proved require are_contacts_in_time_order(contacts)
  claim fails == is_too_many(counts, stations, contacts)
  claim if fails TooManyFaults(excess) {
    excess.room == rules.room_for_faults(stations, contacts)
      and excess.room_for_not_in_log == rules.room_for_not_in_log(stations, contacts)
  }

  claim if succeeds { result.stations == stations }
  claim if succeeds {
    result.logs.sum(log => log.size) == 2 * (contacts.size + counts.duplicates)
  }

  claim if succeeds { rules.has_every_contact(result, contacts) }
  claim if succeeds { rules.has_no_other_line(result, contacts) }
  claim if succeeds { rules.has_logs_in_time_order(result) }
  claim if succeeds { rules.has_no_borrowed_call(result) }
  claim if succeeds and has_no_dupe(contacts) { rules.has_one_fault_per_contact(result) }
  claim if succeeds and has_no_dupe(contacts) { rules.has_dupes_on_time(result, contacts) }
  claim if succeeds and has_no_dupe(contacts) { rules.has_faults_only_in_sent_logs(result) }
  claim if succeeds and have_different_calls(stations) { rules.has_no_false_dupe(result) }

  var rng = random.new(seed)
  schedule = plan(stations, contacts, counts, edit rng)
  book = write_logs(stations, schedule, edit rng)
  proof contacts_reach_the_logs(book, schedule, contacts)
  proof faults_stay_apart(book, schedule, contacts)
  proof dupes_are_on_time(book, schedule, contacts)
  proof faults_are_in_sent_logs(book, schedule, contacts)
  book
}

fn write_logs(stations: [Station], schedule: [Planned], edit rng: random.Rng) -> Logbook {
  proved require is_well_placed(stations, schedule)
  claim result.stations == stations and has_recorded(result, schedule)
  claim has_only_planned_mistakes(result, schedule)
  claim rules.has_no_borrowed_call(result)
  claim if have_different_calls(stations) { rules.has_no_false_dupe(result) }

  var book = Logbook.new(stations)
  var ears = Ears { true_calls: Set.of(stations.map(station => station.call)) }
  for done, planned in schedule {
    invariant book.stations == stations and has_recorded(book, schedule[..done])
    invariant ears.remembers(book)

    // The plan keeps the faults apart, so the logs do for as long as they follow it.
    invariant has_only_planned_mistakes(book, schedule)

    contact = planned.contact
    spec before = book
    book.record(contact)
    proof recording_makes_no_mistake(before, book, schedule, ears)
    if planned.fault is none | some(:duplicate) { continue }
    id = who_errs(book, contact, edit rng)
    at = book.logs[id].size - 1
    prove book.logs[id][at].number == done and rules.mistakes_in(book, book.logs[id][at]) == 0
    spec faultless = book
    if planned.fault == :misheard_call {
      ears.mishear(edit book, id, at, edit rng)
    } else if planned.fault == :not_in_log {
      book.leave_out_last(id)
    } else {
      sent = book.true_serial(book.logs[id][at])
      book.miscopy_serial(id, at, miscopy.wrong_serial(sent, contact.channel.mode, edit rng))
    }

    proof one_mistake_is_planned(faultless, book, id, at, schedule)
  }

  proof calls_stay_apart(book, ears)
  book
}

// Picks the station that makes the mistake, which has to be one that sends its log.
fn who_errs(book: Logbook, contact: Contact, edit rng: random.Rng) -> Size {
  claim result == contact.runner or result == contact.caller
  claim if can_take_a_fault(book.stations, contact.runner, contact.caller) {
    is_sender(book.stations, result)
  }

  (runner, caller) = (contact.runner, contact.caller)
  if not book.stations[runner].sends_log() { return caller }
  if not book.stations[caller].sends_log() { return runner }

  // A serial that's sent again should reach the other log, so its sender is the one that errs.
  match (is_resending(book.logs[runner]), is_resending(book.logs[caller])) {
    (true, false) => runner
    (false, true) => caller
    else => if rng.chance(0.5) { runner } else { caller }
  }
}

// Whether the latest line's serial was also sent in a contact that was left out.
fn is_resending(log: [Line]) -> Bool { log.size >= 2 and not log[log.size - 2].is_logged }

// What a fault needs of its contact. One that can be left out can take any other fault too.
type Need = take_a_fault | be_left_out

fn is_able_to(need: Need, stations: [Station], contact: Contact) -> Bool {
  claim result == meets(need, stations, contact)

  match (stations[contact.runner].role, stations[contact.caller].role) {
    (:unique, _) | (_, :unique) | (:no_log, :no_log) => false
    (:sends_log, :no_log) | (:no_log, :sends_log) => need is :take_a_fault
    (:sends_log, :sends_log) => true
  }
}

// Returns the true contacts and their duplicates, in order of time.
fn plan(
  stations: [Station],
  contacts: [Contact],
  counts: Counts,
  edit rng: random.Rng,
) -> List<Planned> {
  proved require are_contacts_in_time_order(contacts)
  claim fails == is_too_many(counts, stations, contacts)
  claim if fails TooManyFaults(excess) {
    excess.room == rules.room_for_faults(stations, contacts)
      and excess.room_for_not_in_log == rules.room_for_not_in_log(stations, contacts)
  }

  claim if succeeds { result.size == contacts.size + counts.duplicates }
  claim if succeeds {
    every contact in contacts {
      any item in result { item.contact == contact }
    }
  }

  claim if succeeds {
    every item in result { is_true_or_dupe(contacts, item.contact) }
  }

  claim if succeeds and has_no_dupe(contacts) { keeps_faults_apart(contacts, result) }
  claim if succeeds {
    is_schedule_in_time_order(result) and is_well_placed(stations, result)
  }

  check_room(stations, contacts, counts)
  var planned = contacts.map(contact => Planned { contact })
  repeated = deal_faults(stations, edit planned, counts, edit rng)
  add_dupes(proof_only(stations), contacts, repeated, edit planned, edit rng)

  // The sort is stable, so a duplicate stays after the contact that it repeats.
  planned.sort_by_int(item => item.contact.second)
  planned
}

fn check_room(stations: [Station], contacts: [Contact], counts: Counts) {
  claim fails == is_too_many(counts, stations, contacts)
  claim if fails TooManyFaults(excess) {
    excess.room == rules.room_for_faults(stations, contacts)
      and excess.room_for_not_in_log == rules.room_for_not_in_log(stations, contacts)
  }

  room = contacts.count(contact => is_able_to(:take_a_fault, stations, contact))
  room_for_not_in_log = contacts.count(contact => is_able_to(:be_left_out, stations, contact))
  if counts.total() > room or counts.not_in_log > room_for_not_in_log {
    fail TooManyFaults { room, room_for_not_in_log }
  }
}

// Gives each fault a contact of its own. It marks those that get a mistake, and returns the
// positions of those that are to be repeated, which stay faultless themselves.
fn deal_faults(
  stations: [Station],
  edit planned: List<Planned>,
  counts: Counts,
  edit rng: random.Rng,
) -> List<Size> {
  // The kind that fewest contacts can take goes first, so that the others can't crowd it out.
  left_out = draw_faultless(stations, planned, :be_left_out, counts.not_in_log, edit rng)
  for at in left_out { planned[at].fault = :not_in_log }

  // The other three share one draw. Cutting it in another order would change a seed's files.
  others = counts.total() - counts.not_in_log
  drawn = draw_faultless(stations, planned, :take_a_fault, others, edit rng)
  misheard = drawn[..counts.misheard_calls]
  repeated = drawn[misheard.size..misheard.size + counts.duplicates]
  wrong_serials = drawn[misheard.size + repeated.size..]
  for at in misheard { planned[at].fault = :misheard_call }
  for at in wrong_serials { planned[at].fault = :wrong_serial }
  repeated
}

// Adds a dupe of each contact in `repeated` to the end of the plan.
fn add_dupes(
  stations: ProofOnly<[Station]>,
  contacts: [Contact],
  repeated: [Size],
  edit planned: List<Planned>,
  edit rng: random.Rng,
) {
  proved require are_contacts_in_time_order(contacts), is_well_placed(stations, planned)
  proved require planned.size == contacts.size, starts_with_contacts(planned, contacts)
  proved require can_be_repeated(stations, planned, repeated)
  claim planned.size == contacts.size + repeated.size and starts_with_contacts(planned, contacts)
  claim is_well_placed(stations, planned)
  claim every item in planned { is_true_or_dupe(contacts, item.contact) }
  claim if has_no_dupe(contacts) { keeps_faults_apart(contacts, planned) }

  runs = runs_in(contacts)
  for n, at in repeated {
    invariant planned.size == contacts.size + n
    invariant starts_with_contacts(planned, contacts)
    invariant every other in repeated { planned[other].fault is none }
    invariant every i in 0..n {
      planned[contacts.size + i].fault == :duplicate
        and is_repeat(planned[contacts.size + i].contact, contacts[repeated[i]])
    }

    invariant is_well_placed(stations, planned)
    invariant every item in planned { is_true_or_dupe(contacts, item.contact) }
    invariant if has_no_dupe(contacts) { keeps_faults_apart(contacts, planned) }

    contact = repeat(proof_only(contacts), contacts[at], runs, edit rng)
    planned.push(Planned { contact, fault: :duplicate })
  }
}

// Draws the positions of contacts that have no fault yet, and meet the need.
fn draw_faultless(
  stations: [Station],
  planned: [Planned],
  need: Need,
  count: Size,
  edit rng: random.Rng,
) -> List<Size> {
  claim result.size == min(count, planned.count(item => is_free(stations, item, need)))
  claim every at in result { at < planned.size and is_free(stations, planned[at], need) }

  claim every i in 0..result.size {
    every j in 0..i { result[i] != result[j] }
  }

  var suitable = List<Size>()
  for at, item in planned {
    invariant suitable.size == planned[..at].count(done => is_free(stations, done, need))
    invariant every i, found in suitable {
      found < at
        and is_free(stations, planned[found], need)
        and every j in 0..i { suitable[j] < found }
    }

    if item.fault is none and is_able_to(need, stations, item.contact) { suitable.push(at) }
  }

  rng.sample(suitable, count)
}

// For each station and channel, the contacts in which it held the frequency, in order of time.
type Runs = Map<(Size, Channel), List<Contact>>

fn runs_in(contacts: [Contact]) -> Runs {
  proved require are_contacts_in_time_order(contacts)
  claim are_runs_in(contacts, result)

  var runs = Runs()
  for done, contact in contacts {
    invariant are_runs_in(contacts[..done], runs)

    runs.get_or_insert((contact.runner, contact.channel), []).push(contact)
  }

  runs
}

// The caller forgets the contact, and calls again at some later time when the runner is on that
// channel. If there's no such time, it calls again at once.
fn repeat(
  contacts: ProofOnly<[Contact]>,
  original: Contact,
  runs: Runs,
  edit rng: random.Rng,
) -> Contact {
  proved require are_runs_in(contacts, runs)
  claim is_dupe_of(contacts, original, result) and is_repeat(original, result)

  run = runs.get((original.runner, original.channel)) else panic("the contact is in a run")
  later = run[run.partition_point(other => other.second <= original.second)..]
  occasion = rng.choice(later) else return original
  Contact { ..original, second: occasion.second, kilohertz: occasion.kilohertz }
}

// Keeps a misheard call from being another station's, or from being logged twice by one station on
// one channel. Either could make a duplicate that nobody asked for.
type Ears { true_calls: Set<Text>, misheard: Set<(Size, Channel, Text)> = Set() }

fn Ears.mishear(edit self, edit book: Logbook, id: Size, at: Size, edit rng: random.Rng) {
  proved require @knows_every_call(book), @remembers(book)
  claim @knows_every_call(book) and @remembers(book)
  claim book.differs_only_at(old book, id, at)
  claim book.logs[id][at] == Line { ..(old book).logs[id][at], call: book.logs[id][at].call }

  line = book.logs[id][at]
  channel = line.channel
  heard = miscopy.mishear(
    book.true_call(line),
    channel.mode,
    call => not @true_calls.has(call) and not @misheard.has((id, channel, call)),
    edit rng,
  )

  @misheard.add((id, channel, heard))
  book.mishear(id, at, heard)
}
