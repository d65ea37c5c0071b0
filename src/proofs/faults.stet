// The terms and lemmas that lead from the plan to the rules about the finished logs.
part of faults

// Two stations only meet twice on a channel for one duplicate of a contact that has no fault.
spec fn keeps_faults_apart(contacts: [Contact], planned: [Planned]) -> Bool {
  every i in 0..planned.size {
    every j in 0..i {
      (a, b) = (planned[i], planned[j])
      not is_repeat(a.contact, b.contact)
        or is_planned_dupe(contacts, a, b)
        or is_planned_dupe(contacts, b, a)
    }
  }
}

spec fn is_planned_dupe(contacts: [Contact], first: Planned, again: Planned) -> Bool {
  first.fault is none
    and again.fault == :duplicate
    and is_dupe_of(contacts, first.contact, again.contact)
}

// Each fault is on a contact that can take one of its kind.
spec fn is_well_placed(stations: [Station], schedule: [Planned]) -> Bool {
  every item in schedule {
    (runner, caller) = (item.contact.runner, item.contact.caller)
    (item.fault is none or can_take_a_fault(stations, runner, caller))
      and (item.fault != :not_in_log or are_senders(stations, runner, caller))
  }
}

spec fn meets(need: Need, stations: [Station], contact: Contact) -> Bool {
  match need {
    :take_a_fault => can_take_a_fault(stations, contact.runner, contact.caller)
    :be_left_out => are_senders(stations, contact.runner, contact.caller)
  }
}

spec fn is_free(stations: [Station], item: Planned, need: Need) -> Bool {
  item.fault is none and meets(need, stations, item.contact)
}

spec fn starts_with_contacts(planned: [Planned], contacts: [Contact]) -> Bool {
  contacts.size <= planned.size and every i, contact in contacts { planned[i].contact == contact }
}

// The positions are all different, and each has a contact that's free to take a fault.
spec fn can_be_repeated(stations: [Station], planned: [Planned], positions: [Size]) -> Bool {
  every i, at in positions {
    at < planned.size
      and is_free(stations, planned[at], :take_a_fault)
      and every j in 0..i { positions[j] != at }
  }
}

spec fn is_schedule_in_time_order(schedule: [Planned]) -> Bool {
  every i in 0..schedule.size {
    every j in 0..i { schedule[j].contact.second <= schedule[i].contact.second }
  }
}

// Each contact is in the run of its runner and channel, and a run has nothing else.
spec fn are_runs_in(contacts: [Contact], runs: Runs) -> Bool {
  (every contact in contacts {
    runs.get((contact.runner, contact.channel)) is some(run) and run.has(contact)
  })
    and every key, run in runs {
      are_contacts_in_time_order(run) and every contact in run {
        contacts.has(contact) and (contact.runner, contact.channel) == key
      }
    }
}

spec fn has_recorded(book: Logbook, schedule: [Planned]) -> Bool {
  book.recorded.size == schedule.size
    and every number, planned in schedule { book.recorded[number] == planned.contact }
}

// A mistake is on a contact that was planned to have one of that kind, and on one side of it,
// which sends its log.
spec fn has_only_planned_mistakes(book: Logbook, schedule: [Planned]) -> Bool {
  every id, log in book.logs {
    every line in log { is_as_planned(book, schedule, id, line) }
  }
}

spec fn is_as_planned(book: Logbook, schedule: [Planned], id: Int, line: Line) -> Bool {
  planned = schedule.get(line.number) else return false
  other = book.other_side(line)
  (not is_misheard(book, line)
      or (planned.fault == :misheard_call
        and not is_misheard(book, other)
        and is_sender(book.stations, id)))
    and (line.received == other.sent
      or (planned.fault == :wrong_serial
        and other.received == line.sent
        and is_sender(book.stations, id)))
    and (line.is_logged or (planned.fault == :not_in_log and other.is_logged))
}

spec fn Ears.knows_every_call(self, book: Logbook) -> Bool {
  every station in book.stations { @true_calls.has(station.call) }
}

// Every misheard call is remembered, is nobody's, and is in its log once for its channel.
spec fn Ears.remembers(self, book: Logbook) -> Bool {
  every id, log in book.logs {
    every i, line in log {
      not is_misheard(book, line)
        or (@misheard.has((id, line.channel, line.call))
          and not @true_calls.has(line.call)
          and every j, other in log {
            j == i or other.call != line.call or other.channel != line.channel
          })
    }
  }
}

proof fn recording_makes_no_mistake(
  before: Logbook,
  after: Logbook,
  schedule: [Planned],
  ears: Ears,
) {
  require after.is_extension_of(before), after.recorded.size <= schedule.size
  require has_only_planned_mistakes(before, schedule)
  require ears.knows_every_call(before), ears.remembers(before)
  claim has_only_planned_mistakes(after, schedule)
  claim ears.remembers(after)
}

proof fn one_mistake_is_planned(
  before: Logbook,
  after: Logbook,
  id: Int,
  at: Int,
  schedule: [Planned],
) {
  require after.differs_only_at(before, id, at)
  require has_only_planned_mistakes(before, schedule)
  require rules.mistakes_in(before, before.logs[id][at]) == 0
  require is_sender(before.stations, id)

  spec was = before.logs[id][at]
  spec now = after.logs[id][at]

  require schedule.get(was.number) is some(planned)
    and (now.call == was.call or planned.fault == :misheard_call)
    and (now.received == was.received or planned.fault == :wrong_serial)
    and (now.is_logged or planned.fault == :not_in_log)

  claim has_only_planned_mistakes(after, schedule)
}

proof fn calls_stay_apart(book: Logbook, ears: Ears) {
  require ears.knows_every_call(book), ears.remembers(book)
  claim rules.has_no_borrowed_call(book)
  claim if have_different_calls(book.stations) { rules.has_no_false_dupe(book) }
}

proof fn contacts_reach_the_logs(book: Logbook, schedule: [Planned], contacts: [Contact]) {
  require has_recorded(book, schedule)
  require every contact in contacts {
    any item in schedule { item.contact == contact }
  }

  require every item in schedule { is_true_or_dupe(contacts, item.contact) }
  require is_schedule_in_time_order(schedule)
  claim rules.has_every_contact(book, contacts)
  claim rules.has_no_other_line(book, contacts)
  claim rules.has_logs_in_time_order(book)
}

proof fn mistakes_follow_the_plan(book: Logbook, schedule: [Planned]) {
  require has_recorded(book, schedule), has_only_planned_mistakes(book, schedule)
  claim every log in book.logs {
    every line in log {
      rules.mistakes_in(book, line)
        <= Int(schedule[line.number].fault is not (none | some(:duplicate)))
    }
  }
}

proof fn meetings_follow_the_plan(book: Logbook, schedule: [Planned]) {
  require has_recorded(book, schedule)
  claim every log in book.logs {
    every i, line in log {
      every j in 0..i {
        not rules.is_same_meeting(line, log[j])
          or is_repeat(schedule[line.number].contact, schedule[log[j].number].contact)
      }
    }
  }
}

proof fn faults_stay_apart(book: Logbook, schedule: [Planned], contacts: [Contact]) {
  require has_recorded(book, schedule), has_only_planned_mistakes(book, schedule)
  claim if keeps_faults_apart(contacts, schedule) { rules.has_one_fault_per_contact(book) }

  mistakes_follow_the_plan(book, schedule)
  meetings_follow_the_plan(book, schedule)
}

proof fn dupes_are_on_time(book: Logbook, schedule: [Planned], contacts: [Contact]) {
  require has_recorded(book, schedule), is_schedule_in_time_order(schedule)
  claim if keeps_faults_apart(contacts, schedule) { rules.has_dupes_on_time(book, contacts) }
}

proof fn faults_are_in_sent_logs(book: Logbook, schedule: [Planned], contacts: [Contact]) {
  require has_recorded(book, schedule), has_only_planned_mistakes(book, schedule)
  require is_well_placed(book.stations, schedule)
  claim if keeps_faults_apart(contacts, schedule) { rules.has_faults_only_in_sent_logs(book) }

  meetings_follow_the_plan(book, schedule)
}
