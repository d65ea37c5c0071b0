// The lemmas that lead from the plan to the rules about the finished logs.
part of faults

proof fn recording_makes_no_mistake(
  before: Logbook,
  after: Logbook,
  schedule: [Planned],
  ears: Ears,
) {
  require after.is_extension_of(before), after.recorded.size <= schedule.size
  require has_only_planned_mistakes(before, schedule)
  require ears.knows_every_call(before), ears.remembers(before)
  claim has_only_planned_mistakes(after, schedule)
  claim ears.remembers(after)
}

proof fn one_mistake_is_planned(
  before: Logbook,
  after: Logbook,
  id: Int,
  at: Int,
  schedule: [Planned],
) {
  require after.differs_only_at(before, id, at)
  require has_only_planned_mistakes(before, schedule)
  require rules.mistakes_in(before, before.logs[id][at]) == 0
  require schedule.get(before.logs[id][at].number) is some(planned)
    and ((planned.fault == :misheard_call
        and after.logs[id][at].received == before.logs[id][at].received)
      or (planned.fault == :wrong_serial and after.logs[id][at].call == before.logs[id][at].call))
  claim has_only_planned_mistakes(after, schedule)
}

proof fn calls_stay_apart(book: Logbook, ears: Ears) {
  require ears.knows_every_call(book), ears.remembers(book)
  claim rules.has_no_borrowed_call(book)
  claim if have_different_calls(book.stations) { rules.has_no_false_dupe(book) }
}

proof fn contacts_reach_the_logs(book: Logbook, schedule: [Planned], contacts: [Contact]) {
  require has_recorded(book, schedule)
  require every contact in contacts {
    any item in schedule { item.contact == contact }
  }

  require every item in schedule { is_true_or_dupe(contacts, item.contact) }
  require is_in_order(schedule)
  claim rules.has_every_contact(book, contacts)
  claim rules.has_no_other_line(book, contacts)
  claim rules.is_in_order_of_time(book)
}

proof fn faults_stay_apart(book: Logbook, schedule: [Planned], contacts: [Contact]) {
  require has_recorded(book, schedule), has_only_planned_mistakes(book, schedule)
  claim if keeps_faults_apart(contacts, schedule) { rules.has_one_fault_per_contact(book) }
}

proof fn dupes_are_on_time(book: Logbook, schedule: [Planned], contacts: [Contact]) {
  require has_recorded(book, schedule), is_in_order(schedule)
  claim if keeps_faults_apart(contacts, schedule) { rules.has_dupes_on_time(book, contacts) }
}
