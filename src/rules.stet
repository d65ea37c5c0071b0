// The rules about a finished contest's logs, as terms for claims.
import ./contacts { Contact }
import ./logbook { Logbook, is_line_of }

// Every true contact is in both logs, with its band, mode and frequency, at each station's time.
pub spec fn has_every_contact(book: Logbook, contacts: [Contact]) -> Bool {
  every contact in contacts { is_in_both_logs(book, contact) }
}

spec fn is_in_both_logs(book: Logbook, contact: Contact) -> Bool {
  log = book.logs.get(contact.runner) else return false
  any line in log {
    is_line_of(book.stations, contact.runner, line, contact)
      and is_line_of(book.stations, contact.caller, book.other_side(line), contact)
  }
}

// Every line is of a true contact, or of a dupe of one.
pub spec fn has_no_other_line(book: Logbook, contacts: [Contact]) -> Bool {
  every id, log in book.logs {
    every line in log {
      any contact in book.recorded {
        is_line_of(book.stations, id, line, contact) and is_true_or_dupe(contacts, contact)
      }
    }
  }
}

pub spec fn is_in_order_of_time(book: Logbook) -> Bool {
  every log in book.logs {
    every at in 1..log.size { log[at - 1].minute <= log[at].minute }
  }
}

// A dupe is made during a later contact of the same runner on the channel, or at once if none is.
pub spec fn is_dupe_of(contacts: [Contact], original: Contact, dupe: Contact) -> Bool {
  if any other in contacts { is_later_run(original, other) } {
    any other in contacts {
      is_later_run(original, other)
        and dupe == Contact { ..original, second: other.second, kilohertz: other.kilohertz }
    }
  } else {
    dupe == original
  }
}

pub spec fn is_later_run(original: Contact, other: Contact) -> Bool {
  other.runner == original.runner
    and other.channel == original.channel
    and other.second > original.second
}

pub spec fn is_true_or_dupe(contacts: [Contact], contact: Contact) -> Bool {
  any original in contacts {
    contact == original or is_dupe_of(contacts, original, contact)
  }
}
