// The rules about a finished contest's logs, as terms for claims.
import ./bands { ModeCategory }
import ./contacts { Contact }
import ./logbook { Line, Logbook, is_line_of }
import ./openings { Openings }
import ./stations { Station }

// Every true contact has a line in both logs, with its band, mode and frequency, at each station's
// time. `has_one_fault_per_contact` lets one of the two go unlogged, at most.
pub spec fn has_every_contact(book: Logbook, contacts: [Contact]) -> Bool {
  every contact in contacts { is_in_both_logs(book, contact) }
}

spec fn is_in_both_logs(book: Logbook, contact: Contact) -> Bool {
  log = book.logs.get(contact.runner) else return false
  any line in log {
    is_line_of(book.stations, contact.runner, line, contact)
      and is_line_of(book.stations, contact.caller, book.other_side(line), contact)
  }
}

// Every line is of a true contact, or of a dupe of one.
pub spec fn has_no_other_line(book: Logbook, contacts: [Contact]) -> Bool {
  every id, log in book.logs {
    every line in log {
      any contact in book.recorded {
        is_line_of(book.stations, id, line, contact) and is_true_or_dupe(contacts, contact)
      }
    }
  }
}

pub spec fn has_logs_in_time_order(book: Logbook) -> Bool {
  every log in book.logs {
    every at in 1..log.size { log[at - 1].minute <= log[at].minute }
  }
}

// A fast clock can put a line in the minute after the one that it was made in.
pub spec fn uses_only_open_bands(book: Logbook, openings: Openings) -> Bool {
  every log in book.logs {
    every line in log {
      openings.is_open(line.channel.band, line.minute)
        or openings.is_open(line.channel.band, line.minute - 1)
    }
  }
}

pub spec fn has_frequencies_in_band(book: Logbook) -> Bool {
  every log in book.logs {
    every line in log { line.channel.band.has(line.kilohertz) }
  }
}

// A CW contest has nothing but CW, and a phone contest nothing but phone. A row of the key is about
// one of these lines, and has its mode.
pub spec fn keeps_to_its_modes(book: Logbook, category: ModeCategory) -> Bool {
  every log in book.logs {
    every line in log {
      (category, line.channel.mode) is (:cw, :cw) | (:ssb, :phone) | (:mixed, _)
    }
  }
}

// A call that isn't the true one belongs to no station.
pub spec fn has_no_borrowed_call(book: Logbook) -> Bool {
  every log in book.logs {
    every line in log {
      not is_misheard(book, line) or every station in book.stations { station.call != line.call }
    }
  }
}

// No fault can hide another. A contact's two lines have one mistake between them at most, and one
// that's repeated has none, and is repeated once.
pub spec fn has_one_fault_per_contact(book: Logbook) -> Bool {
  every log in book.logs {
    every i, line in log {
      mistakes_in(book, line) <= 1 and every j in 0..i {
        not is_same_meeting(line, log[j])
          or (mistakes_in(book, line) == 0
            and mistakes_in(book, log[j]) == 0
            and every k in 0..j { not is_same_meeting(line, log[k]) })
      }
    }
  }
}

// A mistake is in a log that's sent, and a dupe is in at least one. Neither involves a unique.
// A contact is only left out between two stations that send logs.
pub spec fn has_faults_only_in_sent_logs(book: Logbook) -> Bool {
  every id, log in book.logs {
    every i, line in log {
      is_suitable = can_take_a_fault(book.stations, id, line.partner)
      ((is_suitable and is_sender(book.stations, id))
          or (not is_misheard(book, line) and line.received == book.other_side(line).sent))
        and (line.is_logged or are_senders(book.stations, id, line.partner))
        and every j in 0..i { is_suitable or not is_same_meeting(line, log[j]) }
    }
  }
}

// A unique makes just one contact, with a station that sends a log, and sends serial 1.
pub spec fn has_one_contact_per_unique(book: Logbook) -> Bool {
  every id, log in book.logs {
    not is_unique(book.stations, id)
      or (log.size == 1 and log[0].sent == 1 and is_sender(book.stations, log[0].partner))
  }
}

pub spec fn is_unique(stations: [Station], id: Int) -> Bool {
  stations.get(id) is some(station) and station.role is :unique
}

pub spec fn is_sender(stations: [Station], id: Int) -> Bool {
  stations.get(id) is some(station) and station.role is :sends_log
}

// A contact between two stations can take a fault if at least one of them sends a log, where the
// fault will show, and neither is a unique.
pub spec fn can_take_a_fault(stations: [Station], a: Int, b: Int) -> Bool {
  (is_sender(stations, a) or is_sender(stations, b))
    and not is_unique(stations, a)
    and not is_unique(stations, b)
}

pub spec fn are_senders(stations: [Station], a: Int, b: Int) -> Bool {
  is_sender(stations, a) and is_sender(stations, b)
}

pub spec fn room_for_faults(stations: [Station], contacts: [Contact]) -> Int {
  contacts.count(contact => can_take_a_fault(stations, contact.runner, contact.caller))
}

pub spec fn room_for_not_in_log(stations: [Station], contacts: [Contact]) -> Int {
  contacts.count(contact => are_senders(stations, contact.runner, contact.caller))
}

// A log only has a call twice on a band and mode if that station was really worked twice.
pub spec fn has_no_false_dupe(book: Logbook) -> Bool {
  every log in book.logs {
    every i, line in log {
      every j in 0..i {
        line.call != log[j].call or line.channel != log[j].channel or line.partner == log[j].partner
      }
    }
  }
}

pub spec fn is_same_meeting(a: Line, b: Line) -> Bool {
  a.partner == b.partner and a.channel == b.channel
}

// Counts the misheard calls, wrong serials and unlogged lines on both sides of the line's contact.
pub spec fn mistakes_in(book: Logbook, line: Line) -> Int {
  other = book.other_side(line)
  Int(is_misheard(book, line))
    + Int(is_misheard(book, other))
    + Int(line.received != other.sent)
    + Int(other.received != line.sent)
    + Int(not line.is_logged)
    + Int(not other.is_logged)
}

pub spec fn is_misheard(book: Logbook, line: Line) -> Bool {
  book.stations.get(line.partner) is some(partner) and line.call != partner.call
}

// Where a log has a station twice on a band and mode, the second is timed as a dupe of the first.
pub spec fn has_dupes_on_time(book: Logbook, contacts: [Contact]) -> Bool {
  every log in book.logs {
    every i, line in log {
      every j in 0..i {
        not is_same_meeting(line, log[j])
          or (book.recorded.get(log[j].number) is some(first)
            and book.recorded.get(line.number) is some(again)
            and is_dupe_of(contacts, first, again))
      }
    }
  }
}

// A dupe is made during a later contact of the same runner on the channel, or at once if none is.
pub spec fn is_dupe_of(contacts: [Contact], original: Contact, dupe: Contact) -> Bool {
  if any other in contacts { is_later_run(original, other) } {
    any other in contacts {
      is_later_run(original, other)
        and dupe == Contact { ..original, second: other.second, kilohertz: other.kilohertz }
    }
  } else {
    dupe == original
  }
}

pub spec fn is_later_run(original: Contact, other: Contact) -> Bool {
  other.runner == original.runner
    and other.channel == original.channel
    and other.second > original.second
}

pub spec fn is_true_or_dupe(contacts: [Contact], contact: Contact) -> Bool {
  any original in contacts {
    contact == original or is_dupe_of(contacts, original, contact)
  }
}
