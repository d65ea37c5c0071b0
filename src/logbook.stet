// Every station's log, whether or not it's sent. A contact can only be written in two logs at once,
// so a station that fails to log one keeps a line for it, which is marked and never printed.
import ./bands { Channel, Minute }
import ./contacts { Contact }
import ./miscopy { differs_by_one_character }
import ./stations { Station }

// One contact, as one station logged it.
pub data Line {
  minute: Minute,
  channel: Channel,
  kilohertz: Int,
  sent: Size,
  call: Text,
  received: Size,
  is_logged: Bool = true,

  // Where the other side of the contact is: its station, and the position in that station's log.
  partner: Size,
  partner_at: Size,

  // The contact's position among all that the logbook has recorded.
  number: ProofOnly<Size> = proof_only(0),
}

pub type Logbook {
  pub readonly stations: List<Station>,
  pub readonly logs: List<List<Line>>,
  pub readonly recorded: ProofOnly<List<Contact>> = proof_only([]),
}
  claim @logs.size == @stations.size

  // Serial numbers start at 1, and rise by one after each line that's logged.
  claim every log in @logs { has_rising_serials(log) }

  // Every line has a line of its own in another log, for the same contact.
  claim every id, log in @logs {
    every at, line in log { is_confirmed(@logs, id, at, line) }
  }

  // A call that isn't the true one differs from it by exactly one character.
  claim every log in @logs {
    every line in log { is_true_or_near(@stations, line) }
  }

  // The logs have two lines for each recorded contact, in the order that they were recorded.
  claim @logs.sum(log => log.size) == 2 * @recorded.size
  claim every id, log in @logs {
    every line in log {
      line.number < @recorded.size and is_line_of(@stations, id, line, @recorded[line.number])
    }
  }

  claim every number, contact in @recorded {
    contact.runner < @logs.size and any line in @logs[contact.runner] { line.number == number }
  }

  claim every log in @logs {
    every i in 0..log.size {
      every j in 0..i { log[j].number < log[i].number }
    }
  }

spec fn has_rising_serials(log: [Line]) -> Bool {
  every at, line in log {
    line.sent == if at == 0 { 1 } else { log[at - 1].sent + Int(log[at - 1].is_logged) }
  }
}

// So the lines that are printed have the serials 1, 2, 3 and so on, with no gap and no repeat.
pub proof fn logged_serials_have_no_gap(book: Logbook, id: Size) {
  require id < book.logs.size
  claim every at, line in book.logs[id].filter(line => line.is_logged) { line.sent == at + 1 }

  serials_count_logged_lines(book.logs[id], book.logs[id].size)
}

proof fn serials_count_logged_lines(log: [Line], end: Int) {
  require has_rising_serials(log), 0 <= end <= log.size

  spec logged = log[..end].filter(line => line.is_logged)
  claim every at, line in logged { line.sent == at + 1 }
  claim end == log.size or log[end].sent == logged.size + 1

  if end > 0 { serials_count_logged_lines(log, end - 1) }
}

// The line is one station's side of the contact, at the time on that station's clock.
pub spec fn is_line_of(stations: [Station], id: Int, line: Line, contact: Contact) -> Bool {
  opaque
  station = stations.get(id) else return false
  ((id == contact.runner and line.partner == contact.caller)
      or (id == contact.caller and line.partner == contact.runner))
    and line.channel == contact.channel
    and line.kilohertz == contact.kilohertz
    and line.minute == (contact.second + station.clock_error) / 60
}

spec fn is_true_or_near(stations: [Station], line: Line) -> Bool {
  partner = stations.get(line.partner) else return false
  line.call == partner.call or differs_by_one_character(partner.call, line.call)
}

spec fn is_confirmed(logs: [List<Line>], id: Int, at: Int, line: Line) -> Bool {
  if line.partner == id or line.partner >= logs.size { return false }
  if line.partner_at >= logs[line.partner].size { return false }
  other = logs[line.partner][line.partner_at]
  other.partner == id
    and other.partner_at == at
    and other.number == line.number
    and other.channel == line.channel
    and -1 <= other.minute - line.minute <= 1
}

pub fn Logbook.new(take stations: List<Station>) -> Logbook {
  Logbook { logs: List.filled(stations.size, List<Line>()), stations }
}

// Returns the other station's line for the same contact.
pub spec fn Logbook.other_side(self, line: Line) -> Line {
  log = @logs.get(line.partner) else return line
  log.get(line.partner_at) else line
}

// Returns the call of the station that was really worked.
pub fn Logbook.true_call(self, line: Line) -> Str { @stations[line.partner].call }

// Returns the serial that the other station really sent.
pub fn Logbook.true_serial(self, line: Line) -> Size { @logs[line.partner][line.partner_at].sent }

pub fn Logbook.is_in_other_log(self, line: Line) -> Bool {
  @logs[line.partner][line.partner_at].is_logged
}

pub fn Logbook.record(edit self, contact: Contact) {
  proved require @recorded.size <= Size.largest()

  // Each station logs the other's call and serial correctly, and no other line changes.
  claim has_new_line(old self, self, contact.runner, contact.caller, contact.channel)
  claim has_new_line(old self, self, contact.caller, contact.runner, contact.channel)
  claim every id, log in @logs {
    id == contact.runner or id == contact.caller or log == (old @logs)[id]
  }

  claim @recorded == old @recorded + [contact] and @is_extension_of(old self)

  runner_line = @next_line(contact, contact.runner, contact.caller)
  caller_line = @next_line(contact, contact.caller, contact.runner)
  prove is_line_of(@stations, contact.runner, runner_line, contact)
  prove is_line_of(@stations, contact.caller, caller_line, contact)
  @logs[contact.runner].push(runner_line)
  @logs[contact.caller].push(caller_line)
  @recorded = proof_only(@recorded + [contact])
}

// The earlier lines are as they were, and the new ones are copied correctly.
pub spec fn Logbook.is_extension_of(self, earlier: Logbook) -> Bool {
  @stations == earlier.stations and every id, log in @logs {
    earlier.logs[id].size <= log.size and every at, line in log {
      if at < earlier.logs[id].size {
        line == earlier.logs[id][at]
      } else {
        line.call == @stations.get(line.partner)?.call
          and line.received == @other_side(line).sent
          and line.is_logged
      }
    }
  }
}

// Nothing has changed but one line's copy of the other's call and serial, or whether it's logged.
pub spec fn Logbook.differs_only_at(
  self,
  earlier: Logbook,
  changed_id: Int,
  changed_at: Int,
) -> Bool {
  @stations == earlier.stations
    and @recorded == earlier.recorded
    and 0 <= changed_id < @logs.size
    and 0 <= changed_at < @logs[changed_id].size
    and every id, log in @logs {
      earlier.logs[id].size == log.size and every at, line in log {
        was = earlier.logs[id][at]
        line
          == if id == changed_id and at == changed_at {
            Line { ..was, call: line.call, received: line.received, is_logged: line.is_logged }
          } else {
            was
          }
      }
    }
}

spec fn has_new_line(before: Logbook, after: Logbook, id: Int, partner: Int, on: Channel) -> Bool {
  line = after.logs[id].last() else return false
  partner_line = after.logs[partner].last() else return false
  after.logs[id] == before.logs[id] + [line]
    and line.partner == partner
    and line.channel == on
    and line.call == after.stations[partner].call
    and line.received == partner_line.sent
}

fn Logbook.next_line(self, contact: Contact, id: Size, partner: Size) -> Line {
  proved require @recorded.size <= Size.largest()

  Line {
    minute: (contact.second + @stations[id].clock_error) / 60,
    channel: contact.channel,
    kilohertz: contact.kilohertz,
    sent: @next_serial(id),
    call: @stations[partner].call,
    received: @next_serial(partner),
    partner,
    partner_at: @logs[partner].size,
    number: proof_only(@recorded.size),
  }
}

fn Logbook.next_serial(self, id: Size) -> Size {
  last = @logs[id].last() else return 1
  if last.is_logged { last.sent + 1 } else { last.sent }
}

// The station fails to log its latest contact, so it'll send that serial again.
pub fn Logbook.leave_out_last(edit self, id: Size) {
  spec at = (old @logs)[id].size - 1
  claim @differs_only_at(old self, id, at)
  claim @logs[id][at] == Line { ..(old @logs)[id][at], is_logged: false }

  last = @logs[id].size - 1
  @logs[id][last].is_logged = false
}

pub fn Logbook.mishear(edit self, id: Size, at: Size, take heard: Text) {
  require id < @logs.size, at < @logs[id].size
  proved require differs_by_one_character(@stations[@logs[id][at].partner].call, heard)
  claim @differs_only_at(old self, id, at)
  claim @logs[id][at] == Line { ..(old @logs)[id][at], call: heard }

  @logs[id][at].call = heard
}

pub fn Logbook.miscopy_serial(edit self, id: Size, at: Size, heard: Size) {
  claim @differs_only_at(old self, id, at)
  claim @logs[id][at] == Line { ..(old @logs)[id][at], received: heard }

  @logs[id][at].received = heard
}
