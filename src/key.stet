// The answer key. It's worked out from the finished logs, and not from what was meant to be
// injected, so the two can't disagree.
import ./bands { Channel }
import ./cabrillo { serial_text }
import ./calendar { Saturday, date_of, time_of }
import ./faults { Fault }
import ./logbook { Line, Logbook }
import ./rules { are_senders, is_sender }
import ./stations { Station }

// A fault, and the position in its log of the line that has it.
pub data Finding { at: Size, fault: Fault }

spec fn has_fault(book: Logbook, id: Int, at: Int, fault: Fault) -> Bool {
  log = book.logs.get(id) else return false
  line = log.get(at) else return false
  if not is_sender(book.stations, id) or not line.is_logged { return false }
  match fault {
    :duplicate => was_worked(log, at, line.call, line.channel)
    :misheard_call => line.call != book.stations[line.partner].call
    :wrong_serial => line.received != book.logs[line.partner][line.partner_at].sent
    :not_in_log => not book.logs[line.partner][line.partner_at].is_logged
  }
}

spec fn was_worked(log: [Line], end: Int, call: Str, channel: Channel) -> Bool {
  any at, line in log {
    at < end and line.is_logged and line.call == call and line.channel == channel
  }
}

spec fn has_no_row_twice(findings: [Finding]) -> Bool {
  every i in 0..findings.size {
    every j in 0..i { findings[i] != findings[j] }
  }
}

// Every fault in the log is listed once if the log is sent, and nothing else is.
spec fn lists_faults_of(book: Logbook, id: Int, findings: [Finding]) -> Bool {
  has_no_row_twice(findings) and every at: Size, fault: Fault {
    findings.has(Finding { at, fault }) == has_fault(book, id, at, fault)
  }
}

pub spec fn is_key_to(book: Logbook, findings: [List<Finding>]) -> Bool {
  findings.size == book.logs.size
    and every id, in_log in findings { lists_faults_of(book, id, in_log) }
}

// When both stations send logs, their contact is in both, unless the key lists the line that
// remains. Then it's in exactly one.
pub spec fn explains_every_missing_line(book: Logbook, findings: [List<Finding>]) -> Bool {
  findings.size == book.logs.size and every id, log in book.logs {
    every at, line in log {
      is_listed = findings[id].has(Finding { at, fault: :not_in_log })
      is_other_listed =
        findings[line.partner].has(Finding { at: line.partner_at, fault: :not_in_log })
      not are_senders(book.stations, id, line.partner)
        or (line.is_logged == not is_other_listed and not (is_listed and is_other_listed))
    }
  }
}

pub proof fn missing_lines_are_listed(book: Logbook, findings: [List<Finding>]) {
  require is_key_to(book, findings), rules.has_one_fault_per_contact(book)
  claim explains_every_missing_line(book, findings)
}

pub fn findings_in(book: Logbook, id: Size) -> List<Finding> {
  claim lists_faults_of(book, id, result)

  if not book.stations[id].sends_log() { return [] }
  log = book.logs[id]
  var findings = List<Finding>(), worked = Set<(Text, Channel)>()
  for at, line in log {
    invariant every call: Text, channel: Channel {
      worked.has((call, channel)) == was_worked(log, at, call, channel)
    }

    invariant every done: Size, fault: Fault {
      findings.has(Finding { at: done, fault }) == (done < at and has_fault(book, id, done, fault))
    }

    invariant has_no_row_twice(findings)

    if not line.is_logged { continue }
    if worked.has((line.call, line.channel)) { findings.push(Finding { at, fault: :duplicate }) }
    worked.add((line.call, line.channel))
    if line.call != book.true_call(line) { findings.push(Finding { at, fault: :misheard_call }) }
    if line.received != book.true_serial(line) {
      findings.push(Finding { at, fault: :wrong_serial })
    }

    if not book.is_in_other_log(line) { findings.push(Finding { at, fault: :not_in_log }) }
  }

  findings
}

const header = "log,serial,date,time,band,mode,call,fault,logged,correct,repeats,checkable"

// No cell can hold a comma or a quote.
pub fn csv_text(book: Logbook, findings: [List<Finding>], start: Saturday) -> Text {
  proved require is_key_to(book, findings)

  var text = "{header}\n"
  for id, log in book.logs {
    if findings[id].is_empty() { continue }
    first_serials = first_serials_in(log)
    for finding in findings[id] {
      line = log[finding.at]
      when = "{date_of(start, line.minute)},{time_of(line.minute)}"
      contact = "{line.channel.band.label},{line.channel.mode.code},{line.call}"
      fault = "{finding.fault.label},{details(book, line, finding.fault, first_serials)}"
      checkable = if is_checkable(finding.fault, book.stations[line.partner]) {
        "yes"
      } else {
        "no"
      }

      place = "{book.stations[id].call},{serial_text(line.sent)}"
      text.add("{place},{when},{contact},{fault},{checkable}\n")
    }
  }

  text
}

// Whether the logs that are sent are enough to confirm the fault.
fn is_checkable(fault: Fault, really_worked: Station) -> Bool {
  match fault {
    :duplicate | :not_in_log => true
    :misheard_call | :wrong_serial => really_worked.sends_log()
  }
}

// For each call and channel in a log, the serial of the first line that has them.
type FirstSerials = Map<(Text, Channel), Size>

fn first_serials_in(log: [Line]) -> FirstSerials {
  var serials = FirstSerials()
  for line in log {
    _ = serials.get_or_insert((line.call, line.channel), line.sent)
  }

  serials
}

// Returns the cells `logged`, `correct` and `repeats`.
fn details(book: Logbook, line: Line, fault: Fault, first_serials: FirstSerials) -> Text {
  match fault {
    :duplicate => {
      first = first_serials.get((line.call, line.channel)) else panic("the line is in its log")
      ",,{serial_text(first)}"
    }
    :misheard_call => "{line.call},{book.true_call(line)},"
    :wrong_serial => "{serial_text(line.received)},{serial_text(book.true_serial(line))},"
    :not_in_log => ",,"
  }
}
