// A plain log checker, written from the spec. It sees only the text of the logs, and has to arrive
// at the same key. Unlike a user's, it's also shown the logs that aren't sent.
import ./bands { Band }
import ./cabrillo
import ./logbook { Line }
import ./samples { saturday }

// A QSO line's words.
data Qso {
  kilohertz: Int,
  band: Text,
  mode: Text,
  date: Text,
  time: Text,
  own: Text,
  sent: Text,
  call: Text,
  received: Text,
}

table band_at(kilohertz: Int) -> Str {
  1800..=2000   => "160m"
  3500..=3800   => "80m"
  7000..=7200   => "40m"
  14000..=14350 => "20m"
  21000..=21450 => "15m"
  28000..=29700 => "10m"
  else          => "out of band"
}

fn number(text: Str) -> Int { text.to_int() else panic("not a number") }

fn read_log(text: Str) -> List<Qso> {
  text.lines().filter_map(line => {
    ["QSO:", frequency, mode, date, clock, own, _, sent, call, _, received] =
      line.words().list() else return none
    kilohertz = number(frequency)
    Qso { kilohertz, band: band_at(kilohertz), mode, date, time: clock, own, sent, call, received }
  })
}

fn Qso.minute(self) -> Int {
  day = ["2027-01-09", "2027-01-10"].find(@date) else panic("outside the contest")
  day * 1440 + number(@time[..2]) * 60 + number(@time[2..])
}

// Just one character is changed, and a digit stays a digit and a letter a letter.
fn has_one_slip(logged: Str, correct: Str) -> Bool {
  if logged.size != correct.size { return false }
  [slip] =
    List.filled_by(logged.size, at => at).filter(at => logged[at] != correct[at]) else return false
  if correct[slip].is_digit() { logged[slip].is_digit() } else { logged[slip] is 'A'..='Z' }
}

// A misheard call is one character from the true one, and belongs to nobody.
fn could_be(logged: Str, true_call: Str, calls: [Text]) -> Bool {
  if calls.has(logged) { return logged == true_call }
  has_one_slip(logged, true_call)
}

fn is_same_contact(a: Qso, b: Qso, calls: [Text]) -> Bool {
  copied = [a.call == b.own, b.call == a.own, a.received == b.sent, b.received == a.sent]
  a.band == b.band
    and a.mode == b.mode
    and copied.count(is_right => is_right) >= 3
    and could_be(a.call, b.own, calls)
    and could_be(b.call, a.own, calls)
    and (a.minute() - b.minute()).abs() <= 1
}

fn has_a_mistake(a: Qso, b: Qso) -> Bool {
  (a.call, a.received, b.call, b.received) != (b.own, b.sent, a.own, a.sent)
}

// The station that left this contact out sent the serial that its log had reached by then.
fn check_serial_is_next(remaining: Qso, other_log: [Qso]) {
  logged_before = number(remaining.received) - 1
  expect 0 <= logged_before <= other_log.size
  expect other_log[..logged_before].all(qso => qso.minute() <= remaining.minute() + 1)
  expect other_log[logged_before..].all(qso => qso.minute() >= remaining.minute() - 1)
}

// Checks the rules about the logs, and returns the rows that their key should have.
fn check_logs(calls: [Text], senders: [Text], logs: [List<Qso>]) -> List<Text> {
  everything = logs.flat_map(log => log)
  var rows = List<Text>()
  for id, log in logs {
    expect log.map(qso => qso.minute()).is_sorted()
    var had_a_mistake = Map<(Text, Text, Text), List<Bool>>()
    for at, qso in log {
      expect qso.own == calls[id] and qso.call != qso.own and number(qso.sent) == at + 1
      matches = everything.filter(other => is_same_contact(qso, other, calls))
      row = "{qso.own},{qso.sent},{qso.date},{qso.time},{qso.band},{qso.mode},{qso.call}"
      if matches.is_empty() {
        expect senders.has(qso.own) and senders.has(qso.call)
        check_serial_is_next(qso, logs[calls.find(qso.call) else panic("not a station")])
        had_a_mistake.get_or_insert((qso.call, qso.band, qso.mode), []).push(true)
        rows.push("{row},not_in_log,,,,yes")
        continue
      }

      expect matches.size == 1
      other = matches[0]
      expect qso.kilohertz == other.kilohertz and number(qso.received) > 0
      expect qso.received == other.sent or has_one_slip(qso.received, other.sent)
      had_a_mistake.get_or_insert((other.own, qso.band, qso.mode), [])
        .push(has_a_mistake(qso, other))

      repeated = log[..at].first_where(earlier => {
        (earlier.call, earlier.band, earlier.mode) == (qso.call, qso.band, qso.mode)
      })

      if not senders.has(qso.own) {
        expect qso.call == other.own and qso.received == other.sent
        expect repeated is none or senders.has(other.own)
        continue
      }

      checkable = if senders.has(other.own) { "yes" } else { "no" }
      if repeated is some(first) { rows.push("{row},dupe,,,{first.sent},yes") }
      if qso.call != other.own {
        rows.push("{row},misheard_call,{qso.call},{other.own},,{checkable}")
      }

      if qso.received != other.sent {
        rows.push("{row},wrong_serial,{qso.received},{other.sent},,{checkable}")
      }
    }

    // A contact is repeated once at most, and then has no mistake either time.
    expect had_a_mistake.all((_, meetings) => meetings.size == 1 or meetings == [false, false])
  }

  rows
}

// The band, the mode and the two calls in a row of the key, whichever log it's for.
fn meeting_in(row: Str) -> Text {
  [own, _, _, _, band, mode, call, ..] = row.split(',').list() else panic("not a row")
  "{band} {mode} {[own, call].sorted().join(" ")}"
}

fn log_texts(made: Contest) -> List<Text> {
  List.filled_by(made.book.logs.size, id => {
    cabrillo.log_text(made.book.stations[id], made.book.logs[id], made.category, saturday)
  })
}

fn check_contest(request: Request) {
  made = generate(request)
  calls = made.book.stations.map(station => station.call)
  logs = log_texts(made).map(text => read_log(text))
  senders = made.book.stations.filter(station => station.sends_log()).map(station => station.call)
  rows = check_logs(calls, senders, logs)
  for qso in logs.flat_map(log => log) {
    expect (request.category, qso.mode) is (:cw, "CW") | (:ssb, "PH") | (:mixed, "CW" | "PH")
  }

  expect key.csv_text(made.book, made.findings, saturday).lines()[1..].join("\n") == rows.join("\n")

  asked = request.faults
  expect Set.of(calls).size == request.stations + request.uniques
  expect senders.size == request.stations - request.no_log
  expect logs.sum(log => log.size)
    == 2 * (request.contacts + request.uniques + asked.duplicates) - asked.not_in_log
  for log in logs[request.stations..] {
    expect log.size == 1 and senders.has(log[0].call) and not senders.has(log[0].own)
    expect not rows.any(row => row.contains(",{log[0].own},"))
  }

  expect Set.of(rows.filter(row => row.contains(",dupe,")).map(row => meeting_in(row))).size
    == asked.duplicates
  expect rows.count(row => row.contains(",misheard_call,")) == asked.misheard_calls
  expect rows.count(row => row.contains(",wrong_serial,")) == asked.wrong_serials
  expect rows.count(row => row.contains(",not_in_log,")) == asked.not_in_log
}

type FewStations = u32 where 2 <= it <= 12

test "a plain checker finds just the faults in the key" (
  seed: u64,
  station_count: FewStations,
  wanted: [u8; 3],
) {
  category = each(ModeCategory.all)
  contact_count = usual_contact_count(station_count, category)
  duplicates = min(Int(wanted[0]), contact_count)
  misheard_calls = min(Int(wanted[1]), contact_count - duplicates)
  wrong_serials = min(Int(wanted[2]), contact_count - duplicates - misheard_calls)
  counts = Counts { duplicates, misheard_calls, wrong_serials }
  check_contest(Request {
    seed,
    stations: station_count,
    contacts: contact_count,
    faults: counts,
    category,
  })
}

// Counts the contacts that are in at least this many sent logs, leaving out uniques.
fn contacts_in_logs(request: Request, least: Int) -> Size {
  book = generate(Request { ..request, faults: Counts {}, uniques: 0 }).book
  var lines = 0
  for id, log in book.logs {
    lines += log.count(
      line => [id, line.partner].count(one => book.stations[one].sends_log()) >= least
    )
  }

  lines / 2
}

test "with logs missing, faults can fill every contact that's in a sent log, and no more" (
  seed: u64,
  station_count: FewStations,
  wanted: [u8; 5],
) {
  category = each(ModeCategory.all)
  clean = Request {
    seed,
    stations: station_count,
    contacts: usual_contact_count(station_count, category),
    faults: Counts {},
    no_log: Int(wanted[0]) % station_count,
    uniques: Int(wanted[3]) % 20,
    category,
  }

  (room, room_for_not_in_log) = (contacts_in_logs(clean, 1), contacts_in_logs(clean, 2))
  not_in_log = min(Int(wanted[4]), room_for_not_in_log)
  left = room - not_in_log
  duplicates = Int(wanted[1]) % (left + 1)
  misheard_calls = Int(wanted[2]) % (left - duplicates + 1)
  wrong_serials = left - duplicates - misheard_calls
  full = Counts { duplicates, misheard_calls, wrong_serials, not_in_log }
  check_contest(Request { ..clean, faults: full })

  refusal = faults.TooManyFaults { room, room_for_not_in_log }
  for counts in [
    Counts { ..full, duplicates: duplicates + 1 },
    Counts { not_in_log: room_for_not_in_log + 1 },
  ] {
    expect generate(Request { ..clean, faults: counts }) fails faults.TooManyFaults(why)
      and why == refusal
  }
}

test "it does so too when every contact has a fault, or none has" {
  counts = each(
    Counts {},
    Counts { duplicates: 200, misheard_calls: 200, wrong_serials: 200 },
    Counts { duplicates: 150, misheard_calls: 150, wrong_serials: 150, not_in_log: 150 },
    Counts { not_in_log: 600 },
  )

  check_contest(Request { seed: 5, stations: 20, contacts: 600, faults: counts })
}

test "a contest may have no contacts, or only uniques" {
  check_contest(Request {
    seed: 1,
    stations: 2,
    contacts: 0,
    faults: Counts {},
    uniques: each(0, 40),
    category: each(ModeCategory.all),
  })
}

test "asking for faults doesn't change the true contacts" {
  clean = Request { seed: 3, stations: 20, contacts: 300, faults: Counts {} }
  faulty = Request {
    ..clean,
    faults: Counts { duplicates: 9, misheard_calls: 9, wrong_serials: 9 },
  }

  (before, after) = (generate(clean).book, generate(faulty).book)
  expect before.stations == after.stations
  for id, log in before.logs {
    kept = after.logs[id].map(line => (line.minute, line.kilohertz, line.partner))
    expect log.all(line => kept.has((line.minute, line.kilohertz, line.partner)))
  }
}

test "the mode changes no station and no opening, nor who sends no log" {
  mixed = Request { seed: 3, stations: 20, contacts: 190, faults: Counts {}, no_log: 8, uniques: 5 }
  single = Request { ..mixed, contacts: each(190, 50), category: each(ModeCategory.cw, :ssb) }
  (before, after) = (generate(mixed), generate(single))
  expect before.book.stations == after.book.stations and before.openings == after.openings
}

test "with one mode, a small contest has half as many contacts unless more are asked for" {
  sizes: List<StationCount> = [2, 3, 100, 300, 301, 400]
  category = each(ModeCategory.cw, :ssb)
  expect sizes.map(size => usual_contact_count(size, category)) == [1, 3, 4950, 44850, 45150, 60000]
}

test "--no-log changes nothing in any log" {
  whole = Request { seed: 3, stations: 20, contacts: 300, faults: Counts {} }
  expect log_texts(generate(Request { ..whole, no_log: each(1, 19) })) == log_texts(generate(whole))
}

test "uniques only add lines, which are nearly all on the frequency of the line before" {
  plain = Request { seed: each(1, 2), stations: 100, contacts: 9900, faults: Counts {}, no_log: 20 }
  (before, after) = (generate(plain).book, generate(Request { ..plain, uniques: 1000 }).book)
  expect after.stations[..100] == before.stations
  var on_frequency = 0
  for id, log in after.logs[..100] {
    expect log.filter(line => line.partner < 100).map(line => without_serials(line))
      == before.logs[id].map(line => without_serials(line))
    for at in 1..log.size {
      on_frequency += Int(log[at].partner >= 100 and log[at].kilohertz == log[at - 1].kilohertz)
    }
  }

  expect on_frequency >= 980
}

fn without_serials(line: Line) -> Text {
  "{line.minute} {line.kilohertz} {line.channel.mode.code} {line.call}"
}

test "the finished logs' rates follow the contest's openings, give or take chance" {
  unique_count = each(0, 9000)
  made = generate(Request {
    seed: each(1, 2),
    stations: 100,
    contacts: 9900 - unique_count,
    faults: Counts {},
    uniques: unique_count,
  })

  lines = made.book.logs.flat_map(log => log)
  for band in Band.all {
    minutes = lines.filter(line => line.channel.band == band).map(line => line.minute)
    for start in 0..2880 by 240 {
      strength = List.filled_by(240, at => made.openings.strength(band, start + at)).sum()
      expected = 9900.0 * F64(strength) / F64(made.openings.total_strength())
      counted = F64(minutes.count(minute => start <= minute < start + 240)) / 2.0
      four_deviations = 4.0 * expected.sqrt()
      expect (counted - expected).abs() <= four_deviations + 1.0
    }
  }
}

test "the check on every run notices a fault that's missing, or that nobody asked for" {
  book = generate(Request { seed: 1, stations: 2, contacts: 1, faults: Counts {} }).book
  one: List<List<Finding>> = [[Finding { at: 0, fault: :wrong_serial }]]
  expect is_as_requested(book, one, Counts { wrong_serials: 1 })
  expect not is_as_requested(book, one, Counts {})
  expect not is_as_requested(book, one, Counts { wrong_serials: 1, duplicates: 1 })
}
