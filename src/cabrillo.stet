// Writes a log as Cabrillo 3.0, the format that contest sponsors accept.
import ./bands { ModeCategory }
import ./calendar { Saturday, date_of, time_of }
import ./logbook { Line }
import ./stations { Activity, Station }

table power_category(activity: Activity) -> Str {
  1     => "QRP"
  2..=5 => "LOW"
  else  => "HIGH"
}

pub fn log_text(station: Station, log: [Line], category: ModeCategory, start: Saturday) -> Text {
  var text = """
    START-OF-LOG: 3.0
    CONTEST: SYNTHETIC
    CALLSIGN: {station.call}
    CATEGORY-OPERATOR: SINGLE-OP
    CATEGORY-BAND: ALL
    CATEGORY-MODE: {category.label}
    CATEGORY-POWER: {power_category(station.activity)}
    CREATED-BY: contestgen

    """
  for line in log {
    if line.is_logged { text.add(qso_text(station.call, line, start)) }
  }

  text + "END-OF-LOG:\n"
}

fn qso_text(own_call: Str, line: Line, start: Saturday) -> Text {
  mode = line.channel.mode
  frequency = "{line.kilohertz}".pad_start(5)
  when = "{date_of(start, line.minute)} {time_of(line.minute)}"
  report = mode.signal_report.pad_end(3)
  sent = "{own_call.pad_end(13)} {report} {serial_text(line.sent).pad_end(6)}"
  received = "{line.call.pad_end(13)} {report} {serial_text(line.received)}"
  "QSO: {frequency} {mode.code} {when} {sent} {received}\n"
}

pub fn serial_text(serial: Size) -> Text { serial.zero_pad(3) }
