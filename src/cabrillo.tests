import ./bands { Channel }
import ./samples { saturday }

const station = Station { call: "DL1AAA", activity: 3, clock_error: 0 }

test "a log has a header, a line for each contact that's logged, and an end" {
  first = Line {
    minute: 5,
    channel: Channel { band: :m80, mode: :cw },
    kilohertz: 3525,
    sent: 1,
    call: "G4BB",
    received: 17,
    partner: 1,
    partner_at: 16,
  }

  channel = Channel { band: :m20, mode: :phone }
  second = Line { ..first, minute: 2879, channel, kilohertz: 14250, sent: 2, received: 1234 }
  left_out = Line { ..first, sent: 2, call: "F5CC", is_logged: false }
  expect log_text(station, [first, left_out, second], :mixed, saturday) == """
    START-OF-LOG: 3.0
    CONTEST: SYNTHETIC
    CALLSIGN: DL1AAA
    CATEGORY-OPERATOR: SINGLE-OP
    CATEGORY-BAND: ALL
    CATEGORY-MODE: MIXED
    CATEGORY-POWER: LOW
    CREATED-BY: contestgen
    QSO:  3525 CW 2027-01-09 0005 DL1AAA        599 001    G4BB          599 017
    QSO: 14250 PH 2027-01-10 2359 DL1AAA        59  002    G4BB          59  1234
    END-OF-LOG:

    """
}

test "the header has the contest's mode, even with no contact to show it" {
  (category, header) = each((ModeCategory.cw, "CW"), (ModeCategory.ssb, "SSB"))
  expect log_text(station, [], category, saturday).contains("\nCATEGORY-MODE: {header}\n")
}

expect [1, 2, 5, 6, 10].map(activity => power_category(activity))
  == ["QRP", "LOW", "LOW", "HIGH", "HIGH"]
