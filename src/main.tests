// These tests run the real main on a simulated machine. saving.tests has those about its folder.
import server/scenarios { CommandResult, main_host, read_file, run_command }

pub const key_header =
  "log,serial,date,time,band,mode,call,fault,logged,correct,repeats,checkable\n"

pub fn with_tool(scene: fn()) {
  scenarios.run(main, autostart: false, files: [("taken/notes", "mine")], scene)
}

pub fn refusal(exit_code: Int, message: Str) -> CommandResult {
  CommandResult { exit_code, stderr: "contestgen: {message}\n" }
}

fn saved_text(path: Str) -> Text { read_file(path) else panic("the file wasn't saved") }

pub fn all_names() -> List<Text> {
  main_host().run_function(() => io.walk(".", _ => true).map(entry => entry.name))
}

test "saves a log for each station, on the weekend that's asked for" with scenarios {
  with_tool(() => {
    expect run_command("out --stations 2 --date 2028-02-26") == CommandResult {
      stdout: "2 logs, 2 contacts, 0 dupes, 0 misheard calls, 0 wrong serials\n",
    }

    expect saved_text("out/logs/G4NR.log")
      .contains("QSO:  7011 CW 2028-02-26 1308 G4NR          599 001    OH2HLX        599 001\n")
    expect saved_text("out/logs/OH2HLX.log")
      .contains("QSO:  7011 CW 2028-02-26 1308 OH2HLX        599 001    G4NR          599 001\n")
  })
}

test "saves a chart of the rates" with scenarios {
  with_tool(() => {
    expect run_command("out --stations 5").exit_code == 0
    expect saved_text("out/rates.svg").contains("5 stations, 20 contacts")
  })
}

test "the key is empty unless faults are asked for" with scenarios {
  with_tool(() => {
    expect run_command("out --stations 5").exit_code == 0
    expect read_file("out/key.csv") == key_header
  })
}

test "the key lists a duplicate for both logs" with scenarios {
  with_tool(() => {
    expect run_command("out --stations 2 --dupes 1").stdout
      == "2 logs, 2 contacts, 1 dupe, 0 misheard calls, 0 wrong serials\n"
    expect read_file("out/key.csv")
      == key_header
        + "G4NR,002,2027-01-09,1308,40m,CW,OH2HLX,dupe,,,001,yes\n"
        + "OH2HLX,002,2027-01-09,1308,40m,CW,G4NR,dupe,,,001,yes\n"
  })
}

test "the key gives a misheard call beside the true one" with scenarios {
  with_tool(() => {
    expect run_command("out --stations 2 --misheard 1").exit_code == 0
    expect read_file("out/key.csv")
      == key_header + "OH2HLX,001,2027-01-09,1308,40m,CW,G5NR,misheard_call,G5NR,G4NR,,yes\n"
  })
}

test "the key gives a wrong serial beside the true one" with scenarios {
  with_tool(() => {
    expect run_command("out --stations 2 --wrong-serials 1").exit_code == 0
    expect read_file("out/key.csv")
      == key_header + "OH2HLX,001,2027-01-09,1308,40m,CW,G4NR,wrong_serial,002,001,,yes\n"
  })
}

test "a mistake can't be checked if the other station sent no log, but a dupe can" with scenarios {
  (option, ending) = each(("--misheard", ",no"), ("--wrong-serials", ",no"), ("--dupes", ",yes"))
  with_tool(() => {
    expect run_command("out --stations 2 --no-log 1 {option} 1").exit_code == 0
    rows = saved_text("out/key.csv").lines()
    expect rows.size == 2 and rows[1].ends_with(ending)
  })
}

test "the key and the chart have the weekend that's asked for" with scenarios {
  with_tool(() => {
    expect run_command("out --stations 2 --misheard 1 --date 2028-02-26").exit_code == 0
    expect saved_text("out/key.csv").contains(",2028-02-26,1308,")
    expect saved_text("out/rates.svg").contains("Sunday 2028-02-27")
  })
}

test "the summary counts each kind of fault" with scenarios {
  with_tool(() => {
    expect run_command("out --stations 4 --dupes 2 --misheard 3 --wrong-serials 5").stdout
      == "4 logs, 12 contacts, 2 dupes, 3 misheard calls, 5 wrong serials\n"
  })
}

test "a station with no log has no file, and its contacts stay in the other logs" with scenarios {
  with_tool(() => {
    expect run_command("whole --stations 2").exit_code == 0
    expect run_command("out --stations 2 --no-log 1").stdout
      == "1 log, 2 contacts, 0 dupes, 0 misheard calls, 0 wrong serials, 1 station with no log\n"
    sent = ["G4NR", "OH2HLX"].filter(call => read_file("out/logs/{call}.log") is not none)
    expect sent.size == 1
    expect read_file("out/logs/{sent[0]}.log") == read_file("whole/logs/{sent[0]}.log")
    expect read_file("out/rates.svg") == read_file("whole/rates.svg")
  })
}

test "refuses to withhold every log, or to put faults where nobody would see them" with scenarios {
  with_tool(() => {
    expect run_command("out --stations 5 --no-log {each(5, 6)}")
      == refusal(2, "--no-log has to be less than --stations, so that one sends a log (see --help)")
    expect run_command("out --seed 3 --stations 3 --no-log 2 --misheard 5") == refusal(
      2,
      "each fault needs a contact of its own in a log that's sent, so ask for at most 4 in all, "
        + "not 5",
    )
    expect read_file("out/key.csv") is none
  })
}

test "a unique is in a log and in the chart, but not in the summary's contacts" with scenarios {
  with_tool(() => {
    expect run_command("out --stations 2 --no-log 1 --uniques 1 --dupes 1 --misheard 1").stdout
      == "1 log, 2 contacts, 1 dupe, 1 misheard call, 0 wrong serials, 1 station with no log, "
        + "1 unique\n"
    logs = ["G4NR", "OH2HLX"].filter_map(call => read_file("out/logs/{call}.log"))
    expect logs.map(log => log.count("QSO:")) == [4]

    chart_text = saved_text("out/rates.svg")
    expect chart_text.contains("3 stations, 4 contacts") and chart_text.contains("logged or not")
  })
}

test "a station stays on its band while it works a unique on another" with scenarios {
  with_tool(() => {
    expect run_command("out --stations 3 --contacts 2 --uniques 8").stdout
      == "3 logs, 2 contacts, 0 dupes, 0 misheard calls, 0 wrong serials, 8 uniques\n"
    expect saved_text("out/logs/G4NR.log").contains(
      "QSO: 28525 PH 2027-01-09 1353 G4NR          59  002    OH2HLX        59  002\n"
        + "QSO: 21196 PH 2027-01-09 1602 G4NR          59  003    DL1PS         59  001\n"
        + "QSO: 28525 PH 2027-01-10 1157 G4NR          59  004    DK6ORN        59  001\n"
    )
  })
}

test "the key lists the line that remains of a contact that's not in log" with scenarios {
  with_tool(() => {
    expect run_command("out --stations 2 --not-in-log 1").stdout
      == "2 logs, 2 contacts, 0 dupes, 0 misheard calls, 0 wrong serials, 1 not in log\n"
    expect read_file("out/key.csv")
      == key_header + "G4NR,001,2027-01-09,1308,40m,CW,OH2HLX,not_in_log,,,,yes\n"
    expect not saved_text("out/logs/OH2HLX.log").contains("1308")
    expect saved_text("out/rates.svg").contains("2 stations, 2 contacts")
  })
}

test "the summary ends with what's incomplete, if anything is" with scenarios {
  (options, summary_line) = each(
    (
      "--no-log 20 --uniques 30 --not-in-log 50 --dupes 40 --misheard 100 --wrong-serials 60",
      "80 logs, 9,900 contacts, 40 dupes, 100 misheard calls, 60 wrong serials, 50 not in log, 20 stations with no log, 30 uniques",
    ),
    (
      "--seed 3 --stations 3 --no-log 1 --not-in-log 2 --misheard 2 --wrong-serials 1 --dupes 1",
      "2 logs, 6 contacts, 1 dupe, 2 misheard calls, 1 wrong serial, 2 not in log, 1 station with no log",
    ),
    (
      "--stations 2 --no-log 0 --uniques 0 --not-in-log 0",
      "2 logs, 2 contacts, 0 dupes, 0 misheard calls, 0 wrong serials",
    ),
    (
      "--stations 3 --contacts 0 --uniques 1",
      "3 logs, 0 contacts, 0 dupes, 0 misheard calls, 0 wrong serials, 1 unique",
    ),
  )

  with_tool(() => {
    expect run_command("out {options}") == CommandResult { stdout: "{summary_line}\n" }
  })
}

test "a refusal gives the room for the kinds of fault that don't fit" with scenarios {
  two_senders = "out --seed 3 --stations 3 --no-log 1"
  advice = "--not-in-log needs contacts between two stations that send logs, so ask for at most 2"
  with_tool(() => {
    expect run_command("{two_senders} --not-in-log 3") == refusal(2, "{advice}, not 3")
    expect run_command("{two_senders} --not-in-log 7 --dupes 4") == refusal(2, "{advice}, not 7")
    expect run_command("{two_senders} --not-in-log 3 --dupes 5") == refusal(
      2,
      "{advice}, not 3; and each fault needs a contact of its own, so ask for at most 6 in all, not 8",
    )
    expect run_command("out --stations 2 --uniques 5 --misheard 2 --not-in-log 1")
      == refusal(2, "each fault needs a contact of its own, so ask for at most 2 in all, not 3")
    expect read_file("out/key.csv") is none
  })
}

// In Morse code a 4 is close to a 5, and on phone an N sounds like an M.
test "a CW or a phone contest has that mode in its headers, lines and key" with scenarios {
  (mode, header, line, row) = each(
    (
      "cw",
      "CW",
      "QSO:  7002 CW 2027-01-09 1308 G4NR          599 001    OH2HLX        599 001",
      "CW,G5NR,misheard_call,G5NR",
    ),
    (
      "ssb",
      "SSB",
      "QSO:  7132 PH 2027-01-09 1308 G4NR          59  001    OH2HLX        59  001",
      "PH,G4MR,misheard_call,G4MR",
    ),
  )

  with_tool(() => {
    expect run_command("out --stations 2 --misheard 1 --mode {mode}").stdout
      == "2 logs, 1 contact, 0 dupes, 1 misheard call, 0 wrong serials\n"
    log = saved_text("out/logs/G4NR.log").lines()
    expect log.filter(text => text.starts_with("QSO:")) == [line]
    expect log.has("CATEGORY-MODE: {header}")
    expect read_file("out/key.csv")
      == key_header + "OH2HLX,001,2027-01-09,1308,40m,{row},G4NR,,yes\n"
  })
}

test "the mode may be in either case, and goes with the other options" with scenarios {
  (options, summary_line) = each(
    (
      "--mode cw --stations 400",
      "400 logs, 60,000 contacts, 0 dupes, 0 misheard calls, 0 wrong serials",
    ),
    (
      "--mode ssb --stations 400 --contacts 5000 --no-log 100 --uniques 200 --not-in-log 50 --dupes 40 --misheard 100 --wrong-serials 60",
      "300 logs, 5,000 contacts, 40 dupes, 100 misheard calls, 60 wrong serials, 50 not in log, 100 stations with no log, 200 uniques",
    ),
    (
      "--mode CW --stations 2 --contacts 1 --dupes 1",
      "2 logs, 1 contact, 1 dupe, 0 misheard calls, 0 wrong serials",
    ),
    ("--mode cw", "100 logs, 4,950 contacts, 0 dupes, 0 misheard calls, 0 wrong serials"),
    ("--mode mixed", "100 logs, 9,900 contacts, 0 dupes, 0 misheard calls, 0 wrong serials"),
    ("--mode Mixed --stations 2", "2 logs, 2 contacts, 0 dupes, 0 misheard calls, 0 wrong serials"),
  )

  with_tool(() => {
    expect run_command("out {options}") == CommandResult { stdout: "{summary_line}\n" }
  })
}

test "refuses any other mode, and more than one mode has room for" with scenarios {
  with_tool(() => {
    for mode in ["rtty", "phone", "ph", "c", "cw,ssb", ""] {
      expect run_command("out --mode={mode}")
        == refusal(2, "--mode has to be cw, ssb or mixed (see --help)")
    }

    expect run_command("out --mode SSB --stations 2 --contacts 1 --misheard 1 --wrong-serials 1")
      == refusal(2, "each fault needs a contact of its own, so ask for at most 1 in all, not 2")

    // Two stations can make just one contact on each of the six bands.
    expect run_command("out --mode cw --stations 2 --contacts 7") == refusal(
      2,
      "40m can't hold its share of 7 contacts without duplicates, so raise --stations or lower "
        + "--contacts",
    )
    expect read_file("out/key.csv") is none
  })
}

test "all 64 bits of the seed count" with scenarios {
  with_tool(() => {
    expect run_command("low --stations 2 --seed 1").exit_code == 0
    expect run_command("high --stations 2 --seed 9223372036854775809").exit_code == 0
    expect read_file("low/rates.svg") != read_file("high/rates.svg")
  })
}

test "refuses a contest that can't be held" with scenarios {
  with_tool(() => {
    expect run_command("out --stations 1")
      == refusal(2, "--stations must be at least 2 (see --help)")
    expect run_command("out --stations 2 --dupes 1 --misheard 1 --wrong-serials 1")
      == refusal(2, "each fault needs a contact of its own, so ask for at most 2 in all, not 3")
    expect run_command("out --date 2027-01-08")
      == refusal(2, "--date: has to be a Saturday (see --help)")
    expect run_command("out --stations 3 --contacts 99") == refusal(
      2,
      "20m can't hold its share of 99 contacts without duplicates, so raise --stations or lower "
        + "--contacts",
    )
  })
}

test "a refused run leaves no folder behind" with scenarios {
  (arguments, exit_code, reason) = each(
    ("out --date 2027-01-08", 2, "has to be a Saturday"),
    ("out --stations 1", 2, "at least 2"),
    ("out --stations 2 --contacts 13", 2, "can't hold its share of 13 contacts"),
    ("out --seed 3 --stations 3 --no-log 1 --not-in-log 3 --dupes 5", 2, "at most 6 in all, not 8"),
    (". --stations 2", 1, "name a folder other than the current one"),
    ("runs/one --stations 2", 1, "can't save \"runs/one\": no such file or folder"),
  )

  with_tool(() => {
    before = all_names()
    outcome = run_command(arguments)
    expect outcome.exit_code == exit_code and outcome.stdout == ""
    expect outcome.stderr.contains(reason)
    expect all_names() == before
  })
}
