// These tests run the real main on a simulated machine.
import server/scenarios {
  CommandResult, check_all_or_nothing, check_concurrent, main_host, read_file, run_command,
}
import system { FakeDisk }
import unix { FakeProcess }

fn with_tool(scene: fn()) {
  scenarios.run(main, autostart: false, files: [("taken/notes", "mine")], scene)
}

fn refusal(exit_code: Int, message: Str) -> CommandResult {
  CommandResult { exit_code, stderr: "contestgen: {message}\n" }
}

test "saves a log for each station, on the weekend that's asked for" with scenarios {
  with_tool(() => {
    expect run_command("out --stations 2 --date 2028-02-26") == CommandResult {
      stdout: "2 logs, 2 contacts, 0 dupes, 0 misheard calls, 0 wrong serials\n",
    }

    expect (read_file("out/logs/G4NR.log") else "").contains(
      "QSO:  7011 CW 2028-02-26 1308 G4NR          599 001    OH2HLX        599 001\n"
    )
    expect (read_file("out/logs/OH2HLX.log") else "").contains(
      "QSO:  7011 CW 2028-02-26 1308 OH2HLX        599 001    G4NR          599 001\n"
    )
  })
}

test "saves a chart of the rates" with scenarios {
  with_tool(() => {
    expect run_command("out --stations 5").exit_code == 0
    expect (read_file("out/rates.svg") else "").contains("5 stations, 20 contacts")
  })
}

const key_header = "log,serial,date,time,band,mode,call,fault,logged,correct,repeats,checkable\n"

test "the key is empty unless faults are asked for" with scenarios {
  with_tool(() => {
    expect run_command("out --stations 5").exit_code == 0
    expect read_file("out/key.csv") == key_header
  })
}

test "the key lists a duplicate for both logs" with scenarios {
  with_tool(() => {
    expect run_command("out --stations 2 --dupes 1").stdout
      == "2 logs, 2 contacts, 1 dupe, 0 misheard calls, 0 wrong serials\n"
    expect read_file("out/key.csv")
      == key_header
        + "G4NR,002,2027-01-09,1308,40m,CW,OH2HLX,dupe,,,001,yes\n"
        + "OH2HLX,002,2027-01-09,1308,40m,CW,G4NR,dupe,,,001,yes\n"
  })
}

test "the key gives a misheard call beside the true one" with scenarios {
  with_tool(() => {
    expect run_command("out --stations 2 --misheard 1").exit_code == 0
    expect read_file("out/key.csv")
      == key_header + "OH2HLX,001,2027-01-09,1308,40m,CW,G5NR,misheard_call,G5NR,G4NR,,yes\n"
  })
}

test "the key gives a wrong serial beside the true one" with scenarios {
  with_tool(() => {
    expect run_command("out --stations 2 --wrong-serials 1").exit_code == 0
    expect read_file("out/key.csv")
      == key_header + "OH2HLX,001,2027-01-09,1308,40m,CW,G4NR,wrong_serial,002,001,,yes\n"
  })
}

test "a mistake can't be checked if the other station sent no log, but a dupe can" with scenarios {
  (option, ending) = each(("--misheard", ",no"), ("--wrong-serials", ",no"), ("--dupes", ",yes"))
  with_tool(() => {
    expect run_command("out --stations 2 --no-log 1 {option} 1").exit_code == 0
    rows = (read_file("out/key.csv") else "").lines()
    expect rows.size == 2 and rows[1].ends_with(ending)
  })
}

test "the key and the chart have the weekend that's asked for" with scenarios {
  with_tool(() => {
    expect run_command("out --stations 2 --misheard 1 --date 2028-02-26").exit_code == 0
    expect (read_file("out/key.csv") else "").contains(",2028-02-26,1308,")
    expect (read_file("out/rates.svg") else "").contains("Sunday 2028-02-27")
  })
}

test "the summary counts each kind of fault" with scenarios {
  with_tool(() => {
    expect run_command("out --stations 4 --dupes 2 --misheard 3 --wrong-serials 5").stdout
      == "4 logs, 12 contacts, 2 dupes, 3 misheard calls, 5 wrong serials\n"
  })
}

test "a station with no log has no file, and its contacts stay in the other logs" with scenarios {
  with_tool(() => {
    expect run_command("whole --stations 2").exit_code == 0
    expect run_command("out --stations 2 --no-log 1").stdout
      == "1 log, 2 contacts, 0 dupes, 0 misheard calls, 0 wrong serials, 1 station with no log\n"
    sent = ["G4NR", "OH2HLX"].filter(call => read_file("out/logs/{call}.log") is not none)
    expect sent.size == 1
    expect read_file("out/logs/{sent[0]}.log") == read_file("whole/logs/{sent[0]}.log")
    expect read_file("out/rates.svg") == read_file("whole/rates.svg")
  })
}

test "refuses to withhold every log, or to put faults where nobody would see them" with scenarios {
  with_tool(() => {
    expect run_command("out --stations 5 --no-log {each(5, 6)}")
      == refusal(2, "--no-log has to be less than --stations, so that one sends a log (see --help)")
    expect run_command("out --seed 3 --stations 3 --no-log 2 --misheard 5") == refusal(
      2,
      "each fault needs a contact of its own in a log that's sent, so ask for at most 4 in all, "
        + "not 5",
    )
    expect read_file("out/key.csv") is none
  })
}

test "a unique is in a log and in the chart, but not in the summary's contacts" with scenarios {
  with_tool(() => {
    expect run_command("out --stations 2 --no-log 1 --uniques 1 --dupes 1 --misheard 1").stdout
      == "1 log, 2 contacts, 1 dupe, 1 misheard call, 0 wrong serials, 1 station with no log, "
        + "1 unique\n"
    logs = ["G4NR", "OH2HLX"].filter_map(call => read_file("out/logs/{call}.log"))
    expect logs.map(log => log.count("QSO:")) == [4]

    chart_text = read_file("out/rates.svg") else ""
    expect chart_text.contains("3 stations, 4 contacts") and chart_text.contains("logged or not")
  })
}

test "a station stays on its band while it works a unique on another" with scenarios {
  with_tool(() => {
    expect run_command("out --stations 3 --contacts 2 --uniques 8").stdout
      == "3 logs, 2 contacts, 0 dupes, 0 misheard calls, 0 wrong serials, 8 uniques\n"
    expect (read_file("out/logs/G4NR.log") else "").contains(
      "QSO: 28525 PH 2027-01-09 1353 G4NR          59  002    OH2HLX        59  002\n"
        + "QSO: 21196 PH 2027-01-09 1602 G4NR          59  003    DL1PS         59  001\n"
        + "QSO: 28525 PH 2027-01-10 1157 G4NR          59  004    DK6ORN        59  001\n"
    )
  })
}

test "the key lists the line that remains of a contact that's not in log" with scenarios {
  with_tool(() => {
    expect run_command("out --stations 2 --not-in-log 1").stdout
      == "2 logs, 2 contacts, 0 dupes, 0 misheard calls, 0 wrong serials, 1 not in log\n"
    expect read_file("out/key.csv")
      == key_header + "G4NR,001,2027-01-09,1308,40m,CW,OH2HLX,not_in_log,,,,yes\n"
    expect not (read_file("out/logs/OH2HLX.log") else "1308").contains("1308")
    expect (read_file("out/rates.svg") else "").contains("2 stations, 2 contacts")
  })
}

test "the summary ends with what's incomplete, if anything is" with scenarios {
  (options, summary_line) = each(
    (
      "--no-log 20 --uniques 30 --not-in-log 50 --dupes 40 --misheard 100 --wrong-serials 60",
      "80 logs, 9,900 contacts, 40 dupes, 100 misheard calls, 60 wrong serials, 50 not in log, 20 stations with no log, 30 uniques",
    ),
    (
      "--seed 3 --stations 3 --no-log 1 --not-in-log 2 --misheard 2 --wrong-serials 1 --dupes 1",
      "2 logs, 6 contacts, 1 dupe, 2 misheard calls, 1 wrong serial, 2 not in log, 1 station with no log",
    ),
    (
      "--stations 2 --no-log 0 --uniques 0 --not-in-log 0",
      "2 logs, 2 contacts, 0 dupes, 0 misheard calls, 0 wrong serials",
    ),
    (
      "--stations 3 --contacts 0 --uniques 1",
      "3 logs, 0 contacts, 0 dupes, 0 misheard calls, 0 wrong serials, 1 unique",
    ),
  )

  with_tool(() => {
    expect run_command("out {options}") == CommandResult { stdout: "{summary_line}\n" }
  })
}

test "a refusal gives the room for the kinds of fault that don't fit" with scenarios {
  two_senders = "out --seed 3 --stations 3 --no-log 1"
  advice = "--not-in-log needs contacts between two stations that send logs, so ask for at most 2"
  with_tool(() => {
    expect run_command("{two_senders} --not-in-log 3") == refusal(2, "{advice}, not 3")
    expect run_command("{two_senders} --not-in-log 7 --dupes 4") == refusal(2, "{advice}, not 7")
    expect run_command("{two_senders} --not-in-log 3 --dupes 5") == refusal(
      2,
      "{advice}, not 3; and each fault needs a contact of its own, so ask for at most 6 in all, not 8",
    )
    expect run_command("out --stations 2 --uniques 5 --misheard 2 --not-in-log 1")
      == refusal(2, "each fault needs a contact of its own, so ask for at most 2 in all, not 3")
    expect read_file("out/key.csv") is none
  })
}

// In Morse code a 4 is close to a 5, and on phone an N sounds like an M.
test "a CW or a phone contest has that mode in its headers, lines and key" with scenarios {
  (mode, header, line, row) = each(
    (
      "cw",
      "CW",
      "QSO:  7002 CW 2027-01-09 1308 G4NR          599 001    OH2HLX        599 001",
      "CW,G5NR,misheard_call,G5NR",
    ),
    (
      "ssb",
      "SSB",
      "QSO:  7132 PH 2027-01-09 1308 G4NR          59  001    OH2HLX        59  001",
      "PH,G4MR,misheard_call,G4MR",
    ),
  )

  with_tool(() => {
    expect run_command("out --stations 2 --misheard 1 --mode {mode}").stdout
      == "2 logs, 1 contact, 0 dupes, 1 misheard call, 0 wrong serials\n"
    log = (read_file("out/logs/G4NR.log") else "").lines()
    expect log.filter(text => text.starts_with("QSO:")) == [line]
    expect log.has("CATEGORY-MODE: {header}")
    expect read_file("out/key.csv")
      == key_header + "OH2HLX,001,2027-01-09,1308,40m,{row},G4NR,,yes\n"
  })
}

test "the mode may be in either case, and goes with the other options" with scenarios {
  (options, summary_line) = each(
    (
      "--mode cw --stations 400",
      "400 logs, 60,000 contacts, 0 dupes, 0 misheard calls, 0 wrong serials",
    ),
    (
      "--mode ssb --stations 400 --contacts 5000 --no-log 100 --uniques 200 --not-in-log 50 --dupes 40 --misheard 100 --wrong-serials 60",
      "300 logs, 5,000 contacts, 40 dupes, 100 misheard calls, 60 wrong serials, 50 not in log, 100 stations with no log, 200 uniques",
    ),
    (
      "--mode CW --stations 2 --contacts 1 --dupes 1",
      "2 logs, 1 contact, 1 dupe, 0 misheard calls, 0 wrong serials",
    ),
    ("--mode cw", "100 logs, 4,950 contacts, 0 dupes, 0 misheard calls, 0 wrong serials"),
    ("--mode mixed", "100 logs, 9,900 contacts, 0 dupes, 0 misheard calls, 0 wrong serials"),
    ("--mode Mixed --stations 2", "2 logs, 2 contacts, 0 dupes, 0 misheard calls, 0 wrong serials"),
  )

  with_tool(() => {
    expect run_command("out {options}") == CommandResult { stdout: "{summary_line}\n" }
  })
}

test "refuses any other mode, and more than one mode has room for" with scenarios {
  with_tool(() => {
    for mode in ["rtty", "phone", "ph", "c", "cw,ssb", ""] {
      expect run_command("out --mode={mode}")
        == refusal(2, "--mode has to be cw, ssb or mixed (see --help)")
    }

    expect run_command("out --mode SSB --stations 2 --contacts 1 --misheard 1 --wrong-serials 1")
      == refusal(2, "each fault needs a contact of its own, so ask for at most 1 in all, not 2")

    // Two stations can make just one contact on each of the six bands.
    expect run_command("out --mode cw --stations 2 --contacts 7") == refusal(
      2,
      "40m can't hold its share of 7 contacts without duplicates, so raise --stations or lower "
        + "--contacts",
    )
    expect read_file("out/key.csv") is none
  })
}

test "all 64 bits of the seed count" with scenarios {
  with_tool(() => {
    expect run_command("low --stations 2 --seed 1").exit_code == 0
    expect run_command("high --stations 2 --seed 9223372036854775809").exit_code == 0
    expect read_file("low/rates.svg") != read_file("high/rates.svg")
  })
}

test "leaves a folder that's in use alone" with scenarios {
  with_tool(() => {
    expect run_command("taken --stations 2")
      == refusal(1, "can't save \"taken\": it has to be a new or empty folder")
    expect run_command(". --stations 2")
      == refusal(1, "can't save \".\": name a folder other than the current one")
    expect read_file("taken/notes") == "mine"
  })
}

const staff = 50

fn make_empty_folder(path: Path, mode: Int, group: Int = 0, user: Int = 0) {
  io.make_folders(path)
  file_details.chown(path, user, group)
  file_details.chmod(path, mode)
}

fn group_and_mode(path: Path) -> (Int, Int) {
  found = file_details.metadata(path, follow: false) else panic("it's missing")
  (found.group, found.mode)
}

test "a shared folder stays shared" with scenarios {
  (mode, group_inside) = each((0o2770, staff), (0o775, 0))
  with_tool(() => {
    main_host().run_function(() => make_empty_folder("out", mode, staff))
    expect run_command("out --stations 2").exit_code == 0
    main_host().run_function(() => {
      expect group_and_mode("out") == (staff, mode)
      expect group_and_mode("out/logs/G4NR.log") == (group_inside, 0o644)
    })
  })
}

type Umask = Int where 0 <= it <= 0o77

fn save_small_contest(folder: Path) {
  made = contest.generate(Request { seed: 1, stations: 2, contacts: 2, faults: Counts {} })
  save(folder, made, time.Date { year: 2027, month: 1, day: 9 })
}

const saved_files: List<Text> = ["key.csv", "logs/G4NR.log", "logs/OH2HLX.log", "rates.svg"]

// Takes the group and the mode that `out` had before the save.
fn expect_shared_as_before(group: Int, mode: Int, umask: Int = 0o22) {
  expect group_and_mode("out") == (group, mode)

  setgid = mode & 0o2000
  group_inside = if setgid != 0 { group } else { 0 }
  expect group_and_mode("out/logs") == (group_inside, setgid | (0o777 & ~umask))
  for name in saved_files {
    path = Path.inside("out", name) else panic("it's inside")
    expect group_and_mode(path) == (group_inside, 0o666 & ~umask)
  }
}

test "an empty folder keeps any group and mode, under any umask" (
  bits: [Bool; 12],
  umask: Umask,
  is_own_group: Bool,
) with Fs, Disk, FileInfo, FileControl = FakeDisk.new(), Process = FakeProcess.new() {
  var mode = 0
  for is_set in bits { mode = mode * 2 + Int(is_set) }
  group = if is_own_group { 0 } else { staff }
  Fs.ignores_modes = true
  Fs.default_umask = umask
  make_empty_folder("out", mode, group)
  save_small_contest("out")
  expect_shared_as_before(group, mode, umask)
}

test "whichever call fails, the contest is whole or missing, and shared if the save succeeds"
    with Fs, Disk, FileInfo, FileControl = FakeDisk.new(), Process = FakeProcess.new() {
  make_empty_folder("out", 0o2770, staff)
  io.sync("out")
  last_call = 300
  failing_call = each(0..=last_call)
  Fs.failing_calls = [failing_call]
  var has_failed = false
  save_small_contest("out") catch _ { has_failed = true }
  if failing_call == last_call { expect not Fs.failing_calls.is_empty() and not has_failed }

  Fs.failing_calls = []
  Disk.restart(0)
  if has_failed and io.list_names("out").is_empty() {
    expect group_and_mode("out") == (staff, 0o2770)
    return
  }

  expect saved_files.all(name => Fs.files.has("out/{name}"))
  if not has_failed { expect_shared_as_before(staff, 0o2770) }
}

test "a user outside the folder's group is refused, and the folder stays as it was"
    with Fs, Disk, FileInfo, FileControl = FakeDisk.new(),
      Process = FakeProcess { own_user: 7, own_group: 7 } {
  mode = each(0o2770, 0o755)
  make_empty_folder("out", mode, staff, user: 7)
  Fs.user = 7
  Fs.group = 7
  expect save_small_contest("out") fails NotInGroup { group: staff }
  expect group_and_mode("out") == (staff, mode)
  expect io.list_names(".") == ["out"] and io.list_names("out").is_empty()

  io.save("out/notes", "mine")
  expect save_small_contest("out") fails error.Error { code: "exists", .. }
}

test "says so if the disk ignores the mode" with scenarios {
  with_tool(() => {
    main_host().run_function(() => make_empty_folder("out", 0o775))
    main_host().edit_disk(disk => { disk.fixed_mode = 0o755 })
    expect run_command("out --stations 2") == refusal(
      1,
      "can't save \"out\": the contest is there, but group 0 and mode 775 couldn't be kept: "
        + "\"out\": access is denied",
    )
    expect saved_files.all(name => read_file("out/{name}") is not none)
  })
}

test "a refusal names the file that's in the way, and leaves it there" with scenarios {
  (folder, obstacle) = each(
    ("out", ".partial-tree-of-out"),
    ("runs/one/", "runs/.partial-tree-of-one"),
    ("taken", ".partial-tree-of-taken"),
  )

  with_tool(() => {
    main_host().write_file(obstacle, "mine\n")
    expect run_command("{folder} --stations 2") == refusal(
      1,
      "can't save \"{folder}\": \"{obstacle}\" is in the way, so move or remove that and try again",
    )
    expect read_file(obstacle) == "mine\n" and read_file("taken/notes") == "mine"
  })
}

test "a folder that can't be written to is nothing to remove" with scenarios {
  parent = each("locked", ".partial-tree-of-locked")
  with_tool(() => {
    main_host().run_function(() => make_empty_folder("./{parent}", each(0o555, 0)))
    expect run_command("{parent}/out --stations 2")
      == refusal(1, "can't save \"{parent}/out\": access is denied")
  })
}

const not_empty = "it has to be a new or empty folder"
const not_yours = "it belongs to another user, so name a new folder or one of your own"
const linked = "the name is a link, so name the folder itself"

test "an empty folder that's refused is refused for the real reason" with scenarios {
  (folder, reason) = each(("theirs", not_yours), ("link", linked))
  with_tool(() => {
    main_host().run_function(() => {
      make_empty_folder("theirs", 0o777, user: 7)
      make_empty_folder("mine", 0o755)
      file_details.make_symlink("mine", "link")
    })

    expect run_command("{folder} --stations 2") == refusal(1, "can't save \"{folder}\": {reason}")
  })
}

type Occupant = nothing | file | empty_folder | folder_with_file | folder_with_hidden_folder

test "whatever has the folder's name, a refusal gives the reason, and changes nothing"
    with scenarios {
  occupant = each(Occupant.all)
  (is_yours, is_linked, ending) = (each(true, false), each(true, false), each("", "/"))
  reason: Str? = match occupant {
    _ if is_linked => linked
    :nothing => none
    :empty_folder => if is_yours { none } else { not_yours }
    :file | :folder_with_file | :folder_with_hidden_folder => not_empty
  }

  with_tool(() => {
    main_host().run_function(() => {
      match occupant {
        :nothing => {}
        :file => io.save("place", "mine")
        :empty_folder => io.make_folders("place")
        :folder_with_file => io.rename("taken", "place")
        :folder_with_hidden_folder => io.make_folders("place/.hidden")
      }

      if not is_yours and occupant != :nothing { file_details.chown("place", 7, none) }
      if is_linked { file_details.make_symlink("place", "link") }
    })

    folder = if is_linked { "link{ending}" } else { "place{ending}" }
    before = all_names()
    outcome = run_command("{folder} --stations 2")
    if reason is some(why) {
      expect outcome == refusal(1, "can't save \"{folder}\": {why}")
      expect all_names() == before
    } else {
      expect outcome.exit_code == 0 and read_file("place/key.csv") == key_header
    }
  })
}

test "another user's folder is refused as theirs if it can't be looked into"
    with Fs, Disk, FileInfo, FileControl = FakeDisk.new(), Process = FakeProcess.new() {
  make_empty_folder("out", 0o700, user: 7)
  io.save("out/notes", "theirs")
  expect why_not_replaced("out") == not_empty
  Fs.list.answer_next(:failed(:denied))
  expect why_not_replaced("out") == not_yours
}

fn all_names() -> List<Text> {
  main_host().run_function(() => io.walk(".", _ => true).map(entry => entry.name))
}

test "a second run leaves the first one's contest alone" with scenarios {
  with_tool(() => {
    main_host().run_function(() => io.make_folders("runs"))
    expect run_command("runs/two --stations 2") == CommandResult {
      stdout: "2 logs, 2 contacts, 0 dupes, 0 misheard calls, 0 wrong serials\n",
    }

    first = read_file("runs/two/rates.svg")
    expect run_command("runs/two --stations 2 --seed {each(1, 2)}")
      == refusal(1, "can't save \"runs/two\": {not_empty}")
    expect read_file("runs/two/rates.svg") == first
  })
}

test "a run needn't be allowed to look at the current folder"
    with Fs, Disk, FileInfo, FileControl = FakeDisk.new() {
  io.make_folders("out")
  expect is_current(".") and not is_current("out")
  FileInfo.stat.answer_next(:failed(:denied))
  expect not is_current("out")
}

test "refuses a contest that can't be held" with scenarios {
  with_tool(() => {
    expect run_command("out --stations 1")
      == refusal(2, "--stations must be at least 2 (see --help)")
    expect run_command("out --stations 2 --dupes 1 --misheard 1 --wrong-serials 1")
      == refusal(2, "each fault needs a contact of its own, so ask for at most 2 in all, not 3")
    expect run_command("out --date 2027-01-08")
      == refusal(2, "--date: has to be a Saturday (see --help)")
    expect run_command("out --stations 3 --contacts 99") == refusal(
      2,
      "20m can't hold its share of 99 contacts without duplicates, so raise --stations or lower "
        + "--contacts",
    )
  })
}

test "a refused run leaves no folder behind" with scenarios {
  (arguments, exit_code, reason) = each(
    ("out --date 2027-01-08", 2, "has to be a Saturday"),
    ("out --stations 1", 2, "at least 2"),
    ("out --stations 2 --contacts 13", 2, "can't hold its share of 13 contacts"),
    ("out --seed 3 --stations 3 --no-log 1 --not-in-log 3 --dupes 5", 2, "at most 6 in all, not 8"),
    (". --stations 2", 1, "name a folder other than the current one"),
    ("runs/one --stations 2", 1, "can't save \"runs/one\": no such file or folder"),
  )

  with_tool(() => {
    before = all_names()
    outcome = run_command(arguments)
    expect outcome.exit_code == exit_code and outcome.stdout == ""
    expect outcome.stderr.contains(reason)
    expect all_names() == before
  })
}

test "another user's private folder of unfinished files only says that it's busy" with scenarios {
  with_tool(() => {
    main_host().run_function(() => make_empty_folder(".partial-tree-of-out", 0o700, user: 7))
    before = all_names()
    expect run_command("out --stations 2") == refusal(1, "can't save \"out\": it's busy")
    expect all_names() == before
  })
}

test "whatever fails, the folder is whole or missing" with scenarios {
  with_tool(() => check_all_or_nothing("out --stations 2"))
}

test "two runs never mix their files in one folder" with scenarios {
  with_tool(() => {
    check_concurrent("out --stations 2", "out --stations 2 --seed 2", busy: ["busy"])
  })
}

test "whatever fails, a shared folder is whole or empty" with scenarios {
  with_tool(() => {
    main_host().run_function(() => make_empty_folder("out", 0o2770, staff))
    check_all_or_nothing("out --stations 2")
  })
}

test "two runs never mix their files in a shared folder" with scenarios {
  with_tool(() => {
    main_host().run_function(() => make_empty_folder("out", 0o2770, staff))
    check_concurrent("out --stations 2", "out --stations 2 --seed 2", busy: ["busy"])
  })
}
