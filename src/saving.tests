// Tests of the folder that a contest is saved in. Most run the real main on a simulated machine.
import server/scenarios {
  CommandResult, check_all_or_nothing, check_concurrent, main_host, read_file, run_command,
}
import system { FakeDisk }
import unix { FakeProcess }
import ./contest { Request }
import ./faults { Counts }
import ./main { all_names, key_header, refusal, with_tool }
import ./samples { saturday }

const staff = 50
const saved_files: List<Text> = ["key.csv", "logs/G4NR.log", "logs/OH2HLX.log", "rates.svg"]

const not_empty = "it has to be a new or empty folder"
const not_yours = "it belongs to another user, so name a new folder or one of your own"
const linked = "the name is a link, so name the folder itself"

type Umask = Int where 0 <= it <= 0o77
type Occupant = nothing | file | empty_folder | folder_with_file | folder_with_hidden_folder

fn make_empty_folder(path: Path, mode: Int, group: Int = 0, user: Int = 0) {
  io.make_folders(path)
  file_details.chown(path, user, group)
  file_details.chmod(path, mode)
}

fn group_and_mode(path: Path) -> (Int, Int) {
  found = file_details.metadata(path, follow: false) else panic("it's missing")
  (found.group, found.mode)
}

fn save_small_contest(folder: Path) {
  made = contest.generate(Request { seed: 1, stations: 2, contacts: 2, faults: Counts {} })
  replace_folder(folder, made, saturday)
}

// Takes the group and the mode that `out` had before the save.
fn expect_shared_as_before(group: Int, mode: Int, umask: Int = 0o22) {
  expect group_and_mode("out") == (group, mode)

  setgid = mode & 0o2000
  group_inside = if setgid != 0 { group } else { 0 }
  expect group_and_mode("out/logs") == (group_inside, setgid | (0o777 & ~umask))
  for name in saved_files {
    path = Path.inside("out", name) else panic("it's inside")
    expect group_and_mode(path) == (group_inside, 0o666 & ~umask)
  }
}

// What can have the folder's name.

test "leaves a folder that's in use alone" with scenarios {
  with_tool(() => {
    expect run_command("taken --stations 2") == refusal(1, "can't save \"taken\": {not_empty}")
    expect run_command(". --stations 2")
      == refusal(1, "can't save \".\": name a folder other than the current one")
    expect read_file("taken/notes") == "mine"
  })
}

test "a second run leaves the first one's contest alone" with scenarios {
  with_tool(() => {
    main_host().run_function(() => io.make_folders("runs"))
    expect run_command("runs/two --stations 2") == CommandResult {
      stdout: "2 logs, 2 contacts, 0 dupes, 0 misheard calls, 0 wrong serials\n",
    }

    first = read_file("runs/two/rates.svg")
    expect run_command("runs/two --stations 2 --seed {each(1, 2)}")
      == refusal(1, "can't save \"runs/two\": {not_empty}")
    expect read_file("runs/two/rates.svg") == first
  })
}

test "whatever has the folder's name, a refusal gives the reason, and changes nothing"
    with scenarios {
  occupant = each(Occupant.all)
  (is_yours, is_linked, ending) = (each(true, false), each(true, false), each("", "/"))
  reason: Str? = match occupant {
    _ if is_linked => linked
    :nothing => none
    :empty_folder => if is_yours { none } else { not_yours }
    :file | :folder_with_file | :folder_with_hidden_folder => not_empty
  }

  with_tool(() => {
    main_host().run_function(() => {
      match occupant {
        :nothing => {}
        :file => io.save("place", "mine")
        :empty_folder => make_empty_folder("place", each(0o755, 0o777))
        :folder_with_file => io.rename("taken", "place")
        :folder_with_hidden_folder => io.make_folders("place/.hidden")
      }

      if not is_yours and occupant != :nothing { file_details.chown("place", 7, none) }
      if is_linked { file_details.make_symlink("place", "link") }
    })

    folder = if is_linked { "link{ending}" } else { "place{ending}" }
    before = all_names()
    outcome = run_command("{folder} --stations 2")
    if reason is some(why) {
      expect outcome == refusal(1, "can't save \"{folder}\": {why}")
      expect all_names() == before
    } else {
      expect outcome.exit_code == 0 and read_file("place/key.csv") == key_header
    }
  })
}

test "another user's folder is refused as theirs if it can't be looked into"
    with Fs, Disk, FileInfo, FileControl = FakeDisk.new(), Process = FakeProcess.new() {
  make_empty_folder("out", 0o700, user: 7)
  io.save("out/notes", "theirs")
  expect why_not_replaced("out").reason() == not_empty
  Fs.list.answer_next(:failed(:denied))
  expect why_not_replaced("out").reason() == not_yours
}

test "a run needn't be allowed to look at the current folder"
    with Fs, Disk, FileInfo, FileControl = FakeDisk.new() {
  io.make_folders("out")
  expect is_current(".") and not is_current("out")
  FileInfo.stat.answer_next(:failed(:denied))
  expect not is_current("out")
}

// What can be in the way beside it.

test "a refusal names the file that's in the way, and leaves it there" with scenarios {
  (folder, obstacle) = each(
    ("out", ".partial-tree-of-out"),
    ("runs/one/", "runs/.partial-tree-of-one"),
    ("taken", ".partial-tree-of-taken"),
  )

  with_tool(() => {
    main_host().write_file(obstacle, "mine\n")
    expect run_command("{folder} --stations 2") == refusal(
      1,
      "can't save \"{folder}\": \"{obstacle}\" is in the way, so move or remove that and try again",
    )
    expect read_file(obstacle) == "mine\n" and read_file("taken/notes") == "mine"
  })
}

test "another user's private folder of unfinished files only says that it's busy" with scenarios {
  with_tool(() => {
    main_host().run_function(() => make_empty_folder(".partial-tree-of-out", 0o700, user: 7))
    before = all_names()
    expect run_command("out --stations 2") == refusal(1, "can't save \"out\": it's busy")
    expect all_names() == before
  })
}

test "a folder that can't be written to is nothing to remove" with scenarios {
  parent = each("locked", ".partial-tree-of-locked")
  with_tool(() => {
    main_host().run_function(() => make_empty_folder("./{parent}", each(0o555, 0)))
    expect run_command("{parent}/out --stations 2")
      == refusal(1, "can't save \"{parent}/out\": access is denied")
  })
}

// Shared folders.

test "a shared folder stays shared" with scenarios {
  (mode, group_inside) = each((0o2770, staff), (0o775, 0))
  with_tool(() => {
    main_host().run_function(() => make_empty_folder("out", mode, staff))
    expect run_command("out --stations 2").exit_code == 0
    main_host().run_function(() => {
      expect group_and_mode("out") == (staff, mode)
      expect group_and_mode("out/logs/G4NR.log") == (group_inside, 0o644)
    })
  })
}

test "an empty folder keeps any group and mode, under any umask" (
  bits: [Bool; 12],
  umask: Umask,
  is_own_group: Bool,
) with Fs, Disk, FileInfo, FileControl = FakeDisk.new(), Process = FakeProcess.new() {
  var mode = 0
  for is_set in bits { mode = mode * 2 + Int(is_set) }
  group = if is_own_group { 0 } else { staff }
  Fs.ignores_modes = true
  Fs.default_umask = umask
  make_empty_folder("out", mode, group)
  save_small_contest("out")
  expect_shared_as_before(group, mode, umask)
}

test "a user outside the folder's group is refused, and the folder stays as it was"
    with Fs, Disk, FileInfo, FileControl = FakeDisk.new(),
      Process = FakeProcess { own_user: 7, own_group: 7 } {
  mode = each(0o2770, 0o755)
  make_empty_folder("out", mode, staff, user: 7)
  Fs.user = 7
  Fs.group = 7
  expect save_small_contest("out") fails NotInGroup { group: staff }
  expect group_and_mode("out") == (staff, mode)
  expect io.list_names(".") == ["out"] and io.list_names("out").is_empty()

  io.save("out/notes", "mine")
  expect save_small_contest("out") fails error.Error { code: "exists", .. }
}

test "says so if the disk ignores the mode" with scenarios {
  with_tool(() => {
    main_host().run_function(() => make_empty_folder("out", 0o775))
    main_host().edit_disk(disk => { disk.fixed_mode = 0o755 })
    expect run_command("out --stations 2") == refusal(
      1,
      "can't save \"out\": the contest is there, but group 0 and mode 775 couldn't be kept: "
        + "\"out\": access is denied",
    )
    expect saved_files.all(name => read_file("out/{name}") is not none)
  })
}

// Faults, crashes and races.

test "whatever fails, the folder is whole or missing" with scenarios {
  with_tool(() => check_all_or_nothing("out --stations 2"))
}

test "whatever fails, a shared folder is whole or empty" with scenarios {
  with_tool(() => {
    main_host().run_function(() => make_empty_folder("out", 0o2770, staff))
    check_all_or_nothing("out --stations 2")
  })
}

test "whichever call fails, the contest is whole or missing, and shared if the save succeeds"
    with Fs, Disk, FileInfo, FileControl = FakeDisk.new(), Process = FakeProcess.new() {
  make_empty_folder("out", 0o2770, staff)
  io.sync("out")
  last_call = 300
  failing_call = each(0..=last_call)
  Fs.failing_calls = [failing_call]
  var has_failed = false
  save_small_contest("out") catch _ { has_failed = true }
  if failing_call == last_call { expect not Fs.failing_calls.is_empty() and not has_failed }

  Fs.failing_calls = []
  Disk.restart(0)
  if has_failed and io.list_names("out").is_empty() {
    expect group_and_mode("out") == (staff, 0o2770)
    return
  }

  expect saved_files.all(name => Fs.files.has("out/{name}"))
  if not has_failed { expect_shared_as_before(staff, 0o2770) }
}

test "two runs never mix their files in one folder" with scenarios {
  with_tool(() => {
    check_concurrent("out --stations 2", "out --stations 2 --seed 2", busy: ["busy"])
  })
}

test "two runs never mix their files in a shared folder" with scenarios {
  with_tool(() => {
    main_host().run_function(() => make_empty_folder("out", 0o2770, staff))
    check_concurrent("out --stations 2", "out --stations 2 --seed 2", busy: ["busy"])
  })
}
