import system { FakeDisk }
import unix { FakeProcess, FileControl }

with Fs, Disk, FileInfo, FileControl = FakeDisk.new(), Process = FakeProcess.new()

test "a user can keep any group that the disk lets them give, and asking leaves nothing behind" {
  io.make_folders("out")
  check_group("out", 9)

  Fs.user = 7
  Fs.group = 7
  check_group("out", 7)
  expect check_group("out/", 9) fails NotInGroup { group: 9 }
  expect io.list_names(".") == ["out"] and io.list_names("out").is_empty()
}

test "a link that has taken the folder's place isn't followed" {
  io.make_folders("private")
  file_details.make_symlink("private", "out")
  expect restore("out", Sharing { group: 9, mode: 0o2770 }) fails NotRestored { .. }
  expect of_folder("private") == Sharing { group: 0, mode: 0o755 }
}
