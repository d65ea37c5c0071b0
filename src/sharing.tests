import system { FakeDisk }
import unix { FakeProcess, FileControl }

with Fs, Disk, FileInfo, FileControl = FakeDisk.new(),
  Process = FakeProcess { own_user: 7, own_group: 7, own_groups: [8] }

fn make_parent(sharing: Sharing) {
  io.make_folders("above/out")
  file_details.chown("above", none, sharing.group)
  file_details.chmod("above", sharing.mode)
}

test "a user can keep any group that they're in, and root can keep them all" {
  make_parent(Sharing { group: 0, mode: 0o777 })
  check_group("above/out", each(7, 8))
  expect check_group("above/out", 9) fails NotInGroup { group: 9 }
  Process.own_user = 0
  check_group("above/out", 9)
}

test "any other group can be kept only if the folder above passes it on" {
  (group, mode) = each((9, 0o777), (10, 0o2777))
  make_parent(Sharing { group, mode })
  expect check_group("above/out", 9) fails NotInGroup { group: 9 }
  make_parent(Sharing { group: 9, mode: 0o2777 })
  check_group("above/out", 9)
}

test "a link that has taken the folder's place isn't followed" {
  io.make_folders("private")
  file_details.make_symlink("private", "out")
  expect restore("out", Sharing { group: 9, mode: 0o2770 }) fails NotRestored { .. }
  expect of_folder("private") == Sharing { group: 0, mode: 0o755 }
}
