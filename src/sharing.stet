// A save puts a new folder in the place of the user's empty one. This gives it the old one's group
// and mode, so that a shared folder stays shared.
import file_details
import io
import system { Disk }
import unix { FileControl, FileInfo, Metadata, Process }

const setgid = 0o2000

pub data Sharing { group: Int, mode: Int }

pub Sharing is Shown {
  fn text(self) -> Text { "group {@group} and mode {@mode.to_radix(8, 3)}" }
}

// Returns none unless `path` is a folder, and not a link to one.
pub fn of_folder(path: Path) -> Sharing? {
  found = try file_details.metadata(path, follow: false)
  if found.kind is :folder { Sharing { group: found.group, mode: found.mode } } else { none }
}

// Nothing has changed.
pub data NotInGroup { group: Int }

// Fails if this user couldn't give a new folder at `path` the old one's group. That has to be known
// before the old one is gone, since they couldn't put it back either. So it's tried on an empty
// file beside the folder. If it can't be tried, `restore` finds out.
pub fn check_group(path: Path, group: Int) {
  if group == Process.group() { return }
  name = path.name() else return
  :ok(parent) = FileInfo.open_parent(path, :manage) else return
  :ok(trial) = Disk.draft(parent, name.bytes, :nothing, 0o600) else return
  answer = FileControl.chown_in(trial, [], none, group)
  _ = Disk.unlink(trial)  // If it stays, the next trial removes it.
  if answer is :failed(:denied) { fail NotInGroup { group } }
}

// The contest has been saved whole, but its folder may not be shared as it was.
pub data NotRestored { sharing: Sharing, cause: io.Error }

// Gives `folder` the group and the mode that it had before the save. If that mode has the setgid
// bit, what's inside gets what it would have inherited.
pub fn restore(folder: Path, before: Sharing) {
  restore_tree(folder, before) catch cause { fail NotRestored { sharing: before, cause } }
}

fn restore_tree(path: Path, before: Sharing) {
  top = io.Folder.open_to_edit(path)

  // Whoever may write beside the folder could have swapped it for a link to some other tree.
  named = file_details.metadata(path, follow: false) else fail top.error("", :missing)
  if not named.is_same_file(file_details.metadata_of(top)) { fail top.error("", :changed) }

  // The contents come first, while the group can't yet put anything among them.
  if before.mode & setgid != 0 {
    for entry in top.walk(enter: _ => true) {
      found = metadata_in(top, entry.name)
      inherited = if found.kind is :folder { setgid } else { 0 }
      share(top, entry.name, Sharing { group: before.group, mode: found.mode | inherited })
    }

    top.sync_tree()
  }

  share(top, "", before)
  top.sync()
}

fn share(top: io.Folder, name: Str, wanted: Sharing) {
  Sharing { group, mode } = wanted

  // What's right is left alone, since a chmod by a user outside the group clears the setgid bit.
  found = metadata_in(top, name)
  if found.group != group { file_details.set_metadata(top, name, group: group) }
  if found.mode != mode { file_details.set_metadata(top, name, mode: mode) }

  // That's one way for a change to be ignored with no error, and some disks ignore them all.
  kept = metadata_in(top, name)
  if kept.group != group or kept.mode != mode { fail top.error(name, :denied) }
}

fn metadata_in(top: io.Folder, name: Str) -> Metadata {
  file_details.metadata_in(top, name) else fail top.error(name, :missing)
}
