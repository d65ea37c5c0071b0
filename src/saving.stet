// Saves a contest in a new or empty folder, and says why if it can't.
import cli
import error
import file_details
import file_trees
import io
import system
import unix { Process }
import ./cabrillo
import ./calendar { Saturday }
import ./chart
import ./contest { Contest }
import ./key
import ./sharing { NotInGroup, NotRestored }

// Why a save failed.
pub type SaveError =
  | current_folder
  | occupied  // By a file, or a folder with something in it.
  | link
  | another_users_folder
  | obstacle(path: Text)
  | not_in_group(NotInGroup)
  | not_restored(NotRestored)
  | other(message: Text)

pub fn SaveError.reason(self) -> Text {
  match self {
    :current_folder => "name a folder other than the current one"
    :occupied => "it has to be a new or empty folder"
    :link => "the name is a link, so name the folder itself"
    :another_users_folder => "it belongs to another user, so name a new folder or one of your own"
    :obstacle(path) => "\"{path}\" is in the way, so move or remove that and try again"
    :not_in_group(foreign) => "its group can't be kept, since you aren't in group {foreign.group}"
    :not_restored(lost) => "the contest is there, but {lost.sharing} couldn't be kept: {lost.cause}"
    :other(message) => message
  }
}

// The folder appears whole or not at all, and never beside the files of another contest.
pub fn save(folder: cli.File, made: Contest, start: Saturday) fails SaveError {
  replace_folder(folder.path(), made, start) catch e {
    fail match e {
      SaveError(known) => known
      NotInGroup(foreign) => SaveError.not_in_group(foreign)
      NotRestored(lost) => SaveError.not_restored(lost)
      error.Error(failure) => diagnose(folder, failure)
      io.Error(failure) => SaveError.other("{failure}")
    }
  }
}

fn replace_folder(folder: Path, made: Contest, start: Saturday) {
  // Replacing it would leave the user's shell in a folder that has been deleted.
  if is_current(folder) { fail SaveError.current_folder }

  before = sharing.of_folder(folder) catch e { fail e.error() }
  options = system.TreeOptions {
    max_total_bytes: Size.largest(),
    max_entries: Size.largest(),
    mode: 0o666,
    allow_empty_target: before is not none,  // One that turns up later would lose its sharing.
  }

  file_trees.save_tree_with(folder, options, (edit tree) => {
    // This comes after the save's own checks, so that a folder that's in use is refused as such.
    if before is some(kept) { sharing.check_group(folder, kept.group) }

    for id, station in made.book.stations {
      if not station.sends_log() { continue }
      text = cabrillo.log_text(station, made.book.logs[id], made.category, start)
      tree.add_file("logs/{station.call}.log", fill: add => add(text))
    }

    tree.add_file("key.csv", fill: add => add(key.csv_text(made.book, made.findings, start)))
    tree.add_file("rates.svg", fill: add => add(chart.svg_text(made.book, made.openings, start)))
  })

  if before is some(kept) { sharing.restore(folder, kept) }
}

fn is_current(folder: Path) -> Bool {
  // A run needs no access to the current folder, and the save reports a bad path itself.
  io.is_same_file(folder, ".") catch io.Error { reason: :denied | :invalid, .. } { false }
}

// Finds what's behind a failure of file_trees, whose own words may name the wrong thing to remove.
fn diagnose(folder: cli.File, failure: error.Error) -> SaveError {
  if failure.code == "exists" {
    return why_not_replaced(folder.path()) catch e { SaveError.other("{e}") }
  }

  if obstacle(folder, failure) is some(path) { :obstacle(path) } else { :other("{failure}") }
}

// The save has just one code for everything that it won't replace. This is public only so that
// main's claim on its file calls can name it, and not let off the whole save.
pub fn why_not_replaced(folder: Path) -> SaveError {
  found = file_details.metadata(folder, follow: false) else return :occupied
  if found.kind is :link { return :link }
  if found.kind is :folder and found.user != Process.user() and not shows_contents(folder) {
    return :another_users_folder
  }

  :occupied
}

fn shows_contents(folder: Path) -> Bool {
  names = io.list_names(folder) catch io.Error { reason: :denied, .. } { return false }
  not names.is_empty()
}

// Returns the path of whatever has taken the name that a save needs for its unfinished files. The
// failure has only the name, which is beside the folder.
fn obstacle(folder: cli.File, failure: error.Error) -> Text? {
  name = failure.subject
  if failure.code != "denied" or name.has('/') or not file_trees.is_unfinished(name) { return none }
  parent: Str = folder.setting().parent_folder()
  if parent == "." { name } else { "{parent.trim_suffix("/")}/{name}" }
}
