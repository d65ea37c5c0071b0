// Saves a contest in a new or empty folder, and says why if it can't.
import cli
import error
import file_details
import file_trees
import io
import system
import unix { Process }
import ./cabrillo
import ./calendar { Saturday }
import ./chart
import ./contest { Contest }
import ./key
import ./sharing

// Saving replaces the folder, which would leave the user's shell in one that has been deleted.
pub data IsCurrentFolder {}

fn is_current(folder: Path) -> Bool {
  // A run needs no access to the current folder, and the save reports a bad path itself.
  io.is_same_file(folder, ".") catch io.Error { reason: :denied | :invalid, .. } { false }
}

// The folder appears whole or not at all, and never beside the files of another contest.
pub fn save(folder: Path, made: Contest, start: Saturday) {
  if is_current(folder) { fail IsCurrentFolder {} }

  before = sharing.of_folder(folder) catch e { fail e.error() }
  options = system.TreeOptions {
    max_total_bytes: Size.largest(),
    max_entries: Size.largest(),
    mode: 0o666,
    allow_empty_target: before is not none,  // One that turns up later would lose its sharing.
  }

  file_trees.save_tree_with(folder, options, (edit tree) => {
    // This comes after the save's own checks, so that a folder that's in use is refused as such.
    if before is some(kept) { sharing.check_group(folder, kept.group) }

    for id, station in made.book.stations {
      if not station.sends_log() { continue }
      text = cabrillo.log_text(station, made.book.logs[id], made.category, start)
      tree.add_file("logs/{station.call}.log", fill: add => add(text))
    }

    tree.add_file("key.csv", fill: add => add(key.csv_text(made.book, made.findings, start)))
    tree.add_file("rates.svg", fill: add => add(chart.svg_text(made.book, made.openings, start)))
  })

  if before is some(kept) { sharing.restore(folder, kept) }
}

pub fn advice_on_saving(folder: cli.File, failure: error.Error) -> Text {
  if failure.code == "exists" {
    return why_not_replaced(folder.path()) catch e { "{e}" }
  }

  if obstacle(folder, failure) is some(path) {
    return "\"{path}\" is in the way, so move or remove that and try again"
  }

  "{failure}"
}

// The save has just one code for everything that it won't replace.
pub fn why_not_replaced(folder: Path) -> Text {
  if file_details.metadata(folder, follow: false) is some(found) {
    if found.kind is :link { return "the name is a link, so name the folder itself" }
    if found.kind is :folder and found.user != Process.user() and not shows_contents(folder) {
      return "it belongs to another user, so name a new folder or one of your own"
    }
  }

  "it has to be a new or empty folder"
}

fn shows_contents(folder: Path) -> Bool {
  names = io.list_names(folder) catch io.Error { reason: :denied, .. } { return false }
  not names.is_empty()
}

// Returns the path of whatever has taken the name that a save needs for its unfinished files. The
// failure has only the name, which is beside the folder.
fn obstacle(folder: cli.File, failure: error.Error) -> Text? {
  name = failure.subject
  if failure.code != "denied" or name.has('/') or not file_trees.is_unfinished(name) { return none }
  parent: Str = folder.setting().parent_folder()
  if parent == "." { name } else { "{parent.trim_suffix("/")}/{name}" }
}
