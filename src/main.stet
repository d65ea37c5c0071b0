// The command, which reads the options and saves the contest in a new folder.
import cli
import error
import file_details
import file_trees
import io
import system
import time
import unix { Process }
import ./bands { ModeCategory }
import ./cabrillo
import ./calendar { Saturday }
import ./chart
import ./contest { Contest, Request, StationCount }
import ./faults { Counts, TooManyFaults }
import ./key
import ./sharing { NotInGroup, NotRestored }
import ./traffic { BandFull }

// Generates the logs of an amateur radio contest, in a new or empty FOLDER.
data Options {
  folder: cli.File,
  seed: u64 = 1,                 // the same seed and options give the same files
  mode: ModeCategory = :mixed,   // cw, ssb or mixed
  stations: StationCount = 100,  // how many stations take part
  no_log: Size = 0,              // how many of them send no log
  uniques: Size = 0,             // how many more stations make one contact each, and send no log
  // how many contacts there are without uniques, or by default up to 150 a station
  contacts: Size?,
  dupes: Size = 0,  // how many duplicate contacts to add
  misheard: Size = 0,  // how many calls to log wrongly
  wrong_serials: Size = 0,  // how many received serials to log wrongly
  not_in_log: Size = 0,  // how many contacts one of the two stations fails to log
  date: Saturday = time.Date { year: 2027, month: 1, day: 9 },  // the Saturday that it starts on
} where no_log < stations, "--no-log has to be less than --stations, so that one sends a log"

Options is cli.Cli { folder as "FOLDER", mode as "--mode MODE" }

fn Options.request(self) -> Request {
  Request {
    seed: @seed,
    stations: @stations,
    contacts: @contacts else contest.usual_contact_count(@stations, @mode),
    faults: Counts {
      duplicates: @dupes,
      misheard_calls: @misheard,
      wrong_serials: @wrong_serials,
      not_in_log: @not_in_log,
    },
    no_log: @no_log,
    uniques: @uniques,
    category: @mode,
  }
}

// Saving replaces the folder, which would leave the user's shell in one that has been deleted.
data IsCurrentFolder {}

fn is_current(folder: Path) -> Bool {
  // A run needs no access to the current folder, and the save reports a bad path itself.
  io.is_same_file(folder, ".") catch io.Error { reason: :denied | :invalid, .. } { false }
}

// The folder appears whole or not at all, and never beside the files of another contest.
fn save(folder: Path, made: Contest, start: Saturday) {
  if is_current(folder) { fail IsCurrentFolder {} }

  before = sharing.of_folder(folder) catch e { fail e.error() }
  options = system.TreeOptions {
    max_total_bytes: Size.largest(),
    max_entries: Size.largest(),
    mode: 0o666,
    allow_empty_target: before is not none,  // One that turns up later would lose its sharing.
  }

  file_trees.save_tree_with(folder, options, (edit tree) => {
    // This comes after the save's own checks, so that a folder that's in use is refused as such.
    if before is some(kept) { sharing.check_group(folder, kept.group) }

    for id, station in made.book.stations {
      if not station.sends_log() { continue }
      text = cabrillo.log_text(station, made.book.logs[id], made.category, start)
      tree.add_file("logs/{station.call}.log", fill: add => add(text))
    }

    tree.add_file("key.csv", fill: add => add(key.csv_text(made.book, made.findings, start)))
    tree.add_file("rates.svg", fill: add => add(chart.svg_text(made.book, made.openings, start)))
  })

  if before is some(kept) { sharing.restore(folder, kept) }
}

fn summary(request: Request) -> Text {
  var parts: List<Text> = [
    (Int(request.stations) - request.no_log).with_noun("log", "logs"),
    request.contacts.with_noun("contact", "contacts"),
    request.faults.duplicates.with_noun("dupe", "dupes"),
    request.faults.misheard_calls.with_noun("misheard call", "misheard calls"),
    request.faults.wrong_serials.with_noun("wrong serial", "wrong serials"),
  ]

  not_in_log = request.faults.not_in_log
  if not_in_log > 0 { parts.push("{not_in_log.with_commas()} not in log") }
  if request.no_log > 0 {
    parts.push(request.no_log.with_noun("station with no log", "stations with no log"))
  }

  if request.uniques > 0 { parts.push(request.uniques.with_noun("unique", "uniques")) }
  parts.join(", ")
}

fn advice_on_faults(request: Request, excess: TooManyFaults) -> Text {
  asked = request.faults
  place = if excess.room < request.contacts { " in a log that's sent" } else { "" }
  in_all = "each fault needs a contact of its own{place}, so ask for at most {excess.room} in all, "
    + "not {asked.total()}"
  left_over = asked.not_in_log - excess.room_for_not_in_log
  if left_over <= 0 { return in_all }

  advice = "--not-in-log needs contacts between two stations that send logs, so ask for at most "
    + "{excess.room_for_not_in_log}, not {asked.not_in_log}"
  if asked.total() - left_over > excess.room { "{advice}; and {in_all}" } else { advice }
}

fn advice_on_saving(folder: cli.File, failure: error.Error) -> Text {
  if failure.code == "exists" {
    return why_not_replaced(folder.path()) catch e { "{e}" }
  }

  if obstacle(folder, failure) is some(path) {
    return "\"{path}\" is in the way, so move or remove that and try again"
  }

  "{failure}"
}

// The save has just one code for everything that it won't replace.
fn why_not_replaced(folder: Path) -> Text {
  if file_details.metadata(folder, follow: false) is some(found) {
    if found.kind is :link { return "the name is a link, so name the folder itself" }
    if found.kind is :folder and found.user != Process.user() and not shows_contents(folder) {
      return "it belongs to another user, so name a new folder or one of your own"
    }
  }

  "it has to be a new or empty folder"
}

fn shows_contents(folder: Path) -> Bool {
  names = io.list_names(folder) catch io.Error { reason: :denied, .. } { return false }
  not names.is_empty()
}

// Returns the path of whatever has taken the name that a save needs for its unfinished files. The
// failure has only the name, which is beside the folder.
fn obstacle(folder: cli.File, failure: error.Error) -> Text? {
  name = failure.subject
  if failure.code != "denied" or name.has('/') or not file_trees.is_unfinished(name) { return none }
  parent: Str = folder.setting().parent_folder()
  if parent == "." { name } else { "{parent.trim_suffix("/")}/{name}" }
}

fn report_error(exit_code: u8, message: Str) -> u8 {
  io.report(exit_code, "contestgen: {system.unquoted_line(message)}")
}

fn main() -> u8 {
  // The limits let it read the current folder, but all that it asks is which folder that is.
  claim never uses files except [
    io.is_same_file,
    why_not_replaced,
    sharing.of_folder,
    sharing.check_group,
    sharing.restore,
    file_trees.save_tree_with,
    file_trees.TreeWriter.add_file,
  ]

  options = cli.read<Options>("contestgen") catch e { return cli.report(e) }
  request = options.request()
  made = contest.generate(request) catch e {
    return report_error(2, match e {
      BandFull(full) => "{full.band.label} can't hold its share of {request.contacts} contacts "
        + "without duplicates, so raise --stations or lower --contacts"
      TooManyFaults(excess) => advice_on_faults(request, excess)
    })
  }

  save(options.folder.path(), made, options.date) catch e {
    why: Text = match e {
      IsCurrentFolder(_) => "name a folder other than the current one"
      NotInGroup(foreign) => "its group can't be kept, since you aren't in group {foreign.group}"
      NotRestored(lost) => "the contest is there, but {lost.sharing} couldn't be kept: {lost.cause}"
      error.Error(failure) => advice_on_saving(options.folder, failure)
      io.Error(failure) => "{failure}"
    }

    return report_error(1, "can't save \"{options.folder.text()}\": {why}")
  }

  Console.print(summary(request))
  0
}
