// The command. It reads the options, has the contest generated and saved, and reports how it went.
import cli
import file_trees
import io
import system
import time
import ./bands { ModeCategory }
import ./calendar { Saturday }
import ./contest { Request, StationCount }
import ./faults { Counts, TooManyFaults }
import ./saving
import ./sharing
import ./traffic { BandFull }

// Generates the logs of an amateur radio contest, in a new or empty FOLDER.
data Options {
  folder: cli.File,
  seed: u64 = 1,                 // the same seed and options give the same files
  mode: ModeCategory = :mixed,   // cw, ssb or mixed
  stations: StationCount = 100,  // how many stations take part
  no_log: Size = 0,              // how many of them send no log
  uniques: Size = 0,             // how many more stations make one contact each, and send no log
  // how many contacts there are without uniques, or by default up to 150 a station
  contacts: Size?,
  dupes: Size = 0,  // how many duplicate contacts to add
  misheard: Size = 0,  // how many calls to log wrongly
  wrong_serials: Size = 0,  // how many received serials to log wrongly
  not_in_log: Size = 0,  // how many contacts one of the two stations fails to log
  date: Saturday = time.Date { year: 2027, month: 1, day: 9 },  // the Saturday that it starts on
} where no_log < stations, "--no-log has to be less than --stations, so that one sends a log"

Options is cli.Cli { folder as "FOLDER", mode as "--mode MODE" }

fn Options.request(self) -> Request {
  Request {
    seed: @seed,
    stations: @stations,
    contacts: @contacts else contest.usual_contact_count(@stations, @mode),
    faults: Counts {
      duplicates: @dupes,
      misheard_calls: @misheard,
      wrong_serials: @wrong_serials,
      not_in_log: @not_in_log,
    },
    no_log: @no_log,
    uniques: @uniques,
    category: @mode,
  }
}

fn summary(request: Request) -> Text {
  var parts: List<Text> = [
    (Int(request.stations) - request.no_log).with_noun("log", "logs"),
    request.contacts.with_noun("contact", "contacts"),
    request.faults.duplicates.with_noun("dupe", "dupes"),
    request.faults.misheard_calls.with_noun("misheard call", "misheard calls"),
    request.faults.wrong_serials.with_noun("wrong serial", "wrong serials"),
  ]

  not_in_log = request.faults.not_in_log
  if not_in_log > 0 { parts.push("{not_in_log.with_commas()} not in log") }
  if request.no_log > 0 {
    parts.push(request.no_log.with_noun("station with no log", "stations with no log"))
  }

  if request.uniques > 0 { parts.push(request.uniques.with_noun("unique", "uniques")) }
  parts.join(", ")
}

fn advice_on_faults(request: Request, excess: TooManyFaults) -> Text {
  asked = request.faults
  place = if excess.room < request.contacts { " in a log that's sent" } else { "" }
  in_all = "each fault needs a contact of its own{place}, so ask for at most {excess.room} in all, "
    + "not {asked.total()}"
  left_over = asked.not_in_log - excess.room_for_not_in_log
  if left_over <= 0 { return in_all }

  advice = "--not-in-log needs contacts between two stations that send logs, so ask for at most "
    + "{excess.room_for_not_in_log}, not {asked.not_in_log}"
  if asked.total() - left_over > excess.room { "{advice}; and {in_all}" } else { advice }
}

fn report_error(exit_code: u8, message: Str) -> u8 {
  io.report(exit_code, "contestgen: {system.unquoted_line(message)}")
}

fn main() -> u8 {
  // The limits let it read the current folder, but all that it asks is which folder that is.
  claim never uses files except [
    io.is_same_file,
    saving.why_not_replaced,
    sharing.of_folder,
    sharing.check_group,
    sharing.restore,
    file_trees.save_tree_with,
    file_trees.TreeWriter.add_file,
  ]

  options = cli.read<Options>("contestgen") catch e { return cli.report(e) }
  request = options.request()
  made = contest.generate(request) catch e {
    return report_error(2, match e {
      BandFull(full) => "{full.band.label} can't hold its share of {request.contacts} contacts "
        + "without duplicates, so raise --stations or lower --contacts"
      TooManyFaults(excess) => advice_on_faults(request, excess)
    })
  }

  saving.save(options.folder, made, options.date) catch e {
    return report_error(1, "can't save \"{options.folder.text()}\": {e.reason()}")
  }

  Console.print(summary(request))
  0
}
