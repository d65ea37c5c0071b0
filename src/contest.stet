// Generates a whole contest from a seed.
import random
import ./contacts
import ./faults { Counts, Fault }
import ./key { Finding }
import ./logbook { Logbook }
import ./openings { Openings }
import ./stations
import ./traffic

pub type StationCount = u32 where it >= 2

pub data Request { seed: u64, stations: StationCount, contacts: Size, faults: Counts }

pub data Contest {
  openings: Openings,
  book: Logbook,
  findings: List<List<Finding>>,  // The faults in each log.
}

const usual_log_size = 300

// A small contest gets as many contacts as one band can hold, which fits whatever the seed.
pub fn usual_contact_count(station_count: StationCount) -> Size {
  Size(min(i128(station_count) * usual_log_size / 2, traffic.room_on_a_band(station_count)))
}

pub fn generate(request: Request) -> Contest {
  // Each stage has its own seed, so that changing one option disturbs no earlier stage.
  var seeds = random.new(request.seed)
  openings = Openings.new(seeds.next())
  entrants = stations.enter(request.stations, seeds.next())
  room = traffic.room_on_a_band(request.stations)
  slots = traffic.draw(openings, request.contacts, room, seeds.next())
  true_contacts = contacts.arrange(entrants, openings, slots, seeds.next())
  book = faults.log_with_faults(entrants, true_contacts, request.faults, seeds.next())

  findings = List.filled_by(book.logs.size, id => key.findings_in(book, id))
  if not is_as_requested(findings, request.faults) { panic("the logs have an unintended fault") }
  Contest { openings, book, findings }
}

fn is_as_requested(findings: [List<Finding>], counts: Counts) -> Bool {
  Fault.all.all(fault => {
    found = findings.sum(in_log => in_log.count(finding => finding.fault == fault))
    found == match fault {
      :duplicate => 2 * counts.duplicates  // A duplicate is in both logs.
      :misheard_call => counts.misheard_calls
      :wrong_serial => counts.wrong_serials
    }
  })
}
