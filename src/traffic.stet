// Decides when contacts happen, and on which bands.
import random
import ./bands { Band, Mode, contest_minutes }
import ./openings { Openings }
import ./stations { pair_count }

// The contest's last minute is left quiet, so that a fast clock never logs a contact after the end.
const active_minutes = contest_minutes - 1

// The true time, in seconds since 0000 UTC on Saturday.
pub type Second = Int where 0 <= it < active_minutes * 60

pub data Slot { second: Second, band: Band }

// The band drew more contacts than its stations can make without a duplicate.
pub data BandFull { band: Band }

// Two stations can work each other once in each mode on a band.
pub fn room_on_a_band(station_count: Size) -> i128 { pair_count(station_count) * Mode.all.size }

// Returns the slots in order of time. Each falls on a band and minute with a chance that's
// proportional to the opening there, and `room` is how many one band can hold.
pub fn draw(openings: Openings, count: Size, room: i128, seed: u64) -> List<Slot> {
  // There's a cell for each minute of each band.
  var running_totals = List<Int>(), total = 0
  for band in Band.all {
    for minute in 0..active_minutes {
      total += openings.strength(band, minute)
      running_totals.push(total)
    }
  }

  var rng = random.new(seed), slots = List<Slot>(), used = List.filled(Band.all.size, 0)
  for _ in 0..count {
    ticket = rng.below(total)
    cell = running_totals.partition_point(running_total => running_total <= ticket)
    band = Band.all[cell / active_minutes]
    if used[Int(band)] >= room { fail BandFull { band } }
    used[Int(band)] += 1
    slots.push(Slot { second: cell % active_minutes * 60 + rng.below(60), band })
  }

  slots.sort_by_int(slot => slot.second)
  slots
}
