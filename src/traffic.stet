// Decides when contacts happen, and on which bands.
import random
import ./bands { Band, Mode, ModeCategory, contest_minutes }
import ./openings { Openings }
import ./stations { pair_count }

// The contest's last minute is left quiet, so that a fast clock never logs a contact after the end.
const active_minutes = contest_minutes - 1

// The true time, in seconds since 0000 UTC on Saturday.
pub type Second = Int where 0 <= it < active_minutes * 60

pub data Slot { second: Second, band: Band }

// The band drew more contacts than its stations can make without a duplicate.
pub data BandFull { band: Band }

// Two stations can work each other once in each of the contest's modes on a band.
pub fn room_on_a_band(station_count: Size, category: ModeCategory) -> i128 {
  pair_count(station_count) * Mode.all.count(mode => category.allows(mode))
}

// Returns the slots in order of time. Each falls on a band and minute with a chance that's
// proportional to the opening there, and `room` is how many one band can hold.
pub fn draw(openings: Openings, count: Size, room: i128, seed: u64) -> List<Slot> {
  claim if count <= room { succeeds }
  claim if succeeds { result.size == count }
  claim if succeeds {
    every i in 0..result.size {
      every j in 0..i { result[j].second <= result[i].second }
    }
  }

  // No slot is on a band that's closed at the time.
  claim if succeeds {
    every slot in result { openings.is_open(slot.band, slot.second / 60) }
  }

  // There's a cell for each minute of each band.
  var running_totals = List<Int>(), total = 0
  for number, band in Band.all {
    invariant running_totals.size == number * active_minutes
    invariant are_running_totals(running_totals, openings)
      and total == (running_totals.last() else 0)

    for minute in 0..active_minutes {
      invariant are_running_totals(running_totals, openings)
        and total == (running_totals.last() else 0)

      total += openings.strength(band, minute)
      running_totals.push(total)
    }
  }

  var rng = random.new(seed), slots = List<Slot>(), used = List.filled(Band.all.size, 0)
  for drawn in 0..count {
    invariant every in_band in used { in_band <= drawn }
    invariant every slot in slots { openings.is_open(slot.band, slot.second / 60) }

    ticket = rng.below(total)
    cell = running_totals.partition_point(running_total => running_total <= ticket)
    band = Band.all[cell / active_minutes]
    if used[Int(band)] >= room { fail BandFull { band } }
    used[Int(band)] += 1
    slots.push(Slot { second: cell % active_minutes * 60 + rng.below(60), band })
  }

  slots.sort_by_int(slot => slot.second)
  slots
}

// Each cell adds something only if its band is open in its minute.
spec fn are_running_totals(totals: [Int], openings: Openings) -> Bool {
  totals.size <= Band.all.size * active_minutes and every cell, total in totals {
    total == (totals.get(cell - 1) else 0)
      or openings.is_open(Band.all[cell / active_minutes], cell % active_minutes)
  }
}
