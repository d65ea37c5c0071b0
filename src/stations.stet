// The stations that enter the contest.
import random

// How much a station operates, from a casual entry to a big gun.
pub type Activity = Int where 1 <= it <= 10

// Seconds by which a station's clock is fast. Keeping it under a minute is what keeps the two logs
// of a contact within one minute of each other.
pub type ClockError = Int where 0 <= it < 60

// A unique makes one contact, and sends no log either.
pub type Role = sends_log | no_log | unique

pub data Station {
  call: Text,
  activity: Activity,
  clock_error: ClockError,
  role: Role = :sends_log,
}

pub fn Station.sends_log(self) -> Bool { @role is :sends_log }

pub fn pair_count(station_count: Size) -> i128 { i128(station_count) * (station_count - 1) / 2 }

// A call is a prefix, one of the digits that the prefix is issued with, and some letters.
data Prefix { letters: Str, digits: Str, share: F64 = 1.0 }

const prefixes = [
  Prefix { letters: "DL", digits: "0123456789", share: 5.0 },
  Prefix { letters: "DK", digits: "0123456789", share: 2.0 },
  Prefix { letters: "G", digits: "034", share: 2.0 },
  Prefix { letters: "M", digits: "0157" },
  Prefix { letters: "GM", digits: "034" },
  Prefix { letters: "EI", digits: "23456789" },
  Prefix { letters: "F", digits: "14568", share: 2.0 },
  Prefix { letters: "EA", digits: "123457", share: 3.0 },
  Prefix { letters: "CT", digits: "127" },
  Prefix { letters: "I", digits: "012345678" },
  Prefix { letters: "IK", digits: "012345678", share: 2.0 },
  Prefix { letters: "ON", digits: "4567" },
  Prefix { letters: "PA", digits: "012357", share: 2.0 },
  Prefix { letters: "HB", digits: "9" },
  Prefix { letters: "OE", digits: "123456789" },
  Prefix { letters: "OK", digits: "12", share: 2.0 },
  Prefix { letters: "OM", digits: "2345678" },
  Prefix { letters: "SP", digits: "123456789", share: 3.0 },
  Prefix { letters: "HA", digits: "0135678" },
  Prefix { letters: "9A", digits: "12345" },
  Prefix { letters: "YU", digits: "157" },
  Prefix { letters: "YO", digits: "23456789" },
  Prefix { letters: "LZ", digits: "1235" },
  Prefix { letters: "SV", digits: "1238" },
  Prefix { letters: "OZ", digits: "1245678" },
  Prefix { letters: "LA", digits: "123456789" },
  Prefix { letters: "SM", digits: "0234567" },
  Prefix { letters: "OH", digits: "12345678", share: 2.0 },
  Prefix { letters: "ES", digits: "1234567" },
  Prefix { letters: "LY", digits: "2345" },
  Prefix { letters: "UR", digits: "3457", share: 2.0 },
  Prefix { letters: "UA", digits: "1346", share: 2.0 },
]

const alphabet = "ABCDEFGHIJKLMNOPQRSTUVWXYZ"

pub spec fn have_different_calls(stations: [Station]) -> Bool {
  every i in 0..stations.size {
    every j in 0..i { stations[i].call != stations[j].call }
  }
}

// Returns the stations in order of their calls.
pub fn enter(count: Size, seed: u64) -> List<Station> {
  claim result.size == count and have_different_calls(result)
  claim every station in result { station.role is :sends_log }

  var rng = random.new(seed), calls = Set<Text>(), stations = List<Station>()
  for _ in 0..count {
    invariant every station in stations { calls.has(station.call) }

    station = draw_station(calls, :sends_log, edit rng)
    calls.add(station.call)
    stations.push(station)
  }

  stations.sort_by(station => station.call[..])
  stations
}

// Draws the stations that send no log. A station's chance is roughly inverse to its activity.
pub fn withhold_logs(take stations: List<Station>, count: Size, seed: u64) -> List<Station> {
  require count <= stations.size
  proved require every station in stations { station.role is :sends_log }
  claim result.size == stations.size
  claim every id, station in result { Station { ..station, role: :sends_log } == stations[id] }
  claim every station in result { station.role is not :unique }
  claim result.count(station => station.role is :no_log) == count

  var rng = random.new(seed), keenness = List<F64>()
  for station in stations { keenness.push(rng.float() * F64(station.activity)) }
  least_keen_first = List.filled_by(stations.size, id => id).sorted_by(id => keenness[id])

  var drawn = stations
  for done, id in least_keen_first[..count] {
    invariant every i in done..count { drawn[least_keen_first[i]].role is :sends_log }

    drawn[id].role = :no_log
  }

  drawn
}

// The uniques come after the entrants, in no order, so that a call says nothing about its time.
pub fn add_uniques(entrants: [Station], count: Size, seed: u64) -> List<Station> {
  claim result.size == entrants.size + count
  claim every id, station in result {
    if id < entrants.size { station == entrants[id] } else { station.role is :unique }
  }

  claim result.count(station => station.role is :no_log)
    == entrants.count(station => station.role is :no_log)
  claim if have_different_calls(entrants) { have_different_calls(result) }

  var rng = random.new(seed), stations = copy entrants
  var calls = Set.of(entrants.map(station => station.call))
  for _ in 0..count {
    invariant every station in stations { calls.has(station.call) }

    station = draw_station(calls, :unique, edit rng)
    calls.add(station.call)
    stations.push(station)
  }

  stations
}

fn draw_station(taken: Set<Text>, role: Role, edit rng: random.Rng) -> Station {
  call = unused_call(taken, edit rng)
  Station { call, activity: draw_activity(edit rng), clock_error: rng.below(60), role }
}

fn unused_call(taken: Set<Text>, edit rng: random.Rng) -> Text {
  claim not taken.has(result)

  // Calls get longer if the short ones keep clashing, so there's one for any number of stations.
  var clashes = 0
  loop {
    usual_letters = if rng.chance(0.35) { 2 } else { 3 }
    call = draw_call(usual_letters + clashes / 8, edit rng)
    if not taken.has(call) { return call }
    clashes += 1
  }
}

fn draw_call(letter_count: Int, edit rng: random.Rng) -> Text {
  at = rng.weighted(prefixes.map(prefix => prefix.share)) else panic("the shares are positive")
  prefix = prefixes[at]
  var call = "{prefix.letters}{draw_char(prefix.digits, edit rng)}"
  for _ in 0..letter_count { call.push_char(draw_char(alphabet, edit rng)) }
  call
}

fn draw_char(choices: Str, edit rng: random.Rng) -> Char { Char(choices[rng.below(choices.size)]) }

// The lower of two draws, since most entries are casual.
fn draw_activity(edit rng: random.Rng) -> Activity { min(rng.between(1, 10), rng.between(1, 10)) }
