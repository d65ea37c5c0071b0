// Tracks who is on the air and where, so that a log shows spells on one band and breaks for rest.
import random
import ./bands { Band, Channel, Dial, Minute, Mode, ModeCategory }
import ./openings { Openings }
import ./stations { Station }

// Each time the operators look around, one in ten moves, so a spell lasts 50 minutes on average.
pub const minutes_between_looks = 5
const chance_of_moving = 0.1

data Tuning { channel: Channel, dial: Dial }

// A station is its position in the list of stations.
pub type Operators {
  category: ModeCategory,
  tunings: List<Tuning?>,  // A station that's off the air has none.

  // A station is in its channel's crowd once for each point of its activity. One that has been
  // called away is still there until the next look.
  crowds: Map<Channel, List<Size>>,
}

pub fn Operators.new(station_count: Size, category: ModeCategory) -> Operators {
  Operators { category, tunings: List.filled(station_count, none), crowds: Map() }
}

pub fn draw_mode(category: ModeCategory, edit rng: random.Rng) -> Mode {
  match category {
    :cw => :cw
    :ssb => :phone
    :mixed => if rng.chance(0.55) { :cw } else { :phone }
  }
}

// Some operators take a break or pick a new channel, favoring the bands that are most open.
pub fn Operators.look_around(
  edit self,
  stations: [Station],
  openings: Openings,
  minute: Minute,
  edit rng: random.Rng,
) {
  appeal = Band.all.map(band => F64(openings.strength(band, minute)))
  @crowds.clear()
  for id, station in stations {
    if minute == 0 or rng.chance(chance_of_moving) {
      @tunings[id] = draw_tuning(station, appeal, @category, edit rng)
    }

    if @tunings[id] is some(tuning) {
      @crowds.get_or_insert(tuning.channel, []).grow_by(station.activity, id)
    }
  }
}

fn draw_tuning(
  station: Station,
  appeal: [F64],
  category: ModeCategory,
  edit rng: random.Rng,
) -> Tuning? {
  is_awake = rng.chance(0.3 + 0.06 * F64(station.activity))
  if not is_awake { return none }
  band = Band.all[try rng.weighted(appeal)]
  channel = Channel { band, mode: draw_mode(category, edit rng) }
  Tuning { channel, dial: rng.between(0, 1000) }
}

// Picks a station from the channel's crowd. Returns none if it's empty, or that station has left.
pub fn Operators.pick_on(self, channel: Channel, edit rng: random.Rng) -> Size? {
  id = try rng.choice(try @crowds.get(channel))
  if @tunings[id]?.channel == channel { id } else { none }
}

// Brings the station to the channel unless it's there already, and returns its frequency.
pub fn Operators.tune(edit self, id: Size, channel: Channel, edit rng: random.Rng) -> Int {
  claim channel.band.has(result)

  if @tunings[id] is some(tuning) and tuning.channel == channel {
    return channel.kilohertz(tuning.dial)
  }

  dial = rng.between(0, 1000)
  @tunings[id] = Tuning { channel, dial }
  @crowds.get_or_insert(channel, []).push(id)
  channel.kilohertz(dial)
}
