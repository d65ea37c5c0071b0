// Decides who works whom. These are the contest's true contacts, before any fault is injected.
import random
import ./bands { Channel, Mode, ModeCategory }
import ./openings { Openings }
import ./operators { Operators, draw_mode, minutes_between_looks }
import ./stations { Station, pair_count }
import ./traffic { Second, Slot }

// The runner holds the frequency, and the caller answers. Each is a position in the stations.
pub data Contact { second: Second, channel: Channel, kilohertz: Int, runner: Size, caller: Size }
  where runner != caller

// What two contacts share if one is a duplicate of the other.
data Meeting { channel: Channel, lower: Size, higher: Size }

fn meeting_of(channel: Channel, a: Size, b: Size) -> Meeting {
  Meeting { channel, lower: min(a, b), higher: max(a, b) }
}

pub spec fn is_repeat(a: Contact, b: Contact) -> Bool {
  a.channel == b.channel
    and ((a.runner == b.runner and a.caller == b.caller)
      or (a.runner == b.caller and a.caller == b.runner))
}

pub spec fn has_no_dupe(contacts: [Contact]) -> Bool {
  every i in 0..contacts.size {
    every j in 0..i { not is_repeat(contacts[i], contacts[j]) }
  }
}

pub spec fn are_contacts_in_time_order(contacts: [Contact]) -> Bool {
  every i in 0..contacts.size {
    every j in 0..i { contacts[j].second <= contacts[i].second }
  }
}

pub spec fn are_on_allowed_modes(contacts: [Contact], category: ModeCategory) -> Bool {
  every contact in contacts { category.allows(contact.channel.mode) }
}

// Makes a contact for each slot. The slots have to be in order of time, and to fit their bands.
pub fn arrange(
  stations: [Station],
  openings: Openings,
  slots: [Slot],
  category: ModeCategory,
  seed: u64,
) -> List<Contact> {
  // No two stations meet twice on the same band and mode.
  claim has_no_dupe(result)

  // Each contact keeps the time and band that were drawn for it.
  claim result.size == slots.size
  claim every i, slot in slots {
    result[i].second == slot.second and result[i].channel.band == slot.band
  }

  claim are_on_allowed_modes(result, category)
  claim every contact in result { contact.channel.band.has(contact.kilohertz) }
  claim every contact in result { max(contact.runner, contact.caller) < stations.size }

  var contacts = List<Contact>(), met = Set<Meeting>(), used = Map<Channel, Int>()
  var rng = random.new(seed), operators = Operators.new(stations.size, category), next_look = 0
  for slot in slots {
    invariant every made in contacts { met.has(meeting_of(made.channel, made.runner, made.caller)) }

    while next_look * 60 <= slot.second {
      operators.look_around(stations, openings, next_look, edit rng)
      next_look += minutes_between_looks
    }

    channel = channel_with_room(slot, category, used, stations.size, edit rng)
    (a, b) = find_pair(channel, operators, met, stations.size, edit rng)
    (runner, caller) = if stations[a].activity >= stations[b].activity { (a, b) } else { (b, a) }
    kilohertz = operators.tune(runner, channel, edit rng)
    _ = operators.tune(caller, channel, edit rng)

    used.increment(channel)
    met.add(meeting_of(channel, a, b))
    contacts.push(Contact { second: slot.second, channel, kilohertz, runner, caller })
  }

  contacts
}

fn channel_with_room(
  slot: Slot,
  category: ModeCategory,
  used: Map<Channel, Int>,
  station_count: Size,
  edit rng: random.Rng,
) -> Channel {
  claim result.band == slot.band and category.allows(result.mode)

  modes = if draw_mode(category, edit rng) is :cw {
    [Mode.cw, Mode.phone]
  } else {
    [Mode.phone, Mode.cw]
  }

  for mode in modes {
    if not category.allows(mode) { continue }
    channel = Channel { band: slot.band, mode }
    if (used.get(channel) else 0) < pair_count(station_count) { return channel }
  }

  panic("the slots fit their bands")
}

const tries_in_the_crowd = 30

// Finds two stations that haven't met on the channel, which has to have room. It looks first among
// those that are there, then calls one in, and then both, so the rate never sags for lack of pairs.
fn find_pair(
  channel: Channel,
  operators: Operators,
  met: Set<Meeting>,
  station_count: Size,
  edit rng: random.Rng,
) -> (Size, Size) {
  claim result.0 != result.1 and not met.has(meeting_of(channel, result.0, result.1))

  var tries = 0
  loop {
    first: Size? = if tries < 2 * tries_in_the_crowd {
      operators.pick_on(channel, edit rng)
    } else {
      rng.below(station_count)
    }

    second: Size? = if tries < tries_in_the_crowd {
      operators.pick_on(channel, edit rng)
    } else {
      rng.below(station_count)
    }

    if (first, second) is (some(a), some(b)) and a != b and not met.has(meeting_of(channel, a, b)) {
      return (a, b)
    }

    tries += 1
  }
}
