// Finds each unique its one contact. It goes by the entrants' contacts, and changes none of them.
import random
import ./bands { Band, Channel, ModeCategory }
import ./contacts { Contact, are_contacts_in_time_order, are_on_allowed_modes, has_no_dupe }
import ./operators { draw_mode }
import ./rules { is_sender, is_unique }
import ./stations { Station }
import ./traffic { Slot }

spec fn ends_with_uniques(stations: [Station], count: Int) -> Bool {
  count <= stations.size
    and every id, station in stations { (station.role is :unique) == (id >= stations.size - count) }
}

// Each unique answers a station that sends a log, and is in no other contact.
pub spec fn gives_each_one_contact(stations: [Station], contacts: [Contact]) -> Bool {
  (every id in 0..stations.size {
    not is_unique(stations, id) or any contact in contacts { contact.caller == id }
  })
    and every contact in contacts {
      not is_unique(stations, contact.runner)
        and (not is_unique(stations, contact.caller)
          or (is_sender(stations, contact.runner)
            and every other in contacts { other.caller != contact.caller or other == contact }))
    }
}

// The stations end with a unique for each slot. Returns all of the contacts, in order of time.
pub fn add_contacts(
  stations: [Station],
  take contacts: List<Contact>,
  slots: [Slot],
  category: ModeCategory,
  seed: u64,
) -> List<Contact> {
  proved require are_contacts_in_time_order(contacts)
  proved require ends_with_uniques(stations, slots.size)
  proved require every contact in contacts {
    max(contact.runner, contact.caller) < stations.size - slots.size
      and contact.channel.band.has(contact.kilohertz)
  }

  claim result.size == contacts.size + slots.size and are_contacts_in_time_order(result)
  claim every contact in contacts { result.has(contact) }
  claim if has_no_dupe(contacts) { has_no_dupe(result) }
  claim gives_each_one_contact(stations, result)
  claim if are_on_allowed_modes(contacts, category) { are_on_allowed_modes(result, category) }
  claim every contact in result { contact.channel.band.has(contact.kilohertz) }

  // Uniques make no room for faults.
  claim rules.room_for_faults(stations, result) == rules.room_for_faults(stations, contacts)
  claim rules.room_for_not_in_log(stations, result) == rules.room_for_not_in_log(stations, contacts)

  // What's added keeps the time and band that were drawn for it.
  claim every contact in result {
    contacts.has(contact) or any slot in slots {
      contact.second == slot.second and contact.channel.band == slot.band
    }
  }

  if slots.is_empty() { return contacts }
  added = arrange(stations, contacts, slots, category, seed)
  prove every id in stations.size - slots.size..stations.size {
    added[id - (stations.size - slots.size)].caller == id
  }

  spec theirs = added
  var all = contacts + added

  // The sort is stable, so a unique stays after the contact whose frequency it takes.
  all.sort_by_int(contact => contact.second)
  prove every contact in theirs { all.has(contact) }
  prove every id in stations.size - slots.size..stations.size {
    all.has(theirs[id - (stations.size - slots.size)])
  }

  all
}

// Makes a contact for each slot. Both lists have to be in order of time.
fn arrange(
  stations: [Station],
  contacts: [Contact],
  slots: [Slot],
  category: ModeCategory,
  seed: u64,
) -> List<Contact> {
  proved require every contact in contacts { contact.channel.band.has(contact.kilohertz) }
  claim result.size == slots.size
  claim if are_on_allowed_modes(contacts, category) { are_on_allowed_modes(result, category) }
  claim every i, slot in slots {
    result[i].second == slot.second
      and result[i].channel.band == slot.band
      and slot.band.has(result[i].kilohertz)
      and result[i].caller == stations.size - slots.size + i
      and is_sender(stations, result[i].runner)
  }

  senders = List.filled_by(stations.size, id => id).filter(id => stations[id].sends_log())
  var rng = random.new(seed), seen = Sightings {}, next = 0, added = List<Contact>()
  for i, slot in slots {
    invariant seen.has_only_senders(stations)
    invariant if are_on_allowed_modes(contacts, category) {
      seen.has_only_allowed_modes(category) and are_on_allowed_modes(added, category)
    }

    while contacts.get(next) is some(contact) and contact.second <= slot.second {
      for id in [contact.runner, contact.caller] {
        if stations[id].sends_log() { seen.note(id, contact) }
      }

      next += 1
    }

    // If nobody is on the band, someone is called to it, so that the rate follows the opening.
    runner = seen.last_seen_on(slot.band) else rng.choice(senders) else panic("one sends a log")
    spot = seen.spot_of(runner, slot.band, category, edit rng)
    added.push(Contact {
      second: slot.second,
      channel: spot.channel,
      kilohertz: spot.kilohertz,
      runner,
      caller: stations.size - slots.size + i,
    })
  }

  added
}

data Place { band: Band, is_runner: Bool }
data Spot { channel: Channel, kilohertz: Int }

// Where stations have made their contacts so far. One with a unique moves nobody, and changing that
// would change the files that a seed gives.
type Sightings {
  places: Map<Size, Place> = Map(),         // Where each station made its latest.
  seen_at: Map<Place, List<Size>> = Map(),  // Who made contacts there, in order. Some have left.
  spots: Map<(Size, Band), Spot> = Map(),   // Each station's latest frequency on each band.
}
  claim every key, spot in @spots { spot.channel.band == key.1 and key.1.has(spot.kilohertz) }

spec fn Sightings.has_only_senders(self, stations: [Station]) -> Bool {
  every id, _ in @places { is_sender(stations, id) }
}

spec fn Sightings.has_only_allowed_modes(self, category: ModeCategory) -> Bool {
  every _, spot in @spots { category.allows(spot.channel.mode) }
}

fn Sightings.note(edit self, id: Size, contact: Contact) {
  proved require contact.channel.band.has(contact.kilohertz)

  place = Place { band: contact.channel.band, is_runner: id == contact.runner }
  @places[id] = place
  @seen_at.get_or_insert(place, []).push(id)
  @spots[(id, place.band)] = Spot { channel: contact.channel, kilohertz: contact.kilohertz }
}

// Of the stations that are still on the band, returns the one whose contact there is the latest.
// Any that holds its own frequency comes before those that answered a call.
fn Sightings.last_seen_on(edit self, band: Band) -> Size? {
  claim if result is some(id) { @places.has(id) }

  for is_runner in [true, false] {
    place = Place { band, is_runner }
    edit seen = @seen_at.get(place) else continue
    while seen.last() is some(id) {
      if @places.get(id) == place { return id }
      _ = seen.pop()
    }
  }

  none
}

// A station that hasn't been on the band yet picks a frequency, and keeps it.
fn Sightings.spot_of(
  edit self,
  id: Size,
  band: Band,
  category: ModeCategory,
  edit rng: random.Rng,
) -> Spot {
  if @spots.get((id, band)) is some(spot) { return spot }
  channel = Channel { band, mode: draw_mode(category, edit rng) }
  spot = Spot { channel, kilohertz: channel.kilohertz(rng.between(0, 1000)) }
  @spots[(id, band)] = spot
  spot
}
