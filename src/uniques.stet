// Finds each unique its one contact. It goes by the entrants' contacts, and changes none of them.
import random
import ./bands { Band, Channel }
import ./contacts { Contact, has_no_repeat, is_in_time_order }
import ./operators { draw_mode }
import ./rules { is_sender }
import ./stations { Station }
import ./traffic { Slot }

// The stations end with a unique for each slot. Returns all of the contacts, in order of time.
pub fn add_contacts(
  stations: [Station],
  take contacts: List<Contact>,
  slots: [Slot],
  seed: u64,
) -> List<Contact> {
  proved require is_in_time_order(contacts)
  claim result.size == contacts.size + slots.size and is_in_time_order(result)

  if slots.is_empty() { return contacts }
  added = arrange(stations, contacts, slots, seed)
  var all = contacts + added

  // The sort is stable, so a unique stays after the contact whose frequency it takes.
  all.sort_by_int(contact => contact.second)
  all
}

// Makes a contact for each slot. Both lists have to be in order of time.
fn arrange(stations: [Station], contacts: [Contact], slots: [Slot], seed: u64) -> List<Contact> {
  claim result.size == slots.size
  claim every i, slot in slots {
    result[i].second == slot.second
      and result[i].channel.band == slot.band
      and result[i].caller == stations.size - slots.size + i
      and is_sender(stations, result[i].runner)
  }

  senders = List.filled_by(stations.size, id => id).filter(id => stations[id].sends_log())
  var rng = random.new(seed), seen = Sightings {}, next = 0, added = List<Contact>()
  for i, slot in slots {
    while contacts.get(next) is some(contact) and contact.second <= slot.second {
      for id in [contact.runner, contact.caller] {
        if stations[id].sends_log() { seen.note(id, contact) }
      }

      next += 1
    }

    // If nobody is on the band, someone is called to it, so that the rate follows the opening.
    runner = seen.last_to_arrive(slot.band) else rng.choice(senders) else panic("one sends a log")
    spot = seen.spot_of(runner, slot.band, edit rng)
    added.push(Contact {
      second: slot.second,
      channel: spot.channel,
      kilohertz: spot.kilohertz,
      runner,
      caller: stations.size - slots.size + i,
    })
  }

  added
}

data Place { band: Band, is_runner: Bool }
data Spot { channel: Channel, kilohertz: Int }

// Where stations have made their contacts so far.
type Sightings {
  places: Map<Size, Place> = Map(),          // Where each station made its latest.
  arrivals: Map<Place, List<Size>> = Map(),  // In order of time. Some may have left since.
  spots: Map<(Size, Band), Spot> = Map(),    // Each station's latest frequency on each band.
}

fn Sightings.note(edit self, id: Size, contact: Contact) {
  place = Place { band: contact.channel.band, is_runner: id == contact.runner }
  @places[id] = place
  @arrivals.get_or_insert(place, []).push(id)
  @spots[(id, place.band)] = Spot { channel: contact.channel, kilohertz: contact.kilohertz }
}

// Returns a station that's still on the band, and if possible one that holds its own frequency.
fn Sightings.last_to_arrive(edit self, band: Band) -> Size? {
  for is_runner in [true, false] {
    place = Place { band, is_runner }
    edit arrivals = @arrivals.get(place) else continue
    while arrivals.last() is some(id) {
      if @places.get(id) == place { return id }
      _ = arrivals.pop()
    }
  }

  none
}

// A station that hasn't been on the band yet picks a frequency, and keeps it.
fn Sightings.spot_of(edit self, id: Size, band: Band, edit rng: random.Rng) -> Spot {
  if @spots.get((id, band)) is some(spot) { return spot }
  channel = Channel { band, mode: draw_mode(edit rng) }
  spot = Spot { channel, kilohertz: channel.kilohertz(rng.between(0, 1000)) }
  @spots[(id, band)] = spot
  spot
}
