import ./stations as entries
import ./traffic

fn sample(
  station_count: Size,
  contact_count: Size,
  category: ModeCategory,
  seed: u64,
) -> List<Contact> {
  openings = Openings.new(seed)
  room = traffic.room_on_a_band(station_count, category)
  slots = traffic.draw(openings, contact_count, room, seed + 10)
  arrange(entries.enter(station_count, seed + 20), openings, slots, category, seed + 30)
}

fn contacts_of(id: Size, contacts: [Contact]) -> List<Contact> {
  contacts.filter(contact => contact.runner == id or contact.caller == id)
}

test "a band can be filled to the last pair in each mode" {
  (station_count, pairs) = each((2, 1), (3, 3), (12, 66))
  category = each(ModeCategory.all)
  room = if category is :mixed { 2 * pairs } else { pairs }
  stations = entries.enter(station_count, 1)
  slots = List.filled_by(room, i => Slot { second: i * 100, band: :m40 })
  contacts = arrange(stations, Openings.new(1), slots, category, 1)
  meetings = contacts.map(contact => meeting_of(contact.channel, contact.runner, contact.caller))
  expect Set.of(meetings).size == room
}

test "a station usually stays on its channel from one contact to the next" {
  category = each(ModeCategory.all)
  contacts = sample(100, if category is :mixed { 9900 } else { 4950 }, category, each(1, 2))
  var moves = 0
  for id in 0..100 {
    moves += contacts_of(id, contacts).chunks_by(contact => contact.channel).size
  }

  expect moves < 2 * contacts.size / 4
}

test "some logs are much longer than others, and both modes are used" {
  contacts = sample(100, 9900, :mixed, each(1, 2))
  sizes = List.filled_by(100, id => contacts_of(id, contacts).size).sorted()
  expect sizes[0] > 0 and sizes[99] > 4 * sizes[0]
  expect 5000 < contacts.count(contact => contact.channel.mode is :cw) < 6000
}
