// Returns all that the call is heard as, in many tries.
fn all_heard(call: Str, mode: Mode, is_usable: fn(Str) -> Bool) -> List<Text> {
  var rng = random.new(1), heard = Set<Text>()
  for _ in 0..300 { heard.add(mishear(call, mode, is_usable, edit rng)) }
  heard.keys().sorted()
}

test "a call is misheard in the ways that suit the mode" {
  expect all_heard("G4SH", :cw, _ => true) == ["G3SH", "G4HH", "G4IH", "G4SS", "G5SH", "Z4SH"]
  expect all_heard("M5NS", :phone, _ => true) == ["M5MS", "M5NF", "M5NX", "M9NS", "N5NS"]
}

test "an unlikely mistake is used when the likely ones are taken" {
  expect all_heard("G4SH", each(Mode.all), call => call == "G4SQ") == ["G4SQ"]
}

test "every character has a likely mistake in each mode" {
  mode = each(Mode.all)
  expect any_confusion.bytes.all(character => confusions(mode).bytes.has(character))
}

test "a wrong serial has one other digit, and isn't 0" (below: u32, mode: Mode, seed: u64) {
  var rng = random.new(seed)
  serial = Int(below) + 1
  wrong = wrong_serial(serial, mode, edit rng)
  (sent, heard) = ("{serial}", "{wrong}")
  expect wrong >= 1 and sent.size == heard.size
  expect List.filled_by(sent.size, at => sent[at] != heard[at]).count(differs => differs) == 1
}
