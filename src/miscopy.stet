// The ways in which an operator gets a call or a serial number wrong.
import random
import ./bands { Mode }

// Any two characters in a group are easy to confuse. In Morse code they're a dot or a dash apart,
// and on phone they sound alike.
table confusions(mode: Mode) -> Str {
  :cw    => "EI IS SH AU UV AW WJ ND DB GZ MO TM RL RF KY KC KX PW QZ BX 12 23 34 45 67 78 89 90"
  :phone => "BDEGPTV CZ MN FSX AHJK IRY QUW LO 59 23 67 08 14"
}

// A letter is only ever taken for a letter, and a digit for a digit.
const any_confusion = "ABCDEFGHIJKLMNOPQRSTUVWXYZ 0123456789"

pub spec fn differs_by_one_character(a: Str, b: Str) -> Bool {
  a.size == b.size and any at in 0..a.size { differs_only_at(a, b, at) }
}

spec fn differs_only_at(a: Str, b: Str, at: Int) -> Bool {
  a.size == b.size and every i in 0..a.size { (a[i] != b[i]) == (i == at) }
}

// Returns a call that `is_usable` accepts. It's a likely mistake, unless all of those are refused.
pub fn mishear(call: Str, mode: Mode, is_usable: fn(Str) -> Bool, edit rng: random.Rng) -> Text {
  claim differs_by_one_character(call, result)
  claim is_usable(result)

  for groups in [confusions(mode), any_confusion] {
    var swaps = swaps_in(call, groups)
    rng.shuffle(edit swaps)
    for (at, character) in swaps {
      if character == call[at] { continue }
      heard = with_character(call, at, character)
      if is_usable(heard) { return heard }
    }
  }

  // That would take some 80 other calls that are each one character from this one.
  panic("a call has an unused neighbor")
}

// Returns the serial with one digit changed. It's never 0, which a checker could spot at a glance.
pub fn wrong_serial(serial: Size, mode: Mode, edit rng: random.Rng) -> Size {
  heard = mishear("{serial}", mode, digits => not digits.starts_with("0"), edit rng)
  heard.to_int() else panic("a digit is only taken for a digit")
}

// Returns each position in the text, with each character that shares a group with the one there.
fn swaps_in(text: Str, groups: Str) -> List<(Size, u8)> {
  var swaps = List<(Size, u8)>()
  for at, original in text.bytes {
    for group in groups.words() {
      if not group.bytes.has(original) { continue }
      for character in group.bytes { swaps.push((at, character)) }
    }
  }

  swaps
}

fn with_character(text: Str, at: Size, character: u8) -> Text {
  claim if character != text[at] { differs_only_at(text, result, at) }

  var changed: Text = text[..at]
  changed.push(character)
  changed + text[at + 1..]
}
