// Works out an animated attribute between two keys, as a viewer does. It starts from the keys'
// text, since that is rounded, and is all that a viewer has to go on.

// The value that's `part` of the way from one key's to the next's. Both are colors such as #43913d,
// or both are the same number of numbers, with spaces between them.
pub fn between(from: Str, to: Str, part: F64) -> Text {
  if from == to { return from }
  if from.starts_with("#") {
    levels = mixed(channels(from), channels(to), part)
    "#" + levels.map(level => level.round().to_int_clamped(0, 255).hex(2)).join("")
  } else {
    mixed(numbers(from), numbers(to), part).map(number => "{number.round_to(4)}").join(" ")
  }
}

pub fn is_zero(value: Str) -> Bool { numbers(value).all(number => number == 0.0) }

fn mixed(from: [F64], to: [F64], part: F64) -> List<F64> {
  require from.size == to.size

  List.filled_by(from.size, i => from[i] + (to[i] - from[i]) * part)
}

fn numbers(value: Str) -> List<F64> {
  value.words().map(word => word.to_float() else panic("a key that's no color holds numbers"))
}

fn channels(color: Str) -> List<F64> {
  [1, 3, 5].map(at => F64(color[at..at + 2].parse_digits(16) else panic("a color is in hex")))
}

expect between("10 -4", "20 4", 0.25) == "12.5 -2"
expect between("0.00 -0.00", "0.20 -0.05", 1.0 / 6.0) == "0.0333 -0.0083"
expect between("#00ff10", "#0a0010", 0.5) == "#058010"
expect is_zero("0.00 -0.00") and not is_zero("0.0042")
