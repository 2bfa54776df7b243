// Turns values that change from tick to tick into SVG animations, which all play together, or
// into what those show at one tick.
import ./blend
import ./tree { Tick, ticks_per_day }

pub type Playback = looping(days_per_second: F64) | once(days_per_second: F64) | still(Tick)

// After the last tick of growth, the picture rests for `rest_days`.
pub data Timeline { last_tick: Tick, playback: Playback }

pub const rest_days = 10

// A value glides in a straight line from each key to the next.
pub type Key = (Tick, Text)

pub fn last(keys: [Key]) -> Str { keys[keys.size - 1].1 }

// Keys for something that passes through stages, each so many days after `start`. The stages that
// would come at or after `stop` are left out, apart from the first.
pub fn stages(start: Tick, stop: Tick, values: [(Int, Str)]) -> List<Key> {
  var keys = List<Key>()
  for (days, value) in values {
    tick = start + days * ticks_per_day
    if keys.is_empty() or tick < stop { keys.push((tick, value)) }
  }

  keys
}

// Adds stages that follow on from where `keys` leave off, each so many days after `start`.
pub fn go_on(edit keys: List<Key>, start: Tick, values: [(Int, Str)]) {
  keys.push((start, last(keys)))
  for (days, value) in values { keys.push((start + days * ticks_per_day, value)) }
}

pub fn end_of_rest(last_tick: Tick) -> Tick { last_tick + rest_days * ticks_per_day }

pub fn Timeline.end(self) -> Tick { end_of_rest(@last_tick) }

pub fn Timeline.animate(self, attribute: Str, keys: [Key]) -> Text {
  @element("animate attributeName='{attribute}'", keys)
}

// `kind` is translate, scale or rotate.
pub fn Timeline.transform(self, kind: Str, keys: [Key]) -> Text {
  @element("animateTransform attributeName='transform' type='{kind}'", keys)
}

// What goes in the attribute itself. A still has the value at its tick. An animation has the last
// one, for a viewer that doesn't play it.
pub fn Timeline.value(self, keys: [Key]) -> Text {
  :still(tick) = @playback else return last(keys)
  whole = @stretched(keys)
  next = whole.partition_point(key => key.0 < tick)
  (end, to) = whole[next]
  if end == tick { return to }

  (start, from) = whole[next - 1]
  blend.between(from, to, F64(tick - start) / F64(end - start))
}

// A still leaves out a thing whose size, width or opacity has a `value` of zero. An animation keeps
// it, to show at other times.
pub fn Timeline.omits(self, value: Str) -> Bool { @playback is :still(_) and blend.is_zero(value) }

// The keys have to be in order. The first value holds from the start, and the last to the end.
fn Timeline.stretched(self, keys: [Key]) -> List<Key> {
  require not keys.is_empty()

  var whole: List<Key> = [(0, keys[0].1)]
  whole.extend(keys.filter(((tick, _)) => 0 < tick < @end()))

  // What comes after the end is squeezed into the last tick. Otherwise a value that should hold
  // until then would glide toward the last one all the while.
  if keys.filter(((tick, _)) => tick >= @end()) is [(_, next), _, ..]
      and whole[whole.size - 1].0 < @end() - 1 {
    whole.push((@end() - 1, next))
  }

  whole.push((@end(), last(keys)))
  whole
}

fn Timeline.element(self, opening: Str, keys: [Key]) -> Text {
  (days_per_second, ending) = match @playback {
    :looping(speed) => (speed, "repeatCount='indefinite'")
    :once(speed) => (speed, "fill='freeze'")
    :still(_) => return ""
  }

  whole = @stretched(keys)

  // A key is only worth writing where the value starts or stops changing.
  var times = List<Text>(), values = List<Str>()
  for i, (tick, value) in whole {
    if 0 < i < whole.size - 1 and whole[i - 1].1 == value and whole[i + 1].1 == value { continue }
    times.push(@fraction(tick))
    values.push(value)
  }

  if values.all(value => value == values[0]) { return "" }
  seconds = (F64(@end()) / (days_per_second * F64(ticks_per_day))).to_fixed(3)
  "<{opening} dur='{seconds}s' {ending} keyTimes='{times.join(";")}' values='{values.join(";")}'/>"
}

// How far through the loop a tick is, with enough digits to keep neighboring ticks apart.
fn Timeline.fraction(self, tick: Tick) -> Text {
  if tick == 0 { return "0" }
  if tick == @end() { return "1" }
  (F64(tick) / F64(@end())).to_fixed("{@end()}".size + 1).trim_prefix("0")
}
