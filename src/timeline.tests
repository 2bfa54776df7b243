const ten_seconds = Timeline { last_tick: 40, playback: :looping(10.0 / 6.0) }

test "keys are stretched over the whole loop, without the ones that change nothing" {
  expect ten_seconds.animate("r", [(10, "1"), (20, "5"), (30, "5"), (40, "5")])
    == "<animate attributeName='r' dur='10.000s' repeatCount='indefinite'"
      + " keyTimes='0;.1000;.2000;1' values='1;1;5;5'/>"
}

test "a value that never changes isn't animated" {
  expect ten_seconds.animate("r", [(0, "1"), (20, "1")]) == ""
}

test "a change that comes after the end doesn't start early" {
  expect ten_seconds.animate("r", [(10, "1"), (20, "5"), (each(100, 130), "5"), (140, "0")])
    .ends_with("keyTimes='0;.1000;.2000;.9900;1' values='1;1;5;5;0'/>")
}

test "an animation that plays once holds its last value" {
  expect Timeline { last_tick: 60, playback: :once(2) }.animate("r", [(30, "1"), (60, "5")])
    == "<animate attributeName='r' dur='10.000s' fill='freeze'"
      + " keyTimes='0;.2500;.5000;1' values='1;1;5;5'/>"
}

fn still(tick: Tick) -> Timeline { Timeline { ..ten_seconds, playback: :still(tick) } }

test "a still has the value that the animation has reached, and no animation" {
  keys: List<Key> = [(10, "1"), (20, "5"), (20, "5"), (30, "0")]
  expect [0, 10, 11, 20, 25, 30, 100].map(tick => still(tick).value(keys))
    == ["1", "1", "1.4", "5", "2.5", "0", "0"]
  expect still(15).animate("r", keys) == ""
}

test "a still follows the animation where that hurries to its end" {
  expect still(95).value([(90, "6"), (102, "0")]) == "3"

  late: List<Key> = [(20, "5"), (130, "5"), (140, "0")]
  expect still(99).value(late) == "5" and still(100).value(late) == "0"
}

expect still(5).omits("0") and not still(5).omits("0.1") and not ten_seconds.omits("0")
