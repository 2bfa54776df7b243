const ten_seconds = Timeline { last_tick: 40, playback: :looping(10.0 / 6.0) }

test "keys are stretched over the whole loop, without the ones that change nothing" {
  expect ten_seconds.animate("r", [(10, "1"), (20, "5"), (30, "5"), (40, "5")])
    == "<animate attributeName='r' dur='10.000s' repeatCount='indefinite'"
      + " keyTimes='0;.1000;.2000;1' values='1;1;5;5'/>"
}

test "a value that never changes isn't animated" {
  expect ten_seconds.animate("r", [(0, "1"), (20, "1")]) == ""
}

test "a change that comes after the end doesn't start early" {
  expect ten_seconds.animate("r", [(10, "1"), (20, "5"), (each(100, 130), "5"), (140, "0")])
    .ends_with("keyTimes='0;.1000;.2000;.9900;1' values='1;1;5;5;0'/>")
}

test "an animation that plays once holds its last value" {
  expect Timeline { last_tick: 60, playback: :once(2) }.animate("r", [(30, "1"), (60, "5")])
    == "<animate attributeName='r' dur='10.000s' fill='freeze'"
      + " keyTimes='0;.2500;.5000;1' values='1;1;5;5'/>"
}
