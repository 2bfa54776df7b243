const ten_seconds = Timeline { last_tick: 40, ticks_per_second: 10 }

test "keys are stretched over the whole loop, without the ones that change nothing" {
  expect ten_seconds.animate("r", [(10, "1"), (20, "5"), (30, "5"), (40, "5")])
    == "<animate attributeName='r' dur='10.000s' repeatCount='indefinite'"
      + " keyTimes='0;.1000;.2000;1' values='1;1;5;5'/>"
}

test "a value that never changes isn't animated" {
  expect ten_seconds.animate("r", [(0, "1"), (20, "1")]) == ""
}

test "a change that comes after the end doesn't start early" {
  expect ten_seconds.animate("r", [(10, "1"), (20, "5"), (each(100, 130), "5"), (140, "0")])
    .ends_with("keyTimes='0;.1000;.2000;.9900;1' values='1;1;5;5;0'/>")
}
