import ./room { Point, Rect, Room }
import ./tree { seed }

// One segment, which grows at tick 1 from 10 pixels left of a wall, with its end at `tip`.
fn beside_a_wall(tip: Point) -> Stems {
  room = Room { bounds: Rect.of_pixels(0, 0, 200, 100), walls: [Rect.of_pixels(100, 0, 1, 100)] }
  var stems = Stems(room, Point { x: 900, y: 500 })
  expect stems.extend(seed, tip, 1)
  stems
}

const upright = Point { x: 900, y: 450 }
const leaning = Point { x: 940, y: 470 }

// It's a unit wider at each tick.
fn stages_of(stems: Stems, thickness: Thickness) -> List<(Tick, Int)> {
  natural = [0, 50, 100].map(tick => Stage { tick, width: tick })
  fit(natural, thickness, [1], stems).map(stage => (stage.tick, stage.width))
}

test "a stem that has room is as wide as asked, to the nearest unit" {
  stems = beside_a_wall(upright)
  expect stages_of(stems, 100) == [(0, 0), (50, 50), (100, 100)]
  expect stages_of(stems, 25) == [(0, 0), (50, 13), (100, 25)]
  expect stages_of(stems, 200) == [(0, 0), (50, 100), (100, 200)]
}

test "a stem thickens as asked until it touches a wall, and then no more" {
  stages = stages_of(beside_a_wall(upright), 300)
  expect stages.filter(((tick, _)) => tick > 2) == [(50, 150), (66, 198), (67, 200), (100, 200)]
}

test "a stem that swings away from a wall takes up the room that it gains" {
  var stems = beside_a_wall(leaning)
  expect stems.bend([1], [upright], 80)
  expect stages_of(stems, 200).filter(((tick, _)) => tick > 2)
    == [(50, 100), (60, 120), (61, 120), (80, 120), (81, 162), (100, 200)]
}

test "a stem that will swing toward a wall leaves room for that" {
  var stems = beside_a_wall(upright)
  expect stems.bend([1], [leaning], 80)
  expect stages_of(stems, 200).all(((tick, width)) => width == min(2 * tick, 120))
}
