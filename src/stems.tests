fn at(x: Int, y: Int) -> Point { Point { x: x * 10, y: y * 10 } }

// A stem of two segments that rises from (50, 90) to (50, 50), left of a small block.
fn beside_a_block() -> Stems {
  room = Room { bounds: Rect.of_pixels(0, 0, 200, 100), walls: [Rect.of_pixels(60, 50, 2, 2)] }
  var stems = Stems.new(room, at(50, 90))
  expect stems.extend(0, at(50, 70), 1) and stems.extend(1, at(50, 50), 2)
  stems
}

test "a stem can't grow through a wall or out of the room" {
  var stems = beside_a_block()
  expect not stems.extend(2, at(80, 50), 3) and not stems.extend(2, at(50, -1), 3)
  expect stems.tracks.size == 3
}

test "a stem can't swing through a wall, even to a place that's clear" {
  var stems = beside_a_block()
  expect not stems.bend([1, 2], [at(70, 70), at(80, 60)], 3)
  expect stems.end(1) == at(50, 70)
}

test "a bend keeps the segments joined, and their past is remembered" {
  var stems = beside_a_block()
  expect stems.bend([1, 2], [at(45, 70), at(35, 55)], 5)
  expect stems.pose(1) == Pose { from: at(50, 90), to: at(45, 70) }
  expect stems.pose(2) == Pose { from: at(45, 70), to: at(35, 55) }
  expect stems.pose_at(2, 4).to == at(50, 50) and stems.pose_at(2, 5).to == at(35, 55)
}

test "a segment that's born on a moving tip starts where the tip was" {
  var stems = beside_a_block()
  expect stems.bend([2], [at(40, 52)], 3) and stems.extend(2, at(38, 47), 3)
  expect stems.pose_at(3, 2) == Pose { from: at(50, 50), to: at(50, 50) }
  expect stems.pose_at(3, 3) == Pose { from: at(40, 52), to: at(38, 47) }
}
