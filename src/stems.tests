import vectors { vec2 }
import ./fixtures { at }

// A stem that rises from (50, 90) by this many segments, left of a small block at (55, 64).
fn beside_a_block(segments: Size = 2) -> Stems {
  room = Room { bounds: Rect.of_pixels(0, 0, 200, 100), walls: [Rect.of_pixels(55, 64, 2, 2)] }
  var stems = Stems.new(room, at(50, 90))
  for id in 1..=segments { expect stems.extend(id - 1, at(50, 90 - 5 * id), id) }
  stems
}

test "a stem can't grow through a wall or out of the room" {
  var short = beside_a_block(5), tall = beside_a_block(17)
  expect not short.extend(5, at(55, 65), 6) and not tall.extend(17, at(50, 0), 18)
  expect short.tracks.size == 6 and tall.tracks.size == 18
}

test "a stem can't swing through a wall, even to a place that's clear" {
  var stems = beside_a_block(6)
  ends = List.filled_by(6, i => at(55 + 5 * i, 90))
  expect ends.all(end => stems.room.is_clear_at(end))
  expect not stems.bend([1, 2, 3, 4, 5, 6], ends, 7)
  expect stems.end(1) == at(50, 85)
}

test "a bend keeps the segments joined, and their past is remembered" {
  var stems = beside_a_block()
  expect stems.bend([1, 2], [at(47, 86), at(43, 83)], 5)
  expect stems.pose(1) == Pose { from: at(50, 90), to: at(47, 86) }
  expect stems.pose(2) == Pose { from: at(47, 86), to: at(43, 83) }
  expect stems.pose_at(2, 4).to == at(50, 80) and stems.pose_at(2, 5).to == at(43, 83)
}

test "a segment that's born on a moving tip starts where the tip was" {
  var stems = beside_a_block()
  expect stems.bend([2], [at(47, 81)], 3) and stems.extend(2, at(44, 77), 3)
  expect stems.pose_at(3, 2) == Pose { from: at(50, 80), to: at(50, 80) }
  expect stems.pose_at(3, 3) == Pose { from: at(47, 81), to: at(44, 77) }
}

test "five pixels in any direction is one segment, however its ends are rounded" (
  x: u16,
  y: u16,
  angle: u16,
) {
  from = vec2(F64(x), F64(y)) / 7.0
  way = vec2(F64(angle).cos(), F64(angle).sin())
  for (length, is_right) in [(segment_length, true), (4.7, false), (5.3, false)] {
    expect Pose {
      from: Point.nearest(from),
      to: Point.nearest(from + way * length),
    }.is_one_segment() == is_right
  }
}

test "only a free end may bend, since anything else would leave a stem behind" {
  var stems = beside_a_block(3)
  expect stems.is_free_end([1, 2, 3]) and stems.is_free_end([3])
  expect not stems.is_free_end([1, 2]) and not stems.is_free_end([1, 3])
  expect not stems.is_free_end([seed, 1, 2, 3])

  expect stems.extend(1, at(45, 85), 4)
  expect stems.is_free_end([2, 3]) and stems.is_free_end([4])
  expect not stems.is_free_end([1, 2, 3]) and not stems.is_free_end([1, 4])
}
