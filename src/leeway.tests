import vectors { vec2 }
import ./fixtures { room_with_wall }

fn segment(x: Int, y: Int, across: Int, down: Int) -> Pose {
  Pose { from: Point { x, y }, to: Point { x: x + across, y: y + down } }
}

fn at_rest(pose: Pose) -> Int { widest(room_with_wall(), pose, pose, 400) }

test "a stem in the open is as wide as is wanted" {
  expect at_rest(segment(500, 500, 0, 50)) == 400
}

test "a stem may just touch a wall, or any edge of the room" {
  expect at_rest(segment(930, 600, 0, 50)) == 140 and at_rest(segment(1060, 600, 50, 0)) == 100
  expect at_rest(segment(60, 500, 0, 50)) == 120 and at_rest(segment(1880, 500, 50, 0)) == 140
  expect at_rest(segment(500, 80, 0, 50)) == 160 and at_rest(segment(500, 860, 0, 50)) == 180
}

test "the gap to a corner is measured in a straight line" {
  // The wall's corner is 10 pixels from the first one's end, and from the second one's middle.
  expect at_rest(segment(940, 320, -50, 0)) == 200
  expect at_rest(segment(920, 335, 40, -30)) == 200
}

test "a corner counts if a stem only passes it partway through a glide" {
  (before, after) = (segment(950, 320, 0, -50), segment(1060, 320, 0, -50))
  expect at_rest(before) == 188 and at_rest(after) == 188
  expect widest(room_with_wall(), before, after, 400) == 160
}

type Offset = Int where -50 <= it <= 50
data Nudge { x: Offset, y: Offset }

fn nudged(point: Point, nudge: Nudge) -> Point {
  Point { x: point.x + nudge.x, y: point.y + nudge.y }
}

test "it's twice the least distance that's measured from the glide to a wall" (
  place: Nudge,
  nudges: (Nudge, Nudge, Nudge),
) {
  room = Room { bounds: Rect.of_pixels(-99, -99, 198, 198), walls: [Rect.of_pixels(0, 0, 1, 3)] }
  start = Point { x: 4 * place.x, y: 4 * place.y }
  (a, b, c) = (nudged(start, nudges.0), nudged(start, nudges.1), nudged(start, nudges.2))
  (before, after) = (Pose { from: start, to: a }, Pose { from: b, to: c })
  if not room.is_clear(swept_box(before, after)) { return }

  // This walks every line between two of the ends, in steps of less than a unit.
  var least = F64.infinity()
  for from in [start, a, b, c] {
    for to in [start, a, b, c] {
      for step in 0..=150 {
        at = from.pixels() + (to.pixels() - from.pixels()) * (F64(step) / 150.0)
        least = min(least, (at - vec2(at.x.clamp(0.0, 1.0), at.y.clamp(0.0, 3.0))).length())
      }
    }
  }

  expect -0.000001 < 20.0 * least - F64(widest(room, before, after, 1000)) < 1.01
}
