// How wide a segment of stem can be drawn, round ends and all, before it reaches into a wall or out
// of the room. All lengths are in tenths of a pixel.
part proofs/leeway

import ./room { Point, Rect, Room }
import ./stems { Glide, Pose, blend, is_safe }

// Whether a stem this wide stays in the room and out of every wall, throughout a glide.
pub spec fn fits(room: Room, before: Pose, after: Pose, width: Int) -> Bool {
  stays_inside(room.bounds, before, after, width)
    and every wall in room.walls { stays_out(wall, before, after, width) }
}

// The room has no inward corners, so it's enough that a segment's ends are inside.
spec fn stays_inside(bounds: Rect, before: Pose, after: Pose, width: Int) -> Bool {
  is_inside(bounds, before.from, width)
    and is_inside(bounds, before.to, width)
    and is_inside(bounds, after.from, width)
    and is_inside(bounds, after.to, width)
}

spec fn is_inside(bounds: Rect, end: Point, width: Int) -> Bool {
  2 * bounds.left + width <= 2 * end.x <= 2 * bounds.right - width
    and 2 * bounds.top + width <= 2 * end.y <= 2 * bounds.bottom - width
}

spec fn stays_out(wall: Rect, before: Pose, after: Pose, width: Int) -> Bool {
  opaque

  every along in 0..=1000 {
    every moment in 0..=1000 { is_out_at(wall, before, after, width, along, moment) }
  }
}

// Whether the stem's middle is at least half its width from the wall, at one place and moment.
// Those are in thousandths, as for `blend`.
spec fn is_out_at(
  wall: Rect,
  before: Pose,
  after: Pose,
  width: Int,
  along: Int,
  moment: Int,
) -> Bool {
  if wall.right < wall.left or wall.bottom < wall.top { return true }  // It has no inside.
  x = blend(before.from.x, before.to.x, after.from.x, after.to.x, along, moment)
  y = blend(before.from.y, before.to.y, after.from.y, after.to.y, along, moment)
  is_as_long(beyond(x, wall.left, wall.right), beyond(y, wall.top, wall.bottom), width * 500_000)
}

// How far a coordinate in millionths is past `high`, or if it's negative, short of `low`.
spec fn beyond(millionths: Int, low: Int, high: Int) -> Int {
  millionths - min(max(millionths, low * 1_000_000), high * 1_000_000)
}

spec fn is_as_long(across: Int, down: Int, length: Int) -> Bool {
  opaque

  length <= 0 or length * length <= across * across + down * down
}

// All of `wanted` if that fits throughout a glide from `before` to `after`, and otherwise the most
// that does. At rest, the two poses are the same.
pub fn widest(room: Room, before: Pose, after: Pose, wanted: Int) -> Int {
  claim result <= wanted and fits(room, before, after, result)

  box = swept_box(before, after)
  across = min(box.left - room.bounds.left, room.bounds.right - box.right)
  down = min(box.top - room.bounds.top, room.bounds.bottom - box.bottom)
  var width = min(wanted, 2 * min(across, down))
  for i, wall in room.walls {
    invariant every passed in room.walls[..i] { width <= widest_beside(passed, before, after) }

    width = min(width, widest_beside(wall, before, after))
  }

  prove every wall in room.walls { stays_out(wall, before, after, width) } by {
    thinner_stays_out(wall, before, after, widest_beside(wall, before, after), width)
  }

  width
}

// The room with just the walls that a stem this wide might reach, since there may be thousands.
pub fn walls_near(room: Room, glides: [Glide], width: Int) -> Room {
  claim result.bounds == room.bounds
  claim every wall in room.walls {
    result.walls.has(wall)
      or every glide in glides { stays_out(wall, glide.before, glide.after, width) }
  }

  var box = swept_box(glides[0].before, glides[0].after)
  for glide in glides { box = box.joined(swept_box(glide.before, glide.after)) }

  reach = box.padded(width.ceil_div(2))
  prove every wall in room.walls {
    every glide in glides {
      wall.overlaps(reach) or stays_out(wall, glide.before, glide.after, width)
    }
  } by {
    out_of_reach(wall, glide.before, glide.after, width)
  }

  Room { bounds: room.bounds, walls: room.walls.filter(wall => wall.overlaps(reach)) }
}

fn swept_box(before: Pose, after: Pose) -> Rect {
  Rect.around(before.from, before.to).joined(Rect.around(after.from, after.to))
}

// A glide stays within the outline of its four ends. The gap between that and a wall is clearest
// along the shortest line between them, which either starts at an end or is square to a side.
fn widest_beside(wall: Rect, before: Pose, after: Pose) -> Int {
  claim stays_out(wall, before, after, result)

  ends = [before.from, before.to, after.from, after.to]
  var width = 0
  for end in ends {
    nearest = wall.nearest_to(end)
    away = Point { x: end.x - nearest.x, y: end.y - nearest.y }
    width = max(width, twice_the_gap(wall, before, after, away))
    for other in ends {
      square = Point { x: end.y - other.y, y: other.x - end.x }
      width = max(width, twice_the_gap(wall, before, after, square))
    }
  }

  width
}

// The gap is how far the whole glide is beyond the whole wall, in the direction of `away`.
fn twice_the_gap(wall: Rect, before: Pose, after: Pose, away: Point) -> Int {
  claim stays_out(wall, before, after, result)

  wall_ends =
    max(away.x * wall.left, away.x * wall.right) + max(away.y * wall.top, away.y * wall.bottom)
  glide_starts = min(
    min(dot(away, before.from), dot(away, before.to)),
    min(dot(away, after.from), dot(away, after.to)),
  )

  gap = glide_starts - wall_ends
  if gap <= 0 { return 0 }
  width = (4 * gap * gap / dot(away, away)).isqrt()
  proof a_gap_keeps_it_out(wall, before, after, away, wall_ends, gap, width)
  width
}

fn dot(a: Point, b: Point) -> Int { a.x * b.x + a.y * b.y }
