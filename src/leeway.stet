// How wide a segment of stem can be drawn, round ends and all, before it reaches into a wall or out
// of the room. All lengths are in tenths of a pixel.
import ./room { Point, Rect, Room }
import ./stems { Glide, Pose }

// All of `wanted` if that fits throughout a glide from `before` to `after`, and otherwise the most
// that does. At rest, the two poses are the same.
pub fn widest(room: Room, before: Pose, after: Pose, wanted: Int) -> Int {
  box = swept_box(before, after)
  across = min(box.left - room.bounds.left, room.bounds.right - box.right)
  down = min(box.top - room.bounds.top, room.bounds.bottom - box.bottom)
  var width = min(wanted, 2 * min(across, down))
  for wall in room.walls { width = min(width, widest_beside(wall, before, after)) }
  width
}

// The room with just the walls that a stem this wide might reach, since there may be thousands.
pub fn walls_near(room: Room, glides: [Glide], width: Int) -> Room {
  var box = swept_box(glides[0].before, glides[0].after)
  for glide in glides { box = box.joined(swept_box(glide.before, glide.after)) }
  reach = box.padded(width.ceil_div(2))
  Room { bounds: room.bounds, walls: room.walls.filter(wall => wall.overlaps(reach)) }
}

fn swept_box(before: Pose, after: Pose) -> Rect {
  Rect.around(before.from, before.to).joined(Rect.around(after.from, after.to))
}

// A glide stays within the outline of its four ends. The gap between that and a wall is clearest
// along the shortest line between them, which either starts at an end or is square to a side.
fn widest_beside(wall: Rect, before: Pose, after: Pose) -> Int {
  ends = [before.from, before.to, after.from, after.to]
  var width = 0
  for end in ends {
    nearest = wall.nearest_to(end)
    away = Point { x: end.x - nearest.x, y: end.y - nearest.y }
    width = max(width, twice_the_gap(wall, before, after, away))
    for other in ends {
      square = Point { x: end.y - other.y, y: other.x - end.x }
      width = max(width, twice_the_gap(wall, before, after, square))
    }
  }

  width
}

// The gap is how far the whole glide is beyond the whole wall, in the direction of `away`.
fn twice_the_gap(wall: Rect, before: Pose, after: Pose, away: Point) -> Int {
  wall_ends =
    max(away.x * wall.left, away.x * wall.right) + max(away.y * wall.top, away.y * wall.bottom)
  glide_starts = min(
    min(dot(away, before.from), dot(away, before.to)),
    min(dot(away, after.from), dot(away, after.to)),
  )

  gap = glide_starts - wall_ends
  if gap <= 0 { return 0 }
  (4 * gap * gap / dot(away, away)).isqrt()
}

fn dot(a: Point, b: Point) -> Int { a.x * b.x + a.y * b.y }
