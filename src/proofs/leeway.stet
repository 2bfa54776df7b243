// Why a gap in any one direction keeps a stem out of a wall.
part of leeway

spec fn height(away: Point, x: Int, y: Int) -> Int { away.x * x + away.y * y }

proof fn a_gap_keeps_it_out(
  wall: Rect,
  before: Pose,
  after: Pose,
  away: Point,
  wall_ends: Int,
  gap: Int,
  width: Int,
) {
  require wall_ends
    == max(away.x * wall.left, away.x * wall.right) + max(away.y * wall.top, away.y * wall.bottom)
  require height(away, before.from.x, before.from.y) >= wall_ends + gap
  require height(away, before.to.x, before.to.y) >= wall_ends + gap
  require height(away, after.from.x, after.from.y) >= wall_ends + gap
  require height(away, after.to.x, after.to.y) >= wall_ends + gap
  require gap > 0, width * width * height(away, away.x, away.y) <= 4 * gap * gap

  claim stays_out(wall, before, after, width)

  prove every along in 0..=1000 {
    every moment in 0..=1000 { is_out_at(wall, before, after, width, along, moment) }
  } by {
    spec x = blend(before.from.x, before.to.x, after.from.x, after.to.x, along, moment)
    spec y = blend(before.from.y, before.to.y, after.from.y, after.to.y, along, moment)
    spec across = beyond(x, wall.left, wall.right)
    spec down = beyond(y, wall.top, wall.bottom)
    heights_blend(before, after, away, along, moment)
    within_the_wall(away.x, x, wall.left, wall.right)
    within_the_wall(away.y, y, wall.top, wall.bottom)
    no_shorter_than_its_shadow(away.x, away.y, across, down, gap * 1_000_000, width * 500_000)
  }
}

proof fn heights_blend(before: Pose, after: Pose, away: Point, along: Int, moment: Int) {
  claim height(
    away,
    blend(before.from.x, before.to.x, after.from.x, after.to.x, along, moment),
    blend(before.from.y, before.to.y, after.from.y, after.to.y, along, moment),
  )
    == blend(
      height(away, before.from.x, before.from.y),
      height(away, before.to.x, before.to.y),
      height(away, after.from.x, after.from.y),
      height(away, after.to.x, after.to.y),
      along,
      moment,
    )
}

proof fn within_the_wall(away: Int, at: Int, low: Int, high: Int) {
  claim away * at - away * beyond(at, low, high) <= max(away * low, away * high) * 1_000_000
}

// This is the Cauchy-Schwarz inequality.
proof fn no_shorter_than_its_shadow(x: Int, y: Int, across: Int, down: Int, gap: Int, length: Int) {
  require 0 < gap <= x * across + y * down, length * length * (x * x + y * y) <= gap * gap

  claim is_as_long(across, down, length)

  spec shadow = x * across + y * down
  spec aside = x * down - y * across
  prove shadow * shadow + aside * aside == (across * across + down * down) * (x * x + y * y)
  prove gap * gap <= shadow * shadow
  cancel(length * length, across * across + down * down, x * x + y * y)
}

proof fn cancel(a: Int, b: Int, factor: Int) {
  require factor > 0, a * factor <= b * factor

  claim a <= b
}

proof fn one_side_is_enough(across: Int, down: Int, length: Int) {
  claim if length <= across.abs() or length <= down.abs() { is_as_long(across, down, length) }
}

proof fn shorter(across: Int, down: Int, length: Int, less: Int) {
  claim if less <= length and is_as_long(across, down, length) { is_as_long(across, down, less) }
}

proof fn thinner_stays_out(wall: Rect, before: Pose, after: Pose, width: Int, thinner: Int) {
  claim if thinner <= 0 or (thinner <= width and stays_out(wall, before, after, width)) {
    stays_out(wall, before, after, thinner)
  }

  prove every along in 0..=1000 {
    every moment in 0..=1000 {
      if thinner <= 0
          or (thinner <= width and is_out_at(wall, before, after, width, along, moment)) {
        is_out_at(wall, before, after, thinner, along, moment)
      }
    }
  } by {
    spec x = blend(before.from.x, before.to.x, after.from.x, after.to.x, along, moment)
    spec y = blend(before.from.y, before.to.y, after.from.y, after.to.y, along, moment)
    shorter(
      beyond(x, wall.left, wall.right),
      beyond(y, wall.top, wall.bottom),
      width * 500_000,
      thinner * 500_000,
    )
  }
}

proof fn out_of_reach(wall: Rect, before: Pose, after: Pose, width: Int) {
  spec left = min(min(before.from.x, before.to.x), min(after.from.x, after.to.x))
  spec right = max(max(before.from.x, before.to.x), max(after.from.x, after.to.x))
  spec top = min(min(before.from.y, before.to.y), min(after.from.y, after.to.y))
  spec bottom = max(max(before.from.y, before.to.y), max(after.from.y, after.to.y))
  spec gap =
    max(max(wall.left - right, left - wall.right), max(wall.top - bottom, top - wall.bottom))
  claim if width <= 2 * gap { stays_out(wall, before, after, width) }

  prove every along in 0..=1000 {
    every moment in 0..=1000 {
      width > 2 * gap or is_out_at(wall, before, after, width, along, moment)
    }
  } by {
    spec x = blend(before.from.x, before.to.x, after.from.x, after.to.x, along, moment)
    spec y = blend(before.from.y, before.to.y, after.from.y, after.to.y, along, moment)
    one_side_is_enough(
      beyond(x, wall.left, wall.right),
      beyond(y, wall.top, wall.bottom),
      width * 500_000,
    )
  }
}

pub proof fn thinner_fits(room: Room, before: Pose, after: Pose, thinner: Int) {
  claim every width: Int {
    if thinner <= width and fits(room, before, after, width) { fits(room, before, after, thinner) }
  } by {
    prove every wall in room.walls {
      if thinner <= width and stays_out(wall, before, after, width) {
        stays_out(wall, before, after, thinner)
      }
    } by {
      thinner_stays_out(wall, before, after, width, thinner)
    }
  }
}

pub proof fn far_walls_dont_matter(
  room: Room,
  nearby: Room,
  before: Pose,
  after: Pose,
  wanted: Int,
  width: Int,
) {
  require nearby.bounds == room.bounds, width <= wanted, fits(nearby, before, after, width)
  require every wall in room.walls {
    nearby.walls.has(wall) or stays_out(wall, before, after, wanted)
  }

  claim fits(room, before, after, width)

  prove every wall in room.walls { stays_out(wall, before, after, width) } by {
    thinner_stays_out(wall, before, after, wanted, width)
  }
}

pub proof fn ten_pixels_fit(room: Room, before: Pose, after: Pose, width: Int) {
  require is_safe(room, before, after), width <= 100

  claim fits(room, before, after, width)

  prove every wall in room.walls { stays_out(wall, before, after, width) } by {
    out_of_reach(wall, before, after, width)
  }
}
