// The room's solid parts, the test that keeps stems out of them, and where a ray meets them.
//
// Positions are whole tenths of a pixel, with y pointing down, so the test is exact and the picture
// can show the very numbers that were tested.
import vectors { Vec2, vec2 }

pub const units_per_pixel = 10

// How far the middle of a stem stays from every wall. No stem is more than twice this thick.
pub const clearance = 5 * units_per_pixel

// A position or a direction in pixels, for the work that doesn't have to be exact.
pub type Vec = Vec2<F64>

pub data Point { x: Int, y: Int }
pub data Rect { left: Int, top: Int, right: Int, bottom: Int }
pub data Room { bounds: Rect, walls: List<Rect> }

pub fn to_pixels(units: Int) -> F64 { F64(units) / F64(units_per_pixel) }

fn to_units(pixels: F64) -> Int {
  (pixels * F64(units_per_pixel)).round().to_int() else panic("a position is finite")
}

pub fn Point.nearest(position: Vec) -> Point {
  Point { x: to_units(position.x), y: to_units(position.y) }
}

pub fn Point.pixels(self) -> Vec { vec2(to_pixels(@x), to_pixels(@y)) }

pub fn Rect.of_pixels(x: Int, y: Int, width: Int, height: Int) -> Rect {
  Rect {
    left: x * units_per_pixel,
    top: y * units_per_pixel,
    right: (x + width) * units_per_pixel,
    bottom: (y + height) * units_per_pixel,
  }
}

// The smallest rectangle that holds both points.
pub fn Rect.around(a: Point, b: Point) -> Rect {
  Rect { left: min(a.x, b.x), top: min(a.y, b.y), right: max(a.x, b.x), bottom: max(a.y, b.y) }
}

pub fn Rect.width(self) -> Int { @right - @left }

pub fn Rect.height(self) -> Int { @bottom - @top }

pub fn Rect.joined(self, other: Rect) -> Rect {
  Rect {
    left: min(@left, other.left),
    top: min(@top, other.top),
    right: max(@right, other.right),
    bottom: max(@bottom, other.bottom),
  }
}

pub fn Rect.padded(self, margin: Int) -> Rect {
  Rect {
    left: @left - margin,
    top: @top - margin,
    right: @right + margin,
    bottom: @bottom + margin,
  }
}

// Rectangles that only share an edge don't overlap.
pub fn Rect.overlaps(self, other: Rect) -> Bool {
  @left < other.right and other.left < @right and @top < other.bottom and other.top < @bottom
}

pub fn Rect.holds(self, inner: Rect) -> Bool {
  @left <= inner.left and inner.right <= @right and @top <= inner.top and inner.bottom <= @bottom
}

pub fn Rect.has(self, point: Point) -> Bool { @holds(Rect.around(point, point)) }

pub fn Rect.nearest_to(self, point: Point) -> Point {
  Point { x: point.x.clamp(@left, @right), y: point.y.clamp(@top, @bottom) }
}

// The part of `area` that's inside this rectangle.
pub fn Rect.clipped(self, area: Rect) -> Rect {
  Rect.around(
    @nearest_to(Point { x: area.left, y: area.top }),
    @nearest_to(Point { x: area.right, y: area.bottom }),
  )
}

// The distances, in pixels, at which a ray enters and leaves this rectangle, or none if it misses.
pub fn Rect.crossing(self, start: Vec, direction: Vec) -> (F64, F64)? {
  var entry = 0.0, exit = F64.infinity()
  for axis, (low, high) in [(@left, @right), (@top, @bottom)] {
    to_low = to_pixels(low) - start.component(axis)
    to_high = to_pixels(high) - start.component(axis)
    speed = direction.component(axis)
    if speed != 0.0 {
      entry = max(entry, min(to_low / speed, to_high / speed))
      exit = min(exit, max(to_low / speed, to_high / speed))
    } else if to_low > 0.0 or to_high < 0.0 {
      return none
    }
  }

  if entry < exit { (entry, exit) } else { none }
}

// Whether a stem may be anywhere in `area`.
pub fn Room.is_clear(self, area: Rect) -> Bool {
  padded = area.padded(clearance)
  @bounds.holds(padded) and not @walls.any(wall => wall.overlaps(padded))
}

pub fn Room.is_clear_at(self, point: Point) -> Bool { @is_clear(Rect.around(point, point)) }

// A unit vector toward the nearest wall or edge of the room, if one is within `reach` pixels of a
// point that's clear.
pub fn Room.way_to_wall(self, point: Point, reach: F64) -> Vec? {
  var spots: List<Point> = [
    Point { ..point, x: @bounds.left },
    Point { ..point, x: @bounds.right },
    Point { ..point, y: @bounds.top },
    Point { ..point, y: @bounds.bottom },
  ]
  nearby = Rect.around(point, point).padded(to_units(reach))
  for wall in @walls {
    if wall.overlaps(nearby) { spots.push(wall.nearest_to(point)) }
  }

  offset = try spots.map(spot => spot.pixels() - point.pixels()).min_by(each => each.length())
  if offset.length() <= reach { offset.normalize() } else { none }
}

// How many pixels a ray from `start` goes before it meets a wall or the room's edge.
pub fn Room.distance_to_wall(self, start: Vec, direction: Vec) -> F64 {
  (_, to_edge) = @bounds.crossing(start, direction) else return 0.0
  var distance = to_edge
  for wall in @walls {
    if wall.crossing(start, direction) is some((entry, _)) { distance = min(distance, entry) }
  }

  distance
}
