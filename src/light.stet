// How much light reaches each part of the room, before any leaf shades it.
//
// Each opening casts a straight sunbeam, and also a glow that seeps around corners and fades with
// the distance that it has come. The glow is what leads a vine through a room with no view of the
// sky.
import vectors { vec2 }
import ./room { Point, Rect, Room, Vec, clearance, to_pixels }
import ./scene { Opening }

// With cells no wider than the clearance, a stem is never in a cell that a wall touches.
pub const cell_size = clearance

// The glow of ordinary daylight falls to half over this many pixels.
const half_glow_distance = 250.0

// What a sunbeam adds, as a part of its opening's brightness.
const beam_strength = 0.6

pub type Light {
  pub readonly columns: Int,
  pub readonly rows: Int,
  // For each cell, how many pixels the light has come, or infinity if none arrives. A dim opening
  // starts above 0 and a bright one below, so one grid serves them all.
  distances: List<F64>,
  room: Room,
  openings: List<Opening>,
}

data Arrival { distance: F64, column: Int, row: Int }

fn is_earlier(a: Arrival, b: Arrival) -> Bool { a.distance < b.distance }

pub fn Light.new(room: Room, openings: [Opening]) -> Light {
  columns = room.bounds.right.ceil_div(cell_size)
  rows = room.bounds.bottom.ceil_div(cell_size)
  var light = Light {
    columns,
    rows,
    distances: List.filled(columns * rows, F64.infinity()),
    room,
    openings: copy openings,
  }

  var is_solid = List.filled(columns * rows, false)
  for wall in room.walls {
    each_cell(wall, (column, row) => is_solid[row * columns + column] = true)
  }

  var front = Heap<Arrival>()
  for opening in openings {
    distance = half_glow_distance * (1.0 / opening.brightness - 1.0)
    each_cell(
      opening.area,
      (column, row) => front.push(Arrival { distance, column, row }, is_earlier),
    )
  }

  // This is the fast marching method: cells are settled in the order that the light reaches them.
  while front.pop(is_earlier) is some(arrival) {
    cell = arrival.row * columns + arrival.column
    if is_solid[cell] or light.distances[cell].is_finite() { continue }
    light.distances[cell] = arrival.distance
    for (dx, dy) in [(-1, 0), (1, 0), (0, -1), (0, 1)] {
      column = arrival.column + dx
      row = arrival.row + dy
      if light.has_cell(column, row) and not light.distance(column, row).is_finite() {
        front.push(Arrival { distance: light.estimate(column, row), column, row }, is_earlier)
      }
    }
  }

  light
}

fn each_cell(area: Rect, visit: fn(Int, Int)) {
  for row in area.top / cell_size..area.bottom.ceil_div(cell_size) {
    for column in area.left / cell_size..area.right.ceil_div(cell_size) { visit(column, row) }
  }
}

fn Light.has_cell(self, column: Int, row: Int) -> Bool {
  0 <= column < @columns and 0 <= row < @rows
}

fn Light.distance(self, column: Int, row: Int) -> F64 {
  if @has_cell(column, row) { @distances[row * @columns + column] } else { F64.infinity() }
}

// The distance at which a straight wave that has passed a cell's neighbors reaches that cell.
fn Light.estimate(self, column: Int, row: Int) -> F64 {
  step = to_pixels(cell_size)
  across = min(@distance(column - 1, row), @distance(column + 1, row))
  down = min(@distance(column, row - 1), @distance(column, row + 1))
  gap = (across - down).abs()
  if gap >= step { return min(across, down) + step }
  (across + down + (2.0 * step * step - gap * gap).sqrt()) / 2.0
}

pub fn Light.glow(self, column: Int, row: Int) -> F64 {
  1.0 / (1.0 + @distance(column, row) / half_glow_distance)
}

pub fn Light.glow_at(self, point: Point) -> F64 { @glow(point.x / cell_size, point.y / cell_size) }

// The light at a point where a stem may be. It's 0 in a sealed room, and 1 beside ordinary
// daylight.
pub fn Light.at(self, point: Point) -> F64 {
  var total = @glow_at(point)
  for opening in @openings {
    if is_in_sunbeam(point, opening, @room) { total += beam_strength * opening.brightness }
  }

  total
}

fn is_in_sunbeam(point: Point, opening: Opening, room: Room) -> Bool {
  start = point.pixels()
  back = -opening.sun
  (to_opening, _) = crossing(opening.area, start, back) else return false

  // Every leaf asks this every day, so most walls are ruled out by a quicker test first.
  near_ray = Rect.around(point, Point.nearest(start + back * to_opening)).padded(1)
  not room.walls.any(
    wall => wall.overlaps(near_ray)
      and crossing(wall, start, back) is some((entry, _))
      and entry < to_opening
  )
}

// The way that the glow comes from, as a unit vector. It's straight up where there's nothing to
// follow.
pub fn Light.source_direction(self, point: Point) -> Vec {
  column = point.x / cell_size
  row = point.y / cell_size
  here = @distance(column, row)
  vec2(
    descent(@distance(column - 1, row), here, @distance(column + 1, row)),
    descent(@distance(column, row - 1), here, @distance(column, row + 1)),
  ).normalize() else vec2(0.0, -1.0)
}

// How steeply the distance falls along one axis. It's negative if it falls toward `before`.
fn descent(before: F64, here: F64, after: F64) -> F64 {
  if min(before, after) >= here {
    0.0
  } else if before < after {
    before - here
  } else {
    here - after
  }
}

// How far a ray from `start` goes before it meets a wall or the room's edge.
pub fn beam_length(room: Room, start: Vec, direction: Vec) -> F64 {
  (_, to_edge) = crossing(room.bounds, start, direction) else return 0.0
  var length = to_edge
  for wall in room.walls {
    if crossing(wall, start, direction) is some((entry, _)) { length = min(length, entry) }
  }

  length
}

// The distances at which a ray enters and leaves `area`, or none if it misses.
pub fn crossing(area: Rect, start: Vec, direction: Vec) -> (F64, F64)? {
  var entry = 0.0, exit = F64.infinity()
  for axis, (low, high) in [(area.left, area.right), (area.top, area.bottom)] {
    to_low = to_pixels(low) - start.component(axis)
    to_high = to_pixels(high) - start.component(axis)
    speed = direction.component(axis)
    if speed != 0.0 {
      entry = max(entry, min(to_low / speed, to_high / speed))
      exit = min(exit, max(to_low / speed, to_high / speed))
    } else if to_low > 0.0 or to_high < 0.0 {
      return none
    }
  }

  if entry < exit { (entry, exit) } else { none }
}
