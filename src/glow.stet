// The glow that seeps from the openings, around corners, and fades with the distance that it has
// come. It's worked out on a grid of square cells.
import vectors { vec2 }
import ./room { Point, Rect, Room, Vec, clearance, to_pixels }
import ./scene { Opening }

// With cells no wider than the clearance, a stem is never in a cell that a wall touches.
pub const cell_size = clearance

// The glow of ordinary daylight falls to half over this many pixels.
const half_glow_distance = 250.0

pub type Glow {
  pub readonly columns: Int,
  pub readonly rows: Int,
  // For each cell, how many pixels the light has come, or infinity if none arrives. A dim opening
  // starts above 0 and a bright one below, so one grid serves them all.
  distances: List<F64>,
}

data Arrival { distance: F64, column: Int, row: Int }

fn is_earlier(a: Arrival, b: Arrival) -> Bool { a.distance < b.distance }

pub fn Glow.new(room: Room, openings: [Opening]) -> Glow {
  columns = room.bounds.right.ceil_div(cell_size)
  rows = room.bounds.bottom.ceil_div(cell_size)
  var glow = Glow { columns, rows, distances: List.filled(columns * rows, F64.infinity()) }

  var is_solid = List.filled(columns * rows, false)
  for wall in room.walls {
    each_cell(wall, (column, row) => is_solid[row * columns + column] = true)
  }

  var front = Heap<Arrival>()
  for opening in openings {
    distance = half_glow_distance * (1.0 / opening.brightness - 1.0)
    each_cell(
      opening.area,
      (column, row) => front.push(Arrival { distance, column, row }, is_earlier),
    )
  }

  // This is the fast marching method: cells are settled in the order that the light reaches them.
  while front.pop(is_earlier) is some(arrival) {
    cell = arrival.row * columns + arrival.column
    if is_solid[cell] or glow.distances[cell].is_finite() { continue }
    glow.distances[cell] = arrival.distance
    for (dx, dy) in [(-1, 0), (1, 0), (0, -1), (0, 1)] {
      column = arrival.column + dx
      row = arrival.row + dy
      if glow.has_cell(column, row) and not glow.distance(column, row).is_finite() {
        front.push(Arrival { distance: glow.estimate(column, row), column, row }, is_earlier)
      }
    }
  }

  glow
}

fn each_cell(area: Rect, visit: fn(Int, Int)) {
  for row in area.top / cell_size..area.bottom.ceil_div(cell_size) {
    for column in area.left / cell_size..area.right.ceil_div(cell_size) { visit(column, row) }
  }
}

fn Glow.has_cell(self, column: Int, row: Int) -> Bool {
  0 <= column < @columns and 0 <= row < @rows
}

fn Glow.distance(self, column: Int, row: Int) -> F64 {
  if @has_cell(column, row) { @distances[row * @columns + column] } else { F64.infinity() }
}

// The distance at which a straight wave that has passed a cell's neighbors reaches that cell.
fn Glow.estimate(self, column: Int, row: Int) -> F64 {
  step = to_pixels(cell_size)
  across = min(@distance(column - 1, row), @distance(column + 1, row))
  down = min(@distance(column, row - 1), @distance(column, row + 1))
  gap = (across - down).abs()
  if gap >= step { return min(across, down) + step }
  (across + down + (2.0 * step * step - gap * gap).sqrt()) / 2.0
}

pub fn Glow.in_cell(self, column: Int, row: Int) -> F64 {
  1.0 / (1.0 + @distance(column, row) / half_glow_distance)
}

pub fn Glow.at(self, point: Point) -> F64 { @in_cell(point.x / cell_size, point.y / cell_size) }

pub fn Glow.reaches(self, point: Point) -> Bool { @at(point) > 0.0 }

// The way that the glow comes from, as a unit vector. It's straight up where there's nothing to
// follow.
pub fn Glow.source_direction(self, point: Point) -> Vec {
  column = point.x / cell_size
  row = point.y / cell_size
  here = @distance(column, row)
  vec2(
    descent(@distance(column - 1, row), here, @distance(column + 1, row)),
    descent(@distance(column, row - 1), here, @distance(column, row + 1)),
  ).normalize() else vec2(0.0, -1.0)
}

// How steeply the distance falls along one axis. It's negative if it falls toward `before`.
fn descent(before: F64, here: F64, after: F64) -> F64 {
  if min(before, after) >= here {
    0.0
  } else if before < after {
    before - here
  } else {
    here - after
  }
}
