// The leaves, and the shade that they cast on each other and on buds.
import ./room { Vec }
import ./tree { Id }

// A leaf grows from the far end of `segment`. `direction` is a unit vector along its midrib, and
// `length` is in pixels.
pub data Leaf { segment: Id, direction: Vec, length: F64 }

// A leaf's shadow is a strip this long and wide, in pixels. Beyond it, the glow has closed in
// again.
const shadow_length = 80.0
const shadow_width = 22.0

// The part of the light that gets through a leaf.
const leaf_transmission = 0.6

// The middles of the living leaves, filed by squares of the room.
pub type Canopy { squares: Map<(Int, Int), List<Vec>> }

const square_size = shadow_length + shadow_width

fn square_of(position: Vec) -> (Int, Int) {
  column = (position.x / square_size).floor().to_int() else panic("a position is finite")
  row = (position.y / square_size).floor().to_int() else panic("a position is finite")
  (column, row)
}

pub fn Canopy.new(middles: [Vec]) -> Canopy {
  var canopy = Canopy { squares: Map() }
  for middle in middles {
    canopy.squares.get_or_insert(square_of(middle), []).push(middle)
  }

  canopy
}

// The part of the light, from 0 to 1, that gets past the leaves between `position` and its source.
pub fn Canopy.exposure(self, position: Vec, toward_light: Vec) -> F64 {
  leaf_transmission.powi(@count_near(position, offset => shades(offset, toward_light)))
}

// How many leaves are within two leaves' lengths of `position`.
pub fn Canopy.crowding(self, position: Vec) -> Int {
  @count_near(position, offset => offset.length() < 45.0)
}

// Counts the leaves whose offset from `position` passes a test, which none a whole square away may.
fn Canopy.count_near(self, position: Vec, counts: fn(Vec) -> Bool) -> Int {
  (column, row) = square_of(position)
  var total = 0
  for y in row - 1..=row + 1 {
    for x in column - 1..=column + 1 {
      middles = @squares.get((x, y)) else continue
      total += middles.count(middle => counts(middle - position))
    }
  }

  total
}

// A leaf's own offset is zero, so it doesn't shade itself.
fn shades(offset: Vec, toward_light: Vec) -> Bool {
  0.0 < offset.dot(toward_light) < shadow_length
    and offset.cross(toward_light).abs() < shadow_width / 2.0
}
