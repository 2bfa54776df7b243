import ./glow { Glow }

// The rooms are 80 pixels square, with a window in the top left corner.
const side = 80
const window = Opening { area: Rect.of_pixels(0, 0, 20, 20), slant: 0, brightness: 1 }

fn room_with(walls: [Rect]) -> Room {
  Room { bounds: Rect.of_pixels(0, 0, side, side), walls: copy walls }
}

fn sealed_glow(room: Room, opening: Opening = window) -> Glow {
  Glow(Room { ..room, walls: room.walls + seals(room, [opening]) }, [opening])
}

const far_corner = Point { x: 750, y: 750 }

test "a gap is a crack if it's under 15 pixels, wherever it lies on the glow's grid" {
  (x, gap) = (each(0..=5), each(0..=21))
  left = if x == 0 { List<Rect>() } else { [Rect.of_pixels(0, 40, x, 3)] }
  room = room_with(left + [Rect.of_pixels(x + gap, 40, side - x - gap, 3)])
  expect sealed_glow(room).reaches(far_corner) == (gap >= 15)
}

test "between two corners, a gap is a crack if it's under 15 pixels both across and down" {
  (across, down) = (each(0..=16), each(0..=16))
  room = room_with([
    Rect.of_pixels(0, 52, 31, 3),
    Rect.of_pixels(31 + across, 49 - down, side - 31 - across, 3),
  ])
  expect sealed_glow(room).reaches(far_corner) == (across >= 15 or down >= 15)
}

test "a slit that an opening fills is only a crack if it's under 12 pixels" {
  (x, gap, depth) = (each(20..25), each(10..=16), each(20..25))
  room = room_with([Rect.of_pixels(0, 0, x, depth), Rect.of_pixels(x + gap, 0, 30, depth)])
  slit = Opening { ..window, area: Rect.of_pixels(x, 0, gap, depth) }
  expect sealed_glow(room, slit).reaches(far_corner) == (gap >= 12)
}

test "an opening in a narrower slit only counts if it sticks out far enough for a tip to touch" {
  (x, depth, stub) = (each(20..25), each(20..25), each(0..=12))
  room = room_with([Rect.of_pixels(0, 0, x, depth), Rect.of_pixels(x + 10, 0, 30, depth)])
  slit = Opening { ..window, area: Rect.of_pixels(x, 0, 10, depth + stub) }
  expect sealed_glow(room, slit).reaches(far_corner) == (stub >= 5)
}

test "a wall that's built of thin courses has no cracks" {
  room = room_with(List.filled_by(4, course => Rect.of_pixels(30, 60 + 5 * course, 20, 5)))
  expect sealed_glow(room) == Glow(room, [window])
}

type Coordinate = Int where 0 <= it < 80
type Length = Int where 1 <= it <= 50
data Block { x: Coordinate, y: Coordinate, length: Length, thickness: u8, is_upright: Bool }
type Blocks = List<Block> where it.size <= 10

fn Block.wall(self) -> Rect {
  thickness = 1 + Int(@thickness) % 8
  (width, height) = if @is_upright { (thickness, @length) } else { (@length, thickness) }
  Rect.of_pixels(@x, @y, min(width, side - @x), min(height, side - @y))
}

// Every place to which a shape can slide, a pixel at a time.
fn slide(take starts: List<Point>, fits: fn(Point) -> Bool) -> Set<Point> {
  var reached = Set<Point>(), waiting = starts
  while waiting.pop() is some(point) {
    if reached.has(point) or not fits(point) { continue }
    reached.add(point)
    for (dx, dy) in [(-10, 0), (10, 0), (0, -10), (0, 10)] {
      waiting.push(Point { x: point.x + dx, y: point.y + dy })
    }
  }

  reached
}

fn fits_ball_of_20(room: Room, middle: Point) -> Bool {
  room.bounds.padded(-100).has(middle) and room.walls.all(wall => {
    across = max(0, max(wall.left - middle.x, middle.x - wall.right))
    down = max(0, max(wall.top - middle.y, middle.y - wall.bottom))
    across * across + down * down >= 100 * 100
  })
}

fn fits_square_of_15(room: Room, middle: Point) -> Bool {
  square = Rect.around(middle, middle).padded(75)
  room.bounds.holds(square) and not room.walls.any(wall => wall.overlaps(square))
}

fn expect_only_cracks_sealed(walls: [Rect]) {
  room = room_with(walls.filter(wall => not wall.overlaps(window.area)))
  glow = sealed_glow(room)

  // The ball's middle may be over a seal's cell, so the glow need only reach one of the nine there.
  for middle in slide([Point { x: 100, y: 100 }], point => fits_ball_of_20(room, point)) {
    expect [-50, 0, 50].any(dx => {
      [-50, 0, 50].any(dy => glow.reaches(Point { x: middle.x + dx, y: middle.y + dy }))
    })
  }

  // A crack may cut across the window, so the square starts from wherever it overlaps that.
  middles = List.filled_by(side * side, i => Point { x: i % side * 10 + 5, y: i / side * 10 + 5 })
  starts = middles.filter(middle => window.area.padded(75).has(middle))
  reached = slide(starts, point => fits_square_of_15(room, point))
  for middle in middles {
    expect reached.has(middle) or not fits_square_of_15(room, middle) or not glow.reaches(middle)
  }
}

test "among any walls, the seals shut no way of 20 pixels, and leave none of under 15" (
  blocks: Blocks,
) {
  set_time_limit(120s)
  expect_only_cracks_sealed(blocks.map(block => block.wall()))
}

test "a seal between two corners leaves room to pass a third" {
  (x, y) = (each(25..30), each(25..30))
  expect_only_cracks_sealed([
    Rect.of_pixels(0, y + 14, x, 1),
    Rect.of_pixels(x + 14, y - 1, 1, 1),
    Rect.of_pixels(x + 20, y + 20, side - x - 20, 1),
  ])
}

test "a window that a crack cuts across shines on both sides of it" {
  walls = [Rect.of_pixels(4, 20, 2, 1), Rect.of_pixels(20, 1, 1, 5)]
  expect_only_cracks_sealed(walls)
  expect sealed_glow(room_with(walls)).reaches(far_corner)
}
