// Finds the cracks, which are the gaps that light gets through but a vine shouldn't make for.
import ./room { Point, Rect, Room, clearance, units_per_pixel }
import ./scene { Opening }

// A stem can squeeze into a gap of 12 pixels, but needs 15 to be sure of getting through.
const narrowest_entry = 12 * units_per_pixel
const narrowest_way = 15 * units_per_pixel

// A line across one end of a crack, from just inside one wall to just inside the other.
data Mouth { from: Point, to: Point }

// Thin walls that would shut every crack, and leave every wider way open.
pub fn seals(room: Room, openings: [Opening]) -> List<Rect> {
  sides = (room.walls + edges(room.bounds)).sorted_by(side => side.left)
  var found = Set<Rect>()
  for i, side in sides {
    for other in sides[i + 1..] {
      if other.left - side.right >= narrowest_way { break }
      gap = gap_between(side, other)
      if not 0 < gap < narrowest_way { continue }
      for mouth in mouths(side, other) { found.extend(mouth.seal(gap, openings)) }
    }
  }

  found.map(box => room.bounds.clipped(box))
}

// The room's edges, as walls that lie just outside it.
fn edges(bounds: Rect) -> List<Rect> {
  outer = bounds.padded(units_per_pixel)
  [
    Rect { ..outer, right: bounds.left },
    Rect { ..outer, left: bounds.right },
    Rect { ..outer, bottom: bounds.top },
    Rect { ..outer, top: bounds.bottom },
  ]
}

// The side of the largest square that passes between two walls, since a stem's clearance is square.
fn gap_between(a: Rect, b: Rect) -> Int {
  max(max(b.left - a.right, a.left - b.right), max(b.top - a.bottom, a.top - b.bottom))
}

// Between two corners, both mouths are the same. They're set in from the walls' outlines, so that
// nothing sticks out of a gap that a third wall fills.
fn mouths(a: Rect, b: Rect) -> List<Mouth> {
  (near, far) = (a.padded(-1), b.padded(-1))
  [Point { x: far.left, y: far.top }, Point { x: far.right, y: far.bottom }].map(corner => {
    from = near.nearest_to(corner)
    Mouth { from, to: far.nearest_to(from) }
  })
}

fn Mouth.point(self, step: Int, steps: Int) -> Point {
  Point {
    x: @from.x + (@to.x - @from.x) * step / steps,
    y: @from.y + (@to.y - @from.y) * step / steps,
  }
}

// The boxes that shut one end of a crack that's `gap` wide.
fn Mouth.seal(self, gap: Int, openings: [Opening]) -> List<Rect> {
  // One box around the whole of a slanting mouth could block a way beside it.
  steps = 8
  row = List.filled_by(steps, i => Rect.around(@point(i, steps), @point(i + 1, steps)).padded(1))

  middle = @point(1, 2)
  opening = openings.first_where(each => each.area.has(middle)) else return row

  // A tip only has to get into a slit that an opening fills.
  if gap >= narrowest_entry { return [] }

  // If it can't, it can't touch what sticks out by less than its clearance, either.
  stub = Rect.around(middle, middle).padded(clearance)
  tiles = openings.filter(each => each.is_like(opening) and each.area.overlaps(stub))
  if is_covered(stub, tiles) { row } else { row + [stub] }
}

// Openings lie on whole pixels, so a look at every half pixel finds any gap between them.
fn is_covered(area: Rect, openings: [Opening]) -> Bool {
  for y in area.top..=area.bottom by units_per_pixel / 2 {
    for x in area.left..=area.right by units_per_pixel / 2 {
      if not openings.any(opening => opening.area.has(Point { x, y })) { return false }
    }
  }

  true
}
