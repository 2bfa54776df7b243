// How much light reaches each part of the room, before any leaf shades it.
//
// Each opening casts a straight sunbeam, and also a glow that seeps around corners and fades with
// the distance that it has come. The glow is what leads a vine through a room with no view of the
// sky, though a tip prefers the part of it that has come through no crack.
import ./cracks
import ./glow { Glow }
import ./room { Point, Rect, Room, Vec }
import ./scene { Opening }

// What a sunbeam adds, as a part of its opening's brightness.
const beam_strength = 0.6

// Glow that has come through a crack counts for less as a lure than the faintest that hasn't.
// This is a power of two, so it rounds nothing.
const crack_lure = 0.5.powi(40)

pub type Light {
  pub readonly glow: Glow,
  sealed_glow: Glow?,  // what it would be with the cracks shut, if the room has any
  room: Room,
  openings: List<Opening>,
}

pub fn Light.new(room: Room, openings: [Opening]) -> Light {
  seals = cracks.seals(room, openings)
  sealed_room = Room { ..room, walls: room.walls + seals }
  Light {
    glow: Glow(room, openings),
    sealed_glow: if seals.is_empty() { none } else { Glow(sealed_room, openings) },
    room,
    openings: copy openings,
  }
}

// The light at a point where a stem may be. It's 0 in a sealed room, and 1 beside ordinary
// daylight.
pub fn Light.at(self, point: Point) -> F64 {
  // Of the sunbeams that have one slant, only the brightest counts.
  var beams = List<Opening>()
  for opening in @openings {
    if not is_in_sunbeam(point, opening, @room) { continue }
    if beams.find_where(beam => beam.slant == opening.slant) is some(same) {
      beams[same].brightness = max(beams[same].brightness, opening.brightness)
    } else {
      beams.push(opening)
    }
  }

  var total = @glow.at(point)
  for beam in beams { total += beam_strength * beam.brightness }
  total
}

fn is_in_sunbeam(point: Point, opening: Opening, room: Room) -> Bool {
  start = point.pixels()
  back = -opening.sun()
  (to_opening, _) = opening.area.crossing(start, back) else return false

  // Every leaf asks this every day, so most walls are ruled out by a quicker test first.
  near_ray = Rect.around(point, Point.nearest(start + back * to_opening)).padded(1)
  not room.walls.any(
    wall => wall.overlaps(near_ray)
      and wall.crossing(start, back) is some((entry, _))
      and entry < to_opening
  )
}

// The way that the glow comes from, as a unit vector.
pub fn Light.source_direction(self, point: Point) -> Vec { @glow.source_direction(point) }

// How good a place is for getting to an opening. Whatever chooses the vine's way goes by the lure,
// and whatever feeds it or shows it goes by the light.
pub fn Light.lure(self, point: Point) -> F64 {
  sealed = @sealed_glow else return @glow.at(point)
  if sealed.reaches(point) { sealed.at(point) } else { @glow.at(point) * crack_lure }
}

// The way to an opening, as a unit vector. It only leads to a crack if there's no other way.
pub fn Light.lure_direction(self, point: Point) -> Vec {
  if @sealed_glow is some(sealed) and sealed.reaches(point) {
    sealed.source_direction(point)
  } else {
    @glow.source_direction(point)
  }
}
