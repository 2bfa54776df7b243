// How a tip finds a pole and winds around it. The helix is seen from the side, so it's a wave that
// passes in front of the pole and behind it by turns.
import math { pi, tau }
import vectors { vec2 }
import ./light { beam_length }
import ./room { Room, Vec }
import ./scene { Pole }
import ./stems { segment_length }

// In pixels: the helix's radius, about how far it climbs with each segment, and how far off a
// circling tip finds a pole.
const radius = 7.5
const rise = 4.2
const reach = 38.0

// A stem this near to a pole is touching it.
const touch = radius + 1.0

// A tip that's making for a pole aims this far along it.
const lead = 4.0 * rise

const segments_per_turn = 11.0

// A tip feels its way along the helix by this part of a segment at a time.
const stride = 0.125

// A place on a helix. `course` is a unit vector along the pole, the way that the tip is going.
pub data Twine { pole: Pole, course: Vec, along: F64, angle: F64 }

pub fn Twine.position(self) -> Vec {
  @pole.foot + @pole.axis * @along + @pole.axis.perpendicular() * (radius * @angle.sin())
}

// Whether the segment that ends here is on the far side of the pole.
pub fn Twine.is_behind(self) -> Bool { (@angle - pi / segments_per_turn).cos() < 0.0 }

// Where a tip wants a pole to lead: to the light, and other things being equal, upward.
fn goal(toward_light: Vec) -> Vec { toward_light + vec2(0.0, -0.35) }

// The place that a tip at `tip` aims for, which is the first on the helix that's at least a segment
// away. It's none if the pole has ended or now leads well away from the light.
pub fn Twine.next(self, tip: Vec, toward_light: Vec) -> Twine? {
  if @course.dot(goal(toward_light)) < -0.6 { return none }

  var ahead = self
  while (ahead.position() - tip).length() < segment_length {
    ahead.along += stride * rise * @course.dot(@pole.axis)
    ahead.angle = (ahead.angle + stride * tau / segments_per_turn).floor_mod(tau)
    if not 0.0 <= ahead.along <= @pole.length { return none }
  }

  ahead
}

// How far along the pole its nearest point to `position` is.
fn nearest_along(pole: Pole, position: Vec) -> F64 {
  (position - pole.foot).dot(pole.axis).clamp(0.0, pole.length)
}

// Whether `position` is further on along the pole than this place.
pub fn Twine.is_passed_by(self, position: Vec) -> Bool {
  (position - @position()).dot(@course) > 0.0
}

fn nearest_point(pole: Pole, position: Vec) -> Vec {
  pole.foot + pole.axis * nearest_along(pole, position)
}

// Whether no wall lies between two points. With half a pixel of slack, `to` may be on a wall's
// face.
fn is_in_sight(room: Room, from: Vec, to: Vec) -> Bool {
  way = (to - from).normalize() else return true
  beam_length(room, from, way) > (to - from).length() - 0.5
}

fn is_within(distance: F64, pole: Pole, room: Room, position: Vec) -> Bool {
  nearest = nearest_point(pole, position)
  (nearest - position).length() <= distance and is_in_sight(room, position, nearest)
}

pub fn is_touching(pole: Pole, room: Room, position: Vec) -> Bool {
  is_within(touch, pole, room, position)
}

// Where a tip at `position` would join the best pole within `distance`. A pole is only worth taking
// if there's enough of it left on this side of any wall, and it leads the right way.
fn best_within(
  distance: F64,
  poles: [Pole],
  room: Room,
  position: Vec,
  toward_light: Vec,
) -> Twine? {
  twines = poles.filter_map(pole => {
    along = nearest_along(pole, position)
    is_forward = pole.axis.dot(goal(toward_light)) > 0.0
    remaining = if is_forward { pole.length - along } else { along }
    if remaining < lead or not is_within(distance, pole, room, position) { return none }
    course = if is_forward { pole.axis } else { -pole.axis }
    if not is_in_sight(room, position, nearest_point(pole, position) + course * lead) {
      return none
    }

    angle = ((position - pole.foot).dot(pole.axis.perpendicular()) / radius).clamp(-1.0, 1.0).asin()
    some(Twine { pole, course, along, angle })
  })

  twines.max_by(twine => twine.course.dot(goal(toward_light)))
}

// The grip of a tip at `position`. It keeps the one that it has, unless it touches a clearly better
// pole.
pub fn grip(
  current: Twine?,
  poles: [Pole],
  room: Room,
  position: Vec,
  toward_light: Vec,
) -> Twine? {
  touched = best_within(touch, poles, room, position, toward_light) else return current
  held = current else return touched
  is_better = (touched.course - held.course).dot(goal(toward_light)) > 0.1
  if is_better { touched } else { held }
}

// A unit vector toward a pole that a tip at `position` can reach by circling.
pub fn way_to_pole(poles: [Pole], room: Room, position: Vec, toward_light: Vec) -> Vec? {
  twine = try best_within(reach, poles, room, position, toward_light)
  (twine.pole.foot + twine.pole.axis * twine.along + twine.course * lead - position).normalize()
}
