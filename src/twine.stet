// How a tip finds a support and winds around it. The helix is seen from the side, so it's a wave
// that passes in front of the support and behind it by turns.
import math { pi, tau }
import vectors { vec2 }
import ./room { Room, Vec }
import ./stems { segment_length }
import ./support { Support }

// In pixels: the helix's radius, about how far it climbs with each segment, and how far off a
// circling tip finds a support.
const radius = 7.5
const rise = 4.2
const reach = 38.0

// A stem this near to a support is touching it.
const touch = radius + 1.0

// A tip that's making for a support aims this far along it.
const lead = 4.0 * rise

const segments_per_turn = 11.0

// A tip feels its way along the helix by this part of a segment at a time.
const stride = 0.125

// A place on a helix. `sense` is 1 if the tip is going toward the support's end, and -1 if not.
pub data Twine { support: Frozen<Support>, sense: F64, along: F64, angle: F64 }

// A unit vector along the support, the way that the tip is going.
pub fn Twine.course(self) -> Vec { @support.axis_at(@along) * @sense }

pub fn Twine.position(self) -> Vec {
  @support.point_at(@along) + @support.axis_at(@along).perpendicular() * (radius * @angle.sin())
}

// Whether the segment that ends here is on the far side of the support.
pub fn Twine.is_behind(self) -> Bool { (@angle - pi / segments_per_turn).cos() < 0.0 }

// Where a tip wants a support to lead: to the light, and other things being equal, upward.
fn goal(toward_light: Vec) -> Vec { toward_light + vec2(0.0, -0.35) }

// The place that a tip at `tip` aims for, which is the first on the helix that's at least a segment
// away. It's none if the support has ended or now leads well away from the light.
pub fn Twine.next(self, tip: Vec, toward_light: Vec) -> Twine? {
  if @course().dot(goal(toward_light)) < -0.6 { return none }

  var ahead = self
  while (ahead.position() - tip).length() < segment_length {
    ahead.along += stride * rise * @sense
    ahead.angle = (ahead.angle + stride * tau / segments_per_turn).floor_mod(tau)
    if not 0.0 <= ahead.along <= @support.length { return none }
  }

  ahead
}

// Whether `position` is further on along the support than this place. Far from here, the support
// may have turned.
pub fn Twine.is_passed_by(self, position: Vec) -> Bool {
  gain = (@support.nearest_along(position) - @along) * @sense
  if gain.abs() > lead { gain > 0.0 } else { (position - @position()).dot(@course()) > 0.0 }
}

// Whether no wall lies between two points. With half a pixel of slack, `to` may be on a wall's
// face.
fn is_in_sight(room: Room, from: Vec, to: Vec) -> Bool {
  way = (to - from).normalize() else return true
  room.distance_to_wall(from, way) > (to - from).length() - 0.5
}

fn is_within(distance: F64, place: Vec, room: Room, position: Vec) -> Bool {
  (place - position).length() <= distance and is_in_sight(room, position, place)
}

pub fn is_touching(support: Frozen<Support>, room: Room, position: Vec) -> Bool {
  is_within(touch, support.point_at(support.nearest_along(position)), room, position)
}

// Where a tip at `position` would join the best support within `distance`. A support is only worth
// taking if there's enough of it left on this side of any wall, and it leads the right way.
fn best_within(
  distance: F64,
  supports: [Frozen<Support>],
  room: Room,
  position: Vec,
  toward_light: Vec,
) -> Twine? {
  twines = supports.filter_map(support => {
    along = support.nearest_along(position)
    nearest = support.point_at(along)
    if not is_within(distance, nearest, room, position) { return none }

    axis = support.axis_at(along)
    sense = if axis.dot(goal(toward_light)) > 0.0 { 1.0 } else { -1.0 }
    remaining = if sense > 0.0 { support.length - along } else { along }
    if remaining < lead or not is_in_sight(room, position, nearest + axis * sense * lead) {
      return none
    }

    angle = ((position - nearest).dot(axis.perpendicular()) / radius).clamp(-1.0, 1.0).asin()
    some(Twine { support, sense, along, angle })
  })

  twines.max_by(twine => twine.course().dot(goal(toward_light)))
}

// The grip of a tip at `position`. It keeps the one that it has, unless it touches a clearly better
// support.
pub fn grip(
  current: Twine?,
  supports: [Frozen<Support>],
  room: Room,
  position: Vec,
  toward_light: Vec,
) -> Twine? {
  touched = best_within(touch, supports, room, position, toward_light) else return current
  held = current else return touched
  is_better = (touched.course() - held.course()).dot(goal(toward_light)) > 0.1
  if is_better { touched } else { held }
}

// A unit vector toward a support that a tip at `position` can reach by circling.
pub fn way_to_support(
  supports: [Frozen<Support>],
  room: Room,
  position: Vec,
  toward_light: Vec,
) -> Vec? {
  twine = try best_within(reach, supports, room, position, toward_light)
  (twine.support.point_at(twine.along) + twine.course() * lead - position).normalize()
}
