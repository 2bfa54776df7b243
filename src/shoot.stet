// How one growing tip behaves: it heads for the light, circles in search of a support or a
// wall to hold it, and droops if it finds none. A shoot only proposes where to go. The plant pays
// for each step, and the stems refuse any that would touch a wall.
import math { tau }
import random { Rng }
import vectors { vec2 }
import ./light { Light }
import ./room { Point, Room, Vec }
import ./scene { Scene }
import ./stems { Stems, segment_length }
import ./support { Support }
import ./tree { Id, Tick }
import ./twine { Twine, grip, is_touching, way_to_support }

// Every so many segments along a shoot, there's a leaf with a sleeping bud beside it.
pub const bud_spacing = 5

// A segment can bend for this many ticks, unless something holds its shoot first.
pub const soft_ticks = 26

// The last few segments sweep the tip from side to side, each by up to this many radians.
const circling_segments = 9
const circling_bend = 0.13
const ticks_per_circle = 11.0

// How far a soft segment gives in a tick, in radians for each pixel of leverage that it bears.
const sag_rate = 1.1e-5

// In segments since a shoot was last held: where a tip starts to tire, where it only hangs, and
// where it gives up.
const tiring_span = 10
const hanging_span = 23
const longest_span = 42

// A shoot also gives up after this many segments that brought it no nearer to the light.
const longest_detour = 60

// How near a wall has to be, in pixels, to hold a stem, and for a circling tip to find it.
const wall_touch = 8.0
const wall_reach = 28.0

pub const up = vec2(0.0, -1.0)

// A segment that can still bend. `heading` is the way that it would point without the circling.
data Joint { id: Id, heading: Vec, born: Tick }

pub type Shoot {
  pub readonly tip: Id,
  pub readonly length: Int = 0,  // in segments
  pub readonly span: Int,        // the segments since a support or a wall last held it
  full_length: Int?,             // A side shoot stops at this length, but a leader has none.
  best_lure: F64 = 0.0,
  detour: Int = 0,  // the segments since it was on a support or at its best lure
  heading: Vec,
  wander: F64 = 0.0,       // how sharply it's veering, in radians for each segment
  soft: List<Joint> = [],  // from the oldest to the tip
  twine: Twine? = none,
  used_supports: List<Frozen<Support>> = [],  // those that it has let go of by itself
  lost_grips: List<Twine> = [],               // the places where it has come off a support
  phase: F64,                                 // where the tip is in its circle
  swing: F64 = 0.0,                           // how far the circling has turned the tip, in radians
}

// A place where the next segment could end.
pub data Step { to: Point, heading: Vec, kind: StepKind }
pub type StepKind = ahead | turned_aside | twining(Twine)

pub fn Step.is_behind_pole(self) -> Bool { @kind is :twining(twine) and twine.is_behind() }

// Where a shoot starts. It carries on the span of the stem that it grows from.
pub data Origin { bud: Id, position: Vec, heading: Vec, span: Int }

// A leader is a shoot that goes on for as long as it can.
pub fn Shoot.leader(origin: Origin, edit rng: Rng) -> Shoot {
  Shoot {
    tip: origin.bud,
    span: min(origin.span, hanging_span),
    full_length: none,
    heading: origin.heading,
    phase: tau * rng.float(),
  }
}

// A side shoot is short, and turns away from the support that its parent is on.
pub fn Shoot.side(origin: Origin, supports: [Frozen<Support>], room: Room, edit rng: Rng) -> Shoot {
  var shoot = Shoot.leader(origin, edit rng)
  shoot.full_length = bud_spacing * rng.between(2, 7) + 2
  shoot.used_supports = supports.filter(support => is_touching(support, room, origin.position))
  shoot
}

pub fn Shoot.is_leader(self) -> Bool { @full_length is none }

pub fn turned(direction: Vec, radians: F64) -> Vec {
  direction.rotate(vec2(radians.cos(), radians.sin()))
}

pub fn Shoot.is_exhausted(self) -> Bool {
  @span >= longest_span or @detour >= longest_detour or @full_length == @length
}

// Moves the soft segments through one tick of drooping and circling.
pub fn Shoot.sway(edit self, edit stems: Stems, now: Tick) {
  @phase = (@phase + tau / ticks_per_circle).floor_mod(tau)
  @soft.retain(joint => now - joint.born <= soft_ticks)
  first = @soft.first() else return @stiffen()
  var position = stems.pose(first.id).from.pixels()

  var sag = 0.0, swing = 0.0, ends = List<Point>()
  for i in 0..@soft.size {
    sag += sag_rate * leverage(@soft[i..])
    @soft[i].heading = sagged(@soft[i].heading, sag)

    // The bend runs up the stem as a wave, which is how a circle looks from the side.
    from_tip = @soft.size - i
    if from_tip <= circling_segments {
      swing += circling_bend * (@phase + 0.25 * F64(from_tip)).sin()
    }

    position += turned(@soft[i].heading, swing) * segment_length
    ends.push(Point.nearest(position))
  }

  // A shoot that runs into a wall stays leaning on it.
  if not stems.bend(@soft.map(joint => joint.id), ends, now) { return @stiffen() }
  @heading = sagged(@heading, sag)
  @swing = swing
}

// Weight turns a segment until it hangs straight down, but no further.
fn sagged(heading: Vec, radians: F64) -> Vec {
  if heading.y > 0.0 and heading.x * radians <= 0.0 { heading } else { turned(heading, radians) }
}

// How far these segments reach out to the right of their foot, added up, in pixels.
fn leverage(joints: [Joint]) -> F64 {
  var reach = 0.0, total = 0.0
  for joint in joints {
    reach += joint.heading.x * segment_length
    total += reach
  }

  total
}

// Leaves every segment as it now stands, for good.
fn Shoot.stiffen(edit self) {
  @soft.clear()
  @heading = turned(@heading, @swing)
  @swing = 0.0
}

// Where the tip would like to go, by the light, its own weight and any hold that it has found.
// The longer the answer, the more sharply it turns.
fn Shoot.pull(self, end: Point, toward_light: Vec, room: Room, supports: [Frozen<Support>]) -> Vec {
  if way_to_support(supports, room, end.pixels(), toward_light) is some(way) { return way * 2.2 }

  // A side shoot arches out first, or it would only run along the wall beside its parent.
  may_cling = @is_leader() or @length > hanging_span
  if may_cling
      and room.way_to_wall(end, wall_reach) is some(way)
      and @way_along_wall(way, toward_light) is some(forward) {
    // The circling goes on, so the stem crosses the wall in scallops.
    return forward * 2.2 + way * (0.9 + 1.6 * @phase.sin())
  }

  tiredness = (F64(@span - tiring_span) / F64(hanging_span - tiring_span)).clamp(0.0, 1.0)

  // A tired tip topples to the side that it leans to.
  sideways = @heading.x.sign() * if @heading.y < 0.0 { 1.2 } else { 0.4 }
  (toward_light + up * 0.5).mix(vec2(sideways, 1.8), tiredness)
}

// Which way the tip follows a wall. It lets go when the light is nearly straight out from the wall,
// and leaves a floor sooner.
fn Shoot.way_along_wall(self, way_to_wall: Vec, toward_light: Vec) -> Vec? {
  along = way_to_wall.perpendicular()
  is_floor = way_to_wall.y > 0.9
  if toward_light.dot(way_to_wall) > if is_floor { -0.3 } else { -0.8 } {
    return along * along.dot(toward_light + up * 0.3).sign()
  }

  // One that has fallen back to the floor runs on in search of a hold, instead of trying the same
  // spot again.
  if is_floor and @detour > 5 { along * along.dot(@heading).sign() } else { none }
}

// A tip that a wall pushes off its support may take hold again further on. But it never goes back,
// or it would tie itself in knots.
fn Shoot.may_take(self, support: Frozen<Support>, position: Vec) -> Bool {
  @twine?.support != support
    and not @used_supports.has(support)
    and @lost_grips.all(lost => lost.support != support or lost.is_passed_by(position))
}

// The steps that the tip would take from `end`, best first: on around its support, straight ahead,
// or turned aside because a wall is in the way.
pub fn Shoot.options(
  edit self,
  end: Point,
  scene: Scene,
  light: Light,
  edit rng: Rng,
) -> List<Step> {
  toward_light = light.lure_direction(end)
  supports = scene.supports.filter(support => @may_take(support, end.pixels()))
  var steps = List<Step>()
  held = grip(@twine, supports, scene.room, end.pixels(), toward_light)
  onward = held?.next(end.pixels(), toward_light)
  if @twine is some(had) and onward?.support != had.support { @used_supports.push(had.support) }
  if onward is some(twine) {
    way = (twine.position() - end.pixels()).normalize() else panic("it's at least a segment away")
    steps.push(Step { ..step_from(end, way, :twining(twine)), heading: twine.course() })
  }

  @wander = 0.7 * @wander + 0.16 * (rng.float() - 0.5)
  steered =
    (@heading + @pull(end, toward_light, scene.room, supports) * 0.14).normalize() else @heading
  ahead = turned(steered, @wander + @swing)
  steps.push(step_from(end, ahead, :ahead))

  aside = List.filled_by(21, i => turned(ahead, F64(i - 10) * 0.26))
  for heading in aside.sorted_by(each => -each.dot(ahead + toward_light * 0.8)) {
    steps.push(step_from(end, heading, :turned_aside))
  }

  steps
}

fn step_from(end: Point, heading: Vec, kind: StepKind) -> Step {
  Step { to: Point.nearest(end.pixels() + heading * segment_length), heading, kind }
}

// Makes the new segment `id` the tip.
pub fn Shoot.advance(edit self, id: Id, step: Step, room: Room, light: Light, now: Tick) {
  @tip = id
  @length += 1
  @heading = turned(step.heading, -@swing)
  @soft.push(Joint { id, heading: @heading, born: now })
  if @twine is some(had) and step.kind is not :twining(_) { @lost_grips.push(had) }
  @twine = if step.kind is :twining(twine) { twine } else { none }

  lure = light.lure(step.to)
  @detour = if lure > @best_lure or @twine is not none { 0 } else { @detour + 1 }
  @best_lure = max(@best_lure, lure)

  is_held = @twine is not none or room.way_to_wall(step.to, wall_touch) is not none
  @span = if is_held { 0 } else { @span + 1 }
  if is_held or step.kind is :turned_aside { @stiffen() }
}
