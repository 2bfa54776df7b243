// How one growing tip behaves. A shoot only proposes where to go: the plant pays for each step, and
// the stems refuse any that would touch a wall.
import random { Rng }
import vectors { vec2 }
import ./light { Light }
import ./room { Point, Vec }
import ./tree { Id }

// In pixels.
const segment_length = 5.0

const up = vec2(0.0, -1.0)

pub type Shoot {
  pub readonly tip: Id,
  pub readonly length: Int = 0,  // in segments
  heading: Vec,
  wander: F64 = 0.0,  // how sharply it's veering, in radians for each segment
}

// A place where the next segment could end.
pub data Step { to: Point, heading: Vec }

pub fn Shoot.new(bud: Id, heading: Vec) -> Shoot { Shoot { tip: bud, heading } }

pub fn turned(direction: Vec, radians: F64) -> Vec {
  direction.rotate(vec2(radians.cos(), radians.sin()))
}

// The steps that the tip would take from `end`, best first. All but the first turn aside, for when
// a wall is in the way.
pub fn Shoot.options(edit self, end: Point, light: Light, edit rng: Rng) -> List<Step> {
  @wander = 0.8 * @wander + 0.1 * (rng.float() - 0.5)
  toward_light = light.source_direction(end)
  pull = toward_light + up * 0.4
  ahead = turned((@heading + pull * 0.14).normalize() else @heading, @wander)

  aside = List
    .filled_by(15, i => turned(ahead, F64(i - 7) * 0.26))
    .sorted_by(heading => -heading.dot(ahead + toward_light * 0.8))
  var headings: List<Vec> = [ahead]
  headings.extend(aside)
  headings.map(heading => Step {
    to: Point.nearest(end.pixels() + heading * segment_length),
    heading,
  })
}

// Makes the new segment `id` the tip.
pub fn Shoot.advance(edit self, id: Id, step: Step) {
  @tip = id
  @length += 1
  @heading = step.heading
}
