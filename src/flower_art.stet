// Draws the scarlet flowers that show where the vine has found good light. They cost no energy, and
// change nothing in how it grows. All lengths are in tenths of a pixel.
import ./canopy { Leaf }
import ./light { Light }
import ./plant { Plant }
import ./room { Point }
import ./timeline { Key, Timeline, go_on }
import ./tree { ticks_per_day }

pub const definitions = """
  <g id='flower'>
  <path d='M0 0Q30 -25 45 -80M22 -24L85 -25' fill='none' stroke='#7fbf4d' stroke-width='10'/>
  <g fill='#f0442e' stroke='#8e1c1c' stroke-width='6'>
  <path d='M45 -70C-15 -85 5 -160 48 -132C90 -165 112 -85 45 -70Z'/>
  <path d='M80 -25C85 -85 155 -70 132 -30C165 5 95 35 80 -25Z'/>
  </g>
  <circle cx='47' cy='-92' r='14' fill='#ffc27a'/><circle cx='100' cy='-27' r='12' fill='#ffc27a'/>
  </g>

  """

const flowering_light = 0.7

// By this age a segment has stopped moving, so its flowers can stay in one place.
const days_to_flower = 7

pub fn draw(plant: Plant, light: Light, timeline: Timeline) -> Text {
  var svg = ""
  for i, leaf in plant.leaves {
    at = plant.stems.end(leaf.segment)
    is_in_the_open = plant.stems.room.is_clear_at(Point.nearest(at.pixels() - leaf.direction * 8.0))
    if i % 3 == 0 and is_in_the_open and light.at(at) >= flowering_light {
      svg.add(draw_flowers(leaf, plant, timeline))
    }
  }

  svg
}

// The flowers are on the other side of the stem from the leaf.
fn draw_flowers(leaf: Leaf, plant: Plant, timeline: Timeline) -> Text {
  opening = plant.stems.born(leaf.segment) + days_to_flower * ticks_per_day
  opened = opening + 3 * ticks_per_day
  died = plant.tree.died_at(leaf.segment)
  if opened > (died else plant.now) { return "" }

  var scales: List<Key> = [(opening, "0"), (opened, "1")]
  if died is some(tick) { go_on(edit scales, tick, [(1, "0")]) }
  size = timeline.value(scales)
  if timeline.omits(size) { return "" }

  at = plant.stems.end(leaf.segment)
  degrees = (-leaf.direction.y).atan2(-leaf.direction.x).to_degrees().to_fixed(0)
  "<g transform='translate({at.x} {at.y}) rotate({degrees})'>"
    + "<use href='#flower' transform='scale({size})'>{timeline.transform("scale", scales)}</use></g>\n"
}
