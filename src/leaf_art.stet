// Draws the leaves as they unfold and ride on their stems. All lengths are in tenths of a pixel.
import vectors { vec2 }
import ./canopy { Leaf }
import ./light { Light }
import ./plant { Plant }
import ./room { Point, units_per_pixel }
import ./timeline { Key, Timeline, go_on, last, stages }
import ./tree { Tick, ticks_per_day }

// A heart-shaped bean leaf on its stalk, pointing right. It takes its color from where it's used.
const drawn_length = 300.0
pub const definitions = """
  <g id='leaf'>
  <path d='M0 -5H90V5H0Z'/>
  <path d='M85 0C45 -45 85 -105 150 -92S245 -25 300 0C245 25 215 79 150 92S45 45 85 0Z'/>
  <path d='M85 0H300C245 25 215 79 150 92S45 45 85 0Z' fill='#021' fill-opacity='.22'/>
  <path d='M85 0H270M100 0L140 -62M100 0L140 62M155 0L195 -42M155 0L195 42' fill='none' stroke='#efc' stroke-opacity='.3' stroke-width='6'/>
  </g>

  """

// A leaf comes out folded along its midrib, and then opens. Each stage has its day, and the parts
// of the full length and width.
const unfolding = [(0, 0.0, 0.0), (1, 0.3, 0.08), (3, 0.72, 0.3), (5, 0.93, 0.85), (8, 1.0, 1.0)]

const young_color = "#b4e86a"

// From a leaf in the dark to one in the sun.
const greens = ["#275f3c", "#2e703e", "#37803e", "#43913d", "#52a13c", "#66b23f", "#7cc043"]

// A withered leaf turns yellow and then brown, and hangs on for some days before it falls.
const dying_colors = [(2, "#c4b544"), (5, "#96642f")]
const days_to_fall = 4

// In pixels for each tick.
const falling_speed = 9.0

pub fn draw(plant: Plant, light: Light, timeline: Timeline) -> Text {
  plant.leaves.map(leaf => draw_leaf(leaf, plant, light, timeline)).join("")
}

fn draw_leaf(leaf: Leaf, plant: Plant, light: Light, timeline: Timeline) -> Text {
  var places: List<Key> = plant.stems.moving_ticks([leaf.segment]).map(tick => {
    end = plant.stems.pose_at(leaf.segment, tick).to
    (tick, "{end.x} {end.y}")
  })

  born = plant.stems.born(leaf.segment)
  sizes = unfolding.map(((days, length, width)) => (days, scale(leaf, length, width)))
  died = plant.tree.died_at(leaf.segment)
  var scales = stages(born, died else plant.now, sizes.map(((days, size)) => (days, size[..])))
  var colors = stages(born, died else plant.now, [
    (0, young_color),
    (3, "#86c94f"),
    (7, green(leaf, plant, light)),
  ])

  if plant.tree.withered_at[leaf.segment] is some(withered) {
    go_on(edit colors, withered, dying_colors)
  }

  if falling_tick(leaf, plant) is some(start) {
    landed = fall(edit places, leaf, start, plant)
    go_on(edit scales, landed, [(2, "0 0")])
  }

  current_size = timeline.value(scales)
  if timeline.omits(current_size) { return "" }
  degrees = leaf.direction.y.atan2(leaf.direction.x).to_degrees().to_fixed(0)

  "<g transform='translate({timeline.value(places)})'>{timeline.transform("translate", places)}"
    + "<g transform='rotate({degrees})'>"
    + "<use href='#leaf' transform='scale({current_size})' fill='{timeline.value(colors)}'>"
    + timeline.transform("scale", scales)
    + timeline.animate("fill", colors)
    + "</use></g></g>\n"
}

// Neighbors differ a little, so that one leaf stands out from the next.
fn green(leaf: Leaf, plant: Plant, light: Light) -> Str {
  greens[(4.5 * light.at(plant.stems.end(leaf.segment))).to_int_clamped(0, 4) + leaf.segment % 3]
}

fn falling_tick(leaf: Leaf, plant: Plant) -> Tick? {
  // Every dead leaf falls, and no living one does. One that's cut off doesn't hang in the air.
  claim (result is none) == plant.tree.is_living(leaf.segment)
  claim if plant.tree.cut_at[leaf.segment] is some(cut) { result is some(tick) and tick <= cut }

  cut = plant.tree.cut_at[leaf.segment]
  withered = plant.tree.withered_at[leaf.segment] else return cut
  dropped = withered + days_to_fall * ticks_per_day
  if cut is some(tick) { min(tick, dropped) } else { dropped }
}

// Adds the leaf's flutter down to whatever is below it. Returns the tick at which it lands.
fn fall(edit places: List<Key>, leaf: Leaf, start: Tick, plant: Plant) -> Tick {
  top = plant.stems.end(leaf.segment).pixels()
  drop = plant.stems.room.distance_to_wall(top, vec2(0.0, 1.0))
  ticks = (drop / falling_speed).ceil().to_int() else panic("a room is finite")
  places.push((start, last(places)))
  for tick in 1..=ticks {
    drift = 9.0 * (F64(tick) * 0.6).sin() * leaf.direction.x.sign()
    place = Point.nearest(top + vec2(drift, drop * F64(tick) / F64(ticks)))
    places.push((start + tick, "{place.x} {place.y}"))
  }

  start + ticks
}

// A leaf that points left is flipped, so that its dark half is always the lower one.
fn scale(leaf: Leaf, length: F64, width: F64) -> Text {
  full = leaf.length * F64(units_per_pixel) / drawn_length
  "{(full * length).to_fixed(2)} {(full * width).copysign(leaf.direction.x).to_fixed(2)}"
}
