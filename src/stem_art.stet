// Draws the stems as they lengthen, thicken and darken. All lengths are in tenths of a pixel.
import ./plant { Plant }
import ./timeline { Key, Timeline, go_on, stages }
import ./tree { Id, Tick, ticks_per_day }
import ./widths { Stage, Thickness }
import ./withering { ticks_to_crumble, ticks_to_vanish }

// A stem's color at each age, in days.
const colors_by_age = [
  (0, "#b4e86a"),
  (3, "#8fd055"),
  (8, "#63ad41"),
  (25, "#579639"),
  (45, "#5d8235"),
]

// A withered stem dries out, and some days later it crumbles away.
const drying_colors = [(2, "#9c9440"), (6, "#70563a")]

// A few segments in a row that look alike, and so are drawn as one path.
data Piece { ids: List<Id> }

// The paths on each side of the poles. Each side has to go in a `group`.
pub data Layers { behind: Text, in_front: Text }

pub fn draw(plant: Plant, thickness: Thickness, timeline: Timeline) -> Layers {
  pieces = split_into_pieces(plant)
  natural_widths = widths.natural_stages(pieces.map(piece => piece.ids[0]), plant)

  var behind = "", in_front = ""
  for i, piece in pieces {
    edit layer = if plant.behind_poles.has(piece.ids[0]) { behind } else { in_front }
    layer.add(draw_piece(piece, natural_widths[i], plant, thickness, timeline))
  }

  Layers { behind, in_front }
}

pub fn group(paths: Str) -> Text {
  "<g fill='none' stroke-linecap='round' stroke-linejoin='round'>\n{paths}</g>\n"
}

// Whether a segment can be drawn as part of its parent's path.
fn is_like_parent(id: Id, plant: Plant) -> Bool {
  parent = plant.tree.parents[id]
  plant.tree.buds[parent] is :absent
    and plant.tree.cut_at[id] == plant.tree.cut_at[parent]
    and plant.tree.withered_at[id] == plant.tree.withered_at[parent]
    and plant.behind_poles.has(id) == plant.behind_poles.has(parent)
}

fn split_into_pieces(plant: Plant) -> List<Piece> {
  var pieces = List<Piece>(), piece_ending_at = Map<Id, Int>()
  for id in 1..plant.tree.size() {
    parent = plant.tree.parents[id]
    if is_like_parent(id, plant) and piece_ending_at.swap_remove(parent) is some(index) {
      pieces[index].ids.push(id)
      piece_ending_at[id] = index
    } else {
      piece_ending_at[id] = pieces.size
      pieces.push(Piece { ids: [id] })
    }
  }

  pieces
}

fn draw_piece(
  piece: Piece,
  natural_widths: [Stage],
  plant: Plant,
  thickness: Thickness,
  timeline: Timeline,
) -> Text {
  first = piece.ids[0]
  opacities = fading(first, plant)
  fitted = widths.fit(natural_widths, thickness, piece.ids, plant.stems)
  stroke_widths: List<Key> = fitted.map(stage => (stage.tick, "{stage.width}"))
  (stroke_width, opacity) = (timeline.value(stroke_widths), timeline.value(opacities))
  if timeline.omits(stroke_width) or timeline.omits(opacity) { return "" }

  outlines = outline_keys(piece.ids, plant, timeline)
  var colors =
    stages(plant.stems.born(first), plant.tree.died_at(first) else plant.now, colors_by_age)
  if plant.tree.withered_at[first] is some(withered) { go_on(edit colors, withered, drying_colors) }

  "<path d='{timeline.value(outlines)}' stroke='{timeline.value(colors)}'"
    + " stroke-width='{stroke_width}' stroke-opacity='{opacity}'>"
    + timeline.animate("stroke-opacity", opacities)
    + timeline.animate("d", outlines)
    + timeline.animate("stroke", colors)
    + timeline.animate("stroke-width", stroke_widths)
    + "</path>\n"
}

// A stem that's cut off is gone at once, even if it had begun to crumble.
fn fading(id: Id, plant: Plant) -> List<Key> {
  var fades = List<(Tick, Tick)>()
  if plant.tree.cut_at[id] is some(cut) { fades.push((cut, cut + 3)) }
  if plant.tree.withered_at[id] is some(withered) {
    crumbling = withered + ticks_to_crumble
    if crumbling < plant.now { fades.push((crumbling, withered + ticks_to_vanish)) }
  }

  start = fades.map(fade => fade.0).min() else return [(0, "1")]
  end = fades.map(fade => fade.1).min() else panic("a fade that starts also ends")
  [(start, "1"), (end, "0")]
}

// A ring that flashes where each cut is made.
pub fn cut_marks(plant: Plant, timeline: Timeline) -> Text {
  var svg = ""
  for cut in plant.cuts {
    at = plant.stems.pose(cut.segment else continue).from
    tick = cut.day * ticks_per_day
    radii: List<Key> = [(tick - 2, "0"), (tick + 10, "320")]
    ring_widths: List<Key> = [(tick - 2, "0"), (tick, "50"), (tick + 10, "0")]
    ring_width = timeline.value(ring_widths)
    if timeline.omits(ring_width) { continue }

    // An animation's ring rests with neither width nor radius.
    radius: Text = if ring_width == "0" { "0" } else { timeline.value(radii) }
    svg.add("<circle cx='{at.x}' cy='{at.y}' r='{radius}'")
    svg.add(" fill='none' stroke='#fff' stroke-width='{ring_width}'>")
    svg.add(timeline.animate("r", radii))
    svg.add(timeline.animate("stroke-width", ring_widths))
    svg.add("</circle>\n")
  }

  svg
}

// A still has just one outline, of the segments that have grown by then.
fn outline_keys(ids: [Id], plant: Plant, timeline: Timeline) -> List<Key> {
  if timeline.playback is :still(tick) {
    [(tick, outline(ids.filter(id => plant.stems.born(id) <= tick), plant, tick))]
  } else {
    plant.stems.moving_ticks(ids).map(tick => (tick, outline(ids, plant, tick)))
  }
}

// The path at one tick. Segments that have yet to grow are dots at its end, since every frame of a
// path needs the same number of points.
fn outline(ids: [Id], plant: Plant, tick: Tick) -> Text {
  var at = plant.stems.pose_at(ids[0], tick).from
  var path = "M{at.x} {at.y}l"
  for i, id in ids {
    to = if plant.stems.born(id) <= tick { plant.stems.pose_at(id, tick).to } else { at }
    path.add("{if i > 0 { " " } else { "" }}{to.x - at.x} {to.y - at.y}")
    at = to
  }

  path
}
