// Puts the picture's layers together as one SVG. Only numbers from the scene go into it, so there's
// nothing to escape.
import ./backdrop { frame_width }
import ./beam_art
import ./flower_art
import ./leaf_art
import ./light { Light }
import ./room { Rect, units_per_pixel }
import ./plant { Plant }
import ./scene { Scene }
import ./sheet { FrameCount, Sheet }
import ./stem_art
import ./timeline { Playback, Timeline, end_of_rest }
import ./widths { Thickness }

// The plant without its room: all of it, or what's on one side of the poles.
pub type Layer = vine | behind | front

pub type Form = single(Playback) | sheet(FrameCount)

pub data Picture { svg: Text, has_stem: Bool }

// The parts of the room that lie under the plant, between its two sides, and over it.
data Scenery { definitions: Text = "", under: Text = "", between: Text = "", over: Text = "" }

// With no layer, this draws the room too.
pub fn draw(
  scene: Scene,
  light: Light,
  plant: Plant,
  layer: Layer?,
  form: Form,
  thickness: Thickness,
) -> Picture {
  view = scene.room.bounds.padded(frame_width)
  scenery = if layer is none { draw_room(scene, light) } else { Scenery {} }
  match form {
    :single(playback) => {
      var picture = Picture.start(view, scenery)
      picture.paint(scenery, light, plant, layer, playback, thickness)
      picture.finish()
    }
    :sheet(frames) => {
      layout = Sheet { frames, cell_width: view.width(), cell_height: view.height() }
      common = if layer is none { scenery.reusable() } else { scenery }
      var picture = Picture.start(layout.bounds(), common)
      for frame in 1..=frames {
        tick = layout.moment(frame, end_of_rest(plant.now))
        picture.svg.add("<svg {cell_attributes(layout.cell(frame), view)}>\n")
        picture.paint(common, light, plant, layer, :still(tick), thickness)
        picture.svg.add("</svg>\n")
      }

      picture.finish()
    }
  }
}

fn draw_room(scene: Scene, light: Light) -> Scenery {
  Scenery {
    definitions: backdrop.definitions(),
    under: backdrop.far_wall(scene)
      + backdrop.glow(light)
      + beam_art.draw(scene)
      + backdrop.openings(scene),
    between: backdrop.poles(scene) + backdrop.walls(scene),
    over: backdrop.soil(scene),
  }
}

// The same scenery, moved into the definitions, so that a sheet doesn't repeat it in every cell.
fn Scenery.reusable(self) -> Scenery {
  Scenery {
    definitions: @definitions
      + "<g id='under'>\n{@under}</g>\n"
      + "<g id='between'>\n{@between}</g>\n"
      + "<g id='over'>\n{@over}</g>\n",
    under: "<use href='#under'/>\n",
    between: "<use href='#between'/>\n",
    over: "<use href='#over'/>\n",
  }
}

fn Picture.start(view: Rect, scenery: Scenery) -> Picture {
  var svg = "<svg xmlns='http://www.w3.org/2000/svg' {view_box(view)}"
  svg.add(" width='{view.width() / units_per_pixel}' height='{view.height() / units_per_pixel}'>\n")
  svg.add("<title>A vine finds the light</title>\n")
  svg.add("<defs>\n{scenery.definitions}{leaf_art.definitions}{flower_art.definitions}</defs>\n")
  Picture { svg, has_stem: false }
}

fn Picture.paint(
  edit self,
  scenery: Scenery,
  light: Light,
  plant: Plant,
  layer: Layer?,
  playback: Playback,
  thickness: Thickness,
) {
  timeline = Timeline { last_tick: plant.now, playback }
  stems = stem_art.draw(plant, thickness, timeline)
  @svg.add(scenery.under)
  if layer is not some(:front) {
    @svg.add(fading_out(stem_art.group(stems.behind), timeline))
    if not stems.behind.is_empty() { @has_stem = true }
  }

  @svg.add(scenery.between)
  if layer is not some(:behind) {
    leaves = leaf_art.draw(plant, light, timeline)
    flowers = flower_art.draw(plant, light, timeline)
    @svg.add(fading_out(leaves + stem_art.group(stems.in_front) + flowers, timeline))
    if not stems.in_front.is_empty() { @has_stem = true }
  }

  @svg.add(scenery.over)
  if layer is none { @svg.add(stem_art.cut_marks(plant, timeline)) }
}

fn Picture.finish(take self) -> Picture {
  @svg.add("</svg>\n")
  self
}

// The vine fades at the very end of the loop, so that it doesn't snap back to a seed.
fn fading_out(layer: Str, timeline: Timeline) -> Text {
  if timeline.playback is not :looping(_) { return layer }
  fade = timeline.animate("opacity", [(timeline.end() - 8, "1"), (timeline.end(), "0")])
  "<g>{fade}\n{layer}</g>\n"
}

// A cell shows just `view`. A leaf can reach beyond that, and is cut off there as in a still.
fn cell_attributes(cell: Rect, view: Rect) -> Text {
  "x='{cell.left}' y='{cell.top}' width='{cell.width()}' height='{cell.height()}'"
    + " {view_box(view)} overflow='hidden'"
}

fn view_box(view: Rect) -> Text {
  "viewBox='{view.left} {view.top} {view.width()} {view.height()}'"
}
