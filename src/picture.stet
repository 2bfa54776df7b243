// Puts the picture's layers together as one SVG. Only numbers from the scene go into it, so there's
// nothing to escape.
import ./backdrop { frame_width }
import ./flower_art
import ./leaf_art
import ./light { Light }
import ./room { Rect, units_per_pixel }
import ./plant { Plant }
import ./scene { Scene }
import ./stem_art
import ./timeline { Playback, Timeline }

// The plant without its room: all of it, or what's on one side of the poles.
pub type Layer = vine | behind | front

pub data Picture { svg: Text, has_stem: Bool }

// The parts of the room that lie under the plant, between its two sides, and over it.
data Scenery { definitions: Text = "", under: Text = "", between: Text = "", over: Text = "" }

// With no layer, this draws the room too.
pub fn draw(
  scene: Scene,
  light: Light,
  plant: Plant,
  layer: Layer?,
  playback: Playback,
) -> Picture {
  timeline = Timeline { last_tick: plant.now, playback }
  scenery = if layer is none { draw_room(scene, light) } else { Scenery {} }
  body = compose(scenery, light, plant, layer, timeline)
  document(scene.room.bounds.padded(frame_width), scenery.definitions, body)
}

fn draw_room(scene: Scene, light: Light) -> Scenery {
  Scenery {
    definitions: backdrop.definitions(),
    under: backdrop.far_wall(scene)
      + backdrop.glow(light)
      + backdrop.sunbeams(scene)
      + backdrop.openings(scene),
    between: backdrop.poles(scene) + backdrop.walls(scene),
    over: backdrop.soil(scene),
  }
}

fn compose(
  scenery: Scenery,
  light: Light,
  plant: Plant,
  layer: Layer?,
  timeline: Timeline,
) -> Picture {
  stems = stem_art.draw(plant, timeline)
  var svg = scenery.under, has_stem = false
  if layer is not some(:front) {
    svg.add(fading_out(stem_art.group(stems.behind), timeline))
    has_stem = not stems.behind.is_empty()
  }

  svg.add(scenery.between)
  if layer is not some(:behind) {
    leaves = leaf_art.draw(plant, light, timeline)
    flowers = flower_art.draw(plant, light, timeline)
    svg.add(fading_out(leaves + stem_art.group(stems.in_front) + flowers, timeline))
    has_stem = has_stem or not stems.in_front.is_empty()
  }

  svg.add(scenery.over)
  if layer is none { svg.add(stem_art.cut_marks(plant, timeline)) }
  Picture { svg, has_stem }
}

// The vine fades at the very end of the loop, so that it doesn't snap back to a seed.
fn fading_out(layer: Str, timeline: Timeline) -> Text {
  if timeline.playback is not :looping(_) { return layer }
  fade = timeline.animate("opacity", [(timeline.end() - 8, "1"), (timeline.end(), "0")])
  "<g>{fade}\n{layer}</g>\n"
}

// Makes a whole file, which shows the part of `body` that's in `view`.
fn document(view: Rect, definitions: Str, body: Picture) -> Picture {
  width = view.right - view.left
  height = view.bottom - view.top

  var svg =
    "<svg xmlns='http://www.w3.org/2000/svg' viewBox='{view.left} {view.top} {width} {height}'"
  svg.add(" width='{width / units_per_pixel}' height='{height / units_per_pixel}'>\n")
  svg.add("<title>A vine finds the light</title>\n")
  svg.add("<defs>\n{definitions}{leaf_art.definitions}{flower_art.definitions}</defs>\n")
  Picture { svg: svg + body.svg + "</svg>\n", has_stem: body.has_stem }
}
