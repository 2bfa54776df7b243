// Puts the picture's layers together as one SVG. Only numbers from the scene go into it, so there's
// nothing to escape.
import ./backdrop { frame_width }
import ./flower_art
import ./leaf_art
import ./light { Light }
import ./room { units_per_pixel }
import ./plant { Plant, ticks_per_day }
import ./scene { Scene }
import ./stem_art
import ./timeline { Timeline }

pub fn draw(scene: Scene, light: Light, plant: Plant, days_per_second: F64) -> Text {
  timeline = Timeline {
    last_tick: plant.now,
    ticks_per_second: days_per_second * F64(ticks_per_day),
  }

  stems = stem_art.draw(plant, timeline)
  view = scene.room.bounds.padded(frame_width)
  width = view.right - view.left
  height = view.bottom - view.top

  var svg =
    "<svg xmlns='http://www.w3.org/2000/svg' viewBox='{view.left} {view.top} {width} {height}'"
  svg.add(" width='{width / units_per_pixel}' height='{height / units_per_pixel}'>\n")
  svg.add("<title>A vine finds the light</title>\n")
  svg.add("<defs>\n{backdrop.definitions()}{leaf_art.definitions}{flower_art.definitions}</defs>\n")
  svg.add(backdrop.far_wall(scene))
  svg.add(backdrop.glow(light))
  svg.add(backdrop.sunbeams(scene))
  svg.add(backdrop.openings(scene))
  svg.add(fading_out(stems.behind, timeline))
  svg.add(backdrop.poles(scene))
  svg.add(backdrop.walls(scene))
  leaves = leaf_art.draw(plant, light, timeline)
  flowers = flower_art.draw(plant, light, timeline)
  svg.add(fading_out(leaves + stems.in_front + flowers, timeline))
  svg.add(backdrop.soil(scene))
  svg.add(stem_art.cut_marks(plant, timeline))
  svg + "</svg>\n"
}

// The vine fades at the very end of the loop, so that it doesn't snap back to a seed.
fn fading_out(layer: Str, timeline: Timeline) -> Text {
  fade = timeline.animate("opacity", [(timeline.end() - 8, "1"), (timeline.end(), "0")])
  "<g>{fade}\n{layer}</g>\n"
}
