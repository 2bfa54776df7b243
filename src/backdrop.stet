// Draws the parts of the picture that never move. All lengths are in tenths of a pixel.
import ./glow { cell_size }
import ./light { Light }
import ./room { Rect }
import ./scene { Opening, Scene }
import ./support { Pole }

// The masonry that's drawn around the room.
pub const frame_width = 260

// Courses of stone, in one pattern for the far wall and a paler one for walls that stems can touch.
pub fn definitions() -> Text {
  masonry("far", "#0e1016", ["#191c26", "#161922", "#1c1f29"])
    + masonry("stone", "#26242b", ["#4d4a54", "#45434d", "#55515a"])
}

// Each block's x, row and width. A block that runs off the right of the tile comes back on the
// left.
const blocks = [
  (0, 0, 520),
  (520, 0, 400),
  (920, 0, 580),
  (-240, 1, 500),
  (260, 1, 460),
  (720, 1, 540),
  (1260, 1, 500),
  (-380, 2, 500),
  (120, 2, 440),
  (560, 2, 560),
  (1120, 2, 500),
]

fn masonry(id: Str, mortar: Str, shades: [Str]) -> Text {
  var svg = "<pattern id='{id}' width='1500' height='780' patternUnits='userSpaceOnUse'>"
  svg.add("<rect width='1500' height='780' fill='{mortar}'/>")
  for (x, row, width) in blocks {
    shade = shades[(x.floor_mod(1500) / 20 + row) % shades.size]
    svg.add(
      "<rect x='{x + 10}' y='{row * 260 + 10}' width='{width - 20}' height='240' rx='35' fill='{shade}'/>"
    )
  }

  svg + "</pattern>\n"
}

fn rect(area: Rect, attributes: Str) -> Text {
  size = "width='{area.right - area.left}' height='{area.bottom - area.top}'"
  "<rect x='{area.left}' y='{area.top}' {size} {attributes}/>\n"
}

pub fn far_wall(scene: Scene) -> Text {
  rect(scene.room.bounds.padded(frame_width), "fill='url(#stone)'")
    + rect(scene.room.bounds, "fill='url(#far)'")
}

// The glow is a stack of faint veils, each over the cells that are brighter than its level.
pub fn glow(light: Light) -> Text {
  veils = 18
  var svg = "<g transform='scale({cell_size})' fill='#ffd98a' fill-opacity='.03'>\n"
  for veil in 1..=veils {
    level = (F64(veil) / F64(veils + 1)).sqrt()
    var path = ""
    for row in 0..light.glow.rows {
      var start = 0
      for column in 0..=light.glow.columns {
        if light.glow.in_cell(column, row) >= level { continue }
        if column > start { path.add("M{start} {row}H{column}v1H{start}") }
        start = column + 1
      }
    }

    if not path.is_empty() { svg.add("<path d='{path}'/>\n") }
  }

  svg + "</g>\n"
}

pub fn walls(scene: Scene) -> Text {
  var svg = ""
  for wall in scene.room.walls { svg.add(rect(wall, "fill='url(#stone)'")) }
  svg
}

// A heap of earth over the foot of the stem.
pub fn soil(scene: Scene) -> Text {
  "<path d='M{scene.root.x - 210} {scene.root.y + 55}q70 -100 210 -100t210 100z' fill='#4a3323'/>\n"
}

pub fn openings(scene: Scene) -> Text {
  scene.openings.map(opening => opening_shape(opening, scene.room.bounds)).join("")
}

// An opening at the room's edge is a gap through the frame. Any other is a barred window.
fn opening_shape(opening: Opening, bounds: Rect) -> Text {
  area = opening.area
  gap = Rect {
    left: area.left - if area.left == bounds.left { frame_width } else { 0 },
    top: area.top - if area.top == bounds.top { frame_width } else { 0 },
    right: area.right + if area.right == bounds.right { frame_width } else { 0 },
    bottom: area.bottom + if area.bottom == bounds.bottom { frame_width } else { 0 },
  }

  if gap != area { return rect(gap, "fill='#fff3c4'") }

  var svg = rect(area, "rx='60' fill='#fff3c4' stroke='#6b6258' stroke-width='50'")
  bays = (area.right - area.left).ceil_div(180)
  for bar in 1..bays {
    x = area.left + (area.right - area.left) * bar / bays
    svg.add("<path d='M{x} {area.top}V{area.bottom}' stroke='#6b6258' stroke-width='22'/>\n")
  }

  svg
}

pub fn poles(scene: Scene) -> Text { scene.poles.map(pole => pole_shape(pole)).join("") }

fn pole_shape(pole: Pole) -> Text {
  line = "d='M{pole.from.x} {pole.from.y}L{pole.to.x} {pole.to.y}' stroke-linecap='round'"
  "<path {line} stroke='#5a3d26' stroke-width='70'/><path {line} stroke='#96704a' stroke-width='36'/>\n"
}
