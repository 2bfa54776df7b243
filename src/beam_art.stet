// Draws the sunbeams. Where those of one slant overlap, only the brightest shows.
import ./room { Point, Rect, Room, Vec, units_per_pixel }
import ./scene { Opening, Scene, Slant }

pub fn draw(scene: Scene) -> Text {
  var merged = "", merged_slants = List<Slant>()
  for slant, openings in scene.openings.group_by(opening => opening.slant) {
    rays = cast_rays(openings, scene.room)
    if rays.any(ray => ray.has_overlap()) or has_tiles(openings) {
      merged.add(merged_beams(rays))
      merged_slants.push(slant)
    }
  }

  apart = scene.openings.filter(opening => not merged_slants.has(opening.slant))
  apart.map(opening => sunbeam(opening, scene.room)).join("") + merged
}

fn opacity(opening: Opening) -> Text { (0.2 * opening.brightness.sqrt()).to_fixed(2) }

fn beam_shape(path: Str, fill_opacity: Str) -> Text {
  "<path d='{path}' fill='#fff0b8' fill-opacity='{fill_opacity}'/>\n"
}

// The beam's outline joins the ends of rays that are a pixel apart, each cut off by the first wall.
fn sunbeam(opening: Opening, room: Room) -> Text {
  corner = Point { x: opening.area.left, y: opening.area.top }.pixels()
  size = Point { x: opening.area.right, y: opening.area.bottom }.pixels() - corner
  radius = (size.length() / 2.0).ceil()
  rays = (2.0 * radius).to_int() else panic("an opening is finite")

  var starts = List<Point>(), ends = List<Point>()
  for ray in 0..rays {
    across = opening.sun().perpendicular() * (F64(ray) + 0.5 - radius)
    origin = corner + size / 2.0 + across - opening.sun() * radius
    (entry, exit) = opening.area.crossing(origin, opening.sun()) else continue
    start = origin + opening.sun() * ((entry + exit) / 2.0)
    starts.push(Point.nearest(start))
    ends.push(Point.nearest(start + opening.sun() * room.distance_to_wall(start, opening.sun())))
  }

  outline = (starts + ends.reversed()).map(point => "{point.x} {point.y}").join(" ")
  beam_shape("M{outline}Z", opacity(opening))
}

// Whether two like openings touch. Drawn apart, their beams would have a dark line between them.
fn has_tiles(openings: [Opening]) -> Bool {
  any i, opening in openings {
    openings[..i].any(
      other => other.is_like(opening) and other.area.padded(1).overlaps(opening.area)
    )
  }
}

// The part of a ray that one opening lights, in pixels from the ray's origin.
data Stretch { opening: Opening, from: F64, to: F64 }

// Its stretches are in the order that they start.
data Ray { origin: Vec, stretches: List<Stretch> }

// Rays that are a pixel apart, through openings that all have one slant.
fn cast_rays(openings: [Opening], room: Room) -> List<Ray> {
  sun = openings[0].sun()
  var bounds = openings[0].area
  for opening in openings { bounds = bounds.joined(opening.area) }
  corner = Point { x: bounds.left, y: bounds.top }.pixels()
  radius = (bounds.width() + bounds.height()) / units_per_pixel

  List.filled_by(2 * radius, ray => {
    origin = corner + sun.perpendicular() * (F64(ray - radius) + 0.5) - sun * F64(radius)
    stretches = openings.filter_map(opening => {
      (entry, exit) = try opening.area.crossing(origin, sun)
      from = (entry + exit) / 2.0
      some(Stretch { opening, from, to: from + room.distance_to_wall(origin + sun * from, sun) })
    })

    Ray { origin, stretches: stretches.sorted_by(stretch => stretch.from) }
  })
}

fn Ray.has_overlap(self) -> Bool {
  any i in 1..@stretches.size { @stretches[i].from < @stretches[i - 1].to }
}

// Stretches that overlap end at the same wall. So a dimmer one stops where a brighter one starts,
// and one that starts in as bright a beam is left out.
fn Ray.brightest(self) -> List<Stretch> {
  var shown = List<Stretch>()
  for stretch in @stretches {
    if edit shown.last() is some(before) and stretch.from < before.to {
      if stretch.opening.brightness <= before.opening.brightness { continue }
      before.to = stretch.from
    }

    shown.push(stretch)
  }

  shown
}

// Each stretch is a strip that's a pixel wide. Those of one opacity make one path, so that no seam
// shows between them.
fn merged_beams(rays: [Ray]) -> Text {
  var paths = Map<Text, Text>()
  for ray in rays {
    for stretch in ray.brightest() {
      paths.get_or_insert(opacity(stretch.opening), "").add(strip(ray.origin, stretch))
    }
  }

  paths.map((fill_opacity, path) => beam_shape(path, fill_opacity)).join("")
}

// It's a hair wider than a pixel, so that rounding its corners leaves no gap beside the next one.
fn strip(origin: Vec, stretch: Stretch) -> Text {
  sun = stretch.opening.sun()
  half = 0.501
  corners = [(stretch.from, -half), (stretch.from, half), (stretch.to, half), (stretch.to, -half)]
  outline = corners.map(((along, across)) => {
    corner = (origin + sun * along + sun.perpendicular() * across) * F64(units_per_pixel)
    "{corner.x.to_fixed(2)} {corner.y.to_fixed(2)}"
  })

  "M{outline.join(" ")}Z"
}
