// Draws the sunbeams. Where those of one slant overlap, only the brightest shows.
//
// A beam is drawn in one of two ways, both from rays that are a pixel apart. On its own, it's one
// outline, which is short to write. But two outlines would add up where they overlap, and leave a
// dark line where they touch. So if any beams of one slant meet, all of that slant are drawn as
// strips, a ray at a time.
import ./room { Point, Room, Vec, units_per_pixel }
import ./scene { Opening, Scene, Slant }

pub fn draw(scene: Scene) -> Text {
  var strips = "", slants_in_strips = List<Slant>()
  for slant, openings in scene.openings.group_by(opening => opening.slant) {
    if openings.size == 1 { continue }
    rays = rays_through_all(openings, scene.room)
    if rays.any(ray => ray.has_overlap()) or has_tiles(openings) {
      strips.add(as_strips(rays))
      slants_in_strips.push(slant)
    }
  }

  apart = scene.openings.filter(opening => not slants_in_strips.has(opening.slant))
  apart.map(opening => as_outline(opening, scene.room)).join("") + strips
}

// The part of a ray that one opening lights, from halfway through that to the first wall. It's in
// pixels, and `from` is measured from the ray's origin.
data Stretch { opening: Opening, from: F64, length: F64 }

fn Stretch.to(self) -> F64 { @from + @length }

// Its stretches are in the order that they start.
data Ray { origin: Vec, stretches: List<Stretch> }

// Rays that are a pixel apart, through openings that all have one slant and lie within `radius`
// pixels of `center`.
fn cast_rays(openings: [Opening], center: Vec, radius: Int, room: Room) -> List<Ray> {
  sun = openings[0].sun()
  List.filled_by(2 * radius, ray => {
    origin = center + sun.perpendicular() * (F64(ray - radius) + 0.5) - sun * F64(radius)
    var stretches = openings.filter_map(opening => {
      (entry, exit) = try opening.area.crossing(origin, sun)
      from = (entry + exit) / 2.0
      some(Stretch { opening, from, length: room.distance_to_wall(origin + sun * from, sun) })
    })

    stretches.sort_by(stretch => stretch.from)
    Ray { origin, stretches }
  })
}

// These are centered on the opening, so that its beam's two edges are alike.
fn rays_through(opening: Opening, room: Room) -> List<Ray> {
  corner = Point { x: opening.area.left, y: opening.area.top }.pixels()
  size = Point { x: opening.area.right, y: opening.area.bottom }.pixels() - corner
  radius = (size.length() / 2.0).ceil().to_int() else panic("an opening is finite")
  cast_rays([opening], corner + size / 2.0, radius, room)
}

// These are counted from a corner, so that upright or level strips lie on whole pixels.
fn rays_through_all(openings: [Opening], room: Room) -> List<Ray> {
  var bounds = openings[0].area
  for opening in openings { bounds = bounds.joined(opening.area) }
  corner = Point { x: bounds.left, y: bounds.top }.pixels()
  cast_rays(openings, corner, (bounds.width() + bounds.height()) / units_per_pixel, room)
}

fn Ray.has_overlap(self) -> Bool {
  any i in 1..@stretches.size { @stretches[i].from < @stretches[i - 1].to() }
}

// Whether two like openings touch.
fn has_tiles(openings: [Opening]) -> Bool {
  any i, opening in openings {
    openings[..i].any(
      other => other.is_like(opening) and other.area.padded(1).overlaps(opening.area)
    )
  }
}

fn opacity(opening: Opening) -> Text { (0.2 * opening.brightness.sqrt()).to_fixed(2) }

fn beam_shape(path: Str, fill_opacity: Str) -> Text {
  "<path d='{path}' fill='#fff0b8' fill-opacity='{fill_opacity}'/>\n"
}

// The outline joins the starts of the rays' stretches, and comes back along their ends.
fn as_outline(opening: Opening, room: Room) -> Text {
  var starts = List<Point>(), ends = List<Point>()
  for ray in rays_through(opening, room) {
    stretch = ray.stretches.first() else continue
    start = ray.origin + opening.sun() * stretch.from
    starts.push(Point.nearest(start))
    ends.push(Point.nearest(start + opening.sun() * stretch.length))
  }

  outline = (starts + ends.reversed()).map(point => "{point.x} {point.y}").join(" ")
  beam_shape("M{outline}Z", opacity(opening))
}

// The part of a stretch that shows, which is drawn a pixel wide.
data Strip { opening: Opening, from: F64, to: F64 }

// Stretches that overlap end at the same wall. So a dimmer one stops where a brighter one starts,
// and one that starts in as bright a beam is left out.
fn Ray.strips(self) -> List<Strip> {
  var strips = List<Strip>()
  for stretch in @stretches {
    if edit strips.last() is some(before) and stretch.from < before.to {
      if stretch.opening.brightness <= before.opening.brightness { continue }
      before.to = stretch.from
    }

    strips.push(Strip { opening: stretch.opening, from: stretch.from, to: stretch.to() })
  }

  strips
}

// Strips of one opacity make one path, so that no seam shows between them.
fn as_strips(rays: [Ray]) -> Text {
  var paths = Map<Text, Text>()
  for ray in rays {
    for strip in ray.strips() {
      paths.get_or_insert(opacity(strip.opening), "").add(strip.path(ray.origin))
    }
  }

  paths.map((fill_opacity, path) => beam_shape(path, fill_opacity)).join("")
}

// It's a hair wider than a pixel, so that rounding its corners leaves no gap beside the next one.
fn Strip.path(self, origin: Vec) -> Text {
  sun = @opening.sun()
  half = 0.501
  corners = [(@from, -half), (@from, half), (@to, half), (@to, -half)]
  outline = corners.map(((along, across)) => {
    corner = (origin + sun * along + sun.perpendicular() * across) * F64(units_per_pixel)
    "{corner.x.to_fixed(2)} {corner.y.to_fixed(2)}"
  })

  "M{outline.join(" ")}Z"
}
