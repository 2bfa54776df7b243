// Rooms for the tests that take generated inputs.
import random { Rng }
import ./room { Rect }
import ./scene { Scene }

// Places are on a coarse grid in a room of 160 pixels square, so that things often touch.
pub type Step = Int where 0 <= it <= 15
pub type Day = Int where 1 <= it <= 30
pub data Spot { x: Step, y: Step }

pub type Feature =
  | wall(Spot, Spot)
  | pole(Spot, Spot)
  | opening(Spot, slant: Step)
  | pruning(Day, Spot?)

pub type Features = List<Feature> where it.size <= 12

fn place(spot: Spot) -> Text { "[{spot.x * 10}, {spot.y * 10}]" }

fn scene_text(root: Spot, features: Features, seed_number: Int) -> Text {
  var walls = List<Text>(), poles = List<Text>(), prunings = List<Text>()
  var openings: List<Text> = [`{"x": 150, "y": 150, "width": 10, "height": 10, "slant": -90}`]
  for feature in features {
    match feature {
      :wall(a, b) => {
        size = "\"width\": {(a.x - b.x).abs() * 10 + 1}, \"height\": {(a.y - b.y).abs() * 2 + 1}"
        walls.push("\{\"x\": {min(a.x, b.x) * 9}, \"y\": {min(a.y, b.y) * 9}, {size}}")
      }
      :pole(a, b) => if a != b { poles.push("\{\"from\": {place(a)}, \"to\": {place(b)}}") }
      :opening(at, slant) => {
        rest = "\"width\": 10, \"height\": 10, \"slant\": {slant * 12 - 90}, \"brightness\": {1 + slant * 66}"
        openings.push("\{\"x\": {at.x * 10}, \"y\": {at.y * 10}, {rest}}")
      }
      :pruning(day, some(at)) => prunings.push("\{\"day\": {day}, \"at\": {place(at)}}")
      :pruning(day, none) => prunings.push("\{\"day\": {day}}")
    }
  }

  """
    \{"width": 160, "height": 160, "days": 30, "root": {place(root)}, "seed": {seed_number},
    "walls": [{walls.join(",")}], "poles": [{poles.join(",")}],
    "openings": [{openings.join(",")}], "prunings": [{prunings.join(",")}]}
    """
}

// Returns none if the features don't fit together, which the program refuses too.
pub fn room(root: Spot, features: Features, seed_number: Int) -> Scene? {
  scene.parse(scene_text(root, features, seed_number)) catch e {
    expect e.message.starts_with("root is inside") or e.message.contains("overlaps")
    return none
  }
}

// How far a pole leans in each quarter of its height, and how it's cut up and listed.
pub data Route { leans: [Step; 4], length: Step, shuffle: Int }

// A pole goes from the root to a skylight, in pieces of up to 16 pixels each way. They're in any
// order and either direction, and some are given twice.
pub fn tiled_pole(route: Route) -> Scene {
  var places: List<(Int, Int)> = [(200, 200)]
  for lean in route.leans {
    (x, y) = places[places.size - 1]
    for rise in 1 + route.length..50 by 1 + route.length {
      places.push((x + (lean - 8) * 6 * rise / 50, y - rise))
    }

    places.push((x + (lean - 8) * 6, y - 50))
  }

  var rng = random.new(route.shuffle), poles = List<Text>()
  for i in 1..places.size {
    for _ in 0..1 + rng.below(8) / 7 {
      (from, to) = if rng.chance(0.5) {
        (places[i - 1], places[i])
      } else {
        (places[i], places[i - 1])
      }

      poles.push("\{\"from\": [{from.0}, {from.1}], \"to\": [{to.0}, {to.1}]}")
    }
  }

  rng.shuffle(edit poles)
  scene.parse("""
    \{"width": 400, "height": 200, "days": 12, "root": [200, 200], "poles": [{poles.join(",")}],
    "openings": [\{"x": 0, "y": 0, "width": 400, "height": 10}]}
    """)
}

// The same area in tiles of at least 10 pixels each way. Some overlap, and some are given twice.
pub fn tiles(area: Rect, edit rng: Rng) -> List<Rect> {
  var done = List<Rect>(), waiting: List<Rect> = [area]
  while waiting.pop() is some(part) {
    overlap = 10 * max(rng.between(-9, 3), 0)
    if part.width() >= 200 and rng.chance(0.7) {
      x = part.left + 10 * rng.between(10, part.width() / 10 - 10)
      waiting.extend([Rect { ..part, right: x + overlap }, Rect { ..part, left: x }])
    } else if part.height() >= 200 and rng.chance(0.8) {
      y = part.top + 10 * rng.between(10, part.height() / 10 - 10)
      waiting.extend([Rect { ..part, bottom: y + overlap }, Rect { ..part, top: y }])
    } else {
      done.extend(if rng.chance(0.1) { [part, part][..] } else { [part][..] })
    }
  }

  rng.shuffle(edit done)
  done
}
