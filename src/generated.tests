// Rooms for the tests that take generated inputs.
import ./scene { Scene }

// Places are on a coarse grid in a room of 160 pixels square, so that things often touch.
pub type Step = Int where 0 <= it <= 15
pub type Day = Int where 1 <= it <= 30
pub data Spot { x: Step, y: Step }

pub type Feature =
  | wall(Spot, Spot)
  | pole(Spot, Spot)
  | opening(Spot, slant: Step)
  | pruning(Day, Spot?)

pub type Features = List<Feature> where it.size <= 12

fn place(spot: Spot) -> Text { "[{spot.x * 10}, {spot.y * 10}]" }

fn scene_text(root: Spot, features: Features, seed_number: Int) -> Text {
  var walls = List<Text>(), poles = List<Text>(), prunings = List<Text>()
  var openings: List<Text> = [`{"x": 150, "y": 150, "width": 10, "height": 10, "slant": -90}`]
  for feature in features {
    match feature {
      :wall(a, b) => {
        size = "\"width\": {(a.x - b.x).abs() * 10 + 1}, \"height\": {(a.y - b.y).abs() * 2 + 1}"
        walls.push("\{\"x\": {min(a.x, b.x) * 9}, \"y\": {min(a.y, b.y) * 9}, {size}}")
      }
      :pole(a, b) => if a != b { poles.push("\{\"from\": {place(a)}, \"to\": {place(b)}}") }
      :opening(at, slant) => {
        rest = "\"width\": 10, \"height\": 10, \"slant\": {slant * 12 - 90}, \"brightness\": {1 + slant * 66}"
        openings.push("\{\"x\": {at.x * 10}, \"y\": {at.y * 10}, {rest}}")
      }
      :pruning(day, some(at)) => prunings.push("\{\"day\": {day}, \"at\": {place(at)}}")
      :pruning(day, none) => prunings.push("\{\"day\": {day}}")
    }
  }

  """
    \{"width": 160, "height": 160, "days": 30, "root": {place(root)}, "seed": {seed_number},
    "walls": [{walls.join(",")}], "poles": [{poles.join(",")}],
    "openings": [{openings.join(",")}], "prunings": [{prunings.join(",")}]}
    """
}

// Returns none if the features don't fit together, which the program refuses too.
pub fn room(root: Spot, features: Features, seed_number: Int) -> Scene? {
  scene.parse(scene_text(root, features, seed_number)) catch e {
    expect e.message.starts_with("root is inside") or e.message.contains("overlaps")
    return none
  }
}
