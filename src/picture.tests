// Grows vines in generated rooms, and checks the rules on everything that happened.
import ./plant
import ./scene
import ./tree { Id, Tree, seed }

// Places are on a coarse grid in a room of 160 pixels square, so that things often touch.
type Step = Int where 0 <= it <= 15
type Day = Int where 1 <= it <= 30
data Spot { x: Step, y: Step }

type Feature =
  | wall(Spot, Spot)
  | pole(Spot, Spot)
  | opening(Spot, slant: Step)
  | pruning(Day, Spot?)

type Features = List<Feature> where it.size <= 12

fn place(spot: Spot) -> Text { "[{spot.x * 10}, {spot.y * 10}]" }

fn scene_text(root: Spot, features: Features, seed_number: Int) -> Text {
  var walls = List<Text>(), poles = List<Text>(), prunings = List<Text>()
  var openings: List<Text> = [`{"x": 150, "y": 150, "width": 10, "height": 10, "slant": -90}`]
  for feature in features {
    match feature {
      :wall(a, b) => {
        size = "\"width\": {(a.x - b.x).abs() * 10 + 1}, \"height\": {(a.y - b.y).abs() * 2 + 1}"
        walls.push("\{\"x\": {min(a.x, b.x) * 9}, \"y\": {min(a.y, b.y) * 9}, {size}}")
      }
      :pole(a, b) => if a != b { poles.push("\{\"from\": {place(a)}, \"to\": {place(b)}}") }
      :opening(at, slant) => {
        rest = "\"width\": 10, \"height\": 10, \"slant\": {slant * 12 - 90}, \"brightness\": {1 + slant * 66}"
        openings.push("\{\"x\": {at.x * 10}, \"y\": {at.y * 10}, {rest}}")
      }
      :pruning(day, some(at)) => prunings.push("\{\"day\": {day}, \"at\": {place(at)}}")
      :pruning(day, none) => prunings.push("\{\"day\": {day}}")
    }
  }

  """
    \{"width": 160, "height": 160, "days": 30, "root": {place(root)}, "seed": {seed_number},
    "walls": [{walls.join(",")}], "poles": [{poles.join(",")}],
    "openings": [{openings.join(",")}], "prunings": [{prunings.join(",")}]}
    """
}

// The segments from `id` down to the seed.
fn way_down(tree: Tree, id: Id) -> List<Id> {
  var way: List<Id> = [id]
  while way[way.size - 1] != seed { way.push(tree.parents[way[way.size - 1]]) }
  way
}

fn expect_one_piece(vine: Plant) {
  for id in 1..vine.tree.size() {
    parent = vine.tree.parents[id]
    for tick in vine.stems.moving_ticks([parent, id]) {
      if tick < vine.stems.born(id) - 1 { continue }
      expect vine.stems.pose_at(id, tick).from == vine.stems.pose_at(parent, tick).to
    }

    // The picture only shows the glides that were tested if there's at most one in each tick.
    track = vine.stems.tracks[id]
    for k in 1..track.size { expect track[k - 1].tick < track[k].tick }
    expect vine.tree.died_at(id) is not some(died) or track[track.size - 1].tick <= died
  }
}

fn expect_clean_cuts(vine: Plant) {
  for id in 0..vine.tree.size() {
    way = way_down(vine.tree, id)
    cut = vine.cuts.first_where(each => each.segment is some(segment) and way.has(segment))
    expect vine.tree.cut_at[id] == cut.map(each => each.day * ticks_per_day)
  }

  for cut in vine.cuts {
    for id in way_down(vine.tree, cut.segment else continue)[1..] {
      expect vine.tree.buds[id] is not :sleeping
      if cut.woken == id { break }
    }
  }
}

test "in any room, the vine stays in one piece, and the same scene gives the same picture" (
  root: Spot,
  features: Features,
  seed_number: Int,
) {
  set_time_limit(120s)
  setting = scene.parse(scene_text(root, features, seed_number)) catch e {
    expect e.message.starts_with("root is inside") or e.message.contains("overlaps")
    return
  }

  light = Light(setting.room, setting.openings)
  vine = plant.grow(setting, light)

  expect vine.stems.room == setting.room and vine.cuts.size == setting.prunings.size
  expect_one_piece(vine)
  expect_clean_cuts(vine)
  expect draw(setting, light, vine, 3.0) == draw(setting, light, plant.grow(setting, light), 3.0)
}
