// Grows whole vines, to see how they circle, droop, cling to walls and twine around poles.
import ./fixtures { grown, ids, room_with }
import ./generated { Route, Spot, Step }
import ./plant { Plant }
import ./room { Vec }
import ./scene { Scene }
import ./tree { Id, seed }

fn Plant.reaches_an_opening(self, setting: Scene) -> Bool {
  ids(self).any(id => setting.openings.any(opening => opening.area.has(@stems.end(id))))
}

test "a vine finds its way around a shelf to the light" {
  setting = room_with(
    `"root": [250, 200], "days": 30, `
      + `"walls": [{"x": 220, "y": 150, "width": 80, "height": 10}], `
      + `"openings": [{"x": 260, "y": 100, "width": 40, "height": 50}]`
  )
  expect grown(Scene { ..setting, seed: each(1..=5) }).reaches_an_opening(setting)
}

test "a tip swings to both sides as it grows" {
  vine = grown(room_with(`"root": [150, 200], "days": 4`))
  xs = vine.stems.tracks[12][1..].map(frame => frame.pose.to.x)
  moves = List.filled_by(xs.size - 1, i => xs[i + 1] - xs[i])
  expect moves.any(move => move > 3) and moves.any(move => move < -3)
}

test "with nothing to hold, a shoot droops instead of standing up to the light" {
  setting = room_with(
    `"root": [150, 200], "days": 7, "openings": [{"x": 130, "y": 0, "width": 40, "height": 10}]`
  )
  vine = grown(Scene { ..setting, seed: each(1..=5) })
  heights = ids(vine).map(id => 2000 - vine.stems.end(id).y)
  peak = heights.find_max_by(height => height) else panic("there's a seed")
  expect 400 < heights[peak] < 1500 and heights[peak..].any(height => height < heights[peak] - 200)
}

test "a shoot that has fallen runs along the floor until it finds a pole" {
  setting = room_with(
    `"root": [150, 200], "days": 30, "openings": [{"x": 0, "y": 0, "width": 300, "height": 10}], `
      + `"poles": [{"from": [10, 200], "to": [40, 0]}, {"from": [290, 200], "to": [260, 0]}]`
  )
  expect grown(Scene { ..setting, seed: each(1..=5) }).reaches_an_opening(setting)
}

test "a wall holds a shoot up" {
  setting = room_with(
    `"root": [5, 200], "days": 9, "openings": [{"x": 0, "y": 0, "width": 40, "height": 10}]`
  )
  expect grown(Scene { ..setting, seed: each(1..=5) }).reaches_an_opening(setting)
}

test "a pole carries a shoot to a skylight that it couldn't reach alone" {
  setting = room_with(
    `"root": [125, 200], "days": 10, "poles": [{"from": [150, 200], "to": [150, 0]}], `
      + `"openings": [{"x": 130, "y": 0, "width": 40, "height": 10}]`
  )
  vine = grown(Scene { ..setting, seed: each(1..=5) })
  expect vine.reaches_an_opening(setting) and vine.behind_poles.size > 10
}

test "a tip that takes a pole by its end doesn't leap onto it" {
  setting = room_with(
    `"root": [150, 200], "days": 2, "poles": [{"from": [150, 187], "to": [150, 0]}], `
      + `"openings": [{"x": 130, "y": 0, "width": 40, "height": 10}]`
  )
  vine = grown(setting)
  expect vine.tree.size() == 13 and vine.behind_poles.size > 0
  for id in 1..=12 {
    expect (vine.stems.end(id).pixels() - vine.stems.end(id - 1).pixels()).length()
      .is_near(5.0, 0.15)
  }
}

fn Plant.first_shoot(self) -> List<Id> {
  var chain: List<Id> = [seed]
  for id in ids(self)[1..] {
    if chain.last() == @tree.parents[id] { chain.push(id) }
  }

  chain
}

fn distance_to_a_pole(setting: Scene, position: Vec) -> F64 {
  distances = setting.poles.map(pole => {
    (foot, span) = (pole.from.pixels(), pole.to.pixels() - pole.from.pixels())
    part = ((position - foot).dot(span) / span.length_squared()).clamp(0.0, 1.0)
    (foot + span * part - position).length()
  })

  distances.min() else panic("there's a pole")
}

test "a leader twines all the way up a pole, however that bends and is cut up" (route: Route) {
  set_time_limit(120s)
  setting = generated.tiled_pole(route)
  vine = grown(setting)
  leader = vine.first_shoot()
  expect leader.any(id => vine.arrivals.has(id))
  expect leader.all(id => distance_to_a_pole(setting, vine.stems.end(id).pixels()) < 8.0)
  expect 0.4 < F64(leader.count(id => vine.behind_poles.has(id))) / F64(leader.size) < 0.6

  // Nor does it matter how the pieces are listed.
  expect vine.stems == grown(generated.tiled_pole(Route { ..route, shuffle: 0 })).stems
}

// A pole leads to a skylight, past a ledge that ends `gap` pixels from it.
fn past_a_ledge(gap: Int, top: Int, is_on_the_left: Bool) -> Scene {
  scene.parse("""
    \{"width": 400, "height": 400, "root": [200, 400], "days": 20,
    "walls": [\{"x": {if is_on_the_left { 0 } else { 200 + gap }}, "y": {top}, "width": {200 - gap}, "height": 26}],
    "poles": [\{"from": [200, 400], "to": [200, 0]}],
    "openings": [\{"x": 150, "y": 0, "width": 100, "height": 10}]}
    """)
}

test "a tip that brushes a ledge goes on up its pole" {
  setting = past_a_ledge(8, 300, true)
  expect grown(setting).reaches_an_opening(setting)
}

test "once past a ledge, a leader climbs on, however near that was and at any turn of the helix" {
  set_time_limit(120s)
  top = 250 + 10 * each(0..5)
  setting = past_a_ledge(each(0..=13), top, each(true, false))
  vine = grown(setting)

  // A tip that meets the underside head on may be turned back, and never get past.
  is_past = vine.first_shoot().any(id => vine.stems.end(id).y < (top + 26) * 10)
  expect vine.reaches_an_opening(setting) or not is_past
}

test "a vine climbs a pole that leaves the floor at any slant" {
  set_time_limit(120s)
  top = 20 * each(1..=7)
  setting = scene.parse("""
    \{"width": 700, "height": 300, "root": [{30 + 10 * each(0..=3)}, 300], "days": 24,
    "poles": [\{"from": [30, 300], "to": [480, {top}]}],
    "openings": [\{"x": 460, "y": {top - 20}, "width": 40, "height": 40}]}
    """)
  expect grown(setting).reaches_an_opening(setting)
}

test "a pole in the next room doesn't draw the vine away from the light" {
  setting = room_with(
    `"root": [140, 200], "days": 7, "walls": [{"x": 150, "y": 0, "width": 10, "height": 200}], `
      + `"poles": [{"from": [165, 200], "to": [165, 0]}], `
      + `"openings": [{"x": 30, "y": 140, "width": 40, "height": 60}]`
  )
  expect grown(Scene { ..setting, seed: each(1..=5) }).reaches_an_opening(setting)
}

// A vine in a cell at (50, 50), 150 pixels square, whose four walls are this thick.
fn in_a_cell(thickness: Int, root: Spot, window: Spot, poles: Str) -> Plant {
  near = 50 - thickness
  long = 150 + 2 * thickness
  sides = [
    (near, near, thickness, long),
    (200, near, thickness, long),
    (near, near, long, thickness),
    (near, 200, long, thickness),
  ]
  walls = sides.map(
    ((x, y, width, height)) => "\{\"x\": {x}, \"y\": {y}, \"width\": {width}, \"height\": {height}}"
  )
  text = """
    \{"width": 250, "height": 250, "days": 20, "root": [{50 + root.x * 10}, {50 + root.y * 10}],
    "walls": [{walls.join(",")}], "poles": [{poles}],
    "openings": [\{"x": {50 + window.x * 9}, "y": {50 + window.y * 9}, "width": 15, "height": 15}]}
    """
  grown(scene.parse(text))
}

test "no pole outside a sealed cell changes the vine in it" (
  root: Spot,
  window: Spot,
  extra_thickness: Step,
  from: Spot,
  to: Spot,
) {
  set_time_limit(120s)
  thickness = 1 + extra_thickness

  // There's a pole on each side. An end's x is along the wall, and its y is out from it.
  ends = [from, to].map(end => {
    along = 50 + end.x * 10
    out = thickness + end.y * 2
    [[along, 50 - out], [along, 200 + out], [50 - out, along], [200 + out, along]]
  })

  poles = List.filled_by(
    if from == to { 0 } else { 4 },
    side => "\{\"from\": {ends[0][side]}, \"to\": {ends[1][side]}}",
  )
  expect in_a_cell(thickness, root, window, poles.join(",")).stems
    == in_a_cell(thickness, root, window, "").stems
}
