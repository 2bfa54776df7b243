import ./scene

// A room of 300 by 200 pixels with these other fields.
fn room_with(fields: Str) -> Scene { scene.parse(`{"width": 300, "height": 200, ` + fields + "}") }

fn grown(setting: Scene) -> Plant { grow(setting, Light(setting.room, setting.openings)) }

fn Plant.ids(self) -> List<Id> { List.filled_by(@tree.size(), id => id) }

fn Plant.reaches_an_opening(self, setting: Scene) -> Bool {
  @ids().any(id => setting.openings.any(opening => opening.area.has(@stems.end(id))))
}

test "in the dark, a vine spends its seed's reserve and no more" {
  plant = grown(room_with(`"root": [150, 200], "days": 30`))
  expect plant.tree.received == seed_reserve and plant.tree.size() - 1 <= 120
  expect plant.tree.size() > 30
}

test "a vine finds its way around a shelf to the light" {
  setting = room_with(
    `"root": [250, 200], "days": 30, `
      + `"walls": [{"x": 220, "y": 150, "width": 80, "height": 10}], `
      + `"openings": [{"x": 260, "y": 100, "width": 40, "height": 50}]`
  )
  expect grown(Scene { ..setting, seed: each(1..=5) }).reaches_an_opening(setting)
}

fn under_a_skylight(brightness: Int) -> Scene {
  room_with(
    `"root": [20, 200], "days": 8, "openings": [{"x": 260, "y": 0, "width": 40, "height": 10, "brightness": `
      + "{brightness}}]"
  )
}

test "leaves gather more in a brighter room" {
  expect seed_reserve
    < grown(under_a_skylight(20)).tree.received
    < grown(under_a_skylight(200)).tree.received
}

test "a leaf in the shade of others gets less light" {
  setting = under_a_skylight(100)
  light = Light(setting.room, setting.openings)
  plant = grown(setting)
  leaf = plant.leaves[0]
  middle = plant.middle_of(leaf)
  in_the_way = middle + light.source_direction(plant.stems.end(leaf.segment)) * 30.0
  open = plant.light_on(leaf.segment, middle, light, Canopy([middle]))
  shaded = plant.light_on(leaf.segment, middle, light, Canopy([middle, in_the_way]))
  expect open > 300 and (shaded - open * 6 / 10).abs() <= 1
}

test "a tip swings to both sides as it grows" {
  plant = grown(room_with(`"root": [150, 200], "days": 4`))
  xs = plant.stems.tracks[12][1..].map(frame => frame.pose.to.x)
  moves = List.filled_by(xs.size - 1, i => xs[i + 1] - xs[i])
  expect moves.any(move => move > 3) and moves.any(move => move < -3)
}

test "with nothing to hold, a shoot droops instead of standing up to the light" {
  setting = room_with(
    `"root": [150, 200], "days": 7, "openings": [{"x": 130, "y": 0, "width": 40, "height": 10}]`
  )
  plant = grown(Scene { ..setting, seed: each(1..=5) })
  heights = plant.ids().map(id => 2000 - plant.stems.end(id).y)
  peak = heights.find_max_by(height => height) else panic("there's a seed")
  expect 400 < heights[peak] < 1500 and heights[peak..].any(height => height < heights[peak] - 200)
}

test "a wall holds a shoot up" {
  setting = room_with(
    `"root": [5, 200], "days": 9, "openings": [{"x": 0, "y": 0, "width": 40, "height": 10}]`
  )
  expect grown(Scene { ..setting, seed: each(1..=5) }).reaches_an_opening(setting)
}

test "a pole carries a shoot to a skylight that it couldn't reach alone" {
  setting = room_with(
    `"root": [125, 200], "days": 10, "poles": [{"from": [150, 200], "to": [150, 0]}], `
      + `"openings": [{"x": 130, "y": 0, "width": 40, "height": 10}]`
  )
  plant = grown(Scene { ..setting, seed: each(1..=5) })
  expect plant.reaches_an_opening(setting) and plant.behind_poles.size > 10
}

fn Plant.branch_count(self) -> Int { @tree.buds.count(bud => bud is :awake) }

test "a vine branches more in better light" {
  dim = grown(Scene { ..under_a_skylight(3), days: 40 })
  bright = grown(Scene { ..under_a_skylight(100), days: 40 })
  expect bright.branch_count() >= 3 and bright.branch_count() > dim.branch_count()
}

test "with energy for one, the better-lit of two tips grows" {
  setting = under_a_skylight(100)
  light = Light(setting.room, setting.openings)
  var plant = Plant(setting)

  // One stem ends far from the skylight, and one near it.
  for id in 1..=2 {
    end = Point { x: if id == 2 { 2500 } else { 300 }, y: 1000 }
    expect plant.stems.extend(seed, end, 1) and plant.tree.sprout(seed, false) == id
  }

  plant.tips = [1, 2].map(bud => {
    Tip { shoot: Shoot.leader(Origin { ..plant.origin(seed), bud }, edit plant.rng) }
  })

  plant.share_energy(4, setting, light, Canopy([]))
  expect plant.tips.map(tip => tip.allowance) == [0, 4]
}

test "a vine that's sealed off from the light withers away" {
  plant = grown(
    room_with(
      `"root": [50, 200], "days": 40, "walls": [{"x": 100, "y": 0, "width": 1, "height": 200}], `
        + `"openings": [{"x": 110, "y": 0, "width": 40, "height": 10}]`
    )
  )
  expect plant.tree.size() > 30 and plant.ids().filter(id => plant.tree.is_living(id)) == [seed]
}

// A single stem winds up a pole, six segments a day, with a bud on every fifth.
fn on_a_pole(days: Int, prunings: Str) -> Plant {
  grown(
    room_with(
      `"root": [150, 200], "poles": [{"from": [150, 200], "to": [150, 0]}], `
        + `"openings": [{"x": 130, "y": 0, "width": 40, "height": 10}], `
        + "\"days\": {days}, \"prunings\": {prunings}"
    )
  )
}

test "with no place given, a pruning takes the last third, and the bud below takes over" {
  plant = on_a_pole(5, `[{"day": 4}]`)
  expect plant.cuts == [Cut { day: 4, segment: 17, woken: 15 }]
  expect plant.ids().all(id => plant.tree.is_living(id) == (not 17 <= id <= 24))
  expect plant.tree.size() == 31 and plant.tree.parents[25] == 15
}

test "a pruning cuts the stem that's nearest to its place" {
  plant = on_a_pole(4, `[{"day": 4, "at": [150, 160]}]`)
  expect plant.cuts[0].segment is some(id) and (plant.stems.end(id).y - 1600).abs() < 80
  expect plant.cuts[0].woken == 5
}

test "prunings happen by day, whatever their order, and the seed only has one bud" {
  plant = on_a_pole(6, `[{"day": 5}, {"day": 4, "at": [150, 200]}, {"day": 2, "at": [150, 200]}]`)
  expect plant.cuts == [
    Cut { day: 2, segment: 1, woken: seed },
    Cut { day: 4, segment: 13, woken: none },
    Cut { day: 5, segment: none, woken: none },
  ]
}

test "the buds share the day's income, and the store carries one tip through lean days" {
  expect ration(259, 100) == 25 and ration(0, 100) == 6 and ration(15, 2) == 2
}

test "a shoot that has fallen runs along the floor until it finds a pole" {
  setting = room_with(
    `"root": [150, 200], "days": 30, "openings": [{"x": 0, "y": 0, "width": 300, "height": 10}], `
      + `"poles": [{"from": [10, 200], "to": [40, 0]}, {"from": [290, 200], "to": [260, 0]}]`
  )
  expect grown(Scene { ..setting, seed: each(1..=5) }).reaches_an_opening(setting)
}

test "a vine that's planted in front of an opening thrives" {
  plant = grown(
    room_with(
      `"root": [150, 200], "days": 40, "openings": [{"x": 100, "y": 100, "width": 100, "height": 100}]`
    )
  )
  expect plant.leaves.count(leaf => plant.tree.is_living(leaf.segment)) >= 5
}
