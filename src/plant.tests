// Examples of how the plant feeds, branches, withers and is pruned. Those of how it climbs are in
// climbing.tests, and plant_model.tests compares each day with a slow model.
import ./fixtures { at, dungeon, grown, ids, room_with, stem_below }
import ./generated { Features, Spot }
import ./scene { Opening }

test "in the dark, a vine spends its seed's reserve and no more" {
  plant = grown(room_with(`"root": [150, 200], "days": 30`))
  expect plant.tree.received == 1200 and plant.tree.size() - 1 <= 120
  expect plant.tree.size() > 30
}

fn under_a_skylight(brightness: Int) -> Scene {
  room_with(
    `"root": [20, 200], "days": 8, "openings": [{"x": 260, "y": 0, "width": 40, "height": 10, "brightness": `
      + "{brightness}}]"
  )
}

test "leaves gather more in a brighter room" {
  expect seed_reserve
    < grown(under_a_skylight(20)).tree.received
    < grown(under_a_skylight(200)).tree.received
}

test "a leaf in the shade of others gets less light" {
  setting = under_a_skylight(100)
  light = Light(setting.room, setting.openings)
  plant = grown(setting)
  leaf = plant.leaves[0]
  middle = plant.middle_of(leaf)
  in_the_way = middle + light.source_direction(plant.stems.end(leaf.segment)) * 30.0
  open = plant.light_on(leaf.segment, middle, light, Canopy([middle]))
  shaded = plant.light_on(leaf.segment, middle, light, Canopy([middle, in_the_way]))
  expect open > 300 and (shaded - open * 6 / 10).abs() <= 1
}

fn Plant.branch_count(self) -> Int { @tree.buds.count(bud => bud is :awake) }

test "a vine branches more in better light" {
  dim = grown(Scene { ..under_a_skylight(3), days: 40 })
  bright = grown(Scene { ..under_a_skylight(100), days: 40 })
  expect bright.branch_count() >= 3 and bright.branch_count() > dim.branch_count()
}

test "with energy for one, the better-lit of two tips grows" {
  setting = under_a_skylight(100)
  light = Light(setting.room, setting.openings)
  var plant = Plant(setting)

  // One stem points away from the skylight, and one toward it.
  for id in 1..=2 {
    end = Point { ..setting.root, x: setting.root.x + if id == 2 { 50 } else { -50 } }
    expect plant.stems.extend(seed, end, 1) and plant.tree.sprout(seed, false) == id
  }

  plant.tips = [1, 2].map(bud => {
    Tip { shoot: Shoot.leader(Origin { ..plant.origin(seed), bud }, edit plant.rng) }
  })

  plant.share_energy(4, [], light, Canopy([]))
  expect plant.tips.map(tip => tip.allowance) == [0, 4]
}

test "a vine that's sealed off from the light withers away" {
  plant = grown(
    room_with(
      `"root": [50, 200], "days": 40, "walls": [{"x": 100, "y": 0, "width": 1, "height": 200}], `
        + `"openings": [{"x": 110, "y": 0, "width": 40, "height": 10}]`
    )
  )
  expect plant.tree.size() > 30 and ids(plant).filter(id => plant.tree.is_living(id)) == [seed]
}

test "the tip that finds the light stays green in it, though it's too short for a leaf" {
  set_time_limit(120s)
  setting = scene.parse(
    `{"width": 600, "height": 400, "root": [300, 400], "days": 60, "seed": 10, `
      + `"poles": [{"from": [300, 400], "to": [300, 0]}], `
      + `"openings": [{"x": 0, "y": 0, "width": 600, "height": 10}]}`
  )
  plant = grown(setting)
  expect ids(plant).first_where(id => plant.stems.end(id) == Point { x: 3043, y: 69 }) is some(tip)
    and plant.tree.is_living(tip)
}

// A single stem winds up a pole, six segments a day, with a bud on every fifth.
fn on_a_pole(days: Int, prunings: Str) -> Plant {
  grown(
    room_with(
      `"root": [150, 200], "poles": [{"from": [150, 200], "to": [150, 0]}], `
        + `"openings": [{"x": 130, "y": 0, "width": 40, "height": 10}], `
        + "\"days\": {days}, \"prunings\": {prunings}"
    )
  )
}

test "with no place given, a pruning takes the last third, and the bud below takes over" {
  plant = on_a_pole(5, `[{"day": 4}]`)
  expect plant.cuts == [Cut { day: 4, segment: 17, woken: 15 }]
  expect ids(plant).all(id => plant.tree.is_living(id) == (not 17 <= id <= 24))
  expect plant.tree.size() == 31 and plant.tree.parents[25] == 15
}

test "a pruning cuts the stem that's nearest to its place" {
  plant = on_a_pole(4, `[{"day": 4, "at": [150, 160]}]`)
  expect plant.cuts[0].segment is some(id) and (plant.stems.end(id).y - 1600).abs() < 80
  expect plant.cuts[0].woken == 5
}

test "a pruning that's aimed at a brown twig takes the twig, and no living stem" {
  set_time_limit(120s)
  setting = Scene { ..dungeon(), seed: 1, days: 65, prunings: [] }
  before = grown(setting)
  place = Point { x: 4770, y: 3400 }
  after = grown(Scene { ..setting, prunings: [Pruning { day: 65, at: place }] })

  twig = after.cuts[0].segment else panic("there's a stem")
  expect before.tree.withered_at[twig] is not none and after.tree.cut_at[twig] == 65 * 6
  expect (after.stems.end(twig).pixels() - place.pixels()).length() < 6.0
  expect ids(after).all(id => after.tree.is_living(id) == before.tree.is_living(id))
}

test "prunings happen by day, whatever their order, and the seed only has one bud" {
  plant = on_a_pole(6, `[{"day": 5}, {"day": 4, "at": [150, 200]}, {"day": 2, "at": [150, 200]}]`)
  expect plant.cuts == [
    Cut { day: 2, segment: 1, woken: seed },
    Cut { day: 4, segment: 13, woken: none },
    Cut { day: 5, segment: none, woken: none },
  ]
}

// The claims on `prune` are about one cut. This checks what a whole run's cuts have left behind.
fn expect_clean_cuts(plant: Plant) {
  for id in ids(plant) {
    way = stem_below(plant.tree, id)
    cut = plant.cuts.first_where(each => each.segment is some(segment) and way.has(segment))
    expect plant.tree.cut_at[id] == cut.map(each => each.day * ticks_per_day)
  }

  // A cut only passes over a sleeping bud that had already withered.
  for cut in plant.cuts {
    for id in stem_below(plant.tree, cut.segment else continue)[1..] + [seed] {
      was_dead = plant.tree.withered_at[id] is some(tick) and tick < cut.day * ticks_per_day
      expect plant.tree.buds[id] is not :sleeping or was_dead
      if cut.woken == id { break }
    }
  }
}

test "a cut at the end of a brown twig passes over its dead buds, and wakes a living one" {
  set_time_limit(120s)
  pruning = Pruning { day: 65, at: at(444, 482) }
  plant = grown(Scene { ..dungeon(), seed: 1, days: 65, prunings: [pruning] })
  expect_clean_cuts(plant)

  [Cut { segment: some(twig), woken: some(bud), .. }] = plant.cuts else panic("a cut woke a bud")
  expect plant.tree.is_living(bud)
  expect stem_below(plant.tree, twig)[1..].any(id => id > bud and plant.tree.buds[id] is :sleeping)
}

test "in any room, every pruning is carried out cleanly, and no stem moves once it's dead" (
  root: Spot,
  features: Features,
  seed_number: Int,
) {
  set_time_limit(120s)
  setting = generated.room(root, features, seed_number) else return
  plant = grown(setting)
  expect plant.stems.room == setting.room and plant.cuts.size == setting.prunings.size
  expect_clean_cuts(plant)
  for id, track in plant.stems.tracks {
    expect plant.tree.died_at(id) is not some(died) or track[track.size - 1].tick <= died
  }
}

test "the buds share the day's income, and the store carries one tip through lean days" {
  expect ration(259, 100) == 25 and ration(0, 100) == 6 and ration(15, 2) == 2
}

test "a vine that's planted in front of an opening thrives" {
  plant = grown(
    room_with(
      `"root": [150, 200], "days": 40, "openings": [{"x": 100, "y": 100, "width": 100, "height": 100}]`
    )
  )
  expect plant.leaves.count(leaf => plant.tree.is_living(leaf.segment)) >= 5
}

// A vine climbed a pole for five days, and then lost its leader. Returns the shoots that its six
// buds would start in 200 tries, in light of this brightness.
fn stirrings(brightness: F64) -> List<Shoot> {
  var plant = on_a_pole(5, "[]")
  plant.tips.clear()
  plant.now += 100
  setting =
    room_with(`"root": [150, 200], "openings": [{"x": 230, "y": 0, "width": 40, "height": 10}]`)
  light = Light(setting.room, setting.openings.map(opening => Opening { ..opening, brightness }))
  var shoots = List<Shoot>()
  for _ in 0..200 {
    shoots.append(plant.stirring_shoots(setting, light, Canopy([])))
  }

  shoots
}

test "every sleeping bud stirs now and then, and more often in good light" {
  dim = stirrings(0.1).filter(shoot => not shoot.is_leader())
  bright = stirrings(1.0).filter(shoot => not shoot.is_leader())
  expect Set.of(bright.map(shoot => shoot.tip)) == Set.of([5, 10, 15, 20, 25])
  expect 0 < 3 * dim.size < bright.size < 200
}

test "when the leader is lost, the bud that's nearest to the light offers to take over" {
  expect stirrings(1.0).filter(shoot => shoot.is_leader()).map(shoot => shoot.tip)
    == List.filled(200, 30)
}

test "the bud that takes over is the one nearest to a wide way, and not to a crack" {
  var plant = on_a_pole(5, "[]")
  plant.tips.clear()
  plant.now += 100

  // The skylight is beyond a wall, which has a crack beside the top bud and a doorway at the floor.
  setting = room_with(
    `"root": [150, 200], "openings": [{"x": 230, "y": 0, "width": 40, "height": 10}], "walls": [`
      + `{"x": 170, "y": 0, "width": 5, "height": 70}, {"x": 170, "y": 80, "width": 5, "height": 95}]`
  )
  shoots = plant.stirring_shoots(setting, Light(setting.room, setting.openings), Canopy([]))
  expect shoots.filter(shoot => shoot.is_leader()).map(shoot => shoot.tip) == [5]
}

test "a vine needs no leader while it's at an opening, but does again if that stem dies" {
  setting = room_with(
    `"root": [150, 200], "days": 9, "poles": [{"from": [150, 200], "to": [150, 0]}], `
      + `"openings": [{"x": 130, "y": 0, "width": 40, "height": 10}]`
  )
  light = Light(setting.room, setting.openings)
  var plant = grown(setting)
  expect not plant.stirring_shoots(setting, light, Canopy([])).any(shoot => shoot.is_leader())

  for id in plant.arrivals { plant.tree.wither(id, plant.now) }
  expect plant.stirring_shoots(setting, light, Canopy([])).any(shoot => shoot.is_leader())
}
