// A slow, plain model of a day and of a pruning. It has its own copies of the numbers in NOTES.md,
// and shares no code with the plant's for shade, withering, income or shares.
import ./fixtures { dungeon, grown, ids, stem_below }
import ./generated { Features, Spot }

fn Plant.is_on_the_vine(self, id: Id) -> Bool {
  @tree.cut_at[id] is none and @tree.withered_at[id] is none
}

// The segment and the middle of each leaf that hasn't been cut off or withered.
fn Plant.green_leaves(self) -> List<(Id, Vec)> {
  @leaves.filter(leaf => @is_on_the_vine(leaf.segment)).map(leaf => {
    (leaf.segment, @stems.end(leaf.segment).pixels() + leaf.direction * (leaf.length / 2.0))
  })
}

// In thousandths of daylight.
fn plain_light(light: Light, stem: Point, position: Vec, leaves: [(Id, Vec)]) -> Int {
  toward = light.source_direction(stem)
  in_the_way = leaves.count(((_, middle)) => {
    offset = middle - position
    0.0 < offset.dot(toward) < 80.0 and offset.cross(toward).abs() < 11.0
  })

  (1000.0 * (light.at(stem) * 0.6.powi(in_the_way))).round().to_int() else panic("light is finite")
}

// The first segment on the way down from `id` that's among the `count` oldest.
fn Plant.oldest_below(self, id: Id, count: Int) -> Id {
  var at = id
  while at >= count { at = @tree.parents[at] }
  at
}

// The first segment of each living branch that's shaded today.
fn Plant.shaded_branches(self, leaf_light: [(Id, Int)], light: Light) -> List<Id> {
  leaves = @green_leaves()
  living = ids(self)[1..].filter(id => @is_on_the_vine(id))
  arms = ids(self)[1..].group_by(id => @tree.parents[id])

  // For each segment, the light on the leaves and the tips that are on it or beyond it.
  var on_leaves = List.filled(@tree.size(), List<Int>()), on_tips = copy on_leaves
  for (leaf, level) in leaf_light {
    for id in stem_below(@tree, leaf) { on_leaves[id].push(level) }
  }

  for tip in living {
    if arms.get(tip) is some(next) and next.any(id => @is_on_the_vine(id)) { continue }
    level = plain_light(light, @stems.end(tip), @stems.end(tip).pixels(), leaves)
    for id in stem_below(@tree, tip) { on_tips[id].push(level) }
  }

  vines_best = leaf_light.map(((_, level)) => level).max() else 0
  leading =
    @tips.filter(tip => tip.shoot.is_leader()).flat_map(tip => stem_below(@tree, tip.shoot.tip))
  living.filter(id => {
    best = on_leaves[id].max() else 0
    (@tree.parents[id] == seed or arms[@tree.parents[id]].size > 1)
      and best <= 210
      and 4 * best <= vines_best
      and not (vines_best > 0 and leading.has(id))
      and not (on_leaves[id].is_empty() and on_tips[id].any(level => level > 210))
  })
}

// Lives a day, and compares it with the model's. `shaded` has the branches that were shaded on each
// day so far. Returns true if one bud grew and another had to go without.
fn Plant.live_a_checked_day(
  edit self,
  setting: Scene,
  light: Light,
  edit shaded: List<List<Id>>,
) -> Bool {
  var dawn = copy self
  @live_a_day(setting, light)

  leaves = dawn.green_leaves()
  leaf_light =
    leaves.map(((id, middle)) => (id, plain_light(light, dawn.stems.end(id), middle, leaves)))
  income = leaf_light.sum(((_, level)) => level) * 9 / 1000
  expect @tree.received == dawn.tree.received + income

  shaded.push(dawn.shaded_branches(leaf_light, light))
  for base in shaded[shaded.size - 1] {
    if shaded.last_items(12).count(day => day.has(base)) == 12 { dawn.tree.wither(base, dawn.now) }
  }

  expect @tree.withered_at[..dawn.tree.size()] == dawn.tree.withered_at
  dawn.tips = dawn.tips.filter(tip => dawn.is_on_the_vine(tip.shoot.tip))

  // The plant's own code says which buds stir, but by the model's light.
  stirring = dawn.stirring_shoots(setting, light, Canopy(leaves.map(((_, middle)) => middle)))
  dawn.expect_fit_to_stir(stirring)
  rivals = dawn.tips.map(tip => tip.shoot.tip) + stirring.map(shoot => shoot.tip)
  queue = rivals.sorted_by(id => {
    -plain_light(light, dawn.stems.end(id), dawn.stems.end(id).pixels(), leaves)
  })

  var left = min(max(income / 10, 6), (dawn.tree.stored + income) / 10)
  var shares = Map<Id, Int>()
  for id in queue {
    shares.get_or_insert(id, 0) += min(left, 6)
    left -= min(left, 6)
  }

  @expect_growth_by(shares, dawn, stirring.map(shoot => shoot.tip))
  @expect_shoots_to_have_stopped(setting)
  shares.any((_, share) => share > 0) and shares.any((_, share) => share == 0)
}

// One bud bids to lead if the vine has no leader and isn't at an opening. Any other has to have
// room.
fn Plant.expect_fit_to_stir(self, stirring: [Shoot]) {
  leaves = @green_leaves()
  has_ripe_bud =
    leaves.any(((id, _)) => @tree.buds[id] is :sleeping and @now - @stems.born(id) > 26)
  is_led = @tips.any(tip => tip.shoot.is_leader()) or @arrivals.any(id => @is_on_the_vine(id))
  expect stirring.count(shoot => shoot.is_leader())
    == if has_ripe_bud and not is_led { 1 } else { 0 }

  for shoot in stirring.filter(each => not each.is_leader()) {
    position = @stems.end(shoot.tip).pixels()
    expect leaves.count(((_, middle)) => (middle - position).length() < 45.0) <= 7
    expect @tips.all(tip => (@stems.end(tip.shoot.tip).pixels() - position).length() > 50.0)
  }
}

// No shoot goes on once it's exhausted, or has two leaves and has reached an opening.
fn Plant.expect_shoots_to_have_stopped(self, setting: Scene) {
  for tip in @tips {
    // A tip that only sways into an opening, while it waits for energy, hasn't grown to it.
    grew_to = @stems.tracks[tip.shoot.tip][1].pose.to
    is_at_an_opening = setting.openings.any(opening => opening.area.has(grew_to))
    expect not tip.shoot.is_exhausted() and not (is_at_an_opening and tip.shoot.length > 10)
  }

  expect @arrivals.all(id => setting.openings.any(opening => opening.area.has(@stems.end(id))))
}

// Each bud has grown by its share since dawn, or by less if its shoot has stopped for good. A bud
// that stirred has woken if it had a share, and no other has.
fn Plant.expect_growth_by(self, shares: Map<Id, Int>, dawn: Plant, stirred: [Id]) {
  old_size = dawn.tree.size()
  sources = ids(self)[old_size..].map(id => @oldest_below(id, old_size))
  still_growing = @tips.map(tip => @oldest_below(tip.shoot.tip, old_size))
  expect sources.all(id => shares.has(id)) and still_growing.all(id => shares.has(id))

  for id, share in shares {
    growth = sources.count(source => source == id)
    expect growth == share or (growth < share and not still_growing.has(id))
  }

  for id in 0..old_size {
    has_woken = stirred.has(id) and shares.get(id) != 0
    expect @tree.buds[id] == if has_woken { :awake } else { dawn.tree.buds[id] }
  }
}

fn square_between(a: Point, b: Point) -> Int { (a.x - b.x).pow(2) + (a.y - b.y).pow(2) }

// The square of a segment's distance from `place`.
fn Plant.plain_square(self, id: Id, place: Point) -> Int {
  pose = @stems.pose(id)

  // These are the squares of a triangle's sides, and Heron's formula gives that of its height.
  a = square_between(place, pose.from)
  b = square_between(place, pose.to)
  base = square_between(pose.from, pose.to)
  height = (4 * a * b - (a + b - base).pow(2)) / (4 * base)
  if (a - b).abs() >= base { min(a, b) } else { height }
}

// Whether a segment can still be seen. A withered one has wholly crumbled after 22 days.
fn Plant.is_there(self, id: Id) -> Bool {
  @tree.cut_at[id] is none and (@tree.withered_at[id] is not some(tick) or @now - tick < 22 * 6)
}

// Where the shears should fall. A tie goes to a withered segment, and then to the older one.
fn Plant.plain_cut(self, at: Point?) -> Id? {
  living = ids(self)[1..].filter(id => @is_on_the_vine(id))
  if at is some(place) {
    withered = ids(self)[1..].filter(id => @is_there(id) and not @is_on_the_vine(id))
    return (withered + living).min_by(id => @plain_square(id, place))
  }

  longest = try living.map(id => stem_below(@tree, id)).min_by(stem => -stem.size)
  longest[max(longest.size / 3, 1) - 1]
}

// This walks along each stem, a tenth of a pixel at a time.
fn Plant.expect_no_stem_nearer(self, cut: Id, place: Vec) {
  distances = ids(self).map(id => {
    pose = @stems.pose(id)
    var least = F64.infinity()
    for step in 0..=50 {
      least =
        min(least, (pose.from.pixels().mix(pose.to.pixels(), F64(step) / 50.0) - place).length())
    }

    least
  })

  for id in ids(self)[1..] {
    expect not @is_there(id) or distances[cut] <= distances[id] + 0.1
  }
}

fn Plant.make_a_checked_cut(edit self, pruning: Pruning) {
  segment = @plain_cut(pruning.at)
  if segment is some(id) and pruning.at is some(place) {
    @expect_no_stem_nearer(id, place.pixels())
  }

  below = if segment is some(id) { stem_below(@tree, id)[1..] + [seed] } else { List<Id>() }
  woken = below.first_where(id => @tree.buds[id] is :sleeping and @is_on_the_vine(id))
  spared = @tips.filter(tip => not stem_below(@tree, tip.shoot.tip).any(id => segment == id))
  is_far_from_its_place =
    segment is some(id) and pruning.at is some(place) and @plain_square(id, place) > 400 * 400
  @prune(pruning)

  expect @cuts.last() == Cut { day: pruning.day, segment, woken, is_far_from_its_place }
  expect @tips[..spared.size] == spared
  expect @tips[spared.size..].map(tip => (tip.shoot.tip, tip.shoot.is_leader()))
    == if woken is some(bud) { [(bud, true)] } else { List<(Id, Bool)>() }
}

// Returns the number of days on which the buds really had to compete.
fn grow_beside_the_model(setting: Scene) -> Int {
  light = Light(setting.room, setting.openings)
  var plant = Plant(setting), contested_days = 0, shaded = List<List<Id>>()
  for day in 1..=setting.days {
    if plant.live_a_checked_day(setting, light, edit shaded) { contested_days += 1 }
    for pruning in setting.prunings.filter(each => each.day == day) {
      plant.make_a_checked_cut(pruning)
    }
  }

  whole = grow(setting, light)
  expect whole.tree == plant.tree and whole.stems == plant.stems and whole.cuts == plant.cuts
  contested_days
}

test "in the dungeon, each day's withering, income, growth and cuts are the model's" {
  set_time_limit(120s)
  expect grow_beside_the_model(Scene { ..dungeon(), seed: each(1..=3) }) >= 10
}

test "wherever a cut is aimed in a thicket, no stem is nearer than the one that it takes" {
  set_time_limit(120s)
  thicket = grown(Scene { ..under_a_skylight(100), days: 40 })
  for leaf in thicket.leaves {
    var plant = copy thicket
    plant.make_a_checked_cut(Pruning { day: 40, at: thicket.stems.end(leaf.segment) })
    plant.make_a_checked_cut(Pruning { day: 40, at: Point.nearest(thicket.middle_of(leaf)) })
  }
}

test "at any stage of a twig's decay, a cut that's aimed at either end of a segment is the model's" {
  set_time_limit(120s)
  setting = Scene { ..dungeon(), seed: 1 }
  light = Light(setting.room, setting.openings)
  var plant = Plant(setting), ages = Set<Int>()
  for day in 1..=setting.days {
    plant.live_a_day(setting, light)
    for id in ids(plant).filter(each => plant.tree.buds[plant.tree.parents[each]] is not :absent) {
      age = (plant.now - (plant.tree.withered_at[id] else continue)) / 6
      if not ages.add(age) { continue }
      for at in [plant.stems.pose(id).from, plant.stems.end(id)] {
        var pruned = copy plant
        for _ in 1..=2 { pruned.make_a_checked_cut(Pruning { day, at }) }
      }
    }
  }

  expect ages.has_all(Set.of([1, 16, 21, 22, 23]))
}

test "in any room, each day's withering, income, growth and cuts are the model's" (
  root: Spot,
  features: Features,
  seed_number: Int,
) {
  set_time_limit(120s)
  _ = grow_beside_the_model(generated.room(root, features, seed_number) else return)
}
