// Grows the vine, day by day, and keeps all that the picture needs to replay it.
part plant_model

import random { Rng }
import ./canopy { Canopy, Leaf }
import ./energy { Bid }
import ./light { Light }
import ./pruning { is_far, last_third, nearest_segment }
import ./room { Point, Vec }
import ./scene { Day, Pruning, Scene }
import ./shoot { Origin, Shoot, bud_spacing, soft_ticks, turned, up }
import ./stems { Stems }
import ./tree { Id, Tick, Tree, is_beyond, seed, segment_cost, ticks_per_day }
import ./withering { Withering, shaded_branches }

// The energy that a seed starts with.
pub const seed_reserve = 1200

// What one unshaded leaf gathers in a day of ordinary daylight.
const leaf_yield = 9

// Light is counted in whole parts, of which ordinary daylight has this many.
const daylight = 1000

// A sleeping bud stirs, and asks for energy, with this chance in a day of ordinary daylight. It has
// to be this many pixels from every growing tip, and have no more than this many leaves around it.
const stirring_chance = 0.2
const tip_dominance = 50.0
const most_crowding = 7

// A shoot that's still growing, and how many more segments it has been given energy for today.
data Tip { shoot: Shoot, allowance: Size = 0, is_finished: Bool = false }

// What came of a pruning. It has no segment if there was no stem to cut, and no bud if none slept
// below it.
pub data Cut { day: Day, segment: Id?, woken: Id?, is_far_from_its_place: Bool = false }

pub type Plant {
  pub readonly tree: Tree,
  pub readonly stems: Stems,
  pub readonly leaves: List<Leaf> = [],
  pub readonly behind_poles: Set<Id> = Set(),
  pub readonly now: Tick = 0,
  pub readonly arrivals: List<Id> = [],  // the segments at which shoots reached an opening
  pub readonly cuts: List<Cut> = [],
  spans: List<Int> = [0],  // for each segment, how many lie between it and the last hold
  tips: List<Tip>,
  withering: Withering,
  rng: Rng,
}
  // Every segment in the picture is one that the tree has paid for.
  claim @stems.tracks.size == @tree.size()
  // The segment that a stem stays joined to is the one that it grew from.
  claim @stems.parents == @tree.parents
  claim every method { @stems.room == old @stems.room }

pub fn grow(scene: Scene, light: Light) -> Plant {
  // The walls that the stems keep clear of are the scene's.
  claim result.stems.room == scene.room
  claim result.now == scene.days * ticks_per_day

  var plant = Plant(scene)
  for day in 1..=scene.days {
    plant.live_a_day(scene, light)
    for pruning in scene.prunings {
      if pruning.day == day { plant.prune(pruning) }
    }
  }

  plant
}

fn Plant.new(scene: Scene) -> Plant {
  var rng = random.new(scene.seed)
  first = Shoot.leader(
    Origin { bud: seed, position: scene.root.pixels(), heading: up, span: 0 },
    edit rng,
  )
  Plant {
    tree: Tree(seed_reserve),
    stems: Stems(scene.room, scene.root),
    tips: [Tip { shoot: first }],
    withering: Withering(),
    rng,
  }
}

fn Plant.live_a_day(edit self, scene: Scene, light: Light) {
  // However large the store is, a day's growth is at most what that day's income buys, or one
  // tip's.
  claim @tree.size() - old @tree.size()
    <= max((@tree.received - old @tree.received) / segment_cost, ticks_per_day)
  claim @now == old @now + ticks_per_day

  living = @leaves.filter(leaf => @tree.is_living(leaf.segment))
  canopy = Canopy(living.map(leaf => @middle_of(leaf)))
  leaf_light =
    living.map(leaf => (leaf.segment, @light_on(leaf.segment, @middle_of(leaf), light, canopy)))
  income = leaf_light.sum(((_, level)) => level) * leaf_yield / daylight
  @tree.gather(income)
  @wither_shaded_branches(leaf_light, light, canopy)
  stirring = @stirring_shoots(scene, light, canopy)
  @share_energy(ration(income, @tree.budget()), stirring, light, canopy)
  @spend_allowances(scene, light)
  @tips.retain(tip => not tip.is_finished)
}

// The bud that a cut wakes grows on as a leader.
fn Plant.prune(edit self, pruning: Pruning) {
  // A pruning is only fruitless if no stem is alive. Otherwise all beyond the cut dies, and nothing
  // else.
  claim @tree.parents == old @tree.parents and @cuts.size == old @cuts.size + 1
  claim if @cuts.last()?.segment is some(cut) {
    every id in 0..@tree.size() {
      @tree.is_living(id) == ((old @tree).is_living(id) and not is_beyond(@tree.parents, id, cut))
    }
  } else {
    @tree == old @tree and every id in 1..@tree.size() { not @tree.is_living(id) }
  }

  // If no living stem is nearer to its place than a withered one that can still be seen, it removes
  // no living stem. A withered stem has wholly crumbled after 22 days.
  claim every twig in 1..@tree.size() {
    if pruning.at is some(place)
        and (old @tree).cut_at[twig] is none
        and (old @tree).withered_at[twig] is some(withered)
        and @now < withered + 22 * ticks_per_day
        and every id in 1..@tree.size() {
          not (old @tree).is_living(id)
            or @stems.pose(twig).squared_distance(place) <= @stems.pose(id).squared_distance(place)
        } {
      every id in 0..@tree.size() { @tree.is_living(id) == (old @tree).is_living(id) }
    }
  }

  // It neither costs energy nor gives any.
  claim @tree.stored == old @tree.stored and @tree.received == old @tree.received

  // Only the bud that's reported wakes, and it gets a growing tip. No tip is left on a dead stem.
  claim every id in 0..@tree.size() {
    @tree.buds[id] == if @cuts.last()?.woken == id { :awake } else { (old @tree.buds)[id] }
  }

  claim if @cuts.last()?.woken is some(bud) { @tips.last()?.shoot.tip == bud }
  claim every tip in @tips { @tree.is_living(tip.shoot.tip) }

  // That bud slept on a living stem below the cut, and no other such bud was nearer.
  claim if @cuts.last() is some(Cut { segment: some(cut), woken, .. }) {
    (woken is not some(bud)
        or (bud < cut
          and is_beyond(@tree.parents, cut, bud)
          and (old @tree.buds)[bud] is :sleeping
          and (old @tree).is_living(bud)))
      and every id in 0..cut {
        if is_beyond(@tree.parents, cut, id)
            and (old @tree.buds)[id] is :sleeping
            and (old @tree).is_living(id) {
          woken is some(bud) and id <= bud
        }
      }
  }

  segment = if pruning.at is some(place) {
    nearest_segment(@tree, @stems, place, @now)
  } else {
    last_third(@tree)
  }

  is_far_from_its_place =
    segment is some(id) and pruning.at is some(place) and is_far(@stems, id, place)
  woken = if segment is some(id) { @tree.prune(id, @now) } else { none }
  @cuts.push(Cut { day: pruning.day, segment, woken, is_far_from_its_place })
  @drop_dead_tips()
  if woken is some(bud) {
    @tips.push(Tip { shoot: Shoot.leader(@origin(bud), edit @rng) })
  }
}

fn Plant.drop_dead_tips(edit self) { @tips.retain(tip => @tree.is_living(tip.shoot.tip)) }

fn Plant.wither_shaded_branches(edit self, leaf_light: [(Id, Int)], light: Light, canopy: Canopy) {
  leaders = @tips.filter(tip => tip.shoot.is_leader()).map(tip => tip.shoot.tip)
  shaded = shaded_branches(@tree, leaf_light, leaders, tip => @light_on_bud(tip, light, canopy))
  for base in @withering.pass_day(shaded) { @tree.wither(base, @now) }
  @drop_dead_tips()
}

// How many segments the buds share today. It's what the day's income buys, and on a lean day the
// store tops that up to enough for one tip.
fn ration(income: Size, affordable: Size) -> Size {
  claim result <= affordable and result <= max(income / segment_cost, ticks_per_day)
  claim result == affordable or (result >= income / segment_cost and result >= ticks_per_day)

  min(max(income / segment_cost, ticks_per_day), affordable)
}

// Each tip, and each sleeping bud that stirs, asks for a full day's growth. A bud wakes if it gets
// any. What's given stays in the store until it's spent.
fn Plant.share_energy(edit self, budget: Size, stirring: [Shoot], light: Light, canopy: Canopy) {
  claim @tree.stored == old @tree.stored
    and @tree.received == old @tree.received
    and @now == old @now
  claim @tips.sum(tip => tip.allowance) <= budget
  claim every tip in @tips { tip.allowance <= ticks_per_day and not tip.is_finished }

  // If a tip gets anything, then each better-lit one, and each better-lit bud that stirred, gets
  // all that it can use.
  claim every dim in @tips {
    every bright in (old @tips).map(tip => tip.shoot) + stirring {
      if dim.allowance > 0
          and (old self).light_on_bud(bright.tip, light, canopy)
            > (old self).light_on_bud(dim.shoot.tip, light, canopy) {
        is_served_in_full(bright.tip, @tips)
      }
    }
  }

  // Nobody goes short while some of the budget is left.
  claim if @tips.sum(tip => tip.allowance) < budget {
    every rival in (old @tips).map(tip => tip.shoot) + stirring {
      is_served_in_full(rival.tip, @tips)
    }
  }

  growing = @tips.size
  rivals = @tips.map(tip => tip.shoot) + stirring
  bids = List.filled_by(rivals.size, bud => {
    Bid { bud, light: @light_on_bud(rivals[bud].tip, light, canopy), wanted: ticks_per_day }
  })

  shares = energy.share(budget, bids)

  // The tips keep their order, and the buds that wake follow them.
  awake = shares
    .filter(each => each.bid.bud < growing or each.granted > 0)
    .sorted_by(each => min(each.bid.bud, growing))
  for each in awake {
    if each.bid.bud >= growing { @tree.wake(rivals[each.bid.bud].tip) }
  }

  @tips = awake.map(each => Tip { shoot: rivals[each.bid.bud], allowance: each.granted })
  prove @tips.sum(tip => tip.allowance) == shares.sum(each => each.granted)
  prove every each in shares {
    if each.granted == ticks_per_day { is_served_in_full(rivals[each.bid.bud].tip, @tips) }
  } by {
    prove awake.has(each)
    if awake.find(each) is some(at) {
      prove @tips[at].allowance == ticks_per_day and @tips[at].shoot.tip == rivals[each.bid.bud].tip
    }
  }

  prove every bud in 0..rivals.size {
    any each in shares { each.bid == bids[bud] }
  }
}

spec fn is_served_in_full(bud: Id, tips: [Tip]) -> Bool {
  any tip in tips { tip.shoot.tip == bud and tip.allowance == ticks_per_day }
}

// Passes the day's ticks, in which the tips sway and grow.
fn Plant.spend_allowances(edit self, scene: Scene, light: Light) {
  proved require @tips.sum(tip => tip.allowance) * segment_cost <= @tree.stored
  proved require every tip in @tips { tip.allowance <= ticks_per_day }

  // Each tip grows by exactly its allowance, or by less if it stops for good.
  claim @tips.size == old @tips.size
  claim every i, tip in @tips {
    growth = tip.shoot.length - (old @tips)[i].shoot.length
    growth == (old @tips)[i].allowance or (growth < (old @tips)[i].allowance and tip.is_finished)
  }

  // Nothing else grows.
  claim @tree.size() - old @tree.size()
    == @tips.sum(tip => tip.shoot.length) - (old @tips).sum(tip => tip.shoot.length)
  claim @tree.size() - old @tree.size() <= (old @tips).sum(tip => tip.allowance)
  claim @tree.received == old @tree.received and @now == old @now + ticks_per_day

  for tick in 0..ticks_per_day {
    invariant is_spending(old self, self) and @now == old @now + tick

    @now += 1
    for index in 0..@tips.size {
      invariant is_spending(old self, self) and @now == old @now + tick + 1
      invariant every i, tip in @tips {
        tip.is_finished or tip.allowance <= ticks_per_day - tick - if i < index { 1 } else { 0 }
      }

      if @tips[index].is_finished { continue }
      @tips[index].shoot.sway(edit @stems, @now)
      if @tips[index].allowance > 0 { @lengthen(index, scene, light) }
    }
  }
}

// Whether all that has grown since `before` came out of the allowance of the tip that grew it.
spec fn is_spending(before: Plant, after: Plant) -> Bool {
  growth = after.tree.parents.size - before.tree.parents.size
  after.tips.size == before.tips.size
    and after.tree.received == before.tree.received
    and growth == before.tips.sum(tip => tip.allowance) - after.tips.sum(tip => tip.allowance)
    and growth == after.tips.sum(tip => tip.shoot.length) - before.tips.sum(tip => tip.shoot.length)
    and every i, tip in after.tips {
      tip.shoot.length + tip.allowance == before.tips[i].shoot.length + before.tips[i].allowance
    }
}

// The shoots that sleeping buds would start today. A vine that has lost its leader before finding
// the light offers the job to its most promising bud.
fn Plant.stirring_shoots(edit self, scene: Scene, light: Light, canopy: Canopy) -> List<Shoot> {
  ripe = @leaves.map(leaf => leaf.segment).filter(id => @is_ripe(id))
  needs_leader =
    not @tips.any(tip => tip.shoot.is_leader()) and not @arrivals.any(id => @tree.is_living(id))
  heir = if needs_leader { ripe.max_by(id => @promise(id, light)) } else { none }

  var shoots = List<Shoot>()
  for id in ripe {
    if heir == id {
      shoots.push(Shoot.leader(@origin(id), edit @rng))
    } else if @rng.chance(stirring_chance * light.at(@stems.end(id)))
        and @has_elbow_room(id, canopy) {
      shoots.push(Shoot.side(@origin(id), scene.supports, scene.room, edit @rng))
    }
  }

  shoots
}

// A good place to lead from is near an opening, and on or near something that holds the stem.
fn Plant.promise(self, id: Id, light: Light) -> F64 {
  light.lure(@stems.end(id)) / (1.0 + F64(@spans[id]) / 50.0)
}

// A bud can only branch from a segment that has stopped moving, or the branch would be left behind.
fn Plant.is_ripe(self, id: Id) -> Bool {
  @tree.is_living(id) and @tree.buds[id] is :sleeping and @now - @stems.born(id) > soft_ticks
}

fn Plant.has_elbow_room(self, id: Id, canopy: Canopy) -> Bool {
  position = @stems.end(id).pixels()
  canopy.crowding(position) <= most_crowding
    and @tips.all(tip => (@stems.end(tip.shoot.tip).pixels() - position).length() > tip_dominance)
}

// A bud sets out the way that its leaf points. The seed has no leaf, and grows straight up.
fn Plant.origin(self, bud: Id) -> Origin {
  heading = @leaves.first_where(leaf => leaf.segment == bud)?.direction else up
  Origin { bud, position: @stems.end(bud).pixels(), heading, span: @spans[bud] }
}

fn Plant.middle_of(self, leaf: Leaf) -> Vec {
  @stems.end(leaf.segment).pixels() + leaf.direction * (leaf.length / 2.0)
}

// The light on something at `position` that grows from the segment `id`. The room's light is read
// at the stem, since a leaf may lie over a wall.
fn Plant.light_on(self, id: Id, position: Vec, light: Light, canopy: Canopy) -> Int {
  end = @stems.end(id)
  level = light.at(end) * canopy.exposure(position, light.source_direction(end))
  (F64(daylight) * level).round().to_int() else panic("light is finite")
}

fn Plant.light_on_bud(self, id: Id, light: Light, canopy: Canopy) -> Int {
  @light_on(id, @stems.end(id).pixels(), light, canopy)
}

// Adds a segment to a tip. A tip is finished if it has nowhere to go, can grow no longer, or has
// reached an opening.
fn Plant.lengthen(edit self, index: Int, scene: Scene, light: Light) {
  // So the store is never asked for a segment that it can't pay for.
  proved require index < @tips.size and @tips[index].allowance > 0 and @tree.stored >= segment_cost

  spec was = old @tips[index]
  claim @tips.size == old @tips.size
  claim identical(@tips, (old @tips).with_item_at(index, @tips[index]))
  claim {
    growth = @tree.size() - old @tree.size()
    (growth == 1 or (growth == 0 and @tips[index].is_finished))
      and @tips[index].shoot.length == was.shoot.length + growth
      and @tips[index].allowance == was.allowance - growth
  }

  claim @tree.received == old @tree.received and @now == old @now

  edit tip = @tips[index]
  parent = tip.shoot.tip
  for step in tip.shoot.options(@stems.end(parent), scene, light, edit @rng) {
    if not @stems.extend(parent, step.to, @now) { continue }

    has_bud = (tip.shoot.length + 1) % bud_spacing == 0
    id = @tree.sprout(parent, has_bud) else panic("allowances add up to no more than the store")
    tip.allowance -= 1
    tip.shoot.advance(id, step, scene.room, light, @now)
    @spans.push(tip.shoot.span)

    // A shoot needs leaves before it stops, or a vine that's planted at an opening would starve.
    has_arrived = tip.shoot.length > 2 * bud_spacing
      and scene.openings.any(opening => opening.area.has(step.to))
    if has_arrived { @arrivals.push(id) }
    tip.is_finished = has_arrived or tip.shoot.is_exhausted()
    if step.is_behind_pole() { @behind_poles.add(id) }
    if has_bud {
      @leaves.push(new_leaf(tip.shoot, step.to, step.heading, light, edit @rng))
    }

    return
  }

  tip.is_finished = true
}

// Leaves take turns on the two sides of a shoot, and lean toward the light. They're larger in more.
fn new_leaf(shoot: Shoot, end: Point, heading: Vec, light: Light, edit rng: Rng) -> Leaf {
  side = if shoot.length / bud_spacing % 2 == 0 { 1.0 } else { -1.0 }
  outward = turned(heading, side * (1.1 + 0.7 * rng.float()))
  Leaf {
    segment: shoot.tip,
    direction: (outward + light.source_direction(end) * 0.3).normalize() else outward,
    length: 19.0 + 8.0 * rng.float() + 9.0 * min(light.at(end), 1.0),
  }
}
