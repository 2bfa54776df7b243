// Grows the vine, day by day, and keeps all that the picture needs to replay it.
import random { Rng }
import vectors { vec2 }
import ./canopy { Canopy, Leaf }
import ./energy { Bid }
import ./light { Light }
import ./room { Point, Vec }
import ./scene { Scene }
import ./shoot { Shoot, turned }
import ./stems { Stems }
import ./tree { Id, Tick, Tree, seed }

// A tip grows by at most one segment in a tick.
pub const ticks_per_day = 6

// The energy that a seed starts with.
pub const seed_reserve = 700

// What one unshaded leaf gathers in a day of ordinary daylight.
const leaf_yield = 26

// Light is counted in whole parts, of which ordinary daylight has this many.
const daylight = 1000

// Every so many segments along a shoot, there's a leaf with a sleeping bud beside it.
const bud_spacing = 5

// A shoot that's still growing, and how many more segments it has been given energy for today.
data Tip { shoot: Shoot, allowance: Int = 0, is_finished: Bool = false }

pub type Plant {
  pub readonly tree: Tree,
  pub readonly stems: Stems,
  pub readonly leaves: List<Leaf> = [],
  pub readonly behind_poles: Set<Id> = Set(),
  pub readonly now: Tick = 0,
  tips: List<Tip>,
  rng: Rng,
}

pub fn grow(scene: Scene, light: Light) -> Plant {
  var plant = Plant(scene)
  for _ in 1..=scene.days { plant.live_a_day(scene, light) }
  plant
}

fn Plant.new(scene: Scene) -> Plant {
  var rng = random.new(scene.seed)
  first = Shoot(seed, vec2(0.0, -1.0), edit rng)
  Plant {
    tree: Tree(seed_reserve),
    stems: Stems(scene.room, scene.root),
    tips: [Tip { shoot: first }],
    rng,
  }
}

fn Plant.live_a_day(edit self, scene: Scene, light: Light) {
  living = @leaves.filter(leaf => @tree.is_living(leaf.segment))
  canopy = Canopy(living.map(leaf => @middle_of(leaf)))
  leaf_light = living.map(leaf => @light_on(leaf.segment, @middle_of(leaf), light, canopy))
  @tree.gather(leaf_light.sum() * leaf_yield / daylight)
  @share_energy(light, canopy)

  for _ in 0..ticks_per_day {
    @now += 1
    for index in 0..@tips.size {
      @tips[index].shoot.sway(edit @stems, @now)
      if @tips[index].allowance > 0 { @lengthen(index, scene, light) }
    }

    @tips.retain(tip => not tip.is_finished)
  }
}

// Each tip asks for a full day's growth. What it's given stays in the store until it's spent.
fn Plant.share_energy(edit self, light: Light, canopy: Canopy) {
  bids = List.filled_by(@tips.size, index => {
    Bid {
      bud: index,
      light: @light_on_bud(@tips[index].shoot.tip, light, canopy),
      wanted: ticks_per_day,
    }
  })

  for each in energy.share(@tree.budget(), bids) { @tips[each.bid.bud].allowance = each.granted }
}

fn Plant.middle_of(self, leaf: Leaf) -> Vec {
  @stems.end(leaf.segment).pixels() + leaf.direction * (leaf.length / 2.0)
}

// The light on something at `position` that grows from the segment `id`. The room's light is read
// at the stem, since a leaf may lie over a wall.
fn Plant.light_on(self, id: Id, position: Vec, light: Light, canopy: Canopy) -> Int {
  end = @stems.end(id)
  level = light.at(end) * canopy.exposure(position, light.source_direction(end))
  (F64(daylight) * level).round().to_int() else panic("light is finite")
}

fn Plant.light_on_bud(self, id: Id, light: Light, canopy: Canopy) -> Int {
  @light_on(id, @stems.end(id).pixels(), light, canopy)
}

// Adds a segment to a tip. A tip is finished if it has nowhere to go, has hung too far, or has
// reached an opening.
fn Plant.lengthen(edit self, index: Int, scene: Scene, light: Light) {
  edit tip = @tips[index]
  parent = tip.shoot.tip
  for step in tip.shoot.options(@stems.end(parent), scene, light, edit @rng) {
    if not @stems.extend(parent, step.to, @now) { continue }

    has_bud = (tip.shoot.length + 1) % bud_spacing == 0
    id = @tree.sprout(parent, has_bud) else panic("allowances add up to no more than the store")
    tip.allowance -= 1
    tip.shoot.advance(id, step, scene.room, @now)
    tip.is_finished =
      tip.shoot.is_exhausted() or scene.openings.any(opening => opening.area.has(step.to))
    if step.is_behind_pole() { @behind_poles.add(id) }
    if has_bud {
      @leaves.push(new_leaf(tip.shoot, step.to, step.heading, light, edit @rng))
    }

    return
  }

  tip.is_finished = true
}

// Leaves take turns on the two sides of a shoot, and lean toward the light. They're larger in more.
fn new_leaf(shoot: Shoot, end: Point, heading: Vec, light: Light, edit rng: Rng) -> Leaf {
  side = if shoot.length / bud_spacing % 2 == 0 { 1.0 } else { -1.0 }
  outward = turned(heading, side * (1.1 + 0.7 * rng.float()))
  Leaf {
    segment: shoot.tip,
    direction: (outward + light.source_direction(end) * 0.3).normalize() else outward,
    length: 19.0 + 8.0 * rng.float() + 9.0 * min(light.at(end), 1.0),
  }
}
