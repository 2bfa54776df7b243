// Grows the vine, day by day, and keeps all that the picture needs to replay it.
import random { Rng }
import vectors { vec2 }
import ./energy { Bid }
import ./light { Light }
import ./scene { Scene }
import ./shoot { Shoot }
import ./stems { Stems }
import ./tree { Id, Tick, Tree, seed }

// A tip grows by at most one segment in a tick.
pub const ticks_per_day = 6

// The energy that a seed starts with.
pub const seed_reserve = 700

// Every so many segments along a shoot, there's a sleeping bud.
const bud_spacing = 5

// A shoot that's still growing, and how many more segments it has been given energy for today.
data Tip { shoot: Shoot, allowance: Int = 0, is_finished: Bool = false }

pub type Plant {
  pub readonly tree: Tree,
  pub readonly stems: Stems,
  pub readonly now: Tick = 0,
  tips: List<Tip>,
  rng: Rng,
}

pub fn grow(scene: Scene, light: Light) -> Plant {
  var plant = Plant(scene)
  for _ in 1..=scene.days { plant.live_a_day(scene, light) }
  plant
}

fn Plant.new(scene: Scene) -> Plant {
  Plant {
    tree: Tree(seed_reserve),
    stems: Stems(scene.room, scene.root),
    tips: [Tip { shoot: Shoot(seed, vec2(0.0, -1.0)) }],
    rng: random.new(scene.seed),
  }
}

fn Plant.live_a_day(edit self, scene: Scene, light: Light) {
  @share_energy(light)
  for _ in 0..ticks_per_day {
    @now += 1
    for index in 0..@tips.size {
      if @tips[index].allowance > 0 { @lengthen(index, scene, light) }
    }

    @tips.retain(tip => not tip.is_finished)
  }
}

// Each tip asks for a full day's growth. What it's given stays in the store until it's spent.
fn Plant.share_energy(edit self, light: Light) {
  bids = List.filled_by(@tips.size, index => {
    Bid { bud: index, light: @light_on(@tips[index].shoot.tip, light), wanted: ticks_per_day }
  })

  for each in energy.share(@tree.budget(), bids) { @tips[each.bid.bud].allowance = each.granted }
}

// The light at a segment's end, in thousandths of ordinary daylight.
fn Plant.light_on(self, id: Id, light: Light) -> Int {
  (1000.0 * light.at(@stems.end(id))).round().to_int() else panic("light is finite")
}

// Adds a segment to a tip. A tip that has nowhere to go, or has reached an opening, is finished.
fn Plant.lengthen(edit self, index: Int, scene: Scene, light: Light) {
  edit tip = @tips[index]
  parent = tip.shoot.tip
  for step in tip.shoot.options(@stems.end(parent), light, edit @rng) {
    if not @stems.extend(parent, step.to, @now) { continue }

    has_bud = (tip.shoot.length + 1) % bud_spacing == 0
    id = @tree.sprout(parent, has_bud) else panic("allowances add up to no more than the store")
    tip.allowance -= 1
    tip.shoot.advance(id, step)
    tip.is_finished = scene.openings.any(opening => opening.area.has(step.to))
    return
  }

  tip.is_finished = true
}
