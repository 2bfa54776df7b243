// How wide a stem is drawn at each moment. Its natural width grows with what it carries, and is
// then scaled as the artist asks, so far as the walls leave room. All lengths are in tenths of a
// pixel.
import ./leeway { fits }
import ./plant { Plant }
import ./room { clearance }
import ./stems { Glide, Stems }
import ./tree { Id, Tick }

// A percentage of a stem's natural width.
pub type Thickness = Int where 25 <= it <= 400

// A width changes in a straight line from each stage to the next.
pub data Stage { tick: Tick, width: Int }

// Up to the tick `until`, a stem has no room to be any wider than this.
data Limit { until: Tick, width: Int }

// A stem's natural width, by how many segments it has ever carried. It's capped so that it fits in
// the space that's kept clear of walls.
fn natural_width(carried: Int) -> Int {
  claim 0 < result <= 2 * clearance and result <= 100

  (8.0 + 7.5 * F64(carried).pow(0.36)).to_int_clamped(1, 2 * clearance)
}

// The natural widths over time of the stroke that starts with each of these segments. It has no
// width until that segment grows.
pub fn natural_stages(firsts: [Id], plant: Plant) -> List<List<Stage>> {
  var strokes: List<List<Stage>> = firsts.map(first => {
    born = plant.stems.born(first)
    [Stage { tick: born - 1, width: 0 }, Stage { tick: born, width: natural_width(1) }]
  })

  samples = 24
  for sample in 1..=samples {
    tick = plant.now * sample / samples
    var carried = List.filled(plant.tree.size(), 0)
    for id in reverse 1..plant.tree.size() {
      if plant.stems.born(id) > tick { continue }
      carried[id] += 1
      carried[plant.tree.parents[id]] += carried[id]
    }

    for i, first in firsts {
      edit stages = strokes[i]
      if tick > stages[stages.size - 1].tick {
        stages.push(Stage { tick, width: natural_width(carried[first]) })
      }
    }
  }

  strokes
}

// The stages of one stroke through these segments. Its `natural` ones start from no width, are in
// order and never get thinner. Nor do these, so they leave room for the glides that are yet to
// come.
pub fn fit(natural: [Stage], thickness: Thickness, ids: [Id], stems: Stems) -> List<Stage> {
  require is_thickening(natural)

  claim every stage in natural {
    any fitted in result { fitted.tick == stage.tick }
  }

  claim every i in 1..result.size { result[i - 1].tick <= result[i].tick }

  // No stem reaches into a wall or out of the room. A stage has a part in the width from the stage
  // before it on, so it fits every glide that isn't over by then.
  claim every i in 0..result.size {
    every glide in stems.glides(ids) {
      if i == 0 or result[i - 1].tick < glide.until {
        fits(stems.room, glide.before, glide.after, result[i].width)
      }
    }
  }

  end = natural[natural.size - 1].tick
  most = wanted_at(natural, thickness, end)
  limits = find_limits(ids, stems, most)
  ticks = turning_ticks(natural, thickness, limits)
  stages = ticks.map(tick => Stage {
    tick,
    width: held(wanted_at(natural, thickness, tick), limits, tick),
  })

  prove every i in 0..stages.size {
    every limit in limits {
      if i == 0 or stages[i - 1].tick < limit.until { stages[i].tick <= limit.until }
    }
  }

  prove every i in 0..stages.size {
    every glide in stems.glides(ids) {
      if i == 0 or stages[i - 1].tick < glide.until {
        fits(stems.room, glide.before, glide.after, stages[i].width)
      }
    }
  } by {
    leeway.thinner_fits(stems.room, glide.before, glide.after, stages[i].width)
  }

  stages
}

// No stage is later or wider than the last, and that has its tick to itself.
fn is_thickening(stages: [Stage]) -> Bool {
  last = stages.last() else return false
  every i in 0..stages.size - 1 { stages[i].tick < last.tick and stages[i].width <= last.width }
}

// A stem thickens as asked until it meets a limit, and again once that's over.
fn turning_ticks(natural: [Stage], thickness: Thickness, limits: [Limit]) -> List<Tick> {
  claim every stage in natural { result.has(stage.tick) }
  claim every i in 0..result.size {
    every j in 0..i { result[j] <= result[i] }
  }

  claim every limit in limits {
    result.has(limit.until) or limit.until >= natural[natural.size - 1].tick
  }

  end = natural[natural.size - 1].tick
  var ticks = natural.map(stage => stage.tick)
  for limit in limits {
    met = last_tick_within(natural, thickness, limit.width)
    if met < limit.until { ticks.extend([met, met + 1]) }
    if limit.until < end { ticks.extend([limit.until, limit.until + 1]) }
  }

  ticks.sort()
  ticks.dedup()
  ticks
}

fn held(wanted: Int, limits: [Limit], tick: Tick) -> Int {
  claim result <= wanted and every limit in limits { tick > limit.until or result <= limit.width }

  // Nothing but a limit holds a stem back.
  claim result == wanted or any limit in limits { tick <= limit.until and result == limit.width }

  var width = wanted
  for limit in limits {
    if tick <= limit.until { width = min(width, limit.width) }
  }

  width
}

// There's one for each glide in which a stroke that's `wanted` wide wouldn't fit.
fn find_limits(ids: [Id], stems: Stems, wanted: Int) -> List<Limit> {
  claim every glide in stems.glides(ids) { is_kept_clear(stems, glide, wanted, result) }

  // The vine left this much room as it grew.
  if wanted <= 2 * clearance {
    prove every glide in stems.glides(ids) {
      fits(stems.room, glide.before, glide.after, wanted)
    } by {
      leeway.ten_pixels_fit(stems.room, glide.before, glide.after, wanted)
    }

    return []
  }

  glides = stems.glides(ids)
  nearby = leeway.walls_near(stems.room, glides, wanted)
  var limits = List<Limit>()
  for glide in glides {
    width = leeway.widest(nearby, glide.before, glide.after, wanted)
    proof leeway.far_walls_dont_matter(stems.room, nearby, glide.before, glide.after, wanted, width)
    if width < wanted { limits.push(Limit { until: glide.until, width }) }
  }

  limits
}

spec fn is_kept_clear(stems: Stems, glide: Glide, wanted: Int, limits: [Limit]) -> Bool {
  fits(stems.room, glide.before, glide.after, wanted) or any limit in limits {
    limit.until == glide.until and fits(stems.room, glide.before, glide.after, limit.width)
  }
}

// The width that the artist asks for.
fn wanted_at(natural: [Stage], thickness: Thickness, tick: Tick) -> Int {
  proved require is_thickening(natural)

  spec last = natural[natural.size - 1]
  claim tick <= last.tick and result <= (last.width * thickness + 50) / 100
  claim if tick == last.tick { result == (last.width * thickness + 50) / 100 }

  next = max(natural.partition_point(stage => stage.tick < tick), 1)
  scaled(natural[next - 1], natural[next], thickness, tick)
}

fn scaled(from: Stage, to: Stage, thickness: Thickness, tick: Tick) -> Int {
  require from.tick < to.tick, from.tick <= tick <= to.tick, 0 <= from.width <= to.width

  // It's that percentage of the natural width, to within half a unit.
  spec ticks = to.tick - from.tick
  spec natural = from.width * ticks + (to.width - from.width) * (tick - from.tick)
  claim (100 * result * ticks - natural * thickness).abs() <= 50 * ticks
  claim result <= (to.width * thickness + 50) / 100
  claim if tick == to.tick { result == (to.width * thickness + 50) / 100 }

  span = to.tick - from.tick
  blended = from.width * (to.tick - tick) + to.width * (tick - from.tick)
  (blended * thickness + 50 * span) / (100 * span)
}

// The last tick before the artist asks for more than `width`, which she does by the end.
fn last_tick_within(natural: [Stage], thickness: Thickness, width: Int) -> Tick {
  next = natural.partition_point(stage => stage.width * thickness <= 100 * width)
  (from, to) = (natural[next - 1], natural[next])
  to_go = 100 * width - from.width * thickness
  from.tick + (to.tick - from.tick) * to_go / ((to.width - from.width) * thickness)
}
