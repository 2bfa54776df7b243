// How wide a stem is drawn at each moment: as the artist asks, so far as the walls leave room. All
// lengths are in tenths of a pixel.
import ./leeway
import ./room { Room, clearance }
import ./stems { Glide, Stems }
import ./tree { Id, Tick }

// A percentage of a stem's natural width.
pub type Thickness = Int where 25 <= it <= 400

// A width changes in a straight line from each stage to the next.
pub data Stage { tick: Tick, width: Int }

// Up to the tick `until`, a stem has no room to be any wider than this.
data Limit { until: Tick, width: Int }

// The stages of one stroke through these segments. Its `natural` ones start from no width, are in
// order and never get thinner. Nor do these, so they leave room for the glides that are yet to
// come.
pub fn fit(natural: [Stage], thickness: Thickness, ids: [Id], stems: Stems) -> List<Stage> {
  end = natural[natural.size - 1].tick
  limits = find_limits(ids, stems, wanted_at(natural, thickness, end))

  // A stem thickens as asked until it meets a limit, and again once that's over.
  var ticks = natural.map(stage => stage.tick)
  for limit in limits {
    met = last_tick_within(natural, thickness, limit.width)
    if met < limit.until { ticks.extend([met, met + 1]) }
    if limit.until < end { ticks.extend([limit.until, limit.until + 1]) }
  }

  ticks.sort()
  ticks.dedup()
  ticks.map(tick => Stage { tick, width: held(wanted_at(natural, thickness, tick), limits, tick) })
}

fn held(wanted: Int, limits: [Limit], tick: Tick) -> Int {
  var width = wanted
  for limit in limits {
    if tick <= limit.until { width = min(width, limit.width) }
  }

  width
}

// There's one for each glide in which a stroke that's `wanted` wide wouldn't fit.
fn find_limits(ids: [Id], stems: Stems, wanted: Int) -> List<Limit> {
  // The vine left this much room as it grew.
  if wanted <= 2 * clearance { return [] }

  glides = stems.glides(ids)
  nearby = leeway.walls_near(stems.room, glides, wanted)
  var limits = List<Limit>()
  for glide in glides {
    width = leeway.widest(nearby, glide.before, glide.after, wanted)
    if width < wanted { limits.push(Limit { until: glide.until, width }) }
  }

  limits
}

// The width that the artist asks for, to the nearest unit.
fn wanted_at(natural: [Stage], thickness: Thickness, tick: Tick) -> Int {
  next = max(natural.partition_point(stage => stage.tick < tick), 1)
  (from, to) = (natural[next - 1], natural[next])
  span = to.tick - from.tick
  blended = from.width * (to.tick - tick) + to.width * (tick - from.tick)
  (blended * thickness + 50 * span) / (100 * span)
}

// The last tick before the artist asks for more than `width`, which she does by the end.
fn last_tick_within(natural: [Stage], thickness: Thickness, width: Int) -> Tick {
  next = natural.partition_point(stage => stage.width * thickness <= 100 * width)
  (from, to) = (natural[next - 1], natural[next])
  to_go = 100 * width - from.width * thickness
  from.tick + (to.tick - from.tick) * to_go / ((to.width - from.width) * thickness)
}
