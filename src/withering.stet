// Decides which branches have been in the shade for too long, and how long they then last.
import ./tree { Id, Tick, Tree, seed, ticks_per_day }

// A branch is shaded if its best leaf gets no more than this much light, in thousandths of
// daylight. One with no leaf goes by its tips instead.
const shade_level = 210

// In a room that's dim all over, it also has to get no more than this fraction of what the vine's
// best leaf gets.
const shade_ratio = 4

pub const days_to_wither = 12

// This long after it withers, a stem starts to crumble, and then has wholly crumbled.
pub const ticks_to_crumble = 16 * ticks_per_day
pub const ticks_to_vanish = 22 * ticks_per_day

// Whether a segment, living or withered, is still part of the vine.
pub fn is_standing(tree: Tree, id: Id, now: Tick) -> Bool {
  tree.cut_at[id] is none
    and (tree.withered_at[id] is not some(withered) or now < withered + ticks_to_vanish)
}

// For each shaded branch, by its first segment, how many days in a row it has been so.
pub type Withering { shaded_days: Map<Id, Int> }

pub fn Withering.new() -> Withering { Withering { shaded_days: Map() } }

// Counts one more day for these shaded branches, and returns those whose time is up.
pub fn Withering.pass_day(edit self, shaded: [Id]) -> List<Id> {
  var shaded_days = Map<Id, Int>(), doomed = List<Id>()
  for id in shaded {
    days = (@shaded_days.get(id) else 0) + 1
    if days < days_to_wither { shaded_days[id] = days } else { doomed.push(id) }
  }

  @shaded_days = shaded_days
  doomed
}

// The first segment of each branch that's shaded, given the light on each living leaf. The vine
// feeds the stems that lead to the `favored` segments, as long as it has any light.
pub fn shaded_branches(
  tree: Tree,
  leaves: [(Id, Int)],
  favored: [Id],
  light_on_tip: fn(Id) -> Int,
) -> List<Id> {
  var best = List.filled(tree.size(), 0), arms = List.filled(tree.size(), 0)
  var has_leaf = List.filled(tree.size(), false), is_tip = List.filled(tree.size(), true)
  for (id, light) in leaves {
    best[id] = light
    has_leaf[id] = true
  }

  brightest = best.max() else panic("a tree has its seed")
  for id in favored { best[id] = brightest }

  var tips = List<Id>()
  for id in reverse 1..tree.size() {
    parent = tree.parents[id]
    arms[parent] += 1
    if not tree.is_living(id) { continue }
    best[parent] = max(best[parent], best[id])
    has_leaf[parent] = has_leaf[parent] or has_leaf[id]
    is_tip[parent] = false
    if is_tip[id] { tips.push(id) }
  }

  // A tip's light counts for the branches that it ends, but only for those that have no leaf.
  var lit_twigs = Set<Id>()
  for tip in tips {
    var id = tip
    while id != seed and not has_leaf[id] {
      if is_fork(tree.parents[id], arms) and light_on_tip(tip) > shade_level { lit_twigs.add(id) }
      id = tree.parents[id]
    }
  }

  var shaded = List<Id>()
  for id in 1..tree.size() {
    is_branch = tree.is_living(id) and is_fork(tree.parents[id], arms)
    is_dim = best[id] <= shade_level and best[id] * shade_ratio <= brightest
    if is_branch and is_dim and not lit_twigs.has(id) { shaded.push(id) }
  }

  shaded
}

// Branches start at the seed and at forks. A fork stays one when an arm dies, so what's left is
// still a branch that can wither.
fn is_fork(id: Id, arms: [Int]) -> Bool { id == seed or arms[id] > 1 }
