// Decides which branches have been in the shade for too long, and how long they then last.
import ./plant { ticks_per_day }
import ./tree { Id, Tick, Tree, seed }

// A branch is shaded if its best leaf gets no more than this much light, in thousandths of
// daylight.
const shade_level = 210

// In a room that's dim all over, it also has to get no more than this fraction of what the vine's
// best leaf gets.
const shade_ratio = 4

pub const days_to_wither = 12

// This long after it withers, a stem starts to crumble, and then has wholly crumbled.
pub const ticks_to_crumble = 16 * ticks_per_day
pub const ticks_to_vanish = 22 * ticks_per_day

// Whether a segment, living or withered, is still part of the vine.
pub fn is_standing(tree: Tree, id: Id, now: Tick) -> Bool {
  tree.cut_at[id] is none
    and (tree.withered_at[id] is not some(withered) or now < withered + ticks_to_vanish)
}

// For each shaded branch, by its first segment, how many days in a row it has been so.
pub type Withering { shaded_days: Map<Id, Int> }

pub fn Withering.new() -> Withering { Withering { shaded_days: Map() } }

// Counts one more day, given the light on each living leaf, and returns the branches whose time is
// up. The vine feeds the stems that lead to the `favored` segments, as long as it has any light.
pub fn Withering.pass_day(edit self, tree: Tree, leaves: [(Id, Int)], favored: [Id]) -> List<Id> {
  var best = List.filled(tree.size(), 0), arms = List.filled(tree.size(), 0)
  for (id, light) in leaves { best[id] = light }
  brightest = best.max() else panic("a tree has its seed")
  for id in favored { best[id] = brightest }

  // A fork stays one when an arm dies, so what's left is still a branch that can wither.
  for id in reverse 1..tree.size() {
    parent = tree.parents[id]
    if tree.is_living(id) { best[parent] = max(best[parent], best[id]) }
    arms[parent] += 1
  }

  var shaded_days = Map<Id, Int>(), doomed = List<Id>()
  for id in 1..tree.size() {
    parent = tree.parents[id]
    is_branch = tree.is_living(id) and (parent == seed or arms[parent] > 1)
    if is_branch and best[id] <= shade_level and best[id] * shade_ratio <= brightest {
      days = (@shaded_days.get(id) else 0) + 1
      if days < days_to_wither { shaded_days[id] = days } else { doomed.push(id) }
    }
  }

  @shaded_days = shaded_days
  doomed
}
