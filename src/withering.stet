// Decides which branches have been in the shade for too long, and how long they then last.
import ./tree { Id, Tick, Tree, seed, ticks_per_day }

// A branch is shaded if its best leaf gets no more than this much light, in thousandths of
// daylight. One with no leaf goes by its tips instead.
const shade_level = 210

// In a room that's dim all over, it also has to get no more than this fraction of what the vine's
// best leaf gets.
const shade_ratio = 4

pub const days_to_wither = 12

// This long after it withers, a stem starts to crumble, and then has wholly crumbled.
pub const ticks_to_crumble = 16 * ticks_per_day
pub const ticks_to_vanish = 22 * ticks_per_day

// Whether a segment, living or withered, is still part of the vine.
pub fn is_standing(tree: Tree, id: Id, now: Tick) -> Bool {
  tree.cut_at[id] is none
    and (tree.withered_at[id] is not some(withered) or now < withered + ticks_to_vanish)
}

// For each shaded branch, by its first segment, how many days in a row it has been so.
pub type Withering { shaded_days: Map<Id, Int> }

pub fn Withering.new() -> Withering { Withering { shaded_days: Map() } }

// Counts one more day for these shaded branches, and returns those whose time is up.
pub fn Withering.pass_day(edit self, shaded: [Id]) -> List<Id> {
  var shaded_days = Map<Id, Int>(), doomed = List<Id>()
  for id in shaded {
    days = (@shaded_days.get(id) else 0) + 1
    if days < days_to_wither { shaded_days[id] = days } else { doomed.push(id) }
  }

  @shaded_days = shaded_days
  doomed
}

// The first segment of each branch that's shaded, given the light on each living leaf and the tip
// of each growing leader.
pub fn shaded_branches(
  tree: Tree,
  leaves: [(Id, Int)],
  leaders: [Id],
  light_on_tip: fn(Id) -> Int,
) -> List<Id> {
  branches = survey(tree, leaves, leaders, light_on_tip)
  vines_best = branches[0].best_leaf else 0
  branches[1..].filter(branch => branch.is_shaded(vines_best)).map(branch => branch.first)
}

// A branch is the segment `first`, which grows from the seed or a fork, and all that lives beyond
// it.
data Branch {
  first: Id,
  parent: Int,  // the position of the branch that it grows from
  tip: Id?,     // where it ends, unless other living branches grow from it
  has_leader: Bool = false,
  best_leaf: Int? = none,  // the light on its best-lit leaf, if it has any leaves
  best_tip: Int = 0,       // the light on its best-lit tip, if it has none
}

// `vines_best` is the light on the whole vine's best leaf.
fn Branch.is_shaded(self, vines_best: Int) -> Bool {
  if @has_leader and vines_best > 0 { return false }
  best = @best_leaf else return @best_tip <= shade_level
  best <= shade_level and best * shade_ratio <= vines_best
}

fn Branch.add_leaf(edit self, light: Int) { @best_leaf = max(@best_leaf else light, light) }

fn Branch.include(edit self, offshoot: Branch) {
  if offshoot.has_leader { @has_leader = true }
  if offshoot.best_leaf is some(light) { @add_leaf(light) }
  @best_tip = max(@best_tip, offshoot.best_tip)
}

// The living branches, as `find_branches` lists them, with what each one carries.
fn survey(
  tree: Tree,
  leaves: [(Id, Int)],
  leaders: [Id],
  light_on_tip: fn(Id) -> Int,
) -> List<Branch> {
  var (branches, branch_of) = find_branches(tree)
  for (id, light) in leaves { branches[branch_of[id]].add_leaf(light) }
  for id in leaders { branches[branch_of[id]].has_leader = true }

  for i in reverse 1..branches.size {
    // A tip's light is slow to work out, and doesn't count where there's a leaf.
    if branches[i].best_leaf is none and branches[i].tip is some(tip) {
      branches[i].best_tip = light_on_tip(tip)
    }

    branches[branches[i].parent].include(branches[i])
  }

  branches
}

// The whole vine, and then each living branch, after the one that it grows from. With them comes
// the position of the smallest branch that each living segment is in.
fn find_branches(tree: Tree) -> (List<Branch>, List<Int>) {
  // Dead arms count too, so a fork stays one, and the arm that's left can still wither.
  var arms = List.filled(tree.size(), 0)
  for parent in tree.parents[1..] { arms[parent] += 1 }

  var branches: List<Branch> = [Branch { first: seed, parent: 0, tip: none }]
  var branch_of = List.filled(tree.size(), 0)
  for id in 1..tree.size() {
    if not tree.is_living(id) { continue }
    foot = tree.parents[id]
    below = branch_of[foot]
    if foot == seed or arms[foot] > 1 {
      branches[below].tip = none
      branch_of[id] = branches.size
      branches.push(Branch { first: id, parent: below, tip: id })
    } else {
      branches[below].tip = id
      branch_of[id] = below
    }
  }

  (branches, branch_of)
}
