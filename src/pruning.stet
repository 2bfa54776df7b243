// Chooses where the shears fall.
import ./room { Point, units_per_pixel }
import ./stems { Stems }
import ./tree { Id, Tick, Tree, seed }
import ./withering { is_standing }

// A pruning's place is far from a stem that's more than this many pixels away.
const far = 40

// The segment, living or withered, that's nearest to `place`. A tie goes to a withered one. Returns
// none if no stem is standing.
pub fn nearest_segment(tree: Tree, stems: Stems, place: Point, now: Tick) -> Id? {
  claim if result is some(id) { seed < id < tree.size() and is_standing(tree, id, now) }
  claim every id in 1..tree.size() {
    if is_standing(tree, id, now) {
      result is some(cut)
        and (stems.pose(cut).squared_distance(place), tree.is_living(cut))
          <= (stems.pose(id).squared_distance(place), tree.is_living(id))
    }
  }

  List
    .filled_by(tree.size(), id => id)
    .filter(id => id != seed and is_standing(tree, id, now))
    .min_by(id => (stems.pose(id).squared_distance(place), tree.is_living(id)))
}

pub fn is_far(stems: Stems, id: Id, place: Point) -> Bool {
  stems.pose(id).squared_distance(place) > (far * units_per_pixel).pow(2)
}

// The segment that takes the last third off the longest living stem. Returns none if no stem is
// alive.
pub fn last_third(tree: Tree) -> Id? {
  claim if result is some(id) { seed < id < tree.size() and tree.is_living(id) }
  claim if result is none {
    every id in 1..tree.size() { not tree.is_living(id) }
  }

  living = List.filled_by(tree.size(), id => id).filter(id => id != seed and tree.is_living(id))
  var depths = List.filled(tree.size(), 0)
  for id in living {
    invariant depths[seed] == 0
      and every each in 0..tree.size() { depths[each] <= depths[tree.parents[each]] + 1 }

    depths[id] = depths[tree.parents[id]] + 1
  }

  var cut = try living.max_by(id => depths[id])
  length = depths[cut]
  for step in 1..length / 3 {
    invariant seed < cut < tree.size() and tree.is_living(cut) and depths[cut] > length - step

    cut = tree.parents[cut]
  }

  cut
}
