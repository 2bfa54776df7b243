// Chooses where the shears fall.
import ./room { Point }
import ./stems { Stems }
import ./tree { Id, Tree, seed }

// The living segment that's nearest to `at`. With no place given, it's the one that takes the last
// third off the longest stem. Returns none if no stem is alive.
pub fn segment_to_cut(tree: Tree, stems: Stems, at: Point?) -> Id? {
  claim if result is some(id) { seed < id < tree.size() and tree.is_living(id) }
  claim if result is none {
    every id in 1..tree.size() { not tree.is_living(id) }
  }

  living = List.filled_by(tree.size(), id => id).filter(id => id != seed and tree.is_living(id))
  if at is some(place) {
    return living.min_by(id => stems.pose(id).squared_distance(place))
  }

  var depths = List.filled(tree.size(), 0)
  for id in living {
    invariant depths[seed] == 0
      and every each in 0..tree.size() { depths[each] <= depths[tree.parents[each]] + 1 }

    depths[id] = depths[tree.parents[id]] + 1
  }

  var cut = try living.max_by(id => depths[id])
  length = depths[cut]
  for step in 1..length / 3 {
    invariant seed < cut < tree.size() and tree.is_living(cut) and depths[cut] > length - step

    cut = tree.parents[cut]
  }

  cut
}
