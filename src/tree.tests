test "growth stops when the store can't pay for a whole segment" {
  var tree = Tree.new(25)
  expect tree.budget() == 2
  expect tree.sprout(seed, false) == 1 and tree.sprout(1, true) == 2
  expect tree.sprout(2, false) is none and tree.stored == 5

  tree.gather(5)
  expect tree.sprout(2, false) == 3 and tree.stored == 0 and tree.received == 30
}

test "a bud sleeps until it's woken" {
  var tree = Tree.new(20)
  expect tree.sprout(seed, true) == 1 and tree.sprout(1, false) == 2
  expect tree.buds == [:sleeping, :sleeping, :absent]

  tree.wake(1)
  expect tree.buds == [:sleeping, :awake, :absent]
}

// seed - 1* - 2 - 3* - 5 - 7*     A star marks a sleeping bud.
//             |
//             4* - 6
fn forked() -> Tree {
  var tree = Tree.new(100)
  for at, parent in [0, 1, 2, 2, 3, 4, 5] { _ = tree.sprout(parent, [1, 3, 4, 7].has(at + 1)) }
  tree
}

fn living(tree: Tree) -> List<Int> {
  List.filled_by(tree.size(), id => id).filter(id => tree.is_living(id))
}

test "a cut takes both arms of a fork, and wakes the bud below" {
  var tree = forked()
  expect tree.prune(2, 9) == 1
  expect living(tree) == [0, 1] and tree.cut_at[6] == 9 and tree.buds[1] is :awake
}

test "a bud on another branch isn't below the cut" {
  var tree = forked()
  expect tree.prune(5, 9) == 3
  expect living(tree) == [0, 1, 2, 3, 4, 6] and tree.buds[4] is :sleeping
}

test "each cut looks further down, until no bud is left" {
  var tree = forked()
  expect tree.prune(7, 1) == 3 and tree.prune(5, 2) == 1 and tree.prune(3, 3) == seed
  expect tree.prune(1, 4) is none
  expect living(tree) == [0] and tree.cut_at[7] == 1
}

test "a withered twig wakes nothing, and goes with a later cut" {
  var tree = forked()
  tree.wither(4, 5)
  expect living(tree) == [0, 1, 2, 3, 5, 7] and not tree.buds.has(:awake)

  _ = tree.prune(2, 9)
  expect tree.withered_at[6] == 5 and tree.cut_at[6] == 9
}

test "a cut through a withered twig passes over its dead buds, and wakes a living one" {
  var tree = forked()
  tree.wither(3, 5)
  expect tree.prune(7, 9) == 1
  expect living(tree) == [0, 1, 2, 4, 6] and tree.cut_at[7] == 9 and tree.cut_at[5] is none
}
