test "growth stops when the store can't pay for a whole segment" {
  var tree = Tree.new(25)
  expect tree.budget() == 2
  expect tree.sprout(seed, false) == 1 and tree.sprout(1, true) == 2
  expect tree.sprout(2, false) is none and tree.stored == 5

  tree.gather(5)
  expect tree.sprout(2, false) == 3 and tree.stored == 0 and tree.received == 30
}

test "a bud sleeps until it's woken" {
  var tree = Tree.new(20)
  expect tree.sprout(seed, true) == 1 and tree.sprout(1, false) == 2
  expect tree.buds == [:sleeping, :sleeping, :absent]

  tree.wake(1)
  expect tree.buds == [:sleeping, :awake, :absent]
}
