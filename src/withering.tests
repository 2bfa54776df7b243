// seed - 1 - 2 - 4
//        |
//        3 - 5
fn forked() -> Tree {
  var tree = Tree.new(100)
  for parent in [0, 1, 1, 2, 3] { _ = tree.sprout(parent, true) }
  tree
}

// What has withered by the twelfth day of the same light.
fn doomed(leaves: [(Id, Int)], leaders: [Id] = [], on_tips: Int = 0) -> List<Id> {
  var withering = Withering()
  for _ in 1..12 {
    expect withering.pass_day(shaded_branches(forked(), leaves, leaders, _ => on_tips)).is_empty()
  }

  withering.pass_day(shaded_branches(forked(), leaves, leaders, _ => on_tips))
}

test "a shaded branch withers from its fork, and the stem that feeds a lit one doesn't" {
  expect doomed([(1, 5), (2, 5), (4, 900), (3, 100), (5, 210)]) == [3]
}

test "a branch lives if it has enough light, or nearly as much as any other" {
  expect doomed([(4, 9000), (5, 211)]).is_empty()
  expect doomed([(4, 30), (5, 10)]).is_empty()
}

test "the leader is fed through a dark passage, but nothing outlasts total darkness" {
  expect doomed([(4, 900), (5, 1)], leaders: [5]).is_empty()
  expect doomed([(4, 0), (5, 0)], leaders: [5]) == [1, 2, 3]
}

test "a branch with no leaf lives if its tip gets over 21% of daylight, whatever the best leaf gets" {
  expect doomed([(4, 9000)], on_tips: 211).is_empty() and doomed([], on_tips: 211).is_empty()
  expect doomed([(4, 9000)], on_tips: 210) == [3] and doomed([(4, 30)], on_tips: 210) == [3]
}

test "a lit tip does nothing for a branch that has a leaf, and doesn't outshine the others" {
  expect doomed([(4, 900), (3, 0)], on_tips: 900) == [3]
  expect doomed([(4, 0)], on_tips: 900) == [1, 2]
  expect doomed([(4, 30)], on_tips: 900).is_empty()
}

test "one good day starts the count again" {
  var withering = Withering()
  for day in 1..=23 {
    expect withering.pass_day(
      shaded_branches(forked(), [(4, 900), (5, if day == 12 { 900 } else { 0 })], [], _ => 0)
    ).is_empty()
  }
}

// The tree after 24 days of the same light, with one cut along the way.
fn weathered(take tree: Tree, leaves: [(Id, Int)], cut: Id, cut_day: Int) -> Tree {
  var withering = Withering()
  for day in 1..=24 {
    living = leaves.filter(((id, _)) => tree.is_living(id))
    for base in withering.pass_day(shaded_branches(tree, living, [], _ => 0)) {
      tree.wither(base, day)
    }

    if day == cut_day { _ = tree.prune(cut, day) }
  }

  tree
}

test "a shaded branch still withers if the other arm of its fork dies first" {
  expect weathered(forked(), [(1, 900), (4, 900), (5, 10)], 2, 6).withered_at[3] == 12
}

// Each has a number that picks its parent, and whether its leaf is in the sun.
type Twigs = List<(u8, Bool)> where 1 <= it.size <= 12

test "in any tree, just the shaded branches wither, whatever is cut and whenever" (
  twigs: Twigs,
  pick: u8,
  day: u8,
) {
  var tree = Tree.new(200), leaves: List<(Id, Int)> = [(1, 900)]
  _ = tree.sprout(seed, true)

  // For each segment, those that lead up to it, and itself.
  var ways: List<List<Id>> = [[], [1]]
  for (choice, is_lit) in twigs {
    parent = Id(1 + Int(choice) % (tree.size() - 1))
    id = tree.sprout(parent, true) else panic("the reserve is enough")
    leaves.push((id, if is_lit { 900 } else { 10 }))
    ways.push(ways[parent] + [id])
  }

  cut = Id(2 + Int(pick) % twigs.size)
  after = weathered(tree, leaves, cut, 1 + Int(day) % 11)
  for id, way in ways {
    is_in_a_shaded_branch = way.any(base => {
      tree.parents[1..].count(parent => parent == tree.parents[base]) > 1
        and not leaves.any(
          ((leaf, light)) => light == 900 and ways[leaf].has(base) and not ways[leaf].has(cut)
        )
    })

    expect after.is_living(id) == not (way.has(cut) or is_in_a_shaded_branch)
  }
}
