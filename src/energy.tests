// Each bud wants six. The answer has a (bud, granted) for each, in the order that they were served.
fn served(budget: Size, lights: [Int]) -> List<(Int, Int)> {
  bids = List.filled_by(lights.size, bud => Bid { bud, light: lights[bud], wanted: 6 })
  share(budget, bids).map(each => (each.bid.bud, Int(each.granted)))
}

test "the best-lit bud is served in full, and the next gets what's left" {
  expect served(8, [10, 90, 50]) == [(1, 6), (2, 2), (0, 0)]
}

test "a tie goes to the earlier bid" { expect served(7, [40, 40, 40]) == [(0, 6), (1, 1), (2, 0)] }

test "plenty, nothing and nobody" {
  expect served(100, [0, 1]) == [(1, 6), (0, 6)]
  expect served(0, [5]) == [(0, 0)]
  expect served(9, []).is_empty()
}
