// Shares a day's energy among the buds.

// One bud's request. `bud` is the caller's own name for it.
pub data Bid { bud: Int, light: Int, wanted: Size }
pub data Share { bid: Bid, granted: Size }

// Serves the bids in full, best-lit first, until the budget runs out. Among equally lit buds, the
// earlier bid goes first.
pub fn share(budget: Size, bids: [Bid]) -> List<Share> {
  // Every bid is answered once, and gets no more than it asked for.
  claim is_permutation(result.map(each => each.bid), bids)
  claim every each in result { each.granted <= each.bid.wanted }

  // No more is given out than there is, and none is held back from a bud that wants it.
  claim result.sum(each => each.granted) <= budget
  claim every each in result {
    if each.granted < each.bid.wanted { result.sum(other => other.granted) == budget }
  }

  // A bud gets nothing while a better-lit one goes short.
  claim every bright in result {
    every dim in result {
      if bright.bid.light > dim.bid.light and dim.granted > 0 {
        bright.granted == bright.bid.wanted
      }
    }
  }

  queue = bids.sorted_by(bid => -bid.light)
  var shares = List<Share>(), left = budget
  for at, bid in queue {
    invariant shares.size == at and every i in 0..at { shares[i].bid == queue[i] }

    // What is left is exactly what has not been given, and once a bud goes short, that is nothing.
    invariant left + shares.sum(each => each.granted) == budget
    invariant every each in shares { each.granted == each.bid.wanted or left == 0 }

    granted = min(bid.wanted, left)
    shares.push(Share { bid, granted })
    left -= granted
  }

  shares
}
