import ./fixtures { dungeon, grown }

test "every segment is drawn once, in a path whose segments all share its fate" {
  vine = grown(dungeon())
  pieces = split_into_pieces(vine)
  expect pieces.flat_map(piece => piece.ids).sorted()
    == List.filled_by(vine.tree.size() - 1, i => Id(i + 1))

  for piece in pieces {
    for i in 1..piece.ids.size {
      (parent, id) = (piece.ids[i - 1], piece.ids[i])
      expect vine.tree.parents[id] == parent
      expect vine.tree.cut_at[id] == vine.tree.cut_at[parent]
      expect vine.tree.withered_at[id] == vine.tree.withered_at[parent]
      expect vine.behind_poles.has(id) == vine.behind_poles.has(parent)
    }
  }
}

test "the segments on the far side of a pole are drawn behind it, and no others" {
  vine = grown(dungeon())
  layers = draw(vine, 100, Timeline { last_tick: vine.now, playback: :looping(3) })
  for piece in split_into_pieces(vine) {
    layer = if vine.behind_poles.has(piece.ids[0]) { layers.behind } else { layers.in_front }
    expect layer.contains("<path d='{outline(piece.ids, vine, vine.now)}'")
  }
}
