// Grows vines in generated rooms, and checks the rules on everything that happened.
import ./fixtures { stem_below }
import ./generated { Features, Spot }
import ./plant { ticks_per_day }
import ./tree { seed }

fn expect_one_piece(vine: Plant) {
  for id in 1..vine.tree.size() {
    parent = vine.tree.parents[id]
    for tick in vine.stems.moving_ticks([parent, id]) {
      if tick < vine.stems.born(id) - 1 { continue }
      expect vine.stems.pose_at(id, tick).from == vine.stems.pose_at(parent, tick).to
    }

    // The picture only shows the glides that were tested if there's at most one in each tick.
    track = vine.stems.tracks[id]
    for k in 1..track.size { expect track[k - 1].tick < track[k].tick }
    expect vine.tree.died_at(id) is not some(died) or track[track.size - 1].tick <= died
  }
}

fn expect_clean_cuts(vine: Plant) {
  for id in 0..vine.tree.size() {
    way = stem_below(vine.tree, id)
    cut = vine.cuts.first_where(each => each.segment is some(segment) and way.has(segment))
    expect vine.tree.cut_at[id] == cut.map(each => each.day * ticks_per_day)
  }

  for cut in vine.cuts {
    for id in stem_below(vine.tree, cut.segment else continue)[1..] + [seed] {
      expect vine.tree.buds[id] is not :sleeping
      if cut.woken == id { break }
    }
  }
}

test "in any room, the vine stays in one piece, and the same scene gives the same picture" (
  root: Spot,
  features: Features,
  seed_number: Int,
) {
  set_time_limit(120s)
  setting = generated.room(root, features, seed_number) else return
  light = Light(setting.room, setting.openings)
  vine = plant.grow(setting, light)

  expect vine.stems.room == setting.room and vine.cuts.size == setting.prunings.size
  expect_one_piece(vine)
  expect_clean_cuts(vine)
  svg = draw(setting, light, vine, none, :single(:looping(3)), 100).svg
  expect svg.count("<use href='#leaf'") == vine.leaves.size
  expect svg
    == draw(setting, light, plant.grow(setting, light), none, :single(:looping(3)), 100).svg
}
