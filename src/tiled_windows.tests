// A window gives the same light, and grows the same vine, however it's cut into tiles.
import random
import ./fixtures { room_with }
import ./generated { Features, Spot }
import ./light { Light }
import ./plant { grow }
import ./room { Point, Rect, Room }
import ./scene { Opening, Scene }

// The same scene gets one more window, first whole and then in tiles.
fn expect_tiles_not_to_matter(setting: Scene, window: Opening, tiling: Int) {
  var rng = random.new(tiling)
  tiles = generated.tiles(window.area, edit rng).map(area => Opening { ..window, area })
  whole = Scene { ..setting, openings: setting.openings + [window] }
  tiled = Scene { ..setting, openings: setting.openings + tiles }

  // These places include every seam between two tiles.
  (light, tiled_light) = (Light(whole.room, whole.openings), Light(tiled.room, tiled.openings))
  for x in 50..setting.room.bounds.right by 10 {
    for y in 50..setting.room.bounds.bottom by 50 {
      point = Point { x, y }
      if not setting.room.is_clear_at(point) { continue }
      expect tiled_light.at(point) == light.at(point)
      expect tiled_light.lure(point) == light.lure(point)
    }
  }

  (vine, tiled_vine) = (grow(whole, light), grow(tiled, tiled_light))
  is_the_same = vine.stems == tiled_vine.stems
    and vine.tree == tiled_vine.tree
    and vine.leaves == tiled_vine.leaves
  expect is_the_same
}

test "in any room, the light and the vine are the same however a window is tiled" (
  root: Spot,
  features: Features,
  corner: Spot,
  size: Spot,
  sky: Spot,
  tiling: Int,
) {
  set_time_limit(120s)
  setting = generated.room(root, features, 1) else return
  area = Rect.of_pixels(corner.x * 6, corner.y * 6, 10 + size.x * 4, 10 + size.y * 4)
  walls = setting.room.walls.filter(wall => not wall.overlaps(area))
  expect_tiles_not_to_matter(
    Scene { ..setting, days: 15, room: Room { ..setting.room, walls } },
    Opening {
      area,
      slant: if sky.x % 3 == 0 { 0 } else { sky.x * 12 - 90 },
      brightness: F64(7 + sky.y * 19) / 100.0,
    },
    tiling,
  )
}

test "the light and the vine are the same however a window that sticks out of a slit is tiled" {
  set_time_limit(120s)
  setting = room_with(
    `"root": [150, 200], "days": 2, "walls": [{"x": 0, "y": 0, "width": 100, "height": 24}, `
      + `{"x": 110, "y": 0, "width": 190, "height": 24}]`
  )
  area = Rect.of_pixels(100, 0, 10, each(27, 30, 36))
  expect_tiles_not_to_matter(setting, Opening { area, slant: 0, brightness: 1 }, each(1..=8))
}
