// The places, scenes and helpers that several modules' tests share. Rooms that are made from
// generated inputs are in generated.tests.
import ./light { Light }
import ./plant { Plant }
import ./room { Point, Rect, Room }
import ./scene { Scene }
import ./tree { Id, Tree, seed }

// In pixels.
pub fn at(x: Int, y: Int) -> Point { Point { x: x * 10, y: y * 10 } }

// A room of 200 by 100 pixels, with a thin wall that stands on its floor.
pub fn room_with_wall() -> Room {
  Room { bounds: Rect.of_pixels(0, 0, 200, 100), walls: [Rect.of_pixels(100, 40, 1, 60)] }
}

// A room of 300 by 200 pixels with these other fields.
pub fn room_with(fields: Str) -> Scene {
  scene.parse(`{"width": 300, "height": 200, ` + fields + "}")
}

pub const dungeon_json: [u8] = embed "../scenes/dungeon.json"

// Its vine twines, is pruned and loses branches to the shade.
pub fn dungeon() -> Scene { scene.parse(dungeon_json) }

pub fn grown(setting: Scene) -> Plant { plant.grow(setting, Light(setting.room, setting.openings)) }

// Every segment, from the seed on.
pub fn ids(vine: Plant) -> List<Id> { List.filled_by(vine.tree.size(), id => id) }

// The segments from `id` down to the seed, which is left out.
pub fn stem_below(tree: Tree, id: Id) -> List<Id> {
  var way = List<Id>(), next = id
  while next != seed {
    way.push(next)
    next = tree.parents[next]
  }

  way
}
