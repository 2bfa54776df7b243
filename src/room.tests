fn room_with_wall() -> Room {
  Room { bounds: Rect.of_pixels(0, 0, 200, 100), walls: [Rect.of_pixels(100, 40, 1, 60)] }
}

fn at(x: F64, y: F64) -> Point { Point.nearest(vec2(x, y)) }

test "a stem keeps five pixels from a wall and from the room's edge" {
  room = room_with_wall()
  expect room.is_clear_at(at(95, 50)) and not room.is_clear_at(at(95.1, 50))
  expect room.is_clear_at(at(106, 50)) and not room.is_clear_at(at(105.9, 50))
  expect room.is_clear_at(at(100, 35)) and not room.is_clear_at(at(100, 35.1))
  expect room.is_clear_at(at(5, 95))
  expect not room.is_clear_at(at(4.9, 95)) and not room.is_clear_at(at(5, 95.1))
}

test "a thin wall can't be stepped over" {
  room = room_with_wall()
  expect not room.is_clear(Rect.around(at(80, 50), at(120, 50)))
  expect room.is_clear(Rect.around(at(80, 30), at(120, 30)))
}

test "a point survives the trip through pixels" (x: i32, y: i32) {
  point = Point { x, y }
  expect Point.nearest(point.pixels()) == point
}

test "the nearest wall is found, if it's within reach" {
  room = room_with_wall()
  expect room.way_to_wall(at(92, 90), 20) == vec2(1.0, 0.0)
  expect room.way_to_wall(at(88, 90), 20) == vec2(0.0, 1.0)
  expect room.way_to_wall(at(50, 50), 20) is none
}

test "a ray goes as far as the first wall, or else the room's edge" {
  room = room_with_wall()
  expect room.walls[0].crossing(vec2(90.0, 50.0), vec2(1.0, 0.0)) == (10.0, 11.0)
  expect room.distance_to_wall(vec2(90.0, 50.0), vec2(1.0, 0.0)) == 10.0
  expect room.distance_to_wall(vec2(90.0, 30.0), vec2(1.0, 0.0)) == 110.0
  expect room.distance_to_wall(vec2(90.0, 50.0), vec2(-1.0, 0.0)) == 90.0
}
