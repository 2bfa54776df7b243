import ./fixtures { at, room_with_wall }

test "a stem keeps five pixels from a wall and from the room's edge" {
  room = room_with_wall()
  expect room.is_clear_at(at(95, 50)) and not room.is_clear_at(Point { x: 951, y: 500 })
  expect room.is_clear_at(at(106, 50)) and not room.is_clear_at(Point { x: 1059, y: 500 })
  expect room.is_clear_at(at(100, 35)) and not room.is_clear_at(Point { x: 1000, y: 351 })
  expect room.is_clear_at(at(5, 95))
  expect not room.is_clear_at(Point { x: 49, y: 950 })
    and not room.is_clear_at(Point { x: 50, y: 951 })
}

test "a thin wall can't be stepped over" {
  room = room_with_wall()
  expect not room.is_clear(Rect.around(at(80, 50), at(120, 50)))
  expect room.is_clear(Rect.around(at(80, 30), at(120, 30)))
}

test "a point survives the trip through pixels" (x: i32, y: i32) {
  point = Point { x, y }
  expect Point.nearest(point.pixels()) == point
}

test "the nearest wall is found, if it's within reach" {
  room = room_with_wall()
  expect room.way_to_wall(at(92, 90), 20) == vec2(1.0, 0.0)
  expect room.way_to_wall(at(88, 90), 20) == vec2(0.0, 1.0)
  expect room.way_to_wall(at(50, 50), 20) is none
}

test "a ray goes as far as the first wall, or else the room's edge" {
  room = room_with_wall()
  expect room.walls[0].crossing(vec2(90.0, 50.0), vec2(1.0, 0.0)) == (10.0, 11.0)
  expect room.distance_to_wall(vec2(90.0, 50.0), vec2(1.0, 0.0)) == 10.0
  expect room.distance_to_wall(vec2(90.0, 30.0), vec2(1.0, 0.0)) == 110.0
  expect room.distance_to_wall(vec2(90.0, 50.0), vec2(-1.0, 0.0)) == 90.0
}
