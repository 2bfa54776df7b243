// A room of 200 by 100 pixels with these other fields.
fn room_with(fields: Str) -> Scene { parse(`{"width": 200, "height": 100, ` + fields + "}") }

fn complaint(fields: Str) -> Text {
  _ = room_with(fields) catch e { return e.message }
  "accepted"
}

test "a whole scene is read" {
  scene = room_with(
    `"root": [20, 50], "days": 9, "walls": [{"x": 50, "y": 0, "width": 10, "height": 60}], `
      + `"poles": [{"from": [30, 100], "to": [30, 20]}], "prunings": [{"day": 9, "at": [3, 4]}], `
      + `"openings": [{"x": 60, "y": 0, "width": 40, "height": 10, "brightness": 50}]`
  )
  expect scene.root == Point { x: 200, y: 500 } and scene.days == 9
  expect scene.room.walls == [Rect { left: 500, top: 0, right: 600, bottom: 600 }]
  expect scene.poles == [Pole { from: Point { x: 300, y: 1000 }, to: Point { x: 300, y: 200 } }]
  expect scene.openings
    == [Opening { area: Rect.of_pixels(60, 0, 40, 10), slant: 0, brightness: 0.5 }]
  expect scene.openings[0].sun() == vec2(0.0, 1.0)
  expect scene.prunings == [Pruning { day: 9, at: Point { x: 30, y: 40 } }]
}

test "a root on the floor or in a corner is moved just clear of it" {
  expect room_with(`"root": [20, 100]`).root == Point { x: 200, y: 950 }
  expect room_with(`"root": [0, 100]`).root == Point { x: 50, y: 950 }
}

test "each mistake is named" {
  wall = `"walls": [{"x": 50, "y": 50, "width": 30, "height": 50}]`
  expect complaint(`"root": [60, 51], ` + wall) == "root is inside a wall, or has no room to grow"
  expect complaint(`"root": [201, 50]`) == "root isn't inside the room"

  root = `"root": [9, 9], `
  expect complaint(root + wall.replace("30", "151")) == "walls[0] isn't inside the room"
  expect complaint(root + `"poles": [{"from": [1, 1], "to": [1, 101]}]`)
    == "poles[0] isn't inside the room"
  expect complaint(root + `"poles": [{"from": [1, 1], "to": [1, 1]}]`).contains("ends must differ")
  expect complaint(root + wall + `, "openings": [{"x": 41, "y": 41, "width": 10, "height": 10}]`)
    == "openings[0] overlaps walls[0]"
  expect complaint(root + `"prunings": [{"day": 81}]`)
    == "prunings[0] is after the last day, which is 80"
  expect complaint(root + `"prunings": [{"day": 1, "at": [1, 101]}]`)
    == "prunings[0] isn't inside the room"
  expect complaint(root + `"days": 0`).contains("days")
  expect complaint(root + `"wals": []`).contains("wals")
}
