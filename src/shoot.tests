import random
import ./room { Rect }
import ./scene { Opening }

// How many segments a shoot grows before it's exhausted, or none if it's still going after 100. It
// heads straight up or down a tall room with a skylight, `x` pixels from the left wall.
fn stamina(is_leader: Bool, x: F64, heading: Vec, seed_number: Int = 1) -> Int? {
  room = Room { bounds: Rect.of_pixels(0, 0, 100, 1200), walls: [] }
  light = Light(room, [Opening { area: Rect.of_pixels(0, 0, 100, 10), slant: 0, brightness: 1 }])
  origin = Origin { bud: 0, position: vec2(x, 600.0), heading, span: 0 }
  var rng = random.new(seed_number)
  var shoot = if is_leader {
    Shoot.leader(origin, edit rng)
  } else {
    Shoot.side(origin, [], room, edit rng)
  }

  var end = Point.nearest(origin.position)
  for id in 1..=100 {
    step = step_from(end, heading, :ahead)
    shoot.advance(id, step, room, light, id)
    if shoot.is_exhausted() { return id }
    end = step.to
  }

  none
}

test "a leader goes on while it's held and gets nearer to the light" {
  expect stamina(true, 5, up) is none
}

test "a leader stops if it hangs too far, or gets no nearer to the light" {
  expect stamina(true, 50, up) == 42
  expect stamina(true, 5, -up) == 61
}

test "a leader that leaves a crack behind for a wider way is getting nearer to the light" {
  room = Room { bounds: Rect.of_pixels(0, 0, 1000, 100), walls: [Rect.of_pixels(8, 40, 950, 10)] }
  light = Light(room, [Opening { area: Rect.of_pixels(0, 0, 20, 10), slant: 0, brightness: 1 }])
  origin = Origin { bud: 0, position: vec2(10.0, 56.0), heading: vec2(1.0, 0.0), span: 0 }
  var rng = random.new(1)
  var shoot = Shoot.leader(origin, edit rng), end = Point.nearest(origin.position)
  for id in 1..=100 {
    step = step_from(end, origin.heading, :ahead)
    shoot.advance(id, step, room, light, id)
    expect not shoot.is_exhausted()
    end = step.to
  }
}

test "a side shoot is short, however well it's doing" {
  expect stamina(false, 5, up, each(1..=20)) is some(length) and 12 <= length <= 37
}

// Whether a side shoot that starts `away` pixels to the right of a pole twines once it touches it.
fn takes_the_pole(away: Int) -> Bool {
  setting = scene.parse(
    `{"width": 200, "height": 200, "root": [9, 200], "poles": [{"from": [100, 200], "to": [100, 0]}]}`
  )
  origin = Origin { bud: 0, position: vec2(F64(100 + away), 150.0), heading: up, span: 0 }
  var rng = random.new(1)
  var shoot = Shoot.side(origin, setting.supports, setting.room, edit rng)
  steps = shoot.options(Point { x: 1030, y: 1000 }, setting, Light(setting.room, []), edit rng)
  steps[0].kind is :twining(_)
}

test "a side shoot twines around a pole that stands beside its parent" { expect takes_the_pole(25) }

test "a side shoot twines around any pole that it touches, unless it started on that pole" {
  away = each(-60..=60)
  expect takes_the_pole(away) == (away.abs() > 8)
}
