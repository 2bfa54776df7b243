import vectors { vec2 }
import ./fixtures { at }
import ./scene { Slant }

// A room of 400 by 300 with a skylight at the top left, above a thin shelf of this width.
fn lit(shelf_width: Int, brightness: F64 = 1.0) -> Light {
  room = Room {
    bounds: Rect.of_pixels(0, 0, 400, 300),
    walls: [Rect.of_pixels(0, 152, shelf_width, 1)],
  }

  Light(room, [Opening { area: Rect.of_pixels(40, 0, 40, 10), slant: 0, brightness }])
}

test "the glow falls to half at 250 pixels, straight or on a slant" {
  light = lit(1)
  expect light.at(at(327, 5)).is_near(0.5, 0.01)
  expect light.at(at(77 + 200, 7 + 150)).is_near(0.5, 0.01)
}

test "a wall stops the sunbeam, and the glow has to go around it" {
  light = lit(300)
  expect light.at(at(60, 140)) > 1.2
  expect 0.25 < light.at(at(60, 170)) < 0.35
  expect light.source_direction(at(60, 170)).x > 0.95
  expect light.source_direction(at(60, 140)).y < -0.95
}

test "no light gets through even the thinnest wall" (x: u8, y: u8) {
  light = lit(400)
  point = at(5 + Int(x), 158 + Int(y) / 2)
  expect light.at(point) == 0.0 and light.source_direction(point) == vec2(0.0, -1.0)
}

test "a brighter opening gives more light everywhere" {
  for point in [at(60, 5), at(200, 100), at(20, 290)] {
    expect lit(300, 0.2).at(point) < lit(300).at(point) < lit(300, 10.0).at(point)
  }
}

// The shelf has a crack of 8 pixels under the skylight, and ends at `end`.
fn cracked(end: Int) -> Light {
  plain = lit(1)
  walls = [Rect.of_pixels(0, 152, 55, 1), Rect.of_pixels(63, 152, end - 63, 1)]
  Light(Room { ..plain.room, walls }, plain.openings)
}

test "a crack lets the sunbeam and the glow through, but the lure goes round" {
  light = cracked(300)
  expect light.at(at(58, 170)).is_near(lit(1).at(at(58, 170)), 0.001)
  expect light.glow.at(at(80, 170)) > 0.55 and light.source_direction(at(80, 170)).x < -0.5
  expect light.lure(at(80, 170)) == lit(300).lure(at(80, 170))
  expect light.lure_direction(at(80, 170)).x > 0.95
}

test "with no way round, the lure leads to the crack, and any place beyond it is better" {
  light = cracked(400)
  expect light.lure_direction(at(80, 170)) == light.source_direction(at(80, 170))
  expect 0.0 < light.lure(at(200, 170)) < light.lure(at(80, 170)) < light.lure(at(390, 140))
}

// Each opening is a square of 20 pixels on a coarse grid, with one of three slants.
type Few = Int where 0 <= it <= 2
data Pane { column: Few, row: Few, slant: Few, brightness: Few }

test "anywhere, the brightest sunbeam of each slant counts, and no other" (panes: List<Pane>) {
  room = Room { bounds: Rect.of_pixels(0, 0, 80, 100), walls: [Rect.of_pixels(0, 22, 35, 2)] }
  slants: List<Slant> = [0, 37, -37]
  openings = panes.map(pane => Opening {
    area: Rect.of_pixels(20 + 10 * pane.column, 25 * pane.row, 20, 20),
    slant: slants[pane.slant],
    brightness: [0.3, 1.0, 4.0][pane.brightness],
  })

  light = Light(room, openings)
  for i in 0..64 {
    point = at(5 + i % 8 * 10, 30 + i / 8 * 9)
    var expected = light.glow.at(point)
    for slant in slants {
      beams = openings.filter(each => each.slant == slant and is_in_sunbeam(point, each, room))
      expected += 0.6 * (beams.map(each => each.brightness).max() else 0.0)
    }

    expect light.at(point).is_near(expected, 1e-9)
  }
}
