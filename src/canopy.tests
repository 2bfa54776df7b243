import vectors { vec2 }

const up = vec2(0.0, -1.0)

test "each leaf on the way to the light takes its part, and no other does" {
  canopy = Canopy([vec2(100.0, 90.0), vec2(105.0, 110.0), vec2(100.0, 130.0), vec2(130.0, 100.0)])
  expect canopy.exposure(vec2(100.0, 90.0), up) == 1.0
  expect canopy.exposure(vec2(105.0, 110.0), up) == 0.6
  expect canopy.exposure(vec2(100.0, 130.0), up).is_near(0.36, 1e-9)
  expect canopy.exposure(vec2(100.0, 130.0), -up) == 1.0
  expect canopy.exposure(vec2(100.0, 220.0), up) == 1.0
}

test "filing leaves by squares loses no shadow" (leaves: List<(u8, u8)>, x: u8, y: u8, angle: u8) {
  middles = leaves.map(((a, b)) => vec2(F64(a), F64(b)))
  position = vec2(F64(x), F64(y))
  toward = vec2(F64(angle).cos(), F64(angle).sin())
  layers = middles.count(middle => shades(middle - position, toward))
  expect Canopy(middles).exposure(position, toward).is_near(0.6.powi(layers), 1e-9)
}
