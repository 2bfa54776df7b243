import ./room { Rect }
import ./support { end_to_end }

const hall = Room { bounds: Rect.of_pixels(0, 0, 300, 200), walls: [] }
const up = vec2(0.0, -1.0)

fn through(places: [(Int, Int)]) -> Frozen<Support> { Frozen.of(Support(end_to_end(places))) }

fn upright() -> Frozen<Support> { through([(100, 200), (100, 100)]) }

fn crossbar() -> Frozen<Support> { through([(50, 150), (250, 150)]) }

test "a tip only grips a pole that it touches, but finds one further off" {
  expect grip(none, [upright()], hall, vec2(108.0, 190.0), up) is some(twine)
    and twine.course() == up
  expect grip(none, [upright()], hall, vec2(120.0, 190.0), up) is none
  expect way_to_support([upright()], hall, vec2(120.0, 190.0), up) is some(way) and way.x < 0.0
  expect way_to_support([upright()], hall, vec2(150.0, 190.0), up) is none
}

test "the helix passes behind and in front by turns, and stops at the top" {
  var twine = grip(none, [upright()], hall, vec2(100.0, 200.0), up) else panic("it's touching")
  var sides = ""
  while twine.next(twine.position(), up) is some(next) {
    expect (next.position().x - 100.0).abs() <= radius and next.position().y < twine.position().y
    sides.add(if next.is_behind() { "b" } else { "f" })
    twine = next
  }

  expect sides.size == 23 and sides.contains("fbbbb") and sides.contains("bffff")
}

test "a tip changes to a pole that leads to the light, and lets go of one that leads away" {
  held = grip(none, [upright()], hall, vec2(100.0, 150.0), up) else panic("it's touching")
  expect grip(held, [upright(), crossbar()], hall, held.position(), up)?.support == upright()
  expect grip(held, [upright(), crossbar()], hall, held.position(), vec2(1.0, 0.0))?.support
    == crossbar()
  expect held.next(held.position(), -up) is none
}

test "a tip isn't drawn to a pole where that runs into a shelf" {
  room = Room { ..hall, walls: [Rect.of_pixels(0, 140, 200, 10)] }
  expect way_to_support([upright()], room, vec2(105.0, 180.0), up) is not none
  expect way_to_support([upright()], room, vec2(105.0, 156.0), up) is none
  expect grip(none, [upright()], room, vec2(105.0, 156.0), up) is none
}

test "a tip finds a pole that lies against a wall" {
  room = Room { ..hall, walls: [Rect.of_pixels(90, 0, 10, 200)] }
  expect way_to_support([upright()], room, vec2(105.0 + F64(each(0..30)) * 1.1, 180.0), up)
    is not none
}

test "a place that's further on around a bend has passed the tip's, though it lies behind it" {
  hook = through([(100, 200), (100, 100), (130, 100), (130, 200)])
  twine = grip(none, [hook], hall, vec2(100.0, 150.0), up) else panic("it's touching")
  expect twine.is_passed_by(vec2(130.0, 180.0)) and twine.is_passed_by(vec2(105.0, 149.0))
  expect not twine.is_passed_by(vec2(100.0, 180.0)) and not twine.is_passed_by(vec2(105.0, 151.0))
}
