// Reads the artist's description of a room, and checks it. Her numbers are in pixels.
import json { Json }
import vectors { vec2 }
import ./room { Point, Rect, Room, Vec, clearance, units_per_pixel }
import ./support { Pole, Support }

// The light is worked out for every part of the room, so its size has to have a limit.
const max_side = 10_000

type Coordinate = Int where 0 <= it <= max_side
type Length = Int where 1 <= it <= max_side

// An opening this large covers at least one whole cell of the light's grid.
type OpeningLength = Int where 10 <= it <= max_side
pub type Day = Int where 1 <= it <= 10_000
pub type Slant = Int where -90 <= it <= 90
type Brightness = Int where 1 <= it <= 1000
type Place = (Coordinate, Coordinate)

data WallEntry { x: Coordinate, y: Coordinate, width: Length, height: Length }
data PoleEntry { from: Place, to: Place } where from != to, "a pole's ends must differ"
data PruningEntry { day: Day, at: Place? = none }

data OpeningEntry {
  x: Coordinate,
  y: Coordinate,
  width: OpeningLength,
  height: OpeningLength,
  slant: Slant = 0,  // degrees from straight down, to the right if it's positive
  brightness: Brightness = 100,
}

data SceneFile {
  width: Length,
  height: Length,
  root: Place,
  days: Day = 80,
  seed: Int = 1,
  walls: List<WallEntry> = [],
  poles: List<PoleEntry> = [],
  openings: List<OpeningEntry> = [],
  prunings: List<PruningEntry> = [],
}

SceneFile is Json

// `slant` is the sunbeam's angle from straight down, and a brightness of 1 is ordinary daylight.
pub data Opening { area: Rect, slant: Slant, brightness: F64 }

// Every leaf asks for every opening's sun each day, so there's a table of them, from -90 degrees.
const suns: List<Vec> = List.filled_by(181, i => {
  angle = F64(i - 90).to_radians()
  vec2(angle.sin(), angle.cos())
})

// A unit vector along the sunbeam.
pub fn Opening.sun(self) -> Vec { suns[@slant + 90] }

// Openings that are alike may be tiles of one window.
pub fn Opening.is_like(self, other: Opening) -> Bool {
  @slant == other.slant and @brightness == other.brightness
}

pub data Pruning { day: Day, at: Point? }

pub data Scene {
  room: Room,
  root: Point,
  days: Day,
  seed: Int,
  poles: List<Pole>,
  supports: List<Frozen<Support>>,  // the same poles, as a tip finds them
  openings: List<Opening>,
  prunings: List<Pruning>,
}

pub data InvalidScene { message: Text }

pub fn parse(source: [u8]) -> Scene {
  claim if succeeds { result.room.is_clear_at(result.root) }

  file = json.decode_strict<SceneFile>(source) catch e { fail InvalidScene { message: "{e}" } }
  room = Room {
    bounds: Rect.of_pixels(0, 0, file.width, file.height),
    walls: file.walls.map(wall => Rect.of_pixels(wall.x, wall.y, wall.width, wall.height)),
  }

  openings = file.openings.map(entry => to_opening(entry))
  check_fit(file, room, openings)
  root = planting_spot(room, to_point(file.root))
    else fail InvalidScene { message: "root is inside a wall, or has no room to grow" }

  poles = file.poles.map(entry => Pole { from: to_point(entry.from), to: to_point(entry.to) })
  Scene {
    room,
    root,
    days: file.days,
    seed: file.seed,
    poles,
    supports: support.join(poles),
    openings,
    prunings: file.prunings.map(entry => Pruning {
      day: entry.day,
      at: entry.at.map(place => to_point(place)),
    }),
  }
}

fn to_point(place: Place) -> Point {
  Point { x: place.0 * units_per_pixel, y: place.1 * units_per_pixel }
}

fn to_opening(entry: OpeningEntry) -> Opening {
  Opening {
    area: Rect.of_pixels(entry.x, entry.y, entry.width, entry.height),
    slant: entry.slant,
    brightness: F64(entry.brightness) / 100.0,
  }
}

// Checks what no single number shows: that everything is in the room, and happens in time.
fn check_fit(file: SceneFile, room: Room, openings: [Opening]) {
  check_inside(room, Rect.around(to_point(file.root), to_point(file.root)), "root")
  for i, wall in room.walls { check_inside(room, wall, "walls[{i}]") }
  for i, pole in file.poles {
    check_inside(room, Rect.around(to_point(pole.from), to_point(pole.to)), "poles[{i}]")
  }

  for i, opening in openings {
    check_inside(room, opening.area, "openings[{i}]")
    if room.walls.find_where(wall => wall.overlaps(opening.area)) is some(wall) {
      fail InvalidScene { message: "openings[{i}] overlaps walls[{wall}]" }
    }
  }

  for i, pruning in file.prunings {
    if pruning.at is some(place) {
      check_inside(room, Rect.around(to_point(place), to_point(place)), "prunings[{i}]")
    }

    if pruning.day > file.days {
      fail InvalidScene { message: "prunings[{i}] is after the last day, which is {file.days}" }
    }
  }
}

fn check_inside(room: Room, area: Rect, name: Str) {
  if not room.bounds.holds(area) {
    fail InvalidScene { message: "{name} isn't inside the room" }
  }
}

// The artist puts the root on a floor or a ledge, but a stem has to keep its distance from those.
// So this finds the nearest clear point, no further off than that distance.
fn planting_spot(room: Room, wanted: Point) -> Point? {
  claim if result is some(spot) { room.is_clear_at(spot) }

  var spots = List<Point>()
  for dy in -clearance..=clearance by units_per_pixel {
    for dx in -clearance..=clearance by units_per_pixel {
      spots.push(Point { x: wanted.x + dx, y: wanted.y + dy })
    }
  }

  spots
    .filter(spot => room.is_clear_at(spot))
    .min_by(spot => (spot.pixels() - wanted.pixels()).length())
}
