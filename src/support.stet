// What a tip can twine around: a pole, or a run of poles that meet end to end. Lengths are in
// pixels.
import ./room { Point, Vec }

// Two poles make a corner if both are longer than this, and they're out of line by more than this
// many degrees. They stay apart, since a tip gets from one to the other by itself.
const longest_piece = 32.0
const slightest_corner = 5.0

// Where a support bends, its direction is taken over this far each way. That rounds off its
// corners, and the steps in a slanting line of tiny pieces.
const smoothing = 8.0

// One straight pole, by the exact ends that the scene gives it.
pub data Pole { from: Point, to: Point }

fn Pole.reversed(self) -> Pole { Pole { from: @to, to: @from } }

fn Pole.span(self) -> Vec { @to.pixels() - @from.pixels() }

fn Pole.length(self) -> F64 { @span().length() }

// A unit vector along the pole.
fn Pole.axis(self) -> Vec { @span() / @length() }

// One pole of a support, and how far along that it starts. Every tip measures against every piece,
// so the pole's foot, axis and length are worked out just once.
data Piece { foot: Vec, axis: Vec, length: F64, start: F64 }

pub type Support { pieces: List<Piece>, pub readonly length: F64 }

// Each pole has to start where the one before it ends.
pub fn Support.new(poles: [Pole]) -> Support {
  require not poles.is_empty()

  var pieces = List<Piece>(), length = 0.0
  for pole in poles {
    pieces.push(Piece {
      foot: pole.from.pixels(),
      axis: pole.axis(),
      length: pole.length(),
      start: length,
    })

    length += pole.length()
  }

  Support { pieces, length }
}

fn Support.piece_at(self, along: F64) -> Piece {
  @pieces[@pieces[1..].partition_point(piece => piece.start <= along)]
}

// Beyond either end, this goes straight on.
pub fn Support.point_at(self, along: F64) -> Vec {
  piece = @piece_at(along)
  piece.foot + piece.axis * (along - piece.start)
}

// A unit vector along the support.
pub fn Support.axis_at(self, along: F64) -> Vec {
  own = @piece_at(along).axis
  if @pieces.size == 1 { return own }
  (@point_at(along + smoothing) - @point_at(along - smoothing)).normalize() else own
}

// How far along the support its nearest point to `position` is.
pub fn Support.nearest_along(self, position: Vec) -> F64 {
  var nearest = 0.0, least = F64.infinity()
  for piece in @pieces {
    offset = position - piece.foot
    along = offset.dot(piece.axis).clamp(0.0, piece.length)
    squared_distance = (offset - piece.axis * along).length_squared()
    if squared_distance < least {
      least = squared_distance
      nearest = piece.start + along
    }
  }

  nearest
}

fn is_corner(a: Pole, b: Pole) -> Bool {
  min(a.length(), b.length()) > longest_piece
    and a.axis().dot(b.axis()) < slightest_corner.to_radians().cos()
}

// The poles that leave each place where one ends. Each pole is here in both directions.
type Joints { leaving: Map<Point, List<Pole>> }

fn Joints.straightest_after(self, pole: Pole) -> Pole? {
  axis = pole.axis()
  others = @leaving[pole.to].filter(other => other != pole.reversed())
  others.max_by(other => other.axis().dot(axis))
}

// The pole that's joined to the end of this one. Where more than two meet, a pair is joined if each
// is the straightest way on from the other.
fn Joints.next(self, pole: Pole) -> Pole? {
  onward = try @straightest_after(pole)
  if is_corner(pole, onward) { return none }
  if @straightest_after(onward.reversed()) == pole.reversed() { onward } else { none }
}

// `first` and all that's joined on after it, going at most once around a ring.
fn Joints.run_from(self, first: Pole) -> List<Pole> {
  var run: List<Pole> = [first]
  while @next(run[run.size - 1]) is some(pole) and pole != first { run.push(pole) }
  run
}

// Poles that are joined make the same supports in whatever order and direction they're given.
pub fn join(poles: [Pole]) -> List<Frozen<Support>> {
  both_ways = Set.of(poles + poles.map(pole => pole.reversed()))
    .into_list()
    .sorted_by(pole => (-pole.from.y, pole.from.x, pole.to.y, pole.to.x))
  joints = Joints { leaving: both_ways.group_by(pole => pole.from) }

  var runs = List<List<Pole>>(), joined = Set<Pole>()
  for pole in both_ways {
    if joined.has(pole) or joints.next(pole) is none { continue }
    back = joints.run_from(pole.reversed())
    run = joints.run_from(back[back.size - 1].reversed())
    joined.extend(run + run.map(each => each.reversed()))

    // A tip never goes back to a support that it has left, so it needs a second one to get past
    // the place where a ring is opened.
    is_ring = run[0].from == run[run.size - 1].to
    runs.extend(if is_ring { [run[..run.size / 2], run[run.size / 2..]] } else { [run] })
  }

  lone = poles.filter(pole => not joined.has(pole)).map(pole => Support([pole]))
  (lone + runs.map(run => Support(run))).map(each => Frozen.of(each))
}
