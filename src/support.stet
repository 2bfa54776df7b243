// What a tip can twine around: a pole, or a run of poles that meet end to end. Lengths are in
// pixels.
import ./room { Point, Vec }

// Two poles make a corner if both are longer than this, and they're out of line by more than this
// many degrees. They stay apart, since a tip gets from one to the other by itself.
const longest_piece = 32.0
const slightest_corner = 5.0

// Where a support bends, its direction is taken over this far each way. That rounds off its
// corners, and the steps in a slanting line of tiny pieces.
const smoothing = 8.0

// `axis` is a unit vector along the pole.
pub data Pole { foot: Vec, axis: Vec, length: F64 }

pub fn Pole.between(from: Point, to: Point) -> Pole {
  span = to.pixels() - from.pixels()
  Pole { foot: from.pixels(), axis: span / span.length(), length: span.length() }
}

// `start` is how far along its support the pole begins.
data Piece { pole: Pole, start: F64 }

pub type Support { pieces: List<Piece>, pub readonly length: F64 }

// Each pole has to start where the one before it ends.
pub fn Support.new(poles: [Pole]) -> Support {
  require not poles.is_empty()

  var pieces = List<Piece>(), length = 0.0
  for pole in poles {
    pieces.push(Piece { pole, start: length })
    length += pole.length
  }

  Support { pieces, length }
}

fn Support.piece_at(self, along: F64) -> Piece {
  @pieces[@pieces[1..].partition_point(piece => piece.start <= along)]
}

// Beyond either end, this goes straight on.
pub fn Support.point_at(self, along: F64) -> Vec {
  piece = @piece_at(along)
  piece.pole.foot + piece.pole.axis * (along - piece.start)
}

// A unit vector along the support.
pub fn Support.axis_at(self, along: F64) -> Vec {
  own = @piece_at(along).pole.axis
  if @pieces.size == 1 { return own }
  (@point_at(along + smoothing) - @point_at(along - smoothing)).normalize() else own
}

// How far along the support its nearest point to `position` is.
pub fn Support.nearest_along(self, position: Vec) -> F64 {
  var nearest = 0.0, least = F64.infinity()
  for piece in @pieces {
    offset = position - piece.pole.foot
    along = offset.dot(piece.pole.axis).clamp(0.0, piece.pole.length)
    squared_distance = (offset - piece.pole.axis * along).length_squared()
    if squared_distance < least {
      least = squared_distance
      nearest = piece.start + along
    }
  }

  nearest
}

// One way along a pole, by its exact ends.
data Link { from: Point, to: Point }

fn Link.of(pole: Pole) -> Link {
  Link { from: Point.nearest(pole.foot), to: Point.nearest(pole.foot + pole.axis * pole.length) }
}

fn Link.reversed(self) -> Link { Link { from: @to, to: @from } }

fn Link.pole(self) -> Pole { Pole.between(@from, @to) }

fn is_corner(a: Pole, b: Pole) -> Bool {
  min(a.length, b.length) > longest_piece
    and a.axis.dot(b.axis) < slightest_corner.to_radians().cos()
}

// The links that leave each place where a pole ends.
type Joints { leaving: Map<Point, List<Link>> }

fn Joints.straightest_after(self, link: Link) -> Link? {
  axis = link.pole().axis
  others = @leaving[link.to].filter(other => other != link.reversed())
  others.max_by(other => other.pole().axis.dot(axis))
}

// The link that's joined to the end of this one. Where more than two poles meet, a pair is joined
// if each is the straightest way on from the other.
fn Joints.next(self, link: Link) -> Link? {
  onward = try @straightest_after(link)
  if is_corner(link.pole(), onward.pole()) { return none }
  if @straightest_after(onward.reversed()) == link.reversed() { onward } else { none }
}

// `first` and all that's joined on after it, going at most once around a ring.
fn Joints.run_from(self, first: Link) -> List<Link> {
  var run: List<Link> = [first]
  while @next(run[run.size - 1]) is some(link) and link != first { run.push(link) }
  run
}

// Poles that are joined make the same supports in whatever order and direction they're given.
pub fn join(poles: [Pole]) -> List<Frozen<Support>> {
  given = poles.map(pole => Link.of(pole))
  links = Set.of(given + given.map(link => link.reversed()))
    .into_list()
    .sorted_by(link => (-link.from.y, link.from.x, link.to.y, link.to.x))
  joints = Joints { leaving: links.group_by(link => link.from) }

  var runs = List<List<Link>>(), joined = Set<Link>()
  for link in links {
    if joined.has(link) or joints.next(link) is none { continue }
    back = joints.run_from(link.reversed())
    run = joints.run_from(back[back.size - 1].reversed())
    joined.extend(run + run.map(each => each.reversed()))

    // A tip never goes back to a support that it has left, so it needs a second one to get past
    // the place where a ring is opened.
    is_ring = run[0].from == run[run.size - 1].to
    runs.extend(if is_ring { [run[..run.size / 2], run[run.size / 2..]] } else { [run] })
  }

  lone = poles.filter(pole => not joined.has(Link.of(pole))).map(pole => Support([pole]))
  (lone + runs.map(run => Support(run.map(link => link.pole())))).map(each => Frozen.of(each))
}
