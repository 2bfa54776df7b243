import vectors { vec2 }
import ./fixtures { at }

// Poles from each of these places, in pixels, to the next.
pub fn end_to_end(places: [(Int, Int)]) -> List<Pole> {
  points = places.map(((x, y)) => at(x, y))
  List.filled_by(points.size - 1, i => Pole { from: points[i], to: points[i + 1] })
}

fn lengths(poles: [Pole]) -> List<F64> { join(poles).map(each => each.length.round()) }

test "long poles are joined in a line, and stay just as they were given at a corner" {
  expect lengths(end_to_end([(0, 200), (0, 100), (8, 0)])) == [200]
  expect lengths(end_to_end([(0, 0), (0, 100), (32, 100)])) == [132]

  corner = end_to_end([(0, 0), (0, 100), each((33, 100), (9, 200))])
  expect join(corner) == corner.map(pole => Frozen.of(Support([pole])))
}

test "where poles cross or fork, each goes on the straightest way" {
  upright = end_to_end([(10, 20), (10, 10), (10, 0)])
  expect lengths(upright + end_to_end([(5, 10), (10, 10), (15, 10)])) == [20, 10]
  expect lengths(upright + end_to_end([(10, 10), (13, 6), (16, 2)])) == [20, 10]
}

test "a ring is two supports" {
  expect lengths(end_to_end([(0, 0), (10, 0), (10, 10), (0, 10), (0, 0)])) == [20, 20]
}

test "a slanting line of tiny steps has a steady direction" {
  [steps] = join(end_to_end(List.filled_by(60, i => (i / 2, 30 - (i + 1) / 2)))) else {
    panic("they're one support")
  }

  expect steps.axis_at(10.0 + F64(each(0..100)) * 0.3).dot(vec2(1.0, -1.0)) > 1.41
}

// On so small a grid, poles often meet, fork, overlap and make rings.
type Peg = Int where 0 <= it <= 3
data Rod { from: (Peg, Peg), to: (Peg, Peg) }

test "any poles are all in supports, which have no gaps and nothing else" (rods: List<Rod>) {
  poles = rods
    .filter(rod => rod.from != rod.to)
    .flat_map(rod => end_to_end([rod.from, rod.to].map(((x, y)) => (15 * x, 15 * y))))

  var found = List<Pole>()
  for each in join(poles) {
    run = each.pieces.map(piece => Pole {
      from: Point.nearest(piece.foot),
      to: Point.nearest(piece.foot + piece.axis * piece.length),
    })

    for i in 1..run.size { expect run[i].from == run[i - 1].to }
    expect Set.of(run).size == run.size
    found.extend(run + run.map(pole => pole.reversed()))
  }

  expect Set.of(found) == Set.of(poles.flat_map(pole => [pole, pole.reversed()]))
}
