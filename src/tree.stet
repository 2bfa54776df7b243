// What the plant is made of and what it has paid: which segment grows from which, where its buds
// are, what has died, and its store of energy. Nothing here knows where a segment is.

// A segment's number. They're counted in the order that they grew, and never reused.
pub type Id = Size

// The seed is a segment with no length, and is its own parent.
pub const seed: Id = 0

// The price of a segment, in whole units of energy. It covers the leaf and the wood that go with
// it.
pub const segment_cost = 10

// A step of the time-lapse, counted from 0.
pub type Tick = Int

// A tip grows by at most one segment in a tick.
pub const ticks_per_day = 6

// What sits at a segment's far end.
pub type Bud = absent | sleeping | awake

pub type Tree {
  pub readonly parents: List<Id>,
  pub readonly buds: List<Bud>,
  pub readonly withered_at: List<Tick?>,
  pub readonly cut_at: List<Tick?>,  // A withered twig stays on the vine, so it can be cut off too.
  pub readonly received: Int,        // the seed's reserve, and all that the leaves have gathered
  pub readonly stored: Int,
}
  claim @parents.size >= 1 and @buds.size == @parents.size
  claim @withered_at.size == @parents.size and @cut_at.size == @parents.size
  claim @parents[seed] == seed and every id in 1..@parents.size { @parents[id] < id }
  // Every segment was paid for, and the store is never overdrawn.
  claim @stored >= 0 and (@parents.size - 1) * segment_cost + @stored == @received
  // Nothing lives on beyond a dead segment.
  claim every id in 0..@parents.size {
    if @withered_at[id] is none and @cut_at[id] is none {
      @withered_at[@parents[id]] is none and @cut_at[@parents[id]] is none
    }
  }

// Whether the way from `id` down to the seed passes through `base`. A segment is beyond itself.
pub spec fn is_beyond(parents: [Id], id: Int, base: Int) -> Bool {
  claim if result { base <= id }
  decreases max(id, 0)

  id == base
    or (0 < id < parents.size and parents[id] < id and is_beyond(parents, parents[id], base))
}

// The seed has a sleeping bud of its own, so a vine that's cut to the ground can come back.
pub fn Tree.new(reserve: Size) -> Tree {
  claim result.received == reserve and result.size() == 1

  Tree {
    parents: [seed],
    buds: [:sleeping],
    withered_at: [none],
    cut_at: [none],
    received: reserve,
    stored: reserve,
  }
}

pub fn Tree.size(self) -> Size { @parents.size }

pub fn Tree.is_living(self, id: Id) -> Bool { @withered_at[id] is none and @cut_at[id] is none }

// The seed isn't a stem, even if its bud has yet to grow.
pub fn Tree.has_living_stem(self) -> Bool {
  any id in 1..@size() { @is_living(id) }
}

pub fn Tree.died_at(self, id: Id) -> Tick? { @withered_at[id] else @cut_at[id] }

// How many segments the store could pay for.
pub fn Tree.budget(self) -> Size { @stored / segment_cost }

pub fn Tree.gather(edit self, units: Size) {
  claim @stored == old @stored + units

  @received += units
  @stored += units
}

// Buys a segment at the end of `parent`. Returns none if the store can't pay for it.
pub fn Tree.sprout(edit self, parent: Id, has_bud: Bool) -> Id? {
  require parent < @size(), @is_living(parent)

  claim (result is not none) == (old @stored >= segment_cost)
  claim @received == old @received
  claim if result is some(id) { id == old @size() and @parents == old @parents + [parent] }
  claim if result is none { identical(self, old self) }

  if @stored < segment_cost { return none }
  @stored -= segment_cost
  @parents.push(parent)
  @buds.push(if has_bud { :sleeping } else { :absent })
  @withered_at.push(none)
  @cut_at.push(none)
  @parents.size - 1
}

pub fn Tree.wake(edit self, id: Id) {
  require id < @size(), @is_living(id), @buds[id] is :sleeping

  @buds[id] = :awake
}

// Says of each segment whether it's `base` or grows from it.
fn Tree.branch(self, base: Id) -> List<Bool> {
  claim result.size == @size()
  claim every id in 0..@size() { result[id] == is_beyond(@parents, id, base) }

  var is_in = List<Bool>()
  for id, parent in @parents { is_in.push(id == base or (id != seed and is_in[parent])) }

  is_in
}

// The nearest sleeping bud on the way from `cut` down to the seed. One that has withered is dead.
fn Tree.sleeping_bud_below(self, cut: Id) -> Id? {
  require seed < cut < @size()

  claim if result is some(bud) {
    bud < cut and is_beyond(@parents, cut, bud) and @buds[bud] is :sleeping and @is_living(bud)
  }

  claim every id in 0..cut {
    if is_beyond(@parents, cut, id) and @buds[id] is :sleeping and @is_living(id) {
      result is some(bud) and id <= bud
    }
  }

  var at = cut
  while at != seed {
    invariant at <= cut
    invariant every id in 0..=at { is_beyond(@parents, cut, id) == is_beyond(@parents, at, id) }

    at = @parents[at]
    if @buds[at] is :sleeping and @is_living(at) { return at }
  }

  none
}

// Cuts through the foot of the segment `cut`, which may have withered. Returns the bud that this
// wakes, or none if no living bud sleeps below the cut.
pub fn Tree.prune(edit self, cut: Id, now: Tick) -> Id? {
  require seed < cut < @size(), @cut_at[cut] is none

  // Everything beyond the cut is removed, and nothing else is.
  claim @parents == old @parents and @withered_at == old @withered_at
  claim every id in 0..@size() {
    @cut_at[id]
      == if is_beyond(@parents, id, cut) { (old @cut_at)[id] else now } else { (old @cut_at)[id] }
  }

  // The bud that wakes slept below the cut, and is still on the vine.
  claim if result is some(bud) {
    bud < cut
      and is_beyond(@parents, cut, bud)
      and (old @buds)[bud] is :sleeping
      and @is_living(bud)
  }

  // No living, sleeping bud was nearer. Numbers fall on the way down, so the nearest has the
  // highest.
  claim every id in 0..cut {
    if is_beyond(@parents, cut, id) and (old @buds)[id] is :sleeping and (old self).is_living(id) {
      result is some(bud) and id <= bud
    }
  }

  claim every id in 0..@size() {
    @buds[id] == if result == id { :awake } else { (old @buds)[id] }
  }

  woken = @sleeping_bud_below(cut)
  is_cut_off = @branch(cut)
  @cut_at = stamped(@cut_at, is_cut_off, now)
  if woken is some(bud) { @buds[bud] = :awake }
  woken
}

// Lets `base` and all that grows from it die. Unlike a cut, this wakes nothing.
pub fn Tree.wither(edit self, base: Id, now: Tick) {
  require seed < base < @size()

  claim every id in 0..@size() {
    @is_living(id) == ((old self).is_living(id) and not is_beyond(@parents, id, base))
  }

  is_in_branch = @branch(base)
  is_dying = List.filled_by(@size(), id => is_in_branch[id] and @is_living(id))
  @withered_at = stamped(@withered_at, is_dying, now)
}

// Gives the time `now` to each chosen segment that doesn't have a time yet.
fn stamped(times: [Tick?], is_chosen: [Bool], now: Tick) -> List<Tick?> {
  require is_chosen.size == times.size

  List.filled_by(times.size, id => if is_chosen[id] and times[id] is none {
    some(now)
  } else {
    times[id]
  })
}
