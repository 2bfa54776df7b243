// What the plant is made of and what it has paid: which segment grows from which, where its buds
// are, and its store of energy. Nothing here knows where a segment is.

// A segment's number. They're counted in the order that they grew, and never reused.
pub type Id = Size

// The seed is a segment with no length, and is its own parent.
pub const seed: Id = 0

// The price of a segment, in whole units of energy. It covers the leaf and the wood that go with
// it.
pub const segment_cost = 10

// What sits at a segment's far end.
pub type Bud = absent | sleeping | awake

pub type Tree {
  pub readonly parents: List<Id>,
  pub readonly buds: List<Bud>,
  pub readonly received: Int,  // the seed's reserve, and all that the leaves have gathered
  pub readonly stored: Int,
}
  claim @parents.size >= 1 and @buds.size == @parents.size
  claim @parents[seed] == seed and every id in 1..@parents.size { @parents[id] < id }
  // Every segment was paid for, and the store is never overdrawn.
  claim @stored >= 0 and (@parents.size - 1) * segment_cost + @stored == @received

// The seed has a sleeping bud of its own, so a vine that's cut to the ground can come back.
pub fn Tree.new(reserve: Size) -> Tree {
  claim result.received == reserve and result.size() == 1

  Tree { parents: [seed], buds: [:sleeping], received: reserve, stored: reserve }
}

pub fn Tree.size(self) -> Size { @parents.size }

// How many segments the store could pay for.
pub fn Tree.budget(self) -> Size { @stored / segment_cost }

pub fn Tree.gather(edit self, units: Size) {
  claim @stored == old @stored + units

  @received += units
  @stored += units
}

// Buys a segment at the end of `parent`. Returns none if the store can't pay for it.
pub fn Tree.sprout(edit self, parent: Id, has_bud: Bool) -> Id? {
  require parent < @size()

  claim (result is not none) == (old @stored >= segment_cost)
  claim @received == old @received
  claim if result is some(id) { id == old @size() and @parents == old @parents + [parent] }
  claim if result is none { identical(self, old self) }

  if @stored < segment_cost { return none }
  @stored -= segment_cost
  @parents.push(parent)
  @buds.push(if has_bud { :sleeping } else { :absent })
  @parents.size - 1
}

pub fn Tree.wake(edit self, id: Id) {
  require id < @size(), @buds[id] is :sleeping

  @buds[id] = :awake
}
