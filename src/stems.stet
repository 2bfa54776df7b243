// Where each segment of stem is, and where it has been. This is the only code that places or moves
// a stem, and it refuses any move that would touch a wall on the way.
part proofs/stems

import ./room { Point, Rect, Room, clearance }
import ./tree { Id, Tick, seed }

// In pixels.
pub const segment_length = 5.0

pub data Pose { from: Point, to: Point }

// Whether it's from 4.85 to 5.15 pixels long, which is 5 once both ends are rounded to whole units.
spec fn is_five_pixels(pose: Pose) -> Bool {
  across = pose.to.x - pose.from.x
  down = pose.to.y - pose.from.y
  485 * 485 <= 100 * (across * across + down * down) <= 515 * 515
}

fn Pose.is_one_segment(self) -> Bool {
  claim result == is_five_pixels(self)

  across = @to.x - @from.x
  down = @to.y - @from.y
  2353 <= across * across + down * down <= 2652
}

// The square of the distance from `point` to the nearest part of the segment, rounded down.
pub fn Pose.squared_distance(self, point: Point) -> Int {
  (across, down) = (@to.x - @from.x, @to.y - @from.y)
  (x, y) = (point.x - @from.x, point.y - @from.y)
  along = x * across + y * down
  whole = across * across + down * down
  if along <= 0 { return x * x + y * y }
  if along >= whole { return (x - across) * (x - across) + (y - down) * (y - down) }

  aside = x * down - y * across
  aside * aside / whole
}

// A segment reaches `pose` at `tick`, in a straight glide from where it was one tick earlier.
pub data Keyframe { tick: Tick, pose: Pose }

// A segment's move, which is over at the tick `until`. Its final rest counts as one that never
// ends.
pub data Glide { until: Tick, before: Pose, after: Pose }

// What grows from a segment's far end.
type Offshoots = nothing | only(Id) | several

// Each segment has a track, with a keyframe for each of its moves. Its first pose has no length.
pub type Stems {
  pub readonly room: Room,
  pub readonly tracks: List<List<Keyframe>>,
  pub readonly parents: List<Id>,
  offshoots: List<Offshoots>,
}
  claim @tracks.size >= 1 and @parents.size == @tracks.size and @offshoots.size == @tracks.size
  claim every id in 1..@tracks.size {
    @parents[id] < id
      and (@offshoots[@parents[id]] == :only(id) or @offshoots[@parents[id]] is :several)
  }
  // No segment ever touches a wall or leaves the room.
  claim every track in @tracks { is_safe_track(@room, track) }
  // Once it has grown, every segment but the seed has the same length, however it bends.
  claim every id in 1..@tracks.size { keeps_its_length(@tracks[id]) }
  // A segment makes at most one glide in a tick, so the picture has time to show each of them.
  claim every track in @tracks { is_in_order(track) }
  // No stem comes loose: at every tick of its life, a segment starts where its parent ends.
  claim every id in 1..@tracks.size { stays_joined(@tracks[id], @tracks[@parents[id]]) }

spec fn is_in_order(track: [Keyframe]) -> Bool {
  every k in 1..track.size { track[k - 1].tick < track[k].tick }
}

spec fn stays_joined(track: [Keyframe], parent: [Keyframe]) -> Bool {
  opaque

  track.size >= 1 and parent.size >= 1 and every tick: Tick {
    if tick >= track[0].tick { pose_when(track, tick).from == pose_when(parent, tick).to }
  }
}

spec fn pose_when(track: [Keyframe], tick: Tick) -> Pose {
  require track.size >= 1

  latest = track[track.size - 1]
  if latest.tick <= tick or track.size == 1 {
    latest.pose
  } else {
    pose_when(track[..track.size - 1], tick)
  }
}

spec fn keeps_its_length(track: [Keyframe]) -> Bool {
  every k in 1..track.size { is_five_pixels(track[k].pose) }
}

spec fn is_safe_track(room: Room, track: [Keyframe]) -> Bool {
  track.size >= 2 and every k in 1..track.size { is_safe(room, track[k - 1].pose, track[k].pose) }
}

// Whether a whole glide stays inside the room, and on one side of each wall, with the clearance to
// spare.
pub spec fn is_safe(room: Room, before: Pose, after: Pose) -> Bool {
  left = min(min(before.from.x, before.to.x), min(after.from.x, after.to.x)) - clearance
  right = max(max(before.from.x, before.to.x), max(after.from.x, after.to.x)) + clearance
  top = min(min(before.from.y, before.to.y), min(after.from.y, after.to.y)) - clearance
  bottom = max(max(before.from.y, before.to.y), max(after.from.y, after.to.y)) + clearance

  room.bounds.left <= left
    and right <= room.bounds.right
    and room.bounds.top <= top
    and bottom <= room.bounds.bottom
    and every wall in room.walls {
      right <= wall.left or wall.right <= left or bottom <= wall.top or wall.bottom <= top
    }
}

// A coordinate that's `along` thousandths of the way up a segment, `moment` thousandths of the way
// through a glide. The result is in millionths of a unit.
pub spec fn blend(from0: Int, to0: Int, from1: Int, to1: Int, along: Int, moment: Int) -> Int {
  claim if 0 <= along <= 1000 and 0 <= moment <= 1000 {
    min(min(from0, to0), min(from1, to1)) * 1_000_000
      <= result
      <= max(max(from0, to0), max(from1, to1)) * 1_000_000
  }

  mix(mix(from0, to0, along), mix(from1, to1, along), moment)
}

spec fn mix(a: Int, b: Int, thousandths: Int) -> Int {
  claim if 0 <= thousandths <= 1000 { min(a, b) * 1000 <= result <= max(a, b) * 1000 }

  a * (1000 - thousandths) + b * thousandths
}

// What `is_safe` is for: no part of a stem is inside a wall at any moment between two frames.
pub proof fn never_in_a_wall(room: Room, before: Pose, after: Pose, along: Int, moment: Int) {
  require is_safe(room, before, after), 0 <= along <= 1000, 0 <= moment <= 1000

  spec x = blend(before.from.x, before.to.x, after.from.x, after.to.x, along, moment)
  spec y = blend(before.from.y, before.to.y, after.from.y, after.to.y, along, moment)
  claim every wall in room.walls {
    not (wall.left * 1_000_000 <= x <= wall.right * 1_000_000
      and wall.top * 1_000_000 <= y <= wall.bottom * 1_000_000)
  }

  // It has 5 pixels to spare. They're written out, so that the claim doesn't shrink with
  // `clearance`.
  claim every wall in room.walls {
    not ((wall.left - 50) * 1_000_000 < x < (wall.right + 50) * 1_000_000
      and (wall.top - 50) * 1_000_000 < y < (wall.bottom + 50) * 1_000_000)
  }
}

fn can_glide(room: Room, before: Pose, after: Pose) -> Bool {
  claim result == is_safe(room, before, after)

  room.is_clear(Rect.around(before.from, before.to).joined(Rect.around(after.from, after.to)))
}

// The first keyframes of a segment that starts as a dot at `start`.
fn new_track(start: Point, pose: Pose, now: Tick) -> List<Keyframe> {
  [Keyframe { tick: now - 1, pose: Pose { from: start, to: start } }, Keyframe { tick: now, pose }]
}

// Starts with just the seed.
pub fn Stems.new(take room: Room, root: Point) -> Stems {
  require room.is_clear_at(root)

  Stems {
    room,
    tracks: [new_track(root, Pose { from: root, to: root }, 0)],
    parents: [seed],
    offshoots: [:nothing],
  }
}

pub fn Stems.pose(self, id: Id) -> Pose { @tracks[id][@tracks[id].size - 1].pose }

pub fn Stems.end(self, id: Id) -> Point { @pose(id).to }

pub fn Stems.pose_at(self, id: Id, tick: Tick) -> Pose {
  claim result == pose_when(@tracks[id], tick)

  track = @tracks[id]
  (track.last_where(frame => frame.tick <= tick) else track[0]).pose
}

// A still is drawn from the poses at one tick. Whichever that is, they're joined and clear of
// walls.
pub proof fn any_still_is_sound(stems: Stems, id: Id, tick: Tick) {
  require seed < id < stems.tracks.size, stems.born(id) <= tick

  spec pose = stems.pose_at(id, tick)
  claim is_safe(stems.room, pose, pose)
  claim pose.from == stems.pose_at(stems.parents[id], tick).to
}

fn Stems.last_moved(self, id: Id) -> Tick { @tracks[id][@tracks[id].size - 1].tick }

pub fn Stems.born(self, id: Id) -> Tick { @tracks[id][1].tick }

// The ticks, in order, at which any of these segments starts or ends a glide.
pub fn Stems.moving_ticks(self, ids: [Id]) -> List<Tick> {
  var ticks = List<Tick>()
  for id in ids {
    for frame in @tracks[id][1..] { ticks.extend([frame.tick - 1, frame.tick]) }
  }

  ticks.sort()
  ticks.dedup()
  ticks
}

// Between them, these cover everywhere that the segments ever are.
pub fn Stems.glides(self, ids: [Id]) -> List<Glide> {
  claim every id in ids {
    track = @tracks[id]
    result.has(Glide { until: Int.max_value(), before: @pose(id), after: @pose(id) })
      and every k in 1..track.size {
        result.has(Glide { until: track[k].tick, before: track[k - 1].pose, after: track[k].pose })
      }
  }

  claim every glide in result { is_safe(@room, glide.before, glide.after) }

  var glides = List<Glide>()
  for id in ids {
    track = @tracks[id]
    for k in 1..track.size {
      glides.push(Glide { until: track[k].tick, before: track[k - 1].pose, after: track[k].pose })
    }

    glides.push(Glide { until: Int.max_value(), before: @pose(id), after: @pose(id) })
  }

  glides
}

// Grows the next segment from the end of `parent` to `to`. Returns false if a wall is in the way.
pub fn Stems.extend(edit self, parent: Id, to: Point, now: Tick) -> Bool {
  require Pose { from: @end(parent), to }.is_one_segment(), @last_moved(parent) <= now

  spec start = (old self).pose_at(parent, now - 1).to
  claim @room == old @room
  claim result
    == is_safe(@room, Pose { from: start, to: start }, Pose { from: (old self).end(parent), to })
  claim if result { @end(old @tracks.size) == to }
  claim @parents == if result { old @parents + [parent] } else { old @parents }
  claim @tracks.size == old @tracks.size + if result { 1 } else { 0 }

  // The parent may have moved during this tick, and the new segment is carried along with it.
  track = new_track(@pose_at(parent, now - 1).to, Pose { from: @end(parent), to }, now)
  if not can_glide(@room, track[0].pose, track[1].pose) { return false }
  @offshoots[parent] = if @offshoots[parent] is :nothing { :only(@tracks.size) } else { :several }
  @offshoots.push(:nothing)
  @parents.push(parent)
  @tracks.push(track)
  true
}

// Whether each of these segments grows from the one before it, and nothing else grows from any.
fn Stems.is_free_end(self, chain: [Id]) -> Bool {
  every i in 0..chain.size {
    seed < chain[i] < @tracks.size
      and if i + 1 == chain.size {
        @offshoots[chain[i]] is :nothing
      } else {
        @offshoots[chain[i]] == :only(chain[i + 1]) and @parents.get(chain[i + 1]) == chain[i]
      }
  }
}

// Moves the far ends of a chain of segments, each of which grows from the one before it. If any of
// them would touch a wall, none moves, and this returns false. A segment moves at most once a tick.
pub fn Stems.bend(edit self, chain: [Id], ends: [Point], now: Tick) -> Bool {
  require chain.size == ends.size, @is_free_end(chain)
  require every id in chain { @last_moved(id) < now }
  require every i in 0..chain.size {
    every j in 0..i { chain[j] < chain[i] }
  }

  claim @room == old @room and @tracks.size == old @tracks.size and @parents == old @parents
  claim if not result { identical(self, old self) }
  claim if not result {
    any i in 0..chain.size {
      from = if i == 0 { @pose(chain[0]).from } else { ends[i - 1] }
      not is_safe(@room, @pose(chain[i]), Pose { from, to: ends[i] })
    }
  }

  claim if result {
    every i in 0..chain.size { @end(chain[i]) == ends[i] }
  }

  poses = List.filled_by(chain.size, i => {
    Pose { from: if i == 0 { @pose(chain[0]).from } else { ends[i - 1] }, to: ends[i] }
  })

  for i, id in chain {
    if not poses[i].is_one_segment() { panic("bending a segment doesn't change its length") }
    if not can_glide(@room, @pose(id), poses[i]) { return false }
  }

  move_all(edit @tracks, chain, poses, now)

  // The chain's first segment keeps its foot, and each other one moves with its parent. No segment
  // outside the chain grows from one that's in it.
  prove every id in 1..@tracks.size { stays_joined(@tracks[id], @tracks[@parents[id]]) } by {
    parent = @parents[id]
    was = old @tracks
    if chain.find(id) is some(i) {
      if i == 0 {
        prove not chain.has(parent)
        bends_at_its_foot(was[id], @tracks[id], was[parent], poses[i], now)
      } else {
        bends_with_its_parent(
          was[id],
          @tracks[id],
          was[parent],
          @tracks[parent],
          poses[i],
          poses[i - 1],
          now,
        )
      }
    }
  }

  true
}

fn move_all(edit tracks: [List<Keyframe>], chain: [Id], poses: [Pose], now: Tick) {
  proved require chain.size == poses.size
  proved require every i in 0..chain.size {
    chain[i] < tracks.size and every j in 0..i { chain[j] < chain[i] }
  }

  claim every i in 0..chain.size {
    is_moved((old tracks)[chain[i]], tracks[chain[i]], poses[i], now)
  }

  claim every id in 0..tracks.size { chain.has(id) or tracks[id] == (old tracks)[id] }

  for i, id in chain {
    invariant every other in 0..tracks.size {
      chain[..i].has(other) or tracks[other] == (old tracks)[other]
    }

    edit track = tracks[id]
    if track[track.size - 1].pose != poses[i] { track.push(Keyframe { tick: now, pose: poses[i] }) }
  }
}

// Whether `after` is the track `before` with a glide to `pose`, if it wasn't there already.
spec fn is_moved(before: [Keyframe], after: [Keyframe], pose: Pose, now: Tick) -> Bool {
  before.size >= 1
    and after
      == if before[before.size - 1].pose == pose {
        before
      } else {
        before + [Keyframe { tick: now, pose }]
      }
}
