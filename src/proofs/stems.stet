// Why a bend leaves the stems joined, at past ticks as well as future ones.
part of stems

proof fn bends_at_its_foot(
  before: [Keyframe],
  after: [Keyframe],
  parent: [Keyframe],
  pose: Pose,
  now: Tick,
) {
  require is_moved(before, after, pose, now), before[before.size - 1].tick < now
  require stays_joined(before, parent), pose.from == before[before.size - 1].pose.from

  claim stays_joined(after, parent)
}

proof fn bends_with_its_parent(
  before: [Keyframe],
  after: [Keyframe],
  parent_before: [Keyframe],
  parent_after: [Keyframe],
  pose: Pose,
  parent_pose: Pose,
  now: Tick,
) {
  require is_moved(before, after, pose, now), before[before.size - 1].tick < now
  require is_moved(parent_before, parent_after, parent_pose, now),
    parent_before[parent_before.size - 1].tick < now
  require stays_joined(before, parent_before), pose.from == parent_pose.to

  claim stays_joined(after, parent_after)
}
