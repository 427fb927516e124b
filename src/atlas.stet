// The map that residents have drawn: landmarks, and the lanes between them. Nothing is ever
// removed, so an id stays valid.
import ./name { Name }
import ./refusal { Refusal }

pub const max_lanes = 2_000

pub type LandmarkId = index of Atlas.landmarks
pub type LaneId = index of Atlas.lanes

pub data Landmark { name: Name, lanes: List<LaneId> = [] }

// A lane has no name but its two ends, and can be walked either way.
pub data Lane { one_end: LandmarkId, other_end: LandmarkId }

pub fn Lane.end_opposite(self, end: LandmarkId) -> LandmarkId {
  if end == @one_end { @other_end } else { @one_end }
}

pub type Atlas {
  pub readonly landmarks: List<Landmark> = [],
  pub readonly lanes: List<Lane> = [],
  pub readonly blocked: Set<LaneId> = Set(),
  landmark_ids: Map<Name, LandmarkId> = Map(),
}
  // A name finds the one landmark that has it.
  claim every name, id in @landmark_ids { @landmarks.get(Int(id))?.name == name }
  claim every id: LandmarkId, landmark in @landmarks { @landmark_ids.get(landmark.name) == id }

  // A landmark lists just the lanes that end there.
  claim every id: LandmarkId, landmark in @landmarks {
    every lane in landmark.lanes { @ends_at(lane, id) }
  }

  claim every id: LaneId, lane in @lanes { @lists(lane.one_end, id) and @lists(lane.other_end, id) }

  // Two landmarks have at most one lane between them, so there's no way past one that's blocked.
  claim every id: LaneId, lane in @lanes {
    every other: LaneId, _ in @lanes {
      if @joins(other, lane.one_end, lane.other_end) { other == id }
    }
  }

  claim every method { @grew_from(old self) }

spec fn Atlas.lists(self, landmark: LandmarkId, lane: LaneId) -> Bool {
  @landmarks.get(Int(landmark)) is some(found) and found.lanes.has(lane)
}

pub spec fn Atlas.ends_at(self, lane: LaneId, landmark: LandmarkId) -> Bool {
  @lanes.get(Int(lane)) is some(ends) and (ends.one_end == landmark or ends.other_end == landmark)
}

pub spec fn Atlas.joins(self, lane: LaneId, from: LandmarkId, to: LandmarkId) -> Bool {
  @lanes.get(Int(lane)) is some(ends)
    and ((ends.one_end == from and ends.other_end == to)
      or (ends.one_end == to and ends.other_end == from))
}

pub spec fn Atlas.is_named(self, landmark: LandmarkId, name: Str) -> Bool {
  @landmarks.get(Int(landmark)) is some(found) and found.name == name
}

// These are the names of the lane's two ends, in either order.
pub spec fn Atlas.runs_between(self, lane: LaneId, one: Str, other: Str) -> Bool {
  @lanes.get(Int(lane)) is some(ends)
    and ((@is_named(ends.one_end, one) and @is_named(ends.other_end, other))
      or (@is_named(ends.one_end, other) and @is_named(ends.other_end, one)))
}

// No lane has been moved and no landmark renamed, so what a guide marked still means the same.
pub spec fn Atlas.grew_from(self, earlier: Atlas) -> Bool {
  earlier.lanes.size <= @lanes.size
    and earlier.landmarks.size <= @landmarks.size
    and (every i, lane in earlier.lanes { @lanes[i] == lane })
    and (every i, landmark in earlier.landmarks { @landmarks[i].name == landmark.name })
}

pub fn Atlas.new() -> Atlas { Atlas {} }

pub fn Atlas.name_of(self, landmark: LandmarkId) -> read Name { @landmarks[landmark].name }

pub fn Atlas.ends_of(self, lane: LaneId) -> (Name, Name) {
  (@landmarks[@lanes[lane].one_end].name, @landmarks[@lanes[lane].other_end].name)
}

pub fn Atlas.find_landmark(self, name: Name) -> LandmarkId? { @landmark_ids.get(name) }

pub fn Atlas.find_lane(self, one_end: Name, other_end: Name) -> LaneId? {
  claim if result is some(lane) { @runs_between(lane, one_end, other_end) }
  claim every lane: LaneId, _ in @lanes {
    if @runs_between(lane, one_end, other_end) { result == lane }
  }

  from = try @find_landmark(one_end)
  to = try @find_landmark(other_end)
  @landmarks[from].lanes.first_where(lane => @lanes[lane].end_opposite(from) == to)
}

// Returns the lane between two landmarks, and first adds it if it's new.
pub fn Atlas.draw_lane(edit self, one_end: Name, other_end: Name) -> LaneId {
  claim if succeeds { @runs_between(result, one_end, other_end) }
  claim if one_end != other_end and old @lanes.size < max_lanes { succeeds }
  claim identical(@blocked, old @blocked)

  if one_end == other_end { fail Refusal.same_landmark }
  if @find_lane(one_end, other_end) is some(lane) { return lane }
  if @lanes.size >= max_lanes { fail Refusal.map_full }

  from = @draw_landmark(one_end)
  to = @draw_landmark(other_end)
  @lanes.push(Lane { one_end: from, other_end: to })
  lane = LaneId.at(@lanes, @lanes.size - 1)
  @landmarks[from].lanes.push(lane)
  @landmarks[to].lanes.push(lane)
  lane
}

fn Atlas.draw_landmark(edit self, name: Name) -> LandmarkId {
  claim @is_named(result, name)
  claim @lanes == old @lanes and identical(@blocked, old @blocked)

  if @find_landmark(name) is some(landmark) { return landmark }
  @landmarks.push(Landmark { name })
  landmark = LandmarkId.at(@landmarks, @landmarks.size - 1)
  @landmark_ids[name] = landmark
  landmark
}

pub fn Atlas.block(edit self, lane: LaneId) { @blocked.add(lane) }

pub fn Atlas.unblock(edit self, lane: LaneId) { @blocked.swap_remove(lane) }

test "a lane is the same from either end" {
  var atlas = Atlas()
  lane = atlas.draw_lane("well", "mill")
  expect atlas.draw_lane("mill", "well") == lane and atlas.find_lane("mill", "well") == lane
  expect atlas.draw_lane("mill", "school") != lane
  expect atlas.find_lane("well", "school") is none and atlas.find_lane("well", "well") is none
  expect atlas.draw_lane("well", "well") fails :same_landmark
}

test "a full map takes no new lane, but its lanes can still be marked" {
  var atlas = Atlas()
  for n in 0..max_lanes { _ = atlas.draw_lane("p{n}", "p{n + 1}") }

  expect atlas.draw_lane("p0", "p2") fails :map_full
  expect Int(atlas.draw_lane("p1", "p0")) == 0
}
