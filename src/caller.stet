// The people on the line.
import ./atlas { LaneId }

pub const max_callers = 256

// A number for one call. It's never used again, though the caller's name may be.
pub type Caller = distinct Int

pub type Role = guide | carrier

// The lanes that each guide on the line has marked during this call, earliest caller first.
pub type Guides = Map<Caller, Set<LaneId>>

pub spec fn knows(guides: Guides, guide: Caller, lane: LaneId) -> Bool {
  guides.get(guide) is some(lanes) and lanes.has(lane)
}
