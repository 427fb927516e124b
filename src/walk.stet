// One carrier's walk.
import ./atlas { LandmarkId }
import ./caller { Caller }
import ./planner { Step }

pub data Walk {
  destination: LandmarkId,
  landmark: LandmarkId,  // Where the carrier is.
  // The route from there, or none if there's no way. Its guides are only penciled in, and may
  // take other calls until the carrier reaches their lanes.
  ahead: List<Step>? = none,
  guide: Caller? = none,  // Who the carrier is talking to.
}

// All the steps that are left.
pub fn Walk.route(self) -> List<Step> { @ahead else [] }

// The step that the carrier needs directions for now.
pub fn Walk.current_step(self) -> Step? { (try @ahead).first() }
