// Keeps the map on disk. Calls end with the process, so nothing else is saved.
//
// The relay in memory is the one that counts, and this copies its map a moment later. So a carrier
// on a stairway never waits for the disk, and is still guided when the disk is full.
import shared_state
import tasks
import server/rules
import server/saved_state
import server/store
import ./atlas { Atlas, LaneId }
import ./name { Name }
import ./switchboard { Shared }

const save_interval = 1s

data SavedLane { one_end: Name, other_end: Name, is_blocked: Bool }

// The lanes are numbered in the order that they were drawn.
pub type Archive { lanes: store.Table<Int, SavedLane> = store.Table() }
pub Archive is store.Tables

pub Archive is saved_state.Stored {
  fn rules(_before: Archive, _after: Archive, edit _tx: saved_state.Tx) {}
}

pub const database = saved_state.Database<Archive>.new()

pub fn load() -> Atlas {
  var atlas = Atlas()
  for saved in database.state().lanes.all().values() {
    lane = atlas.draw_lane(saved.one_end, saved.other_end) catch _ {
      panic("a saved lane was on a map before")
    }

    if saved.is_blocked { atlas.block(lane) }
  }

  atlas
}

// Saves what has changed since the last save.
pub fn save() {
  changed = shared_state
    .read(Shared, board => saved_form(board.relay.atlas))
    .filter(((number, lane)) => database.state().lanes.get(number) != lane)
  if changed.is_empty() { return }
  database.change(rules.no_caller(), (archive, _) => {
    for (number, lane) in changed { archive.lanes.put(number, lane) }
  })
}

fn saved_form(atlas: Atlas) -> List<(Int, SavedLane)> {
  var rows = List<(Int, SavedLane)>()
  for lane: LaneId, _ in atlas.lanes {
    (one_end, other_end) = atlas.ends_of(lane)
    rows.push((Int(lane), SavedLane { one_end, other_end, is_blocked: atlas.blocked.has(lane) }))
  }

  rows
}

// Runs until it's canceled. What one save misses, the next one takes.
pub fn keep_saving() {
  var was_failing = false
  while tasks.sleep(save_interval) is :woke {
    save() catch e {
      if not was_failing { Log.line("can't save the map, and will keep trying: {e}") }
      was_failing = true
      continue
    }

    was_failing = false
  }
}
