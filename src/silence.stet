// When silence ends a call. A carrier who has gone quiet mustn't keep a guide for good, so they're
// cut off after half an hour. One who's waiting keeps nobody, and may be silent for as long as the
// wait lasts. Their half hour starts afresh when they're put through.
import shared_state { Table, Visitor }
import ./caller { Caller, Role }
import ./relay { Relay }

const max_carrier_silence = 30m

// ## What the switchboard keeps

// What a connection finds when it asks whether its caller is waiting.
pub type Wait = not_waiting | waiting | just_ended

// The carriers who have been put through from a wait since their connections last asked. A wait can
// begin and end between two such times, so it can't be seen from the relay as it is then.
pub type Waits { ended: Table<Caller, ()> = Table() }

pub fn Waits.new() -> Waits { Waits {} }

pub fn Waits.visit_tables(edit self, edit visitor: Visitor) { @ended.visit(edit visitor) }

// Call this with each change to the relay.
pub fn Waits.note_change(edit self, before: Relay, after: Relay) {
  for carrier, walk in after.walks {
    if walk.guide is not none and before.is_waiting(carrier) { @ended.put(carrier, ()) }
  }
}

pub fn Waits.take_for(edit self, caller: Caller, relay: Relay) -> Wait {
  has_ended = @ended.has(caller)
  if has_ended { @remove(caller) }
  if relay.is_waiting(caller) { :waiting } else if has_ended { :just_ended } else { :not_waiting }
}

pub fn Waits.remove(edit self, caller: Caller) { @ended.remove(caller) }

// ## What a connection keeps

// The time since a caller's last line, and how much of it came before they were put through.
pub type Silence { since: MonotonicTime, excused: Duration = 0s }

pub fn Silence.new() -> Silence { Silence { since: Clock.monotonic() } }

// How long after their last line the caller is to be cut off. A guide never is, since they may only
// be waiting for a carrier. TCP keepalive drops a dead connection.
pub fn Silence.limit(edit self, role: Role, wait: Wait) -> Duration {
  if role is :guide or wait is :waiting { return forever }
  if wait is :just_ended { @excused = Clock.monotonic() - @since }
  @excused + max_carrier_silence
}
