// Who is on the line. Nothing here waits or sends.
import ./name { Name }
import ./refusal { Refusal }

// A number for one call. It's never used again, though the caller's name may be.
pub type Caller = distinct Int

pub type Relay { pub readonly names: Map<Caller, Name> = Map(), call_count: Int = 0 }

pub fn Relay.new() -> Relay { Relay {} }

pub fn Relay.dial_in(edit self, name: Name) -> Caller {
  if @names.any((_, other) => other == name) { fail Refusal.name_taken }
  @call_count += 1
  caller = Caller(@call_count)
  @names[caller] = name
  caller
}

pub fn Relay.hang_up(edit self, caller: Caller) { @names.swap_remove(caller) }
