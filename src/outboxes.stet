// What each caller has yet to be sent.
import shared_state { Table, Tx, Visitor }
import tasks
import ./caller { Caller }
import ./message { Message, Prompt }
import ./name { Name }
import ./notices { Notice, has_prompt, has_warning }

// A caller who falls further behind than this is disconnected.
pub const max_outbox_size = 512 << 10

const output_added = tasks.Notify.new()

pub data Outbox {
  text: Text = "",
  is_last: Bool = false,  // The call ends after this text.
}

pub type Outboxes {
  pub readonly by_caller: Table<Caller, Outbox> = Table(),
  // What each carrier was last told to do. Only proofs read this, and it takes no memory.
  pub readonly last_prompts: ProofOnly<SpecMap<Caller, Prompt>> =
    proof_only(SpecMap<Caller, Prompt>()),
  // The same for the stretch in the last NO-GUIDE that each was sent.
  pub readonly last_stretches: ProofOnly<SpecMap<Caller, List<Name>>> =
    proof_only(SpecMap<Caller, List<Name>>()),
}
  claim every method except [notify, notify_all] {
    identical(@last_prompts, old @last_prompts) and identical(@last_stretches, old @last_stretches)
  }

  claim every carrier: Caller {
    @last_prompts.get(carrier) is not some(:no_guide(stretch))
      or @last_stretches.get(carrier) == stretch
  }

pub fn Outboxes.new() -> Outboxes { Outboxes {} }

pub fn Outboxes.visit_tables(edit self, edit visitor: Visitor) { @by_caller.visit(edit visitor) }

pub fn Outboxes.open(edit self, caller: Caller) { @by_caller.put(caller, Outbox {}) }

// The call ends once what's there has been sent.
pub fn Outboxes.close(edit self, caller: Caller) { @by_caller.at_to_edit(caller).is_last = true }

pub fn Outboxes.remove(edit self, caller: Caller) { @by_caller.remove(caller) }

// Wakes when something is added to the caller's outbox.
pub fn output_for(caller: Caller) -> tasks.Notify { output_added.derive(Int(caller)) }

// Replies and notices both go through here, so that a caller gets them in the order they happened.
pub fn Outboxes.tell(edit self, edit tx: Tx, caller: Caller, lines: Str) {
  claim @has_added(old self, caller, lines)
  claim every other: Caller {
    other == caller or @by_caller.get(other) == (old @by_caller).get(other)
  }

  edit outbox = @by_caller.at_to_edit(caller)
  if outbox.is_last { return }
  outbox.is_last = outbox.text.size + lines.size >= max_outbox_size
  outbox.text.add(if outbox.is_last { "BYE you fell too far behind" } else { lines })
  outbox.text.push('\n')
  tx.wake_all(output_for(caller))
}

pub fn Outboxes.notify_all(edit self, edit tx: Tx, notices: [Notice]) {
  claim @has_recorded(old self, notices)
  claim every carrier: Caller {
    has_warning(notices, carrier)
      or @last_stretches.get(carrier) == (old @last_stretches).get(carrier)
  }

  claim before Outboxes.notify(_, _, to, message) { notices.has(Notice { to, message }) }

  for notice in notices { @notify(edit tx, notice.to, notice.message) }
}

// A carrier's last prompt is one of those among the notices, if any is for them.
pub spec fn Outboxes.has_recorded(self, earlier: Outboxes, notices: [Notice]) -> Bool {
  every carrier: Caller {
    if has_prompt(notices, carrier) {
      any notice in notices {
        notice.to == carrier
          and notice.message is :prompt(prompt)
          and @last_prompts.get(carrier) == prompt
      }
    } else {
      @last_prompts.get(carrier) == earlier.last_prompts.get(carrier)
    }
  }
}

// A prompt is only recorded as it goes into the outbox.
fn Outboxes.notify(edit self, edit tx: Tx, caller: Caller, message: Message) {
  claim @has_added(old self, caller, message.lines())
  claim every carrier: Caller {
    @last_prompts.get(carrier)
      == if carrier == caller and message is :prompt(prompt) {
        some(prompt)
      } else {
        (old @last_prompts).get(carrier)
      }
  }

  claim every carrier: Caller {
    @last_stretches.get(carrier)
      == if carrier == caller and message is :prompt(:no_guide(stretch)) {
        some(stretch)
      } else {
        (old @last_stretches).get(carrier)
      }
  }

  @tell(edit tx, caller, message.lines())
  if message is :prompt(prompt) {
    @last_prompts = proof_only(@last_prompts.with_entry(caller, prompt))
  }

  if message is :prompt(:no_guide(stretch)) {
    @last_stretches = proof_only(@last_stretches.with_entry(caller, stretch))
  }
}

// The lines are at the end of the caller's outbox, unless the call is ending and takes no more.
pub spec fn Outboxes.has_added(self, earlier: Outboxes, caller: Caller, lines: Str) -> Bool {
  earlier.by_caller.get(caller) is some(was)
    and @by_caller.get(caller) is some(now)
    and if was.is_last {
      now == was
    } else if now.is_last {
      was.text.size + lines.size >= max_outbox_size
    } else {
      now.text == was.text + lines + "\n"
    }
}

pub fn Outboxes.unread_size(self, caller: Caller) -> Size { @by_caller.at(caller).text.size }

pub fn Outboxes.take_for(edit self, caller: Caller) -> Outbox {
  replace(edit @by_caller.at_to_edit(caller), Outbox {})
}
