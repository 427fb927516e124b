// Whom each caller's SAY is for. A line may have been typed before its sender heard of a new
// partner, so being put through doesn't make that partner the addressee, unless they're the first.
import shared_state { Table, Visitor }
import ./caller { Caller }
import ./relay { Walks }

pub type Addressees {
  // Everyone who has had a partner. With none, they have yet to name a new one.
  by_speaker: Table<Caller, Caller?> = Table(),
}

pub fn Addressees.new() -> Addressees { Addressees {} }

pub fn Addressees.visit_tables(edit self, edit visitor: Visitor) { @by_speaker.visit(edit visitor) }

pub fn Addressees.of(self, speaker: Caller) -> Caller? { try @by_speaker.get(speaker) }

// Call this after each change to the walks.
pub fn Addressees.note_calls(edit self, walks: Walks) {
  for carrier, walk in walks {
    guide = walk.guide else continue
    @note_partner(carrier, guide)
    @note_partner(guide, carrier)
  }
}

fn Addressees.note_partner(edit self, speaker: Caller, partner: Caller) {
  if not @by_speaker.has(speaker) {
    @by_speaker.put(speaker, partner)
  } else if @of(speaker) != partner {
    @by_speaker.put(speaker, none)
  }
}

pub fn Addressees.note_named(edit self, speaker: Caller, partner: Caller) {
  @by_speaker.put(speaker, partner)
}

pub fn Addressees.remove(edit self, speaker: Caller) { @by_speaker.remove(speaker) }
