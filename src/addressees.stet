// Whom each caller's SAY is for. A line may have been typed before its sender heard of a new
// partner, so being put through doesn't make that partner the addressee, unless they're the first.
import shared_state { Table, Visitor }
import ./caller { Caller }
import ./relay { Walks }

pub type Addressees {
  // Everyone who has had a partner. With none, they have yet to name a new one.
  by_speaker: Table<Caller, Caller?> = Table(),
  // Each caller's first partner, and each pair of a speaker and a partner whom they've named. Only
  // proofs read these, and they take no memory.
  pub readonly firsts: ProofOnly<SpecMap<Caller, Caller>> = proof_only(SpecMap<Caller, Caller>()),
  pub readonly named: ProofOnly<SpecSet<(Caller, Caller)>> =
    proof_only(SpecSet<(Caller, Caller)>()),
}
  claim every speaker: Caller { @by_speaker.has(speaker) == @firsts.has(speaker) }
  claim every speaker: Caller {
    @of(speaker) is not some(partner) or @may_hear(partner, speaker)
  }
  claim every method except [note_named] { identical(@named, old @named) }

pub spec fn Addressees.may_hear(self, listener: Caller, speaker: Caller) -> Bool {
  @firsts.get(speaker) == listener or @named.has((speaker, listener))
}

// Everyone who's on a call has had a first partner.
pub spec fn Addressees.covers(self, walks: Walks) -> Bool {
  every carrier, walk in walks {
    walk.guide is not some(guide) or (@firsts.has(carrier) and @firsts.has(guide))
  }
}

// The speaker's first partner is who it was. If they had none, it can only be the one they have
// now.
pub spec fn Addressees.keeps_first(
  self,
  earlier: Addressees,
  speaker: Caller,
  walks: Walks,
) -> Bool {
  @firsts.get(speaker) == earlier.firsts.get(speaker)
    or (not earlier.firsts.has(speaker)
      and @firsts.get(speaker) is some(first)
      and (walks.get(speaker)?.guide == first or walks.get(first)?.guide == speaker))
}

pub fn Addressees.new() -> Addressees { Addressees {} }

pub fn Addressees.visit_tables(edit self, edit visitor: Visitor) { @by_speaker.visit(edit visitor) }

pub fn Addressees.of(self, speaker: Caller) -> Caller? { try @by_speaker.get(speaker) }

// Call this after each change to the walks.
pub fn Addressees.note_calls(edit self, walks: Walks) {
  claim @covers(walks)
  claim every speaker: Caller { @keeps_first(old self, speaker, walks) }

  for carrier, walk in walks {
    guide = walk.guide else continue
    @note_partner(carrier, guide)
    @note_partner(guide, carrier)
  }
}

fn Addressees.note_partner(edit self, speaker: Caller, partner: Caller) {
  claim @firsts.get(speaker) == ((old @firsts).get(speaker) else partner)
  claim every other: Caller {
    other == speaker or @firsts.get(other) == (old @firsts).get(other)
  }

  if not @by_speaker.has(speaker) {
    @by_speaker.put(speaker, partner)
    @firsts = proof_only(@firsts.with_entry(speaker, partner))
  } else if @of(speaker) != partner {
    @by_speaker.put(speaker, none)
  }
}

pub fn Addressees.note_named(edit self, speaker: Caller, partner: Caller) {
  proved require @firsts.has(speaker)

  @by_speaker.put(speaker, partner)
  @named = proof_only(@named.with_key((speaker, partner)))
}

pub fn Addressees.remove(edit self, speaker: Caller) {
  @by_speaker.remove(speaker)
  @firsts = proof_only(@firsts.without(speaker))
}
