// A set of guides, by their places in a list. It's a few words of bits, so that a search can follow
// many guides at once.
import ./caller { max_callers }

const word_count = max_callers / 64

pub type Crew { words: [u64; word_count] = [0; word_count] }

pub fn Crew.new() -> Crew { Crew {} }

pub fn Crew.is_empty(self) -> Bool { @words.all(word => word == 0) }

pub fn Crew.add(edit self, place: Size) { @words[place / 64] |= u64(1) << (place % 64) }

pub fn Crew.add_all(edit self, other: Crew) {
  for i in 0..word_count { @words[i] |= other.words[i] }
}

pub fn Crew.shared_with(take self, other: Crew) -> Crew {
  for i in 0..word_count { @words[i] &= other.words[i] }

  self
}

pub fn Crew.without(take self, other: Crew) -> Crew {
  for i in 0..word_count { @words[i] &= ~other.words[i] }

  self
}

test "a crew tells every caller from every other" {
  for one in 0..max_callers {
    var alone = Crew(), others = Crew()
    alone.add(one)
    for other in 0..max_callers {
      if other != one { others.add(other) }
    }

    expect alone.shared_with(others).is_empty() and not alone.without(others).is_empty()
    others.add_all(alone)
    expect alone.without(others).is_empty() and not alone.shared_with(others).is_empty()
  }
}
