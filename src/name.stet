// The names of callers and landmarks.

const max_name_size = 32

// A name is one word, so that it can't pass for some other part of a line.
pub type Name = Text where is_name(it)

fn is_name(text: Str) -> Bool {
  1 <= text.size <= max_name_size and text.bytes.all(byte => byte is 'a'..='z' | '0'..='9' | '-')
}

// Case is ignored, so "Well" and "well" are the same landmark.
pub fn parse(word: Str) -> Name? { Name.of(word.lower_ascii()) }

expect parse("Blue-Door-2") == "blue-door-2"
expect parse("a".repeat(32)) is not none
expect ["", "a b", "a:b", "café", "a".repeat(33)].all(word => parse(word) is none)
