// What the scripts share for filling the relay: maps, guides and carriers.
import ./calls { Phone, dial }

pub const lane_count = 2_000
pub const lanes_per_guide = 500

// ## Roads, whose landmarks are numbered

// It's as long as a name can be.
pub fn landmark(number: Int) -> Text { number.zero_pad(32) }

// The landmarks from one up to another.
pub fn path(first: Int, last: Int) -> Text {
  List.filled_by(last - first + 1, i => landmark(first + i)).join(" ")
}

// The same lanes, as paths that each fit in a line.
pub fn road(first: Int, last: Int) -> List<Text> {
  var paths = List<Text>()
  for start in first..last by 25 { paths.push(path(start, min(start + 25, last))) }

  paths
}

// Leaves lanes on the map that nobody on the line knows.
pub fn survey(paths: [Text]) {
  var surveyor = dial_guide("surveyor", paths)
  surveyor.send("BYE")
}

// The same for a road from landmark 0, which may have more lanes than one guide can mark.
pub fn survey_road(length: Int) {
  for first in 0..length by lanes_per_guide {
    survey(road(first, min(first + lanes_per_guide, length)))
  }
}

// ## Callers

pub fn dial_guide(name: Str, paths: [Text] = []) -> Phone {
  var guide = dial("GUIDE {name}")
  for marked in paths { guide.send("KNOW {marked}") }

  guide
}

// The carrier begins a walk, and reads as far as a prompt that begins like this one.
pub fn dial_carrier(name: Str, walk: Str, prompt: Str) -> Phone {
  var carrier = dial("CARRIER {name}")
  carrier.send(walk)
  _ = carrier.read_through(prompt)
  carrier
}

pub fn dial_carriers(count: Size, name: Str, walk: Str, prompt: Str) -> List<Phone> {
  var carriers = List<Phone>()
  for number in 0..count { carriers.push(dial_carrier("{name}-{number}", walk, prompt)) }

  carriers
}

// ## A full relay

pub data Crowd { guides: List<Phone> = [], carriers: List<Phone> = [] }

// Every line is in use, half by guides and half by carriers who have yet to begin a walk. The map
// is full too. It's one road, and each guide knows a quarter of it.
pub fn dial_crowd() -> Crowd {
  var crowd = Crowd {}
  for number in 0..128 {
    first = number * lanes_per_guide % lane_count
    crowd.guides.push(dial_guide("guide-{number}", road(first, first + lanes_per_guide)))
  }

  for number in 0..128 { crowd.carriers.push(dial("CARRIER carrier-{number}")) }

  crowd
}

// Begins a walk along that whole road, and returns the lines that follow the OK.
pub fn begin_longest_walk(edit carrier: Phone) -> List<Text> {
  carrier.send("WALK {landmark(0)} {landmark(lane_count)}")
  carrier.read_through_prompt()
}
