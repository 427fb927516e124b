// What the scenes share. Each connection is named after its caller.
import server/scenarios { write_bytes }
import ../main { with_server }

// ## Lines

// Sends a line on the named connection, and returns the lines that arrive within a second.
pub fn send(who: Str, line: Str) -> List<Text> { exchange(who, "{line}\n") }

pub fn heard_by(who: Str) -> List<Text> { exchange(who, "") }

pub fn exchange(who: Str, text: Str) -> List<Text> {
  write_bytes(who, text, 1s).bytes().utf8_lossy().lines().map(line => copy line)
}

// Sends a line that should be refused, and returns the word that says why.
pub fn refusal(who: Str, line: Str) -> Text {
  [reply] = send(who, line) else panic("a refusal is one line")
  reply.cut(':').0.trim_prefix("ERR ")
}

// ## Callers

// Dials in, and marks the lanes along each path.
pub fn guide(name: Str, paths: [Str] = []) {
  expect send(name, "GUIDE {name}").last() == "OK guide {name}"
  for path in paths { expect send(name, "KNOW {path}") == ["OK"] }
}

pub fn carrier(name: Str) {
  expect send(name, "CARRIER {name}").last() == "OK carrier {name}"
}

// Leaves lanes on the map that nobody on the line knows.
pub fn survey(paths: [Str]) {
  guide("surveyor", paths)
  expect send("surveyor", "BYE") == ["OK"]
}

// The carrier begins a walk or a round, is put through to this guide, and sets off along the first
// lane. Both have then read all that they were sent.
pub fn set_off(who: Str, walk: Str, toward: Str, with_guide: Str) {
  expect send(who, walk).has("TALKING {with_guide}")
  expect send(who, "GO {toward}")[0] == "OK"
  _ = heard_by(with_guide)
}

// Walks a guided lane, and returns what the carrier hears at its end.
pub fn walk_to(who: Str, landmark: Str) -> List<Text> {
  expect send(who, "GO {landmark}")[0] == "OK"
  send(who, "AT {landmark}")
}

// ## Maps

// The landmarks along this many lanes, which are numbered from `start`.
pub fn long_path(start: Int, lanes: Size) -> Text {
  List.filled_by(lanes + 1, i => "p{start + i}").join(" ")
}

// Ana knows the bottom of the hill and Bo the middle. Whoever marked the top has hung up.
pub fn with_hillside(scenario: fn()) {
  with_server(() => {
    guide("ana", ["well bakery chapel"])
    guide("bo", ["chapel mill"])
    survey(["mill tank school", "pier ferry"])
    carrier("pat")
    scenario()
  })
}

// The village is one street, from the pump to the oak. Ana and Bo both know the chapel.
pub fn with_village(scenario: fn()) {
  with_server(() => {
    guide("ana", ["pump well bakery chapel"])
    guide("bo", ["chapel mill oak"])
    carrier("pat")
    scenario()
  })
}
