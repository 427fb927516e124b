// Reads the lines that callers send. README.md describes them.
import ./caller { Role }
import ./name { Name }
import ./refusal { Refusal }

pub const max_line_size = 1_024

// A call's first line.
pub data Introduction { role: Role, name: Name }

pub type Command =
  | know(path: List<Name>)
  | walk(from: Name, to: Name)
  | round(from: Name, stops: List<Name>)
  | go(toward: Name)
  | alone(toward: Name)
  | at(landmark: Name)
  | on(landmark: Name)
  | add(stops: List<Name>)
  | skip(stop: Name)
  | stops
  | cancel
  | blocked(one_end: Name, other_end: Name)
  | clear(one_end: Name, other_end: Name)
  | say(words: Text)
  | tell(partner: Name, words: Text)
  | map
  | help
  | bye

pub const help: List<Text> = [
  "KNOW a b ...   a guide marks the lane from each landmark to the next",
  "WALK from to   a carrier asks for a route",
  "ROUND from ... asks to be taken round all the stops that follow",
  "GO landmark    sets off along the next lane, if it has a guide",
  "ALONE landmark sets off along it even if it has none",
  "AT landmark    says which end of the lane you've reached",
  "ON landmark    says that too, and sets off along the next lane",
  "ADD stop ...   puts more stops on the round",
  "SKIP stop      takes one off it",
  "STOPS          lists the stops that are left",
  "CANCEL         gives up the walk",
  "SAY words      talks to your guide or your carrier",
  "TELL name ...  does that only if it's them. A new partner needs one before a SAY",
  "BLOCKED a b    reports a lane as blocked",
  "CLEAR a b      reports it as open again",
  "MAP            lists the lanes",
  "BYE            hangs up",
]

pub fn parse_introduction(line: [u8]) -> Introduction {
  [keyword, word] = printable_text(line).words().list() else fail Refusal.say_who
  role = Role.from_name(keyword.lower_ascii()) else fail Refusal.say_who
  Introduction { role, name: parse_name(word) }
}

pub fn parse_command(line: [u8]) -> Command {
  (keyword, rest) = printable_text(line).trim().cut(' ')
  arguments = (rest else "").trim()
  match (keyword.upper_ascii()[..], arguments.words().list()) {
    ("KNOW", path) if path.size >= 2 => :know(parse_names(path))
    ("WALK", [from, to]) => :walk(parse_name(from), parse_name(to))
    ("ROUND", names) if names.size >= 2 => :round(parse_name(names[0]), parse_names(names[1..]))
    ("GO", [toward]) => :go(parse_name(toward))
    ("ALONE", [toward]) => :alone(parse_name(toward))
    ("AT", [landmark]) => :at(parse_name(landmark))
    ("ON", [landmark]) => :on(parse_name(landmark))
    ("ADD", stops) if not stops.is_empty() => :add(parse_names(stops))
    ("SKIP", [stop]) => :skip(parse_name(stop))
    ("STOPS", []) => :stops
    ("CANCEL", []) => :cancel
    ("BLOCKED", [one_end, other_end]) => :blocked(parse_name(one_end), parse_name(other_end))
    ("CLEAR", [one_end, other_end]) => :clear(parse_name(one_end), parse_name(other_end))
    ("SAY", [_, ..]) => :say(arguments)
    ("TELL", [partner, _, ..]) => :tell(parse_name(partner), arguments[partner.size..].trim())
    ("MAP", []) => :map
    ("HELP", []) => :help
    ("BYE", []) => :bye
    else => fail Refusal.bad_command
  }
}

// With a control character, such as CR, a caller's words could pass for the relay's.
fn printable_text(line: [u8]) -> Str {
  text = line.utf8() else fail Refusal.bad_text
  if text.char_list().any(char => char.is_unsafe_to_print()) { fail Refusal.bad_text }
  text
}

fn parse_name(word: Str) -> Name { name.parse(word) else fail Refusal.bad_name }

fn parse_names(words: [Str]) -> List<Name> { words.map(word => parse_name(word)) }

expect parse_introduction("guide  Ana") == Introduction { role: :guide, name: "ana" }
expect parse_introduction("MAYOR ana") fails :say_who
expect parse_introduction("GUIDE ana!") fails :bad_name
expect parse_command(" bye ") == :bye
expect parse_command("know Well  mill") == :know(["well", "mill"])
expect parse_command("KNOW well") fails :bad_command
expect parse_command("round Well oak mill") == :round("well", ["oak", "mill"])
expect parse_command("say  Suba  a escada, à direita") == :say("Suba  a escada, à direita")
expect parse_command("tell  Pat  Up  there ") == :tell("pat", "Up  there")
expect parse_command("SAY ") fails :bad_command
expect parse_command("BYE now") fails :bad_command
expect parse_command("BYE\rOK") fails :bad_text
expect parse_command([0xff]) fails :bad_text
