// The reasons that a line is refused. A refused line changes nothing.

pub table Refusal  | explanation: Str {
  say_who          | "begin with GUIDE name or CARRIER name"
  bad_command      | "HELP lists the commands, and what each one takes"
  bad_name         | "a name is 1 to 32 letters, digits or hyphens"
  bad_text         | "a line has to be UTF-8, with no control characters"
  too_long         | "a line can have up to 1024 bytes"
  name_taken       | "someone on the line has that name"
  not_a_guide      | "only a guide can do that"
  not_a_carrier    | "only a carrier can do that"
  no_such_landmark | "no resident has marked that landmark"
  already_walking  | "CANCEL this walk first"
  not_walking      | "begin a walk with WALK from to"
  no_round         | "that's for a walk that began with ROUND"
  not_a_stop       | "that isn't one of the stops that are left"
  last_stop        | "that's your only stop. To give up the round, CANCEL"
  not_next         | "that isn't the next landmark on your route"
  no_guide         | "that lane has no guide. Wait for one, or set off with ALONE"
  on_a_lane        | "say where this lane has brought you first, with AT"
  not_on_a_lane    | "set off first, with GO"
  not_this_lane    | "that isn't an end of your lane. If you're lost, CANCEL and WALK from there"
  no_such_lane     | "no resident has marked a lane between those"
  nobody_there     | "you aren't talking to anyone"
  not_them         | "you're talking to someone else"
  new_partner      | "you're talking to someone new. Name them first, with TELL name words"
  slow_down        | "they have yet to read what they were sent"
  same_landmark    | "name two different landmarks"
  map_full         | "the map has no room for another lane"
  too_many_lanes   | "a guide can mark up to 500 lanes"
  too_many_stops   | "a round can have up to 100 stops left"
}

pub fn Refusal.line(self) -> Text { "ERR {@name}: {@explanation}" }
