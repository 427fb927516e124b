// Chooses the lines that callers send on a random day.
import random { Rng }
import ./model { Phone, ToldWalk, carrier_names, guide_names, landmarks }

// What carriers do on some days, besides the usual. Each habit in turn may replace the usual line.
pub type Habit = dithering | rounds | going_on

// `secret` is what callers tell each other.
pub fn choose_line(edit rng: Rng, name: Text, phone: Phone, habits: [Habit], secret: Str) -> Text {
  talk = choose_talk(edit rng, phone, "{name} {secret}")
  if guide_names.has(name) { return choose_guide_line(edit rng, phone, talk) }

  usual = choose_carrier_line(edit rng, phone.walk, talk)
  for habit in habits {
    instead = match habit {
      :dithering => choose_dither(edit rng, phone.walk)
      :rounds => choose_round_line(edit rng, phone.walk)
      :going_on => choose_on(edit rng, usual)
    }

    if instead is some(line) { return line }
  }

  usual
}

pub fn pick(edit rng: Rng, options: [Text]) -> Text { options[rng.below(options.size)] }

// Lanes join nearby landmarks, so that routes are long. A path may double back, and one that runs
// off the hillside names a landmark twice, which is refused.
pub fn choose_path(edit rng: Rng, lanes: Size) -> Text {
  var at = rng.below(landmarks.size), path = copy landmarks[at]
  for _ in 0..lanes {
    at = (at + [-2, -1, 1, 2][rng.below(4)]).clamp(0, landmarks.size - 1)
    path.add(" {landmarks[at]}")
  }

  path
}

// ## The usual lines

// Some talk is by TELL, which mostly names the right partner.
fn choose_talk(edit rng: Rng, phone: Phone, words: Str) -> Text {
  if rng.below(3) > 0 { return "SAY {words}" }
  anyone = pick(edit rng, guide_names + carrier_names)
  "TELL {if rng.below(3) > 0 { phone.partner else anyone } else { anyone }} {words}"
}

fn choose_guide_line(edit rng: Rng, phone: Phone, talk: Text) -> Text {
  pair = choose_path(edit rng, 1)
  if rng.below(12) == 0 {
    return "BLOCKED {phone.asked.map(((from, to)) => "{from} {to}") else pair}"
  }

  path = choose_path(edit rng, 2 + rng.below(3))
  pick(edit rng, ["KNOW {pair}", "KNOW {path}", "CLEAR {pair}", talk])
}

fn choose_carrier_line(edit rng: Rng, walk: ToldWalk, talk: Text) -> Text {
  if walk.stops.is_empty() {
    return "WALK {pick(edit rng, landmarks)} {pick(edit rng, landmarks)}"
  }

  pair = choose_path(edit rng, 1)
  [_, from, to, ..] = walk.prompt else return pick(edit rng, ["CANCEL", "CLEAR {pair}"])
  if rng.below(3) > 0 { return "{pick(edit rng, ["GO", "ALONE", "AT", "AT"])} {to}" }

  other = pick(edit rng, landmarks)
  pick(edit rng, ["BLOCKED {from} {to}", "BLOCKED {pair}", "AT {from}", "ALONE {other}", talk])
}

// ## The habits

// Carriers keep setting off and going back, until their routes are held.
fn choose_dither(edit rng: Rng, walk: ToldWalk) -> Text? {
  [_, from, to, ..] = walk.prompt else return none
  if walk.held is not none or rng.below(5) == 0 { return none }
  if walk.is_on_a_lane { "AT {from}" } else { "ALONE {to}" }
}

// Most walks are rounds, and their stops change now and then.
fn choose_round_line(edit rng: Rng, walk: ToldWalk) -> Text? {
  if rng.below(4) >= (if walk.stops.is_empty() { 3 } else { 1 }) { return none }

  var stops = pick(edit rng, landmarks)
  for _ in 0..rng.below(3) { stops.add(" {pick(edit rng, landmarks)}") }

  other = pick(edit rng, landmarks)
  if walk.stops.is_empty() { return "ROUND {other} {stops}" }
  listed = pick(edit rng, walk.stops)
  pick(edit rng, ["ADD {stops}", "ADD {other}", "SKIP {listed}", "SKIP {other}", "STOPS"])
}

// Carriers mostly say ON in place of AT.
fn choose_on(edit rng: Rng, usual: Str) -> Text? {
  landmark = try usual.strip_prefix("AT ")
  if rng.below(4) > 0 { "ON {landmark}" } else { none }
}
