// The notices that callers are sent, and their words. README.md says what each one means.
import ./name { Name }

// A run of lanes with the same guide, or with none.
pub data Leg { guide: Name?, landmarks: List<Name> }

// What a carrier should do now.
pub type Prompt =
  | next(from: Name, to: Name)
  | no_guide(stretch: List<Name>)
  | walking(from: Name, to: Name)
  | walking_alone(from: Name, to: Name)
  | turn_back(from: Name, to: Name)

pub type Message =
  | next_stop(Name)
  | route(legs: List<Leg>)
  | no_way(from: Name, to: Name)
  | prompt(Prompt)
  | hung_up(guide: Name)
  | blocked(from: Name, to: Name)
  | ask(from: Name, to: Name)
  | talking(partner: Name)
  | ended(partner: Name)
  | handover(landmark: Name, from: Name, to: Name)

pub fn Message.lines(self) -> Text {
  match self {
    :next_stop(stop) => "NEXT-STOP {stop}"
    :route(legs) => "ROUTE {legs.size}{legs.map(leg => "\n{leg.line()}").join("")}"
    :no_way(from, to) => "NO-WAY {from} {to}"
    :prompt(:next(from, to)) => "NEXT {from} {to}"
    :prompt(:no_guide(stretch)) => "NO-GUIDE {stretch.join(" ")}"
    :prompt(:walking(from, to)) => "WALKING {from} {to}"
    :prompt(:walking_alone(from, to)) => "WALKING-ALONE {from} {to}"
    :prompt(:turn_back(from, to)) => "TURN-BACK {from} {to}"
    :hung_up(guide) => "HUNG-UP {guide}"
    :blocked(from, to) => "BLOCKED {from} {to}"
    :ask(from, to) => "ASK {from} {to}"
    :talking(partner) => "TALKING {partner}"
    :ended(partner) => "ENDED {partner}"
    :handover(landmark, from, to) => "HANDOVER {landmark} {from} {to}"
  }
}

fn Leg.line(self) -> Text {
  label = if @guide is some(guide) { "LEG {guide}" } else { "GAP" }
  "{label} {@landmarks.join(" ")}"
}

expect Message.ask("well", "mill").lines() == "ASK well mill"
expect Message.prompt(:no_guide(["well", "arch", "mill"])).lines() == "NO-GUIDE well arch mill"
expect Message.handover("well", "ana", "bo").lines() == "HANDOVER well ana bo"
