// One dropped call can take several long searches for each carrier. This checks that the built
// relay finishes such a hang-up, and that those who speak meanwhile stay on the line.
import random
import ./calls { Phone }
import ./town { dial_carrier, dial_carriers, dial_guide, lanes_per_guide, survey }

const chain_length = 4
const ring_size = 485
const strides: List<Int> = [1, 7, 44, 109]
const ring_guide_count = 122
const crowd = 120

fn main() { calls.with_relay(a_guide_drops) }

fn draw_map() {
  var paths: List<Text> = ["foot n0", "square school"]
  for k in 0..chain_length { paths.append(["well{k} gate{k}", "pump{k} oak{k} mill{k}"]) }

  survey(paths)
}

// Each is taken when the one before is, and the crowd counts on whoever is next.
fn dial_chain_guide(k: Int) -> Phone {
  var paths: List<Text> = ["t4 end"]
  if k < chain_length { paths.push("gate{k} arch{k} mill{k}") }
  paths.push(if k == 0 { "stairs school" } else { "well{k - 1} pump{k - 1}" })
  dial_guide("h{k}", paths)
}

// The changes of guide after the ring make every way round it worth trying.
fn dial_ring_guides() -> List<Phone> {
  var lanes = List<Text>(), rng = random.new(1), guides = List<Phone>()
  for i in 0..ring_size {
    for stride in strides { lanes.push("n{i} n{(i + stride) % ring_size}") }
  }

  for number in 0..ring_guide_count {
    rng.shuffle(edit lanes)
    guides.push(dial_guide("guide-{number}", lanes[..lanes_per_guide]))
  }

  guides
}

fn a_guide_drops() {
  draw_map()
  var others = List<Phone>(), chain = List<Phone>()
  others.push(dial_guide("ana", ["n1 t0", "t1 t2", "t3 t4"]))
  others.push(dial_guide("bo", ["t0 t1", "t2 t3"]))
  for k in 0..=chain_length { chain.push(dial_chain_guide(k)) }

  others.push(dial_guide("cy", ["square stairs"]))
  var guides = dial_ring_guides()
  var waiting = dial_carriers(crowd, "carrier", "WALK foot end", "NO-GUIDE")
  for k in reverse 0..chain_length {
    others.push(dial_carrier("chained-{k}", "WALK well{k} mill{k}", "NO-GUIDE"))
  }

  var sam = dial_carrier("sam", "WALK square school", "NEXT")
  for edit guide in guides { guide.patience = 5m }

  sam.patience = 5m
  _ = chain.remove(0)
  for edit guide in guides { guide.send("HELP") }

  if sam.read_through("NO-GUIDE")
      != ["HUNG-UP h0", "ENDED cy", "ROUTE 1", "GAP square school", "NO-GUIDE square school"] {
    panic("Sam should be told of the hang-up")
  }

  for edit carrier in waiting {
    if carrier.read_through("NO-GUIDE")[0] != "HUNG-UP h0" { panic("so should the crowd") }
    carrier.send("HELP")
  }
}
