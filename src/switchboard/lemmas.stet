// Why `has_warned` still holds after a change, which is the hard part of rule 2. None of this runs.
part of switchboard

// A carrier who sets off without a guide was standing, and so had been prompted with that stretch.
proof fn warnings_stand(board: Switchboard, after: Relay) {
  require after.keeps_warned_stretches(board.relay.value)
    and after.atlas.grew_from(board.relay.atlas)
  claim has_warned(board.outboxes, after)

  prove every carrier, walk in after.walks {
    if walk.underfoot is some(entered) {
      every lane in entered.warned_stretch.value {
        was_named(board.outboxes, carrier, lane, after.atlas)
      }
    }
  } by {
    if walk.underfoot is some(entered) {
      was = board.relay.walks[carrier]
      if was.underfoot is none
          and entered.warned_stretch.value.size > 0
          and board.outboxes.last_stretches.get(carrier) is some(stretch) {
        names_each_lane(stretch, entered.warned_stretch.value, was, board.relay.atlas)
      }

      prove every lane in entered.warned_stretch.value {
        was_named(board.outboxes, carrier, lane, board.relay.atlas)
      }
    }
  }
}

// A carrier who goes straight on without a guide was on a lane, and had been warned of each lane of
// the stretch ahead.
proof fn warnings_go_on(board: Switchboard, reached: Relay, after: Relay, onward: Onward) {
  require onward.is_allowed(board.relay.value, reached)
    and after.only_sets_off(reached, onward.carrier)
  require reached.atlas.grew_from(board.relay.atlas) and has_warned(board.outboxes, reached)
  claim has_warned(board.outboxes, after)

  carrier = onward.carrier
  prove every lane in reached.walks[carrier].lanes_of_stretch_ahead() {
    board.relay.walks[carrier].expects_no_guide(lane)
      and was_named(board.outboxes, carrier, lane, board.relay.atlas)
  }

  prove every lane in reached.walks[carrier].lanes_of_stretch_ahead() {
    was_named(board.outboxes, carrier, lane, after.atlas)
  }
}

proof fn names_each_lane(stretch: [Name], lanes: [LaneId], walk: Walk, atlas: Atlas) {
  require notices.names_stretch_ahead(stretch, walk, atlas)
    and walk.has_stretch_ahead(lanes)
    and walk.joins_up(atlas)
  claim every lane in lanes { is_along(stretch, atlas, lane) }
}
