// Sending packets keeps the invariant, and so does losing or reordering them.
part of safety

// The packet is true, and vouches for nothing new.
spec fn is_harmless(state: State, packets: [Packet], packet: Packet) -> Bool {
  opaque
  is_honest(state, packet)
    and respects_notes(state, packets, packet)
    and (every application: Application { is_complete(state, packets, packet, application) })
    and every application: Application, index: Index {
      if is_live(state, packet) and vouches_for(packet, application, index) {
        has_passed(state, packets, application, index)
      }
    }
}

proof fn harmless_packets_are_safe(state: State, packets: [Packet], later: [Packet]) {
  require is_safe(state, packets), every packet in later { is_harmless(state, packets, packet) }
  claim is_safe(state, later)

  other_packets_keep_notes(state, packets, later)
  prove every application: Application, index: Index {
    if has_passed(state, later, application, index) {
      has_passed(state, packets, application, index)
    }
  }

  prove every packet in later {
    every application: Application { is_complete(state, later, packet, application) }
  }
}

proof fn sending_is_safe(state: State, packets: [Packet], sent: [Packet]) {
  require is_safe(state, packets), every packet in sent { is_harmless(state, packets, packet) }
  claim is_safe(state, packets + sent)

  harmless_packets_are_safe(state, packets, packets + sent)
}

// If the node has heard a rejection, it's a true one from further down the chain.
spec fn is_believable(state: State, here: Index, subject: Application, heard: Step?) -> Bool {
  if heard is some(:reject(clash)) {
    Int(clash.index) > Int(here) and state.is_clash(subject, clash)
  }
}

proof fn a_step_is_harmless(
  state: State,
  packets: [Packet],
  id: NodeId,
  packet: Packet,
  subject: Application,
  heard: Step?,
) {
  require is_safe(state, packets), state.has_every_node(), state.nodes.has(id)
  require state.nodes[id].is_serving(), state.nodes[id].may_say(packet, subject, heard)
  require state.was_submitted(subject)
  require id == state.home(id.index, subject), is_believable(state, id.index, subject, heard)
  claim is_harmless(state, packets, packet)

  prove state.is_serving(id)
  prove every application: Application {
    state.stage(id, application) == state.nodes[id].stage(application)
  }

  if packet.message is :chain(_, step) {
    a_step_respects_notes(state, packets, packet, subject, step)
  }
}

proof fn an_answer_is_harmless(state: State, packets: [Packet], id: NodeId, packet: Packet) {
  require is_safe(state, packets), state.has_every_node(), state.nodes.has(id)
  require state.nodes[id].may_answer(packet), state.are_linked(id, packet.to)
  claim is_harmless(state, packets, packet)

  if packet.message is :answer(life, answer) {
    prove every application: Application {
      state.stage(id, application) == state.nodes[id].stage(application)
    }

    prove every application: Application {
      is_honest_copy(state, packet, application, stage_in(answer, application))
    }

    an_answer_respects_notes(state, packets, packet, answer)
    prove every application: Application { is_complete(state, packets, packet, application) } by {
      if is_live(state, packet)
          and state.is_between_homes(packet, application)
          and id.index is :household {
        the_middle_knows_enough(state, packets, application, packet.to.index)
      }
    }
  }
}

// A serving household node that has heard of an end's crash has all that the end needs.
proof fn the_middle_knows_enough(
  state: State,
  packets: [Packet],
  application: Application,
  end: Index,
) {
  spec middle = state.home(:household, application)
  spec asker = state.home(end, application)

  require is_safe(state, packets), state.is_serving(middle), state.awaits(asker, middle)
  require state.known_life(middle, asker) == state.life(asker)

  claim is_enough(state, packets, application, :household, end, state.stage(middle, application))

  unfold is_safe(state, packets)

  prove every packet in packets {
    if end is :appointment and is_live(state, packet) and vouches_for(packet, application, end) {
      is_firm(state.stage(middle, application))
    }
  }
}
