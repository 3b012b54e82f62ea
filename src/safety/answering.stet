// A rebuilding node's request gets an answer, and the node then stops waiting for that neighbor.
part of safety

// The sender is waiting for the receiver, which is in a position to answer.
pub spec fn is_due_ask(state: State, packet: Packet) -> Bool {
  packet.message is :ask
    and is_from_the_living(state, packet)
    and state.awaits(packet.from, packet.to)
    and (packet.to.index is not :household or state.is_serving(packet.to))
}

pub spec fn is_due_answer(state: State, packet: Packet) -> Bool {
  packet.message is :answer(_, _) and is_live(state, packet)
}

// What the arrival of a packet does for rebuilds. No node ever begins to wait without a crash.
pub spec fn has_helped_rebuild(was: State, now: State, arrived: Packet, sent: Packet?) -> Bool {
  (every id: NodeId, other: NodeId {
    if now.awaits(id, other) { was.awaits(id, other) }
  })
    and (if is_due_answer(was, arrived) { not now.awaits(arrived.to, arrived.from) })
    and if is_due_ask(was, arrived) {
      sent is some(reply)
        and is_due_answer(now, reply)
        and reply.from == arrived.to
        and reply.to == arrived.from
    }
}

pub proof fn delivering_helps_rebuilds(
  was: State,
  now: State,
  packets: [Packet],
  position: Int,
  reaction: Reaction,
) {
  spec packet = packets[position]
  spec id = packet.to

  require is_safe(was, packets), 0 <= position < packets.size, changes_only(was, now, id)
  require has_noted_sender(was.nodes[id], now.nodes[id], packet)
  require has_received(was.nodes[id], now.nodes[id], packet, reaction)
  require has_done_duty(was.nodes[id], packet, reaction)

  claim has_helped_rebuild(was, now, packet, reaction.packet)

  prove every one: NodeId, other: NodeId {
    now.known_life(one, other)
      == if one == id and other == packet.from {
        max(was.known_life(one, other), packet.sender_life)
      } else {
        was.known_life(one, other)
      }
  }

  prove was.nodes[id].roster.life(packet.from) == was.known_life(id, packet.from)
}

// A node waits only for its neighbors, and its requests count as coming from its present life.
pub proof fn a_request_is_due(state: State, packets: [Packet], packet: Packet) {
  spec asker = state.nodes[packet.from]

  require is_safe(state, packets), state.has_every_node(), state.layout.has(packet.from)
  require packet.message is :ask, asker.has_signed(packet), asker.awaited.has(packet.to)

  claim state.are_linked(packet.from, packet.to)
  claim if packet.to.index is not :household or state.nodes[packet.to].is_serving() {
    is_due_ask(state, packet)
  }
}
