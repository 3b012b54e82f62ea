// A node believes that an index has lost its copies only while that index really isn't whole.
part of safety

// The neighbor that reported a gap can't finish its own rebuild until this node serves.
spec fn has_real_gaps(state: State) -> Bool {
  opaque
  every id: NodeId, index: Index {
    if state.has_gap(id, index) and not state.is_serving(id) {
      id.index is :household
        and any other: NodeId { is_held_up(state, other, id) and other.index == index }
    }
  }
}

spec fn is_held_up(state: State, end: NodeId, middle: NodeId) -> Bool {
  state.awaits(end, middle) and not state.awaits(middle, end)
}

proof fn gaps_stay_real(was: State, now: State) {
  require has_real_gaps(was), keeps_rebuilds(was, now)
  claim has_real_gaps(now)
}

proof fn a_crash_keeps_gaps_real(was: State, now: State, victim: NodeId) {
  require has_real_gaps(was), is_fenced(was), is_crash(was, now, victim)
  claim has_real_gaps(now)

  prove every end: NodeId, middle: NodeId {
    if middle != victim and is_held_up(was, end, middle) { is_held_up(now, end, middle) }
  }
}

proof fn an_answer_keeps_gaps_real(was: State, now: State, packet: Packet, answer: Copies?) {
  require has_real_gaps(was), is_fenced(was), is_honest(was, packet), is_live(was, packet)
  require packet.message is :answer(_, brought) and identical(brought, answer)
  require is_restoring(was, now, packet.from, packet.to, answer)
  claim has_real_gaps(now)

  // The end ignores the household node's past lives, and its present life hasn't answered yet.
  prove every end: NodeId, middle: NodeId {
    if middle.index is :household and not was.is_serving(middle) and is_held_up(was, end, middle) {
      is_held_up(now, end, middle)
    }
  }

  prove if answer is none {
    packet.to.index is :household and is_held_up(now, packet.from, packet.to)
  }
}

pub proof fn a_loss_leaves_no_index_whole(
  state: State,
  packets: [Packet],
  id: NodeId,
  index: Index,
) {
  require is_safe(state, packets),
    state.has_every_node(),
    state.nodes.has(id),
    state.nodes[id].is_lost()
  claim any other: NodeId {
    other.index == index and state.layout.has(other) and not state.nodes[other].is_serving()
  }

  // The lost node is in the household index, and holds up a neighbor in each of the other two.
  prove state.has_gap(id, :case) and state.has_gap(id, :appointment) and not state.is_serving(id)
}
