// Ties each of a cluster's events to the lemmas about it.
part of safety

pub proof fn starting_is_safe(state: State) {
  require state.has_every_node(), state.crashed.is_empty()
  require every id: NodeId { state.roster.life(id) == 0 }
  require every _, node in state.nodes { node.is_fresh() }
  claim is_safe(state, [])
  claim every application: Application { not state.is_accepted(application) }

  prove every id: NodeId, application: Application { state.stage(id, application) is none }
  prove every id: NodeId, other: NodeId {
    state.known_life(id, other) == 0 and not state.awaits(id, other)
  }

  prove every id: NodeId, index: Index { not state.has_gap(id, index) }
  prove has_lasting_notes(state, [])
}

// This only puts what the cluster does into the words that `crashing_is_safe` needs.
pub proof fn replacing_a_node_is_a_crash(was: State, now: State, victim: NodeId) {
  require was.has_every_node(), now.has_every_node()
  require now.layout == was.layout, identical(now.submitted, was.submitted), was.layout.has(victim)
  require identical(now.recalled, was.recalled)
  require every id: NodeId {
    id == victim or identical(now.nodes.get(id), was.nodes.get(id))
  }

  require every id: NodeId {
    now.roster.life(id) == was.roster.life(id) + if id == victim { 1 } else { 0 }
  }

  require identical(now.crashed, was.crashed + [was.nodes[victim]])
  require now.nodes[victim].is_replacement(now.roster)
  claim is_crash(was, now, victim)

  prove every id: NodeId, application: Application {
    now.stage(id, application) == if id == victim { none } else { was.stage(id, application) }
  }

  prove now.awaits(victim, NodeId {
    index: if victim.index is :household { :case } else { :household },
    number: 0,
  })
}

pub proof fn discarding_is_safe(state: State, packets: [Packet], position: Int, later: [Packet]) {
  require is_safe(state, packets), later.size == packets.size - 1
  require every i in 0..later.size {
    identical(later[i], packets[if i == position { later.size } else { i }])
  }

  claim is_safe(state, later)

  harmless_packets_are_safe(state, packets, later)
}

pub proof fn reminding_is_safe(state: State, packets: [Packet], id: NodeId, sent: [Packet]) {
  require is_safe(state, packets), state.has_every_node(), state.layout.has(id)
  require every packet in sent { state.nodes[id].may_remind(packet) }
  claim is_safe(state, packets + sent)

  prove every packet in sent { is_harmless(state, packets, packet) } by {
    a_reminder_is_harmless(state, packets, id, packet)
  }

  sending_is_safe(state, packets, sent)
}

proof fn a_reminder_is_harmless(state: State, packets: [Packet], id: NodeId, packet: Packet) {
  require is_safe(state, packets), state.has_every_node(), state.layout.has(id)
  require state.nodes[id].may_remind(packet)
  claim is_harmless(state, packets, packet)

  if packet.message is :chain(subject, step) {
    a_step_is_harmless(state, packets, id, packet, subject, none)
  }
}

// The invariant holds with and without the reaction's packet, and its report is true.
pub spec fn is_safe_reaction(
  was: State,
  now: State,
  packets: [Packet],
  reaction: Reaction,
) -> Bool {
  is_safe(now, packets)
    and keeps_acceptances_and_withdrawals(was, now)
    and (if reaction.packet is some(packet) { is_safe(now, packets + [packet]) })
    and if reaction.report is some(report) { now.bears_out(report) }
}

proof fn reacting_is_safe(
  state: State,
  packets: [Packet],
  id: NodeId,
  subject: Application,
  heard: Step,
  reaction: Reaction,
) {
  require is_safe(state, packets), state.has_every_node(), state.nodes.has(id)
  require state.was_submitted(subject)
  require state.nodes[id].is_serving(), state.nodes[id].may_react(reaction, subject, heard)
  require id == state.home(id.index, subject), is_believable(state, id.index, subject, heard)
  claim is_safe_reaction(state, state, packets, reaction)

  what_is_filed_is_accepted(state, packets, id)
  if reaction.packet is some(packet) {
    a_step_is_harmless(state, packets, id, packet, subject, heard)
    sending_is_safe(state, packets, [packet])
  }
}

proof fn ignoring_changes_nothing(was: State, now: State, id: NodeId) {
  require changes_only(was, now, id),
    keeps_lives(was, now),
    has_ignored(was.nodes[id], now.nodes[id])
  claim is_ignoring(was, now)
}

proof fn following_moves_one(was: State, now: State, id: NodeId, subject: Application, step: Step) {
  require changes_only(was, now, id), keeps_lives(was, now), id == was.home(id.index, subject)
  require was.nodes[id].is_serving(), has_followed(was.nodes[id], now.nodes[id], subject, step)
  claim moves_only(was, now, id.index, subject) and now.nodes[id].is_serving()
  claim is_move(id.index, step, was.stage(id, subject), now.stage(id, subject))
  claim if step is :reserve and now.stage(id, subject) != was.stage(id, subject) {
    every other: Application {
      if are_rivals(was.layout, id.index, subject, other) { was.stage(id, other) is none }
    }
  }
}

// The step comes from the packet at this position, or else from the office.
proof fn stepping_is_safe(
  was: State,
  now: State,
  packets: [Packet],
  position: Int?,
  id: NodeId,
  subject: Application,
  step: Step,
  reaction: Reaction,
) {
  require is_safe(was, packets), changes_only(was, now, id), keeps_lives(was, now)
  require id == was.home(id.index, subject), is_believable(was, id.index, subject, step)
  require if position is some(at) {
    0 <= at < packets.size and brings(was, packets[at], id.index, subject, step)
  } else {
    id.index is :case and match step {
      :reserve => was.was_submitted(subject)
      :withdraw => was.is_accepted(subject) and was.was_recalled(subject)
      else => false
    }
  }

  require has_taken_step(was.nodes[id], now.nodes[id], subject, step, reaction)
  claim is_safe_reaction(was, now, packets, reaction)

  if not was.nodes[id].is_serving() {
    // A node that's rebuilding only notes who sent the step.
    ignoring_changes_nothing(was, now, id)

    // What it notes can only make more packets dead.
    ignoring_is_safe(was, now, packets)
    return
  }

  following_moves_one(was, now, id, subject, step)
  if now.stage(id, subject) == was.stage(id, subject) {
    ignoring_is_safe(was, now, packets)
  } else if step is :reserve {
    reserving_is_safe(was, now, packets, id.index, subject)
  } else if step is :publish | :withdraw | :confirm {
    if position is some(at) and now.stage(id, subject) == :withdrawn {
      a_new_note_lasts(was, now, packets, at, id.index, subject)
    } else {
      notes_stay(was, now, packets)
    }

    publishing_or_withdrawing_is_safe(was, now, packets, id.index, subject)
  } else if position is some(at) {
    clearing_or_rejecting_is_safe(was, now, packets, at, id.index, subject, step)
  }

  reacting_is_safe(now, packets, id, subject, step, reaction)
}

pub proof fn submitting_is_safe(
  was: State,
  now: State,
  packets: [Packet],
  application: Application,
  reaction: Reaction,
) {
  spec id = was.layout.home(:case, application)

  require is_safe(was, packets), changes_only(was, now, id), was.was_submitted(application)
  require identical(now.nodes[id].roster, was.nodes[id].roster)
  require has_taken_step(was.nodes[id], now.nodes[id], application, :reserve, reaction)

  claim is_safe_reaction(was, now, packets, reaction)

  stepping_is_safe(was, now, packets, none, id, application, :reserve, reaction)
}

pub proof fn withdrawing_is_safe(
  was: State,
  now: State,
  packets: [Packet],
  application: Application,
  reaction: Reaction,
) {
  spec id = was.layout.home(:case, application)

  require is_safe(was, packets), changes_only(was, now, id)
  require was.is_accepted(application), was.was_recalled(application)
  require identical(now.nodes[id].roster, was.nodes[id].roster)
  require has_taken_step(was.nodes[id], now.nodes[id], application, :withdraw, reaction)

  claim is_safe_reaction(was, now, packets, reaction)

  stepping_is_safe(was, now, packets, none, id, application, :withdraw, reaction)
}

pub proof fn delivering_is_safe(
  was: State,
  now: State,
  packets: [Packet],
  position: Int,
  reaction: Reaction,
) {
  spec packet = packets[position]
  spec id = packet.to

  require is_safe(was, packets), 0 <= position < packets.size, changes_only(was, now, id)
  require has_noted_sender(was.nodes[id], now.nodes[id], packet)
  require has_received(was.nodes[id], now.nodes[id], packet, reaction)

  claim is_safe_reaction(was, now, packets, reaction)

  prove is_fenced(was) and is_honest(was, packet)
  prove every one: NodeId, other: NodeId {
    now.known_life(one, other)
      == if one == id and other == packet.from {
        max(was.known_life(one, other), packet.sender_life)
      } else {
        was.known_life(one, other)
      }
  }

  prove now.nodes[id].life() == now.known_life(id, id)
  prove was.nodes[id].roster.life(packet.from) == was.known_life(id, packet.from)

  if not is_live(was, packet) or packet.message is :ask {
    ignoring_changes_nothing(was, now, id)
    ignoring_is_safe(was, now, packets)
    if reaction.packet is some(reply) {
      an_answer_is_harmless(now, packets, id, reply)
      sending_is_safe(now, packets, [reply])
    }
  } else if packet.message is :chain(subject, step) {
    stepping_is_safe(was, now, packets, position, id, subject, step, reaction)
  } else if packet.message is :answer(_, answer) {
    restoring_changes_one(was, now, packet.from, id, answer)
    restoring_is_safe(was, now, packets, position, answer)
  }
}

proof fn restoring_changes_one(was: State, now: State, from: NodeId, id: NodeId, answer: Copies?) {
  require changes_only(was, now, id),
    keeps_lives(was, now),
    has_restored(was.nodes[id], now.nodes[id], from, answer)
  claim is_restoring(was, now, from, id, answer)
}
