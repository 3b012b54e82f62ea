// Once an application is withdrawn, each of its nodes has a note of it, or is rebuilding and will
// have one before it serves. The last node makes the first note, and the case node the last one.
part of safety

spec fn has_lasting_notes(state: State, packets: [Packet]) -> Bool {
  opaque
  (every packet in packets {
    every application: Application { is_true_to_notes(state, packets, packet, application) }
  }) and every application: Application { is_noted(state, packets, application) }
}

spec fn tells_of_note(packet: Packet, application: Application) -> Bool {
  match packet.message {
    :chain(subject, step) => subject == application and step is :confirm
    :ask => false
    :answer(_, answer) => stage_in(answer, application) == :withdrawn
  }
}

// Something, at a node or in a packet, relies on the last node's having made its note.
spec fn is_confirmed(state: State, packets: [Packet], application: Application) -> Bool {
  state.is_withdrawn(application)
    or state.stage_at(:household, application) == :withdrawn
    or state.stage_at(:appointment, application) == :withdrawn
    or any packet in packets {
      is_live(state, packet) and tells_of_note(packet, application)
    }
}

// Whether the household node and this end have to pass the note on to each other in a rebuild.
spec fn needs_note(state: State, packets: [Packet], application: Application, end: Index) -> Bool {
  if end is :appointment {
    is_confirmed(state, packets, application)
  } else {
    state.is_withdrawn(application)
  }
}

spec fn is_true_to_notes(
  state: State,
  packets: [Packet],
  packet: Packet,
  application: Application,
) -> Bool {
  end = if packet.from.index is :household { packet.to.index } else { packet.from.index }
  (if tells_of_note(packet, application) and is_from_the_living(state, packet) {
    state.stage(packet.from, application) == :withdrawn
  })
    and if packet.message is :answer(_, answer)
        and answer is not none
        and is_live(state, packet)
        and state.is_between_homes(packet, application)
        and needs_note(state, packets, application, end) {
          stage_in(answer, application) == :withdrawn
        }
}

spec fn is_noted(state: State, packets: [Packet], application: Application) -> Bool {
  is_noted_at_end(state, packets, application, :case)
    and is_noted_at_end(state, packets, application, :appointment)
    and if state.is_serving(state.home(:household, application)) {
      if state.is_withdrawn(application) { state.stage_at(:household, application) == :withdrawn }
    } else {
      is_noted_from(state, packets, application, :case)
        and is_noted_from(state, packets, application, :appointment)
    }
}

spec fn is_noted_at_end(
  state: State,
  packets: [Packet],
  application: Application,
  end: Index,
) -> Bool {
  state.awaits(state.home(end, application), state.home(:household, application))
    or not needs_note(state, packets, application, end)
    or state.stage_at(end, application) == :withdrawn
}

// Once an end has answered, the household node has its note, or knows that it had nothing.
spec fn is_noted_from(
  state: State,
  packets: [Packet],
  application: Application,
  end: Index,
) -> Bool {
  middle = state.home(:household, application)
  neighbor = state.home(end, application)
  state.awaits(middle, neighbor)
    or not needs_note(state, packets, application, end)
    or state.stage(middle, application) == :withdrawn
    or (state.has_gap(middle, end) and state.awaits(neighbor, middle))
}

// The packet may be sent as far as notes go: it's true to them, and confirms nothing new.
spec fn respects_notes(state: State, packets: [Packet], packet: Packet) -> Bool {
  opaque
  every application: Application {
    is_true_to_notes(state, packets, packet, application)
      and if is_live(state, packet) and tells_of_note(packet, application) {
        is_confirmed(state, packets, application)
      }
  }
}

proof fn other_packets_keep_notes(state: State, packets: [Packet], later: [Packet]) {
  require has_lasting_notes(state, packets)
  require every packet in later { respects_notes(state, packets, packet) }
  claim has_lasting_notes(state, later)
}

proof fn a_step_respects_notes(
  state: State,
  packets: [Packet],
  packet: Packet,
  subject: Application,
  step: Step,
) {
  require packet.message is :chain(application, sent) and application == subject and sent == step
  require packet.from == state.home(packet.from.index, subject)
  require if step is :confirm { state.stage(packet.from, subject) == :withdrawn }
  claim respects_notes(state, packets, packet)
}

proof fn an_answer_respects_notes(
  state: State,
  packets: [Packet],
  packet: Packet,
  answer: Copies?,
) {
  require is_fenced(state), has_lasting_notes(state, packets)
  require every other in packets { is_honest(state, other) }
  require every application: Application { is_placed(state, application) }
  require every application: Application { is_remembered(state, packets, application) }
  require is_honest(state, packet), is_from_the_living(state, packet)
  require packet.message is :answer(life, brought)
    and identical(brought, answer)
    and life == state.known_life(packet.from, packet.to)
  require (answer is none) == state.awaits(packet.from, packet.to)
  require every application: Application {
    tells_of_note(packet, application)
      == (answer is not none
        and state.is_between_homes(packet, application)
        and state.stage(packet.from, application) == :withdrawn)
  }

  claim respects_notes(state, packets, packet)

  // Every packet that's still live between them was sent by the household node's present life.
  prove every application: Application {
    if packet.to.index is :appointment
        and is_live(state, packet)
        and state.is_between_homes(packet, application)
        and is_confirmed(state, packets, application) {
      state.stage(packet.from, application) == :withdrawn
    }
  } by {
    prove every other in packets {
      if is_live(state, other) and tells_of_note(other, application) {
        state.stage(packet.from, application) == :withdrawn
      }
    }
  }
}

// No node gains or loses a note.
proof fn notes_stay(was: State, now: State, packets: [Packet]) {
  require has_lasting_notes(was, packets), keeps_lives(was, now), keeps_rebuilds(was, now)
  require every id: NodeId, application: Application {
    (now.stage(id, application) == :withdrawn) == (was.stage(id, application) == :withdrawn)
  }

  claim has_lasting_notes(now, packets)

  prove every application: Application {
    now.is_withdrawn(application) == was.is_withdrawn(application)
  }

  dead_packets_stay_dead(was, now, packets)
}

proof fn a_new_note_lasts(
  was: State,
  now: State,
  packets: [Packet],
  position: Int,
  here: Index,
  subject: Application,
) {
  require is_fenced(was), has_lasting_notes(was, packets), moves_only(was, now, here, subject)
  require every packet in packets { is_honest(was, packet) }
  require 0 <= position < packets.size, now.stage_at(here, subject) == :withdrawn
  require brings(
    was,
    packets[position],
    here,
    subject,
    if here is :appointment { :withdraw } else { :confirm },
  )
  claim has_lasting_notes(now, packets)

  prove is_honest(was, packets[position])
    and is_true_to_notes(was, packets, packets[position], subject)
  prove every application: Application {
    now.is_withdrawn(application)
      == (was.is_withdrawn(application) or (application == subject and here is :case))
  }

  dead_packets_stay_dead(was, now, packets)

  prove every application: Application {
    if is_confirmed(now, packets, application) {
      is_confirmed(was, packets, application) or (application == subject and here is :appointment)
    }
  }

  // An end that knows of the household node's latest life can only have heard this from that life,
  // so the step can't slip in behind an answer that the end has given it.
  middle = was.home(:household, subject)
  prove if here is not :household
      and was.known_life(was.home(here, subject), middle) == was.life(middle) {
    was.is_serving(middle) and (here is :appointment or was.stage(middle, subject) == :withdrawn)
  }

  prove every packet in packets {
    every application: Application { is_true_to_notes(now, packets, packet, application) }
  }
}

proof fn a_crash_keeps_notes(was: State, now: State, packets: [Packet], victim: NodeId) {
  require is_fenced(was), has_lasting_notes(was, packets), is_crash(was, now, victim)
  require every packet in packets { is_honest(was, packet) }
  claim has_lasting_notes(now, packets)

  prove every application: Application {
    if is_confirmed(now, packets, application) { is_confirmed(was, packets, application) }
  }

  prove every packet in packets {
    every application: Application { is_true_to_notes(now, packets, packet, application) }
  }
}

proof fn an_answer_keeps_notes(
  was: State,
  now: State,
  packets: [Packet],
  position: Int,
  answer: Copies?,
) {
  require is_fenced(was), has_lasting_notes(was, packets)
  require every packet in packets { is_honest(was, packet) }
  require 0 <= position < packets.size, is_live(was, packets[position])
  require packets[position].message is :answer(_, brought) and identical(brought, answer)
  require is_restoring(was, now, packets[position].from, packets[position].to, answer)
  claim has_lasting_notes(now, packets)

  arrived = packets[position]
  prove is_honest(was, arrived)
  prove every application: Application { is_true_to_notes(was, packets, arrived, application) }
  prove every application: Application {
    if stage_in(answer, application) is not none { was.is_between_homes(arrived, application) }
  }

  prove every application: Application {
    now.is_withdrawn(application)
      == (was.is_withdrawn(application)
        or (arrived.to.index is :case and stage_in(answer, application) == :withdrawn))
  }

  dead_packets_stay_dead(was, now, packets)

  prove every application: Application {
    if is_confirmed(now, packets, application) {
      is_confirmed(was, packets, application)
        or (arrived.to.index is :appointment and stage_in(answer, application) == :leaving)
    }
  }

  // An answer from the household node can't slip in behind one that its latest life is waiting for.
  prove if arrived.from.index is :household
      and was.known_life(arrived.to, arrived.from) == was.life(arrived.from) {
    was.is_serving(arrived.from) and is_from_the_living(was, arrived)
  }

  prove every packet in packets {
    every application: Application { is_true_to_notes(now, packets, packet, application) }
  }

  prove every application: Application { is_noted_at_end(now, packets, application, :case) }
  prove every application: Application { is_noted_at_end(now, packets, application, :appointment) }
  prove every application: Application {
    was.is_serving(was.home(:household, application))
      or (is_noted_from(now, packets, application, :case)
        and is_noted_from(now, packets, application, :appointment))
  }
}
