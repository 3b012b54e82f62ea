// The invariant that makes a cluster safe. Its parts prove that every event keeps it.
//
// An application has *passed* an index if anything that could still get it accepted, at a node or
// in a packet, relies on its having its key there. The invariant says two things about that:
// - Two rivals never both pass an index, unless one is doomed by a clash further down the chain.
// - A node holds every application that has passed it and isn't doomed, or is rebuilding and will
//   hold them all before it serves. So it's right when it finds a key free.
//
// It also says that every application in a node or a packet came from the office, that a node
// gives up on an index only while that index isn't whole, and that a withdrawal is never forgotten.
//
// The parts, in the order to read them:
//   state          The words in which the proofs describe a cluster, and a change to it.
//   gaps, notes    The invariant's clauses on lost copies and on withdrawals, and what keeps them.
//   common         The steps that the proofs about several kinds of change share.
// That each kind of change keeps the invariant:
//   sending        Packets are sent, lost or reordered.
//   following      A node follows a step of a chain, or ignores a packet.
//   crashing       A node loses everything.
//   restoring      A rebuilding node takes in a neighbor's answer.
//   requesting     The office hands in an application, or asks to withdraw one.
// What src/cluster.stet and its parts use:
//   events         Each of a cluster's methods makes only those kinds of change.
//   consequences   What the invariant means for applicants.
//   headway        A packet that arrives brings an application nearer to its verdict.
//   answering      A packet that arrives brings a rebuild nearer to its end.
part safety/state, safety/gaps, safety/notes, safety/common
part safety/sending, safety/following, safety/crashing, safety/restoring, safety/requesting
part safety/events, safety/consequences, safety/headway, safety/answering

import ./application { Application, Clash, Index, Report }
import ./layout { Layout, NodeId }
import ./message { Packet, Step }
import ./node {
  Node, Reaction, are_neighbors, are_rivals, has_followed, has_ignored, has_noted_sender,
  has_done_duty, has_kept_chain_going, has_left, has_received, has_restored, has_taken_step,
  is_firm, is_move, is_routed, merged, stage_in,
}
import ./partition { Copies, Stage, was_filed }
import ./roster { Roster }

pub spec fn is_safe(state: State, packets: [Packet]) -> Bool {
  opaque
  is_fenced(state)
    and (every packet in packets { is_honest(state, packet) })
    and (every packet in packets {
      every application: Application { is_complete(state, packets, packet, application) }
    })
    and (every application: Application { is_placed(state, application) })
    and (every application: Application { is_remembered(state, packets, application) })
    and has_no_rivals(state, packets)
    and has_real_gaps(state)
    and has_lasting_notes(state, packets)
}

// A node that has finished with a neighbor's answer knows that the neighbor ignores its past lives.
spec fn is_fenced(state: State) -> Bool {
  every one: NodeId, other: NodeId {
    state.known_life(one, other) <= state.life(other)
      and state.known_life(one, one) == state.life(one)
      and if state.awaits(one, other) {
        state.are_linked(one, other)
      } else {
        if state.are_linked(one, other) { state.known_life(other, one) == state.life(one) }
      }
  }
}

// Whether the receiver would act on this packet now. One that's dead stays dead.
spec fn is_live(state: State, packet: Packet) -> Bool {
  packet.sender_life >= state.known_life(packet.to, packet.from)
    and if packet.message is :answer(life, _) {
      life == state.life(packet.to) and state.awaits(packet.to, packet.from)
    }
}

spec fn is_from_the_living(state: State, packet: Packet) -> Bool {
  packet.sender_life == state.life(packet.from)
}

// A `clear` from the last node vouches for no other index, since only a node that still holds the
// application acts on it.
spec fn vouches_for(packet: Packet, application: Application, index: Index) -> Bool {
  match packet.message {
    :chain(subject, :reserve) => subject == application and Int(index) <= Int(packet.from.index)
    :chain(subject, :clear) =>
      subject == application and (index is :appointment or packet.from.index is :household)
    :chain(_, _) | :ask => false
    :answer(_, answer) =>
      stage_in(answer, application) is some(stage) and (index is not :appointment or is_firm(stage))
  }
}

spec fn is_vouched_for(
  state: State,
  packets: [Packet],
  application: Application,
  index: Index,
) -> Bool {
  any packet in packets {
    is_live(state, packet) and vouches_for(packet, application, index)
  }
}

spec fn is_held_past(state: State, application: Application, index: Index) -> Bool {
  in_household = state.stage_at(:household, application)
  state.is_accepted(application)
    or state.stage_at(:appointment, application) is not none
    or match index {
      :case => state.stage_at(:case, application) is not none or in_household is not none
      :household => in_household is not none
      :appointment => is_firm(in_household)
    }
}

spec fn has_passed(
  state: State,
  packets: [Packet],
  application: Application,
  index: Index,
) -> Bool {
  is_held_past(state, application, index) or is_vouched_for(state, packets, application, index)
}

spec fn is_doomed_after(state: State, application: Application, index: Index) -> Bool {
  any clash: Clash {
    Int(clash.index) > Int(index) and state.is_clash(application, clash)
  }
}

spec fn needs_key(state: State, packets: [Packet], application: Application, index: Index) -> Bool {
  has_passed(state, packets, application, index) and not is_doomed_after(state, application, index)
}

spec fn has_no_rivals(state: State, packets: [Packet]) -> Bool {
  every index: Index, one: Application, other: Application {
    not (are_rivals(state.layout, index, one, other)
      and needs_key(state, packets, one, index)
      and needs_key(state, packets, other, index))
  }
}

// What a packet says is still true, unless its sender has crashed since.
spec fn is_honest(state: State, packet: Packet) -> Bool {
  state.are_linked(packet.from, packet.to)
    and packet.sender_life <= state.life(packet.from)
    and match packet.message {
      :chain(application, step) => is_honest_step(state, packet, application, step)
      :ask => true
      :answer(life, answer) => is_honest_answer(state, packet, life, answer)
    }
}

spec fn is_honest_step(state: State, packet: Packet, application: Application, step: Step) -> Bool {
  state.was_submitted(application)
    and packet.from == state.home(packet.from.index, application)
    and is_routed(state.layout, packet, application, step)
    and (if is_from_the_living(state, packet) { state.is_serving(packet.from) })
    and match step {
      :reserve => true
      :clear => if is_from_the_living(state, packet) {
        is_firm(state.stage(packet.from, application))
      }
      :reject(clash) =>
        Int(clash.index) > Int(packet.to.index) and state.is_clash(application, clash)
      :publish => state.is_accepted(application)
      :withdraw | :confirm => state.is_accepted(application) and state.was_recalled(application)
    }
}

spec fn is_honest_answer(state: State, packet: Packet, life: Int, answer: Copies?) -> Bool {
  is_from_household = packet.from.index is :household
  life <= state.life(packet.to)
    and life <= state.known_life(packet.from, packet.to)
    and (if is_from_household and is_from_the_living(state, packet) {
      state.is_serving(packet.from)
    })
    and (if answer is none { not is_from_household })
    and (if answer is none and is_live(state, packet) { state.awaits(packet.from, packet.to) })
    and every application: Application {
      is_honest_copy(state, packet, application, stage_in(answer, application))
    }
}

spec fn is_honest_copy(
  state: State,
  packet: Packet,
  application: Application,
  stage: Stage?,
) -> Bool {
  if stage is none { return true }
  state.was_submitted(application)
    and state.is_between_homes(packet, application)
    and (if stage == :reserved { packet.to.index is :case })
    and (if was_filed(stage) { state.is_accepted(application) })
    and (if has_left(stage) { state.was_recalled(application) })
    and if is_firm(stage) and is_from_the_living(state, packet) {
      is_firm(state.stage(packet.from, application))
    }
}

// Whether a copy at this stage is all that a node of one index needs from a node of another.
spec fn is_enough(
  state: State,
  packets: [Packet],
  application: Application,
  from: Index,
  to: Index,
  stage: Stage?,
) -> Bool {
  if from is :appointment or to is :appointment {
    if has_passed(state, packets, application, :appointment) { is_firm(stage) }
  } else {
    (if state.is_accepted(application) { is_firm(stage) })
      and if to is :case and needs_key(state, packets, application, :case) { stage is not none }
  }
}

// An answer that may yet be used has left nothing out, however long it has been on its way.
spec fn is_complete(
  state: State,
  packets: [Packet],
  packet: Packet,
  application: Application,
) -> Bool {
  :answer(_, answer) = packet.message else return true
  if answer is not none and is_live(state, packet) and state.is_between_homes(packet, application) {
    is_enough(
      state,
      packets,
      application,
      packet.from.index,
      packet.to.index,
      stage_in(answer, application),
    )
  }
}

spec fn is_placed(state: State, application: Application) -> Bool {
  state.stage_at(:case, application) != :cleared
    and state.stage_at(:appointment, application) != :reserved
    and state.stage_at(:appointment, application) != :leaving
    and (if state.is_withdrawn(application) { state.was_recalled(application) })
    and (if state.is_accepted(application) { state.was_submitted(application) })
    and every id: NodeId {
      if state.stage(id, application) is some(stage) {
        id == state.home(id.index, application)
          and state.was_submitted(application)
          and (if was_filed(stage) { state.is_accepted(application) })
          and if has_left(stage) { state.was_recalled(application) }
      }
    }
}

spec fn is_remembered(state: State, packets: [Packet], application: Application) -> Bool {
  is_remembered_at_end(state, packets, application, :case)
    and is_remembered_at_end(state, packets, application, :appointment)
    and is_remembered_in_middle(state, packets, application)
}

spec fn is_remembered_at_end(
  state: State,
  packets: [Packet],
  application: Application,
  end: Index,
) -> Bool {
  stage = state.stage_at(end, application)
  if state.awaits(state.home(end, application), state.home(:household, application)) {
    stage is none
  } else {
    is_enough(state, packets, application, :household, end, stage)
  }
}

spec fn is_remembered_in_middle(state: State, packets: [Packet], application: Application) -> Bool {
  stage = state.stage_at(:household, application)
  if state.is_serving(state.home(:household, application)) {
    (if state.is_accepted(application) { is_firm(stage) })
      and if needs_key(state, packets, application, :household) { stage is not none }
  } else {
    is_restored_from(state, packets, application, :case)
      and is_restored_from(state, packets, application, :appointment)
  }
}

// Once an end has answered, the household node has all that it had, or knows that it had nothing.
spec fn is_restored_from(
  state: State,
  packets: [Packet],
  application: Application,
  end: Index,
) -> Bool {
  middle = state.home(:household, application)
  neighbor = state.home(end, application)
  state.awaits(middle, neighbor)
    or is_enough(state, packets, application, end, :household, state.stage(middle, application))
    or (state.has_gap(middle, end) and state.awaits(neighbor, middle))
}
