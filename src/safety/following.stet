// A node keeps the invariant when it follows a step of a chain, or ignores a packet.
part of safety

spec fn is_ignoring(was: State, now: State) -> Bool {
  keeps_lives(was, now)
    and keeps_rebuilds(was, now)
    and every id: NodeId, application: Application {
      now.stage(id, application) == was.stage(id, application)
    }
}

proof fn ignoring_is_safe(was: State, now: State, packets: [Packet]) {
  require is_safe(was, packets), is_ignoring(was, now)
  claim is_safe(now, packets) and keeps_acceptances_and_withdrawals(was, now)

  gaps_stay_real(was, now)
  notes_stay(was, now, packets)
  prove is_fenced(now)
  prove every application: Application {
    now.is_accepted(application) == was.is_accepted(application)
  }

  prove every packet in packets { is_honest(now, packet) }
  no_key_is_newly_needed(was, now, packets)
  prove every application: Application { is_placed(now, application) }
  prove every application: Application { is_remembered(now, packets, application) }
}

// One serving node changes the stage of one application.
spec fn moves_only(was: State, now: State, here: Index, subject: Application) -> Bool {
  keeps_lives(was, now)
    and keeps_rebuilds(was, now)
    and was.is_serving(was.home(here, subject))
    and every id: NodeId, application: Application {
      (id == was.home(here, subject) and application == subject)
        or now.stage(id, application) == was.stage(id, application)
    }
}

spec fn brings(
  state: State,
  packet: Packet,
  here: Index,
  subject: Application,
  step: Step,
) -> Bool {
  is_live(state, packet)
    and packet.to.index == here
    and packet.message is :chain(application, brought)
    and application == subject
    and brought == step
}

// This is the only way for an application to pass an index that it hadn't passed. So it can't use
// `no_key_is_newly_needed`, and takes that lemma's two steps itself, with the one exception.
proof fn reserving_is_safe(
  was: State,
  now: State,
  packets: [Packet],
  here: Index,
  subject: Application,
) {
  require is_safe(was, packets), moves_only(was, now, here, subject)
  require here is :case or any packet in packets { brings(was, packet, here, subject, :reserve) }
  require was.was_submitted(subject), was.stage_at(here, subject) is none
  require if here is :appointment {
    now.stage_at(here, subject) == :cleared
  } else {
    now.stage_at(here, subject) == :reserved
  }

  require every other: Application {
    if are_rivals(was.layout, here, subject, other) {
      was.stage(was.home(here, subject), other) is none
    }
  }

  claim is_safe(now, packets) and keeps_acceptances_and_withdrawals(was, now)

  gaps_stay_real(was, now)
  notes_stay(was, now, packets)
  prove is_fenced(now)
  prove every application: Application {
    now.is_accepted(application) == was.is_accepted(application)
  }

  dead_packets_stay_dead(was, now, packets)
  prove every packet in packets { is_honest(now, packet) }

  prove every application: Application, index: Index {
    if has_passed(now, packets, application, index) {
      has_passed(was, packets, application, index) or (application == subject and index == here)
    }
  }

  prove every application: Application, index: Index {
    if needs_key(now, packets, application, index) {
      needs_key(was, packets, application, index) or (application == subject and index == here)
    }
  }

  // An end that knows of the household node's latest life can only have heard this from that life,
  // so the step can't slip in behind an answer that the end has given it.
  middle = was.home(:household, subject)
  prove if here is :appointment
      and was.known_life(was.home(here, subject), middle) == was.life(middle) {
    was.is_serving(middle)
  }

  prove every packet in packets {
    every application: Application { is_complete(now, packets, packet, application) }
  }

  prove every application: Application { is_placed(now, application) }
  prove every application: Application { is_remembered(now, packets, application) }
  prove every other: Application {
    if are_rivals(was.layout, here, subject, other) {
      was.home(here, other) == was.home(here, subject)
    }
  }

  prove every other: Application {
    if are_rivals(was.layout, here, subject, other) { not needs_key(was, packets, other, here) }
  }
}

proof fn clearing_or_rejecting_is_safe(
  was: State,
  now: State,
  packets: [Packet],
  position: Int,
  here: Index,
  subject: Application,
  step: Step,
) {
  require is_safe(was, packets), moves_only(was, now, here, subject)
  require 0 <= position < packets.size, brings(was, packets[position], here, subject, step)
  require step is :clear | :reject(_),
    is_move(here, step, was.stage_at(here, subject), now.stage_at(here, subject))
  claim is_safe(now, packets) and keeps_acceptances_and_withdrawals(was, now)

  prove is_honest(was, packets[position])

  gaps_stay_real(was, now)
  notes_stay(was, now, packets)
  prove is_fenced(now)
  prove keeps_acceptances_and_withdrawals(was, now)
  prove every application: Application {
    if now.is_accepted(application) {
      was.is_accepted(application) or (application == subject and here is :case and step is :clear)
    }
  }

  // An end that knows of the household node's latest life can only have heard this from that life,
  // so the step can't slip in behind an answer that the end has given it.
  middle = was.home(:household, subject)
  prove if here is :case
      and step is :clear
      and was.known_life(was.home(here, subject), middle) == was.life(middle) {
    was.is_serving(middle) and is_firm(was.stage(middle, subject))
  }

  prove if step is :reject(_) { is_doomed_after(now, subject, here) }
  dead_packets_stay_dead(was, now, packets)
  prove every packet in packets { is_honest(now, packet) }

  // The step vouches for nothing new, so neither does the stage that it leads to.
  prove every index: Index {
    if vouches_for(packets[position], subject, index) { has_passed(was, packets, subject, index) }
  }

  no_key_is_newly_needed(was, now, packets)
  prove every packet in packets {
    every application: Application { is_complete(now, packets, packet, application) }
  }

  prove every application: Application { is_placed(now, application) }
  prove every application: Application { is_remembered(now, packets, application) }
  prove has_no_rivals(now, packets)
}

// This covers `publish`, `withdraw` and `confirm`. The node has a firm copy of an accepted
// application already, so nothing new relies on its keys.
proof fn publishing_or_withdrawing_is_safe(
  was: State,
  now: State,
  packets: [Packet],
  here: Index,
  subject: Application,
) {
  spec stage = now.stage_at(here, subject)

  require is_safe(was, packets), moves_only(was, now, here, subject)
  require has_lasting_notes(now, packets), was.is_accepted(subject), was_filed(stage)
  require if has_left(stage) { was.was_recalled(subject) }
  require if here is :appointment { stage != :leaving }
  require if was.stage_at(here, subject) == :withdrawn { stage == :withdrawn }

  claim is_safe(now, packets) and keeps_acceptances_and_withdrawals(was, now)

  gaps_stay_real(was, now)
  prove is_fenced(now)
  prove every application: Application {
    now.is_accepted(application) == was.is_accepted(application)
  }

  dead_packets_stay_dead(was, now, packets)
  prove every packet in packets { is_honest(now, packet) }
  no_key_is_newly_needed(was, now, packets)
  prove every packet in packets {
    every application: Application { is_complete(now, packets, packet, application) }
  }

  prove every application: Application { is_placed(now, application) }
  prove every application: Application { is_remembered(now, packets, application) }
  prove has_no_rivals(now, packets)
}
