// A crash keeps the invariant.
part of safety

pub spec fn is_crash(was: State, now: State, victim: NodeId) -> Bool {
  now.layout == was.layout
    and identical(now.submitted, was.submitted)
    and identical(now.recalled, was.recalled)
    and was.layout.has(victim)
    and (every application: Application {
      now.is_accepted(application) == was.is_accepted(application)
        and now.is_withdrawn(application) == was.is_withdrawn(application)
    })
    and (every id: NodeId {
      now.life(id) == was.life(id) + if id == victim { 1 } else { 0 }
    })
    and (every id: NodeId { now.is_serving(id) == (id != victim and was.is_serving(id)) })
    and (every id: NodeId, application: Application {
      now.stage(id, application) == if id == victim { none } else { was.stage(id, application) }
    })
    and (every id: NodeId, other: NodeId {
      now.known_life(id, other)
        == if id == victim { now.life(other) } else { was.known_life(id, other) }
    })
    and (every id: NodeId, other: NodeId {
      now.awaits(id, other)
        == if id == victim { was.are_linked(id, other) } else { was.awaits(id, other) }
    })
    and (every id: NodeId, index: Index {
      now.has_gap(id, index) == (id != victim and was.has_gap(id, index))
    })
}

pub proof fn crashing_is_safe(was: State, now: State, packets: [Packet], victim: NodeId) {
  require is_safe(was, packets), is_crash(was, now, victim)
  claim is_safe(now, packets) and keeps_acceptances_and_withdrawals(was, now)

  prove is_fenced(now)

  prove every packet in packets { is_honest(now, packet) }

  no_key_is_newly_needed(was, now, packets)
  prove every packet in packets {
    every application: Application { is_complete(now, packets, packet, application) }
  }

  prove every application: Application { is_placed(now, application) }
  prove every application: Application { is_remembered(now, packets, application) }

  a_crash_keeps_gaps_real(was, now, victim)
  a_crash_keeps_notes(was, now, packets, victim)
}
