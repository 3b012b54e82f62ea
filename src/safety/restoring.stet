// A rebuilding node keeps the invariant when it takes in a neighbor's answer.
part of safety

spec fn is_restoring(was: State, now: State, from: NodeId, to: NodeId, answer: Copies?) -> Bool {
  keeps_lives(was, now)
    and (every id: NodeId { id == to or now.is_serving(id) == was.is_serving(id) })
    and (every id: NodeId, other: NodeId {
      now.awaits(id, other) == (was.awaits(id, other) and not (id == to and other == from))
    })
    and (every id: NodeId, index: Index {
      now.has_gap(id, index)
        == (was.has_gap(id, index) or (id == to and answer is none and index == from.index))
    })
    and every id: NodeId, application: Application {
      now.stage(id, application)
        == if id == to {
          merged(to.index, was.stage(id, application), stage_in(answer, application))
        } else {
          was.stage(id, application)
        }
    }
}

proof fn restoring_is_safe(
  was: State,
  now: State,
  packets: [Packet],
  position: Int,
  answer: Copies?,
) {
  require is_safe(was, packets), 0 <= position < packets.size, is_live(was, packets[position])
  require packets[position].message is :answer(_, brought) and identical(brought, answer)
  require is_restoring(was, now, packets[position].from, packets[position].to, answer)
  claim is_safe(now, packets) and keeps_acceptances_and_withdrawals(was, now)

  unfold is_safe(was, packets)
  arrived = packets[position]
  prove is_honest(was, arrived)
  prove every application: Application {
    is_honest_copy(was, arrived, application, stage_in(answer, application))
  }

  prove every application: Application { is_complete(was, packets, arrived, application) }
  prove is_fenced(now)
  prove every application: Application {
    now.is_accepted(application)
      == (was.is_accepted(application)
        or (arrived.to.index is :case and is_firm(stage_in(answer, application))))
  }

  prove keeps_acceptances_and_withdrawals(was, now)
  dead_packets_stay_dead(was, now, packets)
  prove every packet in packets { is_honest(now, packet) }
  prove every application: Application, index: Index {
    if vouches_for(arrived, application, index) { has_passed(was, packets, application, index) }
  }

  no_key_is_newly_needed(was, now, packets)
  prove every packet in packets {
    every application: Application { is_complete(now, packets, packet, application) }
  }

  prove every application: Application { is_placed(now, application) }
  prove every application: Application { is_remembered_at_end(now, packets, application, :case) }
  prove every application: Application {
    is_remembered_at_end(now, packets, application, :appointment)
  }

  prove every application: Application {
    was.is_serving(was.home(:household, application))
      or (is_restored_from(now, packets, application, :case)
        and is_restored_from(now, packets, application, :appointment))
  }

  // By the time that a household node serves, every neighbor ignores its past lives.
  prove every application: Application {
    if arrived.to == was.home(:household, application) and now.is_serving(arrived.to) {
      not is_vouched_for(now, packets, application, :household)
    }
  }

  prove every application: Application { is_remembered_in_middle(now, packets, application) }
  prove has_no_rivals(now, packets)
  an_answer_keeps_gaps_real(was, now, arrived, answer)
  an_answer_keeps_notes(was, now, packets, position, answer)
}
