// The steps that the proofs about several kinds of change share.
part of safety

// No node forgets a life that it has heard of. One that crashes begins to wait again, but in a new
// life, which no answer that's on its way is for.
proof fn dead_packets_stay_dead(was: State, now: State, packets: [Packet]) {
  require every id: NodeId, other: NodeId { was.known_life(id, other) <= now.known_life(id, other) }
  require every packet in packets {
    if packet.message is :answer(life, _)
        and life == now.life(packet.to)
        and now.awaits(packet.to, packet.from) {
      life == was.life(packet.to) and was.awaits(packet.to, packet.from)
    }
  }

  claim every packet in packets {
    if is_live(now, packet) { is_live(was, packet) }
  }
}

// A change makes nobody rely on a key, if all that the nodes now hold had passed its index already.
proof fn no_key_is_newly_needed(was: State, now: State, packets: [Packet]) {
  require now.layout == was.layout, keeps_acceptances_and_withdrawals(was, now)
  require every packet in packets {
    if is_live(now, packet) { is_live(was, packet) }
  }

  require every application: Application, index: Index {
    if is_held_past(now, application, index) { has_passed(was, packets, application, index) }
  }

  claim every application: Application, index: Index {
    if has_passed(now, packets, application, index) { has_passed(was, packets, application, index) }
  }

  claim every application: Application, index: Index {
    if needs_key(now, packets, application, index) { needs_key(was, packets, application, index) }
  }
}
