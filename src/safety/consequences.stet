// What the invariant means for applicants.
part of safety

pub proof fn rivals_are_never_both_accepted(state: State, packets: [Packet]) {
  require is_safe(state, packets)
  claim every application: Application, clash: Clash {
    not (state.is_accepted(application) and state.is_clash(application, clash))
  }

  // Nothing is doomed after the last index. From there, work back up the chain.
  prove every application: Application {
    if state.is_accepted(application) { needs_key(state, packets, application, :appointment) }
  }

  prove every application: Application {
    if state.is_accepted(application) { needs_key(state, packets, application, :household) }
  }

  prove every application: Application {
    if state.is_accepted(application) { needs_key(state, packets, application, :case) }
  }
}

pub proof fn what_is_filed_is_accepted(state: State, packets: [Packet], id: NodeId) {
  require is_safe(state, packets), state.nodes.has(id)
  claim every application: Application {
    (if was_filed(state.nodes[id].stage(application)) {
      state.is_accepted(application) and id == state.layout.home(id.index, application)
    }) and if has_left(state.nodes[id].stage(application)) { state.was_recalled(application) }
  }
}

pub proof fn what_is_accepted_is_held(state: State, packets: [Packet], id: NodeId) {
  require is_safe(state, packets), state.nodes.has(id), state.nodes[id].is_serving()
  claim every application: Application {
    if state.is_accepted(application) and id == state.layout.home(id.index, application) {
      is_firm(state.nodes[id].stage(application))
    }
  }

  unfold is_safe(state, packets)
}

pub proof fn what_clashes_is_only_reserved(
  state: State,
  packets: [Packet],
  application: Application,
  clash: Clash,
  id: NodeId,
) {
  require is_safe(state, packets), state.is_clash(application, clash), state.nodes.has(id)
  claim not is_firm(state.nodes[id].stage(application))

  if not is_firm(state.stage(id, application)) { return }

  // A firm copy has passed every index, and so has every accepted application.
  prove is_placed(state, application)
  prove every other: Application {
    if other == application or state.is_accepted(other) {
      needs_key(state, packets, other, :appointment)
    }
  }

  prove every other: Application {
    if other == application or state.is_accepted(other) {
      needs_key(state, packets, other, :household)
    }
  }

  prove every other: Application {
    if other == application or state.is_accepted(other) { needs_key(state, packets, other, :case) }
  }
}

pub proof fn what_is_held_was_submitted(state: State, packets: [Packet], application: Application) {
  require is_safe(state, packets)
  claim if state.is_accepted(application) { state.was_submitted(application) }
  claim if state.is_withdrawn(application) {
    state.is_accepted(application) and state.was_recalled(application)
  }

  claim every _, node in state.nodes {
    if node.stage(application) is not none { state.was_submitted(application) }
  }
}

pub proof fn what_is_withdrawn_is_noted(state: State, packets: [Packet], id: NodeId) {
  require is_safe(state, packets), state.nodes.has(id), state.nodes[id].is_serving()
  claim every application: Application {
    if state.is_withdrawn(application) and id == state.layout.home(id.index, application) {
      state.nodes[id].stage(application) == :withdrawn
    }
  }

  unfold has_lasting_notes(state, packets)
  prove state.is_serving(id)
}
