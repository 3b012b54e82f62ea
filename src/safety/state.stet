// What the proofs know of the nodes, and the words for how an event changes them.
part of safety

pub spec data State {
  layout: Layout,
  nodes: Map<NodeId, Node>,
  roster: Roster,
  crashed: List<Node>,           // Each node that has crashed, as it was at that moment.
  submitted: List<Application>,  // Each application that the office has handed in.
  recalled: List<Application>,   // Each one that it has asked the nodes to withdraw.
}

// An application is accepted once its case node has filed it, even if that node has crashed since.
pub spec fn State.is_accepted(self, application: Application) -> Bool {
  was_filed(@stage_at(:case, application))
    or had_filed(@crashed, @home(:case, application), application)
}

spec fn had_filed(crashed: [Node], id: NodeId, application: Application) -> Bool {
  opaque
  any node in crashed { node.id == id and was_filed(node.stage(application)) }
}

// It's withdrawn once its case node has only a note of it, even if that node has crashed since.
pub spec fn State.is_withdrawn(self, application: Application) -> Bool {
  @stage_at(:case, application) == :withdrawn
    or had_withdrawn(@crashed, @home(:case, application), application)
}

spec fn had_withdrawn(crashed: [Node], id: NodeId, application: Application) -> Bool {
  opaque
  any node in crashed { node.id == id and node.stage(application) == :withdrawn }
}

pub spec fn State.was_recalled(self, application: Application) -> Bool {
  @recalled.has(application)
}

pub spec fn State.was_submitted(self, application: Application) -> Bool {
  @submitted.has(application)
}

pub spec fn State.is_clash(self, application: Application, clash: Clash) -> Bool {
  @is_accepted(clash.holder) and are_rivals(@layout, clash.index, application, clash.holder)
}

pub spec fn State.bears_out(self, report: Report) -> Bool {
  match report {
    :decided(:accepted(application)) => @is_accepted(application)
    :decided(:rejected(application, clash)) =>
      @was_submitted(application) and @is_clash(application, clash)
    :withdrawn(application) => @is_withdrawn(application)
  }
}

spec fn State.home(self, index: Index, application: Application) -> NodeId {
  @layout.home(index, application)
}

spec fn State.life(self, id: NodeId) -> Int { @roster.life(id) }

spec fn State.stage(self, id: NodeId, application: Application) -> Stage? {
  opaque
  if @nodes.get(id) is some(node) { node.stage(application) } else { none }
}

spec fn State.stage_at(self, index: Index, application: Application) -> Stage? {
  @stage(@home(index, application), application)
}

spec fn State.known_life(self, id: NodeId, other: NodeId) -> Int {
  opaque
  if @nodes.get(id) is some(node) { node.roster.life(other) } else { 0 }
}

pub spec fn State.awaits(self, id: NodeId, other: NodeId) -> Bool {
  opaque

  claim if result { not @is_serving(id) }

  @nodes.get(id) is some(node) and node.awaited.has(other)
}

spec fn State.has_gap(self, id: NodeId, index: Index) -> Bool {
  opaque
  @nodes.get(id) is some(node) and node.gaps.has(index)
}

spec fn State.is_serving(self, id: NodeId) -> Bool {
  opaque

  claim if result { not (@has_gap(id, :case) and @has_gap(id, :appointment)) }

  @nodes.get(id) is some(node) and node.is_serving()
}

pub spec fn State.are_linked(self, one: NodeId, other: NodeId) -> Bool {
  @layout.has(one) and @layout.has(other) and are_neighbors(one, other)
}

spec fn State.is_between_homes(self, packet: Packet, application: Application) -> Bool {
  packet.from == @home(packet.from.index, application)
    and packet.to == @home(packet.to.index, application)
}

pub spec fn State.has_every_node(self) -> Bool {
  every id: NodeId {
    @nodes.has(id) == @layout.has(id)
      and if @nodes.get(id) is some(node) { node.id == id and node.layout == @layout }
  }
}

// Apart from a crash, an event changes one node and nothing else.
pub spec fn changes_only(was: State, now: State, id: NodeId) -> Bool {
  was.has_every_node()
    and now.has_every_node()
    and now.layout == was.layout
    and was.layout.has(id)
    and identical(now.roster, was.roster)
    and identical(now.crashed, was.crashed)
    and identical(now.submitted, was.submitted)
    and identical(now.recalled, was.recalled)
    and every other: NodeId {
      other == id or identical(now.nodes.get(other), was.nodes.get(other))
    }
}

pub spec fn keeps_acceptances_and_withdrawals(was: State, now: State) -> Bool {
  every application: Application {
    (if was.is_accepted(application) { now.is_accepted(application) })
      and if was.is_withdrawn(application) { now.is_withdrawn(application) }
  }
}

spec fn keeps_submissions_and_recalls(was: State, now: State) -> Bool {
  every application: Application {
    (if was.was_submitted(application) { now.was_submitted(application) })
      and if was.was_recalled(application) { now.was_recalled(application) }
  }
}

// Nobody has crashed, and nobody has forgotten a crash or imagined one.
spec fn keeps_lives(was: State, now: State) -> Bool {
  now.layout == was.layout
    and identical(now.roster, was.roster)
    and identical(now.crashed, was.crashed)
    and keeps_submissions_and_recalls(was, now)
    and every id: NodeId, other: NodeId {
      was.known_life(id, other) <= now.known_life(id, other) <= was.life(other)
    }
}

spec fn keeps_rebuilds(was: State, now: State) -> Bool {
  (every id: NodeId { now.is_serving(id) == was.is_serving(id) })
    and (every id: NodeId, other: NodeId { now.awaits(id, other) == was.awaits(id, other) })
    and (every id: NodeId, index: Index { now.has_gap(id, index) == was.has_gap(id, index) })
}
