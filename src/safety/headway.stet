// An application that has a clear way gets nearer to its verdict with every packet that arrives.
part of safety

pub spec fn State.has_clash(self, application: Application) -> Bool {
  any clash: Clash { @is_clash(application, clash) }
}

// The application's three nodes are serving, and none has a rival of it that's still in progress.
pub spec fn State.has_clear_way(self, application: Application) -> Bool {
  every index: Index {
    @is_serving(@home(index, application)) and every other: Application {
      if are_rivals(@layout, index, application, other) {
        @stage(@home(index, application), other) is none | some(:filed | :leaving | :withdrawn)
      }
    }
  }
}

// No node holds the application, from this position in its chain on.
pub spec fn State.is_absent_from(self, position: Int, application: Application) -> Bool {
  every index: Index {
    Int(index) < position or @stage_at(index, application) is none
  }
}

spec fn State.is_reserved_before(self, position: Int, application: Application) -> Bool {
  every index: Index {
    Int(index) >= position or @stage_at(index, application) == :reserved
  }
}

// This step is the next thing that has to happen to the application.
spec fn is_due(state: State, here: Index, application: Application, step: Step) -> Bool {
  match step {
    :reserve => state.is_absent_from(Int(here), application)
      and (state.is_reserved_before(Int(here), application) or state.has_clash(application))
    :clear => state.is_reserved_before(Int(here) + 1, application)
    :reject(_) => state.is_absent_from(Int(here) + 1, application)
    :publish | :withdraw | :confirm => false
  }
}

// How many nodes have yet to act before there's a verdict.
spec fn hops_from(here: Index, step: Step) -> Int {
  if step is :reserve { 5 - Int(here) } else { 1 + Int(here) }
}

// The packet brings the step that's due, and will lead to a verdict within this many deliveries.
pub spec fn is_leading(state: State, packet: Packet, application: Application, hops: Int) -> Bool {
  opaque

  claim if result { hops > 0 }

  :chain(subject, step) = packet.message else return false
  subject == application
    and is_from_the_living(state, packet)
    and state.has_clear_way(application)
    and is_due(state, packet.to.index, application, step)
    and hops_from(packet.to.index, step) <= hops
}

// Either the application has its verdict, and nothing is left of it if that's a rejection, or the
// packet that was sent is leading.
pub spec fn has_made_headway(
  was: State,
  now: State,
  application: Application,
  sent: Packet?,
  report: Report?,
  hops: Int,
) -> Bool {
  now.has_clash(application) == was.has_clash(application) and match report {
    none => sent is some(packet) and is_leading(now, packet, application, hops)
    some(:decided(:accepted(subject))) => subject == application and not was.has_clash(application)
    some(:decided(:rejected(subject, _))) =>
      subject == application and was.has_clash(application) and now.is_absent_from(0, application)
    some(:withdrawn(_)) => false
  }
}

proof fn moving_keeps_the_way_clear(was: State, now: State, here: Index, subject: Application) {
  require moves_only(was, now, here, subject), was.has_clear_way(subject)
  claim now.has_clear_way(subject) and now.has_clash(subject) == was.has_clash(subject)
}

proof fn a_clash_keeps_it_from_clearing(
  state: State,
  packets: [Packet],
  here: Index,
  subject: Application,
) {
  require is_safe(state, packets), state.has_every_node()
  claim if state.has_clash(subject) { not is_firm(state.stage_at(here, subject)) }

  id = state.home(here, subject)
  prove every clash: Clash {
    if state.is_clash(subject, clash) { not is_firm(state.stage(id, subject)) }
  } by {
    what_clashes_is_only_reserved(state, packets, subject, clash, id)
  }
}

proof fn a_due_step_makes_headway(
  was: State,
  now: State,
  packets: [Packet],
  here: Index,
  subject: Application,
  step: Step,
  reaction: Reaction,
) {
  spec id = was.home(here, subject)

  require is_safe_reaction(was, now, packets, reaction),
    changes_only(was, now, id),
    keeps_lives(was, now)
  require has_taken_step(was.nodes[id], now.nodes[id], subject, step, reaction)
  require has_kept_chain_going(was.nodes[id], subject, step, reaction)
  require was.has_clear_way(subject),
    is_due(was, here, subject, step),
    is_believable(was, here, subject, step)
  require if step is :clear { here is not :appointment }

  claim has_made_headway(
    was,
    now,
    subject,
    reaction.packet,
    reaction.report,
    hops_from(here, step) - 1,
  )

  prove was.is_serving(id) and was.nodes[id].is_serving()
  following_moves_one(was, now, id, subject, step)
  moving_keeps_the_way_clear(was, now, here, subject)
  a_clash_keeps_it_from_clearing(now, packets, here, subject)
  prove every other: Application { was.stage(id, other) == was.nodes[id].stage(other) }
  prove now.stage(id, subject) == now.nodes[id].stage(subject)
  prove now.nodes[id].life() == now.known_life(id, id)
  prove every index: Index {
    index == here or now.stage_at(index, subject) == was.stage_at(index, subject)
  }

  prove reaction.report is not none or reaction.packet is not none
  if reaction.report is none
      and reaction.packet is some(packet)
      and packet.message is :chain(_, next) {
    prove is_due(now, packet.to.index, subject, next)
    prove hops_from(packet.to.index, next) < hops_from(here, step)
  }
}

pub proof fn submitting_makes_headway(
  was: State,
  now: State,
  packets: [Packet],
  application: Application,
  reaction: Reaction,
) {
  spec id = was.layout.home(:case, application)

  require is_safe(was, packets), is_safe_reaction(was, now, packets, reaction)
  require changes_only(was, now, id), identical(now.nodes[id].roster, was.nodes[id].roster)
  require has_taken_step(was.nodes[id], now.nodes[id], application, :reserve, reaction)
  require has_kept_chain_going(was.nodes[id], application, :reserve, reaction)

  claim if was.has_clear_way(application) and was.is_absent_from(0, application) {
    has_made_headway(was, now, application, reaction.packet, reaction.report, 4)
  }

  prove keeps_lives(was, now)
  if was.has_clear_way(application) and was.is_absent_from(0, application) {
    a_due_step_makes_headway(was, now, packets, :case, application, :reserve, reaction)
  }
}

pub proof fn delivering_makes_headway(
  was: State,
  now: State,
  packets: [Packet],
  position: Int,
  reaction: Reaction,
  application: Application,
  hops: Int,
) {
  spec packet = packets[position]
  spec id = packet.to

  require is_safe(was, packets), 0 <= position < packets.size, changes_only(was, now, id)
  require is_safe_reaction(was, now, packets, reaction)
  require has_noted_sender(was.nodes[id], now.nodes[id], packet)
  require has_received(was.nodes[id], now.nodes[id], packet, reaction)
  require has_done_duty(was.nodes[id], packet, reaction)
  require is_leading(was, packet, application, hops)

  claim has_made_headway(was, now, application, reaction.packet, reaction.report, hops - 1)

  prove is_fenced(was) and is_honest(was, packet)
  prove was.nodes[id].roster.life(packet.from) == was.known_life(id, packet.from)
  prove keeps_lives(was, now)
  if packet.message is :chain(_, step) {
    a_due_step_makes_headway(was, now, packets, id.index, application, step, reaction)
  }
}

// A rejected application's last reservation is at this index.
pub spec fn State.is_left_at(self, here: Index, application: Application) -> Bool {
  @has_clash(application)
    and @stage_at(here, application) is not none
    and @is_absent_from(Int(here) + 1, application)
}

pub proof fn a_leftover_is_reserved(
  state: State,
  packets: [Packet],
  here: Index,
  application: Application,
) {
  spec node = state.nodes[state.layout.home(here, application)]

  require is_safe(state, packets), state.has_every_node()
  require state.has_clear_way(application), state.is_left_at(here, application)

  claim node.is_serving() and node.stage(application) == :reserved and here is not :appointment
  claim every packet: Packet {
    if node.is_sending(packet, application, :reserve) { is_leading(state, packet, application, 4) }
  }

  id = state.home(here, application)
  a_clash_keeps_it_from_clearing(state, packets, here, application)
  prove state.is_serving(id) and node.life() == state.known_life(id, id)
}

pub proof fn a_quiet_cluster_has_a_clear_way(state: State, application: Application) {
  require state.has_every_node()
  require every _, node in state.nodes { node.is_serving() and node.partition.unsettled.is_empty() }
  claim state.has_clear_way(application)
}
