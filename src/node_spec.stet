// The words in which a node's claims describe its rules. The proofs about the whole cluster know
// a node only by these.
part of node

pub spec fn is_firm(stage: Stage?) -> Bool { stage == :cleared or was_filed(stage) }

// Only an application whose withdrawal was asked for gets to these stages.
pub spec fn has_left(stage: Stage?) -> Bool { stage is some(:leaving | :withdrawn) }

pub spec fn are_neighbors(one: NodeId, other: NodeId) -> Bool {
  (one.index is :household) != (other.index is :household)
}

// Two applications that can't both be accepted, because they ask for one key in one term.
pub spec fn are_rivals(layout: Layout, index: Index, one: Application, other: Application) -> Bool {
  one != other
    and layout.unique.has(index)
    and one.key(index) == other.key(index)
    and one.term(index) == other.term(index)
}

pub spec fn Node.stage(self, application: Application) -> Stage? { @partition.stage(application) }

pub spec fn Node.is_fresh(self) -> Bool {
  @is_serving()
    and @gaps.is_empty()
    and (every other: NodeId { @roster.life(other) == 0 })
    and every application: Application { @stage(application) is none }
}

pub spec fn Node.is_replacement(self, roster: Roster) -> Bool {
  identical(@roster, roster)
    and @gaps.is_empty()
    and (every other: NodeId {
      @awaited.has(other) == (@layout.has(other) and are_neighbors(@id, other))
    })
    and every application: Application { @stage(application) is none }
}

// The stage that a node of this index has once it has heard some news.
pub spec fn merged(index: Index, current: Stage?, news: Stage?) -> Stage? {
  stage = news else return current
  if stage is :leaving and index is :appointment { return :withdrawn }
  further(current, if stage is :cleared and index is :case { :filed } else { stage })
}

// What a step can do to an application's stage, at a node of this index.
pub spec fn is_move(index: Index, step: Step, was: Stage?, now: Stage?) -> Bool {
  match step {
    :reserve => now == was
      or (was is none and if index is :appointment { now == :cleared } else { now == :reserved })
    :clear => if was is none { now is none } else { now == merged(index, was, :cleared) }
    :reject(_) => if was == :reserved { now is none } else { now == was }
    :publish => now == merged(index, was, :filed)
    :withdraw => now == if was == :leaving { was } else { merged(index, was, :leaving) }
    :confirm => now == :withdrawn
  }
}

pub spec fn has_same_place(was: Node, now: Node) -> Bool {
  now.id == was.id and now.layout == was.layout
}

pub spec fn has_same_rebuild(was: Node, now: Node) -> Bool {
  identical(now.awaited, was.awaited) and identical(now.gaps, was.gaps)
}

pub spec fn has_ignored(was: Node, now: Node) -> Bool {
  has_same_rebuild(was, now) and identical(now.partition, was.partition)
}

// Only this application moves, and it gets a reservation only if the node has no rival of it.
pub spec fn has_followed(was: Node, now: Node, application: Application, step: Step) -> Bool {
  is_granted = step is :reserve and now.stage(application) != was.stage(application)
  has_same_rebuild(was, now)
    and is_move(was.id.index, step, was.stage(application), now.stage(application))
    and (every other: Application { other == application or now.stage(other) == was.stage(other) })
    and (every other: Application {
      if is_granted and are_rivals(was.layout, was.id.index, application, other) {
        was.stage(other) is none
      }
    })
}

pub spec fn stage_in(answer: Copies?, application: Application) -> Stage? {
  if answer is some(copies) { copies.get(application) } else { none }
}

pub spec fn has_restored(was: Node, now: Node, from: NodeId, answer: Copies?) -> Bool {
  (every id: NodeId { now.awaited.has(id) == (was.awaited.has(id) and id != from) })
    and (every index: Index {
      now.gaps.has(index) == (was.gaps.has(index) or (answer is none and index == from.index))
    })
    and (every application: Application {
      now.stage(application)
        == merged(was.id.index, was.stage(application), stage_in(answer, application))
    })
}

pub spec fn Node.has_signed(self, packet: Packet) -> Bool {
  packet.from == @id and packet.sender_life == @life()
}

// The packet goes to the next node of the application's chain, in the direction of its step.
pub spec fn is_routed(
  layout: Layout,
  packet: Packet,
  application: Application,
  step: Step,
) -> Bool {
  direction = if step is :reserve | :publish | :withdraw {
    packet.from.index.next()
  } else {
    packet.from.index.previous()
  }

  direction == packet.to.index and packet.to == layout.home(packet.to.index, application)
}

// A rejection is either passed on from the step that the node heard, or found by the node itself.
pub spec fn Node.may_reject(self, application: Application, clash: Clash, heard: Step?) -> Bool {
  heard == :reject(clash)
    or (clash.index == @id.index
      and was_filed(@stage(clash.holder))
      and are_rivals(@layout, clash.index, application, clash.holder))
}

pub spec fn Node.may_say(self, packet: Packet, application: Application, heard: Step?) -> Bool {
  :chain(subject, step) = packet.message else return false
  is_true = match step {
    :reserve => @stage(application) == :reserved
    :clear => is_firm(@stage(application))
    :reject(clash) => @may_reject(application, clash, heard)
    :publish => @stage(application) == :filed
    :withdraw => @stage(application) == :leaving
    :confirm => @stage(application) == :withdrawn
  }

  subject == application
    and is_true
    and @has_signed(packet)
    and is_routed(@layout, packet, application, step)
}

pub spec fn Node.may_react(
  self,
  reaction: Reaction,
  application: Application,
  heard: Step?,
) -> Bool {
  (if reaction.packet is some(packet) { @may_say(packet, application, heard) })
    and match reaction.report {
      none => true
      some(:decided(:accepted(subject))) =>
        subject == application and was_filed(@stage(application))
      some(:withdrawn(subject)) =>
        subject == application and @id.index is :case and @stage(application) == :withdrawn
      some(:decided(:rejected(subject, clash))) =>
        subject == application and @may_reject(application, clash, heard)
    }
}

// The copy of an application that the node owes to a neighbor that's rebuilding.
pub spec fn Node.copy_owed(self, asker: NodeId, application: Application) -> Stage? {
  is_owed = @layout.home(asker.index, application) == asker
    and (@id.index.previous() == asker.index or is_firm(@stage(application)))
  if is_owed { @stage(application) } else { none }
}

pub spec fn Node.may_answer(self, packet: Packet) -> Bool {
  :answer(life, answer) = packet.message else return false
  @has_signed(packet)
    and life == @roster.life(packet.to)
    and (if @id.index is :household { @is_serving() })
    and (answer is none) == @awaited.has(packet.to)
    and (every application: Application {
      answer is none or stage_in(answer, application) == @copy_owed(packet.to, application)
    })
}

pub spec fn Node.may_remind(self, packet: Packet) -> Bool {
  match packet.message {
    :chain(application, step) =>
      step is not :reject(_) and @is_serving() and @may_say(packet, application, none)
    :ask => @has_signed(packet) and @awaited.has(packet.to)
    :answer(_, _) => false
  }
}

// A node that's rebuilding takes no part in any chain.
pub spec fn has_taken_step(
  was: Node,
  now: Node,
  application: Application,
  step: Step,
  reaction: Reaction,
) -> Bool {
  if was.is_serving() {
    has_followed(was, now, application, step) and now.may_react(reaction, application, step)
  } else {
    has_ignored(was, now) and reaction.packet is none and reaction.report is none
  }
}

pub spec fn has_received(was: Node, now: Node, packet: Packet, reaction: Reaction) -> Bool {
  is_silent = reaction.packet is none and reaction.report is none
  if packet.sender_life < was.roster.life(packet.from) {
    return has_ignored(was, now) and is_silent
  }

  match packet.message {
    :chain(application, step) => has_taken_step(was, now, application, step, reaction)
    :ask => has_ignored(was, now)
      and reaction.report is none
      and (if reaction.packet is some(reply) { reply.to == packet.from and now.may_answer(reply) })
    :answer(life, answer) if life == now.life() and was.awaited.has(packet.from) =>
      has_restored(was, now, packet.from, answer) and is_silent
    :answer(_, _) => has_ignored(was, now) and is_silent
  }
}

pub spec fn has_noted_sender(was: Node, now: Node, packet: Packet) -> Bool {
  every id: NodeId {
    now.roster.life(id)
      == if id == packet.from {
        max(was.roster.life(id), packet.sender_life)
      } else {
        was.roster.life(id)
      }
  }
}
