// What a node has to do. node_spec says what it may do, which a silent node would satisfy.
part of node

// The packet takes this step on to the next node of the application's chain.
pub spec fn Node.is_sending(self, packet: Packet, application: Application, step: Step) -> Bool {
  packet.message is :chain(subject, sent)
    and subject == application
    and sent == step
    and @has_signed(packet)
    and is_routed(@layout, packet, application, step)
}

spec fn sends(reaction: Reaction, step: Step) -> Bool {
  reaction.packet is some(packet) and packet.message is :chain(_, sent) and sent == step
}

// These two go up the chain, or from the top of it to the office.
spec fn approves(index: Index, reaction: Reaction) -> Bool {
  if index is :case {
    reaction.report is some(:decided(:accepted(_)))
  } else {
    sends(reaction, :clear)
  }
}

spec fn rejects(index: Index, reaction: Reaction) -> Bool {
  if index is :case { return reaction.report is some(:decided(:rejected(_, _))) }
  reaction.packet is some(packet) and packet.message is :chain(_, :reject(_))
}

spec fn confirms(index: Index, reaction: Reaction) -> Bool {
  if index is :case { reaction.report is some(:withdrawn(_)) } else { sends(reaction, :confirm) }
}

// A node may leave a request unanswered only while it, or a rival of it, is in progress there.
spec fn has_answered_request(was: Node, application: Application, reaction: Reaction) -> Bool {
  index = was.id.index
  if was.stage(application) is some(stage) {
    return stage is :reserved or approves(index, reaction)
  }

  is_free = every other: Application {
    if are_rivals(was.layout, index, application, other) { was.stage(other) is none }
  }

  is_gone = any other: Application {
    are_rivals(was.layout, index, application, other) and was_filed(was.stage(other))
  }

  (if is_free {
    sends(reaction, if index is :appointment { :clear } else { :reserve })
  }) and if is_gone { rejects(index, reaction) }
}

pub spec fn has_kept_chain_going(
  was: Node,
  application: Application,
  step: Step,
  reaction: Reaction,
) -> Bool {
  index = was.id.index
  if not was.is_serving() { return true }
  if index is not :case and reaction.report is not none { return false }
  match step {
    :reserve => has_answered_request(was, application, reaction)
    :clear => if was.stage(application) is not none and not has_left(was.stage(application)) {
      if index is :case {
        approves(index, reaction) and sends(reaction, :publish)
      } else {
        was.stage(application) == :filed or approves(index, reaction)
      }
    }
    :reject(_) => rejects(index, reaction)
    :publish =>
      index is :appointment or has_left(was.stage(application)) or sends(reaction, :publish)
    :withdraw => if was.stage(application) != :leaving {
      if index is :appointment or was.stage(application) == :withdrawn {
        confirms(index, reaction)
      } else {
        sends(reaction, :withdraw)
      }
    }
    :confirm => confirms(index, reaction)
  }
}

pub spec fn has_done_duty(was: Node, packet: Packet, reaction: Reaction) -> Bool {
  if packet.sender_life < was.roster.life(packet.from) { return true }
  match packet.message {
    :chain(application, step) => has_kept_chain_going(was, application, step, reaction)
    :ask => if was.id.index is not :household or was.is_serving() { reaction.packet is not none }
    :answer(_, _) => true
  }
}

// Nothing that the node is waiting for is left out of these packets.
pub spec fn Node.has_reminded(self, packets: [Packet]) -> Bool {
  (every neighbor in @awaited {
    any packet in packets {
      @has_signed(packet) and packet.to == neighbor and packet.message is :ask
    }
  })
    and every application: Application {
      if @is_serving() and @stage(application) == :reserved and @id.index is not :appointment {
        any packet in packets { @is_sending(packet, application, :reserve) }
      } else if @is_serving() and @stage(application) == :cleared {
        any packet in packets { @is_sending(packet, application, :clear) }
      } else if @is_serving()
          and @stage(application) == :leaving
          and @id.index is not :appointment {
        any packet in packets { @is_sending(packet, application, :withdraw) }
      } else {
        true
      }
    }
}
