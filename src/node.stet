// The rules that each node follows. A node sees only its own state and the packets that reach it.
part node_spec, node_duties, rebuild

import ./application { Application, Clash, Index, Report }
import ./layout { Layout, NodeId }
import ./message { Message, Packet, Step }
import ./partition { Copies, Partition, Stage, further, was_filed }
import ./roster { Roster }

pub type Node {
  pub readonly id: NodeId,
  pub readonly layout: Layout,
  pub readonly partition: Partition,
  pub readonly roster: Roster = Roster(),
  pub readonly awaited: Set<NodeId> = Set(),  // The neighbors that it still needs to rebuild from.
  // The indexes in which a neighbor had lost its copies too.
  pub readonly gaps: Set<Index> = Set(),
}
  claim @partition.index == @id.index
  claim every application: Application {
    if @id.index is :case { @partition.stage(application) != :cleared }
  }

// What a node sends in response to an event. Only a case node reports to the office.
pub data Reaction { packet: Packet? = none, report: Report? = none }

pub fn Node.new(id: NodeId, layout: Layout) -> Node {
  claim result.id == id and result.layout == layout and result.is_fresh()

  Node { id, layout, partition: Partition(id.index) }
}

pub fn Node.life(self) -> Int { @roster.life(@id) }

// Whether it isn't serving, or has an application in progress.
pub fn Node.is_busy(self) -> Bool {
  claim result
    == (not @is_serving() or any application: Application {
      @stage(application) is some(:reserved | :cleared | :leaving)
    })

  not @is_serving() or not @partition.unsettled.is_empty()
}

// The office hands an application to its case node, as often as it takes to get a verdict.
pub fn Node.submit(edit self, application: Application) -> Reaction {
  claim has_same_place(old self, self) and identical(@roster, old @roster)
  claim has_taken_step(old self, self, application, :reserve, result)
  claim has_kept_chain_going(old self, application, :reserve, result)

  @follow(application, :reserve)
}

// The office asks this only of an accepted application, and repeats it until it's done.
pub fn Node.request_withdrawal(edit self, application: Application) -> Reaction {
  claim has_same_place(old self, self) and identical(@roster, old @roster)
  claim has_taken_step(old self, self, application, :withdraw, result)
  claim has_kept_chain_going(old self, application, :withdraw, result)

  @follow(application, :withdraw)
}

pub fn Node.receive(edit self, packet: Packet) -> Reaction {
  claim has_same_place(old self, self) and has_noted_sender(old self, self, packet)
  claim has_received(old self, self, packet, result)
  claim has_done_duty(old self, packet, result)

  // A serving node that hears of a rejection from a live neighbor releases its reservation.
  claim if packet.message is :chain(application, :reject(_))
      and @is_serving()
      and packet.sender_life == @roster.life(packet.from) {
    @stage(application) != :reserved
  }

  // A dead node's packet may rely on a reservation that its replacement was never told of.
  if packet.sender_life < @roster.life(packet.from) { return Reaction {} }
  @roster.record(packet.from, packet.sender_life)

  match packet.message {
    :chain(application, step) => @follow(application, step)
    :ask => Reaction { packet: @answer(packet.from) }
    :answer(life, copies) => {
      if life == @life() { @restore(packet.from, copies) }
      Reaction {}
    }
  }
}

// The packets to send again when the node's timer fires, since any packet may have been lost.
pub fn Node.reminders(self) -> List<Packet> {
  claim every packet in result { @may_remind(packet) }
  claim @has_reminded(result)

  if not @is_serving() { return @awaited.map(neighbor => @packet_to(neighbor, :ask)) }
  @partition.unsettled.filter_map(application => @pass_on(application))
}

fn Node.follow(edit self, application: Application, step: Step) -> Reaction {
  claim has_same_place(old self, self) and identical(@roster, old @roster)
  claim has_taken_step(old self, self, application, step, result)
  claim has_kept_chain_going(old self, application, step, result)

  if not @is_serving() { return Reaction {} }
  match step {
    :reserve => @reserve(application)
    :clear => @clear(application)
    :reject(clash) => @reject(application, clash)
    :publish => @publish(application)
    :withdraw => @withdraw(application)
    :confirm => @confirm(application)
  }
}

fn Node.reserve(edit self, application: Application) -> Reaction {
  if @partition.stage(application) is some(stage) {
    return if stage is :reserved { Reaction {} } else { @approve(application) }
  }

  tenure = application.tenure(@id.index)
  if @layout.unique.has(@id.index) and @partition.is_taken(tenure) {
    // A reservation is no reason to reject anyone, since it may be released. So the application
    // waits for a reminder. All chains take keys in one order, so waits can't form a cycle.
    holder = @partition.holder(tenure) else return Reaction {}
    return @reject(application, Clash { index: @id.index, holder })
  }

  @partition.advance(application, if @id.index is :appointment { :cleared } else { :reserved })
  Reaction { packet: @pass_on(application) }
}

fn Node.clear(edit self, application: Application) -> Reaction {
  if @partition.stage(application) is none { return Reaction {} }
  @partition.advance(application, @stage_here(:cleared))
  Reaction { ..@approve(application), packet: @pass_on(application) }
}

// Nothing is kept of a rejection. The holder or its note stays for good, so a retry is rejected
// again.
fn Node.reject(edit self, application: Application, clash: Clash) -> Reaction {
  if @partition.stage(application) == :reserved { @partition.release(application) }
  @send_back(application, :reject(clash), :decided(:rejected(application, clash)))
}

// The other nodes hide a record until the case node, which hears the verdict last, publishes it. A
// node that showed it sooner could crash with the only copy of the verdict, and a rival could then
// win the key.
fn Node.publish(edit self, application: Application) -> Reaction {
  @partition.advance(application, :filed)
  Reaction { packet: @pass_on(application) }
}

// A copy that's leaving already is left to the timer, as a reservation is.
fn Node.withdraw(edit self, application: Application) -> Reaction {
  if @partition.stage(application) == :leaving { return Reaction {} }
  @partition.advance(application, @stage_here(:leaving))
  if @partition.stage(application) == :withdrawn { return @confirm(application) }
  Reaction { packet: @pass_on(application) }
}

fn Node.confirm(edit self, application: Application) -> Reaction {
  @partition.advance(application, :withdrawn)
  @send_back(application, :confirm, :withdrawn(application))
}

// An application is accepted at the moment that its case node learns that it has cleared. The last
// node has nobody to pass a withdrawal on to, so there it's done at once.
fn Node.stage_here(self, stage: Stage) -> Stage {
  match (stage, @id.index) {
    (:cleared, :case) => :filed
    (:leaving, :appointment) => :withdrawn
    else => stage
  }
}

fn Node.approve(self, application: Application) -> Reaction {
  @send_back(application, :clear, :decided(:accepted(application)))
}

// Sends a step up the chain, or from the top of it, reports to the office.
fn Node.send_back(self, application: Application, step: Step, report: Report) -> Reaction {
  previous = @id.index.previous() else return Reaction { report }
  Reaction { packet: @along_chain(previous, application, step) }
}

// The packet that takes an application on from its stage here.
fn Node.pass_on(self, application: Application) -> Packet? {
  match try @partition.stage(application) {
    :reserved => @along_chain(try @id.index.next(), application, :reserve)
    :cleared => @along_chain(try @id.index.previous(), application, :clear)
    :filed => @along_chain(try @id.index.next(), application, :publish)
    :leaving => @along_chain(try @id.index.next(), application, :withdraw)
    :withdrawn => none
  }
}

fn Node.along_chain(self, index: Index, application: Application, step: Step) -> Packet {
  @packet_to(@layout.home(index, application), :chain(application, step))
}

fn Node.packet_to(self, to: NodeId, take message: Message) -> Packet {
  Packet { from: @id, sender_life: @life(), to, message }
}
