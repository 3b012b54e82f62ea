// All the nodes, and the packets between them. The caller decides what happens next, so it can
// lose, repeat, delay and reorder packets as it likes, and crash any node at any moment.
part guarantees, progress

import ./application { Application, Clash, Index, Report, Tenure, Verdict }
import ./layout { Layout, NodeId }
import ./message { Packet }
import ./node { Node }
import ./roster { Roster }
import ./safety

// Which nodes need attention, so that a run spends no time on the others. It's updated whenever a
// node changes.
type StatusBoard {
  busy: Set<NodeId> = Set(),                       // The nodes that have work to do.
  down: [Set<NodeId>; 3] = [Set(), Set(), Set()],  // Each index's nodes that aren't serving.
}

fn StatusBoard.update(edit self, node: Node) {
  if node.is_busy() { @busy.add(node.id) } else { @busy.swap_remove(node.id) }
  edit down_here = @down[Int(node.id.index)]
  if node.is_serving() { down_here.swap_remove(node.id) } else { down_here.add(node.id) }
}

pub type Cluster {
  pub readonly layout: Layout,
  pub readonly nodes: Map<NodeId, Node>,
  pub readonly packets: List<Packet> = [],
  board: StatusBoard = StatusBoard {},
  roster: Roster = Roster(),  // Whoever replaces crashed nodes keeps this, and never loses it.
  crashed: ProofOnly<List<Node>> = proof_only([]),
  submitted: ProofOnly<List<Application>> = proof_only([]),
  recalled: ProofOnly<List<Application>> = proof_only([]),
}
  claim @state().has_every_node() and safety.is_safe(@state(), @packets)
  claim every id: NodeId {
    @board.busy.has(id) == (@nodes.get(id) is some(node) and node.is_busy())
  }

  claim every index: Index, id: NodeId {
    @board.down[Int(index)].has(id)
      == (id.index == index and @layout.has(id) and not @is_serving(id))
  }

  // What has been accepted or withdrawn stays so. A withdrawn application still counts as accepted.
  claim every method {
    @layout == old @layout and every application: Application {
      (if (old self).is_accepted(application) { @is_accepted(application) })
        and if (old self).is_withdrawn(application) { @is_withdrawn(application) }
    }
  }

  // Only the office begins a withdrawal.
  claim every method except [withdraw] {
    every application: Application {
      @was_recalled(application) == (old self).was_recalled(application)
    }
  }

  // Applications come only from the office.
  claim every method except [submit] {
    every application: Application {
      @was_submitted(application) == (old self).was_submitted(application)
    }
  }

  // Only a crash stops a node from serving.
  claim every method except [crash] {
    every id: NodeId {
      if (old self).is_serving(id) { @is_serving(id) }
    }
  }

spec fn Cluster.state(self) -> safety.State {
  safety.State {
    layout: @layout,
    nodes: @nodes,
    roster: @roster,
    crashed: @crashed,
    submitted: @submitted,
    recalled: @recalled,
  }
}

pub spec fn Cluster.is_accepted(self, application: Application) -> Bool {
  @state().is_accepted(application)
}

pub spec fn Cluster.was_submitted(self, application: Application) -> Bool {
  @state().was_submitted(application)
}

pub spec fn Cluster.is_withdrawn(self, application: Application) -> Bool {
  @state().is_withdrawn(application)
}

// The office has asked the nodes to withdraw it, whether or not they've finished.
pub spec fn Cluster.was_recalled(self, application: Application) -> Bool {
  @state().was_recalled(application)
}

pub spec fn Cluster.is_serving(self, id: NodeId) -> Bool {
  @nodes.get(id) is some(node) and node.is_serving()
}

pub spec fn Cluster.is_whole(self, index: Index) -> Bool {
  every id: NodeId {
    if id.index == index and @layout.has(id) { @is_serving(id) }
  }
}

pub spec fn Cluster.has_whole_index(self) -> Bool {
  @is_whole(:case) or @is_whole(:household) or @is_whole(:appointment)
}

// Nobody is rejected unless an accepted application has one of their unique keys in that term.
pub spec fn Cluster.is_true(self, verdict: Verdict) -> Bool {
  match verdict {
    :accepted(application) => @is_accepted(application)
    :rejected(application, clash) => @was_submitted(application)
      and @is_accepted(clash.holder)
      and clash.holder != application
      and @layout.unique.has(clash.index)
      and clash.holder.key(clash.index) == application.key(clash.index)
      and clash.holder.term(clash.index) == application.term(clash.index)
  }
}

pub spec fn Cluster.bears_out(self, report: Report) -> Bool {
  match report {
    :decided(verdict) => @is_true(verdict)
    :withdrawn(application) => @is_withdrawn(application)
  }
}

pub fn Cluster.new(layout: Layout) -> Cluster {
  claim result.layout == layout
  claim every index: Index { result.is_whole(index) }
  claim every application: Application {
    not result.is_accepted(application)
      and not result.was_submitted(application)
      and not result.was_recalled(application)
  }

  cluster = Cluster { layout, nodes: Map.of(layout.nodes(), id => (id, Node(id, layout))) }
  proof safety.starting_is_safe(cluster.state())
  cluster
}

pub fn Cluster.submit(edit self, application: Application) -> Report? {
  claim if result is some(report) { @bears_out(report) }
  claim every other: Application {
    @was_submitted(other) == (other == application or (old self).was_submitted(other))
  }

  claim if (old self).has_clear_way(application) and (old self).holds_nothing_of(application) {
    safety.has_made_headway((old self).state(), @state(), application, @packets.last(), result, 4)
  }

  @submitted = proof_only(@submitted + [application])
  spec was = @state()
  proof safety.noting_a_submission_is_safe((old self).state(), was, @packets, application)
  id = @layout.home(:case, application)
  reaction = @nodes[id].submit(application)
  @board.update(@nodes[id])
  proof safety.submitting_is_safe(was, @state(), @packets, application, reaction)
  proof safety.submitting_makes_headway(was, @state(), @packets, application, reaction)
  if reaction.packet is some(packet) { @packets.push(packet) }
  reaction.report
}

pub fn Cluster.withdraw(edit self, application: Application) -> Report? {
  proved require @is_accepted(application)
  claim if result is some(report) { @bears_out(report) }
  claim every other: Application {
    @was_recalled(other) == (other == application or (old self).was_recalled(other))
  }

  @recalled = proof_only(@recalled + [application])
  spec was = @state()
  proof safety.noting_a_recall_is_safe((old self).state(), was, @packets, application)
  id = @layout.home(:case, application)
  reaction = @nodes[id].request_withdrawal(application)
  @board.update(@nodes[id])
  proof safety.withdrawing_is_safe(was, @state(), @packets, application, reaction)
  if reaction.packet is some(packet) { @packets.push(packet) }
  reaction.report
}

// The packet stays in the network, where it can be delivered again until it's discarded.
pub fn Cluster.deliver(edit self, position: Size) -> Report? {
  require position < @packets.size
  claim if result is some(report) { @bears_out(report) }
  claim safety.has_helped_rebuild(
    (old self).state(),
    @state(),
    (old @packets)[position],
    @packets.last(),
  )
  claim every application: Application, hops: Size {
    if safety.is_leading((old self).state(), (old @packets)[position], application, hops) {
      safety.has_made_headway(
        (old self).state(),
        @state(),
        application,
        @packets.last(),
        result,
        hops - 1,
      )
    }
  }

  arriving = @packets[position]
  spec was = @state()
  reaction = @nodes[arriving.to].receive(arriving)
  @board.update(@nodes[arriving.to])
  proof safety.delivering_is_safe(was, @state(), @packets, position, reaction)
  proof safety.delivering_helps_rebuilds(was, @state(), @packets, position, reaction)
  prove every application: Application, hops: Size {
    if safety.is_leading(was, arriving, application, hops) {
      safety.has_made_headway(
        was,
        @state(),
        application,
        reaction.packet,
        reaction.report,
        hops - 1,
      )
    }
  } by {
    safety.delivering_makes_headway(was, @state(), @packets, position, reaction, application, hops)
  }

  if reaction.packet is some(packet) { @packets.push(packet) }
  reaction.report
}

// The last packet takes this one's position.
pub fn Cluster.discard(edit self, position: Size) {
  require position < @packets.size

  _ = @packets.swap_remove(position)
  proof safety.discarding_is_safe(@state(), old @packets, position, @packets)
}

pub fn Cluster.fire_timer(edit self, id: NodeId) {
  require @layout.has(id)
  claim identical(@state(), (old self).state()) and @nodes[id].has_reminded(@packets)

  reminders = @nodes[id].reminders()
  proof safety.reminding_is_safe(@state(), @packets, id, reminders)
  @packets.append(reminders)
}

// The node loses everything, but the packets that it has sent may still arrive.
pub fn Cluster.crash(edit self, id: NodeId) {
  require @layout.has(id)
  claim not @is_serving(id)
    and every application: Application { @nodes[id].stage(application) is none }
  claim every other: NodeId {
    other == id or @is_serving(other) == (old self).is_serving(other)
  }

  spec was = @state()
  @crashed = proof_only(@crashed + [@nodes[id]])
  @roster.record(id, @roster.life(id) + 1)
  @nodes[id] = Node.replacement(id, @layout, @roster)
  @board.update(@nodes[id])
  proof safety.replacing_a_node_is_a_crash(was, @state(), id)
  proof safety.crashing_is_safe(was, @state(), @packets, id)
}

// The nodes whose timers are worth firing, in the layout's order.
pub fn Cluster.busy_nodes(self) -> List<NodeId> {
  // No node that has a reminder to send is left out.
  claim every id, node in @nodes { result.has(id) or node.reminders().is_empty() }

  @board.busy.keys().sorted_by(id => (Int(id.index), id.number))
}

// Whether some index would still be whole if this node crashed. A made-up day asks this at every
// tick, so its cost mustn't grow with the cluster.
pub fn Cluster.can_spare(self, id: NodeId) -> Bool {
  claim result == any index: Index { index != id.index and @is_whole(index) }

  Index.all.any(index => index != id.index and @all_serve(index))
}

fn Cluster.all_serve(self, index: Index) -> Bool {
  claim result == @is_whole(index)

  @board.down[Int(index)].is_empty()
}

pub type Lookup =
  // `via` is the index that answered, if not the key's own.
  | found(List<Application>, via: Index?)
  | in_doubt  // Nobody can be sure yet, so the caller has to ask again later.

// While the key's own node is rebuilding, the first of the other indexes that can answer does.
pub fn Cluster.look_up(self, index: Index, key: Str) -> Lookup {
  spec owner = @layout.owner(index, key)

  // An answer has exactly the accepted applications with this key, but may leave out one that the
  // office has asked to withdraw.
  claim if result is :found(shown, _) {
    every application: Application {
      if shown.has(application) or not @was_recalled(application) {
        shown.has(application) == (@is_accepted(application) and application.key(index) == key)
      }
    }
  }

  // One that's withdrawn never comes back.
  claim if result is :found(shown, _) {
    every application in shown { not @is_withdrawn(application) }
  }

  // A node that's serving answers for itself, even if it's in doubt.
  claim if @is_serving(owner) {
    match @nodes[owner].partition.look_up(index, key) {
      some(shown) => result == :found(shown, via: none)
      none => result is :in_doubt
    }
  }

  // Otherwise it's answered by the first index that can, and is in doubt only if none can.
  claim if not @is_serving(owner) {
    match result {
      :found(_, none) => false
      :found(_, some(via)) => via != index and @can_answer(via, index, key) and every other: Index {
        if Int(other) < Int(via) { not @can_answer(other, index, key) }
      }
      :in_doubt => every other: Index { not @can_answer(other, index, key) }
    }
  }

  // So no clerk waits for a rebuild while the case index is whole.
  claim if not @is_serving(owner) and @is_whole(:case) { result is :found(_, _) }

  proof safety.what_is_filed_is_accepted(@state(), @packets, owner)
  proof if @nodes[owner].is_serving() {
    safety.what_is_accepted_is_held(@state(), @packets, owner)
    safety.what_is_withdrawn_is_noted(@state(), @packets, owner)
  }

  node = @nodes[@layout.owner(index, key)]
  if node.is_serving() {
    shown = node.partition.look_up(index, key) else return :in_doubt
    return :found(shown, via: none)
  }

  for via in Index.all {
    if via != index and @search(via, index, key) is some(shown) { return :found(shown, via) }
  }

  :in_doubt
}

// A record with another index's key could be on any node of `via`, so they all have to be serving,
// even to say that there's nothing.
pub spec fn Cluster.can_answer(self, via: Index, index: Index, key: Str) -> Bool {
  @is_whole(via) and every id: NodeId {
    if id.index == via and @layout.has(id) { not @nodes[id].partition.doubts(index, key) }
  }
}

fn Cluster.search(self, via: Index, index: Index, key: Str) -> List<Application>? {
  claim (result is not none) == @can_answer(via, index, key)
  claim if result is some(shown) {
    every application: Application {
      if shown.has(application) {
        @is_accepted(application)
          and not @is_withdrawn(application)
          and application.key(index) == key
      } else {
        not @is_accepted(application) or @was_recalled(application) or application.key(index) != key
      }
    }
  }

  if not @all_serve(via) { return none }
  ids = @layout.nodes_of(via)
  var found = List<Application>()
  for at, id in ids {
    invariant every done in ids[..at] { not @nodes[done].partition.doubts(index, key) }
    invariant every application: Application {
      found.has(application)
        == (application.key(index) == key
          and any done in ids[..at] { @nodes[done].stage(application) == :filed })
    }

    found.append(try @nodes[id].partition.look_up(index, key))
  }

  prove every application: Application {
    found.has(application)
      == (application.key(index) == key
        and @nodes[@layout.home(via, application)].stage(application) == :filed)
  } by {
    prove every id in ids {
      if @nodes[id].stage(application) == :filed { id == @layout.home(via, application) }
    } by {
      safety.what_is_filed_is_accepted(@state(), @packets, id)
    }
  }

  prove every application: Application {
    if found.has(application) {
      @is_accepted(application) and not @is_withdrawn(application)
    } else {
      not @is_accepted(application) or @was_recalled(application) or application.key(index) != key
    }
  } by {
    a_serving_node_holds_the_accepted_records_that_belong_there(
      self,
      @layout.home(via, application),
      application,
    )
  }

  found
}

// Whether nothing more will happen until the office does something.
pub fn Cluster.is_quiet(self) -> Bool {
  claim result
    == (@packets.is_empty() and every _, node in @nodes {
      node.is_serving() and every application: Application {
        node.stage(application) is none | some(:filed | :withdrawn)
      }
    })

  // No late packet can make a reservation again, and no timer can send anything.
  claim if result {
    @packets.is_empty() and every _, node in @nodes { node.reminders().is_empty() }
  }

  // If any node is busy, this one shows that the cluster isn't quiet.
  prove if not @board.busy.is_empty() { @nodes[@board.busy.key_at(0)].is_busy() }
  @packets.is_empty() and @board.busy.is_empty()
}
