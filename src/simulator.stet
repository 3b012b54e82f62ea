// Runs a cluster in ticks, on a network whose faults come from a seed, and plays the office.
part office

import ./application { Application, Clash, Index, Report, Tenure, Verdict }
import ./cluster {
  Cluster, a_quiet_node_holds_exactly_the_accepted_records_that_belong_there,
  a_rejected_application_is_never_visible, no_partition_is_given_up_while_an_index_is_whole,
  nothing_is_accepted_or_held_unless_it_was_handed_in,
  nothing_is_withdrawn_unless_it_was_accepted_and_the_office_asked,
  accepted_applications_share_no_unique_key_in_one_term,
}
import ./event { Event }
import ./layout { Layout, NodeId }
import ./ledger { Ledger }
import ./lobby { Lobby }
import ./network { Faults, Network }

const ticks_between_reminders = 20

pub port Observer {
  note(tick: i128, event: Event)
}

// Crashes overlapped in all three indexes, so this node can't be rebuilt.
pub data PartitionLost { id: NodeId }

pub type Simulator {
  pub readonly cluster: Cluster,
  pub readonly reports: List<Report> = [],
  lobby: Lobby,
  waiting: Set<Application> = Set(),  // Those that have gone to the nodes, and have no verdict.
  decided: Map<Int, Size> = Map(),  // Where each receipt's acceptance or rejection is in the list.
  asked: Set<Int> = Set(),  // The receipts that there has been a request to withdraw.
  withdrawing: Set<Application> = Set(),  // The requests that the nodes have yet to confirm.
  ledger: Ledger = Ledger(),
  network: Network,
  traces_packets: Bool,
  pub readonly now: i128 = 0,  // This is wide enough to add up any number of waits.
}
  claim every report in @reports { @cluster.bears_out(report) }
  claim every application: Application {
    if @cluster.was_submitted(application) { @has_sent(application) }
  }

  claim every receipt, position in @decided {
    position < @reports.size
      and @reports[position] is :decided(verdict)
      and verdict.application().receipt == receipt
  }

  // The nodes withdraw only what was asked for, and the office sees each such request through.
  claim every application in @withdrawing {
    @cluster.is_accepted(application) and @asked.has(application.receipt)
  }
  claim every application: Application {
    if @cluster.was_recalled(application) {
      @asked.has(application.receipt)
        and (@withdrawing.has(application) or @reports.has(:withdrawn(application)))
    }
  }

  claim every method {
    every application: Application {
      if (old @cluster).is_accepted(application) { @cluster.is_accepted(application) }
    }
  }

  claim every method except [withdraw] { identical(@asked, old @asked) }

  // A unique key's term ends when its holder's withdrawal is announced, and at no other time.
  claim every application: Application {
    if @has_sent(application) { @ledger.has_reached(application) }
  }

  claim every index: Index, tenure: Tenure {
    @ledger.has_ended(index, tenure)
      == (@cluster.layout.unique.has(index) and @has_freed(index, tenure))
  }

  // The office neither forgets an application nor makes one up.
  claim every method {
    every application: Application {
      if (old self).has_sent(application) { @has_sent(application) }
    }
  }

  claim every method except [apply, admit] {
    every application: Application {
      @has_applied(application) == (old self).has_applied(application)
    }
  }

  claim every method except [crash] {
    every index: Index {
      if (old @cluster).is_whole(index) { @cluster.is_whole(index) }
    }
  }

  // A run is never given up while an index is whole.
  claim every method {
    if @cluster.has_whole_index() { succeeds }
  }

pub fn Simulator.new(layout: Layout, faults: Faults, traces_packets: Bool = false) -> Simulator {
  claim result.cluster.layout == layout and result.cluster.has_whole_index()
  claim result.asked.is_empty()
  claim every application: Application { not result.has_applied(application) }

  Simulator {
    cluster: Cluster(layout),
    lobby: Lobby(layout.unique),
    network: Network(faults),
    traces_packets,
  }
}

pub fn Simulator.apply(edit self, application: Application) {
  claim every other: Application {
    @has_applied(other) == (other.has_same_form(application) or (old self).has_applied(other))
  }

  if not @lobby.hold(application) { @admit(application) }
}

pub fn Simulator.withdraw(edit self, application: Application) {
  claim every receipt: Int {
    @asked.has(receipt) == (receipt == application.receipt or (old @asked).has(receipt))
  }

  if not @asked.add(application.receipt) {
    Observer.note(@now, :ignored(application.receipt, :asked_already))
    return
  }

  @lobby.open_request(application)
  if @decided.get(application.receipt) is some(position)
      and @reports[position] is :decided(verdict) {
    @take_up_request(verdict)
  }
}

pub fn Simulator.has_decided(self, receipt: Int) -> Bool { @decided.has(receipt) }

pub fn Simulator.crash(edit self, id: NodeId) {
  claim not @cluster.is_serving(id)
  claim every index: Index {
    if index != id.index and (old @cluster).is_whole(index) { @cluster.is_whole(index) }
  }

  // Before any time passes, it has asked every node that it needs an answer from.
  claim @now == old @now and @cluster.nodes[id].has_reminded(@cluster.packets)

  Observer.note(@now, :crashed(id, @cluster.nodes[id].partition.copies()))
  @cluster.crash(id)
  @cluster.fire_timer(id)
}

pub fn Simulator.find(self, index: Index, key: Str) {
  Observer.note(@now, :looked_up(index, key, @cluster.look_up(index, key)))
}

pub fn Simulator.show(self) {
  for id, node in @cluster.nodes {
    Observer.note(@now, :shown(id, node.is_serving(), node.partition.copies()))
  }
}

pub fn Simulator.wait(edit self, ticks: u64) {
  end = @now + ticks
  while @now < end and not @is_settled() { @tick() }
  @now = end
}

// Runs until every verdict and withdrawal is in, every node is serving and the network is empty.
pub fn Simulator.settle(edit self) {
  claim if succeeds { @is_settled() }

  while not @is_settled() { @tick() }
}

fn Simulator.is_settled(self) -> Bool {
  @lobby.held.is_empty() and @waiting.is_empty() and @withdrawing.is_empty() and @cluster.is_quiet()
}

fn Simulator.tick(edit self) {
  @now += 1
  @move_packets()
  if @now % ticks_between_reminders == 0 {
    for id in @cluster.busy_nodes() { @cluster.fire_timer(id) }
    undecided = @waiting.keys()
    for application in undecided {
      // Without this, the proof needs a long search.
      invariant every other in undecided { @has_sent(other) }

      @submit(application)
    }

    unconfirmed = @withdrawing.keys()
    for application in unconfirmed {
      invariant every other in unconfirmed {
        @cluster.is_accepted(other) and @asked.has(other.receipt)
      }

      @send_withdrawal(application)
    }
  }

  while @lobby.take_ready() is some(application) {
    // Without this, the proof needs a long search.
    invariant every other: Application { @has_applied(other) == (old self).has_applied(other) }
    invariant every other: Application {
      if (old self).has_sent(other) { @has_sent(other) }
    }

    @admit(application)
  }
}

// Sends the nodes an application that has no withdrawal left to wait for.
fn Simulator.admit(edit self, application: Application) {
  claim every other: Application {
    @has_applied(other) == (other.has_same_form(application) or (old self).has_applied(other))
  }

  stamped = @ledger.stamp(application)
  @waiting.add(stamped)
  @submit(stamped)
}

fn Simulator.move_packets(edit self) {
  // Going backward leaves the packets that are sent in this tick for the next one.
  for position in reverse 0..@cluster.packets.size {
    match @network.next_fate() {
      :delayed => {}
      :lost => {
        if @traces_packets { Observer.note(@now, :dropped(@cluster.packets[position])) }
        @cluster.discard(position)
      }
      :delivered => {
        @deliver(position)
        @cluster.discard(position)
      }
      :repeated => @deliver(position)
    }
  }
}

fn Simulator.deliver(edit self, position: Size) {
  if @traces_packets { Observer.note(@now, :delivered(@cluster.packets[position])) }
  id = @cluster.packets[position].to
  was_serving = @cluster.nodes[id].is_serving()
  if @cluster.deliver(position) is some(report) { @hear(report) }

  node = @cluster.nodes[id]
  proof if @cluster.has_whole_index() {
    no_partition_is_given_up_while_an_index_is_whole(@cluster, id)
  }

  if node.is_lost() { fail PartitionLost { id } }
  if node.is_serving() and not was_serving {
    Observer.note(@now, :rebuilt(id, node.partition.copies()))
  }
}

fn Simulator.submit(edit self, application: Application) {
  proved require @has_sent(application)

  if @cluster.submit(application) is some(report) { @hear(report) }
}

// A report can arrive more than once, and only the first is announced.
fn Simulator.hear(edit self, report: Report) {
  proved require @cluster.bears_out(report)

  match report {
    :decided(verdict) => @hear_verdict(verdict)
    :withdrawn(application) => @finish_withdrawal(application)
  }
}

fn Simulator.hear_verdict(edit self, verdict: Verdict) {
  proved require @cluster.is_true(verdict)

  // A holder is said to be withdrawn as soon as its withdrawal has been announced, and no sooner.
  claim before Observer.note(_, event) {
    if event is :rejected(_, clash, is_holder_withdrawn) {
      is_holder_withdrawn == (old @reports).has(:withdrawn(clash.holder))
    }
  }

  proof if verdict is :rejected(_, clash) {
    a_term_ends_just_when_its_holder_is_withdrawn(self, clash.holder, clash.index)
  }

  application = verdict.application()
  if not @waiting.swap_remove(application) { return }
  @decided[application.receipt] = @reports.size
  @reports.push(:decided(verdict))
  Observer.note(@now, @announcement(verdict))
  if @asked.has(application.receipt) { @take_up_request(verdict) }
}

// A rejection can arrive after its holder's withdrawal, which ended the term that they clashed in.
fn Simulator.announcement(self, verdict: Verdict) -> Event {
  match verdict {
    :accepted(application) => :accepted(application)
    :rejected(application, clash) => :rejected(
      application,
      clash,
      @ledger.has_ended(clash.index, clash.holder.tenure(clash.index)),
    )
  }
}

// This is called once for each request to withdraw, when both it and the verdict are in.
fn Simulator.take_up_request(edit self, verdict: Verdict) {
  proved require @cluster.is_true(verdict) and @asked.has(verdict.application().receipt)

  if verdict is :accepted(application) {
    @send_withdrawal(application)
  } else {
    Observer.note(@now, :ignored(verdict.application().receipt, :was_rejected))
    @lobby.close_request(verdict.application())
  }
}

fn Simulator.send_withdrawal(edit self, application: Application) {
  proved require @cluster.is_accepted(application) and @asked.has(application.receipt)

  @withdrawing.add(application)
  if @cluster.withdraw(application) is some(:withdrawn(done)) { @finish_withdrawal(done) }
}

fn Simulator.finish_withdrawal(edit self, application: Application) {
  proved require @cluster.is_withdrawn(application)

  if not @withdrawing.swap_remove(application) { return }
  @reports.push(:withdrawn(application))
  Observer.note(@now, :withdrew(application))
  @ledger.free_keys(application, @cluster.layout.unique)
  @lobby.close_request(application)
}
