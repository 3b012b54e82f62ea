// Keeps the clock. At each tick, it moves the cluster's packets as the network decides, and gives
// the nodes and the office their turns.
import ./application { Application, Index }
import ./cluster { Cluster, no_partition_is_given_up_while_an_index_is_whole }
import ./event { Observer }
import ./layout { Layout, NodeId }
import ./network { Faults, Network }
import ./office { Office }

const ticks_between_reminders = 20

// Crashes overlapped in all three indexes, so this node can't be rebuilt.
pub data PartitionLost { id: NodeId }

pub type Simulator {
  pub readonly cluster: Cluster,
  pub readonly office: Office,
  network: Network,
  traces_packets: Bool,
  pub readonly now: i128 = 0,  // This is wide enough to add up any number of waits.
}
  claim @office.agrees_with(@cluster)

  claim every method {
    every application: Application {
      if (old @cluster).is_accepted(application) { @cluster.is_accepted(application) }
    }
  }

  // The office gets applications and requests only from the caller, and forgets none of them.
  claim every method except [withdraw] { identical(@office.asked, old @office.asked) }

  claim every method {
    every application: Application {
      if (old @office).has_sent(application) { @office.has_sent(application) }
    }
  }

  claim every method except [apply] {
    every application: Application {
      @office.has_applied(application) == (old @office).has_applied(application)
    }
  }

  claim every method except [crash] {
    every index: Index {
      if (old @cluster).is_whole(index) { @cluster.is_whole(index) }
    }
  }

  // A run is never given up while an index is whole.
  claim every method {
    if @cluster.has_whole_index() { succeeds }
  }

pub fn Simulator.new(layout: Layout, faults: Faults, traces_packets: Bool = false) -> Simulator {
  claim result.cluster.layout == layout and result.cluster.has_whole_index()
  claim result.office.asked.is_empty()
  claim every application: Application { not result.office.has_applied(application) }

  Simulator {
    cluster: Cluster(layout),
    office: Office(layout.unique),
    network: Network(faults),
    traces_packets,
  }
}

pub fn Simulator.apply(edit self, application: Application) {
  claim every other: Application {
    @office.has_applied(other)
      == (other.has_same_form(application) or (old @office).has_applied(other))
  }

  @office.apply(application, edit @cluster, @now)
}

pub fn Simulator.withdraw(edit self, application: Application) {
  claim every receipt: Int {
    @office.asked.has(receipt)
      == (receipt == application.receipt or (old @office.asked).has(receipt))
  }

  @office.withdraw(application, edit @cluster, @now)
}

pub fn Simulator.crash(edit self, id: NodeId) {
  claim not @cluster.is_serving(id)
  claim every index: Index {
    if index != id.index and (old @cluster).is_whole(index) { @cluster.is_whole(index) }
  }

  // Before any time passes, it has asked every node that it needs an answer from.
  claim @now == old @now and @cluster.nodes[id].has_reminded(@cluster.packets)

  Observer.note(@now, :crashed(id, @cluster.nodes[id].partition.copies()))
  @cluster.crash(id)
  @cluster.fire_timer(id)
}

pub fn Simulator.find(self, index: Index, key: Str) {
  Observer.note(@now, :looked_up(index, key, @cluster.look_up(index, key)))
}

pub fn Simulator.show(self) {
  for id, node in @cluster.nodes {
    Observer.note(@now, :shown(id, node.is_serving(), node.partition.copies()))
  }
}

pub fn Simulator.wait(edit self, ticks: u64) {
  end = @now + ticks
  while @now < end and not @is_settled() { @tick() }
  @now = end
}

// Runs until every verdict and withdrawal is in, every node is serving and the network is empty.
pub fn Simulator.settle(edit self) {
  claim if succeeds { @office.is_idle() and @cluster.is_quiet() }

  while not @is_settled() { @tick() }
}

fn Simulator.is_settled(self) -> Bool { @office.is_idle() and @cluster.is_quiet() }

fn Simulator.tick(edit self) {
  @now += 1
  @move_packets()
  if @now % ticks_between_reminders == 0 {
    for id in @cluster.busy_nodes() { @cluster.fire_timer(id) }
    @office.repeat_requests(edit @cluster, @now)
  }

  // Most ticks of a lossy run do nothing else, so it pays to save this call.
  if @office.has_anyone_waiting() { @office.admit_those_ready(edit @cluster, @now) }
}

fn Simulator.move_packets(edit self) {
  // Going backward leaves the packets that are sent in this tick for the next one.
  for position in reverse 0..@cluster.packets.size {
    match @network.next_fate() {
      :delayed => {}
      :lost => {
        if @traces_packets { Observer.note(@now, :dropped(@cluster.packets[position])) }
        @cluster.discard(position)
      }
      :delivered => {
        @deliver(position)
        @cluster.discard(position)
      }
      :repeated => @deliver(position)
    }
  }
}

fn Simulator.deliver(edit self, position: Size) {
  if @traces_packets { Observer.note(@now, :delivered(@cluster.packets[position])) }
  id = @cluster.packets[position].to
  was_serving = @cluster.nodes[id].is_serving()
  if @cluster.deliver(position) is some(report) { @office.hear(report, edit @cluster, @now) }

  node = @cluster.nodes[id]
  proof if @cluster.has_whole_index() {
    no_partition_is_given_up_while_an_index_is_whole(@cluster, id)
  }

  if node.is_lost() { fail PartitionLost { id } }
  if node.is_serving() and not was_serving {
    Observer.note(@now, :rebuilt(id, node.partition.copies()))
  }
}
