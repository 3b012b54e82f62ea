// Runs a cluster in ticks, on a network whose faults come from a seed, and plays the office.
import random
import ./application { Application, Index, Verdict }
import ./cluster { Cluster }
import ./event { Event }
import ./layout { Layout, NodeId }

const ticks_between_reminders = 20

// The chance that a packet ends its trip in any one tick, so delays vary and packets overtake.
const arrival_percent = 50

pub type LossPercent = Int where 0 <= it <= 99, "must be from 0 to 99"

// Each repeat can be answered and repeated in turn, so higher rates would flood the network.
pub type RepeatPercent = Int where 0 <= it <= 50, "must be from 0 to 50"

pub data Faults { seed: Int, loss: LossPercent, repeats: RepeatPercent }

pub port Observer {
  note(tick: i128, event: Event)
}

// Crashes overlapped in all three indexes, so this node can't be rebuilt.
pub data PartitionLost { id: NodeId }

pub type Simulator {
  pub readonly cluster: Cluster,
  pub readonly verdicts: List<Verdict> = [],
  waiting: Set<Application> = Set(),
  faults: Faults,
  traces_packets: Bool,
  rng: random.Rng,
  now: i128 = 0,  // This is wide enough to add up any number of waits.
}

pub fn Simulator.new(layout: Layout, faults: Faults, traces_packets: Bool = false) -> Simulator {
  Simulator { cluster: Cluster(layout), faults, traces_packets, rng: random.new(faults.seed) }
}

pub fn Simulator.apply(edit self, application: Application) {
  @waiting.add(application)
  @submit(application)
}

pub fn Simulator.crash(edit self, id: NodeId) {
  Observer.note(@now, :crashed(id, @cluster.nodes[id].partition.copies().size))
  @cluster.crash(id)
}

pub fn Simulator.find(self, index: Index, key: Str) {
  Observer.note(@now, :looked_up(index, key, @cluster.look_up(index, key)))
}

pub fn Simulator.show(self) {
  for id, node in @cluster.nodes {
    Observer.note(@now, :shown(id, node.is_serving(), node.partition.copies()))
  }
}

pub fn Simulator.wait(edit self, ticks: u64) {
  end = @now + ticks
  while @now < end and not @is_settled() { @tick() }
  @now = end
}

// Runs until everybody has a verdict, every node is serving and the network is empty.
pub fn Simulator.settle(edit self) {
  while not @is_settled() { @tick() }
}

fn Simulator.is_settled(self) -> Bool { @waiting.is_empty() and @cluster.is_quiet() }

fn Simulator.tick(edit self) {
  @now += 1

  // Going backward leaves the packets that are sent in this tick for the next one.
  for position in reverse 0..@cluster.packets.size {
    if @happens(arrival_percent) { @carry(position) }
  }

  if @now % ticks_between_reminders == 0 {
    for id in @cluster.layout.nodes() { @cluster.fire_timer(id) }
    for application in @waiting.keys() { @submit(application) }
  }
}

fn Simulator.carry(edit self, position: Size) {
  if @happens(@faults.loss) {
    if @traces_packets { Observer.note(@now, :dropped(@cluster.packets[position])) }
  } else {
    @deliver(position)
    if @happens(@faults.repeats) { return }
  }

  @cluster.discard(position)
}

fn Simulator.deliver(edit self, position: Size) {
  if @traces_packets { Observer.note(@now, :delivered(@cluster.packets[position])) }
  id = @cluster.packets[position].to
  was_serving = @cluster.nodes[id].is_serving()
  if @cluster.deliver(position) is some(verdict) { @hear(verdict) }

  node = @cluster.nodes[id]
  if node.is_lost() { fail PartitionLost { id } }
  if node.is_serving() and not was_serving {
    Observer.note(@now, :rebuilt(id, node.partition.copies()))
  }
}

fn Simulator.submit(edit self, application: Application) {
  if @cluster.submit(application) is some(verdict) { @hear(verdict) }
}

// A verdict can arrive more than once, and only the first is announced.
fn Simulator.hear(edit self, verdict: Verdict) {
  if not @waiting.swap_remove(verdict.application()) { return }
  @verdicts.push(verdict)
  Observer.note(@now, :decided(verdict))
}

fn Simulator.happens(edit self, percent: Int) -> Bool { @rng.below(100) < percent }
