// These tests play a hostile network, and check the rules in NOTES.md after every event.
import random
import ./ledger { Ledger }
import ./samples { form }

// A cluster, and what the outside world has seen of it.
type Trial {
  cluster: Cluster,
  submitted: Set<Application> = Set(),
  accepted: Set<Application> = Set(),  // By a verdict, or by being filed or shown anywhere.
  rejected: Set<Application> = Set(),
  recalled: Set<Application> = Set(),  // Their withdrawal has been asked for.
  withdrawn: Set<Application> = Set(),
  ledger: Ledger = Ledger(),
}

fn Trial.record(edit self, report: Report?) {
  match report {
    none => {}
    some(:decided(:accepted(application))) => @accepted.add(application)
    some(:decided(:rejected(application, clash))) => {
      expect clash.holder != application and @accepted.has(clash.holder)
      expect @cluster.layout.unique.has(clash.index)
      expect clash.holder.key(clash.index) == application.key(clash.index)
      @rejected.add(application)
    }
    some(:withdrawn(application)) => {
      expect @recalled.has(application)
      @withdrawn.add(application)
      @ledger.free_keys(application, @cluster.layout.unique)
    }
  }
}

fn Trial.submit(edit self, application: Application) {
  @submitted.add(application)
  report = @cluster.submit(application)
  @record(report)
  @check_rules()
}

fn Trial.withdraw(edit self, application: Application) {
  @recalled.add(application)
  report = @cluster.withdraw(application)
  @record(report)
  @check_rules()
}

fn Trial.deliver(edit self, position: Size) {
  report = @cluster.deliver(position)
  @record(report)
  @check_rules()
}

fn Trial.check_rules(edit self) {
  for _, node in @cluster.nodes {
    @accepted.extend(node.partition.copies_where((_, stage) => stage is :filed).keys())
  }

  for index in Index.all {
    for application in @submitted {
      key = application.key(index)
      lookup = @cluster.look_up(index, key)
      @cluster.check_who_answered(index, key, lookup)
      :found(shown, _) = lookup else continue
      expect Set.of(shown).size == shown.size
      expect shown.all(each_shown => each_shown.key(index) == key)
      if @accepted.has(application) and not @recalled.has(application) {
        expect shown.has(application)
      }

      expect not shown.any(each_shown => @withdrawn.has(each_shown))
      @accepted.extend(shown)
    }
  }

  for id, node in @cluster.nodes {
    if not node.is_serving() { continue }
    for application in @accepted {
      stage = node.partition.stage(application)
      is_held = stage is some(:cleared | :filed | :leaving | :withdrawn)
      expect is_held == (@cluster.layout.home(id.index, application) == id)
      if stage is some(:leaving | :withdrawn) { expect @recalled.has(application) }
      if is_held and @withdrawn.has(application) { expect stage == :withdrawn }
    }
  }

  expect @submitted.has_all(@accepted) and not @accepted.has_any(@rejected)
  holders = @accepted.difference(@withdrawn)
  for index in @cluster.layout.unique {
    for one in holders {
      expect holders.count(other => other.key(index) == one.key(index)) == 1
    }
  }
}

// The key's own node answers if it's serving, and otherwise the first index that can be sure.
fn Cluster.check_who_answered(self, index: Index, key: Str, lookup: Lookup) {
  owner = @nodes[@layout.owner(index, key)]
  if owner.is_serving() {
    match owner.partition.look_up(index, key) {
      some(shown) => expect lookup == :found(shown, via: none)
      none => expect lookup == :in_doubt
    }

    return
  }

  able = Index.all.filter(via => @nodes.all((id, node) => {
    id.index != via
      or (node.is_serving() and node.partition.copies()
        .all((held, stage) => { held.key(index) != key or stage is not :cleared }))
  }))

  match lookup {
    :found(_, via) => expect via is not none and via == able.first()
    :in_doubt => expect able.is_empty()
  }
}

fn Trial.let_network_behave(edit self) {
  for _ in 0..10 + @submitted.size {
    for application in @undecided() { @submit(application) }
    for application in @recalled.difference(@withdrawn) { @withdraw(application) }
    for id in @cluster.layout.nodes() { @cluster.fire_timer(id) }
    @deliver_from(0)
  }
}

// Checks that once the network behaves, everything is decided, released, rebuilt and filed.
fn Trial.settle(edit self) {
  @let_network_behave()
  expect @cluster.is_quiet() and @undecided().is_empty() and @withdrawn == @recalled
  standing = @accepted.difference(@withdrawn)
  for id, node in @cluster.nodes {
    held = node.partition.copies()
    expect held.all((_, stage) => stage is :filed)
    expect Set.of(held.keys())
      == standing.filter(application => @cluster.layout.home(id.index, application) == id)
  }
}

fn Trial.undecided(self) -> List<Application> {
  @submitted.difference(@accepted).difference(@rejected).keys()
}

// A form counts as a new application once one of its keys has been freed.
fn Trial.misbehave(edit self, edit rng: random.Rng, forms: [Application]) {
  ids = @cluster.layout.nodes()
  match rng.below(20) {
    0..=2 => @submit(@ledger.stamp(forms[rng.below(forms.size)]))
    3..=5 => @cluster.fire_timer(ids[rng.below(ids.size)])
    else => if not @cluster.packets.is_empty() {
      // Favoring the newest packet leaves the others to arrive very late.
      newest = @cluster.packets.size - 1
      position = if rng.chance(0.6) { newest } else { rng.between(0, newest) }
      if rng.chance(0.85) { @deliver(position) }
      if rng.chance(0.75) { @cluster.discard(position) }
    }
  }
}

type Crashes = no_crashes | sparing_an_index | reckless

fn hostile_trial(edit rng: random.Rng, crashes: Crashes) -> Trial {
  withdraws = rng.chance(0.7)
  unique_indexes = Index.all.filter(_ => rng.chance(0.7))
  layout = Layout { nodes_per_index: rng.between(1, 3), unique: unique_indexes }
  ids = layout.nodes()
  forms = List.filled_by(6, receipt => form(receipt, rng.below(4), rng.below(3), rng.below(3)))
  var trial = Trial { cluster: Cluster(layout) }
  for _ in 0..600 {
    trial.misbehave(edit rng, forms)
    if withdraws and rng.chance(0.03) and rng.choice(trial.accepted.keys()) is some(accepted) {
      trial.withdraw(copy accepted)
    }

    // A rebuild is slow on this network, so crashes come less often while one is going on.
    is_whole = trial.cluster.nodes.all((_, node) => node.is_serving())
    if crashes is :no_crashes or not rng.chance(if is_whole { 0.05 } else { 0.01 }) { continue }
    victim = ids[rng.below(ids.size)]
    if crashes is :reckless or trial.cluster.can_spare(victim) { trial.cluster.crash(victim) }
  }

  trial
}

test "the rules hold on a hostile network" (seed: u64) {
  var rng = random.stream(seed, each(0..3))
  var trial = hostile_trial(edit rng, each(Crashes.no_crashes, Crashes.sparing_an_index))
  trial.settle()
}

fn Cluster.lost_nodes(self) -> List<NodeId> {
  @nodes.filter_map((id, node) => if node.is_lost() { id } else { none })
}

test "too many crashes can stop a partition, but break no other rule" (seed: u64) {
  var rng = random.stream(seed, each(0..3))
  var trial = hostile_trial(edit rng, :reckless)
  trial.let_network_behave()
  if trial.cluster.lost_nodes().is_empty() { trial.settle() }
}

fn one_chain() -> Trial {
  Trial { cluster: Cluster(Layout { nodes_per_index: 1, unique: Index.all }) }
}

fn Trial.crash(edit self, index: Index) { @cluster.crash(NodeId { index, number: 0 }) }

// Delivers the packets from this position on, and all that they lead to. Earlier ones are delayed.
fn Trial.deliver_from(edit self, position: Size) {
  while position < @cluster.packets.size {
    @deliver(position)
    @cluster.discard(position)
  }
}

// Each case stops an application after some hops, and crashes up to two nodes. They're rebuilt, and
// a rival goes as far as it can, before the first application's packet arrives.
test "a rival can't take advantage of crashes at any point in the chain" {
  var trial = one_chain()
  trial.submit(form(1, 1, 1, 1))
  for _ in 0..each(0..=6) {
    trial.deliver(0)
    trial.cluster.discard(0)
  }

  trial.crash(each(Index.all))
  trial.crash(each(Index.all))
  delayed = trial.cluster.packets.size
  for index in [Index.household, :case, :appointment] {
    trial.cluster.fire_timer(NodeId { index, number: 0 })
    trial.deliver_from(delayed)
  }

  expect trial.cluster.nodes.all((_, node) => node.is_serving())
  trial.submit(each(form(2, 1, 2, 2), form(2, 2, 1, 2), form(2, 2, 2, 1)))
  trial.deliver_from(delayed)
  trial.settle()
  expect trial.accepted.size == 1 and trial.rejected.size == 1
}

// The packets of the application's first trips are all still to come again.
test "a withdrawal survives crashes at any point in the chain" {
  var trial = one_chain()
  ada = form(1, 1, 1, 1)
  trial.submit(ada)
  for position in 0..each(4, 6) { trial.deliver(position) }
  trial.withdraw(ada)
  for _ in 0..each(0..=4) { trial.deliver(trial.cluster.packets.size - 1) }

  trial.crash(each(Index.all))
  trial.crash(each(Index.all))
  trial.settle()
  expect trial.withdrawn.has(ada)
}

test "a rejection is final, though the holder is withdrawn before a late request arrives" {
  var trial = one_chain()
  (ada, ben) = (form(1, 1, 1, 1), each(form(2, 2, 1, 2), form(2, 2, 2, 1)))
  trial.submit(ada)
  trial.settle()
  trial.submit(ben)
  while not trial.rejected.has(ben) { trial.deliver(trial.cluster.packets.size - 1) }

  delayed = trial.cluster.packets.size
  trial.withdraw(ada)
  trial.deliver_from(delayed)
  expect trial.withdrawn.has(ada)

  // The case node would file whatever a rebuild found cleared.
  for position in 0..delayed { trial.deliver(position) }
  trial.deliver_from(delayed)
  trial.crash(each(Index.all))
  trial.settle()
  expect not trial.accepted.has(ben)
}

test "when every copy is gone, no node pretends that the keys are free" {
  var trial = one_chain()
  trial.submit(form(1, 1, 1, 1))
  trial.settle()
  for index in Index.all { trial.crash(index) }
  rival = form(2, 1, 1, 1)
  trial.submit(rival)
  trial.let_network_behave()
  expect trial.cluster.lost_nodes() == [NodeId { index: :household, number: 0 }]
  expect trial.undecided() == [rival]
  expect Index.all.all(index => trial.cluster.look_up(index, rival.key(index)) == :in_doubt)
}

// Whether or not the second node to crash had the record, its index can't say what it lost.
test "an index with a node that's rebuilding answers for no other" {
  var trial = Trial { cluster: Cluster(Layout { nodes_per_index: 2, unique: Index.all }) }
  ada = form(1, 1, 1, 1)
  trial.submit(ada)
  trial.settle()

  index = each(Index.all)
  spared = each(Index.all.filter(other => other != index))
  trial.cluster.crash(trial.cluster.layout.home(index, ada))
  for other in Index.all.filter(other => other != index and other != spared) {
    trial.cluster.crash(NodeId { index: other, number: each(0, 1) })
  }

  expect trial.cluster.look_up(index, ada.key(index)) == :found([ada], via: spared)
  trial.cluster.crash(NodeId { index: spared, number: each(0, 1) })
  expect trial.cluster.look_up(index, ada.key(index)) == :in_doubt
}

// It's accepted at the fourth hop. The household node has it cleared from the third to the fifth.
test "an index with a cleared copy answers for no other about that key" {
  var trial = one_chain()
  (ada, hops) = (form(1, 1, 1, 1), each(0..=6))
  trial.submit(ada)
  for position in 0..hops { trial.deliver(position) }
  trial.crash(:case)

  expected: Lookup = match hops {
    0..=2 => :found([], via: :household)
    3..=4 => :in_doubt
    else => :found([ada], via: :household)
  }

  expect trial.cluster.look_up(:case, "C1") == expected
  expect trial.cluster.look_up(:case, "C2") == :found([], via: :household)
}

test "a serving node that's in doubt isn't answered for" {
  var trial = one_chain()
  ada = form(1, 1, 1, 1)
  trial.submit(ada)
  for position in 0..4 { trial.deliver(position) }
  expect trial.cluster.look_up(:case, "C1") == :found([ada], via: none)
  expect trial.cluster.look_up(:household, "H1") == :in_doubt
}

test "a request that arrives after its rejection leaves no reservation behind" {
  var trial = one_chain()
  (ada, ben) = (form(1, 1, 1, 1), form(2, 2, 2, 1))
  trial.submit(ada)
  trial.settle()
  trial.submit(ben)
  for position in 0..4 { trial.deliver(position) }
  expect trial.rejected.has(ben)

  trial.deliver(0)
  while not trial.cluster.packets.is_empty() { trial.cluster.discard(0) }
  expect not trial.cluster.is_quiet()
  trial.settle()
}

// These show that the conditions in progress.stet can be met.
test "in a quiet cluster, one trip decides an application" {
  var cluster = Cluster(Layout { nodes_per_index: each(1, 3), unique: Index.all })
  (ada, index) = (form(1, 1, 1, 1), each(Index.all))
  expect decide_in_one_trip(edit cluster, ada) == :decided(:accepted(ada))
  var trial = Trial { cluster, submitted: Set.of([ada]) }
  trial.settle()

  ben = [form(2, 1, 2, 2), form(2, 2, 1, 2), form(2, 2, 2, 1)][Int(index)]
  expect decide_in_one_trip(edit trial.cluster, ben)
    == :decided(:rejected(ben, Clash { index, holder: ada }))
  cy = form(3, 2, 2, 2)
  expect decide_in_one_trip(edit trial.cluster, cy) == :decided(:accepted(cy))
}

test "one trip releases what a lost packet left reserved" {
  var trial = one_chain()
  (ada, ben) = (form(1, 1, 1, 1), form(2, 2, 2, 1))
  trial.submit(ada)
  trial.settle()
  trial.submit(ben)
  for _ in 0..each(0..=3) {
    trial.deliver(0)
    trial.cluster.discard(0)
  }

  trial.cluster.discard(0)
  expect holds(trial.cluster, :case, ben)
  release_in_one_trip(edit trial.cluster, ben)
  expect not Index.all.any(index => holds(trial.cluster, index, ben))
}

test "one round of requests rebuilds each node" {
  var trial = Trial { cluster: Cluster(Layout { nodes_per_index: each(1, 3), unique: Index.all }) }
  for n in 1..=4 { trial.submit(form(n, n, n, n)) }
  trial.settle()

  spared = each(Index.all)
  victims = trial.cluster.layout.nodes().filter(id => id.index != spared)
  for id in victims { trial.cluster.crash(id) }
  for id in victims.sorted_by(victim => victim.index is not :household) {
    rebuild_in_one_round(edit trial.cluster, id)
    expect trial.cluster.nodes[id].is_serving()
    trial.check_rules()
  }
}
