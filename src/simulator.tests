import ./application { Clash }
import ./message { Packet }
import ./runs/printed { check_holders_named }
import ./samples { Choice, form }

fn new_simulator(faults: Faults) -> Simulator {
  Simulator(Layout { nodes_per_index: 2, unique: [:case, :appointment] }, faults)
}

test "one of several applications that race for an appointment gets it" (faults: Faults) {
  set_time_limit(120s)  // A network that loses 99% of its packets needs millions of ticks.
  var simulator = new_simulator(faults)
  for n in 1..=4 { simulator.apply(form(n, n, n, 0)) }
  simulator.wait(5)
  simulator.crash(simulator.cluster.layout.owner(:appointment, "A0"))
  simulator.settle()
  expect simulator.office.reports.size == 4
  expect simulator.office.reports.count(report => report is :decided(:accepted(_))) == 1
}

test "the longest waits pass at once when nothing is happening" {
  var simulator = new_simulator(Faults { seed: 1, loss: 10, repeats: 10 })
  simulator.apply(form(1, 1, 1, 1))
  for _ in 0..2 { simulator.wait(u64.max_value()) }
  expect simulator.now == 2 * i128(u64.max_value()) and simulator.office.reports.size == 1
}

test "a run stops when a partition can't be rebuilt" (faults: Faults) {
  var simulator = new_simulator(faults)
  for index in Index.all { simulator.crash(NodeId { index, number: 1 }) }
  expect simulator.settle() fails PartitionLost { id: NodeId { index: :household, number: 1 } }
}

// Sends many applications down their chains at once, and stops before anything is sent again.
fn trace_a_crowd(size: Int, faults: Faults) {
  var simulator = Simulator(Layout { nodes_per_index: 2, unique: [] }, faults, traces_packets: true)
  for n in 1..=size { simulator.apply(form(n, n, n, n)) }
  simulator.wait(19)
}

fn is_first_hop(packet: Packet) -> Bool {
  packet.from.index is :case and packet.message is :chain(_, :reserve)
}

// The receipts of the applications whose first packet arrived, in the order that they did.
fn first_arrivals() -> List<Int> {
  Observer.note.calls.filter_map(call => match call.args.event {
    :delivered(packet) if is_first_hop(packet) and packet.message is :chain(application, _) =>
      application.receipt
    else => none
  })
}

test "the network loses the share of packets that it's told to" {
  loss = each(0, 10, 30, 60, 90, 99)
  trace_a_crowd(2000, Faults { seed: 1, loss, repeats: 0 })
  lost =
    Observer.note.calls.count(call => call.args.event is :dropped(packet) and is_first_hop(packet))
  expect lost + first_arrivals().size == 2000

  // This allows three standard deviations, which is nothing at a rate of 0.
  expect (lost - 20 * loss).pow(2) <= 9 * 2000 * loss * (100 - loss) / 10_000
}

test "the network repeats the share of packets that it's told to" {
  repeats = each(0, 5, 20, 50)
  trace_a_crowd(500, Faults { seed: 1, loss: 0, repeats })
  arrivals = first_arrivals()
  repeated = arrivals.group_by(receipt => receipt).count((_, times) => times.size > 1)
  expect Set.of(arrivals).size == 500

  // This allows three standard deviations, which is nothing at a rate of 0.
  expect (repeated - 5 * repeats).pow(2) <= 9 * 500 * repeats * (100 - repeats) / 10_000
}

test "packets overtake each other" {
  trace_a_crowd(20, Faults { seed: 1, loss: 0, repeats: 0 })
  arrivals = first_arrivals()
  expect not arrivals.is_sorted() and not arrivals.reversed().is_sorted()
}

test "what hasn't been answered is repeated every 20 ticks" {
  var simulator = new_simulator(Faults { seed: 1, loss: 0, repeats: 0 })
  start: u64 = each(0, 7, 19, 20)
  simulator.wait(start)
  simulator.crash(NodeId { index: :case, number: 0 })
  for pause in [20 - start % 20, 20] {
    for _ in 0..2 { simulator.cluster.discard(0) }  // Both requests are lost.
    simulator.wait(pause - 1)
    expect simulator.cluster.packets.is_empty()
    simulator.wait(1)
    expect simulator.cluster.packets.map(packet => packet.message) == [:ask, :ask]
  }
}

test "at any tick, a crash sends one request to each neighbor and nothing else" (
  seed: Int,
  crashes: List<(u8, Index, Bool)>,
  spared: Index,
) {
  set_time_limit(120s)  // A long list of pauses adds up to many ticks.
  var simulator = new_simulator(Faults { seed, loss: 30, repeats: 10 })
  for n, (pause, index, is_first) in crashes {
    simulator.apply(form(n, n, n, n))
    simulator.wait(pause)
    if index == spared { continue }

    (victim, earlier) =
      (NodeId { index, number: if is_first { 0 } else { 1 } }, simulator.cluster.packets)
    simulator.crash(victim)
    sender_life = simulator.cluster.nodes[victim].life()
    requests = simulator.cluster.layout.nodes()
      .filter(id => (Int(id.index) - Int(index)).abs() == 1)
      .map(to => Packet { from: victim, sender_life, to, message: :ask })
    expect simulator.cluster.packets == earlier + requests
  }
}

test "a crash counts every copy that's lost, and a rebuild is announced once" {
  faults = Faults { seed: 1, loss: 0, repeats: 50 }
  var simulator = Simulator(Layout { nodes_per_index: 1, unique: [] }, faults)
  (ada, case_node) = (form(1, 1, 1, 1), NodeId { index: :case, number: 0 })
  simulator.apply(ada)
  simulator.settle()
  simulator.apply(form(2, 2, 2, 2))
  simulator.cluster.discard(0)  // So only the case node knows of the second application.
  simulator.crash(case_node)
  simulator.settle()
  expect Observer.note.calls.map(call => call.args.event.describe()) == [
    "accepted #1 (C1 H1 A1)",
    "crashed  case/0, losing 1 record, and 1 in progress",
    "rebuilt  case/0 with 1 record",
    "accepted #2 (C2 H2 A2)",
  ]
}

// An application arrives at each tick and some of them clash, so a crash finds copies at any stage.
test "a crash's records are the filed copies, and the rest are in progress" (
  seed: Int,
  victim: Index,
  arrivals: u8,
) {
  layout = Layout { nodes_per_index: 1, unique: [:appointment] }
  var simulator = Simulator(layout, Faults { seed, loss: 10, repeats: 10 })
  for n in 0..Int(arrivals) {
    simulator.wait(1)
    simulator.apply(form(n, n, n, n - n / 3))
  }

  id = NodeId { index: victim, number: 0 }
  stages = simulator.cluster.nodes[id].partition.copies().values()
  records = stages.count(stage => stage is :filed).with_noun("record", "records")
  in_progress = stages.count(stage => stage is :reserved | :cleared)
  simulator.crash(id)
  rest = if in_progress == 0 { "" } else { ", and {in_progress} in progress" }
  expect Observer.note.calls.last()?.args.event.describe()
    == "crashed  {id}, losing {records}{rest}"
}

test "a rebuild and a listing report the copies that are still in progress" {
  faults = Faults { seed: 1, loss: 0, repeats: 0 }
  var simulator = Simulator(Layout { nodes_per_index: 1, unique: [] }, faults)
  simulator.apply(form(1, 1, 1, 1))
  for position in 0..2 { simulator.deliver(position) }

  // The household node gets the copy back from the appointment node, where it has cleared.
  household_node = NodeId { index: :household, number: 0 }
  simulator.crash(household_node)
  for position in 3..7 { simulator.deliver(position) }
  simulator.show()
  expect Observer.note.calls.map(call => call.args.event.describe()) == [
    "crashed  household/0, losing 0 records, and 1 in progress",
    "rebuilt  household/0 with 0 records, and 1 in progress",
    "node     case/0: #1 (C1 H1 A1) reserved",
    "node     household/0: #1 (C1 H1 A1) cleared",
    "node     appointment/0: #1 (C1 H1 A1) cleared",
  ]
}

test "each seed gives the network faults of its own" {
  for seed in -5..5 { trace_a_crowd(20, Faults { seed, loss: 0, repeats: 0 }) }
  expect Set.of(first_arrivals().chunks(20).map(order => copy order)).size == 10
}

type Action = apply(Choice, Choice, Choice) | withdraw(pick: u8) | crash(Index, Choice) | wait(u8)
type Actions = List<Action> where it.size <= 40

// What the office was asked to do. Receipts count from 0 here, so that they're positions in
// `forms`.
type Requests {
  forms: List<Application> = [],
  withdrawals: List<Int> = [],
  asked_after: Map<Int, Int> = Map(),  // How many applications came before each first withdrawal.
}

// Every key is looked up at every tick of a wait, and after every other action.
fn play_actions(edit simulator: Simulator, actions: [Action], spared: Index) -> Requests {
  var requests = Requests {}
  for action in actions {
    match action {
      :apply(case, household, appointment) => {
        application = form(requests.forms.size, case, household, appointment)
        requests.forms.push(application)
        simulator.apply(application)
      }
      :withdraw(pick) => if not requests.forms.is_empty() {
        receipt = requests.forms.size - 1 - Int(pick) % requests.forms.size
        requests.withdrawals.push(receipt)
        _ = requests.asked_after.get_or_insert(receipt, requests.forms.size)
        simulator.withdraw(requests.forms[receipt])
      }
      :crash(index, node) => if index != spared {
        simulator.crash(NodeId { index, number: node % simulator.cluster.layout.nodes_per_index })
      }
      :wait(ticks) => for _ in 0..ticks % 32 {
        simulator.wait(1)
        find_every_key(simulator)
      }
    }

    find_every_key(simulator)
  }

  requests
}

fn find_every_key(simulator: Simulator) {
  for index in Index.all {
    for n in 0..=2 { simulator.find(index, form(0, n, n, n).key(index)) }
  }
}

// Judges a settled run by its events alone, in their order, and returns who holds keys at its end.
fn check_events(requests: Requests, unique_indexes: [Index]) -> Set<Int> {
  var accepted = Set<Int>(), rejected = Set<Int>(), withdrawn = Set<Int>(), ignored = Set<Int>()
  var holders = Set<Int>(), blamed = Set<Int>(), repeats = List<Int>()
  for call in Observer.note.calls {
    var seen = List<Application>()
    match call.args.event {
      :accepted(application) => {
        expect accepted.add(application.receipt)
        seen.push(application)
      }
      :rejected(application, clash, _) => {
        Clash { index, holder } = clash
        expect rejected.add(application.receipt) and unique_indexes.has(index)
        expect holder.key(index) == application.key(index)
        if requests.asked_after.get(holder.receipt) is some(count) {
          expect application.receipt < count
        }

        blamed.add(holder.receipt)
      }
      :withdrew(application) => {
        expect accepted.has(application.receipt) and withdrawn.add(application.receipt)
        holders.swap_remove(application.receipt)
      }
      :ignored(receipt, :was_rejected) => expect rejected.has(receipt) and ignored.add(receipt)
      :ignored(receipt, :asked_already) => repeats.push(receipt)
      :looked_up(index, key, :found(shown, _)) => {
        seen = copy shown
        for receipt in holders {
          if requests.forms[receipt].key(index) == key and not requests.asked_after.has(receipt) {
            expect shown.any(application => application.receipt == receipt)
          }
        }
      }
      else => {}
    }

    for application in seen {
      expect not withdrawn.has(application.receipt)
      holders.add(application.receipt)
      for index in unique_indexes {
        expect holders.count(other => requests.forms[other].key(index) == application.key(index))
          == 1
      }
    }
  }

  expect accepted.size + rejected.size == requests.forms.size and not accepted.has_any(rejected)
  expect holders == accepted.difference(withdrawn) and accepted.has_all(blamed)
  expect withdrawn.union(ignored) == Set.of(requests.asked_after.keys())
  expect (repeats + requests.asked_after.keys()).sorted() == requests.withdrawals.sorted()
  holders
}

test "applications, withdrawals and crashes in any order keep the rules" (
  actions: Actions,
  spared: Index,
  unique_indexes: List<Index>,
  seed: Int,
) {
  set_time_limit(120s)
  layout = Layout { nodes_per_index: each(1, 2), unique: unique_indexes }
  var simulator = Simulator(layout, Faults { seed, loss: 30, repeats: 40 })
  requests = play_actions(edit simulator, actions, spared)
  simulator.settle()
  find_every_key(simulator)

  check_holders_named(Observer.note.calls.map(call => call.args.event.describe()))
  holders = check_events(requests, unique_indexes)
  held = simulator.cluster.nodes.values().flat_map(node => node.partition.copies().keys())
  expect held.map(application => application.receipt).sorted()
    == (holders.keys() + holders.keys() + holders.keys()).sorted()
}

test "a withdrawal finishes on any network, though its case node crashes" (faults: Faults) {
  set_time_limit(120s)  // A network that loses 99% of its packets needs many ticks.
  var simulator = new_simulator(faults)
  ada = form(1, 1, 1, 1)
  simulator.apply(ada)
  simulator.settle()
  simulator.withdraw(ada)
  simulator.crash(simulator.cluster.layout.home(:case, ada))
  simulator.settle()
  expect simulator.office.reports == [:decided(:accepted(ada)), :withdrawn(ada)]
}
