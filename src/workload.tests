import ./application { Index }
import ./audit
import ./event { Observer }
import ./layout { Layout, NodeId }
import ./network { Faults }

test "a busy day with crashes passes the audit" (seed: Int, unique_indexes: List<Index>) {
  layout = Layout { nodes_per_index: each(1, 3), unique: unique_indexes }
  var simulator = Simulator(layout, Faults { seed, loss: each(0, 40), repeats: 20 })
  Workload { applications: 60, crashes: 8 }.play(seed, edit simulator)
  simulator.settle()

  tally = audit.audit(simulator.cluster, simulator.office.reports)
  expect tally.accepted + tally.rejected == 60
  events = Observer.note.calls.map(call => call.args.event)
  expect events.count(event => event is :accepted(_) | :rejected(_, _, _) | :withdrew(_)) == 60
  expect events.count(event => event is :crashed(_, _)) == 8
}

// The network's seed is fixed, so any difference between two days comes from the workload.
fn play_day(seed: Int, workload: Workload) -> Simulator {
  layout = Layout { nodes_per_index: 2, unique: Index.all }
  var simulator = Simulator(layout, Faults { seed: 1, loss: 0, repeats: 0 })
  workload.play(seed, edit simulator)
  simulator.settle()
  simulator
}

test "a made-up day has clashes in every index, and applications that overtake each other" {
  reports = play_day(1, Workload { applications: 300, crashes: 0 }).office.reports
  for index in Index.all {
    expect reports.any(report => report is :decided(:rejected(_, clash)) and clash.index == index)
  }

  receipts = reports.map(report => {
    :decided(verdict) = report else panic("this day has no withdrawals")
    verdict.application().receipt
  })

  expect receipts.sorted() == List.filled_by(300, n => n + 1)
  expect List.filled_by(300, n => receipts[n] - n).any(lead => lead > 5)
}

test "a made-up day can crash any node, and its crashes overlap" {
  simulator = play_day(1, Workload { applications: 0, crashes: 40 })
  var victims = Set<NodeId>(), down = Set<NodeId>(), most_down = 0
  for call in Observer.note.calls {
    if call.args.event is :rebuilt(id, _) { down.swap_remove(id) }
    if call.args.event is :crashed(id, _) {
      victims.add(id)
      down.add(id)
      most_down = max(most_down, down.size)
    }
  }

  expect victims == Set.of(simulator.cluster.layout.nodes())
  expect most_down > 2 and down.is_empty()
}

test "a made-up crash sends its requests before any time passes" (seed: Int) {
  layout = Layout { nodes_per_index: 2, unique: [] }
  var simulator = Simulator(layout, Faults { seed, loss: 0, repeats: 0 })
  Workload { applications: 0, crashes: 1 }.play(seed, edit simulator)
  asked = simulator.cluster.packets.map(packet => packet.to)
  expect not asked.is_empty()
  expect asked == simulator.cluster.nodes.values().flat_map(node => node.awaited.keys())
}

test "each seed makes up a day of its own" {
  days = List.filled_by(
    10,
    seed => play_day(seed, Workload { applications: 40, crashes: 0 }).office.reports,
  )
  for day in days { expect days.count(other => other == day) == 1 }
}

test "a day asks to withdraw just so many different applications" (
  seed: Int,
  unique_indexes: List<Index>,
) {
  withdrawals = each(1, 15, 40)
  layout = Layout { nodes_per_index: 2, unique: unique_indexes }
  var simulator = Simulator(layout, Faults { seed, loss: 30, repeats: 20 })
  Workload { applications: 40, crashes: 6, withdrawals }.play(seed, edit simulator)
  simulator.settle()

  tally = audit.audit(simulator.cluster, simulator.office.reports)
  ignored = Observer.note.calls.count(call => call.args.event is :ignored(_, :was_rejected))
  expect tally.accepted + tally.rejected == 40 and tally.withdrawn + ignored == withdrawals
  expect not Observer.note.calls.any(call => call.args.event is :ignored(_, :asked_already))
}

test "some withdrawals follow their verdicts at once, some long after, and keys are taken again" {
  simulator = play_day(each(1..=5), Workload { applications: 40, crashes: 0, withdrawals: 16 })
  var accepted_at = Map<Int, i128>(), gaps = List<i128>()
  for call in Observer.note.calls {
    match call.args.event {
      :accepted(application) => accepted_at[application.receipt] = call.args.tick
      :withdrew(application) => gaps.push(call.args.tick - accepted_at[application.receipt])
      else => {}
    }
  }

  expect gaps.any(gap => gap < 15) and gaps.any(gap => gap > 70)
  expect simulator.office.reports.any(
    report => report is :decided(:accepted(heir)) and heir.terms is not none
  )
}
