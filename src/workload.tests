import ./application { Index }
import ./audit
import ./layout { Layout }
import ./simulator { Faults, Observer }

test "a busy day with crashes passes the audit" (seed: Int, unique_indexes: List<Index>) {
  layout = Layout { nodes_per_index: each(1, 3), unique: unique_indexes }
  var simulator = Simulator(layout, Faults { seed, loss: each(0, 40), repeats: 20 })
  Workload { applications: 60, crashes: 8 }.play(seed, edit simulator)
  simulator.settle()

  tally = audit.audit(simulator.cluster, simulator.verdicts)
  expect tally.accepted + tally.rejected == 60
  expect Observer.note.calls.count(call => call.args.event is :decided(_)) == 60
  expect Observer.note.calls.count(call => call.args.event is :crashed(_, _)) == 8
}
