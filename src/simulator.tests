import ./samples { form }

fn new_simulator(faults: Faults) -> Simulator {
  Simulator(Layout { nodes_per_index: 2, unique: [:case, :appointment] }, faults)
}

test "one of several applications that race for an appointment gets it" (faults: Faults) {
  set_time_limit(120s)  // A network that loses 99% of its packets needs millions of ticks.
  var simulator = new_simulator(faults)
  for n in 1..=4 { simulator.apply(form(n, n, n, 0)) }
  simulator.wait(5)
  simulator.crash(simulator.cluster.layout.owner(:appointment, "A0"))
  simulator.settle()
  expect simulator.verdicts.size == 4
  expect simulator.verdicts.count(verdict => verdict is :accepted(_)) == 1
}

test "the longest waits pass at once when nothing is happening" {
  var simulator = new_simulator(Faults { seed: 1, loss: 10, repeats: 10 })
  simulator.apply(form(1, 1, 1, 1))
  for _ in 0..2 { simulator.wait(u64.max_value()) }
  expect simulator.now == 2 * i128(u64.max_value()) and simulator.verdicts.size == 1
}

test "a run stops when a partition can't be rebuilt" (faults: Faults) {
  var simulator = new_simulator(faults)
  for index in Index.all { simulator.crash(NodeId { index, number: 1 }) }
  expect simulator.settle() fails PartitionLost { id: NodeId { index: :household, number: 1 } }
}
