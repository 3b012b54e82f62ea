// What each option does to a run.
import server/scenarios { run_command }
import ../application { Index }
import ../event { Observer }
import ../layout { Layout, NodeCount }
import ../main { expect_printed, unique_flags, unique_or_default, with_tool }
import ../network { Faults }
import ../simulator { Simulator }
import ../workload { Workload }

test "--unique replaces the keys that are unique by default" with scenarios {
  with_tool(() => {
    input = "apply C1 H1 A1\nsettle\napply C1 H2 A1\napply C3 H1 A3"
    output = run_command("run --unique household", input: input).stdout
    expect output.contains("accepted #2 (C1 H2 A1)\n")
    expect output.contains("rejected #3 (C3 H1 A3): household code H1 belongs to #1\n")
  })
}

test "each --unique counts, in any order" with scenarios {
  named = List.filled_by(each(0..=3), _ => each(Index.all))

  // Each of the later applications shares one key with the first, in the order of the indexes.
  input = "apply C H A\nsettle\napply C H2 A2\napply C3 H A3\napply C4 H4 A"
  with_tool(() => {
    output = run_command("run{unique_flags(named)}", input: input).stdout
    for index in Index.all {
      verdict = if unique_or_default(named).has(index) { "rejected" } else { "accepted" }
      expect output.contains("{verdict} #{Int(index) + 2} ")
    }
  })
}

// What a simulator with these settings reports of a made-up day, with every packet.
fn traced_day(nodes: NodeCount, faults: Faults, workload: Workload) -> List<Text> {
  layout = Layout { nodes_per_index: nodes, unique: [:case, :appointment] }
  var simulator = Simulator(layout, faults, traces_packets: true)
  workload.play(faults.seed, edit simulator)
  simulator.settle()
  Observer.note.calls.map(call => "{call.args.tick}  {call.args.event.describe()}")
}

// All but the two lines of the summary, without the padding before each tick.
fn events_in(output: Str) -> List<Text> {
  lines = output.lines()
  lines[..lines.size - 2].map(line => "{line.trim_start()}")
}

// simulator.tests measures the rates themselves.
test "each number on the command line reaches the simulator unchanged" with scenarios {
  (nodes, seed, loss, repeats, applications, crashes) = each(
    (1, 0, 0, 0, 5, 0),
    (2, -3, 11, 6, 30, 3),
    (12, 5_000_000_000, 45, 50, 8, 1),
    (1, 7, 80, 25, 2, 1),
  )

  expected = traced_day(nodes, Faults { seed, loss, repeats }, Workload { applications, crashes })
  network = "--nodes {nodes} --seed {seed} --loss {loss} --repeats {repeats} --trace"
  with_tool(() => {
    outcome = run_command("random --applications {applications} --crashes {crashes} {network}")
    expect events_in(outcome.stdout) == expected
  })
}

test "an option that's left out has its default" with scenarios {
  faults = Faults { seed: 1, loss: 10, repeats: 5 }
  expected = traced_day(3, faults, Workload { applications: 20, crashes: 2 })
  with_tool(() => {
    expect events_in(run_command("random --trace").stdout) == expected
  })
}

test "a made-up day has withdrawals, a move and crashes, at the ticks that its seed gives"
    with scenarios {
  lines = [
    "    1  crashed  case/2, losing 0 records, and 2 in progress",
    "    5  rebuilt  case/2 with 0 records, and 1 in progress",
    "    9  accepted #5 (C5 H5 A5)",
    "   22  accepted #2 (C2 H2 A2)",
    "   32  accepted #1 (C1 H1 A1)",
    "   41  withdrew #1 (C1 H1 A1)",
    "   49  rejected #3 (C1 H1 A2): appointment reference A2 belongs to #2",
    "   49  ignored  withdraw #3: it was rejected",
    "   57  accepted #4 (C1 H1 A4)",
    "  100  crashed  case/0, losing 0 records",
    "  103  rebuilt  case/0 with 0 records",
    "  122  accepted #8 (C8 H8 A8)",
    "  122  accepted #6 (C6 H6 A6)",
    "  128  accepted #7 (C7 H7 A7)",
    "  183  withdrew #2 (C2 H2 A2)",
    "7 accepted (2 later withdrawn) and 1 rejected.",
  ]

  expect_printed("random --applications 8 --withdrawals 3 --crashes 2 --seed 2", [], lines)
}

test "--trace prints each hop" with scenarios {
  with_tool(() => {
    output = run_command("run --trace --nodes 1 --loss 0 --repeats 0", input: "apply C H A").stdout
    expect output.lines().filter(line => line.contains("->")).map(line => line[9..]) == [
      "case/0 -> household/0: reserve #1",
      "household/0 -> appointment/0: reserve #1",
      "appointment/0 -> household/0: clear #1",
      "household/0 -> case/0: clear #1",
      "case/0 -> household/0: publish #1",
      "household/0 -> appointment/0: publish #1",
    ]
  })
}

test "--trace prints each hop of a withdrawal" with scenarios {
  script = ["apply C1 H1 A1", "settle", "wait 3", "withdraw #1"]
  expect_printed("run --no-ticks --trace --nodes 1 --loss 0 --repeats 0", script, [
    "case/0 -> household/0: reserve #1",
    "household/0 -> appointment/0: reserve #1",
    "appointment/0 -> household/0: clear #1",
    "household/0 -> case/0: clear #1",
    "accepted #1 (C1 H1 A1)",
    "case/0 -> household/0: publish #1",
    "household/0 -> appointment/0: publish #1",
    "case/0 -> household/0: withdraw #1",
    "household/0 -> appointment/0: withdraw #1",
    "appointment/0 -> household/0: confirm withdrawal of #1",
    "household/0 -> case/0: confirm withdrawal of #1",
    "withdrew #1 (C1 H1 A1)",
    "1 accepted (1 later withdrawn) and 0 rejected.",
  ])
}

test "--no-ticks leaves out each tick and the spaces around it, and nothing else" with scenarios {
  command = each("run morning.txt", "run morning.txt --trace", "random")
  with_tool(() => {
    with_ticks = run_command(command).stdout
    events = events_in(with_ticks).map(line => "{(line.cut(' ').1 else "").trim_start()}")
    lines = run_command("{command} --no-ticks").stdout.lines()
    expect lines.map(line => "{line}")
      == events + with_ticks.lines().last_items(2).map(line => "{line}")
  })
}
