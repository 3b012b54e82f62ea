// These tests run the real main on a simulated machine.
import server/scenarios { CommandResult, run_command }
import ./samples { check_holders_named, other_spaces }

const morning: Str = embed "../examples/morning.txt"
const morning_output: Str = embed "../examples/morning.out"

fn with_tool(scene: fn()) {
  scenarios.run(main, autostart: false, files: [("morning.txt", morning)], scene)
}

test "the example prints its acceptances, clashes and rebuilds" with scenarios {
  with_tool(() => {
    expect run_command("run morning.txt") == CommandResult { stdout: morning_output }
    expect run_command("run", input: morning) == CommandResult { stdout: morning_output }
    expect run_command("run morning.txt --seed 2").stdout != morning_output
  })
}

test "--unique replaces the keys that are unique by default" with scenarios {
  with_tool(() => {
    input = "apply C1 H1 A1\nsettle\napply C1 H2 A1\napply C3 H1 A3"
    output = run_command("run --unique household", input: input).stdout
    expect output.contains("accepted #2 (C1 H2 A1)\n")
    expect output.contains("rejected #3 (C3 H1 A3): household code H1 belongs to #1\n")
  })
}

fn or_default(named: [Index]) -> List<Index> {
  if named.is_empty() { [:case, :appointment] } else { copy named }
}

test "each --unique counts, in any order" with scenarios {
  named = List.filled_by(each(0..=3), _ => each(Index.all))
  flags = named.map(index => " --unique {index.name}").join("")

  // Each of the later applications shares one key with the first, in the order of the indexes.
  input = "apply C H A\nsettle\napply C H2 A2\napply C3 H A3\napply C4 H4 A"
  with_tool(() => {
    output = run_command("run{flags}", input: input).stdout
    for index in Index.all {
      verdict = if or_default(named).has(index) { "rejected" } else { "accepted" }
      expect output.contains("{verdict} #{Int(index) + 2} ")
    }
  })
}

// What a simulator with these settings reports of a made-up day, with every packet.
fn traced_day(nodes: NodeCount, faults: Faults, workload: Workload) -> List<Text> {
  layout = Layout { nodes_per_index: nodes, unique: [:case, :appointment] }
  var simulator = Simulator(layout, faults, traces_packets: true)
  workload.play(faults.seed, edit simulator)
  simulator.settle()
  Observer.note.calls.map(call => "{call.args.tick}  {call.args.event.describe()}")
}

// All but the two lines of the summary, without the padding before each tick.
fn events_in(output: Str) -> List<Text> {
  lines = output.lines()
  lines[..lines.size - 2].map(line => "{line.trim_start()}")
}

// simulator.tests measures the rates themselves.
test "each number on the command line reaches the simulator unchanged" with scenarios {
  (nodes, seed, loss, repeats, applications, crashes) = each(
    (1, 0, 0, 0, 5, 0),
    (2, -3, 11, 6, 30, 3),
    (12, 5_000_000_000, 45, 50, 8, 1),
    (1, 7, 80, 25, 2, 1),
  )

  expected = traced_day(nodes, Faults { seed, loss, repeats }, Workload { applications, crashes })
  network = "--nodes {nodes} --seed {seed} --loss {loss} --repeats {repeats} --trace"
  with_tool(() => {
    outcome = run_command("random --applications {applications} --crashes {crashes} {network}")
    expect events_in(outcome.stdout) == expected
  })
}

test "an option that's left out has its default" with scenarios {
  faults = Faults { seed: 1, loss: 10, repeats: 5 }
  expected = traced_day(3, faults, Workload { applications: 20, crashes: 2 })
  with_tool(() => {
    expect events_in(run_command("random --trace").stdout) == expected
  })
}

test "a node that's rebuilding says so" with scenarios {
  with_tool(() => {
    input = "apply C1 H1 A1\nsettle\napply C2 H1 A2\ncrash household/0\nfind household H1\nshow"
    output = run_command("run --nodes 1", input: input).stdout
    expect output.contains("lookup   household H1 via case: #1 (C1 H1 A1)\n")
    expect output.contains("node     case/0: #1 (C1 H1 A1) filed, #2 (C2 H1 A2) reserved\n")
    expect output.contains("node     household/0 (rebuilding): nothing\n")
  })
}

test "--trace prints each hop" with scenarios {
  with_tool(() => {
    output = run_command("run --trace --nodes 1 --loss 0 --repeats 0", input: "apply C H A").stdout
    expect output.lines().filter(line => line.contains("->")).map(line => line[9..]) == [
      "case/0 -> household/0: reserve #1",
      "household/0 -> appointment/0: reserve #1",
      "appointment/0 -> household/0: clear #1",
      "household/0 -> case/0: clear #1",
      "case/0 -> household/0: publish #1",
      "household/0 -> appointment/0: publish #1",
    ]
  })
}

test "--no-ticks leaves out each tick and the spaces around it, and nothing else" with scenarios {
  command = each("run morning.txt", "run morning.txt --trace", "random")
  with_tool(() => {
    with_ticks = run_command(command).stdout
    events = events_in(with_ticks).map(line => "{(line.cut(' ').1 else "").trim_start()}")
    lines = run_command("{command} --no-ticks").stdout.lines()
    expect lines.map(line => "{line}")
      == events + with_ticks.lines().last_items(2).map(line => "{line}")
  })
}

const run_one_reliable_chain: Str = "run --nodes 1 --loss 0 --repeats 0"

// The run finishes, and prints just these lines before the last one.
fn expect_printed(command: Str, script: [Str], lines: [Str], files: [(Str, Str)] = []) {
  last = "Every partition holds exactly the accepted records that belong there."
  with_tool(() => {
    for (name, text) in files { scenarios.write_file(name, text) }
    expect run_command(command, input: script.join("\n"))
      == CommandResult { stdout: "{lines.join("\n")}\n{last}\n" }
  })
}

test "crashes in all three indexes are survived if there's time to answer each" with scenarios {
  script = ["crash case/0", "wait 9", "crash household/0", "wait 9", "crash appointment/0"]
  expect_printed(run_one_reliable_chain, script, [
    "    0  crashed  case/0, losing 0 records",
    "    5  rebuilt  case/0 with 0 records",
    "    9  crashed  household/0, losing 0 records",
    "   15  rebuilt  household/0 with 0 records",
    "   18  crashed  appointment/0, losing 0 records",
    "   21  rebuilt  appointment/0 with 0 records",
    "0 accepted and 0 rejected.",
  ])
}

test "another index answers for a crashed node until its records are back, a few ticks later"
    with scenarios {
  script = [
    "apply C1 H1 A1",
    "wait 100",
    "crash appointment/0",
    "find appointment A1",
    "wait 10",
    "find appointment A1",
  ]

  expect_printed(run_one_reliable_chain, script, [
    "   14  accepted #1 (C1 H1 A1)",
    "  100  crashed  appointment/0, losing 1 record",
    "  100  lookup   appointment A1 via case: #1 (C1 H1 A1)",
    "  103  rebuilt  appointment/0 with 1 record",
    "  110  lookup   appointment A1: #1 (C1 H1 A1)",
    "1 accepted and 0 rejected.",
  ])
}

test "a crash doesn't count a reservation as a record" with scenarios {
  with_tool(() => {
    expect run_command("run --nodes 1", input: "apply C1 H1 A1\ncrash case/0").stdout
      .starts_with("    0  crashed  case/0, losing 0 records, and 1 in progress\n")

    input = "apply C1 H1 A1\nwait 100\napply C2 H2 A2\napply C3 H3 A1\n"
      + "crash case/0\ncrash household/0\ncrash appointment/0\n"
    expect run_command(run_one_reliable_chain, input: input) == CommandResult {
      exit_code: 1,
      stdout: "   14  accepted #1 (C1 H1 A1)\n"
        + "  100  crashed  case/0, losing 1 record, and 2 in progress\n"
        + "  100  crashed  household/0, losing 1 record\n"
        + "  100  crashed  appointment/0, losing 1 record\n",
      stderr: "replicas: household/0 can't be rebuilt, because crashes overlapped in all three indexes\n",
    }
  })
}

test "crashes that overlap in all three indexes exit with 1" with scenarios {
  with_tool(() => {
    outcome = run_command("run", input: "crash case/0\ncrash household/1\ncrash appointment/2")
    expect outcome.exit_code == 1
    expect outcome.stderr
      == "replicas: household/1 can't be rebuilt, because crashes overlapped in all three indexes\n"
  })
}

test "bad input exits with 2 before anything is played" with scenarios {
  with_tool(() => {
    expect run_command("run", input: "show\n\nwait")
      == CommandResult { exit_code: 2, stderr: "replicas: line 3: expected wait TICKS\n" }
    expect run_command("run x")
      == CommandResult { exit_code: 2, stderr: "replicas: \"x\": no such file or folder\n" }
    expect run_command("run", input: "show\n".repeat(11) + "wait").stderr
      == "replicas: line 12: expected wait TICKS\n"
    expect run_command("run", input: concat(["show\n", [0xFF]])) == CommandResult {
      exit_code: 2,
      stderr: "replicas: \"standard input\": it isn't UTF-8 text\n",
    }

    for option in ["--nodes 0", "--loss 100", "--repeats 51", "--unique name"] {
      expect run_command("run morning.txt {option}").exit_code == 2
    }
  })
}

test "a script with a control character is refused whole" with scenarios {
  (input, line) = each(
    ("# morning\rapply C1 H1 A1\r", 1),
    ("apply C1 H1 A1\n\napply C2 H2 A1\u{1}\nfile C3\n", 3),
    ("apply C1 H1 A1\n# a note\u{9b}\n", 2),
  )

  stderr = "replicas: line {line}: there's a control character, other than a tab, LF or CR LF\n"
  with_tool(() => {
    expect run_command("run", input: input) == CommandResult { exit_code: 2, stderr }
  })
}

test "a script may have tabs and CR LF" with scenarios {
  script = ["# morning\r", "apply\tC1\tH1\tA1\r", "settle\r", "find case C1"]
  expect_printed("run", script, [
    "   14  accepted #1 (C1 H1 A1)",
    "   17  lookup   case C1: #1 (C1 H1 A1)",
    "1 accepted and 0 rejected.",
  ])
}

const nodes_refusal = CommandResult {
  exit_code: 2,
  stderr: "replicas: --nodes: must be from 1 to 1,000,000 (see --help)\n",
}

test "--nodes is refused with its range, unless it's a number in that range" with scenarios {
  value =
    each("0", "-1", "1000001", "300000000", "99999999999999999999", "1e6", "1,000", "2.5", "x", "")
  with_tool(() => {
    expect run_command("{each("random", "run")} --nodes={value}") == nodes_refusal
  })
}

// Keys are compared exactly, so two of these differ only in their case.
const few_keys: List<Text> = ["k", "K", "k#"]

type Choice = Int where 0 <= it <= 2
type Action = apply(Choice, Choice, Choice) | crash(Index, node: u8) | wait(ticks: u8)
type Actions = List<Action> where it.size <= 30
type FewNodes = Int where 1 <= it <= 5

data WrittenScript {
  lines: List<Text> = [],        // Each ends with its LF.
  forms: List<List<Text>> = [],  // The three keys of each application.
  victims: Set<Text> = Set(),    // The nodes that crash.
}

// If no index is spared, a run may stop for a lost partition. Short waits make that likelier.
fn write_script(
  actions: Actions,
  nodes: FewNodes,
  spared: Index?,
  longest_wait: u8 = 31,
) -> WrittenScript {
  var script = WrittenScript {}
  for action in actions {
    match action {
      :apply(case, household, appointment) => {
        keys = [case, household, appointment].map(choice => few_keys[choice])
        script.lines.push("apply {keys.join(" ")}\n")
        script.forms.push(keys)
      }
      :crash(index, node) => if index != spared {
        victim = "{index.name}/{Int(node) % nodes}"
        script.lines.push("crash {victim}\n")
        script.victims.add(victim)
      }
      :wait(ticks) => script.lines.push("wait {Int(ticks) % (Int(longest_wait) + 1)}\n")
    }
  }

  script
}

fn find_every_key() -> Text {
  Index.all.flat_map(index => few_keys.map(key => "find {index.name} {key}\n")).join("")
}

// The rest of each line that has this word after its tick. Only a tick has two spaces after it, so
// the summary is never taken for an event.
fn lines_of(output: Str, word: Str) -> List<Text> {
  output.lines()
    .filter_map(line => line.trim_start().cut_text("  ").1)
    .map(event => event.words().list())
    .filter(words => words.first() == word)
    .map(words => words[1..].join(" "))
}

fn listed(items: [Text]) -> Text {
  if items.is_empty() { "nothing" } else { items.join(", ") }
}

// Judges a run by its output alone. `forms` has the three keys of each application in its script.
fn check_printed_run(output: Str, forms: [List<Text>], unique_indexes: [Index]) {
  names = List.filled_by(forms.size, n => "#{n + 1} ({forms[n].join(" ")})")
  (acceptances, rejections) = (lines_of(output, "accepted"), lines_of(output, "rejected"))
  accepted = List.filled_by(forms.size, n => n).filter(n => acceptances.has(names[n]))
  expect output.contains("{accepted.size} accepted and {forms.size - accepted.size} rejected.\n")
  expect acceptances.size == accepted.size
  expect rejections.size == forms.size - accepted.size

  for n, keys in forms {
    clashes = unique_indexes.flat_map(index => {
      key = keys[Int(index)]
      holders = accepted.filter(other => other != n and forms[other][Int(index)] == key)
      holders.map(holder => "{names[n]}: {index.key_name} {key} belongs to #{holder + 1}")
    })

    expect if accepted.has(n) {
      clashes.is_empty()
    } else {
      clashes.any(one => rejections.has(one))
    }
  }

  expect lines_of(output, "lookup") == Index.all.flat_map(index => few_keys.map(key => {
    found = accepted.filter(n => forms[n][Int(index)] == key)
    "{index.name} {key}: {listed(found.map(n => names[n]))}"
  }))

  for index in Index.all {
    nodes = lines_of(output, "node").filter(line => line.starts_with(index.name))
    held = nodes.flat_map(line => (line.cut(' ').1 else "").split(',').map(item => "{item.trim()}"))
    expect held.filter(item => item != "nothing").sorted()
      == accepted.map(n => "{names[n]} filed").sorted()
  }
}

test "what a script prints keeps the spec's rules" (
  actions: Actions,
  nodes: FewNodes,
  spared: Index,
  unique_indexes: List<Index>,
  seed: Int,
) with scenarios {
  script = write_script(actions, nodes, spared, longest_wait: 255)
  input = "{script.lines.join("")}settle\nshow\n{find_every_key()}"
  flags = unique_indexes.map(index => " --unique {index.name}").join("")
  with_tool(() => {
    outcome = run_command("run --nodes {nodes} --seed {seed}{flags}", input: input)
    expect outcome.exit_code == 0
    check_printed_run(outcome.stdout, script.forms, or_default(unique_indexes))
    rebuilt = lines_of(outcome.stdout, "rebuilt").map(line => "{line.cut(' ').0}")
    expect Set.of(rebuilt) == script.victims
  })
}

test "a request waits for the verdict, and only the first one counts" with scenarios {
  script = [
    "apply C1 H1 A1",
    "withdraw #1",
    "withdraw #1",
    "settle",
    "withdraw #1",
    "show",
  ]

  expect_printed("run --no-ticks --nodes 1", script, [
    "ignored  withdraw #1: asked already",
    "accepted #1 (C1 H1 A1)",
    "withdrew #1 (C1 H1 A1)",
    "ignored  withdraw #1: asked already",
    "node     case/0: nothing",
    "node     household/0: nothing",
    "node     appointment/0: nothing",
    "1 accepted (1 later withdrawn) and 0 rejected.",
  ])
}

test "a request for a rejected application is ignored" with scenarios {
  script = [
    "apply C1 H1 A1",
    "settle",
    "apply C2 H2 A1",
    "withdraw #2",
    "settle",
    "withdraw #2",
    "withdraw #1",
    "settle",
    "crash case/0",
    "settle",
    "find case C2",
    "find appointment A1",
  ]

  expect_printed("run --no-ticks --nodes 1 --loss 50 --repeats 50", script, [
    "accepted #1 (C1 H1 A1)",
    "rejected #2 (C2 H2 A1): appointment reference A1 belongs to #1",
    "ignored  withdraw #2: it was rejected",
    "ignored  withdraw #2: asked already",
    "withdrew #1 (C1 H1 A1)",
    "crashed  case/0, losing 0 records",
    "rebuilt  case/0 with 0 records",
    "lookup   case C2: nothing",
    "lookup   appointment A1: nothing",
    "1 accepted (1 later withdrawn) and 1 rejected.",
  ])
}

test "a withdrawal survives crashes, and its record isn't rebuilt" with scenarios {
  script = [
    "apply C1 H1 A1",
    "settle",
    "apply C2 H2 A2",
    "settle",
    "crash case/0",
    "crash household/0",
    "withdraw #1",
    "settle",
    "crash household/0",
    "crash appointment/0",
    "settle",
    "show",
  ]

  expect_printed("run --no-ticks --nodes 1 --loss 30", script, [
    "accepted #1 (C1 H1 A1)",
    "accepted #2 (C2 H2 A2)",
    "crashed  case/0, losing 2 records",
    "crashed  household/0, losing 2 records",
    "rebuilt  household/0 with 2 records",
    "rebuilt  case/0 with 2 records",
    "withdrew #1 (C1 H1 A1)",
    "crashed  household/0, losing 1 record",
    "crashed  appointment/0, losing 1 record",
    "rebuilt  household/0 with 1 record",
    "rebuilt  appointment/0 with 1 record",
    "node     case/0: #2 (C2 H2 A2) filed",
    "node     household/0: #2 (C2 H2 A2) filed",
    "node     appointment/0: #2 (C2 H2 A2) filed",
    "2 accepted (1 later withdrawn) and 0 rejected.",
  ])
}

test "a script can't withdraw what it hasn't handed in yet" with scenarios {
  with_tool(() => {
    expect run_command("run", input: "apply C1 H1 A1\nwithdraw #1\nwithdraw #2\napply C2 H2 A2\n")
      == CommandResult {
        exit_code: 2,
        stderr: "replicas: line 3: no earlier apply has that number\n",
      }
  })
}

test "a copy that's leaving is listed, and counts as in progress" with scenarios {
  script = ["apply C1 H1 A1", "settle", "withdraw #1", "show", "crash case/0"]
  with_tool(() => {
    output = run_command(run_one_reliable_chain, input: script.join("\n")).stdout
    expect output.contains("node     case/0: #1 (C1 H1 A1) leaving\n")
    expect output.contains("crashed  case/0, losing 0 records, and 1 in progress\n")
    expect output.contains("withdrew #1 (C1 H1 A1)\n")
  })
}

test "a withdrawal frees its keys, and leaves others under the same key alone" with scenarios {
  script = [
    "apply C1 H1 A1",
    "settle",
    "apply C2 H1 A2",
    "settle",
    "withdraw #1",
    "settle",
    "find case C1",
    "find household H1",
    "find appointment A1",
    "apply C3 H3 A1",
    "settle",
    "apply C4 H4 A1",
    "settle",
    "find appointment A1",
  ]

  expect_printed("run --no-ticks", script, [
    "accepted #1 (C1 H1 A1)",
    "accepted #2 (C2 H1 A2)",
    "withdrew #1 (C1 H1 A1)",
    "lookup   case C1: nothing",
    "lookup   household H1: #2 (C2 H1 A2)",
    "lookup   appointment A1: nothing",
    "accepted #3 (C3 H3 A1)",
    "rejected #4 (C4 H4 A1): appointment reference A1 belongs to #3",
    "lookup   appointment A1: #3 (C3 H3 A1)",
    "3 accepted (1 later withdrawn) and 1 rejected.",
  ])
}

test "an appointment can be moved, and moved back, on a bad network" with scenarios {
  script = [
    "apply C1 H1 A1",
    "settle",
    "withdraw #1",
    "apply C1 H1 A2",
    "settle",
    "withdraw #2",
    "apply C1 H1 A1",
    "settle",
    "find household H1",
    "find appointment A2",
  ]

  expect_printed("run --no-ticks --loss 60 --repeats 50 --seed 7", script, [
    "accepted #1 (C1 H1 A1)",
    "withdrew #1 (C1 H1 A1)",
    "accepted #2 (C1 H1 A2)",
    "withdrew #2 (C1 H1 A2)",
    "accepted #3 (C1 H1 A1)",
    "lookup   household H1: #3 (C1 H1 A1)",
    "lookup   appointment A2: nothing",
    "3 accepted (2 later withdrawn) and 0 rejected.",
  ])
}

test "a withdrawal frees whichever keys are declared unique" with scenarios {
  script = [
    "apply C1 H1 A1",
    "settle",
    "apply C1 H2 A1",
    "settle",
    "withdraw #1",
    "apply C3 H1 A3",
    "settle",
    "find case C1",
    "find appointment A1",
    "find household H1",
  ]

  expect_printed("run --no-ticks --unique household", script, [
    "accepted #1 (C1 H1 A1)",
    "accepted #2 (C1 H2 A1)",
    "withdrew #1 (C1 H1 A1)",
    "accepted #3 (C3 H1 A3)",
    "lookup   case C1: #2 (C1 H2 A1)",
    "lookup   appointment A1: #2 (C1 H2 A1)",
    "lookup   household H1: #3 (C3 H1 A3)",
    "3 accepted (1 later withdrawn) and 0 rejected.",
  ])
}

test "a key passes down a line of applications that were all handed in at once" with scenarios {
  script = [1, 2, 3].flat_map(n => ["apply C{n} H{n} A", "withdraw #{n}"])
  lines = [1, 2, 3].flat_map(n => ["accepted #{n} (C{n} H{n} A)", "withdrew #{n} (C{n} H{n} A)"])
  expect_printed(
    "run --no-ticks --seed {each(1..=5)} --loss {each(0, 70)} --repeats 50",
    script.map(line => line[..]),
    (lines + ["3 accepted (3 later withdrawn) and 0 rejected."]).map(line => line[..]),
  )
}

test "--withdrawals is from 0 to the number of applications" with scenarios {
  with_tool(() => {
    for withdrawals in [-1, 6] {
      outcome = run_command("random --applications 5 --withdrawals {withdrawals}")
      expect outcome.exit_code == 2 and outcome.stdout == ""
      expect outcome.stderr.contains("--withdrawals")
    }

    for withdrawals in [0, 5] {
      output = run_command("random --applications 5 --withdrawals {withdrawals}").stdout
      expect lines_of(output, "withdrew").size + lines_of(output, "ignored").size == withdrawals
    }
  })
}

test "the case index answers for a household node, until that's rebuilt" with scenarios {
  script = [
    "apply C1 H1 A1",
    "settle",
    "apply C3 H1 A2",
    "settle",
    "crash household/0",
    "find household H1",
    "settle",
    "find household H1",
  ]

  expect_printed("run --no-ticks", script, [
    "accepted #1 (C1 H1 A1)",
    "accepted #2 (C3 H1 A2)",
    "crashed  household/0, losing 2 records",
    "lookup   household H1 via case: #1 (C1 H1 A1), #2 (C3 H1 A2)",
    "rebuilt  household/0 with 2 records",
    "lookup   household H1: #1 (C1 H1 A1), #2 (C3 H1 A2)",
    "2 accepted and 0 rejected.",
  ])
}

test "another index answers only for the keys of the node that's rebuilding" with scenarios {
  script = [
    "apply C1 H1 A1",
    "settle",
    "apply C2 H2 A2",
    "settle",
    "apply C3 H3 A3",
    "settle",
    "crash case/2",
    "find case C2",
    "find case C4",
    "find case C3",
    "find case C5",
    "find household H2",
  ]

  expect_printed("run --no-ticks --loss 60", script, [
    "accepted #1 (C1 H1 A1)",
    "accepted #2 (C2 H2 A2)",
    "accepted #3 (C3 H3 A3)",
    "crashed  case/2, losing 2 records",
    "lookup   case C2 via household: #2 (C2 H2 A2)",
    "lookup   case C4 via household: nothing",
    "lookup   case C3: #3 (C3 H3 A3)",
    "lookup   case C5: nothing",
    "lookup   household H2: #2 (C2 H2 A2)",
    "rebuilt  case/2 with 2 records",
    "3 accepted and 0 rejected.",
  ])
}

test "a key that another index answers for is still of its own kind, and is compared exactly"
    with scenarios {
  script = [
    "apply X Y Z",
    "settle",
    "apply Y Z X",
    "settle",
    "apply Z X Y",
    "settle",
    "crash appointment/0",
    "find appointment X",
    "find appointment x",
    "settle",
    "crash household/0",
    "find household X",
    "settle",
    "crash case/0",
    "find case X",
  ]

  expect_printed("run --no-ticks --nodes 1", script, [
    "accepted #1 (X Y Z)",
    "accepted #2 (Y Z X)",
    "accepted #3 (Z X Y)",
    "crashed  appointment/0, losing 3 records",
    "lookup   appointment X via case: #2 (Y Z X)",
    "lookup   appointment x via case: nothing",
    "rebuilt  appointment/0 with 3 records",
    "crashed  household/0, losing 3 records",
    "lookup   household X via case: #3 (Z X Y)",
    "rebuilt  household/0 with 3 records",
    "crashed  case/0, losing 3 records",
    "lookup   case X via household: #1 (X Y Z)",
    "rebuilt  case/0 with 3 records",
    "3 accepted and 0 rejected.",
  ])
}

test "an answer from another index gathers its nodes' records, in order" with scenarios {
  script = [
    "apply C1 H3 A1",
    "settle",
    "apply C1 H2 A2",
    "settle",
    "apply C1 H1 A3",
    "settle",
    "apply C2 H2 A4",
    "settle",
    "apply C1 H6 A5",
    "settle",
    "crash case/2",
    "find case C1",
  ]

  expect_printed("run --no-ticks --unique appointment", script, [
    "accepted #1 (C1 H3 A1)",
    "accepted #2 (C1 H2 A2)",
    "accepted #3 (C1 H1 A3)",
    "accepted #4 (C2 H2 A4)",
    "accepted #5 (C1 H6 A5)",
    "crashed  case/2, losing 5 records",
    "lookup   case C1 via household: #1 (C1 H3 A1), #2 (C1 H2 A2), #3 (C1 H1 A3), #5 (C1 H6 A5)",
    "rebuilt  case/2 with 5 records",
    "5 accepted and 0 rejected.",
  ])
}

test "another index doesn't show what was withdrawn" with scenarios {
  script = [
    "apply C1 H1 A1",
    "settle",
    "withdraw #1",
    "settle",
    "apply C1 H1 A2",
    "settle",
    "crash appointment/0",
    "find appointment A1",
    "find appointment A2",
  ]

  expect_printed("run --no-ticks --nodes 1", script, [
    "accepted #1 (C1 H1 A1)",
    "withdrew #1 (C1 H1 A1)",
    "accepted #2 (C1 H1 A2)",
    "crashed  appointment/0, losing 1 record",
    "lookup   appointment A1 via case: nothing",
    "lookup   appointment A2 via case: #2 (C1 H1 A2)",
    "rebuilt  appointment/0 with 1 record",
    "2 accepted (1 later withdrawn) and 0 rejected.",
  ])
}

test "an answer from another index sends no packet, and takes no time" with scenarios {
  script = ["wait 7", "crash case/0", "find case C1", "wait 30", "find case C1"]
  expect_printed("{run_one_reliable_chain} --trace", script, [
    "    7  crashed  case/0, losing 0 records",
    "    7  lookup   case C1 via household: nothing",
    "   11    case/0 -> household/0: ask for copies",
    "   12    household/0 -> case/0: answer with 0 records",
    "   12  rebuilt  case/0 with 0 records",
    "   37  lookup   case C1: nothing",
    "0 accepted and 0 rejected.",
  ])
}

test "with no index to answer, a lookup has to be asked again, and names none" with scenarios {
  input = "apply C1 H1 A1\nsettle\ncrash case/0\ncrash household/0\nfind case C1\n"
    + "crash appointment/0\nfind case C1"
  with_tool(() => {
    expect lines_of(run_command(run_one_reliable_chain, input: input).stdout, "lookup")
      == ["case C1 via appointment: #1 (C1 H1 A1)", "case C1: not known yet, ask again"]
  })
}

test "lookups change no other line of a run" (actions: Actions, nodes: FewNodes, seed: Int)
    with scenarios {
  lines = write_script(actions, nodes, spared: none).lines
  command = "run --nodes {nodes} --seed {seed} --trace"
  with_tool(() => {
    plain = run_command(command, input: lines.join(""))
    curious = run_command(command, input: lines.join(find_every_key()))
    others = curious.stdout.lines().filter(line => not line.contains("  lookup   "))
    expect CommandResult { ..curious, stdout: others.map(line => "{line}\n").join("") } == plain
  })
}

test "a pasted no-break space is no part of a key, but a zero-width space is" with scenarios {
  script = [
    "apply C1 H1 A1\u{a0}",
    "settle",
    "apply C2 H2 A1",
    "settle",
    "apply C3 H3 A1\u{200b}",
    "settle",
    "find appointment \u{202f}A1",
  ]

  expect_printed("run --no-ticks", script, [
    "accepted #1 (C1 H1 A1)",
    "rejected #2 (C2 H2 A1): appointment reference A1 belongs to #1",
    "accepted #3 (C3 H3 A1\u{200b})",
    "lookup   appointment A1: #1 (C1 H1 A1)",
    "2 accepted and 1 rejected.",
  ])
}

test "any kind of space separates words, may indent a comment, and ends no line" with scenarios {
  finds = other_spaces.char_list().map(space => "find{space}case{space}C1{space}\n").join("")
  script = [
    "\u{3000}# a note\u{2028}apply C9 H9 A9",
    "\u{a0}apply\u{a0}C1\u{2003}H1\u{2029}A1",
    "settle\u{205f}",
    finds,
  ]

  expect_printed("run --no-ticks", script, [
    "accepted #1 (C1 H1 A1)",
    List.filled(18, "lookup   case C1: #1 (C1 H1 A1)").join("\n"),
    "1 accepted and 0 rejected.",
  ])
}

test "a no-break space inside a key makes it two words" with scenarios {
  with_tool(() => {
    expect run_command("run", input: "# a note\u{2028}still line 1\napply C1 H1 A\u{a0}1\n")
      == CommandResult {
        exit_code: 2,
        stderr: "replicas: line 2: expected apply CASE HOUSEHOLD APPOINTMENT\n",
      }
  })
}

test "a rejection says that its holder is withdrawn just if that line came first" with scenarios {
  script = ["apply C1 H1 A1", "settle", "apply C2 H2 A1", "withdraw #1"]
  rejected = "rejected #2 (C2 H2 A1): appointment reference A1"
  (seed, lines) = each(
    (2, "   25  {rejected} belongs to #1\n   28  withdrew #1 (C1 H1 A1)"),
    (
      3,
      "   28  withdrew #1 (C1 H1 A1)\n   28  {rejected} belonged to #1, which has been withdrawn",
    ),
  )

  expect_printed("run --seed {seed}", script, [
    "   10  accepted #1 (C1 H1 A1)",
    lines,
    "1 accepted (1 later withdrawn) and 1 rejected.",
  ])
}

test "a rejection says that its holder is withdrawn, though the key has a new one" with scenarios {
  script = [
    "apply C1 H1 A1",
    "settle",
    "apply C2 H2 A1",
    "withdraw #1",
    "apply C3 H3 A1",
    "settle",
    "apply C4 H4 A1",
  ]

  expect_printed("run --no-ticks", script, [
    "accepted #1 (C1 H1 A1)",
    "withdrew #1 (C1 H1 A1)",
    "accepted #3 (C3 H3 A1)",
    "rejected #2 (C2 H2 A1): appointment reference A1 belonged to #1, which has been withdrawn",
    "rejected #4 (C4 H4 A1): appointment reference A1 belongs to #3",
    "2 accepted (1 later withdrawn) and 2 rejected.",
  ])
}

test "a made-up day says which holders are withdrawn, for every kind of key" with scenarios {
  command = "random --no-ticks --unique {each(Index.all).name} --seed {each(1..=3)}"
  with_tool(() => {
    output = run_command("{command} --applications 400 --withdrawals 300 --crashes 10 --loss 40")
    check_holders_named(output.stdout.lines().map(line => "{line}"))
  })
}

// A case node seldom rejects late, so it takes a long day to show that.
test "a long made-up day has both kinds of rejection, for every kind of key" with scenarios {
  day = "--applications 3000 --withdrawals 3000 --crashes 100 --seed 2"
  with_tool(() => {
    output = run_command("random --no-ticks --unique {each(Index.all).name} {day}").stdout
    check_holders_named(output.lines().map(line => "{line}"))
    expect output.contains(" belongs to ") and output.contains(" belonged to ")
  })
}

test "a run that stops with two copies left doesn't say that they're lost" with scenarios {
  input = "apply C1 H1 A1\nsettle\ncrash case/0\ncrash household/0\ncrash appointment/0\n"
  with_tool(() => {
    expect run_command("run --no-ticks", input: input) == CommandResult {
      exit_code: 1,
      stdout: "accepted #1 (C1 H1 A1)\n"
        + "crashed  case/0, losing 0 records\n"
        + "crashed  household/0, losing 1 record\n"
        + "crashed  appointment/0, losing 0 records\n",
      stderr: "replicas: household/0 can't be rebuilt, because crashes overlapped in all three indexes\n",
    }
  })
}

// The nodes whose last crash has no `rebuilt` line after it. These lines have no ticks.
fn nodes_left_down(output: Str) -> Set<Text> {
  var down = Set<Text>()
  for line in output.lines() {
    match line.words().list() {
      ["crashed", node, ..] => down.add(node.trim_suffix(","))
      ["rebuilt", node, ..] => down.swap_remove(node)
      else => {}
    }
  }

  down
}

test "a run that stops gives just the reason that its own lines bear out" (
  actions: Actions,
  nodes: FewNodes,
  seed: Int,
) with scenarios {
  input = write_script(actions, nodes, spared: none).lines.join("")
  with_tool(() => {
    outcome = run_command("run --no-ticks --nodes {nodes} --seed {seed}", input: input)
    down = nodes_left_down(outcome.stdout)
    if down.is_empty() {
      expect outcome.exit_code == 0 and outcome.stderr == ""
      return
    }

    expect outcome.exit_code == 1
    expect Index.all.all(index => down.any(node => node.starts_with(index.name)))
    reason = "can't be rebuilt, because crashes overlapped in all three indexes"
    expect down.any(node => outcome.stderr == "replicas: {node} {reason}\n")
  })
}

test "a move gives up the old appointment, even if the new one is refused" with scenarios {
  script = [
    "apply C1 H1 A1",
    "settle",
    "apply C2 H2 A2",
    "settle",
    "withdraw #1",
    "apply C1 H1 A2",
    "settle",
    "find case C1",
    "find appointment A1",
    "find appointment A2",
  ]

  expect_printed("run --no-ticks", script, [
    "accepted #1 (C1 H1 A1)",
    "accepted #2 (C2 H2 A2)",
    "withdrew #1 (C1 H1 A1)",
    "rejected #3 (C1 H1 A2): appointment reference A2 belongs to #2",
    "lookup   case C1: nothing",
    "lookup   appointment A1: nothing",
    "lookup   appointment A2: #2 (C2 H2 A2)",
    "2 accepted (1 later withdrawn) and 1 rejected.",
  ])
}

test "a file may begin with a byte order mark, and a rejection names the chain's first clash"
    with scenarios {
  script = [
    "\u{feff}apply C1 H1 A1",
    "settle",
    " \u{200b}\u{2060}",
    "apply C1 H1 A1",
    "settle",
    "apply C3 H1 A1",
    "settle",
    "apply C3 H4 A4",
  ]

  lines = [
    "accepted #1 (C1 H1 A1)",
    "rejected #2 (C1 H1 A1): case number C1 belongs to #1",
    "rejected #3 (C3 H1 A1): household code H1 belongs to #1",
    "accepted #4 (C3 H4 A4)",
    "2 accepted and 2 rejected.",
  ]

  command = "run day.txt --no-ticks --unique appointment --unique household --unique case"
  expect_printed(command, [], lines, files: [("day.txt", "{script.join("\n")}\n")])
}

test "the one index that's whole answers for both of the others" with scenarios {
  script = [
    "apply C1 H1 A1",
    "settle",
    "crash case/0",
    "crash household/0",
    "find case C1",
    "find household H1",
    "find appointment A1",
    "show",
  ]

  expect_printed("run --no-ticks --nodes 1", script, [
    "accepted #1 (C1 H1 A1)",
    "crashed  case/0, losing 1 record",
    "crashed  household/0, losing 1 record",
    "lookup   case C1 via appointment: #1 (C1 H1 A1)",
    "lookup   household H1 via appointment: #1 (C1 H1 A1)",
    "lookup   appointment A1: #1 (C1 H1 A1)",
    "node     case/0 (rebuilding): nothing",
    "node     household/0 (rebuilding): nothing",
    "node     appointment/0: #1 (C1 H1 A1) filed",
    "rebuilt  household/0 with 1 record",
    "rebuilt  case/0 with 1 record",
    "1 accepted and 0 rejected.",
  ])
}

test "a node that has only a cleared copy says to ask again, just for that key" with scenarios {
  script = [
    "apply C1 H1 A1",
    "wait 14",
    "find case C1",
    "find household H1",
    "find household H2",
    "show",
  ]

  expect_printed(run_one_reliable_chain, script, [
    "   14  accepted #1 (C1 H1 A1)",
    "   14  lookup   case C1: #1 (C1 H1 A1)",
    "   14  lookup   household H1: not known yet, ask again",
    "   14  lookup   household H2: nothing",
    "   14  node     case/0: #1 (C1 H1 A1) filed",
    "   14  node     household/0: #1 (C1 H1 A1) cleared",
    "   14  node     appointment/0: #1 (C1 H1 A1) cleared",
    "1 accepted and 0 rejected.",
  ])
}

test "while a withdrawal is under way, indexes may differ and no node lists the newcomer"
    with scenarios {
  script = [
    "apply C1 H1 A1",
    "settle",
    "withdraw #1",
    "apply C2 H2 A1",
    "find case C1",
    "find appointment A1",
    "show",
  ]

  expect_printed("run --no-ticks --nodes 1", script, [
    "accepted #1 (C1 H1 A1)",
    "lookup   case C1: nothing",
    "lookup   appointment A1: #1 (C1 H1 A1)",
    "node     case/0: #1 (C1 H1 A1) leaving",
    "node     household/0: #1 (C1 H1 A1) filed",
    "node     appointment/0: #1 (C1 H1 A1) filed",
    "withdrew #1 (C1 H1 A1)",
    "accepted #2 (C2 H2 A1)",
    "2 accepted (1 later withdrawn) and 0 rejected.",
  ])
}

test "--trace prints each hop of a withdrawal" with scenarios {
  script = ["apply C1 H1 A1", "settle", "wait 3", "withdraw #1"]
  expect_printed("run --no-ticks --trace --nodes 1 --loss 0 --repeats 0", script, [
    "case/0 -> household/0: reserve #1",
    "household/0 -> appointment/0: reserve #1",
    "appointment/0 -> household/0: clear #1",
    "household/0 -> case/0: clear #1",
    "accepted #1 (C1 H1 A1)",
    "case/0 -> household/0: publish #1",
    "household/0 -> appointment/0: publish #1",
    "case/0 -> household/0: withdraw #1",
    "household/0 -> appointment/0: withdraw #1",
    "appointment/0 -> household/0: confirm withdrawal of #1",
    "household/0 -> case/0: confirm withdrawal of #1",
    "withdrew #1 (C1 H1 A1)",
    "1 accepted (1 later withdrawn) and 0 rejected.",
  ])
}

test "a withdrawal's number has to be written as the output writes it" with scenarios {
  with_tool(() => {
    expect run_command("run", input: "apply C1 H1 A1\nshow\nwithdraw #01\n")
      == CommandResult { exit_code: 2, stderr: "replicas: line 3: expected withdraw #NUMBER\n" }
  })
}

test "a made-up day has withdrawals, a move and crashes, at the ticks that its seed gives"
    with scenarios {
  lines = [
    "    1  crashed  case/2, losing 0 records, and 2 in progress",
    "    5  rebuilt  case/2 with 0 records, and 1 in progress",
    "    9  accepted #5 (C5 H5 A5)",
    "   22  accepted #2 (C2 H2 A2)",
    "   32  accepted #1 (C1 H1 A1)",
    "   41  withdrew #1 (C1 H1 A1)",
    "   49  rejected #3 (C1 H1 A2): appointment reference A2 belongs to #2",
    "   49  ignored  withdraw #3: it was rejected",
    "   57  accepted #4 (C1 H1 A4)",
    "  100  crashed  case/0, losing 0 records",
    "  103  rebuilt  case/0 with 0 records",
    "  122  accepted #8 (C8 H8 A8)",
    "  122  accepted #6 (C6 H6 A6)",
    "  128  accepted #7 (C7 H7 A7)",
    "  183  withdrew #2 (C2 H2 A2)",
    "7 accepted (2 later withdrawn) and 1 rejected.",
  ]

  expect_printed("random --applications 8 --withdrawals 3 --crashes 2 --seed 2", [], lines)
}
