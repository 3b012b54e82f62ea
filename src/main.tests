// Runs the real main on a simulated machine. The tests in runs/ use this, a subject to a file.
import server/scenarios { CommandResult, run_command }

const morning: Str = embed "../examples/morning.txt"
const morning_output: Str = embed "../examples/morning.out"

pub const run_one_reliable_chain: Str = "run --nodes 1 --loss 0 --repeats 0"

pub fn with_tool(scene: fn()) {
  scenarios.run(main, autostart: false, files: [("morning.txt", morning)], scene)
}

// The run finishes, and prints just these lines before the last one.
pub fn expect_printed(command: Str, script: [Str], lines: [Str], files: [(Str, Str)] = []) {
  last = "Every partition holds exactly the accepted records that belong there."
  with_tool(() => {
    for (name, text) in files { scenarios.write_file(name, text) }
    expect run_command(command, input: script.join("\n"))
      == CommandResult { stdout: "{lines.join("\n")}\n{last}\n" }
  })
}

pub fn unique_flags(named: [Index]) -> Text {
  named.map(index => " --unique {index.name}").join("")
}

pub fn unique_or_default(named: [Index]) -> List<Index> {
  if named.is_empty() { [:case, :appointment] } else { copy named }
}

test "the example prints its acceptances, clashes and rebuilds" with scenarios {
  with_tool(() => {
    expect run_command("run morning.txt") == CommandResult { stdout: morning_output }
    expect run_command("run", input: morning) == CommandResult { stdout: morning_output }
    expect run_command("run morning.txt --seed 2").stdout != morning_output
  })
}

test "the script in README.md prints what it shows" with scenarios {
  script = ["apply C1 H1 A1", "settle", "apply C2 H2 A1", "settle", "crash case/2", "find case C1"]
  expect_printed("run", script, [
    "   14  accepted #1 (C1 H1 A1)",
    "   28  rejected #2 (C2 H2 A1): appointment reference A1 belongs to #1",
    "   28  crashed  case/2, losing 1 record",
    "   28  lookup   case C1 via household: #1 (C1 H1 A1)",
    "   42  rebuilt  case/2 with 1 record",
    "1 accepted and 1 rejected.",
  ])
}
