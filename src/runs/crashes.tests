// Crashes, and the runs that stop because they overlap in all three indexes.
import server/scenarios { CommandResult, run_command }
import ../application { Index }
import ../main { expect_printed, run_one_reliable_chain, with_tool }
import ./generated { Actions, FewNodes, write_script }

test "a node that's rebuilding says so" with scenarios {
  with_tool(() => {
    input = "apply C1 H1 A1\nsettle\napply C2 H1 A2\ncrash household/0\nfind household H1\nshow"
    output = run_command("run --nodes 1", input: input).stdout
    expect output.contains("lookup   household H1 via case: #1 (C1 H1 A1)\n")
    expect output.contains("node     case/0: #1 (C1 H1 A1) filed, #2 (C2 H1 A2) reserved\n")
    expect output.contains("node     household/0 (rebuilding): nothing\n")
  })
}

test "a crash doesn't count a reservation as a record" with scenarios {
  with_tool(() => {
    expect run_command("run --nodes 1", input: "apply C1 H1 A1\ncrash case/0").stdout
      .starts_with("    0  crashed  case/0, losing 0 records, and 1 in progress\n")

    input = "apply C1 H1 A1\nwait 100\napply C2 H2 A2\napply C3 H3 A1\n"
      + "crash case/0\ncrash household/0\ncrash appointment/0\n"
    expect run_command(run_one_reliable_chain, input: input) == CommandResult {
      exit_code: 1,
      stdout: "   14  accepted #1 (C1 H1 A1)\n"
        + "  100  crashed  case/0, losing 1 record, and 2 in progress\n"
        + "  100  crashed  household/0, losing 1 record\n"
        + "  100  crashed  appointment/0, losing 1 record\n",
      stderr: "replicas: household/0 can't be rebuilt, because crashes overlapped in all three indexes\n",
    }
  })
}

test "crashes in all three indexes are survived if there's time to answer each" with scenarios {
  script = ["crash case/0", "wait 9", "crash household/0", "wait 9", "crash appointment/0"]
  expect_printed(run_one_reliable_chain, script, [
    "    0  crashed  case/0, losing 0 records",
    "    5  rebuilt  case/0 with 0 records",
    "    9  crashed  household/0, losing 0 records",
    "   15  rebuilt  household/0 with 0 records",
    "   18  crashed  appointment/0, losing 0 records",
    "   21  rebuilt  appointment/0 with 0 records",
    "0 accepted and 0 rejected.",
  ])
}

test "crashes that overlap in all three indexes exit with 1" with scenarios {
  with_tool(() => {
    outcome = run_command("run", input: "crash case/0\ncrash household/1\ncrash appointment/2")
    expect outcome.exit_code == 1
    expect outcome.stderr
      == "replicas: household/1 can't be rebuilt, because crashes overlapped in all three indexes\n"
  })
}

test "a run that stops with two copies left doesn't say that they're lost" with scenarios {
  input = "apply C1 H1 A1\nsettle\ncrash case/0\ncrash household/0\ncrash appointment/0\n"
  with_tool(() => {
    expect run_command("run --no-ticks", input: input) == CommandResult {
      exit_code: 1,
      stdout: "accepted #1 (C1 H1 A1)\n"
        + "crashed  case/0, losing 0 records\n"
        + "crashed  household/0, losing 1 record\n"
        + "crashed  appointment/0, losing 0 records\n",
      stderr: "replicas: household/0 can't be rebuilt, because crashes overlapped in all three indexes\n",
    }
  })
}

// The nodes whose last crash has no `rebuilt` line after it. These lines have no ticks.
fn nodes_left_down(output: Str) -> Set<Text> {
  var down = Set<Text>()
  for line in output.lines() {
    match line.words().list() {
      ["crashed", node, ..] => down.add(node.trim_suffix(","))
      ["rebuilt", node, ..] => down.swap_remove(node)
      else => {}
    }
  }

  down
}

test "a run that stops gives just the reason that its own lines bear out" (
  actions: Actions,
  nodes: FewNodes,
  seed: Int,
) with scenarios {
  input = write_script(actions, nodes, spared: none).lines.join("")
  with_tool(() => {
    outcome = run_command("run --no-ticks --nodes {nodes} --seed {seed}", input: input)
    down = nodes_left_down(outcome.stdout)
    if down.is_empty() {
      expect outcome.exit_code == 0 and outcome.stderr == ""
      return
    }

    expect outcome.exit_code == 1
    expect Index.all.all(index => down.any(node => node.starts_with(index.name)))
    reason = "can't be rebuilt, because crashes overlapped in all three indexes"
    expect down.any(node => outcome.stderr == "replicas: {node} {reason}\n")
  })
}
