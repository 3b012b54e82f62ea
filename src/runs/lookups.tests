// Lookups, and which index answers while a key's own node is rebuilding.
import server/scenarios { CommandResult, run_command }
import ../main { expect_printed, run_one_reliable_chain, with_tool }
import ./generated { Actions, FewNodes, find_every_key, write_script }
import ./printed { lines_of }

test "a node that has only a cleared copy says to ask again, just for that key" with scenarios {
  script = [
    "apply C1 H1 A1",
    "wait 14",
    "find case C1",
    "find household H1",
    "find household H2",
    "show",
  ]

  expect_printed(run_one_reliable_chain, script, [
    "   14  accepted #1 (C1 H1 A1)",
    "   14  lookup   case C1: #1 (C1 H1 A1)",
    "   14  lookup   household H1: not known yet, ask again",
    "   14  lookup   household H2: nothing",
    "   14  node     case/0: #1 (C1 H1 A1) filed",
    "   14  node     household/0: #1 (C1 H1 A1) cleared",
    "   14  node     appointment/0: #1 (C1 H1 A1) cleared",
    "1 accepted and 0 rejected.",
  ])
}

test "another index answers for a crashed node until its records are back, a few ticks later"
    with scenarios {
  script = [
    "apply C1 H1 A1",
    "wait 100",
    "crash appointment/0",
    "find appointment A1",
    "wait 10",
    "find appointment A1",
  ]

  expect_printed(run_one_reliable_chain, script, [
    "   14  accepted #1 (C1 H1 A1)",
    "  100  crashed  appointment/0, losing 1 record",
    "  100  lookup   appointment A1 via case: #1 (C1 H1 A1)",
    "  103  rebuilt  appointment/0 with 1 record",
    "  110  lookup   appointment A1: #1 (C1 H1 A1)",
    "1 accepted and 0 rejected.",
  ])
}

test "the case index answers for a household node, until that's rebuilt" with scenarios {
  script = [
    "apply C1 H1 A1",
    "settle",
    "apply C3 H1 A2",
    "settle",
    "crash household/0",
    "find household H1",
    "settle",
    "find household H1",
  ]

  expect_printed("run --no-ticks", script, [
    "accepted #1 (C1 H1 A1)",
    "accepted #2 (C3 H1 A2)",
    "crashed  household/0, losing 2 records",
    "lookup   household H1 via case: #1 (C1 H1 A1), #2 (C3 H1 A2)",
    "rebuilt  household/0 with 2 records",
    "lookup   household H1: #1 (C1 H1 A1), #2 (C3 H1 A2)",
    "2 accepted and 0 rejected.",
  ])
}

test "the one index that's whole answers for both of the others" with scenarios {
  script = [
    "apply C1 H1 A1",
    "settle",
    "crash case/0",
    "crash household/0",
    "find case C1",
    "find household H1",
    "find appointment A1",
    "show",
  ]

  expect_printed("run --no-ticks --nodes 1", script, [
    "accepted #1 (C1 H1 A1)",
    "crashed  case/0, losing 1 record",
    "crashed  household/0, losing 1 record",
    "lookup   case C1 via appointment: #1 (C1 H1 A1)",
    "lookup   household H1 via appointment: #1 (C1 H1 A1)",
    "lookup   appointment A1: #1 (C1 H1 A1)",
    "node     case/0 (rebuilding): nothing",
    "node     household/0 (rebuilding): nothing",
    "node     appointment/0: #1 (C1 H1 A1) filed",
    "rebuilt  household/0 with 1 record",
    "rebuilt  case/0 with 1 record",
    "1 accepted and 0 rejected.",
  ])
}

test "another index answers only for the keys of the node that's rebuilding" with scenarios {
  script = [
    "apply C1 H1 A1",
    "settle",
    "apply C2 H2 A2",
    "settle",
    "apply C3 H3 A3",
    "settle",
    "crash case/2",
    "find case C2",
    "find case C4",
    "find case C3",
    "find case C5",
    "find household H2",
  ]

  expect_printed("run --no-ticks --loss 60", script, [
    "accepted #1 (C1 H1 A1)",
    "accepted #2 (C2 H2 A2)",
    "accepted #3 (C3 H3 A3)",
    "crashed  case/2, losing 2 records",
    "lookup   case C2 via household: #2 (C2 H2 A2)",
    "lookup   case C4 via household: nothing",
    "lookup   case C3: #3 (C3 H3 A3)",
    "lookup   case C5: nothing",
    "lookup   household H2: #2 (C2 H2 A2)",
    "rebuilt  case/2 with 2 records",
    "3 accepted and 0 rejected.",
  ])
}

test "a key that another index answers for is still of its own kind, and is compared exactly"
    with scenarios {
  script = [
    "apply X Y Z",
    "settle",
    "apply Y Z X",
    "settle",
    "apply Z X Y",
    "settle",
    "crash appointment/0",
    "find appointment X",
    "find appointment x",
    "settle",
    "crash household/0",
    "find household X",
    "settle",
    "crash case/0",
    "find case X",
  ]

  expect_printed("run --no-ticks --nodes 1", script, [
    "accepted #1 (X Y Z)",
    "accepted #2 (Y Z X)",
    "accepted #3 (Z X Y)",
    "crashed  appointment/0, losing 3 records",
    "lookup   appointment X via case: #2 (Y Z X)",
    "lookup   appointment x via case: nothing",
    "rebuilt  appointment/0 with 3 records",
    "crashed  household/0, losing 3 records",
    "lookup   household X via case: #3 (Z X Y)",
    "rebuilt  household/0 with 3 records",
    "crashed  case/0, losing 3 records",
    "lookup   case X via household: #1 (X Y Z)",
    "rebuilt  case/0 with 3 records",
    "3 accepted and 0 rejected.",
  ])
}

test "an answer from another index gathers its nodes' records, in order" with scenarios {
  script = [
    "apply C1 H3 A1",
    "settle",
    "apply C1 H2 A2",
    "settle",
    "apply C1 H1 A3",
    "settle",
    "apply C2 H2 A4",
    "settle",
    "apply C1 H6 A5",
    "settle",
    "crash case/2",
    "find case C1",
  ]

  expect_printed("run --no-ticks --unique appointment", script, [
    "accepted #1 (C1 H3 A1)",
    "accepted #2 (C1 H2 A2)",
    "accepted #3 (C1 H1 A3)",
    "accepted #4 (C2 H2 A4)",
    "accepted #5 (C1 H6 A5)",
    "crashed  case/2, losing 5 records",
    "lookup   case C1 via household: #1 (C1 H3 A1), #2 (C1 H2 A2), #3 (C1 H1 A3), #5 (C1 H6 A5)",
    "rebuilt  case/2 with 5 records",
    "5 accepted and 0 rejected.",
  ])
}

test "another index doesn't show what was withdrawn" with scenarios {
  script = [
    "apply C1 H1 A1",
    "settle",
    "withdraw #1",
    "settle",
    "apply C1 H1 A2",
    "settle",
    "crash appointment/0",
    "find appointment A1",
    "find appointment A2",
  ]

  expect_printed("run --no-ticks --nodes 1", script, [
    "accepted #1 (C1 H1 A1)",
    "withdrew #1 (C1 H1 A1)",
    "accepted #2 (C1 H1 A2)",
    "crashed  appointment/0, losing 1 record",
    "lookup   appointment A1 via case: nothing",
    "lookup   appointment A2 via case: #2 (C1 H1 A2)",
    "rebuilt  appointment/0 with 1 record",
    "2 accepted (1 later withdrawn) and 0 rejected.",
  ])
}

test "with no index to answer, a lookup has to be asked again, and names none" with scenarios {
  input = "apply C1 H1 A1\nsettle\ncrash case/0\ncrash household/0\nfind case C1\n"
    + "crash appointment/0\nfind case C1"
  with_tool(() => {
    expect lines_of(run_command(run_one_reliable_chain, input: input).stdout, "lookup")
      == ["case C1 via appointment: #1 (C1 H1 A1)", "case C1: not known yet, ask again"]
  })
}

test "an answer from another index sends no packet, and takes no time" with scenarios {
  script = ["wait 7", "crash case/0", "find case C1", "wait 30", "find case C1"]
  expect_printed("{run_one_reliable_chain} --trace", script, [
    "    7  crashed  case/0, losing 0 records",
    "    7  lookup   case C1 via household: nothing",
    "   11    case/0 -> household/0: ask for copies",
    "   12    household/0 -> case/0: answer with 0 records",
    "   12  rebuilt  case/0 with 0 records",
    "   37  lookup   case C1: nothing",
    "0 accepted and 0 rejected.",
  ])
}

test "lookups change no other line of a run" (actions: Actions, nodes: FewNodes, seed: Int)
    with scenarios {
  lines = write_script(actions, nodes, spared: none).lines
  command = "run --nodes {nodes} --seed {seed} --trace"
  with_tool(() => {
    plain = run_command(command, input: lines.join(""))
    curious = run_command(command, input: lines.join(find_every_key()))
    others = curious.stdout.lines().filter(line => not line.contains("  lookup   "))
    expect CommandResult { ..curious, stdout: others.map(line => "{line}\n").join("") } == plain
  })
}
