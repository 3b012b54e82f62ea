// Requests to withdraw, and the keys that they free.
import server/scenarios { run_command }
import ../main { expect_printed, run_one_reliable_chain, with_tool }

test "a request waits for the verdict, and only the first one counts" with scenarios {
  script = [
    "apply C1 H1 A1",
    "withdraw #1",
    "withdraw #1",
    "settle",
    "withdraw #1",
    "show",
  ]

  expect_printed("run --no-ticks --nodes 1", script, [
    "ignored  withdraw #1: asked already",
    "accepted #1 (C1 H1 A1)",
    "withdrew #1 (C1 H1 A1)",
    "ignored  withdraw #1: asked already",
    "node     case/0: nothing",
    "node     household/0: nothing",
    "node     appointment/0: nothing",
    "1 accepted (1 later withdrawn) and 0 rejected.",
  ])
}

test "a request for a rejected application is ignored" with scenarios {
  script = [
    "apply C1 H1 A1",
    "settle",
    "apply C2 H2 A1",
    "withdraw #2",
    "settle",
    "withdraw #2",
    "withdraw #1",
    "settle",
    "crash case/0",
    "settle",
    "find case C2",
    "find appointment A1",
  ]

  expect_printed("run --no-ticks --nodes 1 --loss 50 --repeats 50", script, [
    "accepted #1 (C1 H1 A1)",
    "rejected #2 (C2 H2 A1): appointment reference A1 belongs to #1",
    "ignored  withdraw #2: it was rejected",
    "ignored  withdraw #2: asked already",
    "withdrew #1 (C1 H1 A1)",
    "crashed  case/0, losing 0 records",
    "rebuilt  case/0 with 0 records",
    "lookup   case C2: nothing",
    "lookup   appointment A1: nothing",
    "1 accepted (1 later withdrawn) and 1 rejected.",
  ])
}

test "a copy that's leaving is listed, and counts as in progress" with scenarios {
  script = ["apply C1 H1 A1", "settle", "withdraw #1", "show", "crash case/0"]
  with_tool(() => {
    output = run_command(run_one_reliable_chain, input: script.join("\n")).stdout
    expect output.contains("node     case/0: #1 (C1 H1 A1) leaving\n")
    expect output.contains("crashed  case/0, losing 0 records, and 1 in progress\n")
    expect output.contains("withdrew #1 (C1 H1 A1)\n")
  })
}

test "while a withdrawal is under way, indexes may differ and no node lists the newcomer"
    with scenarios {
  script = [
    "apply C1 H1 A1",
    "settle",
    "withdraw #1",
    "apply C2 H2 A1",
    "find case C1",
    "find appointment A1",
    "show",
  ]

  expect_printed("run --no-ticks --nodes 1", script, [
    "accepted #1 (C1 H1 A1)",
    "lookup   case C1: nothing",
    "lookup   appointment A1: #1 (C1 H1 A1)",
    "node     case/0: #1 (C1 H1 A1) leaving",
    "node     household/0: #1 (C1 H1 A1) filed",
    "node     appointment/0: #1 (C1 H1 A1) filed",
    "withdrew #1 (C1 H1 A1)",
    "accepted #2 (C2 H2 A1)",
    "2 accepted (1 later withdrawn) and 0 rejected.",
  ])
}

test "a withdrawal survives crashes, and its record isn't rebuilt" with scenarios {
  script = [
    "apply C1 H1 A1",
    "settle",
    "apply C2 H2 A2",
    "settle",
    "crash case/0",
    "crash household/0",
    "withdraw #1",
    "settle",
    "crash household/0",
    "crash appointment/0",
    "settle",
    "show",
  ]

  expect_printed("run --no-ticks --nodes 1 --loss 30", script, [
    "accepted #1 (C1 H1 A1)",
    "accepted #2 (C2 H2 A2)",
    "crashed  case/0, losing 2 records",
    "crashed  household/0, losing 2 records",
    "rebuilt  household/0 with 2 records",
    "rebuilt  case/0 with 2 records",
    "withdrew #1 (C1 H1 A1)",
    "crashed  household/0, losing 1 record",
    "crashed  appointment/0, losing 1 record",
    "rebuilt  household/0 with 1 record",
    "rebuilt  appointment/0 with 1 record",
    "node     case/0: #2 (C2 H2 A2) filed",
    "node     household/0: #2 (C2 H2 A2) filed",
    "node     appointment/0: #2 (C2 H2 A2) filed",
    "2 accepted (1 later withdrawn) and 0 rejected.",
  ])
}

test "a withdrawal frees its keys, and leaves others under the same key alone" with scenarios {
  script = [
    "apply C1 H1 A1",
    "settle",
    "apply C2 H1 A2",
    "settle",
    "withdraw #1",
    "settle",
    "find case C1",
    "find household H1",
    "find appointment A1",
    "apply C3 H3 A1",
    "settle",
    "apply C4 H4 A1",
    "settle",
    "find appointment A1",
  ]

  expect_printed("run --no-ticks", script, [
    "accepted #1 (C1 H1 A1)",
    "accepted #2 (C2 H1 A2)",
    "withdrew #1 (C1 H1 A1)",
    "lookup   case C1: nothing",
    "lookup   household H1: #2 (C2 H1 A2)",
    "lookup   appointment A1: nothing",
    "accepted #3 (C3 H3 A1)",
    "rejected #4 (C4 H4 A1): appointment reference A1 belongs to #3",
    "lookup   appointment A1: #3 (C3 H3 A1)",
    "3 accepted (1 later withdrawn) and 1 rejected.",
  ])
}

test "a withdrawal frees whichever keys are declared unique" with scenarios {
  script = [
    "apply C1 H1 A1",
    "settle",
    "apply C1 H2 A1",
    "settle",
    "withdraw #1",
    "apply C3 H1 A3",
    "settle",
    "find case C1",
    "find appointment A1",
    "find household H1",
  ]

  expect_printed("run --no-ticks --unique household", script, [
    "accepted #1 (C1 H1 A1)",
    "accepted #2 (C1 H2 A1)",
    "withdrew #1 (C1 H1 A1)",
    "accepted #3 (C3 H1 A3)",
    "lookup   case C1: #2 (C1 H2 A1)",
    "lookup   appointment A1: #2 (C1 H2 A1)",
    "lookup   household H1: #3 (C3 H1 A3)",
    "3 accepted (1 later withdrawn) and 0 rejected.",
  ])
}

test "a key passes down a line of applications that were all handed in at once" with scenarios {
  script = [1, 2, 3].flat_map(n => ["apply C{n} H{n} A", "withdraw #{n}"])
  lines = [1, 2, 3].flat_map(n => ["accepted #{n} (C{n} H{n} A)", "withdrew #{n} (C{n} H{n} A)"])
  expect_printed(
    "run --no-ticks --seed {each(1..=5)} --loss {each(0, 70)} --repeats 50",
    script.map(line => line[..]),
    (lines + ["3 accepted (3 later withdrawn) and 0 rejected."]).map(line => line[..]),
  )
}

test "an appointment can be moved, and moved back, on a bad network" with scenarios {
  script = [
    "apply C1 H1 A1",
    "settle",
    "withdraw #1",
    "apply C1 H1 A2",
    "settle",
    "withdraw #2",
    "apply C1 H1 A1",
    "settle",
    "find household H1",
    "find appointment A2",
  ]

  expect_printed("run --no-ticks --loss 60 --repeats 50 --seed 7", script, [
    "accepted #1 (C1 H1 A1)",
    "withdrew #1 (C1 H1 A1)",
    "accepted #2 (C1 H1 A2)",
    "withdrew #2 (C1 H1 A2)",
    "accepted #3 (C1 H1 A1)",
    "lookup   household H1: #3 (C1 H1 A1)",
    "lookup   appointment A2: nothing",
    "3 accepted (2 later withdrawn) and 0 rejected.",
  ])
}

test "a move gives up the old appointment, even if the new one is refused" with scenarios {
  script = [
    "apply C1 H1 A1",
    "settle",
    "apply C2 H2 A2",
    "settle",
    "withdraw #1",
    "apply C1 H1 A2",
    "settle",
    "find case C1",
    "find appointment A1",
    "find appointment A2",
  ]

  expect_printed("run --no-ticks", script, [
    "accepted #1 (C1 H1 A1)",
    "accepted #2 (C2 H2 A2)",
    "withdrew #1 (C1 H1 A1)",
    "rejected #3 (C1 H1 A2): appointment reference A2 belongs to #2",
    "lookup   case C1: nothing",
    "lookup   appointment A1: nothing",
    "lookup   appointment A2: #2 (C2 H2 A2)",
    "2 accepted (1 later withdrawn) and 1 rejected.",
  ])
}
