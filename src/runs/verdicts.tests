// Who is accepted and who is rejected, and what a rejection says of its holder.
import server/scenarios { run_command }
import ../application { Index }
import ../main { expect_printed, unique_flags, unique_or_default, with_tool }
import ./generated { Actions, FewNodes, few_keys, find_every_key, write_script }
import ./printed { check_holders_named, lines_of }

fn listed(items: [Text]) -> Text {
  if items.is_empty() { "nothing" } else { items.join(", ") }
}

// Judges a run by its output alone. `forms` has the three keys of each application in its script.
fn check_printed_run(output: Str, forms: [List<Text>], unique_indexes: [Index]) {
  names = List.filled_by(forms.size, n => "#{n + 1} ({forms[n].join(" ")})")
  (acceptances, rejections) = (lines_of(output, "accepted"), lines_of(output, "rejected"))
  accepted = List.filled_by(forms.size, n => n).filter(n => acceptances.has(names[n]))
  expect output.contains("{accepted.size} accepted and {forms.size - accepted.size} rejected.\n")
  expect acceptances.size == accepted.size
  expect rejections.size == forms.size - accepted.size

  for n, keys in forms {
    clashes = unique_indexes.flat_map(index => {
      key = keys[Int(index)]
      holders = accepted.filter(other => other != n and forms[other][Int(index)] == key)
      holders.map(holder => "{names[n]}: {index.key_name} {key} belongs to #{holder + 1}")
    })

    expect if accepted.has(n) {
      clashes.is_empty()
    } else {
      clashes.any(one => rejections.has(one))
    }
  }

  expect lines_of(output, "lookup") == Index.all.flat_map(index => few_keys.map(key => {
    found = accepted.filter(n => forms[n][Int(index)] == key)
    "{index.name} {key}: {listed(found.map(n => names[n]))}"
  }))

  for index in Index.all {
    nodes = lines_of(output, "node").filter(line => line.starts_with(index.name))
    held = nodes.flat_map(line => (line.cut(' ').1 else "").split(',').map(item => "{item.trim()}"))
    expect held.filter(item => item != "nothing").sorted()
      == accepted.map(n => "{names[n]} filed").sorted()
  }
}

test "what a script prints keeps the spec's rules" (
  actions: Actions,
  nodes: FewNodes,
  spared: Index,
  unique_indexes: List<Index>,
  seed: Int,
) with scenarios {
  script = write_script(actions, nodes, spared, longest_wait: 255)
  input = "{script.lines.join("")}settle\nshow\n{find_every_key()}"
  flags = unique_flags(unique_indexes)
  with_tool(() => {
    outcome = run_command("run --nodes {nodes} --seed {seed}{flags}", input: input)
    expect outcome.exit_code == 0
    check_printed_run(outcome.stdout, script.forms, unique_or_default(unique_indexes))
    rebuilt = lines_of(outcome.stdout, "rebuilt").map(line => "{line.cut(' ').0}")
    expect Set.of(rebuilt) == script.victims
  })
}

test "a rejection says that its holder is withdrawn just if that line came first" with scenarios {
  script = ["apply C1 H1 A1", "settle", "apply C2 H2 A1", "withdraw #1"]
  rejected = "rejected #2 (C2 H2 A1): appointment reference A1"
  (seed, lines) = each(
    (2, "   25  {rejected} belongs to #1\n   28  withdrew #1 (C1 H1 A1)"),
    (
      3,
      "   28  withdrew #1 (C1 H1 A1)\n   28  {rejected} belonged to #1, which has been withdrawn",
    ),
  )

  expect_printed("run --seed {seed}", script, [
    "   10  accepted #1 (C1 H1 A1)",
    lines,
    "1 accepted (1 later withdrawn) and 1 rejected.",
  ])
}

test "a rejection says that its holder is withdrawn, though the key has a new one" with scenarios {
  script = [
    "apply C1 H1 A1",
    "settle",
    "apply C2 H2 A1",
    "withdraw #1",
    "apply C3 H3 A1",
    "settle",
    "apply C4 H4 A1",
  ]

  expect_printed("run --no-ticks", script, [
    "accepted #1 (C1 H1 A1)",
    "withdrew #1 (C1 H1 A1)",
    "accepted #3 (C3 H3 A1)",
    "rejected #2 (C2 H2 A1): appointment reference A1 belonged to #1, which has been withdrawn",
    "rejected #4 (C4 H4 A1): appointment reference A1 belongs to #3",
    "2 accepted (1 later withdrawn) and 2 rejected.",
  ])
}

test "a made-up day says which holders are withdrawn, for every kind of key" with scenarios {
  command = "random --no-ticks --unique {each(Index.all).name} --seed {each(1..=3)}"
  with_tool(() => {
    output = run_command("{command} --applications 400 --withdrawals 300 --crashes 10 --loss 40")
    check_holders_named(output.stdout.lines().map(line => "{line}"))
  })
}

// A case node seldom rejects late, so it takes a long day to show that.
test "a long made-up day has both kinds of rejection, for every kind of key" with scenarios {
  day = "--applications 3000 --withdrawals 3000 --crashes 100 --seed 2"
  with_tool(() => {
    output = run_command("random --no-ticks --unique {each(Index.all).name} {day}").stdout
    check_holders_named(output.lines().map(line => "{line}"))
    expect output.contains(" belongs to ") and output.contains(" belonged to ")
  })
}
