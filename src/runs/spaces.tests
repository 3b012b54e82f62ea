// How a script's spaces, line ends and invisible characters are read.
import server/scenarios
import ../main { expect_printed }
import ../samples { other_spaces }

test "a script may have tabs and CR LF" with scenarios {
  script = ["# morning\r", "apply\tC1\tH1\tA1\r", "settle\r", "find case C1"]
  expect_printed("run", script, [
    "   14  accepted #1 (C1 H1 A1)",
    "   17  lookup   case C1: #1 (C1 H1 A1)",
    "1 accepted and 0 rejected.",
  ])
}

test "a pasted no-break space is no part of a key, but a zero-width space is" with scenarios {
  script = [
    "apply C1 H1 A1\u{a0}",
    "settle",
    "apply C2 H2 A1",
    "settle",
    "apply C3 H3 A1\u{200b}",
    "settle",
    "find appointment \u{202f}A1",
  ]

  expect_printed("run --no-ticks", script, [
    "accepted #1 (C1 H1 A1)",
    "rejected #2 (C2 H2 A1): appointment reference A1 belongs to #1",
    "accepted #3 (C3 H3 A1\u{200b})",
    "lookup   appointment A1: #1 (C1 H1 A1)",
    "2 accepted and 1 rejected.",
  ])
}

test "any kind of space separates words, may indent a comment, and ends no line" with scenarios {
  finds = other_spaces.char_list().map(space => "find{space}case{space}C1{space}\n").join("")
  script = [
    "\u{3000}# a note\u{2028}apply C9 H9 A9",
    "\u{a0}apply\u{a0}C1\u{2003}H1\u{2029}A1",
    "settle\u{205f}",
    finds,
  ]

  expect_printed("run --no-ticks", script, [
    "accepted #1 (C1 H1 A1)",
    List.filled(18, "lookup   case C1: #1 (C1 H1 A1)").join("\n"),
    "1 accepted and 0 rejected.",
  ])
}

test "a file may begin with a byte order mark, and a rejection names the chain's first clash"
    with scenarios {
  script = [
    "\u{feff}apply C1 H1 A1",
    "settle",
    " \u{200b}\u{2060}",
    "apply C1 H1 A1",
    "settle",
    "apply C3 H1 A1",
    "settle",
    "apply C3 H4 A4",
  ]

  lines = [
    "accepted #1 (C1 H1 A1)",
    "rejected #2 (C1 H1 A1): case number C1 belongs to #1",
    "rejected #3 (C3 H1 A1): household code H1 belongs to #1",
    "accepted #4 (C3 H4 A4)",
    "2 accepted and 2 rejected.",
  ]

  command = "run day.txt --no-ticks --unique appointment --unique household --unique case"
  expect_printed(command, [], lines, files: [("day.txt", "{script.join("\n")}\n")])
}
