// Bad options and bad scripts, which exit with 2.
import server/scenarios { CommandResult, run_command }
import ../main { with_tool }
import ./printed { lines_of }

test "bad input exits with 2 before anything is played" with scenarios {
  with_tool(() => {
    expect run_command("run", input: "show\n\nwait")
      == CommandResult { exit_code: 2, stderr: "replicas: line 3: expected wait TICKS\n" }
    expect run_command("run x")
      == CommandResult { exit_code: 2, stderr: "replicas: \"x\": no such file or folder\n" }
    expect run_command("run", input: "show\n".repeat(11) + "wait").stderr
      == "replicas: line 12: expected wait TICKS\n"
    expect run_command("run", input: concat(["show\n", [0xFF]])) == CommandResult {
      exit_code: 2,
      stderr: "replicas: \"standard input\": it isn't UTF-8 text\n",
    }

    for option in ["--nodes 0", "--loss 100", "--repeats 51", "--unique name"] {
      expect run_command("run morning.txt {option}").exit_code == 2
    }
  })
}

test "a script with a control character is refused whole" with scenarios {
  (input, line) = each(
    ("# morning\rapply C1 H1 A1\r", 1),
    ("apply C1 H1 A1\n\napply C2 H2 A1\u{1}\nfile C3\n", 3),
    ("apply C1 H1 A1\n# a note\u{9b}\n", 2),
  )

  stderr = "replicas: line {line}: there's a control character, other than a tab, LF or CR LF\n"
  with_tool(() => {
    expect run_command("run", input: input) == CommandResult { exit_code: 2, stderr }
  })
}

test "a no-break space inside a key makes it two words" with scenarios {
  with_tool(() => {
    expect run_command("run", input: "# a note\u{2028}still line 1\napply C1 H1 A\u{a0}1\n")
      == CommandResult {
        exit_code: 2,
        stderr: "replicas: line 2: expected apply CASE HOUSEHOLD APPOINTMENT\n",
      }
  })
}

test "a script can't withdraw what it hasn't handed in yet" with scenarios {
  with_tool(() => {
    expect run_command("run", input: "apply C1 H1 A1\nwithdraw #1\nwithdraw #2\napply C2 H2 A2\n")
      == CommandResult {
        exit_code: 2,
        stderr: "replicas: line 3: no earlier apply has that number\n",
      }
  })
}

test "a withdrawal's number has to be written as the output writes it" with scenarios {
  with_tool(() => {
    expect run_command("run", input: "apply C1 H1 A1\nshow\nwithdraw #01\n")
      == CommandResult { exit_code: 2, stderr: "replicas: line 3: expected withdraw #NUMBER\n" }
  })
}

const nodes_refusal = CommandResult {
  exit_code: 2,
  stderr: "replicas: --nodes: must be from 1 to 1,000,000 (see --help)\n",
}

test "--nodes is refused with its range, unless it's a number in that range" with scenarios {
  value =
    each("0", "-1", "1000001", "300000000", "99999999999999999999", "1e6", "1,000", "2.5", "x", "")
  with_tool(() => {
    expect run_command("{each("random", "run")} --nodes={value}") == nodes_refusal
  })
}

test "--withdrawals is from 0 to the number of applications" with scenarios {
  with_tool(() => {
    for withdrawals in [-1, 6] {
      outcome = run_command("random --applications 5 --withdrawals {withdrawals}")
      expect outcome.exit_code == 2 and outcome.stdout == ""
      expect outcome.stderr.contains("--withdrawals")
    }

    for withdrawals in [0, 5] {
      output = run_command("random --applications 5 --withdrawals {withdrawals}").stdout
      expect lines_of(output, "withdrew").size + lines_of(output, "ignored").size == withdrawals
    }
  })
}
