// The command line, and the exit code for each way that a run can end.
import cli
import io
import ./application { Index }
import ./audit
import ./event { Event, Observer }
import ./layout { Layout, NodeCount }
import ./network { Faults, LossPercent, RepeatPercent }
import ./script
import ./simulator { PartitionLost, Simulator }
import ./workload { Workload }

// Simulates a benefits office whose three indexes are also its three replicas.
data Options {
  nodes: NodeCount = 3,         // how many nodes each index is spread over
  unique_indexes: List<Index>,  // declare an index's keys unique, in place of case and appointment
  seed: Int = 1,                // the same seed repeats the same run
  loss: LossPercent = 10,       // how many packets are lost
  repeats: RepeatPercent = 5,   // how many packets arrive again
  trace: Bool,                  // print every packet
  no_ticks: Bool,               // leave out each line's tick, to compare runs
  command: Command,
}

type Command =
  | run(script: cli.File?)  // play a script from a file, or from standard input
  | random(Workload)        // make up applications, withdrawals and crashes

Options is cli.Cli {
  unique_indexes as "--unique",
  loss as "--loss PERCENT",
  repeats as "--repeats PERCENT",
  command as "COMMAND"
}

type Printer { shows_ticks: Bool }

Printer is Observer {
  fn note(self, tick: i128, event: Event) {
    if @shows_ticks {
      Console.print("{"{tick}".pad_start(5)}  {event.describe()}")
    } else {
      Console.print(event.describe().trim_start())
    }
  }
}

fn run(options: Options) {
  layout = Layout {
    nodes_per_index: options.nodes,
    unique: if options.unique_indexes.is_empty() {
      [:case, :appointment]
    } else {
      options.unique_indexes
    },
  }

  faults = Faults { seed: options.seed, loss: options.loss, repeats: options.repeats }
  var simulator = Simulator(layout, faults, traces_packets: options.trace)
  with Observer = Printer { shows_ticks: not options.no_ticks } {
    match options.command {
      :run(file) => script.parse(read_script(file?.path()), layout).play(edit simulator)
      :random(workload) => workload.play(options.seed, edit simulator)
    }

    simulator.settle()
  }

  tally = audit.audit(simulator.cluster, simulator.office.reports) catch violation {
    panic("the audit found {violation}")
  }

  withdrawn = if tally.withdrawn == 0 { "" } else { " ({tally.withdrawn} later withdrawn)" }
  Console.print("{tally.accepted} accepted{withdrawn} and {tally.rejected} rejected.")
  Console.print("Every partition holds exactly the accepted records that belong there.")
}

fn read_script(path: Path?) -> Text {
  input = io.reader_or_stdin(path)
  name = copy input.name
  input.read_all().into_text() else fail io.Error { path: name, reason: :not_utf8 }
}

// cli gives NodeCount's range only for a value that it can read as an Int.
fn with_node_range(take error: cli.Error) -> cli.Error {
  if error.name.unquoted() != "--nodes" or error.reason is not (:bad_number | :invalid) {
    return error
  }

  cli.invalid("replicas", "--nodes: must be from 1 to 1,000,000")
}

fn main() -> u8 {
  options = cli.read<Options>("replicas") catch e { return cli.report(with_node_range(e)) }
  run(options) catch e {
    return match e {
      PartitionLost(lost) => io.report(
        1,
        "replicas: {lost.id} can't be rebuilt, because crashes overlapped in all three indexes",
      )
      script.InvalidLine(line) =>
        io.report(2, "replicas: line {line.number}: {line.problem.message}")
      io.Error(reason) => io.report(2, "replicas: {reason}")
    }
  }

  0
}
