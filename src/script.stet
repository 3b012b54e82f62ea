// The commands that drive a simulation, one to a line.
import unicode
import ./application { Application, Index }
import ./layout { Layout, NodeId }
import ./simulator { Simulator }

pub type Command =
  | apply(receipt: Int)
  | withdraw(receipt: Int)
  | crash(NodeId)
  | find(Index, key: Text)
  | wait(ticks: u64)
  | settle
  | show

// The applications are in the order of their receipts, which count from 1.
pub data Script { applications: List<Application> = [], commands: List<Command> = [] }

pub table Problem | message: LogLine {
  has_control     | "there's a control character, other than a tab, LF or CR LF"
  unknown_command | "expected apply, withdraw, crash, find, wait, settle or show"
  bad_apply       | "expected apply CASE HOUSEHOLD APPOINTMENT"
  bad_withdraw    | "expected withdraw #NUMBER"
  bad_crash       | "expected crash INDEX/NUMBER"
  bad_find        | "expected find INDEX KEY"
  bad_wait        | "expected wait TICKS"
  extra_words     | "expected nothing after the command"
  unknown_receipt | "no earlier apply has that number"
  unknown_index   | "the indexes are case, household and appointment"
  unknown_node    | "an index's nodes are numbered from 0, and --nodes says how many there are"
}

pub data InvalidLine { number: Int, problem: Problem }

pub fn parse(text: Str, layout: Layout) -> Script {
  var script = Script {}
  for position, line in text.lines() {
    if has_forbidden_control(line) {
      fail InvalidLine { number: position + 1, problem: :has_control }
    }

    if is_blank_or_comment(line) { continue }
    command = parse_command(unicode.words(line), layout, edit script.applications) catch problem {
      fail InvalidLine { number: position + 1, problem }
    }

    script.commands.push(command)
  }

  script
}

// A tab is allowed, but `has_controls` counts it, so this looks only between the tabs. A line comes
// without its LF or CR LF, so any CR that's left in it is a stray one.
fn has_forbidden_control(line: Str) -> Bool { line.split('\t').any(piece => piece.has_controls()) }

// These two differ on purpose. `is_blank` also passes over zero-width characters, so a line that
// looks empty is. `trim` doesn't, since on any other line they're a part of a word.
fn is_blank_or_comment(line: Str) -> Bool { line.is_blank() or unicode.trim(line).starts_with("#") }

// An `apply` also adds its application to the earlier ones.
fn parse_command(words: [Str], layout: Layout, edit applications: List<Application>) -> Command {
  match words {
    ["apply", case, household, appointment] => {
      receipt = applications.size + 1
      applications.push(Application { receipt, case, household, appointment })
      :apply(receipt)
    }
    ["apply", ..] => fail Problem.bad_apply
    ["withdraw", number] => :withdraw(parse_receipt(number, latest: applications.size))
    ["withdraw", ..] => fail Problem.bad_withdraw
    ["crash", node] => :crash(parse_node(node, layout))
    ["crash", ..] => fail Problem.bad_crash
    ["find", index, key] => :find(parse_index(index), key)
    ["find", ..] => fail Problem.bad_find
    ["wait", ticks] => :wait(ticks.to_u64() else fail Problem.bad_wait)
    ["wait", ..] => fail Problem.bad_wait
    ["settle"] => :settle
    ["show"] => :show
    ["settle", ..] | ["show", ..] => fail Problem.extra_words
    else => fail Problem.unknown_command
  }
}

fn parse_receipt(word: Str, latest: Int) -> Int {
  receipt = word.trim_prefix("#").to_int() else fail Problem.bad_withdraw
  if word != "#{receipt}" { fail Problem.bad_withdraw }
  if receipt < 1 or receipt > latest { fail Problem.unknown_receipt }
  receipt
}

fn parse_index(word: Str) -> Index { Index.from_name(word) else fail Problem.unknown_index }

fn parse_node(word: Str, layout: Layout) -> NodeId {
  (index, some(digits)) = word.cut('/') else fail Problem.bad_crash
  id = NodeId { index: parse_index(index), number: digits.to_int() else fail Problem.bad_crash }
  if not layout.has(id) { fail Problem.unknown_node }
  id
}

pub fn Script.play(self, edit simulator: Simulator) {
  for command in @commands {
    match command {
      :apply(receipt) => simulator.apply(@applications[receipt - 1])
      :withdraw(receipt) => simulator.withdraw(@applications[receipt - 1])
      :crash(id) => simulator.crash(id)
      :find(index, key) => simulator.find(index, key)
      :wait(ticks) => simulator.wait(ticks)
      :settle => simulator.settle()
      :show => simulator.show()
    }
  }
}
