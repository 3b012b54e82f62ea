// The commands that drive a simulation, one to a line.
import unicode
import ./application { Application, Index }
import ./layout { Layout, NodeId }
import ./simulator { Simulator }

pub type Command =
  | apply(Application)
  | withdraw(Application)
  | crash(NodeId)
  | find(Index, key: Text)
  | wait(ticks: u64)
  | settle
  | show

pub table Problem | message: LogLine {
  has_control     | "there's a control character, other than a tab, LF or CR LF"
  unknown_command | "expected apply, withdraw, crash, find, wait, settle or show"
  bad_apply       | "expected apply CASE HOUSEHOLD APPOINTMENT"
  bad_withdraw    | "expected withdraw #NUMBER"
  bad_crash       | "expected crash INDEX/NUMBER"
  bad_find        | "expected find INDEX KEY"
  bad_wait        | "expected wait TICKS"
  extra_words     | "expected nothing after the command"
  unknown_receipt | "no earlier apply has that number"
  unknown_index   | "the indexes are case, household and appointment"
  unknown_node    | "an index's nodes are numbered from 0, and --nodes says how many there are"
}

pub data InvalidLine { number: Int, problem: Problem }

pub fn parse(text: Str, layout: Layout) -> List<Command> {
  var commands = List<Command>()
  var applied = List<Size>()  // Where each apply is among the commands.
  for position, line in text.lines() {
    // A line comes without its LF or CR LF, so any CR that's left in it is a stray one.
    if line.split('\t').any(piece => piece.has_controls()) {
      fail InvalidLine { number: position + 1, problem: :has_control }
    }

    if line.is_blank() or unicode.trim(line).starts_with("#") { continue }
    command = parse_command(unicode.words(line), layout, commands, applied) catch problem {
      fail InvalidLine { number: position + 1, problem }
    }

    if command is :apply(_) { applied.push(commands.size) }
    commands.push(command)
  }

  commands
}

fn parse_command(words: [Str], layout: Layout, earlier: [Command], applied: [Size]) -> Command {
  match words {
    ["apply", case, household, appointment] =>
      :apply(Application { receipt: applied.size + 1, case, household, appointment })
    ["apply", ..] => fail Problem.bad_apply
    ["withdraw", number] => {
      position = applied[parse_receipt(number, latest: applied.size) - 1]
      :apply(application) = earlier[position] else panic("there's an apply at that position")
      :withdraw(application)
    }
    ["withdraw", ..] => fail Problem.bad_withdraw
    ["crash", node] => :crash(parse_node(node, layout))
    ["crash", ..] => fail Problem.bad_crash
    ["find", index, key] => :find(parse_index(index), key)
    ["find", ..] => fail Problem.bad_find
    ["wait", ticks] => :wait(ticks.to_u64() else fail Problem.bad_wait)
    ["wait", ..] => fail Problem.bad_wait
    ["settle"] => :settle
    ["show"] => :show
    ["settle", ..] | ["show", ..] => fail Problem.extra_words
    else => fail Problem.unknown_command
  }
}

fn parse_receipt(word: Str, latest: Int) -> Int {
  receipt = word.trim_prefix("#").to_int() else fail Problem.bad_withdraw
  if word != "#{receipt}" { fail Problem.bad_withdraw }
  if receipt < 1 or receipt > latest { fail Problem.unknown_receipt }
  receipt
}

fn parse_index(word: Str) -> Index { Index.from_name(word) else fail Problem.unknown_index }

fn parse_node(word: Str, layout: Layout) -> NodeId {
  (index, some(digits)) = word.cut('/') else fail Problem.bad_crash
  id = NodeId { index: parse_index(index), number: digits.to_int() else fail Problem.bad_crash }
  if not layout.has(id) { fail Problem.unknown_node }
  id
}

pub fn play(commands: [Command], edit simulator: Simulator) {
  for command in commands {
    match command {
      :apply(application) => simulator.apply(application)
      :withdraw(application) => simulator.withdraw(application)
      :crash(id) => simulator.crash(id)
      :find(index, key) => simulator.find(index, key)
      :wait(ticks) => simulator.wait(ticks)
      :settle => simulator.settle()
      :show => simulator.show()
    }
  }
}
