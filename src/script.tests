import ./samples { form, other_spaces }

const two_each = Layout { nodes_per_index: 2, unique: [] }

test "every command is read, and applications are numbered in order" {
  text = "# A comment\napply C1 H1 A1\n\n  crash\tcase/1\r\nfind household H1\n"
    + "wait 7\napply C1 H1 A1\nsettle\nshow"
  script = parse(text, two_each)
  expect script.applications == [form(1, 1, 1, 1), form(2, 1, 1, 1)]
  expect script.commands == [
    :apply(1),
    :crash(NodeId { index: :case, number: 1 }),
    :find(:household, "H1"),
    :wait(7),
    :apply(2),
    :settle,
    :show,
  ]
}

fn problem_in(line: Str) -> Problem? {
  _ = parse(line, two_each) catch e { return e.problem }
  none
}

test problem_in {
  "file C1"        => :unknown_command
  "apply C1 H1"    => :bad_apply
  "apply C H A X"  => :bad_apply
  "crash case"     => :bad_crash
  "crash case 0"   => :bad_crash
  "crash case/one" => :bad_crash
  "crash case/2"   => :unknown_node
  "crash case/-1"  => :unknown_node
  "crash name/0"   => :unknown_index
  "find case"      => :bad_find
  "find name Ada"  => :unknown_index
  "wait"           => :bad_wait
  "wait -1"        => :bad_wait
  "show all"       => :extra_words
}

test "a withdrawal names an earlier apply, just as the output does" {
  earlier = "apply C1 H1 A1\nshow\napply C2 H2 A2\n"
  script = parse("{earlier}withdraw #2\n withdraw\t#1", two_each)
  expect script.applications == [form(1, 1, 1, 1), form(2, 2, 2, 2)]
  expect script.commands[3..] == [:withdraw(2), :withdraw(1)]

  for rest in ["", "1", "#", "##1", "# 1", "#01", "#+1", "#1.0", "#1 #2", "#99999999999999999999"] {
    expect problem_in("{earlier}withdraw {rest}") == :bad_withdraw
  }

  for number in [-1, 0, 3, Int.min_value(), Int.max_value()] {
    expect problem_in("{earlier}withdraw #{number}\napply C3 H3 A3") == :unknown_receipt
  }
}

test "a key is any word, and only a # that begins a line makes a comment" {
  expect parse("  # apply C1 H1 A1\n \t\napply c#1 #h É\nfind case c#1", two_each) == Script {
    applications: [Application { receipt: 1, case: "c#1", household: "#h", appointment: "É" }],
    commands: [:apply(1), :find(:case, "c#1")],
  }

  expect problem_in("show # everything") == :extra_words
}

fn char_of(code: Int) -> Char { Char.of(u32(code)) else panic("it isn't a character") }

fn is_control(code: Int) -> Bool { code is 0..=0x1F | 0x7F..=0x9F and code is not 0x09 | 0x0A }

type Outcome = commands(Int) | control_at(line: Int) | mistake_at(line: Int)

fn outcome_of(text: Str) -> Outcome {
  script = parse(text, two_each) catch e {
    is_about_control = "{e.problem.message}".contains("control character")
    return if is_about_control { :control_at(e.number) } else { :mistake_at(e.number) }
  }

  :commands(script.commands.size)
}

test "just the control characters are refused as such, wherever they are" {
  for code in 0..=0x17F {
    c = char_of(code)
    for line in ["{c}", "{c} \n", "{c}show", "show{c}", "# a{c}b", "find case C{c}1", "{c}\r\n"] {
      expect (outcome_of("show\n{line}") == :control_at(2)) == is_control(code)
    }
  }
}

table LineKind | text: Str {
  empty        | ""
  blank        | " \t"
  comment      | "# apply C1 H1 A1"
  command      | "apply\tC1 H1 A1"
  mistake      | "apply C1"
}

type Control = Int where 0 <= it <= 0x9F and is_control(it)

// A stray character goes in at some offset, which wraps around.
data DrawnLine { kind: LineKind, stray: (Control, u8)?, ends_with_cr_lf: Bool }

test "a script is refused at its first bad line, or else has all its commands" (
  lines: List<DrawnLine>,
) {
  var text = "", commands = 0, refusal: Outcome? = none
  for position, line in lines {
    var written = "{line.kind.text}{if line.ends_with_cr_lf { "\r" } else { "" }}"
    if line.stray is some((code, offset)) {
      written.insert(Int(offset) % (written.size + 1), "{char_of(code)}")
    }

    text.add("{written}\n")
    if line.kind is :command { commands += 1 }
    if refusal is not none { continue }
    if written.trim_suffix("\r") != line.kind.text {
      refusal = :control_at(position + 1)
    } else if line.kind is :mistake {
      refusal = :mistake_at(position + 1)
    }
  }

  expect outcome_of(text) == (refusal else :commands(commands))
}

// The script, or else the line that's refused and why.
fn reading_of(text: Str) -> (Script?, InvalidLine?) {
  (parse(text, two_each) catch e { return (none, e) }, none)
}

// Each is a line's words. The later ones are a blank line, comments and mistakes.
const sample_lines: List<List<Text>> = [
  ["apply", "C1", "H1", "A1"],
  ["apply", "É", "#h", "A1\u{200b}"],
  ["withdraw", "#1"],
  ["crash", "case/1"],
  ["find", "appointment", "A1"],
  ["wait", "7"],
  ["settle"],
  ["show"],
  [],
  ["\u{200b}"],
  ["#", "show"],
  ["#apply", "C1", "H1", "A1"],
  ["apply", "C1", "H1", "A", "1"],
  ["withdraw", "#", "1"],
]

// The spaces go before, between and after the words. Each number picks one kind of them.
data SpacedLine { sample: u8, gaps: [List<u8>; 6] }

fn write_script(lines: [SpacedLine], spaces: [Char]) -> Text {
  var text = ""
  for line in lines {
    words = sample_lines[Int(line.sample) % sample_lines.size]
    for position in 0..=words.size {
      for kind in line.gaps[position] { text.push_char(spaces[Int(kind) % spaces.size]) }
      if 0 < position < words.size and line.gaps[position].is_empty() { text.push(' ') }
      text.add(words.get(position) else "\n")
    }
  }

  text
}

test "changing one kind of space for another changes nothing" (lines: List<SpacedLine>) {
  expect reading_of(write_script(lines, " \t{other_spaces}".char_list()))
    == reading_of(write_script(lines, [' ']))
}

test "just the spaces end a key, and any other character is a part of it" {
  for code in 0x20..=0xFFFF {
    c = Char.of(u32(code)) else continue
    if is_control(code) { continue }
    key = if " {other_spaces}".contains("{c}") { "A1" } else { "{c}A1{c}" }
    expect parse("find appointment {c}A1{c}", two_each).commands == [:find(:appointment, key)]
  }
}
