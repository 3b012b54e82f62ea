import ./samples { form }

const two_each = Layout { nodes_per_index: 2, unique: [] }

test "every command is read, and applications are numbered in order" {
  text = "# A comment\napply C1 H1 A1\n\n  crash\tcase/1\r\nfind household H1\n"
    + "wait 7\napply C1 H1 A1\nsettle\nshow"
  expect parse(text, two_each) == [
    :apply(form(1, 1, 1, 1)),
    :crash(NodeId { index: :case, number: 1 }),
    :find(:household, "H1"),
    :wait(7),
    :apply(form(2, 1, 1, 1)),
    :settle,
    :show,
  ]
}

fn problem_in(line: Str) -> Problem? {
  _ = parse(line, two_each) catch e { return e.problem }
  none
}

test problem_in {
  "file C1"        => :unknown_command
  "apply C1 H1"    => :bad_apply
  "apply C H A X"  => :bad_apply
  "crash case"     => :bad_crash
  "crash case 0"   => :bad_crash
  "crash case/one" => :bad_crash
  "crash case/2"   => :unknown_node
  "crash case/-1"  => :unknown_node
  "crash name/0"   => :unknown_index
  "find case"      => :bad_find
  "find name Ada"  => :unknown_index
  "wait"           => :bad_wait
  "wait -1"        => :bad_wait
  "show all"       => :extra_words
}

test "a key is any word, and only a # that begins a line makes a comment" {
  expect parse("  # apply C1 H1 A1\n \t\napply c#1 #h É\nfind case c#1", two_each) == [
    :apply(Application { receipt: 1, case: "c#1", household: "#h", appointment: "É" }),
    :find(:case, "c#1"),
  ]

  expect problem_in("show # everything") == :extra_words
}
