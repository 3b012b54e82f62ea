import ./application { Clash }
import ./partition { Stage }
import ./samples { form }

const ada = form(1, 1, 1, 1)
const ben = form(2, 2, 1, 2)
const case_node = NodeId { index: :case, number: 2 }
const household_node = NodeId { index: :household, number: 0 }

// One copy at each of these stages, with the latest receipt first.
fn copies_at(stages: [Stage]) -> Copies {
  Map.of_pairs(List.filled_by(stages.size, n => (form(stages.size - n, 0, 0, 0), stages[n])))
}

fn rebuilt_line(stages: [Stage]) -> Text { Event.rebuilt(case_node, copies_at(stages)).describe() }

test rebuilt_line {
  []                                    => "rebuilt  case/2 with 0 records"
  [:filed]                              => "rebuilt  case/2 with 1 record"
  [:filed, :filed]                      => "rebuilt  case/2 with 2 records"
  [:reserved]                           => "rebuilt  case/2 with 0 records, and 1 in progress"
  [:leaving, :filed]                    => "rebuilt  case/2 with 1 record, and 1 in progress"
  [:cleared, :filed]                    => "rebuilt  case/2 with 1 record, and 1 in progress"
  [:reserved, :filed, :cleared, :filed] => "rebuilt  case/2 with 2 records, and 2 in progress"
}

fn rejected_line(index: Index) -> Text {
  Event.rejected(form(7, 1, 2, 3), Clash { index, holder: form(5, 1, 2, 3) }, false).describe()
}

test rejected_line {
  :case        => "rejected #7 (C1 H2 A3): case number C1 belongs to #5"
  :household   => "rejected #7 (C1 H2 A3): household code H2 belongs to #5"
  :appointment => "rejected #7 (C1 H2 A3): appointment reference A3 belongs to #5"
}

test "a late rejection says that the holder of any kind of key has been withdrawn" {
  (index, key) = each(
    (Index.case, "case number C1"),
    (Index.household, "household code H2"),
    (Index.appointment, "appointment reference A3"),
  )

  expect Event.rejected(form(7, 1, 2, 3), Clash { index, holder: form(5, 1, 2, 3) }, true)
      .describe()
    == "rejected #7 (C1 H2 A3): {key} belonged to #5, which has been withdrawn"
}

test "lookups and nodes list their applications in the order of their receipts" {
  expect Event.looked_up(:household, "H1", :found([ben, ada], via: none)).describe()
    == "lookup   household H1: #1 (C1 H1 A1), #2 (C2 H1 A2)"
  expect Event.shown(household_node, true, copies_at([:filed, :cleared, :reserved])).describe()
    == "node     household/0: #1 (C0 H0 A0) reserved, #2 (C0 H0 A0) cleared, #3 (C0 H0 A0) filed"
}

test "a lookup names the index that answered for another" {
  expect Event.looked_up(:household, "H1", :found([ben, ada], via: :case)).describe()
    == "lookup   household H1 via case: #1 (C1 H1 A1), #2 (C2 H1 A2)"
  expect Event.looked_up(:case, "C9", :found([], via: :household)).describe()
    == "lookup   case C9 via household: nothing"
}

test describe_message {
  :chain(ben, :reserve)                     => "reserve #2"
  :chain(ben, :clear)                       => "clear #2"
  :chain(ben, :reject(Clash { index: :case, holder: ada })) => "reject #2"
  :chain(ben, :publish)                     => "publish #2"
  :chain(ben, :withdraw)                    => "withdraw #2"
  :chain(ben, :confirm)                     => "confirm withdrawal of #2"
  :ask                                      => "ask for copies"
  :answer(1, copies_at([:filed, :cleared])) => "answer with 2 records"
  :answer(1, copies_at([]))                 => "answer with 0 records"
  :answer(1, none)                          => "answer that its own copies are gone"
}

test "a trace tells a lost packet from one that arrived" {
  packet = Packet { from: case_node, sender_life: 1, to: household_node, message: :ask }
  expect Event.delivered(packet).describe() == "  case/2 -> household/0: ask for copies"
  expect Event.dropped(packet).describe() == "  case/2 -> household/0: ask for copies (lost)"
}
