import ./application { Terms }
import ./samples { form }

const one_each = Layout { nodes_per_index: 1, unique: [:case, :appointment] }

fn new_chain() -> List<Node> { one_each.nodes().map(id => Node(id, one_each)) }

fn relay(edit chain: List<Node>, reaction: Reaction) -> Reaction {
  packet = reaction.packet else panic("there's a packet to relay")
  chain[Int(packet.to.index)].receive(packet)
}

// Relays packets until there are none, and returns the report.
fn finish(edit chain: List<Node>, take start: Reaction) -> Report? {
  var report = copy start.report, reaction = start
  while reaction.packet is not none {
    reaction = relay(edit chain, reaction)
    report = report else reaction.report
  }

  report
}

fn decide(edit chain: List<Node>, application: Application) -> Report? {
  start = chain[0].submit(application)
  finish(edit chain, start)
}

fn stages(chain: [Node], application: Application) -> List<Stage?> {
  chain.map(node => node.partition.stage(application))
}

test "a record goes down the chain, its verdict comes back, and then it's published" {
  var chain = new_chain()
  ada = form(1, 1, 1, 1)
  var reaction = chain[0].submit(ada)
  expect stages(chain, ada) == [:reserved, none, none]
  expected: List<List<Stage?>> = [
    [:reserved, :reserved, none],
    [:reserved, :reserved, :cleared],
    [:reserved, :cleared, :cleared],
    [:filed, :cleared, :cleared],
    [:filed, :filed, :cleared],
    [:filed, :filed, :filed],
  ]

  for hop, row in expected {
    reaction = relay(edit chain, reaction)
    expect stages(chain, ada) == row
    expect reaction.report == if hop == 3 { :decided(:accepted(ada)) } else { none }
  }

  expect reaction.packet is none and chain.all(node => node.reminders().is_empty())
}

test "a clash at the end of the chain releases the keys before it" {
  var chain = new_chain()
  (ada, ben, cy) = (form(1, 1, 1, 1), form(2, 2, 2, 1), form(3, 2, 2, 3))
  expect decide(edit chain, ada) == :decided(:accepted(ada))
  expect decide(edit chain, ben)
    == :decided(:rejected(ben, Clash { index: :appointment, holder: ada }))
  expect stages(chain, ben) == [none, none, none]
  expect decide(edit chain, cy) == :decided(:accepted(cy))
}

test "a retry gets the same verdict, but a second form with the same keys clashes" {
  var chain = new_chain()
  (ada, again) = (form(1, 1, 1, 1), form(2, 1, 1, 1))
  for _ in 0..2 {
    expect decide(edit chain, ada) == :decided(:accepted(ada))
    expect decide(edit chain, again)
      == :decided(:rejected(again, Clash { index: :case, holder: ada }))
  }
}

test "a key that isn't declared unique can be shared" {
  var chain = new_chain()
  (ada, ben) = (form(1, 1, 1, 1), form(2, 2, 1, 2))
  expect decide(edit chain, ada) == :decided(:accepted(ada))
  expect decide(edit chain, ben) == :decided(:accepted(ben))
  expect chain[1].partition.look_up(:household, "H1") == [ada, ben]
}

test "nobody is rejected over a reservation that's later released" {
  var chain = new_chain()
  (ada, doomed, cy) = (form(1, 1, 1, 1), form(2, 2, 2, 1), form(3, 2, 3, 3))
  expect decide(edit chain, ada) == :decided(:accepted(ada))
  slow = chain[0].submit(doomed)
  expect decide(edit chain, cy) is none
  expect finish(edit chain, slow) is some(:decided(:rejected(_, _)))
  expect decide(edit chain, cy) == :decided(:accepted(cy))
}

test "a withdrawal goes down the chain, and is confirmed on the way back" {
  var chain = new_chain()
  ada = form(1, 1, 1, 1)
  expect decide(edit chain, ada) == :decided(:accepted(ada))
  var reaction = chain[0].request_withdrawal(ada)
  expect stages(chain, ada) == [:leaving, :filed, :filed]
  expected: List<List<Stage?>> = [
    [:leaving, :leaving, :filed],
    [:leaving, :leaving, :withdrawn],
    [:leaving, :withdrawn, :withdrawn],
    [:withdrawn, :withdrawn, :withdrawn],
  ]

  for row in expected {
    expect reaction.report is none and chain[0].reminders().size == 1
    reaction = relay(edit chain, reaction)
    expect stages(chain, ada) == row
  }

  expect reaction == Reaction { report: :withdrawn(ada) }
  expect chain[0].request_withdrawal(ada) == reaction
  expect chain.all(node => node.reminders().is_empty())
}

test "a withdrawn application keeps its term, and the next term is free" {
  var chain = new_chain()
  (ada, late) = (form(1, 1, 1, 1), form(2, 2, 2, 1))
  expect decide(edit chain, ada) == :decided(:accepted(ada))
  start = chain[0].request_withdrawal(ada)
  expect finish(edit chain, start) == :withdrawn(ada)

  next = Application { ..form(3, 3, 3, 1), terms: Box.of(Terms { appointment: 1 }) }
  expect decide(edit chain, next) == :decided(:accepted(next))
  expect decide(edit chain, late)
    == :decided(:rejected(late, Clash { index: :appointment, holder: ada }))
}
