import ./samples { form }

test "ending a term moves on just that key, in just that index, and just once" {
  var ledger = Ledger()
  ada = Application { receipt: 1, case: "K", household: "K", appointment: "K" }
  for term in 0..3 {
    stamped = ledger.stamp(ada)
    expect Index.all.map(index => stamped.term(index)) == [0, term, 0]
    expect Application { ..stamped, terms: none } == ada
    for _ in 0..2 { ledger.free_keys(stamped, [:household]) }
  }

  expect ledger.stamp(form(2, 2, 2, 2)) == form(2, 2, 2, 2)
}
