import ./application { Clash, Verdict }
import ./samples { form }

const ada = form(1, 1, 1, 1)
const rival = form(2, 1, 2, 2)
const relative = form(3, 3, 1, 3)
const case_node = NodeId { index: :case, number: 0 }

fn accepted(application: Application) -> Report { :decided(:accepted(application)) }

// Each of these tests has one packet on its way at a time, and delivering it may send the next.
fn deliver_next(edit cluster: Cluster) -> Report? {
  report = cluster.deliver(0)
  cluster.discard(0)
  report
}

fn deliver_all(edit cluster: Cluster) {
  while not cluster.packets.is_empty() { _ = deliver_next(edit cluster) }
}

fn cluster_with_ada() -> Cluster {
  var cluster = Cluster(Layout { nodes_per_index: 1, unique: [:case] })
  _ = cluster.submit(ada)
  deliver_all(edit cluster)
  cluster
}

test "a sound run is counted" {
  rejection = Verdict.rejected(rival, Clash { index: :case, holder: ada })
  reports: List<Report> = [accepted(ada), :decided(rejection)]
  expect audit(cluster_with_ada(), reports) == Tally { accepted: 1, rejected: 1 }
}

test "a shared key is found" {
  expect audit(cluster_with_ada(), [accepted(ada), accepted(rival)]) fails :shared_key(:case, "C1")
}

test "a groundless rejection is found" {
  verdict = each(
    Verdict.rejected(relative, Clash { index: :household, holder: ada }),
    Verdict.rejected(relative, Clash { index: :case, holder: ada }),
    Verdict.rejected(ada, Clash { index: :case, holder: ada }),
    Verdict.rejected(ada, Clash { index: :case, holder: rival }),
  )

  expect audit(cluster_with_ada(), [accepted(ada), :decided(verdict)]) fails :groundless_rejection(
    _
  )
}

test "a missing record, an extra one and a leftover reservation are found" {
  var cluster = cluster_with_ada()
  expect audit(cluster, [accepted(ada), accepted(relative)]) fails :wrong_contents(case_node)
  expect audit(cluster, [accepted(relative)]) fails :wrong_contents(case_node)
  expect audit(cluster, []) fails :wrong_contents(case_node)
  _ = cluster.submit(relative)
  expect audit(cluster, [accepted(ada)]) fails :wrong_contents(case_node)
}

test "a shared key is found in every unique index" {
  cluster = Cluster(Layout { nodes_per_index: 1, unique: Index.all })
  index = each(Index.all)
  other = [form(2, 1, 2, 2), form(2, 2, 1, 2), form(2, 2, 2, 1)][Int(index)]
  expect audit(cluster, [accepted(ada), accepted(other)]) fails :shared_key(index, ada.key(index))
}

test "a copy that's lost or not yet filed is found in every index" {
  var wiped = cluster_with_ada()
  id = NodeId { index: each(Index.all), number: 0 }
  wiped.crash(id)
  expect audit(wiped, [accepted(ada)]) fails :wrong_contents(id)

  // At the verdict, only the case node has filed it.
  var unpublished = Cluster(wiped.layout)
  var report = unpublished.submit(ada)
  while report is none { report = deliver_next(edit unpublished) }
  expect audit(unpublished, [accepted(ada)]) fails :wrong_contents(NodeId {
    index: :household,
    number: 0,
  })
}

test "a withdrawn record is counted, and mustn't be held" {
  var cluster = cluster_with_ada()
  reports: List<Report> = [accepted(ada), :withdrawn(ada)]
  expect audit(cluster, reports) fails :wrong_contents(case_node)
  _ = cluster.withdraw(ada)
  deliver_all(edit cluster)
  expect audit(cluster, reports) == Tally { accepted: 1, rejected: 0, withdrawn: 1 }
  expect audit(cluster, [accepted(ada)]) fails :wrong_contents(case_node)
}

test "a key can change hands only after a withdrawal" {
  layout = cluster_with_ada().layout
  check_keys(layout, [accepted(ada), :withdrawn(ada), accepted(rival)])
  expect check_keys(layout, [accepted(ada), accepted(rival), :withdrawn(ada)]) fails :shared_key(
    :case,
    "C1",
  )
}
