// Compares what the nodes hold at the end of a run with the verdicts that the office heard.
import ./application { Application, Index, Verdict }
import ./cluster { Cluster }
import ./layout { Layout, NodeId }

// Those that were later withdrawn count as accepted too.
pub data Tally { accepted: Int, rejected: Int, withdrawn: Int = 0 }

// Any of these would be a bug in the program.
pub type Violation =
  | shared_key(Index, key: Text)
  | groundless_rejection(Application)
  | wrong_contents(NodeId)

pub fn audit(cluster: Cluster, verdicts: [Verdict]) -> Tally {
  var accepted =
    Set.of(verdicts.filter_map(verdict => if verdict is :accepted(one) { one } else { none }))
  check_keys(cluster.layout, verdicts)
  check_rejections(cluster.layout, accepted, verdicts)
  tally = Tally {
    accepted: accepted.size,
    rejected: verdicts.count(verdict => verdict is :rejected(_, _)),
    withdrawn: verdicts.count(verdict => verdict is :withdrawn(_)),
  }

  for verdict in verdicts {
    if verdict is :withdrawn(application) { accepted.swap_remove(application) }
  }

  check_partitions(cluster, accepted)
  tally
}

// A key's next holder can be announced only after the last one's withdrawal.
fn check_keys(layout: Layout, verdicts: [Verdict]) {
  for index in layout.unique {
    var keys = Set<Text>()
    for verdict in verdicts {
      key = verdict.application().key(index)
      match verdict {
        :accepted(_) => if not keys.add(key) { fail Violation.shared_key(index, key) }
        :withdrawn(_) => keys.swap_remove(key)
        :rejected(_, _) => {}
      }
    }
  }
}

fn check_rejections(layout: Layout, accepted: Set<Application>, verdicts: [Verdict]) {
  for verdict in verdicts {
    :rejected(application, clash) = verdict else continue
    is_real = layout.unique.has(clash.index)
      and accepted.has(clash.holder)
      and clash.holder != application
      and clash.holder.tenure(clash.index) == application.tenure(clash.index)
    if not is_real { fail Violation.groundless_rejection(application) }
  }
}

// This also finds a reservation that was never released.
fn check_partitions(cluster: Cluster, records: Set<Application>) {
  var counts = Map<NodeId, Int>()
  for application in records {
    for index in Index.all { counts.increment(cluster.layout.home(index, application)) }
  }

  for id in cluster.layout.nodes() {
    copies = cluster.nodes[id].partition.copies()
    all_belong = copies.all((held, stage) => {
      stage is :filed and records.has(held) and cluster.layout.home(id.index, held) == id
    })

    if not all_belong or copies.size != (counts.get(id) else 0) {
      fail Violation.wrong_contents(id)
    }
  }
}
