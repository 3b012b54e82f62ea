// Compares what the nodes hold at the end of a run with the reports that the office heard.
import ./application { Application, Index, Report }
import ./cluster { Cluster }
import ./layout { Layout, NodeId }

// Those that were later withdrawn count as accepted too.
pub data Tally { accepted: Int, rejected: Int, withdrawn: Int = 0 }

// Any of these would be a bug in the program.
pub type Violation =
  | shared_key(Index, key: Text)
  | groundless_rejection(Application)
  | wrong_contents(NodeId)

pub fn audit(cluster: Cluster, reports: [Report]) -> Tally {
  accepted = Set.of(reports.filter_map(accepted_application))
  check_keys(cluster.layout, reports)
  check_rejections(cluster.layout, accepted, reports)
  tally = Tally {
    accepted: accepted.size,
    rejected: reports.count(report => report is :decided(:rejected(_, _))),
    withdrawn: reports.count(report => report is :withdrawn(_)),
  }

  check_partitions(cluster, remaining_records(accepted, reports))
  tally
}

fn accepted_application(report: Report) -> Application? {
  if report is :decided(:accepted(application)) { application } else { none }
}

fn remaining_records(take accepted: Set<Application>, reports: [Report]) -> Set<Application> {
  var records = accepted
  for report in reports {
    if report is :withdrawn(leaver) { records.swap_remove(leaver) }
  }

  records
}

// A key's next holder can be announced only after the last one's withdrawal.
fn check_keys(layout: Layout, reports: [Report]) {
  for index in layout.unique {
    var keys = Set<Text>()
    for report in reports {
      match report {
        :decided(:accepted(holder)) => {
          key = holder.key(index)
          if not keys.add(key) { fail Violation.shared_key(index, key) }
        }
        :decided(:rejected(_, _)) => {}
        :withdrawn(leaver) => keys.swap_remove(leaver.key(index))
      }
    }
  }
}

fn check_rejections(layout: Layout, accepted: Set<Application>, reports: [Report]) {
  for report in reports {
    :decided(:rejected(application, clash)) = report else continue
    is_real = layout.unique.has(clash.index)
      and accepted.has(clash.holder)
      and clash.holder != application
      and clash.holder.tenure(clash.index) == application.tenure(clash.index)
    if not is_real { fail Violation.groundless_rejection(application) }
  }
}

// This also finds a reservation that was never released.
fn check_partitions(cluster: Cluster, records: Set<Application>) {
  var counts = Map<NodeId, Int>()
  for application in records {
    for index in Index.all { counts.increment(cluster.layout.home(index, application)) }
  }

  for id in cluster.layout.nodes() {
    copies = cluster.nodes[id].partition.copies()
    all_belong = copies.all((held, stage) => {
      stage is :filed and records.has(held) and cluster.layout.home(id.index, held) == id
    })

    if not all_belong or copies.size != (counts.get(id) else 0) {
      fail Violation.wrong_contents(id)
    }
  }
}
