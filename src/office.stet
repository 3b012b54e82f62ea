// How the verdicts that the office has heard relate to what the nodes hold.
part of simulator

pub spec fn Simulator.has_verdict_on(self, application: Application) -> Bool {
  any verdict in @verdicts { verdict.application() == application }
}

pub spec fn Simulator.has_applied(self, application: Application) -> Bool {
  @waiting.has(application) or @has_verdict_on(application)
}

// This is what the last line of a run says.
pub proof fn a_settled_run_holds_exactly_what_the_office_heard_was_accepted(
  simulator: Simulator,
  id: NodeId,
  application: Application,
) {
  spec cluster = simulator.cluster
  spec belongs = simulator.verdicts.has(:accepted(application))
    and cluster.layout.home(id.index, application) == id

  require simulator.is_settled(), cluster.nodes.has(id)

  claim simulator.has_verdict_on(application) == simulator.has_applied(application)
  claim cluster.nodes[id].stage(application) == if belongs { :filed } else { none }

  a_quiet_node_holds_exactly_the_accepted_records_that_belong_there(cluster, id, application)

  // So whatever is accepted has a verdict, which can't be a rejection.
  if not cluster.was_submitted(application) {
    nothing_is_accepted_or_held_unless_it_was_handed_in(cluster, application)
  }

  prove every verdict in simulator.verdicts {
    if verdict is :rejected(rejected, _) { not cluster.is_accepted(rejected) }
  } by {
    if verdict is :rejected(rejected, clash) {
      a_rejected_application_is_never_visible(cluster, rejected, clash, :case, "")
    }
  }
}
