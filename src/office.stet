// How the verdicts that the office has heard relate to what the nodes hold.
part of simulator

pub spec fn Simulator.has_verdict_on(self, application: Application) -> Bool {
  any report in @reports {
    report is :decided(verdict) and verdict.application() == application
  }
}

// It has gone to the nodes, with these terms.
pub spec fn Simulator.has_sent(self, application: Application) -> Bool {
  @waiting.has(application) or @has_verdict_on(application)
}

// It was handed in, whatever terms it has been given since.
pub spec fn Simulator.has_applied(self, application: Application) -> Bool {
  any other: Application {
    other.has_same_form(application) and (@lobby.held.has(other) or @has_sent(other))
  }
}

// The office has announced the withdrawal of an application with this key and term.
spec fn Simulator.has_freed(self, index: Index, tenure: Tenure) -> Bool {
  any report in @reports {
    report is :withdrawn(leaver) and leaver.tenure(index) == tenure
  }
}

// This is what the last line of a run says. A note isn't a record, so nothing lists or counts it.
pub proof fn a_settled_run_holds_exactly_what_the_office_heard_was_accepted(
  simulator: Simulator,
  id: NodeId,
  application: Application,
) {
  spec cluster = simulator.cluster
  spec belongs = simulator.reports.has(:decided(:accepted(application)))
    and cluster.layout.home(id.index, application) == id

  require simulator.is_settled(), cluster.nodes.has(id)

  claim simulator.has_applied(application) == any other: Application {
    other.has_same_form(application) and simulator.has_verdict_on(other)
  }

  claim cluster.nodes[id].stage(application)
    == if not belongs {
      none
    } else if simulator.reports.has(:withdrawn(application)) {
      :withdrawn
    } else {
      :filed
    }

  if cluster.is_withdrawn(application) {
    nothing_is_withdrawn_unless_it_was_accepted_and_the_office_asked(cluster, application)
  }

  a_quiet_node_holds_exactly_the_accepted_records_that_belong_there(cluster, id, application)

  // So whatever is accepted has a verdict, which can't be a rejection.
  if not cluster.was_submitted(application) {
    nothing_is_accepted_or_held_unless_it_was_handed_in(cluster, application)
  }

  prove every report in simulator.reports {
    if report is :decided(:rejected(rejected, _)) { not cluster.is_accepted(rejected) }
  } by {
    if report is :decided(:rejected(rejected, clash)) {
      a_rejected_application_is_never_visible(cluster, rejected, clash, :case, "")
    }
  }
}

// This holds at every moment, and only what's accepted is shown or announced. So neither happens to
// a key's next holder before the last one's withdrawal is announced.
pub proof fn a_unique_key_has_one_holder_at_a_time(
  simulator: Simulator,
  earlier: Application,
  later: Application,
  index: Index,
) {
  spec cluster = simulator.cluster

  require cluster.is_accepted(earlier), cluster.is_accepted(later), earlier != later
  require cluster.layout.unique.has(index), earlier.key(index) == later.key(index)
  require earlier.term(index) <= later.term(index)

  claim simulator.reports.has(:withdrawn(earlier))

  accepted_applications_share_no_unique_key_in_one_term(cluster, earlier, later, index)

  // The office sent the later one, so its term has begun.
  if not cluster.was_submitted(later) {
    nothing_is_accepted_or_held_unless_it_was_handed_in(cluster, later)
  }

  // So the earlier term has ended.
  a_term_ends_just_when_its_holder_is_withdrawn(simulator, earlier, index)
}

proof fn a_term_ends_just_when_its_holder_is_withdrawn(
  simulator: Simulator,
  holder: Application,
  index: Index,
) {
  spec cluster = simulator.cluster

  require cluster.is_accepted(holder), cluster.layout.unique.has(index)

  claim simulator.ledger.has_ended(index, holder.tenure(index))
    == simulator.reports.has(:withdrawn(holder))

  prove every report in simulator.reports {
    if report is :withdrawn(leaver) and leaver.tenure(index) == holder.tenure(index) {
      leaver == holder
    }
  } by {
    if report is :withdrawn(leaver) and leaver != holder {
      nothing_is_withdrawn_unless_it_was_accepted_and_the_office_asked(cluster, leaver)

      // A term has only one holder.
      accepted_applications_share_no_unique_key_in_one_term(cluster, holder, leaver, index)
    }
  }
}

// Whatever goes to the nodes after a withdrawal is announced can't be rejected because of it.
pub proof fn a_withdrawal_frees_its_keys(
  simulator: Simulator,
  leaver: Application,
  newcomer: Application,
  index: Index,
) {
  require simulator.reports.has(:withdrawn(leaver))
  claim not simulator.cluster.is_true(:rejected(simulator.ledger.stamp(newcomer), Clash {
    index,
    holder: leaver,
  }))

  prove simulator.has_freed(index, leaver.tenure(index))
}
