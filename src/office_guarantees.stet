// How the reports that the office has heard relate to what the nodes hold.
part of office

// The simulator keeps this true of its office and its cluster, so the lemmas below cover any run.
pub spec fn Office.agrees_with(self, cluster: Cluster) -> Bool {
  (every report in @reports { cluster.bears_out(report) })
    and (every application: Application {
      if cluster.was_submitted(application) { @has_sent(application) }
    })
    and @sees_withdrawals_through(cluster)
    and @ends_terms_on_time(cluster.layout.unique)
}

// What each piece of the office's work leaves true. It takes back no acceptance, and stops no node.
pub spec fn Office.still_agrees_with(self, was: Cluster, cluster: Cluster) -> Bool {
  @agrees_with(cluster)
    and cluster.layout == was.layout
    and (every application: Application {
      if was.is_accepted(application) { cluster.is_accepted(application) }
    })
    and every id: NodeId {
      if was.is_serving(id) { cluster.is_serving(id) }
    }
}

// The nodes withdraw only what was asked for, and the office follows each such request to its end.
spec fn Office.sees_withdrawals_through(self, cluster: Cluster) -> Bool {
  (every leaver in @unconfirmed { cluster.is_accepted(leaver) and @asked.has(leaver.receipt) })
    and every leaver: Application {
      if cluster.was_recalled(leaver) {
        @asked.has(leaver.receipt)
          and (@unconfirmed.has(leaver) or @reports.has(:withdrawn(leaver)))
      }
    }
}

// A unique key's term ends when its holder's withdrawal is announced, and at no other time.
spec fn Office.ends_terms_on_time(self, unique: [Index]) -> Bool {
  every index: Index, tenure: Tenure {
    @ledger.has_ended(index, tenure) == (unique.has(index) and @has_freed(index, tenure))
  }
}

pub spec fn Office.has_verdict_on(self, application: Application) -> Bool {
  any report in @reports {
    report is :decided(verdict) and verdict.application() == application
  }
}

// It has gone to the nodes, with these terms.
pub spec fn Office.has_sent(self, application: Application) -> Bool {
  @undecided.has(application) or @has_verdict_on(application)
}

// It was handed in, whatever terms it has been given since.
pub spec fn Office.has_applied(self, application: Application) -> Bool {
  any other: Application {
    other.has_same_form(application) and (@lobby.held.has(other) or @has_sent(other))
  }
}

// The office has announced the withdrawal of an application with this key and term.
spec fn Office.has_freed(self, index: Index, tenure: Tenure) -> Bool {
  any report in @reports {
    report is :withdrawn(leaver) and leaver.tenure(index) == tenure
  }
}

// This is what the last line of a run says. A note isn't a record, so nothing lists or counts it.
pub proof fn a_settled_run_holds_exactly_what_the_office_heard_was_accepted(
  office: Office,
  cluster: Cluster,
  id: NodeId,
  application: Application,
) {
  spec belongs = office.reports.has(:decided(:accepted(application)))
    and cluster.layout.home(id.index, application) == id

  require office.agrees_with(cluster), office.is_idle(), cluster.is_quiet(), cluster.nodes.has(id)

  claim office.has_applied(application) == any other: Application {
    other.has_same_form(application) and office.has_verdict_on(other)
  }

  claim cluster.nodes[id].stage(application)
    == if not belongs {
      none
    } else if office.reports.has(:withdrawn(application)) {
      :withdrawn
    } else {
      :filed
    }

  if cluster.is_withdrawn(application) {
    nothing_is_withdrawn_unless_it_was_accepted_and_the_office_asked(cluster, application)
  }

  a_quiet_node_holds_exactly_the_accepted_records_that_belong_there(cluster, id, application)

  // So whatever is accepted has a verdict, which can't be a rejection.
  if not cluster.was_submitted(application) {
    nothing_is_accepted_or_held_unless_it_was_handed_in(cluster, application)
  }

  prove every report in office.reports {
    if report is :decided(:rejected(rejected, _)) { not cluster.is_accepted(rejected) }
  } by {
    if report is :decided(:rejected(rejected, clash)) {
      a_rejected_application_is_never_visible(cluster, rejected, clash, :case, "")
    }
  }
}

// This holds at every moment, and only what's accepted is shown or announced. So neither happens to
// a key's next holder before the last one's withdrawal is announced.
pub proof fn a_unique_key_has_one_holder_at_a_time(
  office: Office,
  cluster: Cluster,
  earlier: Application,
  later: Application,
  index: Index,
) {
  require office.agrees_with(cluster)
  require cluster.is_accepted(earlier), cluster.is_accepted(later), earlier != later
  require cluster.layout.unique.has(index), earlier.key(index) == later.key(index)
  require earlier.term(index) <= later.term(index)

  claim office.reports.has(:withdrawn(earlier))

  accepted_applications_share_no_unique_key_in_one_term(cluster, earlier, later, index)

  // The office sent the later one, so its term has begun.
  if not cluster.was_submitted(later) {
    nothing_is_accepted_or_held_unless_it_was_handed_in(cluster, later)
  }

  // So the earlier term has ended.
  a_term_ends_just_when_its_holder_is_withdrawn(office, cluster, earlier, index)
}

proof fn a_term_ends_just_when_its_holder_is_withdrawn(
  office: Office,
  cluster: Cluster,
  holder: Application,
  index: Index,
) {
  require office.agrees_with(cluster), cluster.is_accepted(holder), cluster.layout.unique.has(index)

  claim office.ledger.has_ended(index, holder.tenure(index))
    == office.reports.has(:withdrawn(holder))

  prove every report in office.reports {
    if report is :withdrawn(leaver) and leaver.tenure(index) == holder.tenure(index) {
      leaver == holder
    }
  } by {
    if report is :withdrawn(leaver) and leaver != holder {
      nothing_is_withdrawn_unless_it_was_accepted_and_the_office_asked(cluster, leaver)

      // A term has only one holder.
      accepted_applications_share_no_unique_key_in_one_term(cluster, holder, leaver, index)
    }
  }
}

// Whatever goes to the nodes after a withdrawal is announced can't be rejected because of it.
pub proof fn a_withdrawal_frees_its_keys(
  office: Office,
  cluster: Cluster,
  leaver: Application,
  newcomer: Application,
  index: Index,
) {
  require office.agrees_with(cluster), office.reports.has(:withdrawn(leaver))
  claim not cluster.is_true(:rejected(office.ledger.stamp(newcomer), Clash {
    index,
    holder: leaver,
  }))

  prove office.has_freed(index, leaver.tenure(index))
}
