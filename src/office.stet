// The benefits office. It sends applications and withdrawals to the case nodes, repeats them until
// they're answered, and announces what it hears.
//
// An application waits in the lobby for any earlier withdrawal that will free one of its keys. Then
// the ledger marks it with the present terms, and it's undecided until its verdict comes.
//
// A request to withdraw goes to the nodes once its application is accepted, and is ignored if
// that's rejected. Four words say how far it has got:
//
//                 Kept by       From               Until
//   asked         the office    it's made          for good
//   open          the lobby     it's made          the nodes confirm it, or it's ignored
//   unconfirmed   the office    it's sent          the nodes confirm it
//   recalled      the proofs    it's sent          for good
part office_guarantees

import ./application { Application, Clash, Index, Report, Tenure, Verdict }
import ./cluster {
  Cluster, a_quiet_node_holds_exactly_the_accepted_records_that_belong_there,
  a_rejected_application_is_never_visible, nothing_is_accepted_or_held_unless_it_was_handed_in,
  nothing_is_withdrawn_unless_it_was_accepted_and_the_office_asked,
  accepted_applications_share_no_unique_key_in_one_term,
}
import ./event { Event, Observer }
import ./layout { NodeId }
import ./ledger { Ledger }
import ./lobby { Lobby }

pub type Office {
  pub readonly reports: List<Report> = [],  // Those that it has announced, in order.
  lobby: Lobby,
  ledger: Ledger = Ledger(),
  undecided: Set<Application> = Set(),
  verdict_positions: Map<Int, Size> = Map(),  // Where each receipt's verdict is in the list.
  pub readonly asked: Set<Int> = Set(),       // These are receipts.
  unconfirmed: Set<Application> = Set(),
}
  claim every receipt, position in @verdict_positions {
    position < @reports.size
      and @reports[position] is :decided(verdict)
      and verdict.application().receipt == receipt
  }

  claim every application: Application {
    if @has_sent(application) { @ledger.has_reached(application) }
  }

  claim every method except [withdraw] { identical(@asked, old @asked) }

  // The office neither forgets an application nor makes one up.
  claim every method {
    every application: Application {
      if (old self).has_sent(application) { @has_sent(application) }
    }
  }

  claim every method except [apply, admit] {
    every application: Application {
      @has_applied(application) == (old self).has_applied(application)
    }
  }

pub fn Office.new(unique: [Index]) -> Office { Office { lobby: Lobby(unique) } }

pub fn Office.apply(edit self, application: Application, edit cluster: Cluster, now: i128) {
  proved require @agrees_with(cluster)
  claim @still_agrees_with(old cluster, cluster)
  claim every other: Application {
    @has_applied(other) == (other.has_same_form(application) or (old self).has_applied(other))
  }

  if not @lobby.hold(application) { @admit(application, edit cluster, now) }
}

pub fn Office.withdraw(edit self, application: Application, edit cluster: Cluster, now: i128) {
  proved require @agrees_with(cluster)
  claim @still_agrees_with(old cluster, cluster)
  claim every receipt: Int {
    @asked.has(receipt) == (receipt == application.receipt or (old @asked).has(receipt))
  }

  if not @asked.add(application.receipt) {
    Observer.note(now, :ignored(application.receipt, :asked_already))
    return
  }

  @lobby.open_request(application)
  position = @verdict_positions.get(application.receipt) else return
  if @reports[position] is :decided(verdict) { @take_up_request(verdict, edit cluster, now) }
}

pub fn Office.has_decided(self, receipt: Int) -> Bool { @verdict_positions.has(receipt) }

pub fn Office.has_anyone_waiting(self) -> Bool { not @lobby.held.is_empty() }

pub fn Office.is_idle(self) -> Bool {
  not @has_anyone_waiting() and @undecided.is_empty() and @unconfirmed.is_empty()
}

// Sends again whatever hasn't been answered, since a node may have lost or ignored it.
pub fn Office.repeat_requests(edit self, edit cluster: Cluster, now: i128) {
  proved require @agrees_with(cluster)
  claim @still_agrees_with(old cluster, cluster)

  applications = @undecided.keys()
  for application in applications {
    // Without this, the proof needs a long search.
    invariant every other in applications { @has_sent(other) }

    @submit(application, edit cluster, now)
  }

  leavers = @unconfirmed.keys()
  for leaver in leavers {
    invariant every other in leavers { cluster.is_accepted(other) and @asked.has(other.receipt) }

    @recall(leaver, edit cluster, now)
  }
}

// Sends on those in the lobby who have no withdrawal left to wait for.
pub fn Office.admit_those_ready(edit self, edit cluster: Cluster, now: i128) {
  proved require @agrees_with(cluster)
  claim @still_agrees_with(old cluster, cluster)

  while @lobby.take_ready() is some(application) {
    // Without this, the proof needs a long search.
    invariant every other: Application { @has_applied(other) == (old self).has_applied(other) }

    @admit(application, edit cluster, now)
  }
}

fn Office.admit(edit self, application: Application, edit cluster: Cluster, now: i128) {
  proved require @agrees_with(cluster)
  claim @still_agrees_with(old cluster, cluster)
  claim every other: Application {
    @has_applied(other) == (other.has_same_form(application) or (old self).has_applied(other))
  }

  stamped = @ledger.stamp(application)
  @undecided.add(stamped)
  @submit(stamped, edit cluster, now)
}

fn Office.submit(edit self, application: Application, edit cluster: Cluster, now: i128) {
  proved require @agrees_with(cluster) and @has_sent(application)
  claim @still_agrees_with(old cluster, cluster)

  if cluster.submit(application) is some(report) { @hear(report, edit cluster, now) }
}

// A report can arrive more than once, and only the first is announced.
pub fn Office.hear(edit self, report: Report, edit cluster: Cluster, now: i128) {
  proved require @agrees_with(cluster) and cluster.bears_out(report)
  claim @still_agrees_with(old cluster, cluster)

  match report {
    :decided(verdict) => @hear_verdict(verdict, edit cluster, now)
    :withdrawn(leaver) => @finish_withdrawal(leaver, cluster, now)
  }
}

fn Office.hear_verdict(edit self, verdict: Verdict, edit cluster: Cluster, now: i128) {
  proved require @agrees_with(cluster) and cluster.is_true(verdict)
  claim @still_agrees_with(old cluster, cluster)

  // A holder is said to be withdrawn as soon as its withdrawal has been announced, and no sooner.
  claim before Observer.note(_, event) {
    if event is :rejected(_, clash, is_holder_withdrawn) {
      is_holder_withdrawn == (old @reports).has(:withdrawn(clash.holder))
    }
  }

  proof if verdict is :rejected(_, clash) {
    a_term_ends_just_when_its_holder_is_withdrawn(self, cluster, clash.holder, clash.index)
  }

  application = verdict.application()
  if not @undecided.swap_remove(application) { return }
  @verdict_positions[application.receipt] = @reports.size
  @reports.push(:decided(verdict))
  Observer.note(now, @announcement(verdict))
  if @asked.has(application.receipt) { @take_up_request(verdict, edit cluster, now) }
}

fn Office.announcement(self, verdict: Verdict) -> Event {
  match verdict {
    :accepted(application) => :accepted(application)
    :rejected(application, clash) => {
      // It can arrive after its holder's withdrawal, which ended the term that they clashed in.
      is_holder_withdrawn = @ledger.has_ended(clash.index, clash.holder.tenure(clash.index))
      :rejected(application, clash, is_holder_withdrawn)
    }
  }
}

// This is called once for each request to withdraw, when both it and the verdict are in.
fn Office.take_up_request(edit self, verdict: Verdict, edit cluster: Cluster, now: i128) {
  proved require @agrees_with(cluster) and cluster.is_true(verdict)
  proved require @asked.has(verdict.application().receipt)
  claim @still_agrees_with(old cluster, cluster)

  match verdict {
    :accepted(leaver) => @recall(leaver, edit cluster, now)
    :rejected(application, _) => {
      Observer.note(now, :ignored(application.receipt, :was_rejected))
      @lobby.close_request(application)
    }
  }
}

fn Office.recall(edit self, leaver: Application, edit cluster: Cluster, now: i128) {
  proved require @agrees_with(cluster)
  proved require cluster.is_accepted(leaver) and @asked.has(leaver.receipt)
  claim @still_agrees_with(old cluster, cluster)

  @unconfirmed.add(leaver)
  if cluster.withdraw(leaver) is some(:withdrawn(done)) { @finish_withdrawal(done, cluster, now) }
}

fn Office.finish_withdrawal(edit self, leaver: Application, cluster: Cluster, now: i128) {
  proved require @agrees_with(cluster) and cluster.is_withdrawn(leaver)
  claim @agrees_with(cluster)

  if not @unconfirmed.swap_remove(leaver) { return }
  @reports.push(:withdrawn(leaver))
  Observer.note(now, :withdrew(leaver))
  @ledger.free_keys(leaver, cluster.layout.unique)
  @lobby.close_request(leaver)
}
