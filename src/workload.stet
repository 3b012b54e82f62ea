// Makes up a busy day at the office, with clashing applications, withdrawals and crashes.
import cli
import random
import ./application { Application }
import ./simulator { Simulator }

const applications_per_tick = 2
const chance_of_reused_key = 0.1

// Half of the reused keys come from this many of the latest applications, so that they race.
const recent_applications = 4

// A withdrawal that doesn't come at once comes at least this long after its application.
const ticks_before_late_withdrawal = 100

pub data Workload {
  applications: Size = 20,  // how many applications arrive
  crashes: Size = 2,        // how many times a node crashes
  withdrawals: Size = 0,    // how many different applications there's a request to withdraw
} where withdrawals <= applications, "--withdrawals is more than --applications"

pub Workload is cli.Cli

pub fn Workload.play(self, seed: Int, edit simulator: Simulator) {
  // However many crashes it makes up, it never loses a partition.
  claim if (old simulator).cluster.has_whole_index() {
    succeeds and simulator.cluster.has_whole_index()
  }

  var rng = random.stream(seed, 1), applied = 0, crashes_left = @crashes
  var plan = WithdrawalPlan {
    rng: random.stream(seed, 2),
    wanted: @withdrawals,
    last_receipt: @applications,
  }

  for events_left in reverse 1..=@applications + @crashes {
    if rng.below(events_left) < crashes_left {
      crash_any_node(edit rng, edit simulator)
      crashes_left -= 1
    } else {
      applied += 1
      application = plan.reuse_freed_keys(make_application(edit rng, applied))
      simulator.apply(application)
      plan.consider(application, edit simulator)
      plan.ask_for_those_due(applied, edit simulator)
      if applied % applications_per_tick == 0 { simulator.wait(1) }
    }
  }
}

// Crashes may overlap, but each waits until it would leave one index whole.
fn crash_any_node(edit rng: random.Rng, edit simulator: Simulator) {
  ids = simulator.cluster.layout.nodes()
  victim = ids[rng.below(ids.size)]
  while not simulator.cluster.can_spare(victim) { simulator.wait(1) }
  simulator.crash(victim)
}

fn make_application(edit rng: random.Rng, receipt: Int) -> Application {
  Application {
    receipt,
    case: "C{key_number(edit rng, receipt)}",
    household: "H{key_number(edit rng, receipt)}",
    appointment: "A{key_number(edit rng, receipt)}",
  }
}

fn key_number(edit rng: random.Rng, receipt: Int) -> Int {
  if not rng.chance(chance_of_reused_key) { return receipt }
  earliest = if rng.chance(0.5) { max(1, receipt - recent_applications) } else { 1 }
  rng.between(earliest, receipt)
}

// This has its own random numbers, so the rest of a day is drawn alike with or without it.
type WithdrawalPlan {
  rng: random.Rng,
  wanted: Int,
  last_receipt: Int,
  picked: Int = 0,
  due: Map<Int, List<LateWithdrawal>> = Map(),  // By the receipt that they come after.
  leavers: List<Application> = [],  // Those whose keys nobody has been given to ask for yet.
}

data LateWithdrawal { application: Application, earliest: i128 }

// Any application is as likely to be picked as another. Every other pick is withdrawn at once.
fn WithdrawalPlan.consider(edit self, application: Application, edit simulator: Simulator) {
  claim if (old simulator).cluster.has_whole_index() {
    succeeds and simulator.cluster.has_whole_index()
  }

  if @rng.below(@last_receipt - application.receipt + 1) >= @wanted - @picked { return }
  @picked += 1
  if @picked % 2 == 1 { return @ask(application, edit simulator) }

  after = @rng.between(application.receipt, @last_receipt)
  earliest = simulator.now + ticks_before_late_withdrawal
  @due.get_or_insert(after, []).push(LateWithdrawal { application, earliest })
}

fn WithdrawalPlan.ask_for_those_due(edit self, receipt: Int, edit simulator: Simulator) {
  claim if (old simulator).cluster.has_whole_index() {
    succeeds and simulator.cluster.has_whole_index()
  }

  for late in @due.swap_remove(receipt) else [] {
    while simulator.now < late.earliest
        or not simulator.office.has_decided(late.application.receipt) {
      simulator.wait(1)
    }

    @ask(late.application, edit simulator)
  }
}

fn WithdrawalPlan.ask(edit self, application: Application, edit simulator: Simulator) {
  simulator.withdraw(application)
  @leavers.push(application)
}

// Sometimes a claimant who has withdrawn moves their appointment, or somebody else asks for it.
fn WithdrawalPlan.reuse_freed_keys(edit self, take application: Application) -> Application {
  if @leavers.is_empty() or @rng.chance(0.5) { return application }
  leaver = @leavers.swap_remove(@rng.below(@leavers.size))
  if @rng.chance(0.5) {
    Application { ..application, case: leaver.case, household: leaver.household }
  } else {
    Application { ..application, appointment: leaver.appointment }
  }
}
