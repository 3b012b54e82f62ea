// Makes up a busy day at the office, with clashing applications and crashes.
import cli
import random
import ./application { Application }
import ./simulator { Simulator }

const applications_per_tick = 2
const chance_of_reused_key = 0.1

// Half of the reused keys come from this many of the latest applications, so that they race.
const recent_applications = 4

pub data Workload {
  applications: Size = 20,  // how many applications arrive
  crashes: Size = 2,        // how many times a node crashes
}

pub Workload is cli.Cli

pub fn Workload.play(self, seed: Int, edit simulator: Simulator) {
  // However many crashes it makes up, it never loses a partition.
  claim if (old simulator).cluster.has_whole_index() {
    succeeds and simulator.cluster.has_whole_index()
  }

  var rng = random.stream(seed, 1), applied = 0, crashes_left = @crashes
  for events_left in reverse 1..=@applications + @crashes {
    if rng.below(events_left) < crashes_left {
      crash_any_node(edit rng, edit simulator)
      crashes_left -= 1
    } else {
      applied += 1
      simulator.apply(make_application(edit rng, applied))
      if applied % applications_per_tick == 0 { simulator.wait(1) }
    }
  }
}

// Crashes may overlap, but each waits until it would leave one index whole.
fn crash_any_node(edit rng: random.Rng, edit simulator: Simulator) {
  ids = simulator.cluster.layout.nodes()
  victim = ids[rng.below(ids.size)]
  while not simulator.cluster.can_spare(victim) { simulator.wait(1) }
  simulator.crash(victim)
}

fn make_application(edit rng: random.Rng, receipt: Int) -> Application {
  Application {
    receipt,
    case: "C{key_number(edit rng, receipt)}",
    household: "H{key_number(edit rng, receipt)}",
    appointment: "A{key_number(edit rng, receipt)}",
  }
}

fn key_number(edit rng: random.Rng, receipt: Int) -> Int {
  if not rng.chance(chance_of_reused_key) { return receipt }
  earliest = if rng.chance(0.5) { max(1, receipt - recent_applications) } else { 1 }
  rng.between(earliest, receipt)
}
