// Decides what happens to the packets between nodes. Its faults come from a seed.
import random

// The chance that a packet ends its trip in any one tick, so delays vary and packets overtake.
const arrival_percent = 50

pub type LossPercent = Int where 0 <= it <= 99, "must be from 0 to 99"

// Each repeat can be answered and repeated in turn, so higher rates would flood the network.
pub type RepeatPercent = Int where 0 <= it <= 50, "must be from 0 to 50"

pub data Faults { seed: Int, loss: LossPercent, repeats: RepeatPercent }

// What happens to one packet in one tick.
pub type Fate =
  | delayed
  | lost
  | delivered
  | repeated  // It's delivered, and also stays on its way.

pub type Network { faults: Faults, rng: random.Rng }

pub fn Network.new(faults: Faults) -> Network { Network { faults, rng: random.new(faults.seed) } }

pub fn Network.next_fate(edit self) -> Fate {
  if not @happens(arrival_percent) { return :delayed }
  if @happens(@faults.loss) { return :lost }
  if @happens(@faults.repeats) { :repeated } else { :delivered }
}

fn Network.happens(edit self, percent: Int) -> Bool { @rng.below(100) < percent }
