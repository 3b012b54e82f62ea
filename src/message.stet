// What nodes say to each other.
import ./application { Application, Clash }
import ./layout { NodeId }

// The steps of an application's trips along its chain.
pub type Step =
  | reserve        // Going down: every node so far has reserved its key.
  | clear          // Going up: the last node had the key free too.
  | reject(Clash)  // Going up: it can never be accepted.
  | publish        // Going down: the case node has accepted it.

pub type Message = chain(Application, Step)

pub data Packet { from: NodeId, to: NodeId, message: Message }
