// What nodes say to each other.
import ./application { Application, Clash }
import ./layout { NodeId }
import ./partition { Copies }

// The steps of an application's trips along its chain.
pub type Step =
  | reserve        // Going down: every node so far has reserved its key.
  | clear          // Going up: the last node had the key free too.
  | reject(Clash)  // Going up: it can never be accepted.
  | publish        // Going down: the case node has accepted it.
  | withdraw       // Going down: the office has asked to withdraw it.
  | confirm        // Going up: every node from here down has withdrawn it.

pub type Message =
  | chain(Application, Step)
  // The sender has crashed, and wants the copies that belong to it.
  | ask
  // This is for one life of the asker. It has none if the sender has lost those copies too.
  | answer(life: Int, copies: Copies?)

pub data Packet { from: NodeId, sender_life: Int, to: NodeId, message: Message }
