// What a simulation announces, and the words for it.
import ./application { Application, Clash, Index }
import ./cluster { Lookup }
import ./layout { NodeId }
import ./message { Message, Packet }
import ./partition { Copies }

// Why a request to withdraw comes to nothing.
pub table Excuse | text: Str {
  was_rejected   | "it was rejected"
  asked_already  | "asked already"
}

pub type Event =
  | accepted(Application)
  | rejected(Application, Clash, is_holder_withdrawn: Bool)
  | withdrew(Application)
  | ignored(receipt: Int, Excuse)
  | crashed(NodeId, Copies)
  | rebuilt(NodeId, Copies)
  | looked_up(Index, key: Text, Lookup)
  | shown(NodeId, is_serving: Bool, Copies)
  | delivered(Packet)
  | dropped(Packet)

pub port Observer {
  note(tick: i128, event: Event)
}

pub fn Event.describe(self) -> Text {
  match self {
    :accepted(application) => "accepted {application}"
    :rejected(application, clash, is_holder_withdrawn) => {
      (index, holder) = (clash.index, clash.holder.receipt)
      reason = if is_holder_withdrawn {
        "belonged to #{holder}, which has been withdrawn"
      } else {
        "belongs to #{holder}"
      }

      "rejected {application}: {index.key_name} {application.key(index)} {reason}"
    }
    :withdrew(application) => "withdrew {application}"
    :ignored(receipt, excuse) => "ignored  withdraw #{receipt}: {excuse.text}"
    :crashed(id, copies) => "crashed  {id}, losing {count_copies(copies)}"
    :rebuilt(id, copies) => "rebuilt  {id} with {count_copies(copies)}"
    :looked_up(index, key, :found(applications, via)) => {
      source = if via is some(other) { " via {other.name}" } else { "" }
      entries = by_receipt(applications).map(found => "{found}")
      "lookup   {index.name} {key}{source}: {listing(entries)}"
    }
    :looked_up(index, key, :in_doubt) => "lookup   {index.name} {key}: not known yet, ask again"
    :shown(id, is_serving, copies) => {
      entries = by_receipt(copies.keys()).map(held => "{held} {copies[held].name}")
      "node     {id}{if is_serving { "" } else { " (rebuilding)" }}: {listing(entries)}"
    }
    :delivered(packet) => "  {describe_packet(packet)}"
    :dropped(packet) => "  {describe_packet(packet)} (lost)"
  }
}

fn describe_packet(packet: Packet) -> Text {
  "{packet.from} -> {packet.to}: {describe_message(packet.message)}"
}

fn describe_message(message: Message) -> Text {
  match message {
    :chain(application, :reserve) => "reserve #{application.receipt}"
    :chain(application, :clear) => "clear #{application.receipt}"
    :chain(application, :reject(_)) => "reject #{application.receipt}"
    :chain(application, :publish) => "publish #{application.receipt}"
    :chain(application, :withdraw) => "withdraw #{application.receipt}"
    :chain(application, :confirm) => "confirm withdrawal of #{application.receipt}"
    :ask => "ask for copies"
    :answer(_, some(copies)) => "answer with {count_records(copies.size)}"
    :answer(_, none) => "answer that its own copies are gone"
  }
}

fn count_copies(copies: Copies) -> Text {
  unsettled = copies.count((_, stage) => stage is not :filed)
  rest = if unsettled == 0 { "" } else { ", and {unsettled} in progress" }
  "{count_records(copies.size - unsettled)}{rest}"
}

fn count_records(count: Int) -> Text { count.with_noun("record", "records") }

fn by_receipt(applications: [Application]) -> List<Application> {
  applications.sorted_by(application => application.receipt)
}

fn listing(items: [Text]) -> Text {
  if items.is_empty() { "nothing" } else { items.join(", ") }
}
