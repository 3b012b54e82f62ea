// The office may hand in any application at any time, or ask to withdraw one.
part of safety

pub proof fn noting_a_submission_is_safe(
  was: State,
  now: State,
  packets: [Packet],
  subject: Application,
) {
  require is_safe(was, packets)
  require identical(now, State { ..was, submitted: was.submitted + [subject] })
  claim is_safe(now, packets) and keeps_acceptances_and_withdrawals(was, now)
  claim now.has_clash(subject) == was.has_clash(subject)
  claim now.has_clear_way(subject) == was.has_clear_way(subject)
  claim now.is_absent_from(0, subject) == was.is_absent_from(0, subject)

  prove every id: NodeId, other: NodeId { now.known_life(id, other) == was.known_life(id, other) }

  ignoring_is_safe(was, now, packets)
}

pub proof fn noting_a_recall_is_safe(
  was: State,
  now: State,
  packets: [Packet],
  subject: Application,
) {
  require is_safe(was, packets)
  require identical(now, State { ..was, recalled: was.recalled + [subject] })
  claim is_safe(now, packets) and keeps_acceptances_and_withdrawals(was, now)

  prove every id: NodeId, other: NodeId { now.known_life(id, other) == was.known_life(id, other) }

  ignoring_is_safe(was, now, packets)
}
