// Shows that the rules get things done. Each public function plays a short stretch in which no
// packet is lost and no node crashes, starting from any cluster that earlier faults can have left.
// They're here for their claims, and the program doesn't call them.
part of cluster

// An accepted application has one of this one's unique keys.
pub spec fn Cluster.has_clash(self, application: Application) -> Bool {
  @state().has_clash(application)
}

// The application's three nodes are serving, and none has a rival of it that's still in progress.
pub spec fn Cluster.has_clear_way(self, application: Application) -> Bool {
  @state().has_clear_way(application)
}

pub spec fn Cluster.holds_nothing_of(self, application: Application) -> Bool {
  @state().is_absent_from(0, application)
}

pub proof fn a_quiet_cluster_has_a_clear_way(cluster: Cluster, application: Application) {
  require cluster.is_quiet()
  claim cluster.has_clear_way(application)

  safety.a_quiet_cluster_has_a_clear_way(cluster.state(), application)
}

// A new application is accepted unless it clashes, and then it's rejected and leaves nothing
// behind.
pub fn decide_in_one_trip(edit cluster: Cluster, application: Application) -> Report? {
  proved require cluster.has_clear_way(application) and cluster.holds_nothing_of(application)
  claim if (old cluster).has_clash(application) {
    result is some(:decided(:rejected(subject, _)))
      and subject == application
      and cluster.holds_nothing_of(application)
  } else {
    result == :decided(:accepted(application))
  }

  if cluster.submit(application) is some(report) { return report }
  follow(edit cluster, cluster.packets.size - 1, application)
}

// Whatever a rejected application still holds, one reminder is enough to have it all released.
pub fn release_in_one_trip(edit cluster: Cluster, application: Application) {
  proved require cluster.has_clear_way(application) and cluster.has_clash(application)
  claim cluster.holds_nothing_of(application)

  proof if cluster.state().is_left_at(:appointment, application) {
    safety.a_leftover_is_reserved(cluster.state(), cluster.packets, :appointment, application)
  }

  if holds(cluster, :household, application) {
    chase(edit cluster, :household, :appointment, application)
  } else if holds(cluster, :case, application) {
    chase(edit cluster, :case, :household, application)
  }
}

// The household index can always be rebuilt first, and the other two can be once it's whole.
pub fn rebuild_in_one_round(edit cluster: Cluster, id: NodeId) {
  proved require cluster.layout.has(id) and cluster.has_whole_index()
  proved require id.index is :household or cluster.is_whole(:household)
  claim cluster.is_serving(id)

  neighbors = cluster.nodes[id].awaited.keys()
  for asked, neighbor in neighbors {
    invariant every other in cluster.nodes[id].awaited { neighbors[asked..].has(other) }

    if cluster.nodes[id].awaited.has(neighbor) { hear_from(edit cluster, id, neighbor) }
  }

  proof no_partition_is_given_up_while_an_index_is_whole(cluster, id)
}

// Fires the node's timer, and delivers its request to this neighbor and then the answer.
fn hear_from(edit cluster: Cluster, id: NodeId, neighbor: NodeId) {
  proved require cluster.layout.has(id) and cluster.nodes[id].awaited.has(neighbor)
  proved require id.index is :household or cluster.is_whole(:household)
  claim cluster.layout == (old cluster).layout
  claim every other: NodeId {
    if (old cluster).is_serving(other) { cluster.is_serving(other) }
  }

  claim every other in cluster.nodes[id].awaited {
    other != neighbor and (old cluster).nodes[id].awaited.has(other)
  }

  request = Packet { from: id, sender_life: cluster.nodes[id].life(), to: neighbor, message: :ask }
  proof safety.a_request_is_due(cluster.state(), cluster.packets, request)
  cluster.fire_timer(id)
  position = cluster.packets.find(request) else return
  prove cluster.packets[position].message is :ask
    and safety.is_due_ask(cluster.state(), cluster.packets[position])
  _ = cluster.deliver(position)
  prove safety.is_due_answer(cluster.state(), cluster.packets[cluster.packets.size - 1])
  _ = cluster.deliver(cluster.packets.size - 1)
  prove not cluster.state().awaits(id, neighbor)
  prove every other: NodeId {
    cluster.state().awaits(id, other) == cluster.nodes[id].awaited.has(other)
  }

  prove every other: NodeId {
    (old cluster).state().awaits(id, other) == (old cluster).nodes[id].awaited.has(other)
  }
}

fn holds(cluster: Cluster, index: Index, application: Application) -> Bool {
  cluster.nodes[cluster.layout.home(index, application)].partition.stage(application) is not none
}

// Fires the timer of the last node that holds the application, and follows its reminder.
fn chase(edit cluster: Cluster, here: Index, next: Index, application: Application) {
  proved require cluster.has_clear_way(application)
    and cluster.state().is_left_at(here, application)
  proved require here.next() == next
  claim cluster.holds_nothing_of(application)

  id = cluster.layout.home(here, application)
  proof safety.a_leftover_is_reserved(cluster.state(), cluster.packets, here, application)
  reminder = Packet {
    from: id,
    sender_life: cluster.nodes[id].life(),
    to: cluster.layout.home(next, application),
    message: :chain(application, :reserve),
  }

  cluster.fire_timer(id)
  position = cluster.packets.find(reminder) else return
  _ = follow(edit cluster, position, application)
}

// Delivers this packet, and then each one that it leads to, until there's a verdict.
fn follow(edit cluster: Cluster, position: Size, application: Application) -> Report? {
  proved require position < cluster.packets.size
  proved require safety.is_leading(cluster.state(), cluster.packets[position], application, 4)
  claim safety.has_made_headway(
    (old cluster).state(),
    cluster.state(),
    application,
    none,
    result,
    0,
  )

  var report = cluster.deliver(position)
  for delivered in 1..4 {
    invariant safety.has_made_headway(
      (old cluster).state(),
      cluster.state(),
      application,
      cluster.packets.last(),
      report,
      4 - delivered,
    )

    if report is none { report = cluster.deliver(cluster.packets.size - 1) }
  }

  report
}
