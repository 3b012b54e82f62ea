// The rules of SPEC.md, for every cluster that any series of events can produce.
part of cluster

pub proof fn accepted_applications_share_no_unique_key_in_one_term(
  cluster: Cluster,
  one: Application,
  other: Application,
  index: Index,
) {
  require cluster.is_accepted(one), cluster.is_accepted(other), one != other
  require cluster.layout.unique.has(index)
  claim one.key(index) != other.key(index) or one.term(index) != other.term(index)

  safety.rivals_are_never_both_accepted(cluster.state(), cluster.packets)
}

// The holder has that term for good, even once it's withdrawn. So this application wasn't accepted
// earlier either, and won't be later.
pub proof fn a_rejected_application_is_never_visible(
  cluster: Cluster,
  application: Application,
  clash: Clash,
  index: Index,
  key: Text,
) {
  require cluster.is_true(:rejected(application, clash))
  claim not cluster.is_accepted(application)
  claim if cluster.look_up(index, key) is :found(shown, _) { not shown.has(application) }

  safety.rivals_are_never_both_accepted(cluster.state(), cluster.packets)
}

// This holds from the moment that a rebuild ends. Lookups wait while a copy is only cleared.
pub proof fn a_serving_node_holds_the_accepted_records_that_belong_there(
  cluster: Cluster,
  id: NodeId,
  application: Application,
) {
  spec stage = cluster.nodes[id].stage(application)
  spec belongs =
    cluster.is_accepted(application) and cluster.layout.home(id.index, application) == id

  require cluster.nodes.has(id), cluster.nodes[id].is_serving()

  claim if stage is some(:filed | :leaving | :withdrawn) { belongs }
  claim if belongs { stage is some(:cleared | :filed | :leaving | :withdrawn) }
  claim if stage is some(:leaving | :withdrawn) { cluster.was_recalled(application) }
  claim if belongs and cluster.is_withdrawn(application) { stage == :withdrawn }

  safety.what_is_filed_is_accepted(cluster.state(), cluster.packets, id)
  safety.what_is_accepted_is_held(cluster.state(), cluster.packets, id)
  safety.what_is_withdrawn_is_noted(cluster.state(), cluster.packets, id)
}

// Once the cluster is quiet, nothing is left in progress, so a rebuilt partition is exact.
pub proof fn a_quiet_node_holds_exactly_the_accepted_records_that_belong_there(
  cluster: Cluster,
  id: NodeId,
  application: Application,
) {
  spec belongs =
    cluster.is_accepted(application) and cluster.layout.home(id.index, application) == id

  require cluster.is_quiet(), cluster.nodes.has(id)
  require cluster.is_withdrawn(application) or not cluster.was_recalled(application)

  claim cluster.nodes[id].stage(application)
    == if not belongs {
      none
    } else if cluster.is_withdrawn(application) {
      :withdrawn
    } else {
      :filed
    }

  a_serving_node_holds_the_accepted_records_that_belong_there(cluster, id, application)
}

// A rejection releases only what's `reserved`, so this shows that it can release all that's left.
pub proof fn a_rejected_application_holds_only_reservations_and_none_once_it_is_quiet(
  cluster: Cluster,
  application: Application,
  clash: Clash,
  id: NodeId,
) {
  spec stage = cluster.nodes[id].stage(application)

  require cluster.is_true(:rejected(application, clash)), cluster.nodes.has(id)

  claim stage is none or stage == :reserved
  claim if cluster.is_quiet() { stage is none }

  safety.what_clashes_is_only_reserved(cluster.state(), cluster.packets, application, clash, id)
}

// So a key that was reserved and released is as free as one that was never used.
pub proof fn in_a_quiet_cluster_only_accepted_applications_take_keys(
  cluster: Cluster,
  index: Index,
  tenure: Tenure,
) {
  spec owner = cluster.layout.owner(index, tenure.key)

  require cluster.is_quiet()

  claim cluster.nodes[owner].partition.is_taken(tenure) == any application: Application {
    cluster.is_accepted(application) and application.tenure(index) == tenure
  }

  claim cluster.look_up(index, tenure.key) is :found(_, none)

  safety.what_is_filed_is_accepted(cluster.state(), cluster.packets, owner)
  safety.what_is_accepted_is_held(cluster.state(), cluster.packets, owner)
}

// A node that isn't serving is still asking for its copies.
pub proof fn no_partition_is_given_up_while_an_index_is_whole(cluster: Cluster, id: NodeId) {
  spec node = cluster.nodes[id]

  require cluster.has_whole_index(), cluster.nodes.has(id)

  claim not node.is_lost()
  claim node.is_serving() or not node.awaited.is_empty()

  if node.is_lost() {
    safety.a_loss_leaves_no_index_whole(cluster.state(), cluster.packets, id, :case)
    safety.a_loss_leaves_no_index_whole(cluster.state(), cluster.packets, id, :household)
    safety.a_loss_leaves_no_index_whole(cluster.state(), cluster.packets, id, :appointment)
  }
}

pub proof fn nothing_is_accepted_or_held_unless_it_was_handed_in(
  cluster: Cluster,
  application: Application,
) {
  require not cluster.was_submitted(application)
  claim not cluster.is_accepted(application)
  claim every _, node in cluster.nodes { node.stage(application) is none }

  safety.what_is_held_was_submitted(cluster.state(), cluster.packets, application)
}

pub proof fn nothing_is_withdrawn_unless_it_was_accepted_and_the_office_asked(
  cluster: Cluster,
  application: Application,
) {
  require cluster.is_withdrawn(application)
  claim cluster.is_accepted(application) and cluster.was_recalled(application)
}
