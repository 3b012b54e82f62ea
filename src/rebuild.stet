// How a node gets its partition back after a crash.
//
// It asks every node of the indexes beside its own for the copies that belong to it, and serves
// nobody until all have answered. So the household index is rebuilt from the two at the ends, and
// needs only one of them. The ends are rebuilt from the household index, once that can serve.
part of node

// An empty node in place of one that crashed. The roster is up to date, and has its new life.
pub fn Node.replacement(id: NodeId, layout: Layout, roster: Roster) -> Node {
  claim result.id == id and result.layout == layout and result.is_replacement(roster)

  neighbors = if id.index is :household {
    layout.nodes_of(:case) + layout.nodes_of(:appointment)
  } else {
    layout.nodes_of(:household)
  }

  Node { id, layout, partition: Partition(id.index), roster, awaited: Set.of(neighbors) }
}

pub fn Node.is_serving(self) -> Bool { @awaited.is_empty() and not @is_lost() }

// All three nodes of some chain were wiped, so nobody can say whether they had a record.
pub fn Node.is_lost(self) -> Bool { @gaps.has(:case) and @gaps.has(:appointment) }

fn Node.answer(self, asker: NodeId) -> Packet? {
  claim if result is some(packet) { packet.to == asker and @may_answer(packet) }
  claim if @id.index is not :household or @is_serving() { result is not none }

  // Only the household index sees both ends, and it hasn't the whole story until it has heard both.
  if @id.index is :household and not @is_serving() { return none }
  if @awaited.has(asker) { return @packet_to(asker, :answer(@roster.life(asker), none)) }
  @packet_to(asker, :answer(@roster.life(asker), @copies_for(asker)))
}

// Reservations go back up the chain too, since the asker granted them and they may yet clear.
fn Node.copies_for(self, asker: NodeId) -> Copies {
  claim every application: Application { result.get(application) == @copy_owed(asker, application) }

  is_upstream = @id.index.previous() == asker.index
  var copies = @partition.copies_where((application, stage) => {
    @layout.home(asker.index, application) == asker and (is_upstream or stage is not :reserved)
  })

  @partition.add_notes_where(edit copies, noted => @layout.home(asker.index, noted) == asker)
  copies
}

fn Node.restore(edit self, from: NodeId, answer: Copies?) {
  claim has_same_place(old self, self) and identical(@roster, old @roster)
  claim if (old @awaited).has(from) {
    has_restored(old self, self, from, answer)
  } else {
    has_ignored(old self, self)
  }

  if not @awaited.swap_remove(from) { return }
  copies = answer else {
    @gaps.add(from.index)
    return
  }

  for application, stage in copies {
    // Without this, the proof needs a long search.
    invariant every other: Application {
      @stage(other) == merged(
        @id.index,
        (old self).stage(other),
        if _rest.has(other) { none } else { copies.get(other) },
      )
    }

    @partition.advance(application, @stage_here(stage))
  }
}
