// A node begins a new life each time that it crashes. A roster has the latest known life of each.
import ./layout { NodeId }

pub type Roster { lives: Map<NodeId, Int> = Map() }

pub fn Roster.new() -> Roster {
  claim every id: NodeId { result.life(id) == 0 }

  Roster {}
}

pub fn Roster.life(self, id: NodeId) -> Int { @lives.get(id) else 0 }

pub fn Roster.record(edit self, id: NodeId, life: Int) {
  claim @life(id) == max((old self).life(id), life)
  claim every other: NodeId { other == id or @life(other) == (old self).life(other) }

  if life > @life(id) { @lives[id] = life }
}
