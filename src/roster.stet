// A node begins a new life each time that it crashes. A roster has the latest known life of each.
import ./layout { NodeId }

pub type Roster { lives: Map<NodeId, Int> = Map() }

pub fn Roster.new() -> Roster { Roster {} }

pub fn Roster.life(self, id: NodeId) -> Int { @lives.get(id) else 0 }

pub fn Roster.record(edit self, id: NodeId, life: Int) {
  if life > @life(id) { @lives[id] = life }
}
