// Which node keeps which keys. Every node knows the layout, and it never changes.
import fnv
import ./application { Application, Index }

pub type NodeCount = Int where 1 <= it <= 1_000_000, "must be from 1 to 1,000,000"

// A node keeps one partition of one index. They're numbered from 0 in each index.
pub data NodeId { index: Index, number: Int }

pub NodeId is Shown {
  fn text(self) -> Text { "{@index.name}/{@number}" }
}

pub data Layout { nodes_per_index: NodeCount, unique: List<Index> }

pub fn Layout.has(self, id: NodeId) -> Bool { 0 <= id.number < @nodes_per_index }

pub fn Layout.nodes_of(self, index: Index) -> List<NodeId> {
  claim every id: NodeId { result.has(id) == (id.index == index and @has(id)) }

  List.filled_by(@nodes_per_index, number => NodeId { index, number })
}

pub fn Layout.nodes(self) -> List<NodeId> {
  claim every id: NodeId { result.has(id) == @has(id) }

  // A cluster sets all of these up before it does anything, so they have to fit in memory.
  claim result.size <= 3_000_000

  @nodes_of(:case) + @nodes_of(:household) + @nodes_of(:appointment)
}

pub fn Layout.owner(self, index: Index, key: Str) -> NodeId {
  claim result.index == index and @has(result)

  NodeId { index, number: Int(fnv.hash_32(key)) % @nodes_per_index }
}

// The node that keeps this index's copy of an application.
pub fn Layout.home(self, index: Index, application: Application) -> NodeId {
  claim result.index == index and @has(result)

  @owner(index, application.key(index))
}

test "every key has an owner in its index" (index: Index, key: Text) {
  layout = Layout { nodes_per_index: each(1, 2, 7), unique: [] }
  expect layout.nodes_of(index).has(layout.owner(index, key))
}

test "keys in sequence are spread over all the nodes" {
  layout = Layout { nodes_per_index: each(2, 3, 4, 8), unique: [] }
  owners = List.filled_by(100 * layout.nodes_per_index, n => layout.owner(:case, "C{n}"))
  for id in layout.nodes_of(:case) { expect 70 <= owners.count(owner => owner == id) <= 130 }
}
