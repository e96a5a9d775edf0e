// The ways in which a worked chain's values go together. A long chain may have far too many to
// list, so they're worked out for just the few quantities that are asked about.
import ./book { QuantityId }
import ./branches { Table }
import ./chain { Step }
import ./numbers { Numbers }
import ./real { Real }
import ./working { Worked }

// The steps form a tree, since what's still needed of each one's branches goes to one later step.
data Node { values: List<Real>, branches: Table, parent: Size }

pub type Ways {
  nodes: List<Node>,
  settled: Numbers,                // Her numbers, and the results that are the same in every way.
  varying: Map<QuantityId, Size>,  // The step that gives each of the other results.
}

// A way goes through the whole chain, so a value that a later step can't use is in none.
pub fn Ways.new(given: Numbers, steps: [Step], worked: [Worked]) -> Ways {
  var nodes = worked.map(one => {
    Node { values: one.values, branches: one.branches.fitting(), parent: worked.size - 1 }
  })

  var next_user = Map<QuantityId, Size>(), settled = copy given, varying = Map<QuantityId, Size>()
  for at, step in reverse steps {
    columns = Set.of(nodes[at].branches.columns)
    if columns.keys().filter_map(id => next_user.get(id)).first() is some(parent) {
      going_on = nodes[parent].branches.only(id => columns.has(id))
      nodes[at].branches = nodes[at].branches.joined_to(going_on) else panic("it only loses rows")
      nodes[at].parent = parent
    }

    for id in columns { next_user[id] = at }
    if nodes[at].branches.only(id => id == step.gives).rows is [[:value(position)]] {
      settled[step.gives] = nodes[at].values[position]
    } else {
      varying[step.gives] = at
    }
  }

  Ways { nodes, settled, varying }
}

// Whether it has a number in any way.
pub fn Ways.has(self, id: QuantityId) -> Bool { @settled.has(id) or @varying.has(id) }

// Returns these quantities' numbers in each way, or none if there are too many ways. A result that
// a way leaves open has no number in it.
pub fn Ways.of(self, ids: [QuantityId]) -> List<Numbers>? {
  table = try @together(ids.filter(id => @varying.has(id)))
  var shared: Numbers = Map()
  for id in ids {
    if @settled.get(id) is some(number) { shared[id] = number }
  }

  table.rows.map(row => {
    var numbers = copy shared
    for at, id in table.columns {
      if row[at] is :value(position) { numbers[id] = @nodes[@step_for(id)].values[position] }
    }

    numbers
  })
}

fn Ways.step_for(self, id: QuantityId) -> Size { @varying.get(id) else panic("it varies") }

// Carries each result's branches up the tree until they all meet.
fn Ways.together(self, ids: [QuantityId]) -> Table? {
  var carried = Map.of(ids, id => (@step_for(id), @nodes[@step_for(id)].branches))
  while carried.keys().min() is some(at) {
    below = carried.swap_remove(at) else panic("it's a key")
    if carried.is_empty() { return below.only(id => ids.has(id)) }

    parent = @nodes[at].parent
    above = carried.get(parent) else @nodes[parent].branches
    needed = Set.of(ids + above.columns)
    carried[parent] = try above.joined_to(below.only(id => needed.has(id)))
  }

  Table {}
}
