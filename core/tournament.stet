// A key for each place from 0 on, and which place has the least. Changing a key or finding that
// place takes one step for each doubling of their number.

// The second half of `nodes` has the keys, and any places after those have `blank`. Node n of the
// first half has the lesser of nodes 2n and 2n + 1, so node 1 has the least of all.
pub type Tournament<K: Ordered + Plain> { pub readonly blank: K, nodes: List<K> = [] }
  claim @nodes.size % 2 == 0
  claim every node in 1..@nodes.size / 2 { is_decided(@nodes, node) }

spec fn is_decided<K: Ordered + Exact>(nodes: [K], node: Int) -> Bool {
  nodes[node]
    == if nodes[2 * node] <= nodes[2 * node + 1] { nodes[2 * node] } else { nodes[2 * node + 1] }
}

pub fn Tournament.new(blank: K) -> Tournament<K> {
  claim result.blank == blank and every at: Size { result.key(at) == blank }

  Tournament { blank }
}

// Returns the keys of the first places. All the others are blank.
inline fn Tournament.keys(self) -> [K] { @nodes[@nodes.size / 2..] }

pub inline fn Tournament.key(self, at: Size) -> K { @keys().get(at) else @blank }

// Gives the first places these keys, and leaves the others blank.
pub fn Tournament.reset(edit self, keys: [K], at_least: Size = 0) {
  claim @keys().size >= at_least and every at: Size { @key(at) == (keys.get(at) else @blank) }

  // With a power of two, the places under a node are all before those under the next.
  var width = 1
  while width < max(keys.size, at_least) { width *= 2 }

  var nodes = List.filled(width, @blank)
  nodes.extend(keys)
  nodes.grow_to(2 * width, @blank)
  for node in reverse 1..width { nodes[node] = min(nodes[2 * node], nodes[2 * node + 1]) }
  @nodes = nodes
}

pub inline fn Tournament.set(edit self, at: Size, key: K) {
  claim every other: Size {
    @key(other) == if other == at { key } else { (old self).key(other) }
  }

  if @key(at) == key { return }
  if at >= @keys().size { @reset(copy @keys(), at + 1) }

  var node = @nodes.size / 2 + at
  @nodes[node] = key
  while node > 1 {
    invariant every other in 1..@nodes.size / 2 { other == node / 2 or is_decided(@nodes, other) }

    node /= 2
    least = min(@nodes[2 * node], @nodes[2 * node + 1])
    if @nodes[node] == least { return }
    @nodes[node] = least
  }
}

// Returns the first place with the least key, if that key is below a bound.
pub inline fn Tournament.least_below(self, bound: K) -> Size? {
  require bound <= @blank
  claim if result is some(at) {
    @key(at) < bound and every other: Size { @key(at) <= @key(other) }
  } else {
    every at: Size { @key(at) >= bound }
  }

  prove every node in 1..@nodes.size { @nodes[1] <= @nodes[node] }

  least = try @nodes.get(1)
  if least >= bound { return none }

  var node = 1
  while node < @nodes.size / 2 {
    invariant 1 <= node < @nodes.size and @nodes[node] == least

    node = 2 * node + Int(@nodes[2 * node] != least)
  }

  node - @nodes.size / 2
}
