// Why no edge is extended twice.

part of tree

// Whether each of the first `count` edges is either extended or a leaf, just once.
spec fn is_split(count: Int, extended: [Edge], leaves: [Leaf]) -> Bool {
  every edge: Edge {
    extended.count_of(edge) + leaves.count(leaf => leaf.edge == edge) == Int(edge < count)
  }
}
