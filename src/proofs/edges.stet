// How the graph that's searched for routes matches the segments' exits.

part of routes

// The edge with this number is an exit of the segment at `index`, reversed.
spec fn is_edge(
  edges: [(Int, Int)],
  costs: [u32],
  number: Int,
  index: Int,
  segment: Segment,
  exit: Exit,
) -> Bool {
  0 <= number < edges.size
    and number < costs.size
    and edges[number].0 == exit.to
    and edges[number].1 == index
    and costs[number] == samples_to(segment, exit)
}

spec fn are_all_exits(segments: [Segment], edges: [(Int, Int)], costs: [u32]) -> Bool {
  every number, edge in edges {
    0 <= edge.1 < segments.size and any exit in segments[edge.1].exits {
      is_edge(edges, costs, number, edge.1, segments[edge.1], exit)
    }
  }
}

spec fn has_edges(
  edges: [(Int, Int)],
  costs: [u32],
  index: Int,
  segment: Segment,
  count: Int,
) -> Bool {
  count <= segment.exits.size and every i in 0..count {
    any number in 0..edges.size {
      is_edge(edges, costs, number, index, segment, segment.exits[i])
    }
  }
}
