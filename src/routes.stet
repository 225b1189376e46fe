// Finds the way from any segment to any mood.

part proofs/edges

import graph { Network }
import ./score { Exit, Segment, refuse }
import ./tempo { sample_at, ticks_per_sample }

// Returns the whole samples from a segment's first downbeat to one of its exits.
pub fn time_to(segment: Segment, exit: Exit) -> Size {
  claim result == samples_to(segment, exit)

  sample_at(exit.beat * segment.beat_length)
}

pub spec fn samples_to(segment: Segment, exit: Exit) -> Int {
  exit.beat * segment.beat_length / ticks_per_sample
}

// No exit beats a segment's time. It's 0 if the segment suits the mood, and otherwise some exit
// achieves it.
pub spec fn are_travel_times(segments: [Segment], mood: Str, times: [Size]) -> Bool {
  times.size == segments.size and every i, segment in segments {
    (every exit in segment.exits {
      exit.to < times.size and times[i] <= samples_to(segment, exit) + times[exit.to]
    })
      and if segment.moods.has(mood) {
        times[i] == 0
      } else {
        any exit in segment.exits { times[i] == samples_to(segment, exit) + times[exit.to] }
      }
  }
}

// Returns, for each segment, the fewest samples from its first downbeat to that of a segment that
// suits the mood. It fails if there's a segment with no way there.
pub fn travel_times(segments: [Segment], mood: Str) -> List<Size> {
  claim if succeeds { are_travel_times(segments, mood, result) }

  // The search goes backward from the mood, so each edge is an exit reversed.
  var edges = List<(Int, Int)>(), costs = List<u32>(), goals = List<Int>()
  for index, segment in segments {
    invariant edges.size == costs.size and are_all_exits(segments, edges, costs)
    invariant every i: Int {
      goals.has(i) == (0 <= i < index and segments[i].moods.has(mood))
    }

    if segment.moods.has(mood) { goals.push(index) }
    for done, exit in segment.exits {
      invariant every i in 0..index {
        has_edges(edges, costs, i, segments[i], segments[i].exits.size)
      }

      invariant has_edges(edges, costs, index, segment, done)

      edges.push((exit.to, index))
      costs.push(
        u32.of(time_to(segment, exit))
          else refuse("segment {segment.name} is too long, at 2^32 samples or more")
      )
    }
  }

  network = Network.from_edges(segments.size, edges) else panic("each exit leads to a segment")
  paths = network.shortest_paths(goals, costs)

  var times = List<Size>()
  for index, segment in segments {
    invariant times.size == index
      and every i in 0..index { paths.has_path(i) and times[i] == paths.cost_spec(i) }

    time = paths.cost(index) else refuse("no route leads from segment {segment.name} to {mood}")
    times.push(Size.of(time) else panic("a route has under 2^24 of the longest segments"))
  }

  prove every number, edge in edges { times[edge.1] <= costs[number] + times[edge.0] }
  prove every i in 0..segments.size {
    goals.has(i)
      or any number, edge in edges { edge.1 == i and times[i] == costs[number] + times[edge.0] }
  }

  times
}

// Each of these segments suits the mood, and has an exit to one of them. So from any of them, the
// music could stay in the mood forever.
pub spec fn is_circuit(segments: [Segment], mood: Str, circuit: Set<Int>) -> Bool {
  every index in circuit {
    segments.get(index) is some(segment)
      and segment.moods.has(mood)
      and any exit in segment.exits { circuit.has(exit.to) }
  }
}
