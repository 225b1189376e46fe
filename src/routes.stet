// Finds the way from any segment to any mood.

import graph { Network }
import ./score { Exit, Segment, refuse }
import ./tempo { sample_at }

// Returns the whole samples from a segment's first downbeat to one of its exits.
pub fn time_to(segment: Segment, exit: Exit) -> Size { sample_at(exit.beat * segment.beat_length) }

// Returns, for each segment, the fewest samples from its first downbeat to that of a segment that
// suits the mood. It fails if there's a segment with no way there.
pub fn travel_times(segments: [Segment], mood: Str) -> List<Size> {
  claim if succeeds { result.size == segments.size }

  // The search goes backward from the mood, so each edge is an exit reversed.
  var edges = List<(Int, Int)>(), costs = List<u32>(), goals = List<Int>()
  for index, segment in segments {
    if segment.moods.has(mood) { goals.push(index) }
    for exit in segment.exits {
      edges.push((exit.to, index))
      costs.push(
        u32.of(time_to(segment, exit))
          else refuse("segment {segment.name} is too long, at 2^32 samples or more")
      )
    }
  }

  network = Network.from_edges(segments.size, edges) else panic("each exit leads to a segment")
  paths = network.shortest_paths(goals, costs)

  var times = List<Size>()
  for index, segment in segments {
    time = paths.cost(index) else refuse("no route leads from segment {segment.name} to {mood}")
    times.push(Size.of(time) else panic("a route has under 2^24 of the longest segments"))
  }

  times
}
