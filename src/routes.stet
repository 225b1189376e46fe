// Finds the way from any segment to any mood, and where the music can stay in one.

part proofs/edges

import graph { Network }
import ./score { Exit, Segment, refuse }
import ./tempo { sample_at, ticks_per_sample }

// Returns the whole samples from a segment's first downbeat to one of its exits.
pub fn time_to(segment: Segment, exit: Exit) -> Size {
  claim result == samples_to(segment, exit)

  sample_at(exit.beat * segment.beat_length)
}

pub spec fn samples_to(segment: Segment, exit: Exit) -> Int {
  exit.beat * segment.beat_length / ticks_per_sample
}

// No exit beats a segment's time. It's 0 if the segment suits the mood, and otherwise some exit
// achieves it.
pub spec fn are_travel_times(segments: [Segment], mood: Str, times: [Size]) -> Bool {
  times.size == segments.size and every i, segment in segments {
    (every exit in segment.exits {
      exit.to < times.size and times[i] <= samples_to(segment, exit) + times[exit.to]
    })
      and if segment.moods.has(mood) {
        times[i] == 0
      } else {
        any exit in segment.exits { times[i] == samples_to(segment, exit) + times[exit.to] }
      }
  }
}

// Returns, for each segment, the fewest samples from its first downbeat to that of a segment that
// suits the mood. It fails if there's a segment with no way there.
pub fn travel_times(segments: [Segment], mood: Str) -> List<Size> {
  claim if succeeds { are_travel_times(segments, mood, result) }

  // The search goes backward from the mood, so each edge is an exit reversed.
  var edges = List<(Int, Int)>(), costs = List<u32>(), goals = List<Int>()
  for index, segment in segments {
    invariant edges.size == costs.size and are_all_exits(segments, edges, costs)
    invariant every i: Int {
      goals.has(i) == (0 <= i < index and segments[i].moods.has(mood))
    }

    if segment.moods.has(mood) { goals.push(index) }
    for done, exit in segment.exits {
      invariant every i in 0..index {
        has_edges(edges, costs, i, segments[i], segments[i].exits.size)
      }

      invariant has_edges(edges, costs, index, segment, done)

      edges.push((exit.to, index))
      costs.push(
        u32.of(time_to(segment, exit))
          else refuse("segment {segment.name} is too long, at 2^32 samples or more")
      )
    }
  }

  network = Network.from_edges(segments.size, edges) else panic("each exit leads to a segment")
  paths = network.shortest_paths(goals, costs)

  var times = List<Size>()
  for index, segment in segments {
    invariant times.size == index
      and every i in 0..index { paths.has_path(i) and times[i] == paths.cost_spec(i) }

    time = paths.cost(index) else refuse("no route leads from segment {segment.name} to {mood}")
    times.push(Size.of(time) else panic("a route has under 2^24 of the longest segments"))
  }

  prove every number, edge in edges { times[edge.1] <= costs[number] + times[edge.0] }
  prove every i in 0..segments.size {
    goals.has(i)
      or any number, edge in edges { edge.1 == i and times[i] == costs[number] + times[edge.0] }
  }

  times
}

// Each of these segments suits the mood, and has an exit to one of them. So from any of them, the
// music could stay in the mood forever.
pub spec fn is_circuit(segments: [Segment], mood: Str, circuit: Set<Int>) -> Bool {
  every index in circuit {
    segments.get(index) is some(segment)
      and segment.moods.has(mood)
      and any exit in segment.exits { circuit.has(exit.to) }
  }
}

// The flagged segments are a circuit, and they include every other.
pub spec fn are_endless(segments: [Segment], mood: Str, is_endless: [Bool]) -> Bool {
  is_endless.size == segments.size
    and (every i, segment in segments {
      if is_endless[i] {
        segment.moods.has(mood) and any exit in segment.exits { is_endless.get(exit.to) == true }
      }
    })
    and has_every_circuit(segments, mood, is_endless)
}

spec fn has_every_circuit(segments: [Segment], mood: Str, flags: [Bool]) -> Bool {
  every circuit: Set<Int> {
    if is_circuit(segments, mood, circuit) {
      every index in circuit { flags.get(index) == true }
    }
  }
}

// Returns, for each segment, whether the music could go on forever from there, through segments
// that suit the mood.
pub fn find_endless(segments: [Segment], mood: Str) -> List<Bool> {
  proved require every segment in segments {
    every exit in segment.exits { exit.to < segments.size }
  }

  claim are_endless(segments, mood, result)

  // Each segment that suits the mood is taken to be endless, and relies on the first of its exits
  // that hasn't been ruled out. It's only looked at again if that one turns out to be a dead end.
  var is_endless = segments.map(segment => segment.moods.has(mood))
  var unsure = List.filled_by(segments.size, index => index)
  var relying_on = List.filled(segments.size, List<Int>())
  var ruled_out = List.filled(segments.size, 0)
  while unsure.pop() is some(index) {
    invariant is_endless.size == segments.size, relying_on.size == segments.size
    invariant ruled_out.size == segments.size
    invariant every i in unsure { 0 <= i < segments.size }
    invariant every list in relying_on {
      every i in list { 0 <= i < segments.size }
    }

    invariant has_every_circuit(segments, mood, is_endless)
    invariant every i, segment in segments {
      0 <= ruled_out[i] <= segment.exits.size
        and every k in 0..ruled_out[i] { not is_endless[segment.exits[k].to] }
    }

    invariant every i, segment in segments {
      if is_endless[i] {
        segment.moods.has(mood)
          and (unsure.has(i)
            or (segment.exits.get(ruled_out[i]) is some(exit)
              and is_endless[exit.to]
              and relying_on[exit.to].has(i)))
      }
    }

    if not is_endless[index] { continue }
    match segments[index].exits.get(ruled_out[index]) {
      some(exit) if is_endless[exit.to] => relying_on[exit.to].push(index)
      some(_) => {
        ruled_out[index] += 1
        unsure.push(index)
      }
      none => {
        is_endless[index] = false
        unsure.extend(relying_on[index])
      }
    }
  }

  is_endless
}
