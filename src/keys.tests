import ./samples { calm, garden, tense }
import ./timeline { PlanPosition }

// The chase, in A, has its lead-in from 5600. The rise, in D, is cut at 6000.
fn holds_on_way_to_chase(key: Str, from: Size, until: PlanPosition) -> Bool {
  var timeline = Timeline(garden(), calm, 0, 1)
  timeline.head_for(tense)
  can_hold(timeline, Hold { key, from, until })
}

test holds_on_way_to_chase {
  "D", 0, 5600      => true
  "D", 0, 5601      => false
  "A", 0, 100       => false
  "A", 5999, 7000   => false
  "A", 6000, 20_000 => true
}

test "a key can't be held while a segment in another is fading out" {
  var timeline = Timeline(garden(), tense, 0, 1)
  timeline.head_for(calm)
  [change] = timeline.settle(2799) else panic("the garden has begun")
  expect change.to.segment == 0 and change.to.starts_at == 2000 and change.to.downbeat == 2000 << 64
  timeline.promise(2799)
  expect not can_hold(timeline, Hold { key: "D", from: 2799, until: 3000 })
  expect can_hold(timeline, Hold { key: "D", from: 2800, until: 3000 })
}
