import ./score { Flourish }

// Adds a flourish of 100 samples, for the first reward.
fn Turns.add_at(edit self, at: PlanPosition, promised: PlanPosition) {
  flourish = Flourish { clip: "ting", key: "D", length_samples: 100 }
  @add(Placement { request: Request { reward: 0, wait_ends: 0, lot: 0 }, flourish, at }, promised)
}

// The flourishes take up 200 to 300, 400 to 500 and 600 to 700, but aren't placed in that order.
fn has_room(from: Int, until: Int) -> Bool {
  var turns = Turns {}
  for at in [600, 200, 400] { turns.add_at(plan_position(at), 0) }
  is_free(turns.taken[0], from, until)
}

test has_room {
  0, 200   => true
  0, 201   => false
  300, 400 => true
  299, 400 => false
  300, 401 => false
  450, 451 => false
  500, 800 => false
  699, 800 => false
  700, 800 => true
}

test "a flourish is forgotten once it's over, so a long game doesn't pile them up" {
  var turns = Turns {}
  turns.add_at(0, 0)
  turns.add_at(100, 99)
  expect turns.taken[0].size == 2
  turns.add_at(200, 200)
  expect turns.taken[0] == [Span { from: 200, until: 300 }]
}
