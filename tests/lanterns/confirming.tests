// When a reported mood comes to count.

import ./helpers {
  both, fades_in, game, lanterns_json, paced_game, paced_json, planner_in, starts_in,
}

test "a mood counts once it has stood for its beats" {
  heard = paced_game([(100_000, "tense")])
  expect starts_in(heard) == ["rising 242234", "lion_dance 338226", "lion_dance 685999"]
  expect fades_in(heard) == both("in 255234")

  later = paced_game([(130_000, "tense")])
  expect starts_in(later)[0] == "rising 492669" and fades_in(later) == both("in 255234")
}

test "a repeat doesn't restart the count, and nor does a mood that's taken back at once" {
  reports = each(List.filled_by(1000, i => (100_000 + 800 * i, "tense")), [
    (100_000, "tense"),
    (150_000, "curious"),
    (150_000, "tense"),
  ])

  heard = paced_game(reports)
  expect starts_in(heard) == ["rising 242234", "lion_dance 338226", "lion_dance 685999"]
  expect fades_in(heard) == both("in 255234")
}

test "a mood that's overtaken on the last beat of its count is never heard" {
  reports: List<(Int, Str)> = [(100_000, "tense"), (219_130, "calm")]
  heard = paced_game(reports)
  expect starts_in(heard) == ["river 505669"] and fades_in(heard).is_empty()
  expect fades_in(game(reports, lanterns_json)) == both("in 130017") + both("out 255234")
}

test "the mood that counts needs no confirming, and a cancelled one begins its count again" {
  heard = paced_game([(100_000, "tense"), (110_000, "calm"), (130_000, "tense")])
  expect heard == paced_game([(130_000, "tense")])
}

test "a game that wavers faster than any mood is confirmed keeps the old mood's music" (seed: u64) {
  var planner = planner_in("calm", seed, paced_json()), heard = planner.set_mood(100_000, "solved")
  for turn in 0..7 {
    heard += planner.set_mood(600_000 + turn * 72_000, if turn % 2 == 0 { "calm" } else { "tense" })
  }

  heard += planner.advance(1_100_000)
  expect starts_in(heard) == [255_234, 505_669, 756_104, 1_006_539].map(at => "lanterns {at}")
  expect fades_in(heard).is_empty()
}

test "pacing that's empty, or only names moods, changes nothing" {
  reports: List<(Int, Str)> = [
    (100_000, "tense"),
    (240_000, "calm"),
    (250_000, "level"),
    (400_000, "solved"),
  ]
  entries = each("", `{"mood": "calm"}, {"mood": "tense"}, {"mood": "solved"}`)
  expect game(reports, paced_json(entries)) == game(reports, lanterns_json)
}
