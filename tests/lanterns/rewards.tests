// Where a reward's flourish lands, and when it's handed over.

import ./helpers { flourishes_in, hasty_gong, landings_in, lanterns_json, planner_in, starts_in }
import /src/instructions { Instruction }
import /src/score_edits { changed }

fn with_chime_length(clip: Str, samples: Int, source: Str = lanterns_json) -> Text {
  entry = changed(`"CLIP", "key": "D", "length_samples": `, "CLIP", clip)
  changed(source, "{entry}30000", "{entry}{samples}")
}

fn long_chime() -> Text { with_chime_length("chime_d2", 120_000) }

// Reports some matches while the music is about to rise and change key.
fn chimes_for(matches: Int, source: Str, seed: u64) -> List<Text> {
  var planner = planner_in("calm", seed, source), heard = planner.set_mood(100_000, "tense")
  for _ in 0..matches { heard += planner.reward(200_000, "match") }
  heard += planner.advance(1_100_000)
  flourishes_in(heard).map(play => "{play.clip} {play.lands_at}")
}

test "a flourish is handed over when its first sample enters the lookahead" (seed: u64) {
  var planner = planner_in("calm", seed)
  expect planner.reward(10_000, "match").is_empty() and planner.advance(31_304).is_empty()
  expect landings_in(planner.advance(31_305)) == ["chime_d from 36104 on 36104"]
}

test "two rewards may land on one beat, but only over a key that's spelled as theirs" (seed: u64) {
  (key, expected): (Str, List<Text>) =
    each((`"D"`, ["gong_d from 118017 on 130017", "chime_d from 130017 on 130017"]), (`"d"`, []))

  source = changed(lanterns_json, `"river", "key": "D"`, `"river", "key": ` + key)
  var planner = planner_in("calm", seed, source), heard = planner.reward(100_000, "level")
  heard += planner.reward(100_000, "match")
  heard += planner.advance(1_100_000)
  expect landings_in(heard) == expected
}

test "a lead-in that's just shorter than the wait loads, and can be heard" (seed: u64) {
  var planner = planner_in("calm", seed, hasty_gong(31_304))
  heard = planner.reward(344_348, "level") + planner.advance(1_100_000)
  expect landings_in(heard) == ["gong_d from 349148 on 380452"]
}

test "a reward just before a mood doesn't hold up its music" (seed: u64) {
  var planner = planner_in("calm", seed)
  expect planner.reward(200_000, "level").is_empty()
  expect planner.set_mood(200_000, "solved").is_empty()

  heard = planner.advance(600_000)
  expect starts_in(heard)[0] == "lanterns 255234"
  expect landings_in(heard) == ["gong_d from 243234 on 255234"]
}

test "waiting rewards don't keep an overtaken mood from being dropped" (seed: u64) {
  var planner = planner_in("calm", seed), heard = planner.set_mood(230_000, "tense")
  for _ in 0..3 { heard += planner.reward(230_000, "match") }
  heard += planner.set_mood(235_000, "calm")
  heard += planner.advance(600_000)

  expect starts_in(heard) == ["river 505669"]
  expect landings_in(heard) == [255_234, 286_539, 317_843].map(at => "chime_d from {at} on {at}")
  chimes = flourishes_in(heard)
  expect chimes[0].clip != chimes[1].clip and chimes[1].clip != chimes[2].clip
}

test "waiting rewards move to the new mood's beats and keys" (seed: u64) {
  var planner = planner_in("calm", seed), heard = List<Instruction>()
  for _ in 0..3 { heard += planner.reward(230_000, "match") }
  heard += planner.set_mood(230_000, "tense")
  heard += planner.advance(600_000)

  expect starts_in(heard) == ["rising 242234", "lion_dance 338226"]
  expect landings_in(heard) == [
    "chime_d from 255234 on 255234",
    "chime_d from 307598 on 307598",
    "chime_a from 403433 on 403433",
  ]
}

test "a reward outlives the mood that it was placed for" (seed: u64) {
  var planner = planner_in("calm", seed), heard = planner.set_mood(130_000, "solved")
  heard += planner.reward(130_000, "level")
  heard += planner.set_mood(135_000, "calm")
  heard += planner.advance(600_000)

  expect starts_in(heard) == ["river 505669"]
  expect landings_in(heard) == ["gong_d from 243234 on 255234"]
}

test "a reward that fits nowhere plays if a new mood makes room within its wait" (seed: u64) {
  var planner = planner_in("tense", seed), heard = planner.reward(50_000, "level")
  heard += planner.set_mood(60_000, "calm")
  heard += planner.advance(600_000)

  expect starts_in(heard) == ["settling 113479", "river 192024"]
  expect landings_in(heard) == ["gong_d from 180024 on 192024"]
}

test "a new mood doesn't renew a reward's wait" (seed: u64) {
  var planner = planner_in("tense", seed), heard = planner.reward(50_000, "level")
  heard += planner.set_mood(300_000, "calm")
  heard += planner.advance(600_000)
  expect landings_in(heard).is_empty()
}

test "a flourish that's inside the lookahead goes out before the new mood" (seed: u64) {
  var planner = planner_in("calm", seed)
  expect planner.reward(200_000, "level").is_empty()
  expect landings_in(planner.set_mood(240_000, "solved")) == ["gong_d from 243234 on 255234"]

  heard = planner.advance(600_000)
  expect starts_in(heard) == ["lanterns 505669"] and landings_in(heard).is_empty()
}

test "a later match lands before an earlier one, if there's room" (seed: u64) {
  longer_wait = changed(long_chime(), `"name": "match",`, `"name": "match", "max_wait_beats": 12,`)
  expect chimes_for(3, each(long_chime(), longer_wait), seed)
    == ["chime_d1 223930", "chime_d1 255234", "chime_a 403433"]
}

test "a match is only dropped once its wait has no room left" (seed: u64) {
  expect chimes_for(5, long_chime(), seed)
    == ["chime_d1 223930", "chime_d1 255234", "chime_d1 307598", "chime_a 403433"]
}

test "a chime may start on the sample where another ends, but no sooner" (seed: u64) {
  (samples, lands_at) = each((31_304, 255_234), (31_305, 281_416))
  expect chimes_for(3, with_chime_length("chime_d1", samples, long_chime()), seed)
    == ["chime_d1 223930", "chime_d1 {lands_at}", "chime_a 403433"]
}
