// The order of a call's instructions, and the calls that are refused.

import ./helpers { both, fades_in, landings_in, lanterns_json, planner_in, starts_in }
import /segue { Planner, Settings, load_score }

test "a call gives its changes of segment, then its fades, and then its flourishes" (seed: u64) {
  var planner = planner_in("calm", seed)
  expect planner.set_mood(200_000, "tense").is_empty()
    and planner.reward(200_000, "match").is_empty()

  heard = planner.advance(400_000).map(instruction => match instruction {
    :start_segment(start) => "start {start.segment} {start.at}"
    :stop_segment(stop) => "stop {stop.voice} {stop.at}"
    :fade_layer(fade) => "fade {fade.layer} {fade.at}"
    :play_flourish(_) => landings_in([instruction])[0]
  })

  expect heard == [
    "start rising 242234",
    "stop 0 255234",
    "start lion_dance 338226",
    "stop 1 359962",
    "fade đàn tranh 255234",
    "fade trống 255234",
    "chime_d from 223930 on 223930",
  ]
}

test "a start is refused for its position first, then its lookahead, and then its mood" {
  score = load_score(lanterns_json)
  bad = Settings { lookahead: -1, seed: 1 }
  expect Planner.start(score, bad, -1, "sad") fails :position_out_of_range
  expect Planner.start(score, bad, 0, "sad") fails :lookahead_out_of_range
}

test "a later call is refused for its name first, then its position, and then its lookahead" {
  var planner = planner_in("calm", 1)
  _ = planner.advance(100_000)
  expect planner.set_lookahead(99_999, -1) fails :position_went_back
  expect planner.set_mood(99_999, "sad") fails :unknown_mood
  expect planner.reward(99_999, "coin") fails :unknown_reward
}

test "a bad position leaves the lookahead as it was" (seed: u64) {
  var planner = planner_in("calm", seed), heard = planner.advance(100_000)
  expect planner.set_lookahead(99_999, 150_000) fails :position_went_back
  expect planner.set_lookahead(-1, 150_000) fails :position_out_of_range
  expect planner.set_lookahead(1 << 33, 150_000) fails :position_jumped
  heard += planner.set_mood(100_000, "tense")
  heard += planner.advance(1_000_000)
  expect starts_in(heard)[0] == "rising 242234" and fades_in(heard) == both("in 130017")
}

test "a lookahead that's out of range is refused, and doesn't move the position" (seed: u64) {
  var planner = planner_in("calm", seed)
  for lookahead in [-1, 4_294_967_296] {
    expect planner.set_lookahead(200_000, lookahead) fails :lookahead_out_of_range
    expect Planner.start(
      load_score(lanterns_json),
      Settings { lookahead, seed },
      0,
      "calm",
    ) fails :lookahead_out_of_range
  }

  heard = planner.set_mood(100_000, "tense") + planner.advance(1_100_000)
  expect starts_in(heard)[0] == "rising 242234"
}
