// What a change of lookahead does, first when it grows and then when it shrinks.

import ./helpers {
  both, fades_in, flourishes_in, landings_in, lanterns_json, paced_json, planner_in, starts_in,
}
import /segue { Planner, Settings, load_score }

// The lookahead has taken in everything before 250,000, and now ends at 104,800.
fn just_shortened(source: Str = lanterns_json) -> Planner {
  var planner = planner_in("calm", 1, source)
  expect planner.set_lookahead(50_000, 150_000).is_empty()
  expect planner.set_lookahead(100_000, 4800).is_empty()
  planner
}

test "the shortest and the longest lookahead are accepted, at the start or later" {
  lookahead = each(0, 4_294_967_295)
  (_, opening) =
    Planner.start(load_score(lanterns_json), Settings { lookahead, seed: 1 }, 0, "calm")
  expect starts_in(opening) == ["river {lookahead}"]

  // A loop is 16 beats at 92 bpm, which is 11,520,000 / 23 samples.
  loops = (200_000 + lookahead - 4800) * 23 / 11_520_000
  expect starts_in(planner_in("calm", 1).set_lookahead(200_000, lookahead)).size == loops
}

test "giving the same length is just an advance, so a mood can still be taken back" (seed: u64) {
  var planner = planner_in("calm", seed), heard = planner.set_mood(250_000, "tense")
  heard += planner.set_lookahead(250_000, 4800)
  heard += planner.set_mood(250_000, "calm")
  heard += planner.set_lookahead(1_000_000, 4800)
  expect heard == planner_in("calm", seed).advance(1_000_000)
}

test "a longer lookahead hands over all that it takes in, and no more" (seed: u64) {
  var planner = planner_in("calm", seed)
  expect planner.set_lookahead(400_000, 105_669).is_empty()
  [:start_segment(start), :stop_segment(stop)] =
    planner.set_lookahead(400_000, 105_670) else panic("the loop is due")
  expect start.segment == "river" and start.at == 505_669 and stop.at == 505_669 and stop.voice == 0
  expect planner.advance(1_000_000).all(instruction => instruction.at() > 505_669)
}

test "a later mood is timed from the end of a longer lookahead" (seed: u64) {
  var planner = planner_in("calm", seed), heard = planner.set_lookahead(100_000, 150_000)
  heard += planner.set_mood(100_000, "tense")
  heard += planner.advance(1_000_000)
  expect starts_in(heard)[..2] == ["rising 492669", "lion_dance 588660"]
  expect fades_in(heard) == both("in 255234")
}

test "a mood just before the lookahead grows goes ahead, even if another follows" (seed: u64) {
  var planner = planner_in("calm", seed)
  expect planner.set_mood(100_000, "tense").is_empty()
  taken_in = planner.set_lookahead(100_000, 150_000)
  expect starts_in(taken_in) == ["rising 242234"] and fades_in(taken_in) == both("in 130017")

  if each(false, true) {
    expect starts_in(planner.advance(1_000_000))[0] == "lion_dance 338226"
  } else {
    expect planner.set_mood(100_000, "calm").is_empty()
    heard = planner.advance(1_000_000)
    expect starts_in(heard)[0] == "river 359962" and fades_in(heard) == both("out 255234")
  }
}

test "a waiting reward keeps its wait, and a later one is timed from the new end" (seed: u64) {
  var planner = planner_in("calm", seed)
  expect planner.reward(100_000, "level").is_empty()
  expect landings_in(planner.set_lookahead(101_000, 150_000)) == ["gong_d from 118017 on 130017"]
  expect planner.reward(102_000, "match").is_empty()
  expect landings_in(planner.advance(1_000_000)) == ["chime_d from 255234 on 255234"]
}

test "a mood that's being confirmed keeps its moment" (seed: u64) {
  is_late = each(false, true)
  var planner = planner_in("calm", seed, paced_json()), heard = planner.set_mood(100_000, "tense")
  heard += planner.set_lookahead(110_000, 48_000)
  heard += planner.set_mood(if is_late { 175_931 } else { 175_930 }, "calm")
  heard += planner.advance(1_000_000)

  if is_late {
    expect starts_in(heard)[..2] == ["rising 242234", "lion_dance 338226"]
  } else {
    expect starts_in(heard) == ["river 505669", "river 1006539"] and fades_in(heard).is_empty()
  }
}

test "the music is quick to follow again once the lookahead is short" (seed: u64) {
  is_shortened = each(false, true)
  var planner = planner_in("calm", seed), heard = planner.set_lookahead(10_000, 150_000)
  if is_shortened { heard += planner.set_lookahead(20_000, 4800) }
  heard += planner.set_mood(200_000, "tense")
  heard += planner.advance(1_000_000)

  if is_shortened {
    expect starts_in(heard)[..2] == ["rising 242234", "lion_dance 338226"]
    expect fades_in(heard) == both("in 255234")
  } else {
    expect starts_in(heard)[0] == "rising 492669" and fades_in(heard) == both("in 380452")
  }
}

test "what a longer lookahead took in stays final after it shrinks" {
  var planner = just_shortened(), heard = planner.set_mood(100_000, "tense")
  heard += planner.reward(100_000, "match")
  heard += planner.advance(1_000_000)
  expect starts_in(heard)[0] == "rising 492669" and fades_in(heard) == both("in 255234")
  expect landings_in(heard) == ["chime_d from 255234 on 255234"]
}

test "a mood's beats are counted from the end of a shorter lookahead" {
  // Its fourth beat is at 223,930, though nothing can be heard of it before 250,000.
  var planner = just_shortened(paced_json()), heard = planner.set_mood(100_000, "tense")
  is_late = each(false, true)
  heard += planner.set_mood(if is_late { 219_131 } else { 219_130 }, "calm")
  heard += planner.advance(1_000_000)
  expect starts_in(heard)[0] == "river 505669"
  expect fades_in(heard) == if is_late { both("in 255234") + both("out 380452") } else { [] }
}

test "a reward's wait is counted from the end of a shorter lookahead, across a loop" {
  // From 286,539, the eighth beat is the loop's downbeat, at 505,669. From there, it's at 724,800.
  (now, promised, is_heard) = each(
    (281_739, 505_669, true),
    (281_739, 505_670, false),
    (281_740, 505_670, true),
    (500_869, 724_800, true),
    (500_869, 724_801, false),
  )

  var planner = planner_in("calm", 1)
  _ = planner.set_lookahead(now, promised - now)
  expect planner.set_lookahead(now, 4800).is_empty() and planner.reward(now, "match").is_empty()
  expect flourishes_in(planner.advance(1_000_000)).size == if is_heard { 1 } else { 0 }
}

test "a mood just before the lookahead shrinks keeps its moment, even if it's repeated" {
  var planner = planner_in("calm", 1, paced_json()), heard = planner.set_lookahead(100_000, 150_000)
  heard += planner.set_mood(100_000, "tense")
  heard += planner.set_lookahead(100_000, 4800)
  repeats: List<Text> = each([], ["tense"], ["solved", "tense"])
  for mood in repeats { heard += planner.set_mood(100_000, mood) }

  // Its fourth beat from 250,000 is at 349,147.
  heard += planner.advance(1_000_000)
  expect fades_in(heard) == both("in 380452")
}

test "a mood that was taken back before the lookahead shrank is timed afresh" {
  var planner = planner_in("calm", 1, paced_json()), heard = planner.set_lookahead(100_000, 150_000)
  for mood in ["tense", "calm"] { heard += planner.set_mood(100_000, mood) }
  heard += planner.set_lookahead(100_000, 4800)
  heard += planner.set_mood(100_000, "tense")
  expect fades_in(heard + planner.advance(1_000_000)) == both("in 255234")
}

test "a mood with nothing to confirm counts at once, though the lookahead then shrinks" {
  var planner = planner_in("calm", 1, paced_json()), heard = planner.set_lookahead(100_000, 150_000)
  heard += planner.set_mood(100_000, "solved")
  heard += planner.set_lookahead(100_000, 4800)

  // This doesn't count until 286,539, so it doesn't overtake the other.
  heard += planner.set_mood(160_000, "tense")
  expect starts_in(heard + planner.advance(1_000_000))[0] == "lanterns 255234"
}
