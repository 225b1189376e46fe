// Cases that the studio reported with the demo's score.

import /segue { Planner, Settings, load_score }
import /src/instructions { Instruction, PlayFlourish }
import /src/score_edits { changed, refusal_of, with_changes, with_list }

const lanterns_json: Str = embed "../hosts/cpp/lanterns.json"

test "two rewards may share a clip in one key, but not in two" {
  gong = `"gong_d", "key": "D", "lead_in_samples": 12000, "length_samples": 96000`
  in_a = changed(lanterns_json, gong, `"chime_a", "key": "A", "length_samples": 20000`)
  in_d = changed(lanterns_json, gong, `"chime_a", "key": "D", "length_samples": 20000`)
  expect refusal_of(in_a) == "accepted"
  expect refusal_of(in_d) == "flourish chime_a is listed in both A and D"
}

fn start_in(mood: Str, seed: u64, source: Str) -> (Planner, List<Instruction>) {
  Planner.start(load_score(source), Settings { lookahead: 4800, seed }, 0, mood)
}

fn planner_in(mood: Str, seed: u64, source: Str = lanterns_json) -> Planner {
  start_in(mood, seed, source).0
}

fn starts_in(instructions: [Instruction]) -> List<Text> {
  instructions.filter_map(instruction => {
    if instruction is :start_segment(start) { "{start.segment} {start.at}" } else { none }
  })
}

fn flourishes_in(instructions: [Instruction]) -> List<PlayFlourish> {
  instructions.filter_map(instruction => {
    if instruction is :play_flourish(play) { play } else { none }
  })
}

// Leaves out which of the two chimes in D was picked.
fn landings_in(instructions: [Instruction]) -> List<Text> {
  flourishes_in(instructions).map(play => {
    "{play.clip.trim_suffix("1").trim_suffix("2")} from {play.at} on {play.lands_at}"
  })
}

test "a reward just before a mood doesn't hold up its music" (seed: u64) {
  var planner = planner_in("calm", seed)
  expect planner.reward(200_000, "level").is_empty()
  expect planner.set_mood(200_000, "solved").is_empty()

  heard = planner.advance(600_000)
  expect starts_in(heard)[0] == "lanterns 255234"
  expect landings_in(heard) == ["gong_d from 243234 on 255234"]
}

test "a flourish is handed over when its first sample enters the lookahead" (seed: u64) {
  var planner = planner_in("calm", seed)
  expect planner.reward(10_000, "match").is_empty() and planner.advance(31_304).is_empty()
  expect landings_in(planner.advance(31_305)) == ["chime_d from 36104 on 36104"]
}

test "waiting rewards don't keep an overtaken mood from being dropped" (seed: u64) {
  var planner = planner_in("calm", seed), heard = planner.set_mood(230_000, "tense")
  for _ in 0..3 { heard += planner.reward(230_000, "match") }
  heard += planner.set_mood(235_000, "calm")
  heard += planner.advance(600_000)

  expect starts_in(heard) == ["river 505669"]
  expect landings_in(heard) == [255_234, 286_539, 317_843].map(at => "chime_d from {at} on {at}")
  chimes = flourishes_in(heard)
  expect chimes[0].clip != chimes[1].clip and chimes[1].clip != chimes[2].clip
}

test "waiting rewards move to the new mood's beats and keys" (seed: u64) {
  var planner = planner_in("calm", seed), heard = List<Instruction>()
  for _ in 0..3 { heard += planner.reward(230_000, "match") }
  heard += planner.set_mood(230_000, "tense")
  heard += planner.advance(600_000)

  expect starts_in(heard) == ["rising 242234", "lion_dance 338226"]
  expect landings_in(heard) == [
    "chime_d from 255234 on 255234",
    "chime_d from 307598 on 307598",
    "chime_a from 403433 on 403433",
  ]
}

test "a reward outlives the mood that it was placed for" (seed: u64) {
  var planner = planner_in("calm", seed), heard = planner.set_mood(130_000, "solved")
  heard += planner.reward(130_000, "level")
  heard += planner.set_mood(135_000, "calm")
  heard += planner.advance(600_000)

  expect starts_in(heard) == ["river 505669"]
  expect landings_in(heard) == ["gong_d from 243234 on 255234"]
}

test "a reward that fits nowhere plays if a new mood makes room within its wait" (seed: u64) {
  var planner = planner_in("tense", seed), heard = planner.reward(50_000, "level")
  heard += planner.set_mood(60_000, "calm")
  heard += planner.advance(600_000)

  expect starts_in(heard) == ["settling 113479", "river 192024"]
  expect landings_in(heard) == ["gong_d from 180024 on 192024"]
}

test "a new mood doesn't renew a reward's wait" (seed: u64) {
  var planner = planner_in("tense", seed), heard = planner.reward(50_000, "level")
  heard += planner.set_mood(300_000, "calm")
  heard += planner.advance(600_000)
  expect landings_in(heard).is_empty()
}

test "a flourish that's inside the lookahead goes out before the new mood" (seed: u64) {
  var planner = planner_in("calm", seed)
  expect planner.reward(200_000, "level").is_empty()
  expect landings_in(planner.set_mood(240_000, "solved")) == ["gong_d from 243234 on 255234"]

  heard = planner.advance(600_000)
  expect starts_in(heard) == ["lanterns 505669"] and landings_in(heard).is_empty()
}

const pacing = `
  {"mood": "calm", "confirm_beats": 4, "stay_beats": 16},
  {"mood": "tense", "confirm_beats": 4, "stay_beats": 24},
  {"mood": "solved", "urgent": true}
  `

fn paced_json(entries: Str = pacing) -> Text { with_list(lanterns_json, "pacing", entries) }

test "pacing is refused for an unknown or repeated mood, a bad number or an unknown field" {
  expect refusal_of(paced_json(pacing)) == "accepted"
  expect refusal_of(paced_json(pacing + `, {"mood": "angry"}`))
    == "pacing names an unknown mood, angry"
  expect refusal_of(paced_json(pacing + `, {"mood": "tense"}`))
    == "pacing for tense is listed twice"
  expect refusal_of(paced_json(changed(pacing, "24", "256"))).contains("pacing[1].stay_beats")
  expect refusal_of(paced_json(changed(pacing, ": 4", ": -1", times: 2)))
    .contains("pacing[0].confirm_beats")
  expect refusal_of(paced_json(changed(pacing, "stay_beats", "stay_bars", times: 2)))
    .contains("stay_bars")
}

// Makes each report, of a mood or a reward, and then advances to 1,000,000.
fn game(reports: [(Int, Str)], source: Str, mood: Str = "calm") -> List<Instruction> {
  var planner = planner_in(mood, 1, source), heard = List<Instruction>()
  for (now, name) in reports {
    is_reward = name is "match" | "level"
    heard += if is_reward { planner.reward(now, name) } else { planner.set_mood(now, name) }
  }

  heard + planner.advance(1_000_000)
}

fn paced_game(reports: [(Int, Str)]) -> List<Instruction> { game(reports, paced_json()) }

fn fades_in(instructions: [Instruction]) -> List<Text> {
  instructions.filter_map(instruction => {
    :fade_layer(fade) = instruction else return none
    "{fade.layer} {if fade.is_on { "in" } else { "out" }} {fade.at}"
  })
}

fn both(fade: Str) -> List<Text> { ["đàn tranh {fade}", "trống {fade}"] }

test "a mood counts once it has stood for its beats" {
  heard = paced_game([(100_000, "tense")])
  expect starts_in(heard) == ["rising 242234", "lion_dance 338226", "lion_dance 685999"]
  expect fades_in(heard) == both("in 255234")

  later = paced_game([(130_000, "tense")])
  expect starts_in(later)[0] == "rising 492669" and fades_in(later) == both("in 255234")
}

test "a repeat doesn't restart the count, and nor does a mood that's taken back at once" {
  reports = each(List.filled_by(1000, i => (100_000 + 800 * i, "tense")), [
    (100_000, "tense"),
    (150_000, "curious"),
    (150_000, "tense"),
  ])

  heard = paced_game(reports)
  expect starts_in(heard) == ["rising 242234", "lion_dance 338226", "lion_dance 685999"]
  expect fades_in(heard) == both("in 255234")
}

test "a mood that's overtaken on the last beat of its count is never heard" {
  reports: List<(Int, Str)> = [(100_000, "tense"), (219_130, "calm")]
  heard = paced_game(reports)
  expect starts_in(heard) == ["river 505669"] and fades_in(heard).is_empty()
  expect fades_in(game(reports, lanterns_json)) == both("in 130017") + both("out 255234")
}

test "the mood that counts needs no confirming, and a cancelled one begins its count again" {
  heard = paced_game([(100_000, "tense"), (110_000, "calm"), (130_000, "tense")])
  expect heard == paced_game([(130_000, "tense")])
}

// "tense" counts, and "calm" does too, but not until rising has begun.
const wavering: List<(Int, Str)> = [(100_000, "tense"), (219_131, "calm")]

const full_stay: List<Text> = [
  "rising 242234",
  "lion_dance 338226",
  "lion_dance 685999",
  "settling 881622",
  "river 960167",
]

test "a bridge doesn't turn back, and the stay runs across a loop" {
  heard = paced_game(wavering)
  expect starts_in(heard) == full_stay
  expect fades_in(heard) == both("in 255234") + both("out 881622")
}

test "an urgent mood cuts a stay short, unless it's overtaken first" {
  heard = paced_game(wavering + [(460_000, "solved")])
  expect starts_in(heard) == [
    "rising 242234", "lion_dance 338226", "settling 533848", "lanterns 612394", "lanterns 862829",
  ]

  expect fades_in(heard) == both("in 255234") + both("out 533848")

  overtaken = paced_game(wavering + [(460_000, "solved"), (470_000, "curious")])
  expect starts_in(overtaken) == full_stay
  expect fades_in(overtaken) == both("in 255234") + ["trống out 881622"]
}

test "rewards are placed on the music as a stay has it" {
  heard = paced_game(wavering + [(500_000, "match"), (700_000, "level")])
  expect starts_in(heard) == full_stay
  expect landings_in(heard) == ["chime_a from 512112 on 512112", "gong_d from 948167 on 960167"]
}

test "the opening has no stay, and a lead-in may begin inside one" {
  heard = game([(10_000, "calm"), (280_000, "tense")], paced_json(), mood: "tense")
  expect starts_in(heard)
    == ["settling 113479", "river 192024", "rising 679894", "lion_dance 775885"]
  expect fades_in(heard) == both("out 113479") + both("in 692894")
}

test "a stay ends early if its segment has no exit that stays in the mood" {
  looping = `{"after_bars": [4], "to": ["lion_dance"]},`
  heard = game(wavering, changed(paced_json(), looping, ""))
  expect starts_in(heard)
    == ["rising 242234", "lion_dance 338226", "settling 707735", "river 786281"]
  expect fades_in(heard) == both("in 255234") + both("out 707735")
}

test "the layers go back to a stay if an urgent mood is overtaken before the music changes" {
  // The river's stay is from 192,024 to 692,894, and its first exit is at 442,459.
  reports: List<(Int, Str)> = [(10_000, "calm"), (200_000, "tense"), (320_000, "curious")]
  entries =
    `{"mood": "calm", "confirm_beats": 4, "stay_beats": 16}, {"mood": "tense", "urgent": true}`
  heard = game(reports, paced_json(entries), mood: "tense")
  expect starts_in(heard) == ["settling 113479", "river 192024", "river 692894"]
  expect fades_in(heard)
    == both("out 113479") + both("in 317242") + both("out 442459") + ["đàn tranh in 692894"]
}

test "the layers leave a stay on the first bar line after it, even within a segment" {
  entries = changed(`{"mood": "calm", "confirm_beats": 4, "stay_beats": N}`, "N", each("5", "8"))
  heard = game([(10_000, "calm"), (120_000, "curious")], paced_json(entries), mood: "tense")
  expect fades_in(heard) == both("out 113479") + ["đàn tranh in 442459"]
}

test "pacing that's empty, or only names moods, changes nothing" {
  reports: List<(Int, Str)> = [
    (100_000, "tense"),
    (240_000, "calm"),
    (250_000, "level"),
    (400_000, "solved"),
  ]
  entries = each("", `{"mood": "calm"}, {"mood": "tense"}, {"mood": "solved"}`)
  expect game(reports, paced_json(entries)) == game(reports, lanterns_json)
}

test "a longer lookahead hands over all that it takes in, and no more" (seed: u64) {
  var planner = planner_in("calm", seed)
  expect planner.set_lookahead(400_000, 105_669).is_empty()
  [:start_segment(start), :stop_segment(stop)] =
    planner.set_lookahead(400_000, 105_670) else panic("the loop is due")
  expect start.segment == "river" and start.at == 505_669 and stop.at == 505_669 and stop.voice == 0
  expect planner.advance(1_000_000).all(instruction => instruction.at() > 505_669)
}

test "a later mood is timed from the end of a longer lookahead" (seed: u64) {
  var planner = planner_in("calm", seed), heard = planner.set_lookahead(100_000, 150_000)
  heard += planner.set_mood(100_000, "tense")
  heard += planner.advance(1_000_000)
  expect starts_in(heard)[..2] == ["rising 492669", "lion_dance 588660"]
  expect fades_in(heard) == both("in 255234")
}

test "a mood just before the lookahead grows goes ahead, even if another follows" (seed: u64) {
  var planner = planner_in("calm", seed)
  expect planner.set_mood(100_000, "tense").is_empty()
  taken_in = planner.set_lookahead(100_000, 150_000)
  expect starts_in(taken_in) == ["rising 242234"] and fades_in(taken_in) == both("in 130017")

  if each(false, true) {
    expect starts_in(planner.advance(1_000_000))[0] == "lion_dance 338226"
  } else {
    expect planner.set_mood(100_000, "calm").is_empty()
    heard = planner.advance(1_000_000)
    expect starts_in(heard)[0] == "river 359962" and fades_in(heard) == both("out 255234")
  }
}

test "the music is quick to follow again once the lookahead is short" (seed: u64) {
  is_shortened = each(false, true)
  var planner = planner_in("calm", seed), heard = planner.set_lookahead(10_000, 150_000)
  if is_shortened { heard += planner.set_lookahead(20_000, 4800) }
  heard += planner.set_mood(200_000, "tense")
  heard += planner.advance(1_000_000)

  if is_shortened {
    expect starts_in(heard)[..2] == ["rising 242234", "lion_dance 338226"]
    expect fades_in(heard) == both("in 255234")
  } else {
    expect starts_in(heard)[0] == "rising 492669" and fades_in(heard) == both("in 380452")
  }
}

test "a waiting reward keeps its wait, and a later one is timed from the new end" (seed: u64) {
  var planner = planner_in("calm", seed)
  expect planner.reward(100_000, "level").is_empty()
  expect landings_in(planner.set_lookahead(101_000, 150_000)) == ["gong_d from 118017 on 130017"]
  expect planner.reward(102_000, "match").is_empty()
  expect landings_in(planner.advance(1_000_000)) == ["chime_d from 255234 on 255234"]
}

test "a mood that's being confirmed keeps its moment" (seed: u64) {
  is_late = each(false, true)
  var planner = planner_in("calm", seed, paced_json()), heard = planner.set_mood(100_000, "tense")
  heard += planner.set_lookahead(110_000, 48_000)
  heard += planner.set_mood(if is_late { 175_931 } else { 175_930 }, "calm")
  heard += planner.advance(1_000_000)

  if is_late {
    expect starts_in(heard)[..2] == ["rising 242234", "lion_dance 338226"]
  } else {
    expect starts_in(heard) == ["river 505669", "river 1006539"] and fades_in(heard).is_empty()
  }
}

test "a bad position leaves the lookahead as it was" (seed: u64) {
  var planner = planner_in("calm", seed), heard = planner.advance(100_000)
  expect planner.set_lookahead(99_999, 150_000) fails :position_went_back
  expect planner.set_lookahead(-1, 150_000) fails :position_out_of_range
  expect planner.set_lookahead(1 << 33, 150_000) fails :position_jumped
  heard += planner.set_mood(100_000, "tense")
  heard += planner.advance(1_000_000)
  expect starts_in(heard)[0] == "rising 242234" and fades_in(heard) == both("in 130017")
}

test "giving the same length is just an advance, so a mood can still be taken back" (seed: u64) {
  var planner = planner_in("calm", seed), heard = planner.set_mood(250_000, "tense")
  heard += planner.set_lookahead(250_000, 4800)
  heard += planner.set_mood(250_000, "calm")
  heard += planner.set_lookahead(1_000_000, 4800)
  expect heard == planner_in("calm", seed).advance(1_000_000)
}

// The lookahead has taken in everything before 250,000, and now ends at 104,800.
fn just_shortened(source: Str = lanterns_json) -> Planner {
  var planner = planner_in("calm", 1, source)
  expect planner.set_lookahead(50_000, 150_000).is_empty()
  expect planner.set_lookahead(100_000, 4800).is_empty()
  planner
}

test "what a longer lookahead took in stays final after it shrinks" {
  var planner = just_shortened(), heard = planner.set_mood(100_000, "tense")
  heard += planner.reward(100_000, "match")
  heard += planner.advance(1_000_000)
  expect starts_in(heard)[0] == "rising 492669" and fades_in(heard) == both("in 255234")
  expect landings_in(heard) == ["chime_d from 255234 on 255234"]
}

test "a mood's beats are counted from the end of a shorter lookahead" {
  // Its fourth beat is at 223,930, though nothing can be heard of it before 250,000.
  var planner = just_shortened(paced_json()), heard = planner.set_mood(100_000, "tense")
  is_late = each(false, true)
  heard += planner.set_mood(if is_late { 219_131 } else { 219_130 }, "calm")
  heard += planner.advance(1_000_000)
  expect starts_in(heard)[0] == "river 505669"
  expect fades_in(heard) == if is_late { both("in 255234") + both("out 380452") } else { [] }
}

test "a reward's wait is counted from the end of a shorter lookahead, across a loop" {
  // From 286,539, the eighth beat is the loop's downbeat, at 505,669. From there, it's at 724,800.
  (now, promised, is_heard) = each(
    (281_739, 505_669, true),
    (281_739, 505_670, false),
    (281_740, 505_670, true),
    (500_869, 724_800, true),
    (500_869, 724_801, false),
  )

  var planner = planner_in("calm", 1)
  _ = planner.set_lookahead(now, promised - now)
  expect planner.set_lookahead(now, 4800).is_empty() and planner.reward(now, "match").is_empty()
  expect flourishes_in(planner.advance(1_000_000)).size == if is_heard { 1 } else { 0 }
}

test "a mood just before the lookahead shrinks keeps its moment, even if it's repeated" {
  var planner = planner_in("calm", 1, paced_json()), heard = planner.set_lookahead(100_000, 150_000)
  heard += planner.set_mood(100_000, "tense")
  heard += planner.set_lookahead(100_000, 4800)
  repeats: List<Text> = each([], ["tense"], ["solved", "tense"])
  for mood in repeats { heard += planner.set_mood(100_000, mood) }

  // Its fourth beat from 250,000 is at 349,147.
  heard += planner.advance(1_000_000)
  expect fades_in(heard) == both("in 380452")
}

test "a mood that was taken back before the lookahead shrank is timed afresh" {
  var planner = planner_in("calm", 1, paced_json()), heard = planner.set_lookahead(100_000, 150_000)
  for mood in ["tense", "calm"] { heard += planner.set_mood(100_000, mood) }
  heard += planner.set_lookahead(100_000, 4800)
  heard += planner.set_mood(100_000, "tense")
  expect fades_in(heard + planner.advance(1_000_000)) == both("in 255234")
}

test "a mood with nothing to confirm counts at once, though the lookahead then shrinks" {
  var planner = planner_in("calm", 1, paced_json()), heard = planner.set_lookahead(100_000, 150_000)
  heard += planner.set_mood(100_000, "solved")
  heard += planner.set_lookahead(100_000, 4800)

  // This doesn't count until 286,539, so it doesn't overtake the other.
  heard += planner.set_mood(160_000, "tense")
  expect starts_in(heard + planner.advance(1_000_000))[0] == "lanterns 255234"
}

// Adds calm segments of two bars, each with the one that it leads to, and gives river's loop these
// places to go.
fn with_calm_segments(from_river: Str, segments: [(Str, Str)]) -> Text {
  entry = `
    {"name": "NAME", "key": "D", "moods": ["calm"], "bpm": 92, "bars": 2, "variations": ["NAME"],
     "exits": [{"after_bars": [2], "to": ["NEXT"]}]}
    `
  entries =
    segments.map(((name, next)) => changed(changed(entry, "NAME", name, times: 2), "NEXT", next))
  source = changed(lanterns_json, `"to": ["river"]`, `"to": [` + from_river + "]")
  changed(source, "],\n  \"rewards\"", ", {entries.join(", ")}], \"rewards\"")
}

fn starts_while_calm(source: Str, seed: u64) -> List<Text> {
  (started, opening) = start_in("calm", seed, source)
  var planner = started
  starts_in(opening + planner.advance(1_100_000))
}

const only_river: List<Text> = ["river 4800", "river 505669", "river 1006539"]

test "a steady mood loops rather than take a segment that leads out of it" (seed: u64) {
  source = with_calm_segments(`"river", "ripples"`, [("ripples", "lanterns")])
  expect starts_while_calm(source, seed) == only_river
}

test "with no way to stay for good, the music stays for another segment if it can" (seed: u64) {
  source = with_calm_segments(`"ripples"`, [("ripples", "lanterns")])
  expect starts_while_calm(source, seed)
    == ["river 4800", "ripples 505669", "lanterns 756104", "river 1006539"]
}

test "a longer way round is only taken if it never leaves the mood" (seed: u64) {
  (next, expected) = each(
    ("lanterns", only_river),
    ("river", ["river 4800", "ripples 505669", "eddy 756104", "river 1006539"]),
  )

  source = with_calm_segments(`"river", "ripples"`, [("ripples", "eddy"), ("eddy", next)])
  expect starts_while_calm(source, seed) == expected
}

fn with_chime_length(clip: Str, samples: Int, source: Str = lanterns_json) -> Text {
  entry = changed(`"CLIP", "key": "D", "length_samples": `, "CLIP", clip)
  changed(source, "{entry}30000", "{entry}{samples}")
}

fn long_chime() -> Text { with_chime_length("chime_d2", 120_000) }

// Reports some matches while the music is about to rise and change key.
fn chimes_for(matches: Int, source: Str, seed: u64) -> List<Text> {
  var planner = planner_in("calm", seed, source), heard = planner.set_mood(100_000, "tense")
  for _ in 0..matches { heard += planner.reward(200_000, "match") }
  heard += planner.advance(1_100_000)
  flourishes_in(heard).map(play => "{play.clip} {play.lands_at}")
}

test "a later match lands before an earlier one, if there's room" (seed: u64) {
  longer_wait = changed(long_chime(), `"name": "match",`, `"name": "match", "max_wait_beats": 12,`)
  expect chimes_for(3, each(long_chime(), longer_wait), seed)
    == ["chime_d1 223930", "chime_d1 255234", "chime_a 403433"]
}

test "a match is only dropped once its wait has no room left" (seed: u64) {
  expect chimes_for(5, long_chime(), seed)
    == ["chime_d1 223930", "chime_d1 255234", "chime_d1 307598", "chime_a 403433"]
}

test "a chime may start on the sample where another ends, but no sooner" (seed: u64) {
  (samples, lands_at) = each((31_304, 255_234), (31_305, 281_416))
  expect chimes_for(3, with_chime_length("chime_d1", samples, long_chime()), seed)
    == ["chime_d1 223930", "chime_d1 {lands_at}", "chime_a 403433"]
}

test "a lookahead that's out of range is refused, and doesn't move the position" (seed: u64) {
  var planner = planner_in("calm", seed)
  for lookahead in [-1, 4_294_967_296] {
    expect planner.set_lookahead(200_000, lookahead) fails :lookahead_out_of_range
    expect Planner.start(
      load_score(lanterns_json),
      Settings { lookahead, seed },
      0,
      "calm",
    ) fails :lookahead_out_of_range
  }

  heard = planner.set_mood(100_000, "tense") + planner.advance(1_100_000)
  expect starts_in(heard)[0] == "rising 242234"
}

test "the shortest and the longest lookahead are accepted, at the start or later" {
  lookahead = each(0, 4_294_967_295)
  (_, opening) =
    Planner.start(load_score(lanterns_json), Settings { lookahead, seed: 1 }, 0, "calm")
  expect starts_in(opening) == ["river {lookahead}"]

  // A loop is 16 beats at 92 bpm, which is 11,520,000 / 23 samples.
  loops = (200_000 + lookahead - 4800) * 23 / 11_520_000
  expect starts_in(planner_in("calm", 1).set_lookahead(200_000, lookahead)).size == loops
}

// "level" may only land on the next beat.
fn hasty_gong(lead_in: Int) -> Text {
  source = changed(lanterns_json, `"max_wait_beats": 12`, `"max_wait_beats": 1`)
  changed(source, `"lead_in_samples": 12000`, `"lead_in_samples": ` + "{lead_in}")
}

test "a flourish whose lead-in outlasts its reward's wait is refused" {
  expect refusal_of(hasty_gong(each(32_000, 31_305)))
    == "the lead-in of gong_d doesn't fit in the wait of reward level"
}

test "a lead-in that's just shorter than the wait loads, and can be heard" (seed: u64) {
  var planner = planner_in("calm", seed, hasty_gong(31_304))
  heard = planner.reward(344_348, "level") + planner.advance(1_100_000)
  expect landings_in(heard) == ["gong_d from 349148 on 380452"]
}

test "a wait is measured in the flourish's own key, however slow the others are" {
  (lead_in, expected) = each(
    (173_887, "the lead-in of chime_a doesn't fit in the wait of reward match"),
    (173_886, "accepted"),
  )

  lengths = changed(`"lead_in_samples": LEAD, "length_samples": 200000`, "LEAD", "{lead_in}")
  expect refusal_of(changed(lanterns_json, `"length_samples": 20000`, lengths)) == expected
}

test "a segment can't have one clip as two stems, or as a stem and a variation" {
  clip = each("river_tranh", "river_a")
  expect refusal_of(changed(lanterns_json, "river_trong", clip))
    == "segment river's clip {clip} is listed twice"
}

test "different segments may share a stem" {
  expect refusal_of(changed(lanterns_json, "rising_trong", "river_trong")) == "accepted"
}

// The river suits both "calm" and "curious", but the ripples only suit "calm".
test "a stay chooses the exits before its end, even one out of the mood that counts" (seed: u64) {
  (stay, expected, fade_at): (Str, List<Text>, Int) =
    each(("24", ["ripples 692894", "river 943329"], 943_329), ("16", ["river 692894"], 692_894))

  source = with_list(
    with_calm_segments(`"river", "ripples"`, [("ripples", "river")]),
    "pacing",
    `{"mood": "calm", "stay_beats": ` + stay + "}",
  )
  var planner = planner_in("tense", seed, source), heard = planner.set_mood(10_000, "calm")
  heard += planner.set_mood(200_000, "curious")
  heard += planner.advance(1_100_000)
  expect starts_in(heard) == ["settling 113479", "river 192024"] + expected
  expect fades_in(heard) == both("out 26536") + ["đàn tranh in {fade_at}"]
}

test "a steady mood only plays an interlude that suits it, and not a bridge" (seed: u64) {
  (moods, expected) =
    each(("[]", only_river), (`["calm"]`, ["river 4800", "fill 505669", "river 630886"]))

  fill = `, {"name": "fill", "key": "D", "bpm": 92, "bars": 1, "variations": ["fill"], "moods": `
    + moods
    + `, "exits": [{"after_bars": [1], "to": ["river"]}]}], "rewards"`
  source = changed(
    changed(lanterns_json, `"to": ["river"]`, `"to": ["river", "fill"]`),
    "],\n  \"rewards\"",
    fill,
  )
  expect starts_while_calm(source, seed) == expected
}

test "a game that wavers faster than any mood is confirmed keeps the old mood's music" (seed: u64) {
  var planner = planner_in("calm", seed, paced_json()), heard = planner.set_mood(100_000, "solved")
  for turn in 0..7 {
    heard += planner.set_mood(600_000 + turn * 72_000, if turn % 2 == 0 { "calm" } else { "tense" })
  }

  heard += planner.advance(1_100_000)
  expect starts_in(heard) == [255_234, 505_669, 756_104, 1_006_539].map(at => "lanterns {at}")
  expect fades_in(heard).is_empty()
}

test "two rewards may land on one beat, but only over a key that's spelled as theirs" (seed: u64) {
  (key, expected): (Str, List<Text>) =
    each((`"D"`, ["gong_d from 118017 on 130017", "chime_d from 130017 on 130017"]), (`"d"`, []))

  var planner = planner_in(
    "calm",
    seed,
    changed(lanterns_json, `"river", "key": "D"`, `"river", "key": ` + key),
  )
  var heard = planner.reward(100_000, "level")
  heard += planner.reward(100_000, "match")
  heard += planner.advance(1_100_000)
  expect landings_in(heard) == expected
}

test "a call gives its changes of segment, then its fades, and then its flourishes" (seed: u64) {
  var planner = planner_in("calm", seed)
  expect planner.set_mood(200_000, "tense").is_empty()
    and planner.reward(200_000, "match").is_empty()

  heard = planner.advance(400_000).map(instruction => match instruction {
    :start_segment(start) => "start {start.segment} {start.at}"
    :stop_segment(stop) => "stop {stop.voice} {stop.at}"
    :fade_layer(fade) => "fade {fade.layer} {fade.at}"
    :play_flourish(_) => landings_in([instruction])[0]
  })

  expect heard == [
    "start rising 242234",
    "stop 0 255234",
    "start lion_dance 338226",
    "stop 1 359962",
    "fade đàn tranh 255234",
    "fade trống 255234",
    "chime_d from 223930 on 223930",
  ]
}

test "a start is refused for its position first, then its lookahead, and then its mood" {
  score = load_score(lanterns_json)
  bad = Settings { lookahead: -1, seed: 1 }
  expect Planner.start(score, bad, -1, "sad") fails :position_out_of_range
  expect Planner.start(score, bad, 0, "sad") fails :lookahead_out_of_range
}

test "a later call is refused for its name first, then its position, and then its lookahead" {
  var planner = planner_in("calm", 1)
  _ = planner.advance(100_000)
  expect planner.set_lookahead(99_999, -1) fails :position_went_back
  expect planner.set_mood(99_999, "sad") fails :unknown_mood
  expect planner.reward(99_999, "coin") fails :unknown_reward
}

test "a name whose accents are encoded another way is another name" {
  combining = "tro\u{302}\u{301}ng"
  expect refusal_of(changed(lanterns_json, `trống": "river_trong`, combining + `": "river_trong`))
    == "segment river names an unknown layer, {combining}"
}

test "a segment's mistake is reported before a reward's, and that before a missing route" {
  one_way = changed(lanterns_json, `["lanterns", "river"]`, `["lanterns"]`)
  hasty = changed(hasty_gong(32_000), `["lanterns", "river"]`, `["lanterns"]`)
  expect refusal_of(changed(hasty, "river_trong", "river_a"))
    == "segment river's clip river_a is listed twice"
  expect refusal_of(hasty) == "the lead-in of gong_d doesn't fit in the wait of reward level"
  expect refusal_of(one_way) == "no route leads from segment lanterns to calm"
}
