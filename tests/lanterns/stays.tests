// How long the music and its layers keep to a mood once they've got there.

import ./helpers {
  both, fades_in, game, landings_in, paced_game, paced_json, pacing, planner_in, starts_in,
  with_calm_segments,
}
import /src/score_edits { changed, with_list }

// "tense" counts, and "calm" does too, but not until rising has begun.
const wavering: List<(Int, Str)> = [(100_000, "tense"), (219_131, "calm")]

const full_stay: List<Text> = [
  "rising 242234",
  "lion_dance 338226",
  "lion_dance 685999",
  "settling 881622",
  "river 960167",
]

test "a bridge doesn't turn back, and the stay runs across a loop" {
  heard = paced_game(wavering)
  expect starts_in(heard) == full_stay
  expect fades_in(heard) == both("in 255234") + both("out 881622")
}

test "an urgent mood cuts a stay short, unless it's overtaken first" {
  heard = paced_game(wavering + [(460_000, "solved")])
  expect starts_in(heard) == [
    "rising 242234", "lion_dance 338226", "settling 533848", "lanterns 612394", "lanterns 862829",
  ]

  expect fades_in(heard) == both("in 255234") + both("out 533848")

  overtaken = paced_game(wavering + [(460_000, "solved"), (470_000, "curious")])
  expect starts_in(overtaken) == full_stay
  expect fades_in(overtaken) == both("in 255234") + ["trống out 881622"]
}

test "rewards are placed on the music as a stay has it" {
  heard = paced_game(wavering + [(500_000, "match"), (700_000, "level")])
  expect starts_in(heard) == full_stay
  expect landings_in(heard) == ["chime_a from 512112 on 512112", "gong_d from 948167 on 960167"]
}

test "the opening has no stay, and a lead-in may begin inside one" {
  heard = game([(10_000, "calm"), (280_000, "tense")], paced_json(), mood: "tense")
  expect starts_in(heard)
    == ["settling 113479", "river 192024", "rising 679894", "lion_dance 775885"]
  expect fades_in(heard) == both("out 113479") + both("in 692894")
}

test "a stay ends early if its segment has no exit that stays in the mood" {
  looping = `{"after_bars": [4], "to": ["lion_dance"]},`
  heard = game(wavering, changed(paced_json(), looping, ""))
  expect starts_in(heard)
    == ["rising 242234", "lion_dance 338226", "settling 707735", "river 786281"]
  expect fades_in(heard) == both("in 255234") + both("out 707735")
}

test "the layers go back to a stay if an urgent mood is overtaken before the music changes" {
  // The river's stay is from 192,024 to 692,894, and its first exit is at 442,459.
  reports: List<(Int, Str)> = [(10_000, "calm"), (200_000, "tense"), (320_000, "curious")]
  entries =
    `{"mood": "calm", "confirm_beats": 4, "stay_beats": 16}, {"mood": "tense", "urgent": true}`
  heard = game(reports, paced_json(entries), mood: "tense")
  expect starts_in(heard) == ["settling 113479", "river 192024", "river 692894"]
  expect fades_in(heard)
    == both("out 113479") + both("in 317242") + both("out 442459") + ["đàn tranh in 692894"]
}

test "the layers leave a stay on the first bar line after it, even within a segment" {
  entries = changed(`{"mood": "calm", "confirm_beats": 4, "stay_beats": N}`, "N", each("5", "8"))
  heard = game([(10_000, "calm"), (120_000, "curious")], paced_json(entries), mood: "tense")
  expect fades_in(heard) == both("out 113479") + ["đàn tranh in 442459"]
}

// The river suits both "calm" and "curious", but the ripples only suit "calm".
test "a stay chooses the exits before its end, even one out of the mood that counts" (seed: u64) {
  (stay, expected, fade_at): (Str, List<Text>, Int) =
    each(("24", ["ripples 692894", "river 943329"], 943_329), ("16", ["river 692894"], 692_894))

  source = with_list(
    with_calm_segments(`"river", "ripples"`, [("ripples", "river")]),
    "pacing",
    `{"mood": "calm", "stay_beats": ` + stay + "}",
  )
  var planner = planner_in("tense", seed, source), heard = planner.set_mood(10_000, "calm")
  heard += planner.set_mood(200_000, "curious")
  heard += planner.advance(1_100_000)
  expect starts_in(heard) == ["settling 113479", "river 192024"] + expected
  expect fades_in(heard) == both("out 26536") + ["đàn tranh in {fade_at}"]
}
