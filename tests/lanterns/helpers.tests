// What the tests in this folder share. They're the cases that the studio reported with the demo's
// score, and each file has those on one subject.

import /segue { Planner, Settings, load_score }
import /src/instructions { Instruction, PlayFlourish }
import /src/score_edits { changed, with_changes, with_list }

pub const lanterns_json: Str = embed "../../hosts/cpp/lanterns.json"

pub const pacing = `
  {"mood": "calm", "confirm_beats": 4, "stay_beats": 16},
  {"mood": "tense", "confirm_beats": 4, "stay_beats": 24},
  {"mood": "solved", "urgent": true}
  `

pub fn paced_json(entries: Str = pacing) -> Text { with_list(lanterns_json, "pacing", entries) }

// Adds segments, and gives river's loop these places to go.
pub fn with_segments(from_river: Str, entries: Str) -> Text {
  with_changes(lanterns_json, [
    (`"to": ["river"]`, `"to": [` + from_river + "]"),
    ("],\n  \"rewards\"", ", {entries}], \"rewards\""),
  ])
}

// Each of these segments lasts two bars, and is given with the one that it leads to.
pub fn with_calm_segments(from_river: Str, segments: [(Str, Str)]) -> Text {
  entry = `
    {"name": "NAME", "key": "D", "moods": ["calm"], "bpm": 92, "bars": 2, "variations": ["NAME"],
     "exits": [{"after_bars": [2], "to": ["NEXT"]}]}
    `
  entries =
    segments.map(((name, next)) => changed(changed(entry, "NAME", name, times: 2), "NEXT", next))
  with_segments(from_river, entries.join(", "))
}

// "level" may only land on the next beat.
pub fn hasty_gong(lead_in: Int) -> Text {
  source = changed(lanterns_json, `"max_wait_beats": 12`, `"max_wait_beats": 1`)
  changed(source, `"lead_in_samples": 12000`, `"lead_in_samples": ` + "{lead_in}")
}

// Starts at 0, with a lookahead of 4,800.
pub fn start_in(mood: Str, seed: u64, source: Str) -> (Planner, List<Instruction>) {
  Planner.start(load_score(source), Settings { lookahead: 4800, seed }, 0, mood)
}

pub fn planner_in(mood: Str, seed: u64, source: Str = lanterns_json) -> Planner {
  start_in(mood, seed, source).0
}

// Makes each report, of a mood or a reward, and then advances to 1,000,000.
pub fn game(reports: [(Int, Str)], source: Str, mood: Str = "calm") -> List<Instruction> {
  var planner = planner_in(mood, 1, source), heard = List<Instruction>()
  for (now, name) in reports {
    is_reward = name is "match" | "level"
    heard += if is_reward { planner.reward(now, name) } else { planner.set_mood(now, name) }
  }

  heard + planner.advance(1_000_000)
}

pub fn paced_game(reports: [(Int, Str)]) -> List<Instruction> { game(reports, paced_json()) }

pub fn starts_in(instructions: [Instruction]) -> List<Text> {
  instructions.filter_map(instruction => {
    if instruction is :start_segment(start) { "{start.segment} {start.at}" } else { none }
  })
}

pub fn flourishes_in(instructions: [Instruction]) -> List<PlayFlourish> {
  instructions.filter_map(instruction => {
    if instruction is :play_flourish(play) { play } else { none }
  })
}

// Leaves out which of the two chimes in D was picked.
pub fn landings_in(instructions: [Instruction]) -> List<Text> {
  flourishes_in(instructions).map(play => {
    "{play.clip.trim_suffix("1").trim_suffix("2")} from {play.at} on {play.lands_at}"
  })
}

pub fn fades_in(instructions: [Instruction]) -> List<Text> {
  instructions.filter_map(instruction => {
    :fade_layer(fade) = instruction else return none
    "{fade.layer} {if fade.is_on { "in" } else { "out" }} {fade.at}"
  })
}

// The same fade, for each of the two layers.
pub fn both(fade: Str) -> List<Text> { ["đàn tranh {fade}", "trống {fade}"] }
