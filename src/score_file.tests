import ./score { BadScore }
import ./score_edits { changed, refusal_of, with_changes, with_list }

const waltz = `
  {"sample_rate": 1000, "moods": ["calm"], "segments": [
    {"name": "waltz", "key": "D", "moods": ["calm"], "bpm": 120, "beats_per_bar": 3, "bars": 4,
     "lead_in_samples": 1000, "variations": ["one", "two"],
     "exits": [{"after_bars": [4], "after_beats": [2], "to": ["waltz"], "fade_beats": 1}]}]}
  `

// Returns why the waltz is refused once a part of it has been replaced.
fn refusal(part: Str, replacement: Str) -> Text { refusal_of(changed(waltz, part, replacement)) }

fn list_refusal(field: Str, entries: Str) -> Text { refusal_of(with_list(waltz, field, entries)) }

test "exits are counted in beats, whether they were given in bars or beats" {
  segment = parse(waltz).segments[0]
  expect segment.exits
    == [Exit { beat: 12, to: 0, fade_beats: 1 }, Exit { beat: 2, to: 0, fade_beats: 1 }]
  expect segment.beat_length == 500 << 64 and segment.lead_in == 1000
}

test "a tempo may have a fraction, and names may be in Vietnamese" {
  expect refusal("120", "92.125") == "accepted"
  expect parse(changed(waltz, "waltz", "điệu ru", times: 2)).segments[0].name == "điệu ru"
}

test "a mistake in the JSON is refused with its place" {
  expect refusal("120", "0").contains("segments[0].bpm")
  expect refusal("120", "92.1255").contains("segments[0].bpm")
  expect refusal("fade_beats", "fade_beets").contains("fade_beets")
  expect refusal(`"beats_per_bar": 3`, `"beats_per_bar": 0`).contains("beats_per_bar")
}

test "names have to be known, and unique" {
  expect refusal(`["waltz"]`, `["tango"]`) == "segment waltz names an unknown segment, tango"
  expect refusal(`["calm"], "bpm"`, `["clam"], "bpm"`)
    == "segment waltz names an unknown mood, clam"
  expect refusal(`["calm"], "seg`, `["calm", "calm"], "seg`) == "mood calm is listed twice"
  expect refusal(`"two"`, `"one"`) == "variation one is listed twice"

  drum = `{"name": "drum", "moods": []}`
  expect list_refusal("layers", "{drum}, {drum}") == "layer drum is listed twice"
  gem = `{"name": "gem", "flourishes": [{"clip": "ting", "key": "D", "length_samples": 1}]}`
  expect list_refusal("rewards", "{gem}, {gem}") == "reward gem is listed twice"
}

test "a score that would leave nothing to play is refused" {
  expect refusal(`["calm"], "seg`, `[], "seg`) == "the score has no moods"
  expect refusal(`"one", "two"`, "") == "segment waltz has no variations"
  expect refusal(`{"after_bars": [4], "after_beats": [2], "to": ["waltz"], "fade_beats": 1}`, "")
    == "segment waltz has no exit"
}

test "an exit that could never be taken is refused" {
  expect refusal("[4]", "[5]")
    == "segment waltz is 12 beats long, so it can't have an exit after 15"
  expect refusal("[2]", "[0]") == "segment waltz is 12 beats long, so it can't have an exit after 0"
  expect refusal("[2]", "[13]")
    == "segment waltz is 12 beats long, so it can't have an exit after 13"
  expect refusal(`"after_bars": [4], "after_beats": [2], `, "")
    == "segment waltz has an exit that doesn't say when or where"
  expect refusal("[2]", "[12]") == "segment waltz has two exits to waltz after 12 beats"
  expect refusal(`["waltz"]`, "[]") == "segment waltz has an exit that doesn't say when or where"
  expect refusal(`samples": 1000`, `samples": 1001`)
    == "the lead-in of waltz doesn't fit in 2 beats of waltz"
}

test "a layer's moods, and a stem's layer, have to be known" {
  expect list_refusal("layers", `{"name": "drum", "moods": ["sad"]}`)
    == "layer drum names an unknown mood, sad"
  expect refusal(`"exits"`, `"stems": {"drum": "waltz_drum"}, "exits"`)
    == "segment waltz names an unknown layer, drum"
}

fn reward_refusal(flourishes: Str) -> Text {
  list_refusal("rewards", `{"name": "gem", "flourishes": [` + flourishes + "]}")
}

test "a reward needs flourishes that could be heard" {
  ting = `{"clip": "ting", "key": "D", "lead_in_samples": 9, "length_samples": 10}`
  expect reward_refusal(ting) == "accepted"
  expect reward_refusal("") == "reward gem has no flourishes"
  expect reward_refusal("{ting}, {ting}") == "flourish ting is listed twice"
  expect reward_refusal(changed(ting, "D", "d")) == "flourish ting is in d, and no segment is"
  expect reward_refusal(changed(ting, "9", "10")).contains("has to be longer than its lead-in")
}

test "a reward lands on any of the next eight beats, unless it says otherwise" {
  gem = `{"name": "gem", "flourishes": [{"clip": "ting", "key": "D", "length_samples": 1}]}`
  reward = parse(with_list(waltz, "rewards", gem)).rewards[0]
  expect reward.lands_on is :beat and reward.max_wait_beats == 8
}

test "a sample rate or a tempo just outside its range is refused" {
  expect refusal(`rate": 1000`, each(`rate": 999`, `rate": 1000001`)).contains("sample_rate")
  expect refusal("120", each("0.999", "1000.001")).contains("segments[0].bpm")
}

test "a mood has the pacing that's listed for it, or else none" {
  listed = `{"mood": "calm", "confirm_beats": 255, "stay_beats": 254, "urgent": true}`
  expect parse(with_list(waltz, "pacing", listed)).moods[0].pacing
    == Pacing { mood: "calm", confirm_beats: 255, stay_beats: 254, urgent: true }

  plain =
    each(copy waltz, with_list(waltz, "pacing", ""), with_list(waltz, "pacing", `{"mood": "calm"}`))
  expect parse(plain).moods[0].pacing
    == Pacing { mood: "calm", confirm_beats: 0, stay_beats: 0, urgent: false }
}

test "a segment loads just if its variations and stems are all different clips" {
  clips = List.filled_by(4, _ => each("a", "b", "c", "d"))
  var source = with_list(waltz, "layers", `{"name": "x", "moods": []}, {"name": "y", "moods": []}`)
  source = changed(source, `["one", "two"]`, `["#0", "#1"], "stems": {"x": "#2", "y": "#3"}`)
  for i, clip in clips { source = changed(source, "#{i}", clip) }

  doubled = clips.filter(clip => clips.count(other => other == clip) > 1)
  _ = parse(source) catch BadScore(bad) {
    expect doubled.any(clip => bad.reason.ends_with(" {clip} is listed twice"))
    return
  }

  expect doubled.is_empty()
}
