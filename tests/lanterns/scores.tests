// Which changes to the demo's score are refused, and in what words.

import ./helpers { hasty_gong, lanterns_json, paced_json, pacing }
import /src/score_edits { changed, refusal_of, with_changes }

test "a name whose accents are encoded another way is another name" {
  combining = "tro\u{302}\u{301}ng"
  expect refusal_of(changed(lanterns_json, `trống": "river_trong`, combining + `": "river_trong`))
    == "segment river names an unknown layer, {combining}"
}

test "a segment can't have one clip as two stems, or as a stem and a variation" {
  clip = each("river_tranh", "river_a")
  expect refusal_of(changed(lanterns_json, "river_trong", clip))
    == "segment river's clip {clip} is listed twice"
}

test "different segments may share a stem" {
  expect refusal_of(changed(lanterns_json, "rising_trong", "river_trong")) == "accepted"
}

test "two rewards may share a clip in one key, but not in two" {
  gong = `"gong_d", "key": "D", "lead_in_samples": 12000, "length_samples": 96000`
  in_a = changed(lanterns_json, gong, `"chime_a", "key": "A", "length_samples": 20000`)
  in_d = changed(lanterns_json, gong, `"chime_a", "key": "D", "length_samples": 20000`)
  expect refusal_of(in_a) == "accepted"
  expect refusal_of(in_d) == "flourish chime_a is listed in both A and D"
}

test "a flourish whose lead-in outlasts its reward's wait is refused" {
  expect refusal_of(hasty_gong(each(32_000, 31_305)))
    == "the lead-in of gong_d doesn't fit in the wait of reward level"
}

test "a wait is measured in the flourish's own key, however slow the others are" {
  (lead_in, expected) = each(
    (173_887, "the lead-in of chime_a doesn't fit in the wait of reward match"),
    (173_886, "accepted"),
  )

  lengths = changed(`"lead_in_samples": LEAD, "length_samples": 200000`, "LEAD", "{lead_in}")
  expect refusal_of(changed(lanterns_json, `"length_samples": 20000`, lengths)) == expected
}

test "pacing is refused for an unknown or repeated mood, a bad number or an unknown field" {
  expect refusal_of(paced_json(pacing)) == "accepted"
  expect refusal_of(paced_json(pacing + `, {"mood": "angry"}`))
    == "pacing names an unknown mood, angry"
  expect refusal_of(paced_json(pacing + `, {"mood": "tense"}`))
    == "pacing for tense is listed twice"
  expect refusal_of(paced_json(changed(pacing, "24", "256"))).contains("pacing[1].stay_beats")
  expect refusal_of(paced_json(changed(pacing, ": 4", ": -1", times: 2)))
    .contains("pacing[0].confirm_beats")
  expect refusal_of(paced_json(changed(pacing, "stay_beats", "stay_bars", times: 2)))
    .contains("stay_bars")
}

test "a segment's mistake is reported before a reward's, and that before a missing route" {
  one_way = changed(lanterns_json, `["lanterns", "river"]`, `["lanterns"]`)
  hasty = changed(hasty_gong(32_000), `["lanterns", "river"]`, `["lanterns"]`)
  expect refusal_of(changed(hasty, "river_trong", "river_a"))
    == "segment river's clip river_a is listed twice"
  expect refusal_of(hasty) == "the lead-in of gong_d doesn't fit in the wait of reward level"
  expect refusal_of(one_way) == "no route leads from segment lanterns to calm"
}

test "a lead-in that doesn't fit an exit is reported after a reward's, and before a clip's keys" {
  long_rise = (`"lead_in_samples": 13000`, `"lead_in_samples": 300000`)
  expect refusal_of(with_changes(hasty_gong(32_000), [long_rise]))
    == "the lead-in of gong_d doesn't fit in the wait of reward level"
  expect refusal_of(with_changes(lanterns_json, [long_rise, ("gong_d", "chime_a")]))
    == "the lead-in of rising doesn't fit in 8 beats of river"
}
