// Cases that the studio reported with the demo's score.

import /segue { load_score }
import /src/score { BadScore }

const lanterns_json: Str = embed "../hosts/cpp/lanterns.json"

// Returns why the score is refused if "level" has the chime that "match" lists in A.
fn refusal_of_shared_chime(key: Str) -> Text {
  gong = `"clip": "gong_d", "key": "D", "lead_in_samples": 12000, "length_samples": 96000`
  chime = `"clip": "chime_a", "key": "KEY", "length_samples": 20000`.replace("KEY", key)
  expect lanterns_json.count(gong) == 1
  _ = load_score(lanterns_json.replace(gong, chime)) catch BadScore(bad) { return bad.reason }
  "accepted"
}

test "two rewards may share a clip in one key, but not in two" {
  expect refusal_of_shared_chime("A") == "accepted"
  expect refusal_of_shared_chime("D") == "flourish chime_a is listed in both A and D"
}
