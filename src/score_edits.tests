// Makes a test's score out of another. An edit that doesn't match fails the test, which would
// otherwise go on to check the wrong score.

import /segue { load_score }
import ./score { BadScore }

// Replaces a part that the source has exactly this many times.
pub fn changed(source: Str, part: Str, replacement: Str, times: Int = 1) -> Text {
  expect (part, source.count(part)) == (part, times)
  source.replace(part, replacement)
}

// Replaces each part in turn. The source has to have it exactly once by then.
pub fn with_changes(source: Str, changes: [(Str, Str)]) -> Text {
  var edited = copy source
  for (part, replacement) in changes { edited = changed(edited, part, replacement) }
  edited
}

// Gives the score a list that it doesn't have yet, such as "pacing".
pub fn with_list(source: Str, field: Str, entries: Str) -> Text {
  expect not source.contains("\"{field}\"")
  changed(source, `"segments"`, "\"{field}\": [{entries}], \"segments\"")
}

// Returns why the score is refused, or else "accepted".
pub fn refusal_of(source: Str) -> Text {
  _ = load_score(source) catch BadScore(bad) { return bad.reason }
  "accepted"
}
