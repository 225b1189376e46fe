// Where the music goes while one mood keeps counting.

import ./helpers { start_in, starts_in, with_calm_segments, with_segments }
import /src/score_edits { changed }

fn starts_while_calm(source: Str, seed: u64) -> List<Text> {
  (started, opening) = start_in("calm", seed, source)
  var planner = started
  starts_in(opening + planner.advance(1_100_000))
}

const only_river: List<Text> = ["river 4800", "river 505669", "river 1006539"]

test "a steady mood loops rather than take a segment that leads out of it" (seed: u64) {
  source = with_calm_segments(`"river", "ripples"`, [("ripples", "lanterns")])
  expect starts_while_calm(source, seed) == only_river
}

test "with no way to stay for good, the music stays for another segment if it can" (seed: u64) {
  source = with_calm_segments(`"ripples"`, [("ripples", "lanterns")])
  expect starts_while_calm(source, seed)
    == ["river 4800", "ripples 505669", "lanterns 756104", "river 1006539"]
}

test "a longer way round is only taken if it never leaves the mood" (seed: u64) {
  (next, expected) = each(
    ("lanterns", only_river),
    ("river", ["river 4800", "ripples 505669", "eddy 756104", "river 1006539"]),
  )

  source = with_calm_segments(`"river", "ripples"`, [("ripples", "eddy"), ("eddy", next)])
  expect starts_while_calm(source, seed) == expected
}

test "a steady mood only plays an interlude that suits it, and not a bridge" (seed: u64) {
  (moods, expected) =
    each(("[]", only_river), (`["calm"]`, ["river 4800", "fill 505669", "river 630886"]))

  fill = `
    {"name": "fill", "key": "D", "moods": MOODS, "bpm": 92, "bars": 1, "variations": ["fill"],
     "exits": [{"after_bars": [1], "to": ["river"]}]}
    `
  source = with_segments(`"river", "fill"`, changed(fill, "MOODS", moods))
  expect starts_while_calm(source, seed) == expected
}
