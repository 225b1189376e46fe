import ./src/samples { garden, garden_json }

const settings = Settings { lookahead: 100, seed: 1 }

// The first downbeat is at 100.
fn calm_planner() -> Planner { Planner.start(garden(), settings, 0, "calm").0 }

// Leaves out which variation was picked.
fn describe(instructions: [Instruction]) -> List<Text> {
  instructions.map(instruction => match instruction {
    :start_segment(start) => "{start.at} start {start.segment} as {start.voice}"
    :stop_segment(stop) => "{stop.at} stop {stop.voice} over {stop.samples}"
    :fade_layer(fade) => {
      "{fade.at} {fade.layer} {if fade.is_on { "in" } else { "out" }} over {fade.samples}"
    }
  })
}

test "the music starts at the end of the lookahead, with its lead-in" {
  (_, opening) = Planner.start(garden(), settings, 5000, "tense")
  [:start_segment(start)] = opening else panic("there's one instruction")
  expect start.segment == "chase" and start.at == 5100 and start.downbeat == 5500
}

test "a loop is handed over when it enters the lookahead, and only once" {
  var planner = calm_planner()
  expect planner.advance(8000).is_empty()
  expect describe(planner.advance(8001)) == ["8100 start garden as 1", "8100 stop 0 over 0"]
  expect planner.advance(8001).is_empty()
}

test "the old segment fades from the exit, after the new one's lead-in has begun" {
  var planner = calm_planner()
  expect planner.set_mood(1000, "tense").is_empty()
  expect describe(planner.advance(3751)) == ["3850 start rise as 1", "4100 stop 0 over 500"]
}

test "a change that's inside the lookahead isn't dropped, even if no call had handed it over" {
  var planner = calm_planner()
  _ = planner.set_mood(1000, "tense")
  expect describe(planner.set_mood(3751, "calm"))
    == ["3850 start rise as 1", "4100 stop 0 over 500"]
  expect describe(planner.advance(6001)) == ["6100 start garden as 2", "6100 stop 1 over 0"]
}

test "after a stall, what was missed is handed over at its true position" {
  var planner = calm_planner()
  expect planner.advance(20_000).map(instruction => instruction.at())
    == [8100, 8100, 16_100, 16_100]
}

test "a bad report is refused, and loses nothing" {
  var planner = calm_planner()
  _ = planner.advance(50)
  expect planner.advance(49) fails :position_went_back
  expect planner.advance(each(-1, max_position + 1)) fails :position_out_of_range
  expect planner.set_mood(9000, "sad") fails :unknown_mood
  expect planner.set_mood(49, "tense") fails :position_went_back
  expect describe(planner.advance(8001)) == ["8100 start garden as 1", "8100 stop 0 over 0"]

  expect Planner.start(garden(), settings, 0, [0xff]) fails :unknown_mood
  expect Planner.start(garden(), settings, -1, "calm") fails :position_out_of_range
}

fn layered_garden() -> Score {
  layer_list = `
    "layers": [{"name": "zither", "moods": ["curious", "tense"], "fade_beats": 2},
               {"name": "flute", "moods": ["calm"]}], "segments"
    `
  load_score(
    garden_json
      .replace(`"segments"`, layer_list)
      .replace(`"garden_b"],`, `"garden_b"], "stems": {"zither": "garden_zither"},`)
  )
}

test "the opening mood's layers are on from the start, and a segment comes with its stems" {
  (_, opening) = Planner.start(layered_garden(), settings, 0, "curious")
  expect describe(opening) == ["100 zither in over 0", "100 start garden as 0"]
  expect opening[1] is :start_segment(start)
    and start.stems.map(stem => "{stem.layer}: {stem.clip}") == ["zither: garden_zither"]
}

test "a mood that the segment also suits only changes the layers, on the next bar line" {
  var planner = Planner.start(layered_garden(), settings, 0, "calm").0
  expect planner.set_mood(700, "curious").is_empty() and planner.advance(2000).is_empty()
  expect describe(planner.advance(2001)) == ["2100 zither in over 1000", "2100 flute out over 0"]

  // The zither belongs to this mood too, so it's left alone.
  expect planner.set_mood(2500, "tense").is_empty()
  expect describe(planner.advance(4500)) == ["3850 start rise as 1", "4100 stop 0 over 500"]
}

test "a layer's fade that's overtaken before its bar line is dropped" {
  var planner = Planner.start(layered_garden(), settings, 0, "calm").0
  expect planner.set_mood(700, "curious").is_empty() and planner.set_mood(2000, "calm").is_empty()
  expect planner.advance(8000).is_empty()
}
