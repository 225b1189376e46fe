// Tests which flourishes are heard in the made-up games.

import ../sessions { Call, each_game, make_score, play, samples }
import ./confirming_model { counts_in, mood_at }
import ./recorder { Recording, flourishes_in, record, record_calls, record_plain }
import ./reward_model { Turn, earliest_fits, flourish_behind, landings, right_answers, turn_for }

// Returns how many flourishes it heard.
fn check_flourishes(recording: Recording) -> Int {
  var count = 0, free_at = Map<Text, Int>(), unplayed = List<Turn>()
  for answer in recording.answers {
    for played in flourishes_in(answer) {
      // Of the reports that could explain it, the one whose wait is the first to run out is used
      // up.
      index = unplayed.find_where(turn => {
        flourish_behind(turn.reward, played) is not none
          and played.at >= turn.lookahead_end
          and landings(recording, turn).has(played.lands_at)
      }) else panic("no reward is waiting for {played.clip} on {played.lands_at}")

      reward = unplayed.remove(index).reward
      flourish = flourish_behind(reward, played) else panic("it was just found")
      end = played.at + flourish.length_samples
      expect played.at >= (free_at.get(reward.name) else 0)
      expect played.lands_at == played.at + flourish.lead_in_samples

      under = recording.voices.filter(voice => voice.start.at < end and played.at < voice.silent_at)
      expect not under.is_empty() and under.all(voice => voice.segment.key == flourish.key)
      free_at[reward.name] = end
      count += 1
    }

    if turn_for(recording.file, answer) is some(turn) { unplayed.push(turn) }
    unplayed.sort_by(turn => turn.lookahead_end)
  }

  count
}

// Adds a call at each moment when a mood comes to count. Another test shows that it's not needed.
fn with_calls_at_counts(recording: Recording, calls: [Call]) -> List<Call> {
  counts = counts_in(recording)
  var all: List<Call> = [calls[0]]
  for i, call in calls[1..] {
    lookahead = recording.answers[i].lookahead_end - calls[i].now
    for count in counts {
      if not recording.answers[i].promised < count.promised < recording.answers[i + 1].promised {
        continue
      }

      now = min(call.now, count.promised - lookahead)
      all.push(Call { now, report: :lookahead(count.promised - now) })
    }

    all.push(call)
  }

  all
}

test "a reward plays at most once, on its grid, within its wait, and in the music's key" (
  seed: u64,
) {
  _ = check_flourishes(record(seed))
}

test "a reward gets the earliest flourish that fits, and is only dropped if none does" (seed: u64) {
  file = make_score(seed)
  game = each_game(seed)
  recording = record_calls(file, game, seed)
  counts = counts_in(recording)
  calls = with_calls_at_counts(recording, game)
  answers = play(file, calls, seed)
  var waiting = List<Turn>(), handed_over = List<Turn>(), placed = List<Turn>()
  var reported = List<Turn>(), placed_for = 1
  for i, answer in answers {
    due = waiting
      .filter(turn => turn.is_due(answer.promised))
      .sorted_by(turn => turn.played?.at else 0)
    expect flourishes_in(answer) == due.filter_map(turn => turn.played)
    waiting.retain(turn => not turn.is_due(answer.promised))
    handed_over += due

    if turn_for(file, answer) is some(turn) { reported.push(turn) }

    // Until more is taken in, only the last mood to count has a say.
    if answers.get(i + 1)?.promised == answer.promised { continue }
    mood = mood_at(counts, answer.promised)
    counted = counts.count(count => count.promised <= answer.promised)
    if counted != placed_for {
      reported = replace(edit waiting, []) + reported
      placed = copy handed_over
      placed_for = counted
    }

    if reported.is_empty() { continue }

    // A later mood may have changed what was heard, so this plays the music that was planned at the
    // time, for longer than any wait and flourish. That also shows what chance had chosen.
    // Reporting the mood that counts cancels any that doesn't yet.
    cancel = Call { now: calls[i].now, report: :mood(mood) }
    later = Call { now: calls[i].now + samples(file.sample_rate, 60_000), report: :position }
    planned = record_calls(file, calls[..i + 1] + [cancel, later], seed)
    chosen = flourishes_in(planned.answers[i + 2])
    for turn in replace(edit reported, []) {
      right = right_answers(planned, turn, answer.promised, placed)
      played = right.first_where(each => chosen.has(each))
      expect (played is none) == right.is_empty()
      waiting.push(Turn { ..turn, played })
      placed.push(Turn { ..turn, played })
    }
  }
}

test "if any of a burst goes unheard, what's heard leaves no room for it" (seed: u64) {
  // The last mood counts at once, so the music that's heard is what the burst was placed on.
  var file = make_score(seed)
  for edit entry in file.pacing { entry.confirm_beats = 0 }
  reward = file.rewards[0]
  game = each_game(seed).filter(call => call.report != :reward(reward.name))
  last = game.size - 1
  size = each(3, 50)
  burst = List.filled(size, Call { now: game[last - 1].now, report: :reward(reward.name) })
  recording = record_calls(file, game[..last] + burst + [game[last]], seed)
  _ = check_flourishes(recording)

  heard = recording.answers.flat_map(flourishes_in)
    .filter(played => flourish_behind(reward, played) is not none)
  if heard.size == size { return }
  answer = recording.answers[last]
  beats = landings(recording, Turn { reward, lookahead_end: answer.lookahead_end })
  expect earliest_fits(recording, reward.flourishes, beats, answer.promised, heard).is_empty()
}

test "the made-up games do have flourishes to check" {
  expect List.filled_by(20, seed => check_flourishes(record_plain(u64(seed)))).sum() >= 100
}
