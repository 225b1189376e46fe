// Keeps track of which segment follows which, and when. Everything that starts before `settled` is
// final. One more change is always planned, and that one is replaced whenever the mood changes.
//
// exits.stet chooses each change, keys.stet says what key the music is in, and beats.stet counts
// its beats.

import ./exits { plan }
import ./heading { Wish, follows, is_next_stay, is_open, is_right, may_be_planned_early, may_stay }
import ./keys { Hold, has_key, respects, stays_in_key }
import ./score { Exit, Score }
import ./stays { Stay }
import ./tempo { Ticks, ticks_per_sample }

// A position that the music can be settled up to. It leaves room to plan beyond it.
pub type PlanPosition = Int where 0 <= it <= 1 << 52

pub fn plan_position(position: Int) -> PlanPosition {
  claim result == position

  PlanPosition.of(position) else panic("there's room for 255 beats and a clip after any position")
}

// One playing of a segment. They're numbered from 0.
pub data Pass {
  number: Size,
  segment: Size,
  // The sample where its lead-in begins.
  starts_at: Size,
  downbeat: Ticks,
  // How many beats the music has played before that downbeat.
  beats_before: Size,
  stay: Stay?,
}

// The mood that chooses a pass's exit, and the first of its beats that a stay leaves open.
pub data Aim { mood: Size, first_beat: Size = 0 }

pub data Change {
  from: Pass,
  aim: Aim,
  exit: Exit,
  to: Pass,
  // The sample where the old pass has faded out.
  silent_at: Size,
}

pub spec fn is_in_time(score: Score, pass: Pass) -> Bool {
  pass.segment < score.segments.size
    and pass.starts_at + score.segments[pass.segment].lead_in == pass.downbeat / ticks_per_sample
    and pass.number * ticks_per_sample <= pass.downbeat
    and pass.beats_before * ticks_per_sample <= pass.downbeat
    and may_stay(score, pass)
}

// **Exits.** The composer allowed this change, and the new downbeat is exactly on the exit.
pub spec fn is_allowed(score: Score, change: Change) -> Bool {
  if not is_in_time(score, change.from) or not is_in_time(score, change.to) { return false }

  segment = score.segments[change.from.segment]
  segment.exits.has(change.exit)
    and change.to.segment == change.exit.to
    and change.to.number == change.from.number + 1
    and change.to.beats_before == change.from.beats_before + change.exit.beat
    and change.to.downbeat == change.from.downbeat + change.exit.beat * segment.beat_length
    and change.silent_at
      == (change.to.downbeat + change.exit.fade_beats * segment.beat_length) / ticks_per_sample
    and is_next_stay(
      score, change.from.segment, change.from.stay, change.exit, change.aim.mood, change.to.stay,
    )
}

// The changes lead from the first pass to the last, with no gap.
pub spec fn is_chain(first: Pass, changes: [Change], last: Pass) -> Bool {
  if changes.is_empty() { return first == last }
  changes[0].from == first
    and changes[changes.size - 1].to == last
    and every i in 1..changes.size { changes[i].from == changes[i - 1].to }
}

pub type Timeline {
  pub readonly score: Frozen<Score>,
  seed: u64,
  pub readonly opening: Pass,
  pub readonly mood: Size,
  pub readonly settled: PlanPosition,
  // It's from the latest pass that's final.
  pub readonly planned: Change,
  // The final changes, in order, apart from those whose old pass is silent by `promised`.
  pub readonly recent: List<Change> = [],
  // The furthest that any lookahead has reached.
  pub readonly promised: PlanPosition,
  // Every change that was ever made final, and every hold that was ever granted.
  pub readonly history: ProofOnly<List<Change>> = proof_only([]),
  pub readonly holds: ProofOnly<List<Hold>> = proof_only([]),
  // Every mood that it was ever told to head for.
  pub readonly wishes: ProofOnly<List<Wish>>,
}
  claim @mood < @score.moods.size, @opening.downbeat % ticks_per_sample == 0, @opening.stay is none
  claim is_allowed(@score, @planned)
  claim every change in @recent {
    is_allowed(@score, change) and change.to.starts_at <= @settled
  }
  // **Exits.** From its opening on, the music has only ever moved by allowed changes.
  claim every change in @history {
    is_allowed(@score, change) and change.to.starts_at < @settled
  }
  claim is_chain(@opening, @history, @planned.from)
  // **The music never runs out,** since there's always a change that it isn't too late for.
  claim @planned.from.starts_at <= @settled <= @planned.to.starts_at
  // **Routes.** Each change was right for its mood, and so is the one that's planned.
  claim every change in @history { follows(@score, @wishes, change) }
  claim @wishes.last() is some(wish)
    and wish.mood == @mood
    and wish.since <= @settled
    and is_right(@score, @planned, @mood, wish.since)
  // **Keys.** No pass ever clashes with a hold, whichever of them was decided first.
  claim every hold in @holds {
    hold.until <= @settled
      and respects(@score, @planned, hold)
      and every change in @history { respects(@score, change, hold) }
  }
  claim every hold in @holds {
    if @planned.from.starts_at < hold.until { has_key(@score, @planned.from, hold.key) }
  }
  claim every change in @history { @recent.has(change) or change.silent_at <= @promised }
  claim every pub method except [hold_key] { @holds == old @holds }
  claim every pub method except [promise] { @promised == old @promised }
  claim every pub method except [head_for] { @mood == old @mood and @wishes == old @wishes }
  claim every pub method { identical(@score, old @score) and @opening == old @opening }

// Begins with the mood's opening segment, whose lead-in starts at `start`.
pub fn Timeline.new(take score: Score, mood: Size, start: PlanPosition, seed: u64) -> Timeline {
  require mood < score.moods.size
  claim never panics
  claim result.settled == start, result.opening.starts_at == start, result.mood == mood
  claim result.promised == start, result.history.is_empty(), result.holds.is_empty()
  claim identical(result.score, score), result.opening.segment == score.moods[mood].opening
  claim result.wishes == [Wish { mood, since: start }]

  segment = score.moods[mood].opening
  downbeat = (i128(start) + score.segments[segment].lead_in) * ticks_per_sample
  first = Pass { number: 0, segment, starts_at: start, downbeat, beats_before: 0, stay: none }
  planned =
    plan(score, first, mood, start, seed) else panic("all of a new pass's exits are to come")
  Timeline {
    score: Frozen.of(score),
    seed,
    opening: first,
    mood,
    settled: start,
    planned,
    promised: start,
    wishes: proof_only([Wish { mood, since: start }]),
  }
}

// Drops the planned change, and plans one for this mood.
pub fn Timeline.head_for(edit self, mood: Size) {
  require mood < @score.moods.size
  claim never panics

  // **What's final stands.**
  claim @settled == old @settled, @planned.from == old @planned.from, @history == old @history
  claim @mood == mood, @wishes == old @wishes + [Wish { mood, since: @settled }]

  @planned =
    plan(@score, @planned.from, mood, @settled, @seed) else panic("the old plan is still possible")
  @mood = mood
  @wishes = proof_only(@wishes + [Wish { mood, since: @settled }])
}

// Makes final the changes that start before `until`, and returns those that weren't already.
pub fn Timeline.settle(edit self, until: PlanPosition) -> List<Change> {
  claim never panics
  claim terminates
  claim every change in result { is_allowed(@score, change) }
  claim is_chain(old @planned.from, result, @planned.from)

  // **What's final stands.**
  claim every change in result { old @settled <= change.to.starts_at < until }
  claim @settled == max(old @settled, until)
  claim @history == old @history + result

  spec since = @wishes[@wishes.size - 1].since
  var changes = List<Change>(), next = @planned
  while next.to.starts_at < until {
    // Each pass is at least a sample long, so their numbers can't outrun the position.
    decreases (1 << 56) - next.to.number

    // The next change is right for the one mood, as of when it came to count.
    invariant is_right(@score, next, @mood, since)

    // So is every one before it.
    invariant every change in changes { is_right(@score, change, @mood, since) }

    changes.push(next)

    // A lead-in always fits, so it's never too late for an exit of a pass that's just starting.
    prove is_open(@score, next.to, @score.segments[next.to.segment].exits[0], next.to.starts_at)

    next = plan(@score, next.to, @mood, next.to.starts_at, @seed)
      else panic("all of a new pass's exits are to come")
    proof may_be_planned_early(@score, next, @mood, since)
  }

  @recent.extend(changes)
  @history = proof_only(@history + changes)
  @planned = next
  @settled = max(@settled, until)
  changes
}

// Records that the mixer has all that starts before `until`. It forgets the passes that are silent
// by then, which nothing may ask about again.
pub fn Timeline.promise(edit self, until: PlanPosition) {
  claim @settled == old @settled, @planned == old @planned, @history == old @history
  claim @promised == max(old @promised, until)

  // Otherwise a long game would go on growing, and slowing down.
  claim every change in @recent { change.silent_at > until }

  @recent.retain(change => change.silent_at > until)
  @promised = max(@promised, until)
}

// Settles the music to the end of a hold that `can_hold` has allowed, so that no later mood can
// bring in another key. It returns the changes that became final.
pub fn Timeline.hold_key(edit self, hold: Hold) -> List<Change> {
  require @promised <= hold.from < hold.until <= 1 << 52
  claim @holds == old @holds + [hold], @history == old @history + result
  claim @settled == max(old @settled, hold.until)
  claim is_chain(old @planned.from, result, @planned.from)
  claim every change in result {
    is_allowed(@score, change) and old @settled <= change.to.starts_at
  }

  changes = @settle(hold.until)
  if not stays_in_key(self, hold) {
    panic("the music goes as it was planned until the mood changes")
  }

  // That's enough, since a change that has been forgotten was silent before the hold began.
  prove every change in @recent { respects(@score, change, hold) }

  @holds = proof_only(@holds + [hold])
  changes
}
