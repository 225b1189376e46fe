# Reviews

## 2027-01-09, at 12044af
One small bug, in loading a score. None was found in planning the music.

### Bug: a segment that lists a clip twice is accepted, if one of the two is a stem
- **Input.** In lanterns.json, give river the stems
  `{"đàn tranh": "river_tranh", "trống": "river_tranh"}`, as a composer might by copying a line. Or
  make the stem for trống `"river_a"`, which is one of river's variations.
- **Right answer.** The score is refused. NOTES.md says so of "a clip that one segment or reward
  lists twice", and README.md calls a stem a clip. Listing `river_a` twice in `variations` is refused.
- **What it did.** Both scores load. River then starts with `river_tranh` on both layers, so in
  "tense" the mixer plays it twice over, and no drum. If the owner wants that allowed, it's the line
  in NOTES.md that's wrong.

### For the owner to decide
README.md or NOTES.md names each of 1 to 5, so they aren't bugs, but a player could notice them. All
use lanterns.json, from 0 in "calm" with a lookahead of 4,800, unless they say otherwise.
1. **A reward just after a load can be lost.** Set the lookahead to 240,000 (5 s) at 100,000, set it
   back at 244,000, and report "match" there. No chime plays. Starting in "tense", 192,000 (4 s) is
   enough to lose it. This is the open question in NOTES.md.
2. **Shortening the lookahead first makes a whole long one final.** Set it to 150,000 at 100,000, set
   it back at 244,000, and report "match" there. Before the second call, the mixer was only told as
   far as 250,000, but the chime lands on 411,756. That's 3.3 s later than with no load (255,234).
   It's also why 1 happens however long the load took. The ticket has the new length hold "from that
   call on", while rule 3 says that an extra call changes nothing.
3. **A short chime can hold up a mood for 5 s, within one key.** Report "match" at 200,000 and
   "tense" at 220,000. rising starts at 492,669, and without the reward at 242,234. A flourish holds
   up an urgent mood too.
4. **A mood that's taken back before its exit can still cause a long detour.** Start in "tense", and
   report "solved" at 300,000 and "tense" at 350,000. The loop's lead-in has been missed, so
   settling, river and rising play, and the dance is gone for 9 s.
5. **A flourish can be heard twice running.** Give two rewards the same two clips, with one landing
   on beats and one on bars. Report the first at 1,000, the second at 40,000 and the first at 41,000.
   The same clip plays at 36,104 and 67,408.
6. **With very long waits, a change of mood can take longer than the lookahead.** Give "match" a
   `max_wait_beats` of 255 and 12 flourishes, all in A. Report it on each of 255 beats of river, and
   then report "curious". The next call took 0.2 s. With a wait of 64 it took 4 ms.

### What was tried
All of this was through the C++ wrapper, on a `stet build` of the library.
- 16,000 random scores and games, with pacing, ties in timing and changes of lookahead, against a
  model of the rules in exact fractions, written after reading the code. 1,409 were left out because
  they met a choice that's made by chance. The rest agreed after every call, on every start, stop,
  fade and flourish.
- 10,000 more, with several and shared flourishes. Extra calls, refused calls, and changes of
  lookahead with no later report changed nothing that's heard. No flourish met another key.
- About 50 odd score files: cut short, doubled, with a byte order mark, repeated fields, bad UTF-8,
  deep nesting, and numbers at and past each limit. Only the bug above got through.
- The largest position, lookahead, wait and flourish together, at the slowest tempo. A score with 2.5
  million exits loaded in 2.4 s.
- Four threads with planners on one score, and one planner handed from thread to thread for 2.5
  million rewards. The four heard the same, and the one's memory didn't grow.
- What README.md calls proved. In a scratch copy, all 237 claims were still proved with every layer
  fade after the opening thrown away, and with a wrong `lands_at`. And a segment can start with a clip
  that was just heard as a stem. README.md is corrected for those.

## 2027-01-09, a second look, at 614158e
One more small bug, in placing rewards. The code is as it was above, so that bug and those six cases
still stand. Everything here uses lanterns.json, from 0 in "calm" with a lookahead of 4,800.

### Bug: a reward is dropped although one of its flourishes fits
- **Input.** Make chime_d2 120,000 samples long. Report "tense" at 100,000, and "match" three times
  at 200,000. Advance to 1,000,000.
- **Right answer.** The third match plays chime_d1 on 255,234. That's the second beat of its wait,
  only music in D is heard under it, and it overlaps neither of the other two. README.md says that a
  reward gets "the earliest beat or bar in its wait where one of its flourishes fits", and "is only
  dropped if none does". NOTES.md allows a repeat where no other fits.
- **What it did.** With each of 200 seeds, chime_d1 lands on 223,930 and chime_a on 403,433, with
  3.1 s of no chime between them. The third match is never heard. With a `max_wait_beats` of 12 it
  lands on 425,169, which is 3.5 s late. With chime_d2 deleted, all three play, on 223,930, 255,234
  and 307,598. So writing one more flourish loses a reward.
- If the owner wants one reward's flourishes heard in the order of their reports, even at that cost,
  it's README.md and NOTES.md that are wrong. They only say that those don't overlap.

### For the owner to decide
Each of these keeps to README.md and NOTES.md, so they aren't bugs, but a player could notice them.
1. **A wavering game can keep the victory music playing.** With the README's example of pacing,
   report "solved" at 100,000. From 600,000, report "calm" and "tense" in turn, every 1.5 s. Neither
   is ever confirmed, so lanterns still loops ten minutes into the next puzzle.
2. **A steady mood can wander into another mood's music.** Add a two-bar segment, `ripples`, that
   suits "calm" and only exits to lanterns. Add it to the `to` of river's loop, and report nothing.
   River never loops, since another segment is preferred to a repeat, even one with no way to stay in
   the mood. The "solved" music plays 172 times in an hour of "calm".
3. **A lookahead that's negative by mistake stops the music from following for a day.** In C++, pass
   `set_lookahead(now, deadline - now)` two `int64_t`s, with the deadline one sample past. That
   becomes the widest lookahead, and setting it back doesn't help. After "tense" was reported, the
   next instruction came 24.9 hours later.
4. **A score loads without a word where a reward can never play.** Spell river's key `"d"`, and none
   of 2,000 rewards in "calm" is heard. Or give "level" a wait of 1 and its gong a lead-in of 32,000,
   which is longer than any beat, and it's heard in no mood. A flourish in a key that no segment has
   is refused, so a composer may expect these to be.
5. **A tie between exits can repeat a variation that it could have avoided.** Let segments a and b
   have the one clip x, and c the one clip y. Let a exit to b or c on the same bar, and both exit to
   a. The seed decides, and x was heard 11 times running. README.md allows that, but a reader of rule
   6 might not.

### What was tried
This was on the `stet release` build, which the first review left out.
- The README's build commands, the demo, the C++ tests and scale.cpp.
- 12,000 random scores and games, with ties, pacing and changes of lookahead. The release agreed with
  `stet build` call for call. Exits, beats, waits, keys and fades were checked from the instructions
  alone, in exact fractions. Nothing that's heard changed when a game was moved to just below 2^31,
  2^32 or 2^50, when it repeated its mood and lookahead in every frame, or when the score's moods,
  layers, pacing and rewards were reordered and an unused segment was added.
- The choices made by chance, over 24,000 seeds and 100,000 rewards in one game. Exits, variations
  and flourishes came up evenly, and the first of each didn't depend on the others.
- About 70 more spellings in a score, such as exponents, long decimals, nulls, escaped names, UTF-16
  and decomposed accents. No number was rounded, and no field was ignored.
- A game's surroundings: a shared library, segue.h without exceptions, a 32 KB fiber or thread, other
  floating-point modes, null names, a mixer that throws, and instructions freed on another thread
  after their planner. Nothing crashed, and the last three leaked nothing under the sanitizers.
- Three days of frames with loads, moods and rewards, in under 150 KB of heap. With 200 segments that
  each exit to all the others on every beat, the slowest call in ten minutes' play took 3 ms.
