# Reviews

## 2027-01-09, at 12044af
One small bug, in loading a score. None was found in planning the music.

### Bug: a segment that lists a clip twice is accepted, if one of the two is a stem
- **Input.** In lanterns.json, give river the stems
  `{"đàn tranh": "river_tranh", "trống": "river_tranh"}`, as a composer might by copying a line. Or
  make the stem for trống `"river_a"`, which is one of river's variations.
- **Right answer.** The score is refused. NOTES.md says so of "a clip that one segment or reward
  lists twice", and README.md calls a stem a clip. Listing `river_a` twice in `variations` is refused.
- **What it did.** Both scores load. River then starts with `river_tranh` on both layers, so in
  "tense" the mixer plays it twice over, and no drum. If the owner wants that allowed, it's the line
  in NOTES.md that's wrong.

### For the owner to decide
README.md or NOTES.md names each of 1 to 5, so they aren't bugs, but a player could notice them. All
use lanterns.json, from 0 in "calm" with a lookahead of 4,800, unless they say otherwise.
1. **A reward just after a load can be lost.** Set the lookahead to 240,000 (5 s) at 100,000, set it
   back at 244,000, and report "match" there. No chime plays. Starting in "tense", 192,000 (4 s) is
   enough to lose it. This is the open question in NOTES.md.
2. **Shortening the lookahead first makes a whole long one final.** Set it to 150,000 at 100,000, set
   it back at 244,000, and report "match" there. Before the second call, the mixer was only told as
   far as 250,000, but the chime lands on 411,756. That's 3.3 s later than with no load (255,234).
   It's also why 1 happens however long the load took. The ticket has the new length hold "from that
   call on", while rule 3 says that an extra call changes nothing.
3. **A short chime can hold up a mood for 5 s, within one key.** Report "match" at 200,000 and
   "tense" at 220,000. rising starts at 492,669, and without the reward at 242,234. A flourish holds
   up an urgent mood too.
4. **A mood that's taken back before its exit can still cause a long detour.** Start in "tense", and
   report "solved" at 300,000 and "tense" at 350,000. The loop's lead-in has been missed, so
   settling, river and rising play, and the dance is gone for 9 s.
5. **A flourish can be heard twice running.** Give two rewards the same two clips, with one landing
   on beats and one on bars. Report the first at 1,000, the second at 40,000 and the first at 41,000.
   The same clip plays at 36,104 and 67,408.
6. **With very long waits, a change of mood can take longer than the lookahead.** Give "match" a
   `max_wait_beats` of 255 and 12 flourishes, all in A. Report it on each of 255 beats of river, and
   then report "curious". The next call took 0.2 s. With a wait of 64 it took 4 ms.

### What was tried
All of this was through the C++ wrapper, on a `stet build` of the library.
- 16,000 random scores and games, with pacing, ties in timing and changes of lookahead, against a
  model of the rules in exact fractions, written after reading the code. 1,409 were left out because
  they met a choice that's made by chance. The rest agreed after every call, on every start, stop,
  fade and flourish.
- 10,000 more, with several and shared flourishes. Extra calls, refused calls, and changes of
  lookahead with no later report changed nothing that's heard. No flourish met another key.
- About 50 odd score files: cut short, doubled, with a byte order mark, repeated fields, bad UTF-8,
  deep nesting, and numbers at and past each limit. Only the bug above got through.
- The largest position, lookahead, wait and flourish together, at the slowest tempo. A score with 2.5
  million exits loaded in 2.4 s.
- Four threads with planners on one score, and one planner handed from thread to thread for 2.5
  million rewards. The four heard the same, and the one's memory didn't grow.
- What README.md calls proved. In a scratch copy, all 237 claims were still proved with every layer
  fade after the opening thrown away, and with a wrong `lands_at`. And a segment can start with a clip
  that was just heard as a stem. README.md is corrected for those.
