# Notes

## Open questions
SPEC.md is a short brief, so this was decided here. The owner may want it otherwise.
- **May one mood's stay take the music out of the mood that counts?** Where a segment suits both,
  rules 9 and 13 can clash. The stay comes first: it chooses the exits before its end, even one to a
  segment that only suits the staying mood, and the mood that counts only gets those from there on.

## Rules that must always hold
1. The music only leaves a segment at an exit that I, the composer, allowed, for a segment that I
   allowed there. It never runs out.
2. Every beat is on its exact sample, however long the music has been looping.
3. What my mixer has been told stands. Nothing that the game reports later touches the lookahead,
   and neither an extra call nor a stall changes the plan.
4. A flourish is never heard over music in another key, be it a lead-in or a fading tail.
5. The music heads for the mood that counts, by the quickest route that a stay leaves open. A change
   that was overtaken in time is never heard.
6. I don't hear the same variation twice running, where the composer wrote another that fits.
7. Until its flourish starts inside the lookahead, a reward never delays a change of mood, or keeps
   an overtaken one from being dropped.
8. A reward plays at most once, on a real beat or bar line within its wait.
9. The music never leaves a mood before its stay is over, unless an urgent mood counts or the
   segment has no exit left that stays in it.
10. A mood that's overtaken before it counts has no effect, and one that's left standing is always
    reached.
11. After each call, my mixer has every instruction that starts inside the current lookahead.
12. If I report no mood or reward afterwards, changing the lookahead changes only when instructions
    arrive, and never what's heard, down to the choices made by chance.
13. While a mood keeps counting, music that has an open way to stay in it forever never leaves it.
    Another mood's stay may close that way, as in rules 5 and 9.
14. A reward is dropped only if none of its flourishes fits in its wait, and one reward's flourishes
    never overlap.
15. A lookahead is either exactly the length that I gave, or refused.

## Other rules
- What a lookahead has once taken in stays final, even if the lookahead is then made shorter. That
  holds for rules 3 and 7 too.
- After the lookahead shrinks, a report's beats are counted from the new end, and only what would be
  heard before the old end is put off. A reward whose whole wait falls before the old end is
  dropped.
- A call that shortens the lookahead first moves the position with the old length, so an extra
  advance just before it changes nothing.
- An instruction is handed over only once it's final, so none is withdrawn, and the game never sees
  an overtaken change.
- A loop's lead-in is never cut short. If a mood is taken back too late for it, the music leaves,
  and that mood is heard.
- Keys match by name, letter for letter. Relative keys don't, and no flourish suits every key.
- A one-way score, with a mood that can't be reached again, is refused. An ending needs an exit too.
- The position starts anywhere from 0 to 2^50, never goes back, and moves by at most 2^32 samples in
  a call. To seek, or after the mixer's counter is reset, start a new planner.
- There's no call to stop. The game fades its mixer, or the composer writes a silent segment.
- A position is the sample that the exact moment falls in, so it's rounded down. With several
  tempos, a beat that's under a 100,000th of a sample before a sample may be put on it. That doesn't
  add up over loops, and it counts as keeping rule 2.
- Routes are timed in whole samples, so one may lose to another by under a sample for each segment.
  Of equally quick routes, the one that leaves first is taken.
- Between equally good exits, another segment is preferred to a repeat, and then the seed decides.
- A segment that suits the mood, but has no exit left that stays in it, plays to its last exit. The
  music then comes back by the quickest route.
- An exit in the middle of a bar begins a new bar.
- Outside a stay and its bridges, layers follow the mood that counts at once, without waiting for
  the music to get there. That includes the bar lines before the first downbeat of a bridge or a
  stay that has been handed over. The opening's first sample always has the opening mood's layers,
  even if another mood is reported straight away.
- The exit that a staying mood would take is its best of those that were still open when the latest
  mood came to count.
- A loop that's played for an urgent mood doesn't end a stay.
- If the music has to leave the mood that counts, any stay ends there. The way back is like any
  other, so its bridges hold, and a new stay begins.
- Segments in different keys may share a clip, as a variation or a stem, and a flourish's clip may
  be one of those too.
- A later report may land before an earlier one of the same reward, which keeps its place. One
  flourish may start on the sample where another ends. Those of different rewards may overlap.
- A reward avoids the flourish that was placed just before it, for any reward, and then its own last
  one. When the mood changes, it starts again from the last ones that were handed over. It repeats
  one only if that's the reward's only one in that key, or if no other fits within the wait.
- Repeats go by the order of the reports, and not by what's heard. If a later report lands before
  an earlier one, a clip can be heard twice running.
- Of the moods that are reported at one position, only the last has any effect, unless the lookahead
  grows between them. If the last one repeats the mood from just before the lookahead shrank there,
  it keeps that earlier report's timing.
- Waiting rewards are only placed again when another mood comes to count.
- Any number of rewards may be waiting.
- Names are compared byte for byte, so the game and the score have to encode accents the same way.
- A score is also refused for a name that's unknown or defined twice, a clip that one segment or
  reward lists twice, a repeated exit, an exit 2^32 samples or more into its segment, a flourish
  in a key that no segment has, a clip that two rewards list in different keys, or a mood that's
  paced twice.
