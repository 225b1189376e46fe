# Notes
README.md explains the words that are used here, such as "final", "open" and "counts".

## Rules that must always hold
1. **Exits.** The music only leaves a segment at an exit that I, the composer, allowed, for a segment
   that I allowed there. It never runs out.
2. **Time.** Every beat is on its exact sample, however long the music has been looping. That's the
   sample that the exact moment falls in, so it's rounded down. With several tempos, a beat that's
   under a 100,000th of a sample before a sample may be put on it, which doesn't add up over loops.
3. **What's final.** After each call, my mixer has every instruction that starts inside the
   lookahead, and none is ever withdrawn. What a lookahead has once taken in stays final, whatever
   the game reports later, and even if the lookahead is then made shorter.
4. **Extra calls.** Neither an extra call nor a stall changes the plan. If I report no mood or reward
   afterwards, changing the lookahead changes only when instructions arrive, and never what's heard,
   down to the choices made by chance.
5. **The lookahead** is either exactly the length that I gave, or refused.
6. **Moods.** The music heads for the mood that counts, by the quickest route that a stay leaves
   open. A mood that's left standing is always reached. One that's overtaken before it counts has no
   effect, and a change that's overtaken before it's final is never handed over or heard.
7. **Stays.** The music never leaves a mood before its stay is over, unless an urgent mood counts or
   the segment has no exit left that stays in it. Where one mood's stay and the mood that counts want
   different exits, the stay comes first. It chooses the exits before its end, even one to a segment
   that only suits the staying mood, and the mood that counts gets those from there on.
8. **Steady moods.** While a mood keeps counting, music that has an open way to stay in it forever
   never leaves it. Another mood's stay may close that way, by rule 7.
9. **Variations.** I don't hear the same variation twice running, where the composer wrote another
   that fits.
10. **Keys.** A flourish is never heard over music in another key, be it a lead-in or a fading tail.
11. **A reward's wait.** A reward plays at most once, on a real beat or bar line within its wait, and
    is dropped only if none of its flourishes fits there. One reward's flourishes never overlap.
    Until a lookahead has taken in the start of its flourish, a reward never delays a change of mood,
    or keeps an overtaken one from being dropped.

## Other rules
- The position starts anywhere from 0 to 2^50, never goes back, and moves by at most 2^32 samples in
  a call. To seek, or after the mixer's counter is reset, start a new planner.
- There's no call to stop. The game fades its mixer, or the composer writes a silent segment.
- Names and keys are compared byte for byte, so the game and the score have to encode accents the
  same way. Relative keys don't match, and no flourish suits every key.
- A score is also refused for a name that's unknown or defined twice, a clip that one reward lists
  twice, a repeated exit, an exit 2^32 samples or more into its segment, or a flourish in a key that
  no segment has.
- Segments in different keys may share a clip, as a variation or a stem, and a flourish's clip may
  be one of those too.
- A mood that's reported again just after the lookahead shrinks, before its end has moved on, keeps
  the timing that it had just before. That's so even if another mood was reported in between.
- A loop's lead-in is never cut short. If a mood is taken back too late for it, the music leaves,
  and that mood is heard.
- Routes are timed in whole samples, so one may lose to another by under a sample for each segment.
  Of equally quick routes, the one that leaves first is taken. Between exits that are equally good,
  another segment is preferred to a repeat, and then the seed decides.
- A segment that suits the mood that counts, but has no exit left that stays in it, plays to its last
  exit, and any stay ends there. The music then comes back by the quickest route. That's like any
  other, so its bridges hold, and a new stay begins.
- The exit that a staying mood would take is its best of those that were still open when the latest
  mood came to count.
- A loop that's played for an urgent mood doesn't end a stay.
- An exit in the middle of a bar begins a new bar.
- Outside a stay and its bridges, layers follow the mood that counts at once, without waiting for
  the music to get there. That includes the bar lines before the first downbeat of a bridge or a
  stay that has been handed over. The opening's first sample always has the opening mood's layers,
  even if another mood is reported straight away.
- Any number of rewards may be waiting, and only a new mood that counts has them placed again. One
  flourish may start on the sample where another ends, and those of different rewards may overlap.
- A reward avoids the flourish that was placed just before it, for any reward, and then its own last
  one. It repeats one only if that's its only one in that key, or if no other fits within the wait.
  This goes by the order of the reports, so if a later report lands before an earlier one, a clip can
  be heard twice running. When the mood changes, it starts again from the last ones that were handed
  over.
