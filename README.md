# Segue
A library for C++ games that turns changes of mood into musical instructions that land on beats and
bars. The composer writes a score that maps out segments, tempos and permitted exits. The game
reports moods, rewards and its mixer's sample position. Segue answers with starts, fades, extra
layers and flourishes, each at an exact sample. It plays no audio, and reads no clock or file.

## Build it, and run the demo
```sh
stet release segue.stet --lib c -o out
cc -O2 -c out/segue_rt.c -o out/segue_rt.o
c++ -std=c++17 -O2 -iquote out hosts/cpp/demo.cpp out/segue_rt.o out/libsegue.a -pthread -o out/demo
out/demo hosts/cpp/lanterns.json
```
It prints [demo.txt](hosts/cpp/demo.txt), which has what a mixer is told during one short puzzle.
`test/hosts.sh` runs the C++ tests.

## Call it from a game
Include [segue.hpp](hosts/cpp/segue.hpp), and implement its `segue::Mixer`. A game without exceptions
can use the generated `out/segue.h` instead.
```cpp
segue::Score score(json);  // This throws segue::BadScore, which says what to mend.
segue::Planner planner(score, mixer, {/* lookahead */ 4800, /* seed */ 7}, now, "calm");

planner.advance(now);  // Every frame.
planner.set_mood(now, "tense");
planner.reward(now, "match");
```
`now` is the mixer's sample position. The lookahead is in samples too, from 0 to 4,294,967,295, and
has to cover what the mixer renders ahead, plus the longest time between two calls. A call with an
unknown name, a bad position or a lookahead outside that range throws `segue::Refused`, and changes
nothing. Use a planner from one thread at a time, and not the audio thread, since it allocates.

The mixer is only given instructions that are final, so none is ever taken back. They don't come in
order of time, so it has to queue each one for its sample, `at`. Those with the same sample can be
carried out in any order.

| Instruction | What the mixer does |
|-|-|
| `start_segment` | Plays `clip` and its `stems` as a new `voice`. Each stem plays at the volume of its layer. |
| `stop_segment` | Fades a `voice` out over `samples`, and frees it. 0 is a cut. |
| `fade_layer` | Fades a `layer` in or out over `samples`, in every voice. Layers begin silent. |
| `play_flourish` | Plays `clip` once. `lands_at` is its beat, for timing an animation. |

If the game stalls for longer than the lookahead, it gets instructions whose `at` has passed. The
mixer should join those partway through, which keeps the music in time.

A reward waits. Its flourish comes from the first call, of any kind, whose lookahead takes in its
first sample, so one call may bring several. Until then it has no effect on the music. When a new
mood comes to count, the waiting rewards are placed again on the new plan, in the order they were
reported and beyond the lookahead. Once a flourish is handed over, the music is final to its end,
even for a change within its key.

One reward's flourishes never overlap, so a burst is spread over its wait. Earlier reports keep
their places, and a later one may take a gap before them.

### Change the lookahead
A long lookahead covers a stall, but the music is slower to follow a mood. So a game can keep it
long just while it needs to.
```cpp
planner.set_lookahead(now, 150000);  // The mixer gets the next three seconds at once.
load_level();
planner.set_lookahead(mixer_position(), 4800);
```
It takes any length that a planner can start with, and reports the position like any other call.
Giving the length that it already has is just an advance.
- Later moods and rewards are timed from the end of the new lookahead. Earlier ones keep their
  timing, so with no report afterwards, the change isn't heard at all.
- A mood that's reported just before the lookahead grows goes ahead as if the position had moved on,
  even if another mood follows at that position.
- Shortening it takes nothing back. What the old length takes in at that call's position stays
  final, so in the example, nothing that's reported is heard until 150,000 samples after the second
  call. The beats of a confirmation or a wait are still counted from the new end, and **a reward is
  dropped if its whole wait falls before the old end.**

## Write a score
A score is JSON. [lanterns.json](hosts/cpp/lanterns.json) uses nearly all of it but pacing. Fields
with a default can be left out, and an unknown field is an error. A clip's name stands for the same
recording wherever it appears.

| Object | Field | Meaning |
|-|-|-|
| Score | `sample_rate` | The mixer's, from 1,000 to 1,000,000. |
| | `moods` | The names that the game may report. Each has to be reachable from every segment. |
| | `segments`, `layers` = [], `rewards` = [], `pacing` = [] | Lists of the objects below. |
| Segment | `name`, `key` | Any text. |
| | `moods` = [] | The moods that it suits. A bridge has none. The first segment that suits a mood opens it. |
| | `bpm`, `beats_per_bar` = 4, `bars` | The tempo is from 1 to 1,000, with up to three decimal places. |
| | `lead_in_samples` = 0 | How long its clips and stems play before the first downbeat. |
| | `variations` | Clips to choose from, at random. It avoids the clip that was just heard, and then the one that it played last time. |
| | `stems` = {} | A clip for each layer that has a part here, by the layer's name. No clip may be two of a segment's stems, or a stem and one of its variations. Different segments may share clips. |
| | `exits` | At least one. To loop, a segment needs an exit to itself. |
| Exit | `after_bars` = [], `after_beats` = [] | Places to leave, counted from the first downbeat. The next segment's first downbeat falls there. |
| | `to` | The segments that may follow. Their lead-ins have to fit between the first downbeat and the exit. |
| | `fade_beats` = 0 | How long this segment fades, from the exit on. Use it for a clip's ringing tail too. |
| Layer | `name`, `moods`, `fade_beats` = 0 | It fades in on the next bar line when one of its moods counts, and out when another does, unless a stay holds it. |
| Reward | `name`, `flourishes` | |
| | `lands_on` = "beat" | Or "bar". |
| | `max_wait_beats` = 8 | How many beats it may land on, counted as they're played from the end of the lookahead when it's reported. If no flourish fits, it's kept in case a new mood makes room, and dropped after the last. |
| Flourish | `clip`, `key` | It's only played where every segment that can be heard has that key. Rewards may share a clip, in one key. |
| | `lead_in_samples` = 0, `length_samples` | The length includes the lead-in. The lead-in has to be shorter than `max_wait_beats` of the slowest segment in its key, or it could never be heard. |
| Pacing | `mood` | One of the score's, listed at most once. A mood that isn't listed has the defaults. |
| | `confirm_beats` = 0 | How many beats it has to stand for before it counts, up to 255. |
| | `stay_beats` = 0 | How many beats the music keeps to it on arriving, up to 255. |
| | `urgent` = false | Whether it ignores other moods' stays. |

When the mood changes, the music takes the exits and bridges that get to it soonest. While a segment
suits the mood, it plays on to its last open exit from which the music could go on forever, through
segments that suit the mood. If none is open, it takes its last one to any segment that suits the
mood. **A detour through a bridge counts as leaving the mood,** even if it leads straight back. So
to have an interlude played in a steady mood, list that mood in its `moods`.

### Pace the moods
If a game's tension hovers around a threshold, the music lurches to and fro. Pacing steadies it.
```json
"pacing": [
  {"mood": "calm", "confirm_beats": 4, "stay_beats": 16},
  {"mood": "tense", "confirm_beats": 4, "stay_beats": 24},
  {"mood": "solved", "urgent": true}
]
```
Add that to lanterns.json, and "tense" isn't heard at all if it's taken back by its fourth beat.
Once it counts and `rising` has been handed over, the bridge won't turn back, and the lion dance
plays for 24 beats, even if the game has long been "calm". But "solved" counts at once, and takes
the dance's next exit.

**Confirming.** The music follows the mood that *counts*.
- The opening mood counts at once, as does one with no `confirm_beats`.
- Any other has to stand for that many beats, counted as they're played from the end of the
  lookahead when it's reported. It then counts as if it were reported with the lookahead ending on
  the last of them, whether or not the game calls there. Until then it affects nothing.
- Repeating the report doesn't restart the count. Reporting another mood cancels it, up to and
  including that moment. The mood that already counts needs no confirming.
- Of the moods that are reported at one position, only the last has any effect, unless the lookahead
  grows between them.

**Staying.**
- Once a bridge is handed over on the way to a mood with a stay, the music keeps heading for that
  mood until it reaches a segment that isn't a bridge.
- The stay begins when the music, heading for that mood, moves from a segment that doesn't suit it
  to one that does. It lasts `stay_beats` from that first downbeat, across loops and the mood's
  other segments. The opening has no stay, nor does a segment that's only passed through.
- If another mood counts meanwhile, the music takes the exit that the staying mood would, if that
  comes before the stay's end. Otherwise it takes the new mood's best exit at or after the end. A
  lead-in may begin inside the stay.
- If that early exit leaves the staying mood anyway, the stay ends there, and the new mood chooses
  among the exits on that beat. So give a short segment a loop, if its stay is to last.
- Layers keep to the staying mood on the bar lines of its bridges and its stay. They follow the mood
  that counts from the first bar line after those, which may be the stay's very end.
- While another mood that's urgent counts, the music and the layers ignore all this. The bridge's
  hold or the stay is over where the music moves to another segment for it. If it's overtaken
  sooner, they go on. An urgent mood may have its own confirmation and stay.

Rewards are placed on the music as it's planned, stays included. A mood that's still being confirmed
is no part of that plan.

### Limits
- A game that wavers faster than any mood is confirmed keeps the old mood's music. With the pacing
  above, the victory music loops for as long as the next puzzle flips between "calm" and "tense".
- A tie between exits ignores variations. So the seed may pick a segment whose only clip was just
  heard, though another exit would have avoided the repeat.
- "d" and "D" are different keys. A flourish in one is never played over a segment in the other.

## What's proved, and what's tested
These are proved, for every loaded score and every series of calls:
- **The score.** A loaded score has the segments, tempos, keys, lead-ins, clips, moods, pacing,
  layers and rewards that were decoded from the composer's file. It has each exit that's written
  there, and no other. No segment has a clip twice, among its variations and stems. No two
  flourishes have the same clip in different keys. Each flourish's lead-in is shorter than its
  reward's wait, at the tempo of some segment in its key. Decoding the JSON, with its defaults, and
  that a good file isn't refused, are only tested, as are the other reasons to refuse one.
- **Exits.** A segment is only left at one of its exits, for the segment that the exit names. The
  mixer gets one start and one stop for each such change, with the lead-in and the fade in their
  places. There is always an exit left to take.
- **No drift.** Until the tempo changes, each segment's first downbeat is on the very sample that
  the composer's tempo gives, for a trillion beats. Through any changes of tempo, and for any length
  of time, it's timed to within a 100,000th of a sample, and never early. So it's on the exact
  sample unless it falls that close before the next one, and then it may be on that one. The timing
  of flourishes and of layers' fades is only tested.
- **The lookahead.** It has the length that the game last gave it, and the position never goes back.
  No call returns an instruction that falls inside an earlier call's lookahead, even one that has
  been shortened since, or undoes a change of segment. So after each call, the mixer has every
  instruction that it will ever get for the current lookahead. Every segment that starts inside it
  has been handed over. No two calls set layers on the same sample.
- **Confirming.** Only the last mood that's reported before the position moves, or the lookahead
  grows, can come to count. With no `confirm_beats`, it counts at once. Otherwise the planner fixes
  the sample where it will count, and neither a repeat nor a change of lookahead moves that. The mood
  has no say in the route before then, and none at all if it's overtaken first. If it's left
  standing, it counts from that sample, whenever the calls come. That the sample is on the right
  beat, counted from the right lookahead, is only tested.
- **Routes.** The music opens with the first segment that suits its mood. Each change of segment is
  one that the rules above and in NOTES.md allow, stays included, for the last mood that counted in
  time for it. A mood is too late for an exit only if the next segment's lead-in, even a loop's,
  would begin in music that's already final. Music is only final as far as a lookahead has reached,
  or to the end of a flourish that was handed over. Unless another mood counts first, the music
  reaches the mood. Once any stay lets it go, it takes the quickest route that's still open, counting
  each segment in whole samples.
- **Steady moods.** Say a segment suits the mood that counts, and has an open exit from which the
  music could stay in that mood forever. Then every segment after it suits the mood too, until
  another counts. That holds once any other mood's stay has let the music go, for the exits that the
  stay left open.
- **Stays.** The music never leaves a mood before its stay is over, unless an urgent mood counts or
  the segment has no exit left that stays in it. A mood that counts waits for at most one other's
  bridges and stay, beyond the music that's already final, and then chooses the next exit.
- **Rewards.** A flourish is only returned by the call whose lookahead first takes in its start,
  which is the old lookahead if the call shortens it. It belongs to a reward that was reported, and
  there are never more flourishes than reports. Which report it answers, that it's played at all,
  that it lands on a beat, and its `lands_at`, are only tested.
- **Keys.** For all of a flourish's length, every segment that can be heard is in its key. That
  includes lead-ins, fading tails, and changes that are planned later. The key is checked on every
  call that hands one over, and a clash would end the process. That no clash ever comes up is only
  tested.
- **Variations.** The same variation is never played twice running, even by two segments that share
  it, unless the second has no other. A segment also avoids the variation that it had last time, if
  that leaves it one to play. Stems and flourishes don't count here, so a clip that was just heard
  as one of those may come next as a variation.
- A planner refuses an unknown name, a bad position or a lookahead that's out of range, and nothing
  else. A refused call changes nothing. Every call to a planner comes to an end. No index or sum in
  Segue's own code can overflow.

The claims are on the exports in [segue.stet](segue.stet) and on the types that they use.
[proved.stet](proved.stet) has the laws about drift, whole routes, steady moods and stays. The proofs
rely on those of Stet's own libraries, for JSON, shortest paths and random numbers. A release's
`segue.h` lists the exports' claims as proved. The header from a plain `stet build` doesn't, since
that proves nothing.

These are only tested, mostly on made-up scores and games that are checked with exact fractions. The
scores have sample rates from the whole range, tempos with three decimal places, stems and pacing.
Each game is played with and without changes of lookahead.
- A reward plays at most once. It gets the earliest beat or bar in its wait where one of its
  flourishes fits, again after each change of mood, and is only dropped if none does. Its flourishes
  don't overlap, and one is only repeated as NOTES.md allows.
- The opening mood's layers are on from the start. On each bar line after that, layers follow a
  staying mood, or else the one that counts, and the mixer gets their fades. Just one step of this is
  proved: given two moods and a bar line, which layers fade, which way and for how long.
- A mood that's taken back at once or overtaken before it counts, an extra call, or a stall, changes
  nothing that's heard, down to the choices made by chance. Nor does a change of lookahead with no
  report after it.
- The seed decides those choices, and each exit, variation or flourish in a tie gets its turn.
- The C++ wrapper passes everything on, and any signed 64-bit lookahead arrives as it was given.

Four internal assumptions are checked at run time: that the graph of routes can be built, that a
route's time fits its type, that the position of a flourish or of a mood's moment does, and that a
flourish's key still fits when it's handed over. If one failed, or memory ran out, the process would
end. A call takes about 650 bytes for each loop that it catches up on or takes in. If the loops last
half a second, the longest step needs 120 MB, or 230 MB if it also sets the widest lookahead. A
waiting reward takes about 250 bytes, and so does each loop inside the lookahead. Nothing checks
that the clips are as long as the score says.

In one run of [scale.cpp](hosts/cpp/scale.cpp), a score of 10,000 segments loaded in 0.3 s, and a
day's play at 60 frames a second took 0.3 s. With 200,000 rewards waiting, a change of mood took
4 ms. Reporting a mood with 255 beats to confirm took 10 µs. Long waits cost more: with a reward
reported on each beat of a 255-beat wait, and none of its 12 flourishes in key, a change of mood took
0.2 s.
