# Segue
A library for C++ games that turns changes of mood into musical instructions that land on beats and
bars. The composer writes a score that maps out segments, tempos and permitted exits. The game
reports moods, rewards and its mixer's sample position. Segue answers with starts, fades, extra
layers and flourishes, each at an exact sample. It plays no audio, and reads no clock or file.

## Build it, and run the demo
```sh
stet release segue.stet --lib c -o out
cc -O2 -c out/segue_rt.c -o out/segue_rt.o
c++ -std=c++17 -O2 -iquote out hosts/cpp/demo.cpp out/segue_rt.o out/libsegue.a -pthread -o out/demo
out/demo hosts/cpp/lanterns.json
```
It prints [demo.txt](hosts/cpp/demo.txt), which has what a mixer is told during one short puzzle.
`test/hosts.sh` runs the C++ tests.

## Call it from a game
Include [segue.hpp](hosts/cpp/segue.hpp), and implement its `segue::Mixer`. A game without exceptions
can use the generated `out/segue.h` instead.
```cpp
segue::Score score(json);  // This throws segue::BadScore, which says what to mend.
segue::Planner planner(score, mixer, {/* lookahead */ 4800, /* seed */ 7}, now, "calm");

planner.advance(now);  // Every frame.
planner.set_mood(now, "tense");
planner.reward(now, "match");
```
`now` is the mixer's sample position. The lookahead is in samples too, and has to cover what the
mixer renders ahead, plus the longest time between two calls. A call with an unknown name or a bad
position throws `segue::Refused`, and changes nothing. Use a planner from one thread at a time, and
not the audio thread, since it allocates.

The mixer is only given instructions that are final, so none is ever taken back. They don't come in
order of time, so it has to queue each one for its sample, `at`.

| Instruction | What the mixer does |
|-|-|
| `start_segment` | Plays `clip` and its `stems` as a new `voice`. Each stem plays at the volume of its layer. |
| `stop_segment` | Fades a `voice` out over `samples`, and frees it. 0 is a cut. |
| `fade_layer` | Fades a `layer` in or out over `samples`, in every voice. Layers begin silent. |
| `play_flourish` | Plays `clip` once. `lands_at` is its beat, for timing an animation. |

If the game stalls for longer than the lookahead, it gets instructions whose `at` has passed. The
mixer should join those partway through, which keeps the music in time.

## Write a score
A score is JSON. [lanterns.json](hosts/cpp/lanterns.json) uses nearly all of it. Fields with a
default can be left out, and an unknown field is an error.

| Object | Field | Meaning |
|-|-|-|
| Score | `sample_rate` | The mixer's, from 1,000 to 1,000,000. |
| | `moods` | The names that the game may report. Each has to be reachable from every segment. |
| | `segments`, `layers` = [], `rewards` = [] | Lists of the objects below. |
| Segment | `name`, `key` | Any text. |
| | `moods` = [] | The moods that it suits. A bridge has none. The first segment that suits a mood opens it. |
| | `bpm`, `beats_per_bar` = 4, `bars` | The tempo is from 1 to 1,000, with up to three decimal places. |
| | `lead_in_samples` = 0 | How long its clips and stems play before the first downbeat. |
| | `variations` | Clips to choose from, at random, but never the one that it played last time. |
| | `stems` = {} | A clip for each layer that has a part here, by the layer's name. |
| | `exits` | At least one. To loop, a segment needs an exit to itself. |
| Exit | `after_bars` = [], `after_beats` = [] | Places to leave, counted from the first downbeat. The next segment's first downbeat falls there. |
| | `to` | The segments that may follow. Their lead-ins have to fit between the first downbeat and the exit. |
| | `fade_beats` = 0 | How long this segment fades, from the exit on. Use it for a clip's ringing tail too. |
| Layer | `name`, `moods`, `fade_beats` = 0 | It fades in on the next bar line when one of its moods is reported, and out when another is. |
| Reward | `name`, `flourishes` | |
| | `lands_on` = "beat" | Or "bar". |
| | `max_wait_beats` = 8 | If no flourish fits on this many beats after the lookahead, the reward is dropped. |
| Flourish | `clip`, `key` | It's only played where every segment that can be heard has that key. |
| | `lead_in_samples` = 0, `length_samples` | The length includes the lead-in. |

When the mood changes, the music takes the exits and bridges that get to it soonest. While a segment
suits the mood, it plays on to its last exit that stays in the mood.

## What's proved, and what's tested
These are proved, for every loaded score and every series of calls:
- **Exits.** A segment is only left at one of its exits, for the segment that the exit names. The
  mixer gets one start and one stop for each such change, with the lead-in and the fade in their
  places. There is always an exit left to take.
- **No drift.** Each downbeat is a whole number of beats after the last, and a beat's length is
  right to 2^-64 of a sample. If the tempo never changes, that gives the exact sample for a trillion
  beats. Music that changes tempo is tested to be exact for a month.
- **The lookahead.** No call returns an instruction that falls inside an earlier call's lookahead,
  or undoes a change of segment. Every segment that starts inside the lookahead has been handed over.
- **Keys.** For all of a flourish's length, every segment that can be heard is in its key. That
  includes lead-ins, fading tails, and changes that are planned later.
- A running planner refuses only an unknown name or a bad position, and then changes nothing. No
  index or sum in Segue's own code can overflow.

These are only tested, mostly on made-up scores and games that are checked with exact fractions:
- The route is the quickest, and an overtaken change leaves no trace.
- Layers and flourishes land on the right beats and bars, and a flourish that fits does get played.
- Variations aren't repeated. The function that picks one for a segment is proved, but its use isn't.
- The JSON is read as it's described above, and the C++ wrapper passes everything on.

A few internal assumptions about routes and ranges are checked at run time. If one failed, or memory
ran out, the process would end. Nothing checks that the clips are as long as the score says.

In one run of [scale.cpp](hosts/cpp/scale.cpp), a score of 10,000 segments loaded in 0.3 s, and a
day's play at 60 frames a second took 0.3 s.
