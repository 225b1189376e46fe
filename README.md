# Segue
Segue is a library that makes a C++ game's music follow its mood without lurching. The composer
writes a score, which lists the pieces of music and the places where one may give way to another. The
game reports its mood, any rewards and its mixer's position. Segue answers with instructions to start
and stop clips, to fade instruments and to play short flourishes, each at an exact sample. It plays no
audio itself, and reads no clock or file.

- [Words](#words) explains the terms that the rest relies on.
- [A first game](#a-first-game) is a complete program to build and run.
- [Call it from a game](#call-it-from-a-game) is for the programmer.
- [Write a score](#write-a-score) is for the composer.
- [What's proved](#whats-proved) and [What's only tested](#whats-only-tested) say how sure you can be.
- [Memory and speed](#memory-and-speed) has the figures.
- [Work on Segue](#work-on-segue) says where its code and tests are.

## Words
- A **segment** is a piece of music with one key and one tempo. It **suits** the moods that the
  composer lists for it. Each time that it plays, it uses one of its **variations**, which are clips.
- A **bridge** is a segment that suits no mood. It's only played on the way to another segment.
- A **lead-in** is the notes that a clip plays before its first downbeat.
- An **exit** is a beat where the composer lets one segment give way to another, or to itself.
- A **layer** is an extra instrument that's heard in some moods. Its clip in a segment is a **stem**.
- A **flourish** is a short clip that's played over the music when the game reports a **reward**.
- The **lookahead** is how far beyond its position the mixer needs its instructions. Segue **hands
  over** an instruction by giving it to the mixer.
- Music is **final** once it can no longer change. That's so as far as any lookahead has reached, and
  to the end of any flourish that has been handed over.
- An **open exit** is one that it isn't too late for, because the next segment's lead-in wouldn't
  begin in music that's final.
- The mood that **counts** is the one that the music follows. That's the last one that the game
  reported, unless the score asks for it to be **confirmed** by standing for some beats first.
- A **stay** is a number of beats for which the music keeps to a mood once it has got there.

## A first game
This score has calm music, tense music, a bridge that leads from the first to the second, and one
reward. At 120 beats a minute, a beat is 24,000 samples and a bar is 96,000. Save it as `first.json`,
in this folder.
```json first.json
{
  "sample_rate": 48000,
  "moods": ["calm", "tense"],
  "segments": [
    {"name": "river", "key": "D", "moods": ["calm"], "bpm": 120, "bars": 2,
     "variations": ["river_a", "river_b"],
     "exits": [{"after_bars": [2], "to": ["river"]},
               {"after_bars": [1, 2], "to": ["rising"], "fade_beats": 1}]},
    {"name": "rising", "key": "D", "bpm": 120, "bars": 1, "lead_in_samples": 12000,
     "variations": ["rising"],
     "exits": [{"after_bars": [1], "to": ["dance"]}]},
    {"name": "dance", "key": "A", "moods": ["tense"], "bpm": 120, "bars": 2,
     "variations": ["dance"],
     "exits": [{"after_bars": [2], "to": ["dance", "river"]}]}
  ],
  "rewards": [
    {"name": "match", "flourishes": [{"clip": "chime", "key": "D", "length_samples": 20000}]}
  ]
}
```
This game plays for ten seconds, and its mixer prints what it's told. Save it as `first.cpp`.
```cpp first.cpp
#include <fstream>
#include <iostream>
#include <sstream>

#include "segue.hpp"

// A real mixer would queue each instruction, and carry it out when it gets to the sample `at`.
struct Printer : segue::Mixer {
  void start_segment(const segue_StartSegment &start) override {
    std::cout << start.at << ": start " << segue::view(start.clip) << " as voice " << start.voice << '\n';
  }
  void stop_segment(const segue_StopSegment &stop) override {
    std::cout << stop.at << ": stop voice " << stop.voice << " over " << stop.samples << " samples\n";
  }
  void fade_layer(const segue_FadeLayer &fade) override {
    std::cout << fade.at << ": fade " << segue::view(fade.layer) << (fade.is_on ? " in\n" : " out\n");
  }
  void play_flourish(const segue_PlayFlourish &play) override {
    std::cout << play.at << ": play " << segue::view(play.clip) << '\n';
  }
};

int main() {
  constexpr int64_t second = 48'000, frame = second / 60;

  std::ostringstream json;
  json << std::ifstream("first.json").rdbuf();
  segue::Score score(json.str());  // If this throws segue::BadScore, that says what to mend.

  Printer mixer;
  segue::Planner planner(score, mixer, {/* lookahead */ 4800, /* seed */ 7}, /* now */ 0, "calm");

  // A real game would ask its mixer for `now` in each frame.
  for (int64_t now = 0; now < 10 * second; now += frame) {
    planner.advance(now);
    if (now == 1 * second) planner.reward(now, "match");
    if (now == 5 * second) planner.set_mood(now, "tense");
  }
}
```
Build the library, and then build and run the game.
```sh
stet release segue.stet --lib c -o out
cc -O2 -c out/segue_rt.c -o out/segue_rt.o
c++ -std=c++17 -O2 -iquote out -iquote hosts/cpp first.cpp out/segue_rt.o out/libsegue.a -pthread -o out/first
out/first
```
It prints this.
```text first.txt
4800: start river_b as voice 0
52800: play chime
196800: start river_a as voice 1
196800: stop voice 0 over 0 samples
280800: start rising as voice 2
292800: stop voice 1 over 24000 samples
388800: start dance as voice 3
388800: stop voice 2 over 0 samples
```
The music opens where the first lookahead ends, and the chime lands on a beat. The river loops with
its other variation. After "tense" is reported, the music takes the first open exit to the bridge, at
292,800. The bridge starts 12,000 samples before that for its lead-in, and leads to the dance.

[demo.cpp](hosts/cpp/demo.cpp) is a longer game, with layers. Build it in the same way, and give it
[lanterns.json](hosts/cpp/lanterns.json) as its argument. It prints [demo.txt](hosts/cpp/demo.txt).

## Call it from a game
Include [segue.hpp](hosts/cpp/segue.hpp), and implement its `segue::Mixer`. A game without exceptions
can use the generated `out/segue.h` instead. Every call to a planner takes `now`, which is the mixer's
position in samples.

| Call | When to make it |
|-|-|
| `advance(now)` | Make it in every frame. |
| `set_mood(now, mood)` | Make it when the mood changes. It does no harm to repeat a mood. |
| `reward(now, name)` | Make it when the player earns a flourish. |
| `set_lookahead(now, samples)` | Make it before and after a stall that you expect, such as a load. |

The lookahead is in samples too, from 0 to 4,294,967,295. It has to cover what the mixer renders
ahead, plus the longest time between two calls. The same seed and the same reports give the same
music. A call with an unknown name, a bad position or a lookahead outside that range throws
`segue::Refused`, and changes nothing. Use a planner from one thread at a time, and not from the audio
thread, since it allocates memory.

The mixer is only given instructions that are final, so none is ever taken back. They don't come in
order of time, so it has to queue each one for its sample, `at`. Those with the same sample can be
carried out in any order.

| Instruction | What the mixer does |
|-|-|
| `start_segment` | It plays `clip` and its `stems` as a new `voice`. Each stem plays at the volume of its layer. |
| `stop_segment` | It fades a `voice` out over `samples`, and frees it. A length of 0 is a cut. |
| `fade_layer` | It fades a `layer` in or out over `samples`, in every voice. Layers begin silent. |
| `play_flourish` | It plays `clip` once. `lands_at` is its beat, for timing an animation. |

If the game stalls for longer than the lookahead, it gets instructions whose `at` has passed. The
mixer should join those partway through, which keeps the music in time.

### Rewards
A reward waits for a beat where one of its flourishes fits. The flourish comes from the first call, of
any kind, whose lookahead takes in its first sample, so one call may bring several. Until then it has
no effect on the music. When a new mood comes to count, the waiting rewards are placed again on the
new plan, in the order they were reported and beyond the lookahead. Once a flourish is handed over,
the music is final to its end, even for a change within its key.

One reward's flourishes never overlap, so a burst is spread over its wait. Earlier reports keep
their places, and a later one may take a gap before them.

### Change the lookahead
A long lookahead covers a stall, but the music is slower to follow a mood. So a game can keep it
long just while it needs to. For example, it can call `set_lookahead(now, 150000)` before it loads a
level, which gives the mixer the next three seconds at once, and `set_lookahead(now, 4800)` afterwards.

The call takes any length that a planner can start with, and reports the position like any other.
Giving the length that it already has is just an advance.
- Later moods and rewards are timed from the end of the new lookahead. Earlier ones keep their
  timing, so with no report afterwards, the change isn't heard at all.
- A mood that's reported just before the lookahead grows goes ahead as if the position had moved on,
  even if another mood follows at that position.
- Shortening it takes nothing back. What the old length takes in at that call's position stays
  final, so in the example, nothing that's reported is heard until 150,000 samples after the second
  call. The beats of a confirmation or a wait are still counted from the new end, and **a reward is
  dropped if its whole wait falls before the old end.**

## Write a score
A score is JSON. [lanterns.json](hosts/cpp/lanterns.json) uses nearly all of it but pacing. A field
that's shown with a default can be left out, and an unknown field is an error. A clip's name stands
for the same recording wherever it appears.

| Object | Field | Meaning |
|-|-|-|
| Score | `sample_rate` | This is the mixer's rate, from 1,000 to 1,000,000. |
| | `moods` | These are the names that the game may report. Each has to be reachable from every segment. |
| | `segments`, `layers` = [], `rewards` = [], `pacing` = [] | Each is a list of the objects below. |
| Segment | `name`, `key` | Each is any text. |
| | `moods` = [] | These are the moods that it suits. A bridge has none. The first segment that suits a mood opens it. |
| | `bpm`, `beats_per_bar` = 4, `bars` | The tempo is from 1 to 1,000, with up to three decimal places. |
| | `lead_in_samples` = 0 | Its clips and stems play for this long before the first downbeat. |
| | `variations` | One of these clips is chosen at random. The segment avoids the clip that was just heard, and then the one that it played last time. |
| | `stems` = {} | This gives a clip for each layer that has a part here, by the layer's name. No clip may be two of a segment's stems, or a stem and one of its variations. Different segments may share clips. |
| | `exits` | It needs at least one. To loop, a segment needs an exit to itself. |
| Exit | `after_bars` = [], `after_beats` = [] | These are the places to leave, counted from the first downbeat. The next segment's first downbeat falls there. |
| | `to` | Any of these segments may follow. Their lead-ins have to fit between the first downbeat and the exit. |
| | `fade_beats` = 0 | The segment fades for this long, from the exit on. Use it for a clip's ringing tail too. |
| Layer | `name`, `moods`, `fade_beats` = 0 | It fades in on the next bar line when one of its moods counts, and out when another does, unless a stay holds it. |
| Reward | `name`, `flourishes` | The game reports it by this name, and one of its flourishes is played. |
| | `lands_on` = "beat" | Its flourish lands on any beat, or with "bar", only on a bar line. |
| | `max_wait_beats` = 8 | It may land on any of this many beats, counted as they're played from the end of the lookahead when it's reported. If no flourish fits, it's kept in case a new mood makes room, and dropped after the last. |
| Flourish | `clip`, `key` | It's only played where every segment that can be heard has that key. Rewards may share a clip, in one key. |
| | `lead_in_samples` = 0, `length_samples` | The length includes the lead-in. The lead-in has to be shorter than `max_wait_beats` of the slowest segment in its key, or it could never be heard. |
| Pacing | `mood` | This is one of the score's moods, listed at most once. A mood that isn't listed has the defaults. |
| | `confirm_beats` = 0 | The mood has to stand for this many beats, up to 255, before it counts. |
| | `stay_beats` = 0 | The music keeps to the mood for this many beats, up to 255, on arriving. |
| | `urgent` = false | An urgent mood ignores other moods' stays. |

### How an exit is chosen
When another mood comes to count, the music takes the open exits and the bridges that get to it
soonest. While a segment suits the mood, it plays on to its last open exit from which the music could
go on forever, through segments that suit the mood. If none is open, it takes its last one to any
segment that suits the mood. **A detour through a bridge leaves the mood,** even if it leads straight
back. So to have an interlude played in a steady mood, list that mood in its `moods`.

### Pace the moods
If a game's tension hovers around a threshold, the music lurches to and fro. Pacing steadies it.
```json
"pacing": [
  {"mood": "calm", "confirm_beats": 4, "stay_beats": 16},
  {"mood": "tense", "confirm_beats": 4, "stay_beats": 24},
  {"mood": "solved", "urgent": true}
]
```
Add that to lanterns.json, and "tense" isn't heard at all if it's taken back by its fourth beat.
Once it counts and `rising` has been handed over, the bridge won't turn back, and the lion dance
plays for 24 beats, even if the game has long been "calm". But "solved" counts at once, and takes
the dance's next exit.

**Confirming** decides when a mood comes to count.
- The opening mood counts at once, as does one with no `confirm_beats`.
- Any other has to stand for that many beats, counted as they're played from the end of the
  lookahead when it's reported. It then counts as if it were reported with the lookahead ending on
  the last of them, whether or not the game calls there. Until then it affects nothing.
- Repeating the report doesn't restart the count. Reporting another mood cancels it, up to and
  including that moment. The mood that already counts needs no confirming.
- Of the moods that are reported at one position, only the last has any effect, unless the lookahead
  grows between them.

**Staying** decides how long the music keeps to a mood.
- Once a bridge is handed over on the way to a mood with a stay, the music keeps heading for that
  mood until it reaches a segment that isn't a bridge.
- The stay begins when the music, heading for that mood, moves from a segment that doesn't suit it
  to one that does. It lasts `stay_beats` from that first downbeat, across loops and the mood's
  other segments. The opening has no stay, nor does a segment that's only passed through.
- If another mood counts meanwhile, the music takes the exit that the staying mood would, if that
  comes before the stay's end. Otherwise it takes the new mood's best exit at or after the end. A
  lead-in may begin inside the stay.
- If that early exit leaves the staying mood anyway, the stay ends there, and the new mood chooses
  among the exits on that beat. So give a short segment a loop, if its stay is to last.
- Layers keep to the staying mood on the bar lines of its bridges and its stay. They follow the mood
  that counts from the first bar line after those, which may be the stay's very end.
- While another mood that's urgent counts, the music and the layers ignore all this. The bridge's
  hold or the stay is over where the music moves to another segment for it. If it's overtaken
  sooner, they go on. An urgent mood may have its own confirmation and stay.

Rewards are placed on the music as it's planned, stays included. A mood that's still being confirmed
is no part of that plan.

### Limits
- A game that wavers faster than any mood is confirmed keeps the old mood's music. With the pacing
  above, the victory music loops for as long as the next puzzle flips between "calm" and "tense".
- A tie between exits ignores variations. So the seed may pick a segment whose only clip was just
  heard, though another exit would have avoided the repeat.
- "d" and "D" are different keys. A flourish in one is never played over a segment in the other.

## What's proved
Stet's prover has checked each of these for every score that loads, and every series of calls.
- **The score.** A loaded score has the segments, tempos, keys, lead-ins, clips, moods, pacing,
  layers and rewards that were decoded from the composer's file. It has each exit that's written
  there, and no other. No segment has a clip twice, among its variations and stems. No two
  flourishes have the same clip in different keys. Each flourish's lead-in is shorter than its
  reward's wait, at the tempo of some segment in its key.
- **Exits.** A segment is only left at one of its exits, for the segment that the exit names. The
  mixer gets one start and one stop for each such change, with the lead-in and the fade in their
  places. There is always an exit left to take.
- **No drift.** Until the tempo changes, each segment's first downbeat is on the very sample that
  the composer's tempo gives, for a trillion beats. Through any changes of tempo, and for any length
  of time, it's timed to within a 100,000th of a sample, and never early. So it's on the exact
  sample unless it falls that close before the next one, and then it may be on that one.
- **The lookahead.** It has the length that the game last gave it, and the position never goes back.
  No call returns an instruction that falls inside an earlier call's lookahead, even one that has
  been shortened since, or undoes a change of segment. So after each call, the mixer has every
  instruction that it will ever get for the current lookahead. Every segment that starts inside it
  has been handed over.
- **Confirming.** Only the last mood that's reported before the position moves, or the lookahead
  grows, can come to count. With no `confirm_beats`, it counts at once. Otherwise the planner fixes
  the sample where it will count, and neither a repeat nor a change of lookahead moves that. The mood
  has no say in the route before then, and none at all if it's overtaken first. If it's left
  standing, it counts from that sample, whenever the calls come.
- **Routes.** The music opens with the first segment that suits its mood. Each change of segment is
  one that the rules above and in NOTES.md allow, stays included, for the last mood that counted in
  time for it. A mood is too late for an exit only if the next segment's lead-in, even a loop's,
  would begin in music that's already final. Music is only final as far as a lookahead has reached,
  or to the end of a flourish that was handed over. Unless another mood counts first, the music
  reaches the mood. Once any stay lets it go, it takes the quickest route that's still open, counting
  each segment in whole samples.
- **Steady moods.** Say a segment suits the mood that counts, and has an open exit from which the
  music could stay in that mood forever. Then every segment after it suits the mood too, until
  another counts. That holds once any other mood's stay has let the music go, for the exits that the
  stay left open.
- **Stays.** The music never leaves a mood before its stay is over, unless an urgent mood counts or
  the segment has no exit left that stays in it. A mood that counts waits for at most one other's
  bridges and stay, beyond the music that's already final, and then chooses the next exit.
- **Layers.** No two calls set layers on the same sample. Given two moods and a bar line, the right
  layers fade, in the right direction and for the right length.
- **Rewards.** A flourish is only returned by the call whose lookahead first takes in its start,
  which is the old lookahead if the call shortens it. It belongs to a reward that was reported, and
  there are never more flourishes than reports.
- **Keys.** For all of a flourish's length, every segment that can be heard is in its key. That
  includes lead-ins, fading tails, and changes that are planned later. This holds because the key is
  checked on every call that hands a flourish over, where a clash would end the process.
- **Variations.** The same variation is never played twice running, even by two segments that share
  it, unless the second has no other. A segment also avoids the variation that it had last time, if
  that leaves it one to play. Stems and flourishes are no part of this, so a clip that was just heard
  as one of those may come next as a variation.
- **Calls.** A planner refuses an unknown name, a bad position or a lookahead that's out of range, and
  nothing else. A refused call changes nothing. Every call to a planner comes to an end. No index or
  sum in Segue's own code can overflow.

The claims are on the exports in [segue.stet](segue.stet) and on the types that they use.
[proved.stet](proved.stet) has the laws about drift, whole routes, steady moods and stays. The proofs
rely on those of Stet's own libraries, for JSON, shortest paths and random numbers. A release's
`segue.h` lists the exports' claims as proved. The header from a plain `stet build` doesn't, since
that proves nothing.

## What's only tested
Most of these are tested on made-up scores and games, which are checked with exact fractions. The
scores have sample rates from the whole range, tempos with three decimal places, stems and pacing.
Each game is played with and without changes of lookahead.
- **The score.** The JSON is decoded with its defaults, and a good file isn't refused. A bad one is
  refused in the right words, including for the reasons that the proofs above leave out.
- **Confirming.** The sample where a mood counts is on the right beat, counted from the right
  lookahead.
- **Layers.** The opening mood's layers are on from the start. On each bar line after that, layers
  follow a staying mood, or else the one that counts, and the mixer gets their fades on the exact
  sample.
- **Rewards.** Each report of a reward plays at most once. It gets the earliest beat or bar in its
  wait where one of its flourishes fits, again after each change of mood, and is only dropped if none
  does. The flourish and its `lands_at` are on their exact samples. One reward's flourishes don't
  overlap, and one is only repeated as NOTES.md allows.
- **Keys.** The check on a flourish's key never finds a clash.
- **Extra calls.** A mood that's taken back at once or overtaken before it counts, an extra call, or a
  stall, changes nothing that's heard, down to the choices made by chance. Nor does a change of
  lookahead with no report after it.
- **Chance.** The seed decides those choices, and each exit, variation or flourish in a tie gets its
  turn.
- **C++.** The wrapper passes everything on, and any signed 64-bit lookahead arrives as it was given.

Four internal assumptions are checked at run time: that the graph of routes can be built, that a
route's time fits its type, that the position of a flourish or of a mood's moment does, and that a
flourish's key still fits when it's handed over. If one failed, the process would end. Nothing checks
that the clips are as long as the score says.

## Memory and speed
A call takes about 650 bytes for each loop that it catches up on or takes in. If the loops last half a
second, the longest step needs 120 MB, or 230 MB if it also sets the widest lookahead. A waiting
reward takes about 250 bytes, and so does each loop inside the lookahead. If memory ran out, the
process would end.

These times are each from one run. All but the last are from [scale.cpp](hosts/cpp/scale.cpp).

| Job | Time |
|-|-|
| Load a score of 10,000 segments. | 0.3 s |
| Play for a day at 60 frames a second. | 0.3 s |
| Change the mood with 200,000 rewards waiting. | 4 ms |
| Report a mood that has 255 beats to confirm. | 10 µs |
| Change the mood with a reward reported on each beat of a 255-beat wait, and none of its 12 flourishes in key. | 0.2 s |

## Work on Segue
Segue is written in Stet. `stet prove` checks its claims, and `stet test --scripts` runs its tests,
including the C++ ones and the first game above. [NOTES.md](NOTES.md) has the rules that must always
hold, and the finer ones that this page leaves out.

| To find | Look in |
|-|-|
| The calls, and the path that they all take | [segue.stet](segue.stet) |
| How a score is read and checked | src/score_file.stet and src/score_checks.stet |
| When a mood comes to count | src/confirming.stet |
| Which changes of segment are final, and how an exit is chosen | src/timeline.stet and src/exits.stet |
| Where a flourish goes | src/rewards.stet, src/flourishes.stet and src/keys.stet |
| The cases on the demo's score | tests/lanterns/ |
| The made-up games, and the models that they're held against | tests/sessions.tests and tests/listener/ |
