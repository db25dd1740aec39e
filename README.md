# comment-audit
Measures how much uninterrupted time each commenter got at a public meeting, and how much is owed back, by comparing the energy at the podium's microphone with the board's.

## Try it
    stet build -o tmp/comment-audit
    python3 demo/make_meeting.py tmp/demo
    cd tmp/demo
    ../comment-audit turns.csv podium.wav chair.wav --round-up 5s --cap 1m

That prints:

    Speaker             Start   Length  Speaking  Silent  Interrupted  Extension
    Ann Okafor    0:00:05.000  30.000s   27.000s  3.000s       0.000s     0.000s
    Bo Lindqvist  0:00:37.000  30.000s   21.500s  1.000s       7.500s    10.000s
    Carmen Diaz   0:01:09.000  30.000s   26.000s  0.000s       4.000s     5.000s

    An interruption is at least 0.300s of the board's own sound.
    Interrupted time is given back, rounded up to a multiple of 5.000s.
    No extension is longer than 60.000s.

    Microphone  Track            Length  Background
    podium      podium.wav  0:01:40.000    -62.8 dB
    board       chair.wav   0:01:40.000    -62.8 dB

## Input
    comment-audit [options] TURNS PODIUM BOARD...

TURNS is CSV with the columns `speaker`, `start` and `end`. Times count from the start of the recording, as in `95.5`, `1:35` or `0:01:35.500`. Don't use `"` as a ditto mark, since CSV reads two of them as the quotes around one cell. A list is refused if it has a cell that runs over more than one line and, apart from spaces, begins with a comma or a line break.

PODIUM and each BOARD hold one microphone's track, in mono 16-bit PCM. A track is a WAV file, or signed little-endian samples with no header. All tracks have to begin at the same instant, and should include some time when nobody talks. Record them before any automatic mixer, so that their gain never changes. A microphone may be muted if its noise is at most -45 dB, and it's on for a second when nobody talks. If its mute leaves a hiss, it has to be on for five such seconds, and the hiss has to be at most -75 dB and 10 dB under its noise.

| Option | Meaning | Default |
|-|-|-|
| `--rate N` | Samples per second, needed for tracks with no header | |
| `--min-interruption TIME` | Board sound that's briefer than this isn't an interruption | `300ms` |
| `--threshold TIME` | A turn that lost less than this earns nothing | `0s` |
| `--round-up TIME` | Extensions are rounded up to a multiple of this | `1s` |
| `--cap TIME` | The longest extension, after rounding | none |
| `--total-cap TIME` | The most that all the extensions may add up to, which may be `0s` | none |
| `--quiet-at TIME` | The start of a second in which nobody talks, written as in TURNS | none |
| `--gains LIST` | Each board microphone's gain against the podium's, as in `0,-10` | guessed |
| `--details` | Lists each interruption, and where to listen | off |
| `--excuse FILE` | Spans of time that the clerk has ruled out | none |

An option that takes a value can be given only once. It exits with 2 if an option or an input is wrong, and with 3 if the report couldn't be written.

## Limiting the extra time
If the board can spare only 12 s for the meeting above, add `--total-cap 12s`:

    Speaker             Start   Length  Speaking  Silent  Interrupted      Due  Extension
    Ann Okafor    0:00:05.000  30.000s   27.000s  3.000s       0.000s   0.000s     0.000s
    Bo Lindqvist  0:00:37.000  30.000s   21.500s  1.000s       7.500s  10.000s     5.000s
    Carmen Diaz   0:01:09.000  30.000s   26.000s  0.000s       4.000s   5.000s     5.000s

    An interruption is at least 0.300s of the board's own sound.
    Interrupted time is given back, rounded up to a multiple of 5.000s.
    No extension is longer than 60.000s.
    The extensions add up to at most 12.000s.

Due is what the turn would get without the option: after excusing, and by the threshold, rounding and cap. While the extensions add up to more than the limit, the longest is shortened to the next lower multiple of the rounding step. That may leave a speaker with less than they lost, and there's no warning.

If several tie for the longest, the turn with the least interrupted time is shortened first. Turns with exactly the same interrupted time are shortened together, so that they still get the same. That can leave more than a step of the limit unused, and can even leave everyone with nothing. A smaller `--round-up` usually leaves less unused.

Excusing one turn's time may leave more of the limit for the others, so their extensions can grow.

## Settling a complaint
Say that a board member objects to Bo's extension in the meeting above.

**1. List** the interruptions, by adding `--details`:

    Speaker             Start          End  Interrupted  Tracks
    Bo Lindqvist  0:00:50.000  0:00:57.500       7.500s  chair.wav
    Carmen Diaz   0:01:20.000  0:01:24.000       4.000s  chair.wav

A row joins one turn's interrupted time across gaps of up to a second, and Interrupted leaves out the gaps. Tracks has the board microphone whose own sound was loudest for the longest, allowing for gain, and then any other that was loudest for at least a quarter of that sound.

**2. Listen** to those tracks from Start to End. They say where the sound was loudest, and not who made it. Say that from 0:53 the chair is answering Bo's own question.

**3. Excuse** that time, in a file such as excused.csv:

    start,end,reason
    0:53,0:58,"Answer, as Bo asked"

It's read just as TURNS is, with `reason` in place of `speaker`. Spans come in any order and may touch, but can't overlap, lack a reason or run past a track's end. A file with no spans is refused. A span may cover part of an interruption or several turns, and excuses every track's sound in that time.

**4. Run again,** with the same options as before:

    ../comment-audit turns.csv podium.wav chair.wav --round-up 5s --cap 1m --details --excuse excused.csv

The report now begins:

    Speaker             Start   Length  Speaking  Silent  Interrupted  Excused  Extension
    Ann Okafor    0:00:05.000  30.000s   27.000s  3.000s       0.000s   0.000s     0.000s
    Bo Lindqvist  0:00:37.000  30.000s   21.500s  1.000s       3.000s   4.500s     5.000s
    Carmen Diaz   0:01:09.000  30.000s   26.000s  0.000s       4.000s   0.000s     5.000s

    Speaker             Start          End  Interrupted  Excused  Tracks
    Bo Lindqvist  0:00:50.000  0:00:57.500       3.000s   4.500s  chair.wav
    Carmen Diaz   0:01:20.000  0:01:24.000       4.000s   0.000s  chair.wav

          Start          End  Excused  Reason
    0:00:53.000  0:00:58.000   4.500s  Answer, as Bo asked

Only interrupted time is excused, so speaking and silent time never change. What's left counts however brief it is, and the threshold, rounding and cap go by that alone. So excusing a little can take a turn under `--threshold`, and cost it the whole extension.

A span that excused nothing may be mistyped, so it gets a warning after any on the tracks. The exit code is still 0. A mistyped span that lands on another interruption gets no warning, so check the table of spans.

## When a guess is wrong
Each track's background and each microphone's gain are guessed from the levels. Where a guess is doubtful, the report ends with a warning, and the exit code is still 0. Warnings go by track, podium first, and then in this order:

| The track | When its background is |
|-|-|
| was muted or dead | -90.3 dB |
| has a loud background | over -50.0 dB |
| has a background unlike the podium's | at least 10.0 dB over or under the podium's, if neither is -90.3 dB and no gains were given |

**Use `--quiet-at`** if a background in the report isn't the room's noise during the turns: a fan or a crowd has raised it, or muting has hidden it. Listen for a second in which nobody talks, every microphone is on, and the room sounds as it does in the turns. It may be inside a turn, and has to fit in every track. Each track's background is then its loudest block that overlaps that second, for the whole meeting and in every rule. If any of those blocks is at digital silence, that track keeps its guess.

**Use `--gains`** whenever you know how the recorder was set, and above all if a board microphone is noisy or turned down. Give whole decibels from -40 to 40, one for each BOARD and in their order. So `--gains=0,-10` says that the second has 10 dB less gain than the podium's. They replace the guessed gains in every rule, and change no background.

The report states each of these that's given, so that the audit can be repeated.

**A report with no warning can still be wrong.** For example, a microphone that's turned down can have the same background as the podium's. The end of this page lists the known limits.

## How it decides
1. Each track has a level for every 20 ms block, by a SIMD sum of squares (src/energy.stet, src/levels.stet).
2. A block holds sound if it's 10 dB over its track's background (src/background.stet, src/track.stet).
3. For each turn, it measures how loudly each board microphone hears the speaker. Sound near that level, or its echo, is leakage, and louder sound is the board's own (src/sources.stet).
4. The board's own sound is interrupted time, the podium's is otherwise speaking time, and the rest is silent (src/tally.stet).
5. Interrupted time is joined into interruptions, and any inside the clerk's spans becomes excused time (src/interruptions.stet).
6. What's left earns an extension, which is shortened if the meeting's don't fit in `--total-cap` (src/policy.stet).

## Speed
Four hours from eight microphones at 48 kHz (11 GB), with 70 turns of three minutes, take about 0.45 s and 15 MB on four cores, if the files are already cached. Four fifths of that time is the kernel copying the samples. From disk, it goes at the disk's speed. `--details` and `--excuse` read no more samples, and with 143 spans they add no time that can be measured. A thousand times as many add about 0.4 s and 60 MB. `--total-cap` adds no time that can be measured, even with 280,000 turns and a step of 1 ms.

Every sample in a turn is read, and its block's level is kept in 10 bits. The time between turns only bears on the backgrounds, so just enough of it is read to be sure of them (src/background.stet). The answers are the same as if all of it were. A noisy room may need all of it, but what's been read is remembered, and at most a tenth is read twice. So listing fewer turns never takes much longer than one turn that covers the whole meeting. Four hours from 13 microphones with noise at -42 dB (18 GB) take about 1.2 s either way.

To time it:

    stet build -o tmp/comment-audit
    python3 bench/make_load.py tmp/load
    cd tmp/load
    time ../comment-audit turns.csv podium.wav board*.wav

## What's proved
The proofs start from each track's levels and background, and from the cells of the clerk's lists. They end at the cells of the report's tables. So for every rule below, these jobs are only tested:
- Reading the files and the options, keeping each file's levels under its own microphone, and guessing the backgrounds.
- Splitting a list into rows and cells, telling which rows are blank, reading a time, and accepting input that has no mistake.
- Writing a time, laying out the tables, and writing the warnings and the lines that state the options.

A microphone's "gain" is the one in `--gains`, or else a guess: how much louder its background is than the podium's. Nothing proves that a background or a gain is true.

**Time**

A block is 20 ms of a track, and it holds "sound" if it's at least 10 dB over the track's background. Sound at a board microphone is classified as "leakage" from the podium, or as "direct", which is taken for the board's own. In this list, "interrupted" time includes any that's later excused, unless both are named.
- A block's SIMD energy is exactly the plain version's.
- Each turn's speaking, silent, interrupted and excused time add up to its length, to the millisecond.
- Each block of a turn is classified just as src/sound_rules.stet says, for any number of board microphones. Direct sound on one microphone is enough, and leakage on many never adds up to it.
- A turn's interrupted and speaking time follow from its blocks just as src/time_rules.stet says. Which blocks have the speaker's own voice decides the speaking time, and whether a gap between the board's words counts as interrupted.
- Only sound at the podium is the speaker's voice. Until a turn's first interruption, all such sound is, except during the board's direct sound and for 100 ms after. Whether the voice is heard in that time, or after an interruption, is only tested.
- A block that's classified as leakage is never interrupted time. A turn with no direct sound has no interrupted time.
- Unbroken direct sound that lasts for `--min-interruption` inside one turn is counted in full. Any part of it outside that turn doesn't help it to reach that length.
- Board sound is always direct if, allowing for gain, it's less than 3 dB under the podium's echo. That echo is the podium's recent sound, fading by 30 dB a second.
- Steady leakage is never direct. That means a microphone which, whenever it isn't muted in a turn, follows the podium's level within a range of 9 dB, and stays at least 3 dB under it, allowing for gain. Leakage that arrives late or lingers, as it does in a room, is only tested.
- Nor is it direct if the podium also picks up something else, such as papers. The microphone has to hold sound in over half of the 200 ms frames that measure its leakage in the turn, and follow the podium's level as above throughout every frame in which it has sound. The podium may have anything in the other frames.

**Backgrounds, gains and warnings**
- There's a track for each board file, and no track is accepted whose background would hide even the loudest sound.
- Every turn is judged by the backgrounds that the table of tracks shows. Any gains that were given go to the board's tracks in order.
- Given a quiet second, a track's background is its loudest block that overlaps that second. If any of those blocks is at digital silence, the track keeps its guess. Passing the option, the files and the guesses to this rule is only tested.
- No quiet second is accepted that ends after a track does.
- A track has each warning exactly when its condition holds. Printing them all, in order and under the right names, is only tested.

**Interruptions and excusing**
- A turn's interruptions are in order, and hold each millisecond of its interrupted and excused time once, and nothing else. No gap inside one is over a second, and every gap between two in the same turn is. Choosing their tracks and filling in the table of `--details` are only tested.
- Exactly the interrupted time that's inside the spans is excused, in each turn and in each interruption.
- The spans are those in the clerk's file, with their times and reasons. They're in order, don't overlap and fit in every track. Without `--excuse`, there are none.
- Each span has a row, with its reason and exactly the time that it excused. Those times add up to all the turns' excused time. Putting that table in the report, and warning of a span that excused nothing, are only tested.
- No turn is due more than it would be with nothing excused. Under `--total-cap`, it's only tested that excusing one turn's time never lengthens its own extension, or shortens another's.

**Extensions**

Here interrupted time is what's left after excusing. What a turn is "due" is its extension before `--total-cap` is applied.
- The threshold, rounding, cap and total cap that are applied are the ones in the options.
- Equal interrupted time earns an equal extension, and more never earns less.
- A turn is due at least its interrupted time, unless that's under the threshold or the cap is reached. It's never due more than the cap, and rounding adds less than one step.
- Nobody gets more than they're due. If all that's due fits in `--total-cap`, or there's no such limit, everybody gets just that.
- The extensions never add up to more than `--total-cap`.
- A shortened extension is a multiple of the rounding step, and at most one step under the longest. It lost each step only while the extensions didn't fit. Turns with equal interrupted time lose a step together, so some or all of the limit may go unused.
- `--total-cap` changes no measured or excused time, no interruption, and nothing that's due. The column Due is shown exactly when it's given.

**Turns**
- The table of turns has one row for each row of the clerk's list that isn't blank, and no others. Each has that row's name and times, with its findings under the right headings.
- The turns are in order of time, and none overlaps another.
- No turn is accepted that ends after any track does, going by the size and rate that were read for the track.
- Every level that a turn needs is kept in memory, and packing levels into 10 bits changes none of them.

## What's only tested
Reading the files, turning a block's energy into its level, keeping each level under the right microphone, guessing backgrounds, and printing the report. So are the rule that leaving samples unread never changes an answer, and how much is read. The program as a whole isn't proved never to panic: some indexes, sums and ranges are checked as it runs.

The fast code for levels, backgrounds and classification is compared with plain versions that look at every block, on generated tracks and files (src/decibels.tests, src/plain_background.tests, src/plain_sources.tests, src/survey.tests). src/main.tests reads the report back for generated lists of turns, and runs the command on a failing disk. src/guesses.tests compares the report's times, backgrounds and warnings with the plain versions', with `--quiet-at`, `--gains`, both and neither. src/plain_complaints.tests compares the tables and warnings of `--details`, `--excuse` and `--total-cap` with a version that goes through each millisecond. It and src/plain_policy.tests compare the extensions with a version that shortens them one step at a time.

No proof says that the rules tell real talk from leakage. Accuracy has only been tried on synthetic sound, and never on a real meeting. In the generated rooms of src/audit.tests, a speaker who's left alone gets no interrupted time. Four seconds of the chair's talk measure 3.7 to 4.3 s if the speaker yields, and 3.2 to 4.3 s if both talk. The halls of src/halls.tests have two to four board microphones, which may be muted for part or all of the meeting, with or without a hiss. There the board's own echo can add another 0.2 s. The same limits hold if the true gains and a quiet second are given.

Energy doesn't say what a sound is, so listen to a turn that's disputed:
- Applause, a gavel or rustling paper at a board microphone can count as an interruption. So can a speaker who walks away from the podium during a turn, or goes on after the podium's microphone is cut. Use `--excuse`.
- A track has one background for the whole meeting. Five seconds of a fan or a murmuring crowd, at any time, can raise it as far as -45 dB, and talk under -35 dB then counts as silence in every turn. Use `--quiet-at`.
- A board microphone with a louder background than the podium's is taken to be turned up, even if the cause is a fan, a hum or a DC offset. On one that's muted in every pause, a second of mumbling can do the same. With some 20 dB between them, a member who takes over most of a turn can be counted as the speaker. Use `--gains`.
- If a muted microphone is never on for a second when nobody talks, or its noise is over -45 dB, its background is shown as -90.3 dB. Padding over 2% of a track with digital silence counts as muting it. Its noise and gain are then unknown, so the speaker's pauses or loud leakage can count as an interruption. The same goes for a mute that hisses, without five seconds of quiet, and that may get no warning. Use `--gains`, and `--quiet-at` if the microphone was ever on for a quiet second.
- If a mixer turns a board microphone up by more than 9 dB during a turn, the speaker's own leakage can count as an interruption from then on.
- Noise that only the podium's microphone hears, such as shuffled papers, can still make the speech count as an interruption if it goes on for as long as the speech does. A quarter of the turn can be enough if the board's microphone has any sound at those times, as when the podium is knocked during the speech. Use `--excuse`.
- Soft crosstalk for over half of a turn can be missed on a microphone that never hears the speaker, since it looks just like leakage after such noise.
- Soft crosstalk is undercounted, most of all where microphones are close together. Most of it can be missed if a member unmutes only to talk, or talks for over three quarters of the turn, and their microphone has less gain than the podium's. Use `--gains`.
- A louder member's brief remarks can still show as silence. Board sound that's briefer than `--min-interruption` isn't an interruption, but it hides a softer speaker's voice while it lasts and for 100 ms after. If that's over 300 ms in all, it's silent time.
- Nothing checks that what the clerk gives is true. Talk or a bump in the quiet second raises a background, and a mute that hisses lowers it. A gain that's too low can make speakers interrupt themselves, and one that's too high can hide a member.
- Nothing checks that PODIUM really is the podium's track. If the tracks are swapped, so are speaking and interrupted time.
