# comment-audit
A school board promises every commenter the same time, and interruptions lead to complaints. This command lets the clerk measure each turn's speaking, silent and interrupted time, and work out how much is owed back. It compares the energy at the podium's microphone with the board's, to tell a member's own voice from the speaker's voice leaking across the room.

It has only been tried on synthetic sound. Read its [known limits](#known-limits), and listen to any turn that's disputed.

## Audit a meeting
These commands build the program, make up a short meeting and audit it. They need Stet and Python 3.

    stet build -o tmp/comment-audit
    python3 demo/make_meeting.py tmp/demo
    cd tmp/demo
    ../comment-audit turns.csv podium.wav chair.wav --round-up 5s --cap 1m

The last one prints this report:

    Speaker             Start   Length  Speaking  Silent  Interrupted  Extension
    Ann Okafor    0:00:05.000  30.000s   27.000s  3.000s       0.000s     0.000s
    Bo Lindqvist  0:00:37.000  30.000s   21.500s  1.000s       7.500s    10.000s
    Carmen Diaz   0:01:09.000  30.000s   26.000s  0.000s       4.000s     5.000s

    An interruption is at least 0.300s of the board's own sound.
    Interrupted time is given back, rounded up to a multiple of 5.000s.
    No extension is longer than 60.000s.

    Microphone  Track            Length  Background
    podium      podium.wav  0:01:40.000    -62.8 dB
    board       chair.wav   0:01:40.000    -62.8 dB

Bo lost 7.5 s to the chair, and gets 10 s back after rounding. A track's background is the level of the room's noise on it.

### Your own meeting
    comment-audit [options] TURNS PODIUM BOARD...

TURNS is a CSV file with the columns `speaker`, `start` and `end`. Times count from the start of the recording, as in `95.5`, `1:35` or `0:01:35.500`. Don't use `"` as a ditto mark.

PODIUM and each BOARD hold one microphone's track in mono 16-bit PCM, as a WAV file or as signed little-endian samples with no header. All tracks have to begin at the same instant, and should include some time when nobody talks. Record them before any automatic mixer, so that their gain never changes.

A microphone may be muted if its noise is at most -45 dB, and it's on for 1.2 s in which nobody talks. If its mute leaves a hiss, it needs 5.2 s, and the hiss has to be at most -75 dB and 10 dB under its noise.

| Option | Meaning | Default |
|-|-|-|
| `--rate N` | Samples per second, for tracks with no header | none |
| `--min-interruption TIME` | Briefer board sound isn't an interruption | `300ms` |
| `--threshold TIME` | A turn that lost less than this earns nothing | `0s` |
| `--round-up TIME` | Extensions are rounded up to a multiple of this | `1s` |
| `--cap TIME` | The longest extension, after rounding | none |
| `--total-cap TIME` | The most that all the extensions may add up to | none |
| `--quiet-at TIME` | The start of a second in which nobody talks, written as in TURNS | none |
| `--gains LIST` | Each board microphone's gain against the podium's | guessed |
| `--details` | Lists each interruption, and where to listen | off |
| `--excuse FILE` | Spans of time that the clerk has ruled out | none |

Under `--total-cap`, the longest extension is shortened a rounding step at a time until they all fit, and the column Due shows what each would have been.

The exit code is 2 if an option or an input is wrong, and 3 if the report couldn't be written.

### Settle a complaint
Add `--details` to see when each interruption was, and on which tracks it was loudest. Say that you listen to Bo's, and from 0:53 the chair is answering Bo's own question. List that span in a file, and run the audit again:

    printf 'start,end,reason\n0:53,0:58,"Answer, as Bo asked"\n' > excused.csv
    ../comment-audit turns.csv podium.wav chair.wav --round-up 5s --cap 1m --details --excuse excused.csv

The report now begins with these tables:

    Speaker             Start   Length  Speaking  Silent  Interrupted  Excused  Extension
    Ann Okafor    0:00:05.000  30.000s   27.000s  3.000s       0.000s   0.000s     0.000s
    Bo Lindqvist  0:00:37.000  30.000s   21.500s  1.000s       3.000s   4.500s     5.000s
    Carmen Diaz   0:01:09.000  30.000s   26.000s  0.000s       4.000s   0.000s     5.000s

    Speaker             Start          End  Interrupted  Excused  Tracks
    Bo Lindqvist  0:00:50.000  0:00:57.500       3.000s   4.500s  chair.wav
    Carmen Diaz   0:01:20.000  0:01:24.000       4.000s   0.000s  chair.wav

          Start          End  Excused  Reason
    0:00:53.000  0:00:58.000   4.500s  Answer, as Bo asked

Only interrupted time is excused, and the extension goes by what's left. A span that excused nothing gets a warning, since it may be mistyped.

### Correct a wrong guess
Backgrounds and gains are guessed from the tracks. The report ends with a warning if a track was muted or dead, or its background is loud or unlike the podium's.

Use `--quiet-at` if a fan, a crowd or muting has given a track the wrong background. Choose a second in which nobody talks, every microphone is on, and the room sounds as it does during the turns.

Use `--gains` whenever you know how the recorder was set. Give whole decibels from -40 to 40, one for each BOARD in order. So `--gains=0,-10` says that the second has 10 dB less gain than the podium's.

## Known limits
Energy doesn't say what a sound is, so a report with no warning can still be wrong.

**A speaker can get time that she didn't lose.** Use `--excuse` to take it out.
- Applause, a gavel or paper at a board microphone can count as an interruption.
- She can interrupt herself by leaning in, walking away or overloading the podium's microphone, or by going on after it's cut.
- She can also do so by shuffling papers for as long as she talks, or by knocking on the podium again and again during her speech.
- The same happens if recorders drift apart, a mixer turns a board microphone up by over 9 dB, or a mix or a trimmed copy of the podium's track is given as a board track.
- It also happens if a muted microphone doesn't meet the conditions above, or digital silence pads over 2% of a track. A mute that hisses may get no warning. Try `--gains` and `--quiet-at` first.

**A member's talk can be missed.**
- A board microphone that dies can hide its member without a warning.
- So can one that's just 5 dB noisier than the podium's, since it's taken to be turned up. Mumbling into one that's muted in every pause can do the same. Use `--gains`.
- Soft crosstalk is undercounted, most of all where microphones are close together. Most of it can be missed if a member unmutes only to talk, or talks for over three quarters of the turn. Over half is enough if that microphone never hears the speaker. Use `--gains` if it's turned down.

**Talk can count as silence.**
- A track has one background for the whole meeting. Five seconds of a fan or a murmuring crowd can raise it to -45 dB, and hide talk under -35 dB in every turn. Use `--quiet-at`.
- Loud remarks that are briefer than `--min-interruption` can hide a softer speaker.
- A dropout on every track counts as silence.

**Some mistakes aren't caught.**
- Headerless tracks in stereo, or with wider samples, can be accepted and misread.
- Nothing checks that PODIUM is the podium's track, or that the gains, the quiet second and the spans are true.

**The policy can surprise.**
- Excusing a little can take a turn under `--threshold`, and cost it the whole extension.
- Under `--total-cap`, turns that lost the same time are shortened together, which can leave everyone with nothing. A smaller `--round-up` usually leaves less unused.

## What's proved
The proofs start from each track's levels and background, and from the cells of the clerk's lists. They end at the cells of the report's tables.

A block is 20 ms of a track, and it holds sound if it's at least 10 dB over the background. A board microphone's sound is either leakage from the podium, or direct, which means the board's own. What a turn is due is its extension before `--total-cap` is applied.

**Sound and time.** Here interrupted time includes any that's later excused.
- A block's SIMD energy is exactly the plain version's.
- Each turn's speaking, silent and interrupted time add up to its length, to the millisecond.
- Blocks are classified just as src/sound_rules.stet says, and the times follow just as src/time_rules.stet says. Direct sound on one microphone is enough, and leakage on many never adds up to it.
- Leakage is never interrupted time, and a turn with no direct sound has none.
- Unbroken direct sound that lasts for `--min-interruption` inside a turn is counted in full.
- Board sound is always direct if, allowing for gain, it's less than 3 dB under the podium's echo. That echo is the podium's recent sound, fading by 30 dB a second.
- Steady leakage is never direct. It's steady if, whenever it isn't muted in the turn, the microphone follows the podium's level within a range of 9 dB, and stays at least 3 dB under it, allowing for gain.
- That still holds if the podium picks up other noise, but only in 200 ms frames that have no sound on that microphone. The leakage has to be steady and unmuted throughout the other frames, and they have to include over half of those that measure it.
- Only sound at the podium is the speaker's voice. Until a turn's first interruption, all such sound is, except during direct sound and for 100 ms after.

**Turns and tracks.**
- Each turn in the clerk's list has one row, in order of time, with its name, times and findings under the right headings. No turns overlap, and there are no other rows.
- No turn, span or quiet second is accepted that ends after a track does, and no track whose background would hide even the loudest sound.
- Every board track is used, with the gain that was given for it and the background that the report shows.
- Given a quiet second, a track's background is its loudest block that overlaps that second. If any of those blocks is digital silence, it keeps its guess.
- A track has each warning exactly when its condition in NOTES.md holds.

**Interruptions and excusing.**
- A turn's interruptions hold each millisecond of its interrupted and excused time once, and nothing else. They're joined across just the gaps of up to a second.
- Exactly the interrupted time that's inside the clerk's spans is excused. Each span has a row with its reason and the time that it excused, and those times add up to the turns'.
- No turn is due more than it would be with nothing excused.

**Extensions.** These go by the options that were given, and the interrupted time that's left after excusing.
- Equal interrupted time earns an equal extension, and more never earns less.
- A turn is due at least its interrupted time, unless that's under the threshold or the cap is reached. It's never due more than the cap, and rounding adds less than one step.
- Nobody gets more than they're due, and if all that's due fits in `--total-cap`, everybody gets just that.
- The extensions never add up to more than `--total-cap`, which changes no measured time and nothing that's due. Only the longest is shortened, and only while they don't fit.

## What's only tested
Nothing proves that the rules tell real talk from leakage, or that a background or a gain is true. In generated rooms with delay, echo and the mutes that are allowed above, a speaker who's left alone gets no interrupted time. Four seconds of the board's talk measure up to about 4.5 s, and at least 3.7 s if she yields or 3.2 s if both talk.

These jobs are only tested, many of them against plain versions on generated meetings:
- The program reads the options, the CSV and the tracks, turns energies into levels, and keeps each level under the right microphone.
- It accepts input that has no mistake, guesses the backgrounds, and hands the right files and guesses to the rule on the quiet second.
- It leaves samples between turns unread, without changing any answer.
- It decides whether the speaker's voice is heard during direct sound, just after it, or after an interruption.
- It chooses each interruption's tracks, fills in the table of `--details`, and prints the report and its warnings.
- Under `--total-cap`, excusing one turn's time never lengthens its own extension, or shortens another's.

The program isn't proved never to panic, since some indexes, sums and ranges are checked as it runs.

## Working on it
NOTES.md has the detailed rules. To check a change, run `stet prove --thorough` and `stet test --thorough --scripts`. An audit takes these steps, each in src/:

1. `sheets` reads the clerk's lists, for `turns` and `excuses`.
2. `survey` gives each block a level (`energy`, `levels`), and each track a background (`background`).
3. `sources` measures each turn's leakage (`leakage`), marks the board's sound (`hearing`), and finds the board's talk (`talk`) and the speaker's voice (`speaker_voice`).
4. `audit` adds up the time (`tally`), lists the interruptions (`interruptions`) and works out the extensions (`policy`), and `report` lays them out.

The files named `*_rules.stet` and `plain_*.tests` say the same things a second way, so keep them apart from the code that they check. Tests that run the command share the helpers in src/commands.tests, and src/limits.tests shows many of the known limits.

Four hours from eight microphones at 48 kHz (11 GB), with 70 turns, take about 0.45 s and 15 MB on four cores if the files are cached. To time that, start from the project's top:

    stet build -o tmp/comment-audit
    python3 bench/make_load.py tmp/load
    cd tmp/load
    time ../comment-audit turns.csv podium.wav board*.wav
