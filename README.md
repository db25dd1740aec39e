# comment-audit
Measures how much uninterrupted time each commenter got at a public meeting, and how much is owed back, by comparing the energy at the podium's microphone with the board's.

## Try it
    stet build -o tmp/comment-audit
    python3 demo/make_meeting.py tmp/demo
    cd tmp/demo
    ../comment-audit turns.csv podium.wav chair.wav --round-up 5s --cap 1m

That prints:

    Speaker             Start   Length  Speaking  Silent  Interrupted  Extension
    Ann Okafor    0:00:05.000  30.000s   27.000s  3.000s       0.000s     0.000s
    Bo Lindqvist  0:00:37.000  30.000s   21.500s  1.000s       7.500s    10.000s
    Carmen Diaz   0:01:09.000  30.000s   26.000s  0.000s       4.000s     5.000s

    An interruption is at least 0.300s of the board's own sound.
    Interrupted time is given back, rounded up to a multiple of 5.000s.
    No extension is longer than 60.000s.

    Microphone  Track            Length  Background
    podium      podium.wav  0:01:40.000    -62.8 dB
    board       chair.wav   0:01:40.000    -62.8 dB

## Input
    comment-audit [options] TURNS PODIUM BOARD...

TURNS is CSV with the columns `speaker`, `start` and `end`. Times count from the start of the recording, as in `95.5`, `1:35` or `0:01:35.500`.

PODIUM and each BOARD hold one microphone's track, in mono 16-bit PCM. A track is a WAV file, or signed little-endian samples with no header. All tracks have to begin at the same instant, and should include some time when nobody talks. A microphone may be muted, if it's on for a second of that time.

| Option | Meaning | Default |
|-|-|-|
| `--rate N` | Samples per second, needed for tracks with no header | |
| `--min-interruption TIME` | Board sound that's briefer than this is ignored | `300ms` |
| `--threshold TIME` | A turn that lost less than this earns nothing | `0s` |
| `--round-up TIME` | Extensions are rounded up to a multiple of this | `1s` |
| `--cap TIME` | The longest extension, after rounding | none |

It exits with 2 if an option or an input is wrong, and with 3 if the report couldn't be written.

## How it decides
1. Each track has a level for every 20 ms block, by a SIMD sum of squares (src/energy.stet, src/levels.stet).
2. A block holds sound if it's 10 dB over its track's background (src/background.stet, src/track.stet).
3. For each turn, it measures how loudly each board microphone hears the speaker. Sound near that level, or its echo, is leakage, and louder sound is the board's own (src/sources.stet).
4. The board's own sound is interrupted time, the podium's is otherwise speaking time, and the rest is silent (src/tally.stet).

## Speed
Four hours from eight microphones at 48 kHz (11 GB), with 70 turns of three minutes, take about 0.45 s and 11 MB on four cores, if the files are already cached. Four fifths of that time is the kernel copying the samples. From disk, it goes at the disk's speed.

Every sample in a turn is read, and its block's level is kept in 10 bits. The time between turns only bears on the backgrounds, so just enough of it is read to be sure of them (src/survey.stet). The answers are the same as if all of it were.

To time it:

    stet build -o tmp/comment-audit
    python3 bench/make_load.py tmp/load
    cd tmp/load
    time ../comment-audit turns.csv podium.wav board*.wav

## What's proved
- A block's SIMD energy is exactly the plain version's.
- Each turn's speaking, silent and interrupted time add up to its length, to the millisecond.
- A block that's classified as leakage from the podium is never interrupted time. A turn in which no board sound is classified as direct has no interrupted time.
- Equal interrupted time earns an equal extension, and more never earns less.
- An extension covers the interrupted time, unless that's under the threshold or the cap is reached. It never passes the cap, and adds less than one rounding step.
- No turn is accepted that ends after the measured length of any track.

## What's only tested
Reading the files, measuring their lengths, levels and backgrounds, classifying sound correctly, finding interruptions, and printing the report.

The fast code for levels, backgrounds and classification is compared with plain versions that look at every block, on generated tracks and files (src/decibels.tests, src/plain_background.tests, src/plain_sources.tests, src/survey.tests).

Accuracy has only been tried on synthetic sound, and never on a real meeting. In the generated rooms of src/audit.tests, a speaker who's left alone gets no interrupted time. Four seconds of the chair's talk measure 3.7 to 4.3 s if the speaker yields, and 3.2 to 4.3 s if both talk.

Energy doesn't say what a sound is, so listen to a turn that's disputed:
- Applause, a gavel or rustling paper at a board microphone can count as an interruption. So can a speaker who walks away from the podium during a turn.
- If a muted microphone is never on for a second when nobody talks, its background is shown as -90.3 dB. Its noise and gain are then unknown, so the speaker's short pauses or loud leakage can count as an interruption.
- Soft crosstalk is undercounted, most of all where microphones are close together. Most of it can be missed if a member unmutes only to talk, and their microphone has less gain than the podium's.
