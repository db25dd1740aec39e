# Reviews

## 2027-01-08, at ae49395
One bug, which is about speed. I found no panic, and no answer that differs from the rules.

### What I tried
- 3,000 random meetings against a separate plain model of the rules, with muting, unequal track lengths, gains, quiet seconds, spans and every policy option. Backgrounds, times, dues and extensions agreed in all 2,705 reports. The other 295 were refused, for a track that was too noisy or the same as the podium's.
- The edges of each option, and lists with odd names, quotes, line ends, encodings, repeats and huge times.
- WAV files that were cut, doubled, nested or had extra chunks, and 1,500 with damaged headers. Links, pipes, a full disk, and a track that was cut or replaced during a run.
- Synthetic rooms with crosstalk, muting, clipping, fans and misaligned tracks, and four-hour meetings with up to 17 tracks. I had no real recording.

### Bug: a noisy room takes two minutes, where two seconds would do
**Input.** Four hours at 48 kHz from a podium and 12 board microphones, with the room's noise at -42 dB. Public comment is ten turns of three minutes, and the members talk for the rest. There's a pause of 1.4 s every 30 s, and the recorder runs on for 20 quiet seconds at the end. Save this as make.py in an empty folder, and run `python3 make.py 13 -42`, which writes 18 GB:

    import array, math, random, sys
    mics, noise, g = int(sys.argv[1]), int(sys.argv[2]), random.Random(1)
    def span(db):  # 200 ms of sound at db, over the room's noise
        size = 32768 * math.sqrt(10 ** (db / 10) + 10 ** (noise / 10))
        return array.array("h", (round(g.gauss(0, size)) for _ in range(9600))).tobytes()
    sound = {db: span(db) for db in (-14, -20, -26, -39, -45, -51, -200)}
    files = [open(f"m{m:02}.raw", "wb") for m in range(mics)]
    for i in range(72000):
        if i % 150 == 0: who = 0 if 3000 <= i < 13000 else g.randrange(mics)
        db, quiet = g.choice((-14, -20, -26)), i % 150 >= 143 or i >= 71900
        for m, f in enumerate(files): f.write(sound[-200 if quiet else db if m == who else db - 25])
    open("ten.csv", "w").write("speaker,start,end\n" + "".join(f"S{n},{600+200*n},{780+200*n}\n" for n in range(10)))
    open("all.csv", "w").write("speaker,start,end\nAll,0,4:00:00\n")

Then time `comment-audit ten.csv m*.raw --rate 48000`.

**The right answer** is the report in about 2 s. That's how long the same tracks take with all.csv, whose one turn has every sample read, and which gives the same backgrounds. README.md says that "just enough" of the time between turns is read, so fewer turns shouldn't cost more.

**What it did.** It took 122 s on four cores, with the files cached, and 400 s of processor time. The report itself looked right. `--quiet-at 3:59:50`, which its warnings suggest, doesn't help (128 s).

| Tracks and noise | all.csv | ten.csv |
|-|-|-|
| 13 at -42 dB | 2.0 s | 122 s |
| 8 at -42 dB | 1.1 s | 25 s |
| 13 at -42 dB, with ten quiet seconds at the start too | not timed | 8.5 s |
| 13 at -50 dB | 1.7 s | 0.8 s |

### For the owner to decide
These follow the written rules, or could be meant, but each can hurt someone. Unless it says otherwise, the exit code is 0 and there's no warning. Most of the sound cases are one turn of 60 s, with voices at -25 dB, leakage 20 dB under them and noise at -70 dB.

**Not named in README.md**
1. **A second `--excuse` replaces the first.** With `--excuse a.csv --excuse b.csv`, a.csv's spans are dropped. In the demo, Bo keeps 8 s where a.csv's span of 0:53 to 0:58 would leave 3 s. Any repeated option keeps its last value. Should this one be refused, or add to the first?
2. **A board microphone that dies or stays muted turns its member's talk into the speaker's.** The only board track went to digital silence, and its member then took over for 10 s. The report gave 60 s of speaking and no extension. The warning "was muted or dead" needs a background of -90.3 dB, and this track's was normal.
3. **A mix or a trimmed copy of the podium's track is accepted as a board track,** as `*.wav` could give. A speaker who was left alone was "interrupted" for 28.5 s by a mono mix, and for 52.3 s by a copy that was a second shorter.
4. **Speakers who overload the podium's microphone interrupt themselves.** Ten seconds of shouting at 6 dB over full scale, after talk at -18 dB and with leakage 25 dB down, gave 7.1 s of interruption with nobody else talking. Shouting at just full scale gave none.
5. **Ditto marks can hide a turn.** In a list with a notes column, the rows `A,5,35,"` and `B,37,67,"` are valid CSV for one row, so B isn't reported.
6. **A cut podium microphone doesn't always count as an interruption,** though NOTES.md says that it does while the board hears the speaker. One cut of 10 s counted as 9.7 s. In another, the speaker's even voice raised the board's background to -45.1 dB, and it counted as 0 s. That run had warnings, and `--quiet-at` gave 9.7 s.

**Named in README.md or NOTES.md, and seen**

7. **Ties under `--total-cap` can leave everyone with nothing.** Three turns that each lost 2 s get 0 s each with `--round-up 30s --total-cap 1m`. This is the open question in NOTES.md.
8. **Soft crosstalk is missed even at equal gain,** where `--gains` can't help. A member 10 dB softer than the speaker got 34.1 s for 40 s of talk, but 5.6 s for 50 s. One who was 6 dB softer, and unmuted only to talk, got 3.5 s for 10 s.
9. **Other sound counts as the board's.** Six seconds of applause gave 6 s. A fan at -42 dB that came on at a board microphone turned a 10 s pause into 9.8 s of interruption. So did a muted microphone with that much noise (9.7 s), which was warned of. A mixer's rise of 12 dB gave 24.9 s.
10. **A fan after the turn made a soft speaker's whole minute silent.** That was warned of, and `--quiet-at` mended it.
11. **The clerk's mistakes aren't caught.** Swapped tracks gave an extension of 60 s, and `--gains=-25` on equal microphones gave 50 s, both to a speaker who was left alone.
12. **Excusing a little can cost a whole extension.** In the demo with `--threshold 7s`, excusing 0.6 s takes Bo from 8 s to nothing.

## 2027-01-08, at d464bf6
Three bugs, each a wrong answer. The code is the same as in the review above, so its bug and its questions still stand.

### What I tried
- 1,200 random meetings of up to about 20 minutes against a separate plain model, with mixed sample rates and much of the time between turns. It also checked what the last review didn't list: the rows and Tracks of `--details`, the table of spans, and the warnings. All agreed, in 20,111 interruptions.
- Rooms with speech-like syllables, delay and reverberation of up to 4 s. They had noises that only one microphone hears, speakers who move, tracks that drift apart, low recording levels, and mutes at the edges of what README.md allows. I had no real recording.
- Headerless tracks in seven wrong formats, files in the wrong places, `-` for a file, a name that isn't UTF-8, and too many open files.
- One core, and a processor without AVX-512 (under valgrind), which gave the same report. The four-hour benchmark took about 1 s with up to eight dead tracks added, and 7 to 10 s from disk with none.

### Bugs
Save this as make.py in an empty folder, and run it. For bug N, run `comment-audit t.csv pN.raw bN.raw --rate 8000`. No board member talks in any of them, and the exit code is 0.

    import array, math, random
    g = random.Random(1)
    def track(name, level, noise=lambda b: -65):  # 80 s at 8 kHz. Block b is 20 ms at level(b) dB.
        out = array.array("h")
        for b in range(4000):
            size = 32768 * math.sqrt(10 ** (level(b) / 10) + 10 ** (noise(b) / 10))
            out.extend(max(-32768, min(32767, round(g.gauss(0, size)))) for _ in range(160))
        open(name, "wb").write(out.tobytes())
    def talk(b, first, end):
        return (-25, -22, -28, -25, -31)[b // 10 % 5] if first <= b < end else -200
    track("p1.raw", lambda b: -30 if 500 <= b < 1300 else talk(b, 1300, 3500))
    track("b1.raw", lambda b: talk(b, 1300, 3500) - 20)
    track("p2.raw", lambda b: talk(b, 500, 3500))
    track("b2.raw", lambda b: -6 if 500 <= b < 3500 and b % 50 == 0 else talk(b, 500, 3500) - 20)
    voice = lambda b: max(talk(b, 0, 102), talk(b, 357, 2000), talk(b, 2150, 4000))
    on = lambda b: b < 450 or 1500 <= b < 2150
    track("p3.raw", voice, lambda b: -60)
    track("b3.raw", lambda b: voice(b) - 20 if on(b) else -200, lambda b: -60 if on(b) else -80)
    open("t.csv", "w").write("speaker,start,end\nAnn,10,70\n")

#### 1. Handling the podium's microphone turns the whole speech into an interruption
**Input.** Ann spends the first 16 s of her minute adjusting the microphone and sorting papers, at -30 dB, which the board's microphone doesn't hear. Then she talks for 44 s, and it hears her a steady 20 dB down.

**The right answer** is no interrupted time and no extension. The board's track holds only noise and her own leakage, which SPEC.md says is told from direct speech. The same tracks give 0 s if her turn is listed from 0:26. README.md warns of rustling at a board microphone, but not at the podium's.

**What it did.** It gave 16 s speaking, **44 s interrupted and an extension of 44 s**, with no warning. True `--gains` and `--quiet-at` change nothing. With 15 s of handling, it gave 0 s. So this follows the rule on measuring leakage in NOTES.md, but the result can't be meant, and a speaker could do it on purpose. In a speech-like room, tapping the podium's microphone at -8 dB every 0.7 s while talking gave 12.3 s.

#### 2. A speaker who never stops is reported as silent for most of the turn
**Input.** Ann talks for the whole minute, over 30 dB above the background. Once a second, something taps the board's microphone for 20 ms at -6 dB, as a pen might. The podium's microphone doesn't hear it.

**The right answer** is 60 s speaking, as it is without the taps, or at the least 58.8 s. The taps last 1.2 s in all, and are too brief to be interruptions. README.md says that such board sound is "ignored", and that the podium's sound is "otherwise speaking time".

**What it did.** It gave 24.3 s speaking, **35.7 s silent** and none interrupted, with no warning. True `--gains` and `--quiet-at` don't help. The extension is right, but the record says that she left most of her time unused. In a speech-like room, a soft speaker (-35 dB) was "silent" for 7.4 s with a tap of -15 dB every 5 s, and for 59.7 s with two a second.

#### 3. A mute that meets README.md's conditions makes the speaker interrupt herself
**Input.** The board's microphone has noise at -60 dB, and a hiss at -80 dB while it's muted. It's on for 5.1 s in which nobody talks, from 2.04 to 7.14 s. It's on again from 0:30 to 0:43, in Ann's turn.

**The right answer** is 57 s speaking, 3 s silent and no extension. README.md allows such a mute if the microphone is on for five quiet seconds. A pause from 2.00 to 7.00 s, which is shorter, does give that answer.

**What it did.** It took the hiss for the background, and gave **13 s interrupted and an extension of 13 s**. Its warning points to `--gains`, but it takes `--quiet-at` to mend it. Likewise, a mute to digital silence needs only one quiet second by README.md, but 2.04 to 3.14 s left the background at -90.3 dB, with a warning, where 2.00 to 3.00 s found it.

### For the owner to decide
These go on from the list above. Each is one turn of 60 s in a speech-like room, with exit code 0 and, unless it says otherwise, no warning.

13. **Tracks that drift apart make speakers interrupt themselves.** README.md only asks that they begin together, but two recorders whose clocks differ by 50 parts in a million are 0.4 s apart after about two hours. A board track that was 0.4 s early or late gave 5 to 6 s of interruption. At 0.2 s it gave up to 2.5 s, and at 0.1 s none.
14. **Leaning in is enough to earn an extension.** README.md names a speaker who walks away. One who was 8 dB louder at the podium for the first 20 s got 9.8 s, and at 10 dB got 36.3 s. At 6 dB it was none.
15. **A slightly noisy board microphone hides crosstalk.** README.md names "some 20 dB" between the backgrounds, and the warning begins at 10 dB. With 5 dB, a member who talked for 50 s, 3 dB softer than the speaker, got 23.8 s. With 9 dB it was 16.7 s. `--gains=0` gave 41 s for both.
16. **Raising `--min-interruption` can turn speech into silence.** A member talked over the speaker, 10 dB louder, in 15 remarks of 1.5 s. With `--min-interruption 2s`, the speaker was "silent" for 24.8 s, though she never stopped. This is akin to bug 2.
17. **Headerless stereo or 32-bit tracks are accepted,** and are read at half speed, so each turn is judged on the wrong part of the meeting. Only the doubled Length in the table of tracks shows it. Headerless 24-bit tracks made the whole turn silent, with warnings of a loud background.
18. **A dropout on every track counts as the speaker's silence.** Thirty seconds of digital silence on all the tracks, in mid-turn, gave 30 s silent. Any interruption in that time would earn nothing.
