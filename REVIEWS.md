# Reviews

## 2027-01-08, at ae49395
One bug, which is about speed. I found no panic, and no answer that differs from the rules.

### What I tried
- 3,000 random meetings against a separate plain model of the rules, with muting, unequal track lengths, gains, quiet seconds, spans and every policy option. Backgrounds, times, dues and extensions agreed in all 2,705 reports. The other 295 were refused, for a track that was too noisy or the same as the podium's.
- The edges of each option, and lists with odd names, quotes, line ends, encodings, repeats and huge times.
- WAV files that were cut, doubled, nested or had extra chunks, and 1,500 with damaged headers. Links, pipes, a full disk, and a track that was cut or replaced during a run.
- Synthetic rooms with crosstalk, muting, clipping, fans and misaligned tracks, and four-hour meetings with up to 17 tracks. I had no real recording.

### Bug: a noisy room takes two minutes, where two seconds would do
**Input.** Four hours at 48 kHz from a podium and 12 board microphones, with the room's noise at -42 dB. Public comment is ten turns of three minutes, and the members talk for the rest. There's a pause of 1.4 s every 30 s, and the recorder runs on for 20 quiet seconds at the end. Save this as make.py in an empty folder, and run `python3 make.py 13 -42`, which writes 18 GB:

    import array, math, random, sys
    mics, noise, g = int(sys.argv[1]), int(sys.argv[2]), random.Random(1)
    def span(db):  # 200 ms of sound at db, over the room's noise
        size = 32768 * math.sqrt(10 ** (db / 10) + 10 ** (noise / 10))
        return array.array("h", (round(g.gauss(0, size)) for _ in range(9600))).tobytes()
    sound = {db: span(db) for db in (-14, -20, -26, -39, -45, -51, -200)}
    files = [open(f"m{m:02}.raw", "wb") for m in range(mics)]
    for i in range(72000):
        if i % 150 == 0: who = 0 if 3000 <= i < 13000 else g.randrange(mics)
        db, quiet = g.choice((-14, -20, -26)), i % 150 >= 143 or i >= 71900
        for m, f in enumerate(files): f.write(sound[-200 if quiet else db if m == who else db - 25])
    open("ten.csv", "w").write("speaker,start,end\n" + "".join(f"S{n},{600+200*n},{780+200*n}\n" for n in range(10)))
    open("all.csv", "w").write("speaker,start,end\nAll,0,4:00:00\n")

Then time `comment-audit ten.csv m*.raw --rate 48000`.

**The right answer** is the report in about 2 s. That's how long the same tracks take with all.csv, whose one turn has every sample read, and which gives the same backgrounds. README.md says that "just enough" of the time between turns is read, so fewer turns shouldn't cost more.

**What it did.** It took 122 s on four cores, with the files cached, and 400 s of processor time. The report itself looked right. `--quiet-at 3:59:50`, which its warnings suggest, doesn't help (128 s).

| Tracks and noise | all.csv | ten.csv |
|-|-|-|
| 13 at -42 dB | 2.0 s | 122 s |
| 8 at -42 dB | 1.1 s | 25 s |
| 13 at -42 dB, with ten quiet seconds at the start too | not timed | 8.5 s |
| 13 at -50 dB | 1.7 s | 0.8 s |

### For the owner to decide
These follow the written rules, or could be meant, but each can hurt someone. Unless it says otherwise, the exit code is 0 and there's no warning. Most of the sound cases are one turn of 60 s, with voices at -25 dB, leakage 20 dB under them and noise at -70 dB.

**Not named in README.md**
1. **A second `--excuse` replaces the first.** With `--excuse a.csv --excuse b.csv`, a.csv's spans are dropped. In the demo, Bo keeps 8 s where a.csv's span of 0:53 to 0:58 would leave 3 s. Any repeated option keeps its last value. Should this one be refused, or add to the first?
2. **A board microphone that dies or stays muted turns its member's talk into the speaker's.** The only board track went to digital silence, and its member then took over for 10 s. The report gave 60 s of speaking and no extension. The warning "was muted or dead" needs a background of -90.3 dB, and this track's was normal.
3. **A mix or a trimmed copy of the podium's track is accepted as a board track,** as `*.wav` could give. A speaker who was left alone was "interrupted" for 28.5 s by a mono mix, and for 52.3 s by a copy that was a second shorter.
4. **Speakers who overload the podium's microphone interrupt themselves.** Ten seconds of shouting at 6 dB over full scale, after talk at -18 dB and with leakage 25 dB down, gave 7.1 s of interruption with nobody else talking. Shouting at just full scale gave none.
5. **Ditto marks can hide a turn.** In a list with a notes column, the rows `A,5,35,"` and `B,37,67,"` are valid CSV for one row, so B isn't reported.
6. **A cut podium microphone doesn't always count as an interruption,** though NOTES.md says that it does while the board hears the speaker. One cut of 10 s counted as 9.7 s. In another, the speaker's even voice raised the board's background to -45.1 dB, and it counted as 0 s. That run had warnings, and `--quiet-at` gave 9.7 s.

**Named in README.md or NOTES.md, and seen**

7. **Ties under `--total-cap` can leave everyone with nothing.** Three turns that each lost 2 s get 0 s each with `--round-up 30s --total-cap 1m`. This is the open question in NOTES.md.
8. **Soft crosstalk is missed even at equal gain,** where `--gains` can't help. A member 10 dB softer than the speaker got 34.1 s for 40 s of talk, but 5.6 s for 50 s. One who was 6 dB softer, and unmuted only to talk, got 3.5 s for 10 s.
9. **Other sound counts as the board's.** Six seconds of applause gave 6 s. A fan at -42 dB that came on at a board microphone turned a 10 s pause into 9.8 s of interruption. So did a muted microphone with that much noise (9.7 s), which was warned of. A mixer's rise of 12 dB gave 24.9 s.
10. **A fan after the turn made a soft speaker's whole minute silent.** That was warned of, and `--quiet-at` mended it.
11. **The clerk's mistakes aren't caught.** Swapped tracks gave an extension of 60 s, and `--gains=-25` on equal microphones gave 50 s, both to a speaker who was left alone.
12. **Excusing a little can cost a whole extension.** In the demo with `--threshold 7s`, excusing 0.6 s takes Bo from 8 s to nothing.
