# Notes

## Open questions
- **Should knocks on the podium during the speech be allowed for?** Rule 18 is taken to be about spans in which the board's microphone has no sound. If the podium is knocked while the speaker talks, those spans hold her leakage, so the owner's one rule keeps them. Loud knocks in over a quarter of them can still make her interrupt herself, as README.md says.

## Rules that must always hold
1. The fast energy of a block is exactly the plain sum of its squared samples.
2. A turn's speaking, silent, interrupted and excused time add up to its length.
3. Sound classified as leakage from the podium never counts as an interruption.
4. Equal interrupted time always earns an equal extension.
5. Being interrupted for longer never earns less, and nobody gets back less than they lost, unless the board's threshold, cap or total cap says so. Excused time isn't lost.
6. No turn is judged on time that a track didn't record.
7. Leaving samples between turns unread never changes an answer.
8. Unbroken direct sound from the board that lasts for `--min-interruption` always counts, as interrupted or excused time, whichever microphone hears it.
9. Every turn in the clerk's list is reported once, with its name and times, or else the list is refused.
10. A warning is printed exactly when its condition holds.
11. Every turn is judged by the backgrounds that the report shows and any gains that it states, each on its own microphone.
12. A turn's listed interruptions add up to exactly its interrupted and its excused time.
13. Excusing moves just the interrupted time that's inside the spans, and all of it is on the record beside a reason.
14. What a turn is due never grows by excusing. Its extension can grow only under `--total-cap`, and only if another turn's time is excused.
15. The extensions never add up to more than `--total-cap`.
16. Nobody gets more than they're due, and if all that's due fits, everybody gets just that.
17. `--total-cap` changes no measured time, listed interruption or excused span.
18. Steady leakage that a board microphone hears in over half of its measuring spans never counts as an interruption, whatever the podium picks up in the rest.
19. No turn or span that the clerk lists is dropped without a refusal, by ditto marks or a repeated option.
20. Listing fewer turns never makes an audit much slower than reading every sample once.

## Other rules
- By default, the board's policy gives all interrupted time back, rounded up to a whole second. Options set a threshold, another step and a cap.
- While the extensions add up to more than `--total-cap`, the longest is shortened to the next lower multiple of the rounding step. Any of the limit that's then left over isn't given out.
- If several extensions tie for the longest, the turn that lost the least time is shortened first. Turns that lost exactly the same time are shortened together, even if shortening just one would fit.
- A turn that ran long earns no less, so the promised length of a turn isn't an input.
- A board member who talks while the speaker is quiet interrupts, since a speaker who yields has still lost the time. So an answer that the speaker asked for counts too, unless the clerk excuses it.
- A cut podium microphone is judged like any other time: interrupted while the board's microphones hear the speaker go on, and otherwise silent.
- A raw track is one microphone's 16-bit PCM samples, with no header or in a WAV file. Tracks are recorded before any automatic mixer, and all begin at the same instant.
- A microphone whose noise is unknown is warned of, and isn't refused, since one with a noise gate looks the same.
- Turns are reported in order of time. Turns that overlap, are empty or have no name are refused, and so is a list with none.
- Someone who speaks twice gets a row and an extension for each turn.
- The list's column names ignore case and spaces. Other columns and blank rows are ignored. A list is refused if it has one of its three columns twice, or a turn with more or fewer cells than the header.
- The rule on ditto marks covers the header and blank rows too. Any white space counts as spaces there, and a lone CR as a line break.
- Tracks may differ in length, and WAV tracks in rate. `--rate` never overrides a header.
- A track has to be an ordinary file. One that's cut short, in another known format, or the same as the podium's is refused. So is one whose background is over -10 dB, even by `--quiet-at`, since nothing on it could count as sound.
- A disk error in samples that the answer doesn't need may go unreported, since they may not be read.
- A gap of up to 300 ms between the speaker's words is speaking time. Less than 100 ms of sound at the podium is silent time.
- A gap of up to 300 ms between the board's words is interrupted time, unless it holds the speaker's voice or its leakage.
- The board's direct sound hides any voice at the podium that's at least 3 dB under its echo. If it's part of an interruption, excused or not, that lasts until the echo has faded. Any other unbroken direct sound hides the voice only while it lasts and for 100 ms after.
- `--min-interruption` is compared with the direct sound in one stretch of the board's talk, leaving out its gaps and any part outside the turn.
- Direct sound on one board microphone counts, even while the others hear only leakage.
- Board sound is direct if it's more than 9 dB over the turn's measured leakage, or less than 3 dB under the podium's echo, allowing for gain. For the next 300 ms, 3 dB over the leakage is enough.
- Without `--gains`, a board microphone's gain is how far its background is over the podium's. It's 0 dB if that's negative, or the podium's background is -90.3 dB.
- A gain may have a plus sign, which the report leaves out. Spaces and decimals are refused.
- Leakage is measured in the spans of 200 ms in which the podium leads by 6 dB, and the board's microphone is never muted. It's muted at digital silence, or at -75 dB or less if that's 10 dB under its background.
- If a board microphone holds sound in more than half of those spans in a turn, its leakage is measured in just the ones with sound. A span holds sound if any of its blocks does.
- A track has one background for the whole meeting, since a turn may have no pause to show its own.
- Unless `--quiet-at` gives it, a track's background is guessed. The guess is the level of its quietest 2%. Five seconds of steady noise at -45 dB or less raise it, if no microphone hears anything else then.
- If that leaves the guess at digital silence (-90.3 dB), as muting does, it's the quietest second of such noise for which the microphone was on, and no other had sound. With no such second, it stays at digital silence.
- A warning names its track just as the table of tracks does, with U+FFFD for any control character.
- A turn that reaches `--threshold` earns all of its interrupted time, and not just the excess.
- An interruption is a run of one turn's interrupted time, joined across gaps of up to and including 1 s. It's found before anything is excused, so excusing changes no row's Start, End or Tracks.
- Each millisecond of an interruption's time that has direct sound is credited to the board microphone whose direct sound is loudest, allowing for gain. Tracks has the one with the most credit, and any other with at least a quarter of it all, most first. Every tie goes to the track that was given first.
- The list of spans is read and refused by the same rules as the list of turns, with `reason` in place of `speaker`. So one with no spans is refused.
- What's left of an interruption after excusing counts, even if it's briefer than `--min-interruption`. The threshold, rounding and cap go by what's left.
- No line of the report ends in a space, even if a reason or a track's name does.
