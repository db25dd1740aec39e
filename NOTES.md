# Notes

## Rules that must always hold
1. The fast energy of a block is exactly the plain sum of its squared samples.
2. A turn's speaking, silent, interrupted and excused time add up to its length. Its listed interruptions add up to exactly its interrupted and its excused time.
3. Sound classified as leakage from the podium never counts as an interruption.
4. Steady leakage is never direct sound, if the board's microphone has sound in over half of the frames that measure its leakage in the turn. It's steady if, throughout every frame in which it has sound, that microphone follows the podium's level within a range of 9 dB and stays at least 3 dB under it, allowing for gain. The podium may pick up anything in the frames in which that microphone has no sound.
5. Unbroken direct sound from the board that lasts for `--min-interruption` inside a turn always counts, as interrupted or excused time, whichever microphone hears it.
6. Equal interrupted time always earns an equal extension, and more never earns less.
7. Nobody gets back less than they lost, unless the board's threshold, cap or total cap says so. Excused time isn't lost.
8. The extensions never add up to more than `--total-cap`, which changes no measured time, listed interruption or excused span. Nobody gets more than they're due, and if all that's due fits, everybody gets just that.
9. Excusing moves just the interrupted time that's inside the spans, and all of it is on the record beside a reason.
10. What a turn is due never grows by excusing. Its extension can grow only under `--total-cap`, and only if another turn's time is excused.
11. Every turn that the clerk lists is reported once, with its name and times, and no listed span is dropped. Otherwise the input is refused, as it is for ditto marks or a repeated option.
12. No turn is judged on time that a track didn't record.
13. Every turn is judged by the backgrounds that the report shows and any gains that it states, each on its own microphone.
14. A warning is printed exactly when its condition holds.
15. Leaving samples between turns unread never changes an answer, and listing fewer turns never makes an audit much slower than reading every sample once.

## Other rules

### Input
- An option that takes a value can be given only once. `--total-cap` may be `0s`.
- Turns may come in any order, and may touch. Turns that overlap, are empty or have no name are refused, and so is a list with none.
- The list of spans is read and refused by the same rules, with `reason` in place of `speaker`.
- Someone who speaks twice gets a row and an extension for each turn.
- A list's column names ignore case and spaces. Other columns and blank rows are ignored. A list is refused if it has one of its three columns twice, or a row with more or fewer cells than the header.
- CSV reads two ditto marks as the quotes around one cell. So a list is refused if any cell, even in the header or a blank row, runs over more than one line and begins with a comma or a line break, apart from white space. A lone CR counts as a line break.
- Tracks may differ in length, and WAV tracks in rate. `--rate` never overrides a header.
- A track has to be an ordinary file. One that's cut short, in another known format, or the same as the podium's is refused. So is one whose background is over -10 dB, even by `--quiet-at`, since nothing on it could count as sound.
- A disk error in samples that the answer doesn't need may go unreported, since they may not be read.
- A gain may have a plus sign, which the report leaves out. Spaces and decimals are refused.

### Backgrounds and gains
- The guess at a track's background is the level of its quietest 2%. Five seconds of steady noise at -45 dB or less raise it, if no microphone hears anything else then.
- If that leaves the guess at digital silence (-90.3 dB), as muting does, it's the quietest second of such noise for which the microphone was on, and no other had sound. With no such second, it stays at digital silence.
- The second that `--quiet-at` gives may be inside a turn. Its backgrounds hold for the whole meeting and in every rule.
- A board microphone's guessed gain is how far its background is over the podium's. It's 0 dB if that's negative, or the podium's background is -90.3 dB. `--gains` replaces the guesses in every rule, and changes no background.

### Leakage and direct sound
- Leakage is measured again for each turn, in the frames of 200 ms in which the podium leads by 6 dB, and the board's microphone is never muted. It's muted at digital silence, or at -75 dB or less if that's 10 dB under its background.
- If a board microphone holds sound in more than half of those frames in a turn, its leakage is measured in just the ones with sound. A frame holds sound if any of its blocks does.
- Board sound is direct if it's more than 9 dB over the turn's measured leakage. For 300 ms after any sound that's direct by that rule or by its lead over the podium's echo, 3 dB over the leakage is enough.
- The board's direct sound hides any voice at the podium that's at least 3 dB under its echo. If it's part of an interruption, excused or not, that lasts until the echo has faded. Any other unbroken direct sound hides the voice only while it lasts and for 100 ms after.
- Nothing detects a cut podium microphone, so that time is judged like any other. A speaker who goes on is interrupted only while her voice is direct sound at a board microphone. If it's faint and even there, it can raise that microphone's background instead, and the time is then silent.

### Time
- A board member who talks while the speaker is quiet interrupts, since a speaker who yields has still lost the time. So an answer that the speaker asked for counts too, unless the clerk excuses it.
- A gap of up to 300 ms between the speaker's words is speaking time. Less than 100 ms of sound at the podium is silent time.
- A gap of up to 300 ms between the board's words is interrupted time, unless it holds the speaker's voice or its leakage.
- `--min-interruption` is compared with the direct sound in one stretch of the board's talk, leaving out its gaps and any part outside the turn.

### Excusing and extensions
- A span may cover part of an interruption or several turns, and excuses every track's sound in that time. What's left counts, even if it's briefer than `--min-interruption`.
- A turn that ran long earns no less, so the promised length of a turn isn't an input.
- While the extensions add up to more than `--total-cap`, the longest is shortened to the next lower multiple of the rounding step. In a tie, the turn that lost the least time goes first. Any of the limit that's left over isn't given out, and there's no warning for a speaker who's left short.

### The report
- A row of `--details` leaves its gaps out of Interrupted. Interruptions are found before anything is excused, so excusing changes no row's Start, End or Tracks.
- Each millisecond of an interruption's time that has direct sound is credited to the board microphone whose direct sound is loudest, allowing for gain. Tracks has the one with the most credit, and any other with at least a quarter of it all, most first. Every tie goes to the track that was given first.
- The report states the policy, and any quiet second or gains that were given, so that the audit can be repeated. It has the column Excused exactly when `--excuse` is given, and Due exactly when `--total-cap` is.
- A track "was muted or dead" if its background is -90.3 dB, and isn't refused, since a noise gate looks the same. Its background is "loud" if it's over -50.0 dB. It's "unlike the podium's" if they're at least 10.0 dB apart, neither is -90.3 dB and no gains were given.
- Warnings go by track, podium first, and in that order for each. Those about spans come last. The exit code is still 0.
- A warning names its track just as the table of tracks does, with U+FFFD for any control character.
- No line of the report ends in a space, even if a reason or a track's name does.
