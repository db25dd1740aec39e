# Notes

## Open questions
- **What is the board's policy?** The spec doesn't give it. By default all interrupted time is given back, rounded up to a whole second. Options set a threshold, another step and a cap.
- **Is it an interruption when a board member talks while the speaker is quiet?** Taken as yes, since a speaker who yields has still lost the time. So an answer that the speaker asked for counts too.
- **Does a turn that already ran long earn less?** Taken as no, since equal interrupted time has to earn an equal extension. So the promised length of a turn isn't an input.
- **What is a raw track?** Taken as one microphone's 16-bit PCM samples, with no header or in a WAV file. All tracks begin at the same instant.

## Rules that must always hold
1. The fast energy of a block is exactly the plain sum of its squared samples.
2. A turn's speaking, silent and interrupted time add up to its length.
3. Sound classified as leakage from the podium never counts as an interruption.
4. Equal interrupted time always earns an equal extension.
5. Being interrupted for longer never earns less, and nobody gets back less than they lost, unless the board's threshold or cap says so.
6. No turn is judged on time that a track didn't record.
