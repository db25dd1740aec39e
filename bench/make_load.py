"""Writes the meeting that the program is timed on (11 GB) into the folder that's named.

Eight microphones record four hours at 48 kHz, with 70 turns, and every third is interrupted. Each
20 ms block is noise at the power that its microphone would hear from the room and the voices.
"""
import math
import pathlib
import random
import struct
import sys
import wave

RATE = 48_000
BLOCKS_PER_SECOND = 50
BLOCKS = 4 * 3600 * BLOCKS_PER_SECOND
MICROPHONES = ["podium"] + [f"board{n}" for n in range(1, 8)]
TURNS, TURN_SECONDS, SECONDS_BETWEEN = 70, 180, 25
ECHO = 0.6  # The share of a voice's power that's still in the room a block later.


def power(decibels):
    return 10 ** (decibels / 10)


def talk(voice, start, seconds):
    """Fills part of a voice with syllables, and now and then a pause."""
    at, end = int(start * BLOCKS_PER_SECOND), int((start + seconds) * BLOCKS_PER_SECOND)
    loudness = random.uniform(-26, -18)
    while at < end:
        length = min(random.randint(5, 15), end - at)
        voice[at:at + length] = [power(loudness + random.uniform(-5, 5))] * length
        at += length + (random.randint(15, 60) if random.random() < 0.08 else random.randint(0, 3))


def hold_meeting():
    """Returns the turns' starts, and the power of the voice at each microphone in each block."""
    voices = [[0.0] * BLOCKS for _ in MICROPHONES]
    starts = [40.25 + turn * (TURN_SECONDS + SECONDS_BETWEEN) for turn in range(TURNS)]
    for turn, start in enumerate(starts):
        talk(voices[1], start - 15, 8)  # The chair calls the speaker.
        talk(voices[0], start + 1, TURN_SECONDS - 2)
        if turn % 3 == 0:
            for _ in range(random.randint(1, 3)):
                talk(random.choice(voices[1:]), start + random.uniform(5, 160), random.uniform(2, 15))
    return starts, voices


def reverberate(voices):
    room, lingering = [], 0.0
    for powers in zip(*voices):
        lingering = ECHO * lingering + (1 - ECHO) * sum(powers)
        room.append(lingering)
    return room


def noise(decibels):
    deviation = 32_768 * math.sqrt(power(decibels))
    samples = [max(-32_768, min(32_767, round(random.gauss(0, deviation)))) for _ in range(4000)]
    return struct.pack(f"<{len(samples)}h", *samples)


def record(path, voice, room, noises):
    background, leakage = power(random.uniform(-64, -58)), power(random.uniform(-26, -18))
    with wave.open(str(path), "wb") as track:
        track.setparams((1, 2, RATE, BLOCKS * RATE // BLOCKS_PER_SECOND, "NONE", ""))
        for first in range(0, BLOCKS, 500):
            blocks = []
            for at in range(first, first + 500):
                quarters = round(40 * math.log10(background + voice[at] + leakage * room[at]))
                skipped = 2 * random.getrandbits(11)
                blocks.append(noises[quarters][skipped:skipped + 2 * RATE // BLOCKS_PER_SECOND])
            track.writeframesraw(b"".join(blocks))


folder = pathlib.Path(sys.argv[1])
folder.mkdir(parents=True, exist_ok=True)
random.seed(1)
starts, voices = hold_meeting()
room = reverberate(voices)
noises = {quarters: noise(quarters / 4) for quarters in range(-4 * 65, 1)}
for name, voice in zip(MICROPHONES, voices):
    record(folder / f"{name}.wav", voice, room, noises)
rows = [f"Speaker {n + 1},{start},{start + TURN_SECONDS}\n" for n, start in enumerate(starts)]
(folder / "turns.csv").write_text("speaker,start,end\n" + "".join(rows))
