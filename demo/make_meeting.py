"""Writes a made-up meeting of 100 seconds into the folder that's named."""
import math
import pathlib
import random
import struct
import sys
import wave

RATE = 8000
SECONDS = 100
LEAKAGE = 0.1
DELAY = RATE * 30 // 1000

TURNS = """speaker,start,end
Ann Okafor,0:05,0:35
Bo Lindqvist,0:37,1:07
Carmen Diaz,1:09,1:39
"""

# When each microphone is spoken into. Ann is left alone, Bo yields, and Carmen is talked over.
PODIUM = [(6, 20), (22, 35), (37, 50), (58.5, 67), (69, 99)]
CHAIR = [(50, 57.5), (80, 84)]


def voice(remarks, pitch):
    """A tone that swells and fades four times a second, like syllables."""
    samples = [0.0] * (RATE * SECONDS)
    for start, end in remarks:
        for at in range(int(start * RATE), int(end * RATE)):
            time = at / RATE
            loudness = 4000 + 2500 * math.sin(math.tau * 4 * time + pitch)
            samples[at] = loudness * math.sin(math.tau * pitch * time)
    return samples


def record(path, near, far):
    late = [0.0] * DELAY + far
    samples = [round(own + LEAKAGE * other + random.uniform(-40, 40)) for own, other in zip(near, late)]
    with wave.open(str(path), "wb") as track:
        track.setnchannels(1)
        track.setsampwidth(2)
        track.setframerate(RATE)
        track.writeframes(struct.pack(f"{len(samples)}h", *samples))


folder = pathlib.Path(sys.argv[1])
folder.mkdir(parents=True, exist_ok=True)
random.seed(1)
speakers, chair = voice(PODIUM, 210), voice(CHAIR, 130)
record(folder / "podium.wav", speakers, chair)
record(folder / "chair.wav", chair, speakers)
(folder / "turns.csv").write_text(TURNS)
