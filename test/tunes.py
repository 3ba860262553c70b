# Made-up tunes for the scripts in this folder. Each seeds `random` first.
import array, math, random


def note(step, size, level=9000):
    """A pure tone that swells and dies away. `step` is in radians for each sample."""
    return [level * math.sin(step * i) * math.sin(math.pi * i / size) for i in range(size)]


def raw(samples, channels=1):
    return array.array("h", (int(sample) for sample in samples for _ in range(channels))).tobytes()


def notes(count, size, low=0.2, high=1.2, level=9000):
    """So many notes of `size` samples, with steps from `low` to `high`."""
    return [note(random.uniform(low, high), size, level) for _ in range(count)]


def tune(sounds, count):
    """So many picks from these pieces of raw sound, end to end."""
    return b"".join(random.choice(sounds) for _ in range(count))
