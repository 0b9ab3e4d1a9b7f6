"""Draws the sites that clearfreq is timed on.

Usage: python3 bench/draw.py FOLDER [SITES_PER_SHAPE [SEED]]
"""
import random
import sys
from pathlib import Path

BANDS = [(3200, 3400), (4750, 5060), (5900, 6200), (7200, 7450),
         (9400, 9900), (11600, 12100), (15100, 15800), (25670, 26100)]
SHORTEST_RULERS = {10: 55, 11: 72, 12: 85, 13: 106, 14: 127}


def hours(rng, brevity):
    start = rng.randrange(48)
    end = (start + min(rng.randint(1, 8) for _ in range(brevity))) % 48
    return "hours " + "-".join(f"{half // 2:02}{half % 2 * 30:02}" for half in (start, end))


def channels_in(bands):
    return [channel for low, high in bands for channel in range(low, high + 1, 5)]


def schedule(rng, bands, broadcasts, fixed, protected):
    taken = rng.sample(channels_in(bands), fixed + protected)
    yield f"grid {bands[0][0]}-{bands[-1][1]} step 5"
    for channel in sorted(taken[fixed:]):
        yield f"protect {channel}"
    second_band = rng.uniform(0.4, 1)
    brevity = rng.randint(1, 3)
    for i in range(broadcasts):
        own = rng.sample(bands, min(len(bands), 1 + (rng.random() < second_band)))
        ranges = " ".join(f"{low}-{high}" for low, high in sorted(own))
        where = f"fixed {taken[i]}" if i < fixed else f"channels {ranges}"
        yield f"transmitter b{i} {where} {hours(rng, brevity)}"


def station(rng):
    return schedule(rng, BANDS, rng.randint(140, 240), rng.randint(2, 6), rng.randint(36, 44))


def band(rng):
    return schedule(rng, [(9400, 9900)], rng.randint(60, 100), rng.randint(0, 2), rng.randint(0, 4))


def always(rng):
    count = rng.randint(10, 14)
    length = round(SHORTEST_RULERS[count] * rng.uniform(0.97, 1.25))
    high = 9400 + 5 * length
    yield f"grid 9400-{high} step 5"
    for channel in rng.sample(channels_in([(9400, high)]), rng.choice([0, 0, 1, 2])):
        yield f"protect {channel}"
    for i in range(count):
        yield f"transmitter t{i} channels 9400-{high}"


def spaced(rng):
    yield from schedule(rng, BANDS, rng.randint(60, 200), 0, 10)
    yield "spacing 10"
    yield "margin 10"


def main(folder, count="100", seed="1"):
    Path(folder).mkdir(parents=True, exist_ok=True)
    for shape in (station, band, always, spaced):
        for i in range(int(count)):
            name = f"{shape.__name__}-{i:03}"
            lines = shape(random.Random(f"{seed} {name}"))
            Path(folder, f"{name}.txt").write_text("\n".join(lines) + "\n")


main(*sys.argv[1:])
