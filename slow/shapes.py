#!/usr/bin/env python3
"""Times $PROGRAM on full-size seasons in each mix of the things that make the search harder. It takes several minutes.

    stet build && PROGRAM=$PWD/tmp/main slow/shapes.py
"""
import contextlib
import itertools
import random
import sys
import tempfile
from pathlib import Path

sys.dont_write_bytecode = True
sys.path.insert(0, str(Path(__file__).resolve().parent.parent / "test"))

from speed import add_past_frosts, cpu_seconds, full_size, time_limits


def let_everything_grow_anywhere(season):
    communities = {plot.community for plot in season.plots.values()}
    season.permissions.update(itertools.product(season.varieties, communities))
    for name, variety in season.varieties.items():
        season.varieties[name] = variety._replace(min_altitude=0, max_altitude=5000)


def time_drawn_shape(seed, limit):
    """Times a season of up to 40 tubers a variety, with everything else about it drawn."""
    rng = random.Random(seed)
    room, frosts = rng.choice([0.2, 0.3, 0.5, 0.9, 1, 1.2]), rng.choice([0, 0, 5, 15, 30, 30])
    has_drought, is_open, min_copy = rng.random() < 0.5, rng.random() < 0.5, rng.choice([None, 1, 3, 3, 5])
    print(f"{room=} {frosts=} {has_drought=} {is_open=} {min_copy=}", end=": ", flush=True)
    season = full_size(room=room, has_drought=has_drought)
    add_past_frosts(season, frosts)
    if is_open:
        let_everything_grow_anywhere(season)
    print(f"{cpu_seconds(season, limit, ('--resize', str(min_copy)) if min_copy else ()):.0f} s")


def main():
    limits = time_limits()
    for seed in range(30):
        time_drawn_shape(seed, limits[40])

    shapes = itertools.product((40, 400), (0.9, 1.2), (False, True), (False, True))
    for most_tubers, room, has_drought, is_open in shapes:
        print(f"{most_tubers=} {room=} {has_drought=} {is_open=}", end=": ", flush=True)
        season = full_size(most_tubers, room, has_drought)
        if is_open:
            let_everything_grow_anywhere(season)
        print(f"{cpu_seconds(season, limits[most_tubers]):.0f} s")


if __name__ == "__main__":
    with tempfile.TemporaryDirectory() as folder, contextlib.chdir(folder):
        main()
