#!/usr/bin/env python3
"""Times $PROGRAM on full-size seasons in each mix of the things that make the search harder. It takes several minutes.

    stet build && PROGRAM=$PWD/tmp/main slow/shapes.py
"""
import contextlib
import itertools
import random
import sys
import tempfile
from pathlib import Path

sys.dont_write_bytecode = True
sys.path.insert(0, str(Path(__file__).resolve().parent.parent / "test"))

from support.inventing import add_past_frosts, ask_for_copies, full_size, let_everything_grow_anywhere
from support.program import cpu_seconds, time_limits


def time_drawn_shape(seed, limits):
    """Times a season of up to 40 tubers a variety, with everything else about it drawn."""
    rng = random.Random(seed)
    room, frosts = rng.choice([0.2, 0.3, 0.5, 0.9, 1, 1.2]), rng.choice([0, 0, 5, 15, 30, 30])
    has_drought, is_open, min_copy = rng.random() < 0.5, rng.random() < 0.5, rng.choice([None, 1, 3, 3, 5])
    copies = rng.choice([None, None, 4, 6, 10, 20, 40])
    print(f"{room=} {frosts=} {has_drought=} {is_open=} {min_copy=} {copies=}", end=": ", flush=True)
    season = full_size(room=room, has_drought=has_drought)
    add_past_frosts(season, frosts)
    if copies:
        ask_for_copies(season, copies)
    if is_open:
        let_everything_grow_anywhere(season)

    # README.md names this shape as slow: many large zones, and plots that are just about full.
    limit = max(limits.values()) if frosts and 0.9 <= room <= 1 else limits[40]
    print(f"{cpu_seconds(season, limit, ('--resize', str(min_copy)) if min_copy else ()):.0f} s")


def main():
    limits = time_limits()
    shapes = itertools.product((40, 400), (0.9, 1.2), (False, True), (False, True), (None, 20))
    for most_tubers, room, has_drought, is_open, copies in shapes:
        print(f"{most_tubers=} {room=} {has_drought=} {is_open=} {copies=}", end=": ", flush=True)
        season = full_size(most_tubers, room, has_drought)
        if is_open:
            let_everything_grow_anywhere(season)
        if copies:
            ask_for_copies(season, copies)
        print(f"{cpu_seconds(season, limits[most_tubers]):.0f} s")

    for seed in range(30):
        time_drawn_shape(seed, limits)


if __name__ == "__main__":
    with tempfile.TemporaryDirectory() as folder, contextlib.chdir(folder):
        main()
