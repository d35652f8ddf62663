#!/usr/bin/env python3
"""Checks that $PROGRAM takes seconds and not minutes on a hard season of full size."""
import sys

sys.dont_write_bytecode = True

from support.inventing import add_past_frosts, ask_for_copies, full_size, let_everything_grow_anywhere
from support.program import cpu_seconds, time_limits


def main():
    limits = time_limits()

    # The plots are full, and plantings of many sizes are waiting to leave one large zone.
    seconds = cpu_seconds(full_size(most_tubers=400, room=0.9, has_drought=True), limits[400])
    print(f"it took {seconds:.0f} s")

    # There's room for half the seed, so thousands of rescues each have to cut other copies.
    seconds = cpu_seconds(full_size(room=0.5, has_drought=True), limits[40], ("--resize", "3"))
    print(f"with resizing, it took {seconds:.0f} s")

    # Over a thousand varieties are left out, and the counts can't take them all.
    seconds = cpu_seconds(full_size(room=0.3, has_drought=True), limits[40], ("--resize", "3"))
    print(f"with first copies, it took {seconds:.0f} s")

    # With so many large zones, hardly any first copy ends safe, so each variety tries all of its plots.
    season = full_size(room=0.3)
    add_past_frosts(season, 30)
    seconds = cpu_seconds(season, limits[40], ("--resize", "3"))
    print(f"with many large zones, it took {seconds:.0f} s")

    # A variety that can't leave the drought searches from each of its copies, and could go almost anywhere.
    for copies in (10, 20):
        season = full_size(has_drought=True)
        let_everything_grow_anywhere(season)
        ask_for_copies(season, copies)
        print(f"with {copies} copies, it took {cpu_seconds(season, limits[40]):.0f} s")


if __name__ == "__main__":
    main()
