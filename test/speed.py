#!/usr/bin/env python3
"""Checks that $PROGRAM takes seconds and not minutes on a hard season of full size."""
import os
import random
import resource
import subprocess
import sys

sys.dont_write_bytecode = True

from seasons import invent, write_sheets

# An ordinary season takes under a second, not counting Python. Times are compared with that, so that they mean the
# same on a slower machine. These are the limits, by the most tubers that a variety has.
MAX_SLOWDOWN = {40: 15, 400: 40}


def full_size(most_tubers=40, room=1, has_drought=False):
    season = invent(0, variety_count=4000, plot_count=600, community_count=30, room=room * most_tubers / 40)
    rng = random.Random(1)
    for name, variety in season.varieties.items():
        season.varieties[name] = variety._replace(stock=variety.reserve + rng.randint(0, most_tubers))
    if has_drought:
        season.zones["drought"] = {name for n, name in enumerate(season.plots) if n % 30 >= 4}
    return season


def add_past_frosts(season, count):
    """Adds zones that each hold a random four fifths of the plots."""
    rng = random.Random(3)
    for n in range(count):
        season.zones[f"past frost {n}"] = {plot for plot in season.plots if rng.random() < 0.8}


def cpu_seconds(season, limit=600, options=()):
    """Returns how long the program took, and fails if it doesn't finish within the limit."""

    def set_limit():
        resource.setrlimit(resource.RLIMIT_CPU, (limit, limit))

    write_sheets(season)
    before = resource.getrusage(resource.RUSAGE_CHILDREN).ru_utime
    command = [os.environ["PROGRAM"], ".", *options]
    code = subprocess.run(command, stdout=subprocess.DEVNULL, preexec_fn=set_limit).returncode
    seconds = resource.getrusage(resource.RUSAGE_CHILDREN).ru_utime - before
    assert code == 0, f"it ended with {code} after {seconds:.0f} s, and had {limit} s"
    return seconds


def time_limits():
    ordinary = cpu_seconds(full_size())
    return {most_tubers: round(slowdown * ordinary) for most_tubers, slowdown in MAX_SLOWDOWN.items()}


def main():
    limits = time_limits()

    # The plots are full, and plantings of many sizes are waiting to leave one large zone.
    seconds = cpu_seconds(full_size(most_tubers=400, room=0.9, has_drought=True), limits[400])
    print(f"it took {seconds:.0f} s")

    # There's room for half the seed, so thousands of rescues each have to cut other copies.
    seconds = cpu_seconds(full_size(room=0.5, has_drought=True), limits[40], ("--resize", "3"))
    print(f"with resizing, it took {seconds:.0f} s")

    # Over a thousand varieties are left out, and the counts can't take them all.
    seconds = cpu_seconds(full_size(room=0.3, has_drought=True), limits[40], ("--resize", "3"))
    print(f"with first copies, it took {seconds:.0f} s")

    # With so many large zones, hardly any first copy ends safe, so each variety tries all of its plots.
    season = full_size(room=0.3)
    add_past_frosts(season, 30)
    seconds = cpu_seconds(season, limits[40], ("--resize", "3"))
    print(f"with many large zones, it took {seconds:.0f} s")


if __name__ == "__main__":
    main()
