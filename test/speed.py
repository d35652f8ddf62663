#!/usr/bin/env python3
"""Checks that $PROGRAM takes seconds and not minutes on a hard season of full size."""
import itertools
import os
import random
import resource
import subprocess
import sys
import time

sys.dont_write_bytecode = True

from seasons import invent, old_plan, write_sheets

# The old module takes under a second on an ordinary season. The program's own times, which leave out Python's, are
# compared with that, so that they mean the same on a slower machine. The limits go by the most tubers of a variety.
MAX_SLOWDOWN = {40: 15, 400: 40}


def full_size(most_tubers=40, room=1, has_drought=False):
    season = invent(0, variety_count=4000, plot_count=600, community_count=30, room=room * most_tubers / 40)
    rng = random.Random(1)
    for name, variety in season.varieties.items():
        season.varieties[name] = variety._replace(stock=variety.reserve + rng.randint(0, most_tubers))
    if has_drought:
        season.zones["drought"] = {name for n, name in enumerate(season.plots) if n % 30 >= 4}
    return season


def let_everything_grow_anywhere(season):
    communities = {plot.community for plot in season.plots.values()}
    season.permissions.update(itertools.product(season.varieties, communities))
    for name, variety in season.varieties.items():
        season.varieties[name] = variety._replace(min_altitude=0, max_altitude=5000)


def ask_for_copies(season, copies):
    for name, variety in season.varieties.items():
        season.varieties[name] = variety._replace(copies=copies)


def add_past_frosts(season, count):
    """Adds zones that each hold a random four fifths of the plots."""
    rng = random.Random(3)
    for n in range(count):
        season.zones[f"past frost {n}"] = {plot for plot in season.plots if rng.random() < 0.8}


def cpu_seconds(season, limit=600, options=()):
    """Returns how long the program took, and fails if it doesn't finish within the limit."""

    def set_limit():
        resource.setrlimit(resource.RLIMIT_CPU, (limit, limit))

    write_sheets(season)
    before = resource.getrusage(resource.RUSAGE_CHILDREN).ru_utime
    command = [os.environ["PROGRAM"], ".", *options]
    code = subprocess.run(command, stdout=subprocess.DEVNULL, preexec_fn=set_limit).returncode
    seconds = resource.getrusage(resource.RUSAGE_CHILDREN).ru_utime - before
    assert code == 0, f"it ended with {code} after {seconds:.0f} s, and had {limit} s"
    return seconds


def time_limits():
    season = full_size()
    start = time.process_time()
    old_plan(season)
    ordinary = time.process_time() - start
    return {most_tubers: round(slowdown * ordinary) for most_tubers, slowdown in MAX_SLOWDOWN.items()}


def main():
    limits = time_limits()

    # The plots are full, and plantings of many sizes are waiting to leave one large zone.
    seconds = cpu_seconds(full_size(most_tubers=400, room=0.9, has_drought=True), limits[400])
    print(f"it took {seconds:.0f} s")

    # There's room for half the seed, so thousands of rescues each have to cut other copies.
    seconds = cpu_seconds(full_size(room=0.5, has_drought=True), limits[40], ("--resize", "3"))
    print(f"with resizing, it took {seconds:.0f} s")

    # Over a thousand varieties are left out, and the counts can't take them all.
    seconds = cpu_seconds(full_size(room=0.3, has_drought=True), limits[40], ("--resize", "3"))
    print(f"with first copies, it took {seconds:.0f} s")

    # With so many large zones, hardly any first copy ends safe, so each variety tries all of its plots.
    season = full_size(room=0.3)
    add_past_frosts(season, 30)
    seconds = cpu_seconds(season, limits[40], ("--resize", "3"))
    print(f"with many large zones, it took {seconds:.0f} s")

    # A variety that can't leave the drought searches from each of its copies, and could go almost anywhere.
    for copies in (10, 20):
        season = full_size(has_drought=True)
        let_everything_grow_anywhere(season)
        ask_for_copies(season, copies)
        print(f"with {copies} copies, it took {cpu_seconds(season, limits[40]):.0f} s")


if __name__ == "__main__":
    main()
