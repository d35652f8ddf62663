#!/usr/bin/env python3
"""Runs the built program, $PROGRAM, on invented seasons, and audits what it prints against the sheets."""
import csv
import os
import random
import re
import subprocess
from collections import namedtuple

Variety = namedtuple("Variety", "variety stock reserve copies min_altitude max_altitude latitude longitude")
Plot = namedtuple("Plot", "plot community altitude capacity latitude longitude")
Season = namedtuple("Season", "varieties plots permissions zones")


def invent(seed, variety_count, plot_count, community_count, room):
    """`room` is roughly the plots' capacity as a multiple of the seed to plant."""
    rng = random.Random(seed)
    villages = {f"c{n}": (rng.uniform(-14, -13), rng.uniform(-72, -71)) for n in range(community_count)}
    season = Season({}, {}, set(), {})
    for n in range(plot_count):
        name, community = f"p{n}", f"c{n % community_count}"
        latitude, longitude = (degrees + rng.uniform(-0.03, 0.03) for degrees in villages[community])
        capacity = int(rng.uniform(0.5, 1.5) * room * 20 * variety_count / plot_count)
        altitude = rng.randrange(3500, 4500, 50)
        season.plots[name] = Plot(name, community, altitude, capacity, latitude, longitude)
        weather = f"frost{int(latitude * 3)}" if altitude > 3900 else f"blight{int(longitude * 3)}"
        for zone in (weather, f"hail-{community}"):
            season.zones.setdefault(zone, set()).add(name)
    for n in range(variety_count):
        name, reserve, lowest = f"v{n}", rng.randint(0, 5), rng.randrange(3300, 4200, 50)
        permitted = rng.sample(list(villages), rng.randint(1, community_count))
        copies = rng.choice([1, 2, 2, 2, 3, 3, 3, 4])
        season.varieties[name] = Variety(
            name, reserve + rng.randint(0, 40), reserve, copies, lowest, lowest + 500, *villages[permitted[0]]
        )
        season.permissions.update((name, community) for community in permitted)
    return season


def run(season):
    for name, header, rows in [
        ("varieties", Variety._fields, season.varieties.values()),
        ("plots", Plot._fields, season.plots.values()),
        ("permissions", ("variety", "community"), sorted(season.permissions)),
        ("zones", ("zone", "plot"), [(zone, plot) for zone, plots in season.zones.items() for plot in sorted(plots)]),
    ]:
        with open(f"{name}.csv", "w", newline="") as file:
            csv.writer(file).writerows([header, *rows])
    return subprocess.run([os.environ["PROGRAM"], "."], check=True, stdout=subprocess.PIPE, text=True).stdout


def rows_under(title, report):
    """Returns the words of each line, in the sections whose titles begin this way."""
    sections = [section for section in report.split("\n\n") if section.startswith(title)]
    return [re.findall(r"[\w'-]+", line) for section in sections for line in section.splitlines()[1:]]


def audit_lists(season, report):
    """Returns the old plan and the new, each as tubers by variety and plot."""
    old, new = ({name: {} for name in season.varieties} for _ in range(2))
    stated_loads, loads = {}, dict.fromkeys(season.plots, 0)
    for name, tubers, *rest in rows_under("Planting list", report):
        if name in season.plots:
            plot, stated_loads[name] = season.plots[name], int(tubers)
            continue
        variety = season.varieties[name]
        assert (name, plot.community) in season.permissions
        assert variety.min_altitude <= plot.altitude <= variety.max_altitude
        assert plot.plot not in new[name]
        new[name][plot.plot] = old[name][rest[-1] if rest else plot.plot] = int(tubers)
        loads[plot.plot] += int(tubers)
        assert loads[plot.plot] <= plot.capacity
    assert loads == stated_loads
    return old, new


def audit_stock(season, report, plan):
    rows = rows_under("Seed stock", report)[1:]
    for row, (name, variety) in zip(rows, season.varieties.items(), strict=True):
        planted = sum(plan[name].values())
        reserved = variety.stock - planted
        assert " ".join(row) == f"{name} {len(plan[name])} of {variety.copies} {planted} {reserved} {variety.stock}"
        assert reserved >= variety.reserve


def wiped_out(season, plan):
    return {
        zone: {name for name, plantings in plan.items() if plantings and plantings.keys() <= plots}
        for zone, plots in season.zones.items()
    }


def audit(season):
    """Returns the varieties that some zone would wipe out, in the old plan and in the new."""
    report = run(season)
    old, new = audit_lists(season, report)
    audit_stock(season, report, new)

    before, after = wiped_out(season, old), wiped_out(season, new)
    assert all(after[zone] <= before[zone] for zone in season.zones)
    _, *zone_rows, total_row = rows_under("Varieties that one zone's loss", report)
    assert zone_rows == [[zone, str(len(before[zone])), str(len(after[zone]))] for zone in season.zones]
    exposed = [set().union(*losses.values()) for losses in (before, after)]
    assert total_row[-2:] == [str(len(names)) for names in exposed]

    expected = [[name, zone] for zone in after for name in after[zone]]
    expected += [[name, "not"] for name in new if not new[name]]  # as in "(not planted)"
    assert sorted(row[:2] for row in rows_under("Varieties still exposed", report)) == sorted(expected)
    return exposed


def main():
    for seed in range(60):
        print("season", seed, flush=True)
        audit(invent(seed, variety_count=30, plot_count=12, community_count=4, room=(0.3, 1, 2)[seed % 3]))

    # Peru has about 4,000 native varieties. Those with one copy, or one community, can't be saved.
    before, after = audit(invent(0, variety_count=4000, plot_count=600, community_count=30, room=1))
    print(f"exposed varieties fell from {len(before)} to {len(after)}")
    assert len(after) < len(before) / 2

    # The search is slowest when one zone covers most plots, and thousands of varieties can't get out.
    season = invent(0, variety_count=4000, plot_count=600, community_count=30, room=1.2)
    season.zones["drought"] = {name for n, name in enumerate(season.plots) if n % 30 >= 4}
    audit(season)


if __name__ == "__main__":
    main()
