"""A season's sheets, and what follows from them without running the program.

A plan is a dict of each variety's plantings, which are its tubers by plot.
"""
import sys
from collections import namedtuple
from pathlib import Path

sys.path.insert(0, str(Path(__file__).resolve().parents[2] / "legacy"))

import seed_placement

Variety = namedtuple("Variety", "variety stock reserve copies min_altitude max_altitude latitude longitude")
Plot = namedtuple("Plot", "plot community altitude capacity latitude longitude")
Season = namedtuple("Season", "varieties plots permissions zones")


def is_suitable(variety, plot):
    return variety.min_altitude <= plot.altitude <= variety.max_altitude


def may_grow(season, variety, plot):
    """The plot is permitted and suitable."""
    return (variety.variety, plot.community) in season.permissions and is_suitable(variety, plot)


def old_plan(season):
    """Returns the old module's own plan, as tubers by variety and plot. It doesn't go through the program."""
    permitted = {name: set() for name in season.varieties}
    for name, community in season.permissions:
        permitted[name].add(community)
    varieties = [
        seed_placement.Variety(*row[:-2], (row.latitude, row.longitude), frozenset(permitted[name]))
        for name, row in season.varieties.items()
    ]
    plots = [seed_placement.Plot(*row[:-2], (row.latitude, row.longitude)) for row in season.plots.values()]
    return {name: allotment.plantings for name, allotment in seed_placement.place(varieties, plots).items()}


def wiped_out(season, plan):
    return {
        zone: {name for name, plantings in plan.items() if plantings and plantings.keys() <= plots}
        for zone, plots in season.zones.items()
    }


def threats(season, plots):
    return {zone for zone, lost in season.zones.items() if plots <= lost}


def exposes_no_survivor(season, old, new):
    """A variety that was unplanted would have survived nothing."""
    before, after = wiped_out(season, old), wiped_out(season, new)
    return not any(old[name] for zone in season.zones for name in after[zone] - before[zone])


def rooms(season, plan, min_copy):
    """Returns each plot's empty places, and with `min_copy`, also what cutting could free."""
    room = {name: plot.capacity for name, plot in season.plots.items()}
    for plantings in plan.values():
        for plot, tubers in plantings.items():
            room[plot] -= min(tubers, min_copy or tubers)
    return room
