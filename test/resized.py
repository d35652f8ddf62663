#!/usr/bin/env python3
"""Audits what $PROGRAM prints with --resize, and compares it with the plan that isn't resized."""
import sys

sys.dont_write_bytecode = True

from support.audit import audit
from support.inventing import invent, invent_odd
from support.reasons import Reason
from support.season import Plot, Season, Variety, exposes_no_survivor, rooms


def audit_both(season, min_copy):
    """Returns the findings without resizing, and with it."""
    whole, resized = audit(season), audit(season, min_copy)
    assert exposes_no_survivor(season, whole.plan, resized.plan)

    # No spare seed is left beside an empty place in its own plots.
    empty = rooms(season, resized.plan, None)
    for name, plantings in resized.plan.items():
        variety = season.varieties[name]
        assert sum(plantings.values()) == variety.stock - variety.reserve or not any(map(empty.get, plantings)), name
    return whole, resized


def unplanted(season, plan):
    return [name for name, variety in season.varieties.items() if variety.stock > variety.reserve and not plan[name]]


def scaled(season, factor):
    for name, variety in season.varieties.items():
        season.varieties[name] = variety._replace(stock=variety.stock * factor, reserve=variety.reserve * factor)
    for name, plot in season.plots.items():
        season.plots[name] = plot._replace(capacity=plot.capacity * factor)
    return season


def with_a_small_gap():
    """Returns a season where an exchange leaves four places, in the only plot that an unplanted variety can use."""
    varieties = [Variety("Puka", 4, 0, 1, 3900, 4000, 0, 0), Variety("Yana", 9, 0, 1, 3800, 3900, 0, 0)]
    plots = [
        Plot("Pampa", "Amaru", 3900, 4, 0, 0),
        Plot("Moqo", "Amaru", 4000, 4, 0, 1),
        Plot("Mayu", "Amaru", 3800, 0, 0, 1),
    ]
    return Season(
        {each.variety: each for each in varieties},
        {each.plot: each for each in plots},
        {("Puka", "Amaru"), ("Yana", "Amaru")},
        {"frost": {"Pampa"}},
    )


def main():
    reasons = audit_both(with_a_small_gap(), min_copy=5)[1].reasons
    for seed in range(100):
        print("season", seed, flush=True)
        season = invent(seed, variety_count=30, plot_count=12, community_count=4, room=(0.3, 0.6, 1)[seed % 3])
        for each in (season, invent_odd(seed)):
            reasons |= audit_both(each, min_copy=1 + seed % 5)[1].reasons
    assert reasons == set(Reason), f"these seasons should give every reason, and left out {set(Reason) - reasons}"

    # There's room for half the seed. The second season would never end if tubers were handled one at a time.
    for factor in (1, 10**14):
        season = scaled(invent(0, variety_count=1300, plot_count=200, community_count=10, room=0.5), factor)
        whole, resized = audit_both(season, min_copy=3 * factor)
        print(f"resizing took the exposed varieties from {len(whole.exposed_after)} to {len(resized.exposed_after)}")
        assert len(resized.exposed_after) < len(whole.exposed_after) - 300

        # With less room still, the old plan leaves out hundreds of varieties that have seed.
        season = scaled(invent(0, variety_count=1300, plot_count=200, community_count=10, room=0.3), factor)
        whole, resized = (unplanted(season, each.plan) for each in audit_both(season, min_copy=3 * factor))
        print(f"resizing took the unplanted varieties from {len(whole)} to {len(resized)}")
        assert len(whole) > 200 and not resized


if __name__ == "__main__":
    main()
