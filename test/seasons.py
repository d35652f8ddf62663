#!/usr/bin/env python3
"""Runs the built program, $PROGRAM, on invented seasons, and audits what it prints against the sheets."""
import os
import re
import subprocess
import sys
from collections import namedtuple

sys.dont_write_bytecode = True

from support.inventing import add_drought, invent, invent_odd
from support.program import run, write_sheets
from support.season import exposes_no_survivor, is_suitable, may_grow, old_plan, rooms, threats, wiped_out

Findings = namedtuple("Findings", "exposed_before exposed_after kinds_of_reason plan")


def sections(title, report):
    """Returns the lines of each section whose title begins this way."""
    return [section.splitlines() for section in report.split("\n\n") if section.startswith(title)]


def cells(line):
    return re.split(" {2,}", line.strip())


def rows_under(title, report):
    return [cells(line) for section in sections(title, report) for line in section[1:]]


def old_copy(note, plot, tubers):
    """Returns the plot and size that a copy's note says it had in the old plan, or None if it's a new copy."""
    if note == "(new copy)":
        return None
    if resized := re.fullmatch(r"\(old plan: (\d+) in (.*)\)", note):
        assert int(resized[1]) != tubers, note
        return resized[2], int(resized[1])
    old_plot = re.fullmatch(r"\(old plan: (.*)\)", note)[1] if note else plot
    assert bool(note) == (old_plot != plot), note
    return old_plot, tubers


def audit_lists(season, report, min_copy=None):
    """Returns the old plan as the lists' notes give it, and the new, each as tubers by variety and plot."""
    old, new = ({name: {} for name in season.varieties} for _ in range(2))
    stated_loads, loads = {}, dict.fromkeys(season.plots, 0)
    for title, *lines in sections("Planting list", report):
        community = title.removeprefix("Planting list for ")
        for line in lines:
            if heading := re.fullmatch(r"  (\S.*): (\d+) of (\d+) tubers", line):
                plot = season.plots[heading[1]]
                assert (community, int(heading[3])) == (plot.community, plot.capacity), line
                assert plot.plot not in stated_loads, line
                stated_loads[plot.plot] = int(heading[2])
                continue
            name, tubers, *note = cells(line)
            variety = season.varieties[name]
            assert may_grow(season, variety, plot), line
            assert plot.plot not in new[name], line
            new[name][plot.plot] = int(tubers)
            if before := old_copy("".join(note), plot.plot, int(tubers)):
                old_plot, old_tubers = before
                assert old_plot not in old[name], line
                assert int(tubers) >= min(old_tubers, min_copy) if min_copy else int(tubers) == old_tubers, line
                old[name][old_plot] = old_tubers
            else:
                # Only a first copy may be smaller, and then it has all the seed.
                assert min_copy and int(tubers) >= min(min_copy, variety.stock - variety.reserve), line
            loads[plot.plot] += int(tubers)
            assert loads[plot.plot] <= plot.capacity, line
    assert loads == stated_loads
    return old, new


def audit_stock(season, report, plan):
    rows = rows_under("Seed stock", report)[1:]
    for row, (name, variety) in zip(rows, season.varieties.items(), strict=True):
        planted = sum(plan[name].values())
        reserved = variety.stock - planted
        assert row == [name, f"{len(plan[name])} of {variety.copies}", *map(str, (planted, reserved, variety.stock))]
        assert reserved >= variety.reserve and len(plan[name]) <= variety.copies, row


def audit_reason(season, name, plantings, zone, room, reason, min_copy):
    """Checks that what the reason tells the growers is so, and returns its kind. With no zone, it's unplanted."""
    variety = season.varieties[name]
    seed = variety.stock - variety.reserve
    spare_seed = seed - sum(plantings.values())
    offers_spare_seed = spare_seed > 0 and not min_copy
    room_needed = {plot: min(tubers, min_copy or tubers) for plot, tubers in plantings.items()}
    purpose = "for a safe copy" if zone else "for it"
    suitable = [
        plot
        for plot in season.plots.values()
        if is_suitable(variety, plot) and plot.capacity > 0 and plot.plot not in season.zones.get(zone, ())
    ]
    allowed = {plot.plot for plot in suitable if may_grow(season, variety, plot)}

    if reason == "there's no seed beyond the reserve":
        return seed == 0 and "no seed"
    if reason == "there's only one tuber to plant":
        return zone and seed == 1 and "one tuber"
    if reason == "only one copy was asked for":
        return zone and variety.copies == 1 and "one copy"

    # The other reasons send the growers to look for land, which has to be what's missing.
    if (min(seed, variety.copies) < 2) if zone else seed == 0:
        return False
    if min_copy and len(plantings) == 1:
        [(plot, tubers)] = plantings.items()
        if spare_seed + max(tubers - min_copy, 0) < min_copy:
            return reason == "there's too little seed for a second copy" and "too little seed"
        room_needed[plot] = min_copy
    if reason == f"there's no plot at the right altitude {purpose}":
        return not suitable and "altitude"
    if named := re.fullmatch("needs permission for (.*)", reason):
        communities = sorted({plot.community for plot in suitable})
        return not allowed and sorted(named[1].split(" or ")) == communities and "permission"
    if named := re.fullmatch("some of its spare seed would now fit in (.*)", reason):
        return offers_spare_seed and named[1] in allowed and room[named[1]] > 0 and "spare seed"
    if named := re.fullmatch("moving a copy to (.*) would expose it to another zone", reason):
        target, planted = named[1], plantings.keys()
        outcomes = [planted - {plot} | {target} for plot in planted if room_needed[plot] <= room[target]]
        is_trade = all(threats(season, plots) - threats(season, planted) for plots in outcomes)
        roomy = [plot for plot in season.plots if plot in allowed and room[plot] >= min(room_needed.values())]
        return roomy[:1] == [target] and outcomes and is_trade and "other zone"
    if reason == f"no room was found {purpose}":
        needed = 1 if offers_spare_seed else min(room_needed.values())
        return allowed and all(room[plot] < needed for plot in allowed) and "no room"
    return False


def plots_for_first_copy(season, name, room, min_copy):
    variety = season.varieties[name]
    tubers = min(variety.stock - variety.reserve, min_copy)
    return [
        plot.plot
        for plot in season.plots.values()
        if 0 < tubers <= room[plot.plot] and may_grow(season, variety, plot)
    ]


def plots_at_limit(season, old, new):
    """Returns the plots where one more variety's lone copy would take a count above the old plan's."""
    before, after = wiped_out(season, old), wiped_out(season, new)
    is_total_at_limit = len(set().union(*after.values())) == len(set().union(*before.values()))
    zones = [zone for zone in season.zones if is_total_at_limit or len(after[zone]) == len(before[zone])]
    return {plot for zone in zones for plot in season.zones[zone]}


def audit_exposed(season, report, old, plan, min_copy):
    """Returns the kinds of reason that were given."""
    rows = rows_under("Varieties still exposed", report)
    expected = [[name, zone] for zone, names in wiped_out(season, plan).items() for name in names]
    expected += [[name, "(not planted)"] for name in plan if not plan[name]]
    assert sorted(row[:2] for row in rows) == sorted(expected)

    empty, room = rooms(season, plan, None), rooms(season, plan, min_copy)
    at_limit = plots_at_limit(season, old, plan)
    kinds = set()
    for name, zone, reason in rows:
        if plan[name]:
            kind = audit_reason(season, name, plan[name], zone, room, reason, min_copy)
        elif roomy := min_copy and plots_for_first_copy(season, name, room, min_copy):
            expected = f"planting it in {roomy[0]} would raise the number that one zone's loss would wipe out"
            kind = reason == expected and at_limit.issuperset(roomy) and "raises a count"
        else:
            kind = audit_reason(season, name, {}, None, empty, reason, None)
        assert kind, (name, zone, reason)
        kinds.add(kind)
    return kinds


def audit_unzoned(season, report):
    """Returns the rows of the table of losses, which the warning about plots in no zone follows."""
    rows = rows_under("Varieties that one zone's loss", report)
    unzoned = [name for name in season.plots if not any(name in plots for plots in season.zones.values())]
    if unzoned:
        assert rows.pop() == [f"These plots are in no zone, so they count as safe: {', '.join(unzoned)}"]
    return rows


def audit(season, min_copy=None):
    report = run(season, "--resize", str(min_copy)) if min_copy else run(season)
    old, new = audit_lists(season, report, min_copy)
    assert old == old_plan(season)
    audit_stock(season, report, new)

    before, after = wiped_out(season, old), wiped_out(season, new)
    assert exposes_no_survivor(season, old, new)
    assert all(len(after[zone]) <= len(before[zone]) for zone in season.zones)
    _, *zone_rows, total_row = audit_unzoned(season, report)
    assert zone_rows == [[zone, str(len(before[zone])), str(len(after[zone]))] for zone in season.zones]
    exposed = [set().union(*losses.values()) for losses in (before, after)]
    assert len(exposed[1]) <= len(exposed[0])
    assert total_row == ["(exposed to any zone)", *(str(len(names)) for names in exposed)]
    if min_copy:
        totals = [sum(sum(plantings.values()) for plantings in plan.values()) for plan in (old, new)]
        assert report.endswith("\n\nTubers planted: {} in the old plan, {} in the new\n".format(*totals))
    return Findings(*exposed, audit_exposed(season, report, old, new, min_copy), new)


def audit_lost_output():
    """A plan that was cut short mustn't pass for a whole one."""
    write_sheets(invent_odd(0))
    reader, writer = os.pipe()
    os.close(reader)
    assert subprocess.run([os.environ["PROGRAM"], "."], stdout=writer, stderr=subprocess.DEVNULL).returncode == 3
    os.close(writer)


def main():
    audit_lost_output()

    kinds = set()
    for seed in range(60):
        print("season", seed, flush=True)
        season = invent(seed, variety_count=30, plot_count=12, community_count=4, room=(0.3, 1, 2)[seed % 3])
        kinds |= audit(season).kinds_of_reason | audit(invent_odd(seed)).kinds_of_reason
    assert len(kinds) == 8, f"these seasons should give every kind of reason, and gave {kinds}"

    # Peru has about 4,000 native varieties. Those with one copy, or one community, can't be saved.
    before, after, *_ = audit(invent(0, variety_count=4000, plot_count=600, community_count=30, room=1))
    print(f"exposed varieties fell from {len(before)} to {len(after)}")
    assert len(after) < len(before) / 2

    # The search is slowest when one zone covers most plots, and thousands of varieties can't get out.
    season = invent(0, variety_count=4000, plot_count=600, community_count=30, room=1.2)
    add_drought(season)
    audit(season)


if __name__ == "__main__":
    main()
