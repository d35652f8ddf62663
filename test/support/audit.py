"""Audits what the program prints for a season against the season's sheets."""
import re
from collections import namedtuple

from .program import run
from .reasons import ReasonAuditor
from .season import exposes_no_survivor, may_grow, old_plan, wiped_out

Findings = namedtuple("Findings", "exposed_before exposed_after reasons plan")


def sections(title, report):
    """Returns the lines of each section whose title begins this way."""
    return [section.splitlines() for section in report.split("\n\n") if section.startswith(title)]


def cells(line):
    return re.split(" {2,}", line.strip())


def rows_under(title, report):
    return [cells(line) for section in sections(title, report) for line in section[1:]]


def old_copy(note, plot, tubers):
    """Returns the plot and size that a copy's note says it had in the old plan, or None if it's a new copy."""
    if note == "(new copy)":
        return None
    if resized := re.fullmatch(r"\(old plan: (\d+) in (.*)\)", note):
        assert int(resized[1]) != tubers, note
        return resized[2], int(resized[1])
    old_plot = re.fullmatch(r"\(old plan: (.*)\)", note)[1] if note else plot
    assert bool(note) == (old_plot != plot), note
    return old_plot, tubers


def audit_lists(season, report, min_copy=None):
    """Returns the old plan as the lists' notes give it, and the new, each as tubers by variety and plot."""
    old, new = ({name: {} for name in season.varieties} for _ in range(2))
    stated_loads, loads = {}, dict.fromkeys(season.plots, 0)
    for title, *lines in sections("Planting list", report):
        community = title.removeprefix("Planting list for ")
        for line in lines:
            if heading := re.fullmatch(r"  (\S.*): (\d+) of (\d+) tubers", line):
                plot = season.plots[heading[1]]
                assert (community, int(heading[3])) == (plot.community, plot.capacity), line
                assert plot.plot not in stated_loads, line
                stated_loads[plot.plot] = int(heading[2])
                continue
            name, tubers, *note = cells(line)
            variety = season.varieties[name]
            assert may_grow(season, variety, plot), line
            assert plot.plot not in new[name], line
            new[name][plot.plot] = int(tubers)
            if before := old_copy("".join(note), plot.plot, int(tubers)):
                old_plot, old_tubers = before
                assert old_plot not in old[name], line
                assert int(tubers) >= min(old_tubers, min_copy) if min_copy else int(tubers) == old_tubers, line
                old[name][old_plot] = old_tubers
            else:
                # Only a first copy may be smaller, and then it has all the seed.
                assert min_copy and int(tubers) >= min(min_copy, variety.stock - variety.reserve), line
            loads[plot.plot] += int(tubers)
            assert loads[plot.plot] <= plot.capacity, line
    assert loads == stated_loads
    return old, new


def audit_stock(season, report, plan):
    rows = rows_under("Seed stock", report)[1:]
    for row, (name, variety) in zip(rows, season.varieties.items(), strict=True):
        planted = sum(plan[name].values())
        reserved = variety.stock - planted
        assert row == [name, f"{len(plan[name])} of {variety.copies}", *map(str, (planted, reserved, variety.stock))]
        assert reserved >= variety.reserve and len(plan[name]) <= variety.copies, row


def audit_exposed(season, report, old, plan, min_copy):
    """Returns each Reason that was given."""
    rows = rows_under("Varieties still exposed", report)
    expected = [[name, zone] for zone, names in wiped_out(season, plan).items() for name in names]
    expected += [[name, "(not planted)"] for name in plan if not plan[name]]
    assert sorted(row[:2] for row in rows) == sorted(expected)

    auditor = ReasonAuditor(season, old, plan, min_copy)
    return {auditor.audit(name, zone, words) for name, zone, words in rows}


def audit_unzoned(season, report):
    """Returns the rows of the table of losses, which the warning about plots in no zone follows."""
    rows = rows_under("Varieties that one zone's loss", report)
    unzoned = [name for name in season.plots if not any(name in plots for plots in season.zones.values())]
    if unzoned:
        assert rows.pop() == [f"These plots are in no zone, so they count as safe: {', '.join(unzoned)}"]
    return rows


def audit(season, min_copy=None):
    """Runs the program, with --resize if `min_copy` is given, and fails if anything in its report is wrong."""
    report = run(season, "--resize", str(min_copy)) if min_copy else run(season)
    old, new = audit_lists(season, report, min_copy)
    assert old == old_plan(season)
    audit_stock(season, report, new)

    before, after = wiped_out(season, old), wiped_out(season, new)
    assert exposes_no_survivor(season, old, new)
    assert all(len(after[zone]) <= len(before[zone]) for zone in season.zones)
    _, *zone_rows, total_row = audit_unzoned(season, report)
    assert zone_rows == [[zone, str(len(before[zone])), str(len(after[zone]))] for zone in season.zones]
    exposed = [set().union(*losses.values()) for losses in (before, after)]
    assert len(exposed[1]) <= len(exposed[0])
    assert total_row == ["(exposed to any zone)", *(str(len(names)) for names in exposed)]
    if min_copy:
        totals = [sum(sum(plantings.values()) for plantings in plan.values()) for plan in (old, new)]
        assert report.endswith("\n\nTubers planted: {} in the old plan, {} in the new\n".format(*totals))
    return Findings(*exposed, audit_exposed(season, report, old, new, min_copy), new)
