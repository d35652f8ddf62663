#!/usr/bin/env python3
"""Runs the built program, $PROGRAM, on invented seasons, and audits what it prints against the sheets."""
import os
import subprocess
import sys

sys.dont_write_bytecode = True

from support.audit import audit
from support.inventing import add_drought, invent, invent_odd
from support.program import write_sheets
from support.reasons import Reason


def audit_lost_output():
    """A plan that was cut short mustn't pass for a whole one."""
    write_sheets(invent_odd(0))
    reader, writer = os.pipe()
    os.close(reader)
    assert subprocess.run([os.environ["PROGRAM"], "."], stdout=writer, stderr=subprocess.DEVNULL).returncode == 3
    os.close(writer)


def main():
    audit_lost_output()

    reasons = set()
    for seed in range(60):
        print("season", seed, flush=True)
        season = invent(seed, variety_count=30, plot_count=12, community_count=4, room=(0.3, 1, 2)[seed % 3])
        reasons |= audit(season).reasons | audit(invent_odd(seed)).reasons
    expected = set(Reason) - {Reason.TOO_LITTLE_SEED, Reason.RAISES_COUNT}  # Those two need --resize.
    assert reasons == expected, f"missing or unexpected reasons: {reasons ^ expected}"

    # Peru has about 4,000 native varieties. Those with one copy, or one community, can't be saved.
    before, after, *_ = audit(invent(0, variety_count=4000, plot_count=600, community_count=30, room=1))
    print(f"exposed varieties fell from {len(before)} to {len(after)}")
    assert len(after) < len(before) / 2

    # The search is slowest when one zone covers most plots, and thousands of varieties can't get out.
    season = invent(0, variety_count=4000, plot_count=600, community_count=30, room=1.2)
    add_drought(season)
    audit(season)


if __name__ == "__main__":
    main()
