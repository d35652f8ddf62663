"""Writes a season's sheets in the working folder, and runs or times the built program, $PROGRAM, on them."""
import csv
import os
import random
import resource
import subprocess
import time
import unicodedata

from .inventing import full_size
from .season import Plot, Variety, old_plan

APOSTROPHES = "'‘’ʼ´`\ua78c\u02b9\u02bb\u02bd\u02c8\u2032"

# The old module takes under a second on an ordinary season. The program's own times, which leave out Python's, are
# compared with that, so that they mean the same on a slower machine. The limits go by the most tubers of a variety.
MAX_SLOWDOWN = {40: 15, 400: 40}


def retyped(rng, name):
    """Returns the name in another case, with other signs or spaces, or with its accents typed apart."""
    name = name.replace("'", rng.choice(APOSTROPHES)).replace("º", rng.choice("º°"))
    cased = rng.choice([name, name.upper(), name.lower()])
    return rng.choice(["", " "]) + unicodedata.normalize(rng.choice(["NFC", "NFD"]), cased) + rng.choice(["", "  "])


def write_sheets(season):
    """Writes the columns in any order, and the permissions and zones in any order and spelling."""
    rng = random.Random(len(season.permissions))

    def untidy(rows):
        return [[retyped(rng, name) for name in row] for row in rng.sample(rows, len(rows))]

    # A zone's first row gives it its place and its spelling in the report.
    members = [[(zone, plot) for plot in sorted(plots)] for zone, plots in season.zones.items()]
    zone_rows = [rows[0] for rows in members] + untidy([row for rows in members for row in rows[1:]])
    for name, header, rows in [
        ("varieties", Variety._fields, season.varieties.values()),
        ("plots", Plot._fields, season.plots.values()),
        ("permissions", ("variety", "community"), untidy(sorted(season.permissions))),
        ("zones", ("zone", "plot"), zone_rows),
    ]:
        order = rng.sample(range(len(header)), len(header))
        with open(f"{name}.csv", "w", newline="", encoding="utf-8") as file:
            csv.writer(file).writerows([row[column] for column in order] for row in [header, *rows])


def run(season, *options):
    write_sheets(season)
    return subprocess.run([os.environ["PROGRAM"], *options, "."], check=True, stdout=subprocess.PIPE).stdout.decode()


def cpu_seconds(season, limit=600, options=()):
    """Returns how long the program took, and fails if it doesn't finish within the limit."""

    def set_limit():
        resource.setrlimit(resource.RLIMIT_CPU, (limit, limit))

    write_sheets(season)
    before = resource.getrusage(resource.RUSAGE_CHILDREN).ru_utime
    command = [os.environ["PROGRAM"], ".", *options]
    code = subprocess.run(command, stdout=subprocess.DEVNULL, preexec_fn=set_limit).returncode
    seconds = resource.getrusage(resource.RUSAGE_CHILDREN).ru_utime - before
    assert code == 0, f"it ended with {code} after {seconds:.0f} s, and had {limit} s"
    return seconds


def time_limits():
    season = full_size()
    start = time.process_time()
    old_plan(season)
    ordinary = time.process_time() - start
    return {most_tubers: round(slowdown * ordinary) for most_tubers, slowdown in MAX_SLOWDOWN.items()}
