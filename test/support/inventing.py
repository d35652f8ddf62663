"""Invents seasons, and changes their shape."""
import itertools
import random

from .season import Plot, Season, Variety


def invent(seed, variety_count, plot_count, community_count, room):
    """`room` is roughly the plots' capacity as a multiple of the seed to plant."""
    rng = random.Random(seed)
    villages = {f"Paru Paru {n}": (rng.uniform(-14, -13), rng.uniform(-72, -71)) for n in range(community_count)}
    season = Season({}, {}, set(), {})
    for n in range(plot_count):
        name, community = f"Wayq'o Nº {n}", f"Paru Paru {n % community_count}"
        latitude, longitude = (degrees + rng.uniform(-0.03, 0.03) for degrees in villages[community])
        capacity = int(rng.uniform(0.5, 1.5) * room * 20 * variety_count / plot_count)
        altitude = rng.randrange(3500, 4500, 50)
        season.plots[name] = Plot(name, community, altitude, capacity, latitude, longitude)
        weather = f"frost{int(latitude * 3)}" if altitude > 3900 else f"río{int(longitude * 3)}"
        for zone in (weather, f"Granizo, {community}"):
            season.zones.setdefault(zone, set()).add(name)
    for n in range(variety_count):
        name, reserve, lowest = f"Puka ñawi {n}", rng.randint(0, 5), rng.randrange(3300, 4200, 50)
        permitted = rng.sample(list(villages), rng.randint(1, community_count))
        copies = rng.choice([1, 2, 2, 2, 3, 3, 3, 4])
        season.varieties[name] = Variety(
            name, reserve + rng.randint(0, 40), reserve, copies, lowest, lowest + 500, *villages[permitted[0]]
        )
        season.permissions.update((name, community) for community in permitted)
    return season


def invent_odd(seed):
    """Returns a tiny season, with zones that overlap anyhow, plots in no zone or of no size, and scarce seed."""
    rng = random.Random(seed)
    season = invent(seed, variety_count=10, plot_count=7, community_count=3, room=1)
    for name, plot in season.plots.items():
        season.plots[name] = plot._replace(capacity=rng.choice([0, 3, 6, 12, 40]), altitude=rng.choice([3800, 4100]))
    for name, variety in season.varieties.items():
        season.varieties[name] = variety._replace(stock=variety.reserve + rng.randint(0, 12))
    season.zones.clear()
    for zone in ("frost", "blight", "hail"):
        season.zones[zone] = set(rng.sample(list(season.plots), rng.randint(2, 6)))
    return season


def full_size(most_tubers=40, room=1, has_drought=False):
    season = invent(0, variety_count=4000, plot_count=600, community_count=30, room=room * most_tubers / 40)
    rng = random.Random(1)
    for name, variety in season.varieties.items():
        season.varieties[name] = variety._replace(stock=variety.reserve + rng.randint(0, most_tubers))
    if has_drought:
        add_drought(season)
    return season


def add_drought(season):
    """Adds one zone that holds the plots of 26 communities in 30."""
    season.zones["drought"] = {name for n, name in enumerate(season.plots) if n % 30 >= 4}


def add_past_frosts(season, count):
    """Adds zones that each hold a random four fifths of the plots."""
    rng = random.Random(3)
    for n in range(count):
        season.zones[f"past frost {n}"] = {plot for plot in season.plots if rng.random() < 0.8}


def let_everything_grow_anywhere(season):
    communities = {plot.community for plot in season.plots.values()}
    season.permissions.update(itertools.product(season.varieties, communities))
    for name, variety in season.varieties.items():
        season.varieties[name] = variety._replace(min_altitude=0, max_altitude=5000)


def ask_for_copies(season, copies):
    for name, variety in season.varieties.items():
        season.varieties[name] = variety._replace(copies=copies)
