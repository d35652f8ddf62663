"""The communities' old planner: finds suitable altitudes, and fills the nearest plots.

It knows nothing of hazard zones, so a variety's copies tend to end up side by side.
"""
import math
from dataclasses import dataclass

EARTH_RADIUS_KM = 6371


@dataclass(frozen=True)
class Plot:
    name: str
    community: str
    altitude: int  # meters
    capacity: int  # tubers
    location: tuple[float, float]  # latitude and longitude, in degrees


@dataclass(frozen=True)
class Variety:
    name: str
    stock: int  # tubers, including the reserve
    reserve: int  # tubers to hold back
    copies: int  # how many plots to plant it in
    min_altitude: int
    max_altitude: int
    location: tuple[float, float]  # where the seed is stored
    permitted: frozenset[str]  # the communities that its guardians allow


@dataclass
class Allotment:
    plantings: dict[str, int]  # tubers, by the plot's name
    reserved: int


def suitable_plots(variety, plots):
    """Returns the plots within the variety's altitudes, both ends included."""
    return [plot for plot in plots if variety.min_altitude <= plot.altitude <= variety.max_altitude]


def distance_km(start, end):
    """Returns the great-circle distance between two locations."""
    start_lat, start_lon, end_lat, end_lon = map(math.radians, (*start, *end))
    haversine = (
        math.sin((end_lat - start_lat) / 2) ** 2
        + math.cos(start_lat) * math.cos(end_lat) * math.sin((end_lon - start_lon) / 2) ** 2
    )
    # Rounding can take it just past 1 for opposite points of the globe.
    return 2 * EARTH_RADIUS_KM * math.asin(math.sqrt(min(haversine, 1)))


def nearest_plots(variety, plots):
    """Returns the names of the suitable, permitted plots, nearest first."""
    allowed = [plot for plot in suitable_plots(variety, plots) if plot.community in variety.permitted]
    allowed.sort(key=lambda plot: distance_km(variety.location, plot.location))
    return [plot.name for plot in allowed]


def place(varieties, plots):
    """Returns each variety's Allotment, by its name. Seed that finds no room stays in reserve.

    Every variety gets one copy before any gets a second, and those with the fewest plots to choose from go first.
    """
    room = {plot.name: plot.capacity for plot in plots}
    choices = {variety.name: nearest_plots(variety, plots) for variety in varieties}
    plan = {variety.name: Allotment({}, variety.stock) for variety in varieties}

    waiting = sorted(varieties, key=lambda variety: len(choices[variety.name]))
    while waiting:
        next_round = []
        for variety in waiting:
            if _plant_copy(variety, plan[variety.name], choices[variety.name], room):
                next_round.append(variety)
        waiting = next_round
    return plan


def _plant_copy(variety, allotment, choices, room):
    """Plants an even share in the nearest plot that can hold it, or else what fits in the roomiest one.

    Returns whether it planted anything.
    """
    seed = allotment.reserved - variety.reserve
    open_plots = [name for name in choices if room[name] > 0 and name not in allotment.plantings]
    copies_left = min(variety.copies - len(allotment.plantings), len(open_plots))
    if seed == 0 or copies_left == 0:
        return False

    share = (seed + copies_left - 1) // copies_left
    chosen = max(open_plots, key=lambda name: min(share, room[name]))  # A tie goes to the nearest.
    tubers = min(share, room[chosen])
    allotment.plantings[chosen] = tubers
    allotment.reserved -= tubers
    room[chosen] -= tubers
    return True
