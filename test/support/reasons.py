"""Checks that the reason given for an exposed variety is so."""
import re
from enum import Enum

from .season import is_suitable, may_grow, rooms, threats, wiped_out


class Reason(Enum):
    """Each value is the pattern of the report's words, with a group for the plot or communities that they name."""

    NO_SEED = "there's no seed beyond the reserve"
    ONE_TUBER = "there's only one tuber to plant"
    ONE_COPY = "only one copy was asked for"
    TOO_LITTLE_SEED = "there's too little seed for a second copy"
    RAISES_COUNT = "planting it in (.*) would raise the number that one zone's loss would wipe out"
    SPARE_SEED = "some of its spare seed would now fit in (.*)"
    OTHER_ZONE = "moving a copy to (.*) would expose it to another zone"
    NO_ROOM = "no room was found {purpose}"
    PERMISSION = "needs permission for (.*)"
    ALTITUDE = "there's no plot at the right altitude {purpose}"


def parse(words, purpose):
    """Returns the Reason, and what it names."""
    for reason in Reason:
        if found := re.fullmatch(reason.value.format(purpose=purpose), words):
            return reason, "".join(found.groups())
    raise AssertionError("no reason has these words")


def plots_at_limit(season, old, new):
    """Returns the plots where one more variety's lone copy would take a count above the old plan's."""
    before, after = wiped_out(season, old), wiped_out(season, new)
    is_total_at_limit = len(set().union(*after.values())) == len(set().union(*before.values()))
    zones = [zone for zone in season.zones if is_total_at_limit or len(after[zone]) == len(before[zone])]
    return {plot for zone in zones for plot in season.zones[zone]}


class ReasonAuditor:
    """Audits the reasons in one report. `min_copy` is None if its plan wasn't resized."""

    def __init__(self, season, old, plan, min_copy):
        self.season, self.plan, self.min_copy = season, plan, min_copy
        self.empty, self.room = rooms(season, plan, None), rooms(season, plan, min_copy)
        self.at_limit = plots_at_limit(season, old, plan)

    def audit(self, name, zone, words):
        """Returns the Reason that this row of the report gives, and fails if it isn't so."""
        variety = self.season.varieties[name]
        try:
            if self.plan[name]:
                reason, named = parse(words, "for a safe copy")
                self.audit_confined(variety, zone, reason, named)
            else:
                reason, named = parse(words, "for it")
                self.audit_unplanted(variety, reason, named)
        except AssertionError as error:
            error.add_note(f"in the row {name}  {zone}  {words}")
            raise
        return reason

    def audit_unplanted(self, variety, reason, named):
        seed = variety.stock - variety.reserve
        helpful, usable = self.plots_for(variety, lost=())
        roomy = [plot for plot in usable if min(seed, self.min_copy) <= self.room[plot]] if self.min_copy else []

        if seed == 0:
            assert reason is Reason.NO_SEED
        elif roomy:
            assert (reason, named) == (Reason.RAISES_COUNT, roomy[0])
            assert self.at_limit.issuperset(roomy)
        elif reason is Reason.SPARE_SEED:
            assert named in usable and self.empty[named] > 0
        elif reason is Reason.NO_ROOM:
            assert usable and all(self.empty[plot] < 1 for plot in usable)
        else:
            audit_lack_of_plots(reason, named, helpful, usable)

    def audit_confined(self, variety, zone, reason, named):
        plantings = self.plan[variety.variety]
        seed = variety.stock - variety.reserve
        spare_seed = seed - sum(plantings.values())
        offers_spare_seed = spare_seed > 0 and not self.min_copy
        helpful, usable = self.plots_for(variety, lost=self.season.zones[zone])
        room_needed = self.room_needed(plantings)

        if reason is Reason.ONE_TUBER:
            assert seed == 1
            return
        if reason is Reason.ONE_COPY:
            assert variety.copies == 1
            return

        # The other reasons are only for a variety that could have a second copy.
        assert seed >= 2 and variety.copies >= 2
        if self.has_too_little_seed(plantings, spare_seed):
            assert reason is Reason.TOO_LITTLE_SEED
        elif reason is Reason.SPARE_SEED:
            assert offers_spare_seed
            assert named in usable and self.empty[named] > 0
        elif reason is Reason.OTHER_ZONE:
            assert [plot for plot in usable if self.room[plot] >= min(room_needed.values())][:1] == [named]
            planted = plantings.keys()
            for leaving in planted:
                if room_needed[leaving] <= self.room[named]:
                    assert threats(self.season, planted - {leaving} | {named}) - threats(self.season, planted)
        elif reason is Reason.NO_ROOM:
            needed = 1 if offers_spare_seed else min(room_needed.values())
            assert usable and all(self.room[plot] < needed for plot in usable)
        else:
            audit_lack_of_plots(reason, named, helpful, usable)

    def plots_for(self, variety, lost):
        """Returns the plots that would do, given permission and room, and the names of those that are permitted."""
        helpful = [
            plot
            for plot in self.season.plots.values()
            if is_suitable(variety, plot) and plot.capacity > 0 and plot.plot not in lost
        ]
        return helpful, [plot.plot for plot in helpful if may_grow(self.season, variety, plot)]

    def room_needed(self, plantings):
        """Returns the room that each copy would need elsewhere, by its plot."""
        if not self.min_copy:
            return plantings
        if len(plantings) == 1:
            return dict.fromkeys(plantings, self.min_copy)  # A lone copy stays, and the room is for a new one.
        return {plot: min(tubers, self.min_copy) for plot, tubers in plantings.items()}

    def has_too_little_seed(self, plantings, spare_seed):
        if not self.min_copy or len(plantings) != 1:
            return False
        [tubers] = plantings.values()
        return spare_seed + max(tubers - self.min_copy, 0) < self.min_copy


def audit_lack_of_plots(reason, named, helpful, usable):
    assert not usable
    if helpful:
        assert reason is Reason.PERMISSION
        assert sorted(named.split(" or ")) == sorted({plot.community for plot in helpful})
    else:
        assert reason is Reason.ALTITUDE
