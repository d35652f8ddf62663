"""The Python side of old_module.stet. Stet numbers the plots, and the old module names them."""
import seed_placement
from stet import Allotment, Planting


def old_variety(variety):
    return seed_placement.Variety(
        name=variety.name,
        stock=variety.stock,
        reserve=variety.reserve,
        copies=variety.copies,
        min_altitude=variety.min_altitude,
        max_altitude=variety.max_altitude,
        location=variety.location,
        permitted=frozenset(variety.permitted),
    )


def old_plot(plot):
    return seed_placement.Plot(
        name=plot.name,
        community=plot.community,
        altitude=plot.altitude,
        capacity=plot.capacity,
        location=plot.location,
    )


def ids_by_name(plots):
    return {plot.name: index for index, plot in enumerate(plots)}


def suitable_plots(varieties, plots):
    ids = ids_by_name(plots)
    old_plots = [old_plot(plot) for plot in plots]
    return [
        {ids[plot.name] for plot in seed_placement.suitable_plots(old_variety(variety), old_plots)}
        for variety in varieties
    ]


def place(varieties, plots):
    ids = ids_by_name(plots)
    plan = seed_placement.place([old_variety(variety) for variety in varieties], [old_plot(plot) for plot in plots])

    def converted(allotment):
        plantings = [Planting(plot=ids[name], tubers=tubers) for name, tubers in allotment.plantings.items()]
        return Allotment(plantings=plantings, reserved=allotment.reserved)

    return [converted(plan[variety.name]) for variety in varieties]
