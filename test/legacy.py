#!/usr/bin/env python3
"""Tests the old Python module by itself."""
import sys
import unittest
from pathlib import Path

sys.dont_write_bytecode = True
sys.path.insert(0, str(Path(__file__).resolve().parent.parent / "legacy"))

from seed_placement import Allotment, Plot, Variety, distance_km, place, suitable_plots


def plot(name, east, capacity=100, altitude=4000, community="Amaru"):
    return Plot(name, community, altitude, capacity, (0, east))


def variety(name="Puka", stock=10, reserve=0, copies=2, permitted=("Amaru",)):
    return Variety(name, stock, reserve, copies, 3800, 4200, (0, 0), frozenset(permitted))


class OldModule(unittest.TestCase):
    def test_both_ends_of_the_altitude_range_suit(self):
        plots = [plot(str(meters), 0, altitude=meters) for meters in (3799, 3800, 4200, 4201)]
        self.assertEqual(suitable_plots(variety(), plots), plots[1:3])

    def test_distance(self):
        cusco, lima = (-13.53, -71.97), (-12.05, -77.04)
        self.assertAlmostEqual(distance_km(cusco, lima), 574, delta=1)

    def test_the_nearest_plots_get_even_shares(self):
        plan = place([variety(stock=11, reserve=2)], [plot("far", 3), plot("near", 1), plot("next", 2)])
        self.assertEqual(plan["Puka"], Allotment({"near": 5, "next": 4}, 2))

    def test_forbidden_and_unsuitable_plots_are_passed_over(self):
        plots = [plot("other", 1, community="Sacaca"), plot("low", 2, altitude=3000), plot("far", 3)]
        self.assertEqual(place([variety()], plots)["Puka"], Allotment({"far": 10}, 0))

    def test_a_plot_that_holds_the_whole_share_comes_first(self):
        plan = place([variety(copies=1)], [plot("corner", 1, capacity=1), plot("field", 2)])
        self.assertEqual(plan["Puka"], Allotment({"field": 10}, 0))

    def test_seed_without_room_stays_in_reserve(self):
        plan = place([variety()], [plot("a", 1, capacity=2), plot("b", 2, capacity=3)])
        self.assertEqual(plan["Puka"], Allotment({"a": 2, "b": 3}, 5))
        self.assertEqual(place([variety()], [])["Puka"], Allotment({}, 10))

    def test_first_copies_come_before_second_ones(self):
        plan = place([variety(), variety("Yana")], [plot("a", 1, capacity=5), plot("b", 2, capacity=5)])
        self.assertEqual(plan, {"Puka": Allotment({"a": 5}, 5), "Yana": Allotment({"b": 5}, 5)})

    def test_the_variety_with_fewest_choices_goes_first(self):
        varieties = [variety(copies=1, permitted=("Amaru", "Sacaca")), variety("Yana", copies=1)]
        plan = place(varieties, [plot("home", 1, capacity=10), plot("away", 2, community="Sacaca")])
        self.assertEqual(plan, {"Puka": Allotment({"away": 10}, 0), "Yana": Allotment({"home": 10}, 0)})


if __name__ == "__main__":
    unittest.main()
