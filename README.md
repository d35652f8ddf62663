# Papas
Spreads scarce seed potatoes among community plots, so that one frost or blight threatens fewer varieties.

The communities' old Python module, legacy/seed_placement.py, finds the plots at suitable altitudes and fills the nearest. Papas calls it for both, and then exchanges whole plantings between plots, to separate each variety's copies across the growers' hazard zones. It tests both plans against the loss of each zone. A zone's loss wipes out a variety when all of its plantings are in that zone.

## Running it
Building needs Python 3.11 or later and a C compiler. Keep the folder tmp/main.foreign beside the program.

    stet build
    tmp/main example

That begins as below, and goes on with each community's planting list and each variety's stock. test/example.out has all of it.

    Varieties that one zone's loss would wipe out
      Zone lost              Old plan  New plan
      Plateau frost                 3         2
      River blight                  2         1
      East hail                     0         0
      (exposed to any zone)         5         3

    Varieties still exposed
      Ruk'i        Plateau frost  there's no plot at the right altitude for a safe copy
      Yana Suytu   Plateau frost  needs permission for Sacaca or Paru Paru
      Puka Huayro  River blight   there's only one tuber to plant

It exits with 0 if it printed a plan, even one with exposed varieties, 1 if the old module's plan breaks a rule, 2 for a missing or mistaken sheet, and 3 if output was lost.

## The sheets
The folder has four CSV files, in UTF-8. Those in example/ are invented. Any sheet may also have a `notes` column.

| File | Columns | Each row is |
|-|-|-|
| varieties.csv | variety, stock, reserve, copies, min_altitude, max_altitude, latitude, longitude | A variety: its tubers, how many of those to hold back, how many plots to plant it in, the altitudes that suit it, and where its seed is stored |
| plots.csv | plot, community, altitude, capacity, latitude, longitude | A plot, and how many tubers it holds |
| permissions.csv | variety, community | The guardians' permission to grow a variety in a community. Their own community needs a row too |
| zones.csv | zone, plot | A plot that would be lost with a zone. Zones may overlap |

Altitudes are whole meters, and positions are decimal degrees.

## What's proved, checked and tested
**Checked on every run.** Neither Python nor the search for exchanges is trusted. The old plan is checked in full, and each exchange is checked on the plots and varieties that it touches. If a check fails, the program stops and prints no plan.

**Proved.** Those checks are enough, for every input. In any plan that reaches the report:
- No variety goes to a community without its guardians' permission, or to a plot that the old module finds unsuitable.
- Each variety's planted and reserved tubers add up exactly to its stock, and at least the reserve that was asked for is held back.
- No plot is overfilled.
- No zone's loss wipes out a variety in the new plan that would have survived it in the old. So the number that each zone wipes out never rises, and those numbers are counted correctly.
- Each variety has the same reserve in both plans, and copies of the same sizes, each in a different plot.

**Only tested.** Reading the sheets, the Python module, the reasons beside exposed varieties, and printing. test/seasons.py audits the printed report against the sheets, for up to 4,000 varieties in 600 plots, which take about 5 seconds and 140 MB. It's also only tested that the search ends, passes its checks, and leaves no single move or swap that would help without harming a variety. It can miss a longer exchange, so the new plan isn't always the best possible.
