# Papas
Spreads scarce seed potatoes among community plots, so that one frost or blight threatens fewer varieties.

The communities' old Python module, legacy/seed_placement.py, finds the plots at suitable altitudes and fills the nearest. Papas calls it for both, and then exchanges whole plantings between plots, to separate each variety's copies across the growers' hazard zones. It tests both plans against the loss of each zone. A zone's loss wipes out a variety when all of its plantings are in that zone. A variety that isn't planted at all is listed as exposed, but isn't in the counts.

## Running it
Building needs Python 3.11 or later and a C compiler. Keep the folder tmp/main.foreign beside the program.

    stet build
    tmp/main example

That begins as below, and goes on with each community's planting list and each variety's stock. test/example.out has all of it.

    Varieties that one zone's loss would wipe out
      Zone lost              Old plan  New plan
      Plateau frost                 3         2
      River blight                  2         1
      East hail                     0         0
      (exposed to any zone)         5         3

    Varieties still exposed
      Ruk'i        Plateau frost  there's no plot at the right altitude for a safe copy
      Yana Suytu   Plateau frost  needs permission for Sacaca or Paru Paru
      Puka Huayro  River blight   there's only one tuber to plant

It exits with 0 if it printed a plan, even one with exposed varieties, 1 if the old module's plan breaks a rule, 2 for a missing or mistaken sheet, and 3 if output was lost.

## The sheets
The folder has four CSV files, in UTF-8. Those in example/ are invented. Any sheet may also have a `notes` column.

| File | Columns | Each row is |
|-|-|-|
| varieties.csv | variety, stock, reserve, copies, min_altitude, max_altitude, latitude, longitude | A variety: its tubers, how many of those to hold back, how many plots to plant it in, the altitudes that suit it, and where its seed is stored |
| plots.csv | plot, community, altitude, capacity, latitude, longitude | A plot, and how many tubers it holds |
| permissions.csv | variety, community | The guardians' permission to grow a variety in a community. Their own community needs a row too |
| zones.csv | zone, plot | A plot that would be lost with a zone. Zones may overlap |

Altitudes are whole meters, and positions are decimal degrees.

Check the zones in the report's first table, since a mistyped name makes a new zone, and can hide an exposed variety. The report warns of names that differ only in accents, spaces or punctuation, but not of a wrong letter.

## What's proved, checked and tested
**Checked on every run.** Python is trusted to say which altitudes are suitable. Its plan is checked against the first three rules below, and each exchange is checked on the plots and varieties that it touches. An exchange also has to get a variety out of a zone, and each other planting that it moves has to have no room to stay. If a check fails, the program stops and prints no plan.

**Proved.** Those checks are enough, for every input. In any plan that reaches the report:
- No variety goes to a community without its guardians' permission, or to a plot that the old module finds unsuitable.
- Each variety's planted and reserved tubers add up exactly to its stock, and at least the reserve that was asked for is held back.
- No plot is overfilled.
- No zone's loss wipes out a variety in the new plan that would have survived it in the old. So the number that each zone wipes out never rises, and nor does the total exposed to any zone. All those numbers are counted correctly, and the total counts each variety once.
- Each variety has the same reserve in both plans, and copies of the same sizes, each in a different plot.
- The new plan is the same as the old unless it saves some variety from some zone.
- The reason that's chosen for an exposed variety is true of the plan:
  - "Needs permission" names just the communities with a suitable plot outside the zone, and none is permitted already. Their plots may be full or too small, so permission may not be enough.
  - "No room" means that there are permitted, suitable plots outside the zone, and none has room for a whole copy or for any spare seed. Part of a copy might fit.
  - A plot that's named is permitted, suitable, outside the zone and has the room. That moving a copy there would expose it to another zone is only tested.

It's also proved that the search always ends, with a plan or at a failed check, though not how soon. That it saves any variety is only tested.

The proofs begin with the sheets as they were read and with Python's answers, and stop before the report is put into words.

**Only tested.**
- Reading the sheets. Drawn sheets, with rows and columns in any order and look-alike names in any case, spacing, style of punctuation and form of accent, have to be read as they were meant. The warning about zones has to name just those that look alike.
- The Python module, and passing data to it and back. The old plan in the report has to be the one that the module gives when it's called directly.
- Printing. test/seasons.py audits the report's counts, exposed varieties, reasons, lists and stock against the sheets, for up to 4,000 varieties in 600 plots.
- Speed. With up to 40 tubers of each variety, a season of that size takes 4 to 15 seconds and up to 270 MB. With up to 400 and full plots it can take half a minute, and with thousands, many minutes. test/speed.py and slow/shapes.py limit the time for the first two.
- That a good old plan and the search's exchanges pass the checks.
- That the smallest variety does as well as if no other could move, and that lone copies get only the room that's left.
- That an exchange needs all of its moves, and that no single move or swap is left that would help without harming a variety. Both are tried on drawn seasons, with three communities and up to four copies of unequal sizes. The search can miss a longer exchange, so the new plan isn't always the best possible.
