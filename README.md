# Papas
Spreads scarce seed potatoes among community plots, so that one frost or blight threatens fewer varieties.

The communities' old Python module, legacy/seed_placement.py, finds the plots at suitable altitudes and fills the nearest. Papas calls it for both, and then exchanges whole plantings between plots, to separate each variety's copies across the growers' hazard zones. It tests both plans against the loss of each zone. A zone's loss wipes out a variety when all of its plantings are in that zone. A variety that isn't planted at all is listed as exposed, but isn't in the counts.

## Running it
Building needs Python 3.11 or later and a C compiler. Keep the folder tmp/main.foreign beside the program.

    stet build
    tmp/main example

That begins as below, and goes on with each community's planting list and each variety's stock. test/example.out has all of it.

    Varieties that one zone's loss would wipe out
      Zone lost              Old plan  New plan
      Plateau frost                 3         2
      River blight                  2         1
      East hail                     0         0
      (exposed to any zone)         5         3

    Varieties still exposed
      Ruk'i        Plateau frost  there's no plot at the right altitude for a safe copy
      Yana Suytu   Plateau frost  needs permission for Sacaca or Paru Paru
      Puka Huayro  River blight   there's only one tuber to plant

It exits with 0 if it printed a plan, even one with exposed varieties, 1 if the old module's plan breaks a rule, 2 for a mistaken option or a missing or mistaken sheet, and 3 if output was lost.

## How plantings are exchanged
Varieties take turns, those with the smallest average planting first. If moving one whole copy into empty places gets a variety out of a zone, it takes the move that leaves it exposed to the fewest zones. Otherwise other plantings may move to make room. No move exposes any variety to a new zone.

The new plan isn't always the best possible. Each exchange moves just one of a variety's copies, and has to help by itself. So a variety can stay exposed when moving two of its own copies would have saved it. The search can also miss a long exchange among several varieties.

**A new permission can leave more varieties exposed, so compare the reports before and after.** The smallest variety goes first, even when the room that it takes would have saved two others. In example/, permitting Yana Suytu in Paru Paru, as the report suggests, saves it but raises the number exposed from 3 to 4.

## When land is short
Whole plantings can't move if no plot has room for them. So there's an option to resize copies too, where N is the fewest tubers worth planting as a copy:

    tmp/main example --resize N

Three stages then follow the exchanges, and NOTES.md has their rules in full.
- **Rescues.** An exposed variety adds a copy of N tubers outside the zone, if it has fewer than were asked for, or moves one there and cuts it to N. Other copies are cut to raise the seed or the room, but never below N.
- **First copies.** A variety that the old plan left out plants N tubers, or all its spare seed if that's less, and gets the room as a rescue does. It prefers the plot in the fewest zones, and then makes its own rescues. One that stays exposed adds to the counts in the first table, and those may never rise above the old plan's. If every plot with room would raise one, the variety stays unplanted, and the report says so.
- **Topping up.** Each variety plants its spare seed, which is what's unplanted beyond the reserve that was asked for, in its smallest copies whose plots have empty places.

The lists mark a resized copy as in "(old plan: 50 in Qocha Pata)", and an added one as "(new copy)". The report ends with the tubers planted in each plan. The new plan may plant fewer, since cut tubers can't always be planted again.

## The sheets
The folder has four CSV files, in UTF-8. Those in example/ are invented. Any sheet may also have a `notes` column.

| File | Columns | Each row is |
|-|-|-|
| varieties.csv | variety, stock, reserve, copies, min_altitude, max_altitude, latitude, longitude | A variety: its tubers, how many of those to hold back, how many plots to plant it in, the altitudes that suit it, and where its seed is stored |
| plots.csv | plot, community, altitude, capacity, latitude, longitude | A plot, and how many tubers it holds |
| permissions.csv | variety, community | The guardians' permission to grow a variety in a community. Their own community needs a row too |
| zones.csv | zone, plot | A plot that would be lost with a zone. Zones may overlap |

Altitudes are whole meters, and positions are decimal degrees.

### Names
Names match whatever their case, their surrounding or repeated spaces, their invisible characters or their way of typing an accent. The signs in each row below match too. A name prints as it's typed in the first row that lists it.

| Sign | May be typed as |
|-|-|
| Apostrophe | `'` `‘` `’` `´` `` ` ``, U+02B9, U+02BB, U+02BC, U+02BD, U+02C8, U+2032, and U+A78C or its capital |
| Quote | `"` `“` `”` |
| Dash | `-`, and U+2010 to U+2015 |
| Degree | `°` `º` |

Matching stops there, and a name with a direction mark is refused. A zone that's typed in any other way becomes a new zone, and can hide an exposed variety, so check the zones in the report's first table.
- The report warns of zones that differ only in accents, spaces or punctuation, such as `Q'asa` and `Qasa`, `"Alto"` and `«Alto»`, or a dash and a minus sign.
- It doesn't warn of a different letter, even one that looks the same, such as a Cyrillic `а`. That includes `Nº` against `No` or `№`, and other signs that Unicode counts as letters, such as `ª` and `ʾ` (U+02BE).

## How long it takes
These are whole runs, Python included, on one four-core machine. Each season has 4,000 varieties in 600 plots, with up to 40 tubers of each in 1 to 4 copies, unless its row says otherwise. In an *open* one, everything is permitted and suitable everywhere. A *large* zone has a random four fifths of the plots. Memory peaked at about 270 MB with 20 copies.

| Season | Seconds |
|-|-:|
| Ordinary | 2 |
| Room for three tenths of the seed, and 30 large zones, with or without `--resize 3` | 3 |
| The same with `--resize 3`, if it's open or has 100 large zones | 6 |
| Open, with one drought zone over most plots | 6 |
| The same with 10, 20 or 40 copies, where most of the time is the old module's | 8, 11, 12 |

Some shapes stay slow. In each, the plots are just about full, and many varieties search in vain for others that could make room.

| Season | Seconds |
|-|-:|
| Room for just about all of the seed, and 15 large zones | 17 |
| The same room, open, with 30 large zones, 4 copies and `--resize 3` | 19 |
| Up to 400 tubers of each, with room for nine tenths and a drought zone | 9 |
| The same with up to 4,000 tubers, for only 1,300 varieties in 200 plots | 14 |
| The same with up to 4,000 tubers, at full size | 240 |

Resizing isn't slowed by huge stocks. It added under 2 seconds to a season that was built to need 300 rounds of rescues.

## What's proved, checked and tested
**Checked on every run.** Python is trusted to say which altitudes are suitable. Its plan is checked against the first four rules below. Every change to that plan is then checked as it's made: each exchange, cut, rescue, first copy and top-up. An exchange or a rescue also has to get a variety out of a zone, and an exchange may move other plantings only to make room. If a check fails, the program stops and prints no plan.

**Proved.** Those checks are enough, for every input. In any plan that reaches the report:
- No variety goes to a community without its guardians' permission, or to a plot that the old module finds unsuitable.
- Each variety's planted and reserved tubers add up exactly to its stock, and at least the reserve that was asked for is held back.
- No plot is overfilled.
- Each of a variety's copies is in a different plot.
- A variety that the old plan planted survives every zone's loss that it would have survived there.
- The number that each zone wipes out never rises from the old plan to the new, and nor does the total exposed to any zone. Those numbers are counted correctly. They include newly planted varieties and leave out unplanted ones, and the total counts each variety once.
- If moving one whole copy into empty places would make a variety safe from every zone at the start of a turn at the exchanges, it ends safe. That every planted variety gets a turn is only tested.
- Without `--resize`, each variety has the same reserve in both plans, and copies of the same sizes. The new plan is the same as the old unless it saves some variety from some zone.
- Resizing never costs a variety a copy, or adds one beyond those that were asked for. It cuts no copy below N, and adds none that's smaller, except a first copy that has all of its variety's spare seed. It exposes no planted variety to a zone that it would have survived without resizing.

It's also proved what each reason for an exposed variety means. Here a *usable* plot is one that's permitted, suitable and, if the variety is planted, outside the zone.
- "Needs permission": no plot is usable, and the communities named are just those whose permission would make one so. Their plots may be full or too small.
- "No room": there are usable plots, but none has room for a whole copy or for any spare seed. Moving other plantings might still make room. With `--resize`, it means that even cutting couldn't make room for a new or moved copy.
- "Moving a copy": the plot named is the first usable one with room for a copy. That the move would expose the variety to another zone is only tested.
- "Some of its spare seed would now fit": the plot named is usable, and has an empty place. It may have only one.
- "Too little seed": the variety has one copy, and its spare seed and cutting that copy can't raise N tubers.
- "Planting it would raise the number": the plot named is the first usable one that could make room for a first copy. With `--resize`, an unplanted variety gets this reason whenever there's such a plot. That a copy there would raise a count is only tested.
- The reasons about no seed, one tuber, one copy and altitude mean what they say. A plot of capacity 0 counts as no plot.

The search and the resizing are proved to end, with a plan or at a failed check, though not how soon. That they save or plant any variety, beyond that one move, is only tested.

The proofs begin with the sheets and N as they were read, and with Python's answers. So a zone that's mistyped or missing a plot can still hide an exposed variety. They don't cover putting the report together: that it lists every exposed variety, with the reason that's meant for it, and prints the plan faithfully is only tested.

**Only tested.**
- Reading the sheets. Drawn sheets, with rows and columns in any order and look-alike names in any case, spacing, style of punctuation and form of accent, have to be read as they were meant. The warning about zones has to name just those that look alike. That matching names give the same plan rests on those tests.
- The Python module, and passing data to it and back. The old plan in the report has to be the one that the module gives when it's called directly.
- Printing. test/seasons.py audits the report's counts, exposed varieties, reasons, lists and stock against the sheets, for up to 4,000 varieties in 600 plots. test/resized.py does the same with `--resize`, for up to 1,300 varieties, and audits the marks on copies and the tubers planted.
- Speed. test/speed.py and slow/shapes.py limit the program's own time, without Python's, on many shapes of full-size season with up to 400 tubers of a variety.
- That a good old plan, the search's exchanges and the steps of resizing pass the checks.
- Which rescues are made, which varieties get a first copy and where, which copies are cut and by how much, and topping up. On drawn seasons, the plan has to be the same as that of a slow model, which tries every rescue and first copy, and handles one tuber at a time. The limit on the counts has to change only the plans that would have raised one.
- Which exchange is made. On drawn seasons, a move into empty places has to be the best of all such moves, and any other exchange has to be the one that a plain, slow search finds.
- That the smallest variety, by its exact average, does as well as if no other could move, and that lone copies get only the room that's left.
- That an exchange needs all of its moves, and that no single move or swap is left that would help without harming a variety. Both are tried on drawn seasons, with three communities and up to four copies of unequal sizes.
