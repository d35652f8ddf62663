# Papas
Papas tells communities that safeguard native potatoes where to plant their scarce seed, so that one frost or blight threatens fewer varieties.

Growers plant each variety in several plots. Its tubers in one plot are called a *copy*, or a *planting*. Neighboring plots can fail together, so the growers also list *zones*, which are groups of plots that one hazard could destroy. A variety is *exposed* to a zone when all of its copies are there, since losing that zone would wipe it out. Tubers that are held in reserve don't save it, because they don't keep past their season.

The communities' old Python module, legacy/seed_placement.py, knows nothing of zones. It finds the permitted plots at suitable altitudes and fills the nearest, which gives the *old plan*. Papas calls that module, and then exchanges plantings between plots to separate each variety's copies, which gives the *new plan*. It tests both plans against the loss of each zone, and prints the varieties that are still exposed and a planting list for each community.

## The sheets
You describe a season in a folder of four CSV files, in UTF-8. The folder example/ has an invented season to start from. Any sheet may also have a `notes` column.

| File | Columns | Each row is |
|-|-|-|
| varieties.csv | variety, stock, reserve, copies, min_altitude, max_altitude, latitude, longitude | A variety: its tubers, how many of those to hold back, how many plots to plant it in, the altitudes that suit it, and where its seed is stored |
| plots.csv | plot, community, altitude, capacity, latitude, longitude | A plot, and how many tubers it holds |
| permissions.csv | variety, community | The guardians' permission to grow a variety in a community. Their own community needs a row too |
| zones.csv | zone, plot | A plot that would be lost with a zone. Zones may overlap |

Altitudes are whole meters, and positions are decimal degrees.

**Check the zones with care, since a zone that's mistyped or missing a plot can hide an exposed variety.** A plot that's in no zone counts as safe, and the report names such plots in case one was forgotten.

### Names
Names match whatever their case, their surrounding or repeated spaces, their invisible characters or their way of typing an accent. The signs in each row below match too. A name prints as it's typed in the first row that lists it.

| Sign | May be typed as |
|-|-|
| Apostrophe | `'` `‘` `’` `´` `` ` ``, U+02B9, U+02BB, U+02BC, U+02BD, U+02C8, U+2032, and U+A78C or its capital |
| Quote | `"` `“` `”` |
| Dash | `-`, and U+2010 to U+2015 |
| Degree | `°` `º` |

Matching stops there, and a name with a direction mark is refused. A zone that's typed in any other way becomes a new zone, and can hide an exposed variety, so check the zones in the report's first table.
- The report warns of zones that differ only in accents, spaces or punctuation, such as `Q'asa` and `Qasa`, `"Alto"` and `«Alto»`, or a dash and a minus sign.
- It doesn't warn of a different letter, even one that looks the same, such as a Cyrillic `а`. That includes `Nº` against `No` or `№`, and other signs that Unicode counts as letters, such as `ª` and `ʾ` (U+02BE).

## Running it
To build Papas, you need Stet, Python 3.11 or later, and a C compiler. These commands build it and plan the example season. If you move the program, keep the folder tmp/main.foreign beside it.

    stet build
    tmp/main example

The report begins as below, and goes on with each community's planting list and each variety's stock. The file test/example.out has all of it.

    Varieties that one zone's loss would wipe out
      Zone lost              Old plan  New plan
      Plateau frost                 3         2
      River blight                  2         1
      East hail                     0         0
      (exposed to any zone)         5         3

    Varieties still exposed
      Ruk'i        Plateau frost  there's no plot at the right altitude for a safe copy
      Yana Suytu   Plateau frost  needs permission for Sacaca or Paru Paru
      Puka Huayro  River blight   there's only one tuber to plant

The numbers in the first table are called the *counts*. A variety that isn't planted at all is listed as exposed, but isn't in the counts.

Papas exits with 0 if it printed a plan, even one with exposed varieties. It exits with 1 if the old plan breaks a rule, with 2 for a mistaken option or a missing or mistaken sheet, and with 3 if output was lost.

## How plantings are exchanged
Varieties take turns, and those with the smallest average planting go first. If moving one whole copy into empty places gets a variety out of a zone, it takes the move that leaves it exposed to the fewest zones. Otherwise other plantings may move to make room. No move exposes any variety to a new zone.

The new plan isn't always the best possible. Each exchange moves just one of a variety's copies, and has to help by itself. So a variety can stay exposed when moving two of its own copies would have saved it. The search can also miss a long exchange among several varieties.

**A new permission can leave more varieties exposed, so compare the reports before and after.** The smallest variety goes first, even when the room that it takes would have saved two others. These commands permit Yana Suytu in Paru Paru, as the report above suggests. That saves it, but raises the number exposed from 3 to 4.

    mkdir -p tmp/season
    cp example/*.csv tmp/season
    echo "Yana Suytu,Paru Paru" >> tmp/season/permissions.csv
    tmp/main tmp/season

## When land is short
A whole planting can't move if no plot has room for it. The option `--resize N` lets Papas change the sizes of copies too, where N is the fewest tubers worth planting as a copy. This command plans the season that you just made, and cuts no copy below 3 tubers.

    tmp/main tmp/season --resize 3

The number exposed falls from 4 to 2, and the report includes these lines.

    Planting list for Paru Paru
      Inti Moqo: 10 of 10 tubers
        Qachun Waqachi  4  (old plan: 10 in Mayu Pata)
        Yana Suytu      6  (old plan: Qocha Pata)

    Tubers planted: 69 in the old plan, 63 in the new

Both of those copies have moved, and the first went from 10 tubers to 4. A copy that was added would be marked "(new copy)". The new plan may plant fewer tubers than the old, since cut tubers can't always be planted again.

With this option, three stages follow the exchanges. They use a variety's *spare seed*, which is whatever is unplanted beyond the reserve that was asked for. NOTES.md gives their order of turns and how they settle ties.
1. **Rescues.** An exposed variety adds a copy of N tubers outside the zone, if it has fewer than were asked for, or moves one there and cuts it to N. Other copies are cut to raise the seed or the room, but never below N.
2. **First copies.** A variety that the old plan left out plants N tubers, or all its spare seed if that's less, and gets the room as a rescue does. It prefers the plot in the fewest zones, and then makes its own rescues. If it stays exposed, it adds to the counts, which may never rise above the old plan's. So if every plot with room would raise one, the variety stays unplanted, and the report says so.
3. **Topping up.** Each variety plants its spare seed in its smallest copies whose plots have empty places.

## Why a variety is still exposed
The report gives one reason for each zone that a variety is exposed to, and one for each variety that isn't planted. Here a *usable* plot is one that's permitted, suitable and, if the variety is planted, outside the zone. A plot of capacity 0 counts as no plot.

| The report says | It means |
|-|-|
| There's no seed beyond the reserve | The whole stock was to be held back. |
| There's only one tuber to plant | The stock is just one more than the reserve. |
| Only one copy was asked for | The variety's `copies` is 1. |
| There's too little seed for a second copy | With `--resize`, the variety has one copy, and its spare seed and cutting that copy can't raise N tubers. |
| Planting it in a plot would raise the number | The plot named is the first usable one that could make room for a first copy. With `--resize`, an unplanted variety gets this reason whenever there's such a plot. |
| Some of its spare seed would now fit | The plot named is usable and has an empty place, though it may have only one. With `--resize`, only an unplanted variety gets this reason. |
| Moving a copy would expose it to another zone | The plot named is the first usable one with room for a copy. With `--resize`, that counts the room that cutting could free. |
| No room was found | There are usable plots, but none has room for a whole copy or for any spare seed. Moving other plantings might still make room. With `--resize`, it means that even cutting couldn't make room for a new or moved copy. |
| Needs permission | No plot is usable, and the communities named are just those whose permission would make one so. Their plots may be full or too small. |
| There's no plot at the right altitude | No plot would be usable, even with every permission. |

## How long it takes
These are whole runs, Python included, on one four-core machine. Each season has 4,000 varieties in 600 plots, with up to 40 tubers of each in 1 to 4 copies, unless its row says otherwise. In an *open* one, everything is permitted and suitable everywhere. A *large* zone has a random four fifths of the plots. Memory peaked at about 270 MB with 20 copies.

| Season | Seconds |
|-|-:|
| Ordinary | 2 |
| Room for three tenths of the seed, and 30 large zones, with or without `--resize 3` | 3 |
| The same with `--resize 3`, if it's open or has 100 large zones | 6 |
| Open, with one drought zone over most plots | 6 |
| The same with 10, 20 or 40 copies, where most of the time is the old module's | 8, 11, 12 |

Some shapes stay slow. In each, the plots are just about full, and many varieties search in vain for others that could make room.

| Season | Seconds |
|-|-:|
| Room for just about all of the seed, and 15 large zones | 17 |
| The same room, open, with 30 large zones, 4 copies and `--resize 3` | 19 |
| Up to 400 tubers of each, with room for nine tenths and a drought zone | 9 |
| The same with up to 4,000 tubers, for only 1,300 varieties in 200 plots | 14 |
| The same with up to 4,000 tubers, at full size | 240 |

Resizing isn't slowed by huge stocks. It added under 2 seconds to a season that was built to need 300 rounds of rescues.

## What's proved and what's only tested
### What a grower can rely on
These promises are proved for every plan that reaches the report, whatever the season.
- No variety goes to a community without its guardians' permission, or to a plot that the old module finds unsuitable.
- Each variety's planted and reserved tubers add up exactly to its stock, and at least the reserve that was asked for is held back.
- No plot is overfilled, and each of a variety's copies is in a different plot.
- A variety that the old plan planted survives every zone's loss that it would have survived there.
- None of the counts rises from the old plan to the new, and they're counted correctly. They include newly planted varieties, and the total counts each variety once.

The promises hold because the rules are checked on every run, and those checks are proved to be enough. The old plan is checked against the first three, and every change to it is then checked as it's made. If a check fails, Papas stops and prints no plan.

The proofs begin with the sheets and N as they were read, and with Python's answers, so Python is trusted to say which altitudes are suitable. They don't cover putting the report together.

### What else is proved
- Without `--resize`, each variety has the same reserve in both plans, and copies of the same sizes. The new plan is the same as the old unless it saves some variety from some zone.
- Resizing never costs a variety a copy, or adds one beyond those that were asked for. It cuts no copy below N, and adds none that's smaller, except a first copy that has all of its variety's spare seed. It exposes no planted variety to a zone that it would have survived without resizing.
- If moving one whole copy into empty places would make a variety safe from every zone at the start of a turn at the exchanges, it ends safe.
- The search and the resizing end, with a plan or at a failed check, though it isn't proved how soon. That rests on a check that each exchange and rescue gets a variety out of a zone. It's also checked that an exchange moves other plantings only to make room.
- Each reason means what the right-hand column of its table says.

### What's only tested
- **Reading the sheets** is tested on random ones, with rows and columns in any order, and with look-alike names in any case, spacing, style of punctuation and form of accent. They have to be read as they were meant, and the warning about zones has to name just those that look alike. That matching names give the same plan rests on those tests.
- **The Python module** is tested, and so is passing data to it and back. The old plan in the report has to be the one that the module gives when it's called directly.
- **The report** is audited against the sheets by test/seasons.py, for up to 4,000 varieties in 600 plots. It has to list every exposed variety with the reason that's meant for it, and print the counts, lists and stock faithfully. test/resized.py does the same with `--resize`, for up to 1,300 varieties, and audits the marks on copies and the tubers planted.
- **Two of the reasons** say more than is proved. It's only tested that moving a copy to the plot named would expose the variety to another zone, and that planting it there would raise a count.
- **That Papas saves or plants any variety,** beyond the one move above, is only tested. So is that every planted variety gets a turn, and that a good old plan, the exchanges and the steps of resizing pass the checks.
- **The choice of exchanges** is tested on random seasons. A move into empty places has to be the best of all such moves, and any other exchange has to be the one that a plain, slow search finds. The smallest variety, by its exact average, has to do as well as if no other could move, and varieties with one copy may get only the room that's left.
- **That the exchanges waste no move and miss no easy one** is tested on random seasons with three communities and up to four copies of unequal sizes. An exchange has to need all of its moves, and no single move or swap may be left that would help without harming a variety.
- **The choices in resizing** are tested on random seasons, where the plan has to be the same as that of a slow model. The model tries every rescue and first copy, and cuts and tops up one tuber at a time. The limit on the counts has to change only the plans that would have raised one.
- **Speed** is tested by test/speed.py and slow/shapes.py. They limit the program's own time, without Python's, on many shapes of full-size season with up to 400 tubers of a variety.

To run the proofs and the tests, use `stet prove --thorough` and then `stet test --thorough --scripts`. The tests in src/end_to_end/ show the rules on small seasons.
