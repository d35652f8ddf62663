# Reviews
Each describes the commit that it names. The bugs of both have since been fixed, except that direction marks are still refused, and `«»` and U+2212 still get only a warning. README.md and NOTES.md say what holds today.

## 2027-01-08, of commit 9ac82ec
No plan broke a rule of SPEC.md for the sheets as they were read, and nothing panicked. The bugs are in matching names and in speed.

### What was tried
- 4,800 drawn seasons, with and without `--resize`: up to 50 varieties, 14 plots, 9 overlapping zones and 7 copies, many ties, and from very crowded to roomy. Every report passed the audit in test/seasons.py. Every resized plan, first copies included, equaled that of a new model written from the rules in NOTES.md.
- Sheets that are empty, cut short, doubled, in other encodings or line endings, or have stray quotes, odd numbers and look-alike names. Stocks, capacities and copies of 2^56, and odd values of N.
- A linked folder, linked sheets (refused if they lead out of the folder), one season inside another, Python files among the sheets, six runs at once, and a full or closed output.
- Thirty large seasons, with up to 3,000 plots, 100 more zones, 999 copies or 4,000 tubers of a variety.

### Bugs, worst first
**1. Some ways of typing one zone's name split it with no warning, and hide exposed varieties.**
- Input: example/, with "Plateau frost" in zones.csv changed to `Q'asa` on line 2 and `Qꞌasa` on line 3. That apostrophe is U+A78C, and U+02B9, U+02BD and U+02C8 do the same. So does the likelier pair `Zona Nº 1` and `Zona N° 1`, the two usual ways to type "número".
- Right answer: one zone, with counts of 3 and 2, and Ruk'i and Yana Suytu listed as exposed. Failing that, the warning about nearly the same name. NOTES.md says that names match in any style of apostrophe, and README.md promises the warning for names that differ only in punctuation.
- The program exits with 0 and no warning. It shows two zones that wipe out nothing, and lists only Puka Huayro as exposed.

**2. A season takes one or two minutes if its varieties ask for many copies.**
- Input: `full_size(has_drought=True)` from test/speed.py, passed to `let_everything_grow_anywhere` from slow/shapes.py, with every variety's `copies` set to one number. That's 4,000 varieties in 600 plots, with up to 40 tubers of each. No option is given.
- Right answer: 4 to 15 seconds, which README.md gives for that size and seed, whatever the copies.
- The program took 29 s for 4 copies, 67 s for 10 and 117 s for 20. With the copies as drawn (1 to 4), it took 18 s on the same machine. With the usual permissions and altitudes, 20 copies took only 15 s.

**3. Some names that NOTES.md says match are refused or kept apart.** This is minor, since the program says so each time.
- Input: example/, with an invisible direction mark, as pasted text can have, inside "Plateau frost" on line 3 of zones.csv (U+200E, U+200F or U+202A). Or with `Wayqʻo` (U+02BB) or `Wayq′o` (U+2032) on line 5.
- Right answer: the usual report, since names match whatever their invisible characters or style of apostrophe.
- The program exits with 2, saying "can't hold a control character" or "there's no plot". Zones that differ in those apostrophes, in `«»` for quotes or in U+2212 for a dash are tested apart, with the warning.

### Gaps for the owner to decide
Each was tried, and could hurt a grower. All but the last are named in README.md or NOTES.md.
- **The limit on the counts can lose a variety for certain.** Take one plot of 10 places in one zone, and varieties of 10 and 5 tubers that each ask for one copy. With `--resize 3` the second stays unplanted, though cutting could make room. The ticket wants it planted, and SPEC.md's count forbids it. This is the first question in NOTES.md.
- **A wrong letter splits a zone with no warning.** "Plateau forst" on line 3 of example/zones.csv hides Ruk'i and Yana Suytu, as in bug 1. Should there be a sheet that lists the zones?
- **A mistyped community changes the plan with no warning.** "Amarú" for Qocha Pata in example/plots.csv takes that plot from every variety, and Puma Maki ends up exposed for "no room".
- **Thousands of tubers can take very long.** `full_size(most_tubers=4000, room=0.9, has_drought=True)` was stopped after 9 minutes, with nothing printed. The same shape with 1,300 varieties in 200 plots took 36 s.
- **"No room" can be said when an exchange would save the variety.** A has two copies of 4 in one zone. Its only plot outside holds B and C, with 2 each. Their only other plot holds D, with 4, and D could move to an empty plot. Those four moves harm nobody, but aren't found.
- **Resizing can leave much seed unplanted beside an empty plot.** A variety has two copies of 50 in one zone, and a plot of 3 outside it. `--resize 3` moves one copy there, so 47 tubers go unplanted and their old plot stays empty.
- **A row that's lost from zones.csv goes unnoticed if its plot is in another zone too.** Without line 3 of example/zones.csv, Ruk'i and Yana Suytu look safe. A file that's cut short can do that, and so can a lone `"` typed as a ditto mark in the notes of two rows, which CSV reads as one long note.

## 2027-01-08, second review, of commit efdd815
This one looked where the first didn't: at how good the exchanges are, at other shapes of season, and at how the program is run. No plan broke a rule of SPEC.md. The code hasn't changed, so the bugs and gaps above still stand.

### What was tried
- 2,500 drawn seasons, with and without `--resize`, of up to 60 varieties and 24 plots, most with heavily overlapping zones. All passed the audit in test/seasons.py. A brute-force search then looked for an exposed variety that one or two of its own moves into empty places would have saved, which found bug 1. It found no variety that `--resize` left unplanted when cutting could have made room for a safe set of copies.
- Following the report's advice, and comparing the plans when a permission or a plot is added.
- 4,000 varieties in only 12 or 60 plots, also with a few large stocks among many tiny ones (3 s at most). Crowded seasons with up to 30 large zones.
- Odd folder names and forms of the option, an empty environment, a linked program, and a missing main.foreign. Interrupting or pausing a run, killing its Python process, and replacing a sheet during it. None gave a wrong or partial plan.
- Sheets with swapped headers, semicolons, extra cells or thousands separators, and names that look like numbers or like the report's own labels.

### Bugs, worst first
**1. A variety is left exposed when one move to an empty plot would have made it safe.**
- Input: the sheets below, with or without `--resize 3`. The old plan has 4 tubers in P1 and 4 in P2, exposed to Frost and Hail.

      varieties.csv    Puka,8,0,2,3000,4500,0,0
      plots.csv        P1,Amaru,4000,50,0,0.01    P2,Amaru,4000,50,0,0.02
                       P3,Amaru,4000,50,0,0.03    P4,Amaru,4000,50,0,0.04
      permissions.csv  Puka,Amaru
      zones.csv        Frost: P1 P2 P3    Hail: P1 P2    Blight: P1 P4    Flood: P3 P4

  The columns are in README.md's order, and zones.csv has a row for each zone and plot.
- Right answer: the copy in P1 moves to P4, and no variety is exposed. NOTES.md says that each variety "gets out of as many zones as it can in its turn", and README.md warns only of missing a longer exchange. The program prints just that plan if P3's capacity is 0.
- The program moves the copy in P2 to P3, which leaves Puka exposed to Frost. It then says "moving a copy to P4 would expose it to another zone", which steers the growers away from the plot that would save it.
- It's rare, and needs overlapping zones. It happened to 11 varieties in 600 drawn seasons where each plot was in three zones. In the first 1,800 seasons, another 50 stayed exposed though moving two of their own copies into empty places would have saved them. A lone copy can also shed fewer zones than it could: from a plot in Frost, Hail and Blight, it goes to one in Frost and Hail, though a later row has an empty plot in Blight alone.

**2. `--resize` adds minutes to a crowded season that has many large zones,** as when growers list each past frost as a zone.
- Input: `full_size(room=0.3)` from test/speed.py, with `rng = random.Random(3)`, and 30 more zones, each `{plot for plot in season.plots if rng.random() < 0.8}`. Run it with `--resize 3`.
- Right answer: seconds. README.md says that resizing adds under a second at that size, and 25 s to a season that was laid out to be slow.
- The program took 125 s, against 5 s without the option. After `let_everything_grow_anywhere` it took 315 s, against 10 s. With 20 such zones and the usual permissions it took 73 s, and with 10 it took 28 s.

**3. Scarce room can go to the variety with the larger average planting.** This is minor, since the averages differ by less than a tuber, but it decides which variety is saved.
- Input: Puka with 7 tubers and then Yana with 6, each with no reserve and 2 copies. The two nearest plots hold 50 each and are in Frost. A third holds 3 and is in Hail. All are permitted and suitable.
- Right answer: Yana gets the third plot. Its average is 3 and Puka's is 3.5, and NOTES.md puts the smallest first.
- The program gives it to Puka, and lists Yana as exposed for "no room".

### Gaps for the owner to decide
Each was tried, and follows from a rule or a gap that README.md or NOTES.md names.
- **Getting the permission that the report asks for can make the plan worse.** example/ says that Yana Suytu "needs permission for Sacaca or Paru Paru". Add `Yana Suytu,Paru Paru`, and without `--resize` the exposed varieties rise from 3 to 4. Yana Suytu is saved, but Puma Maki and Qachun Waqachi no longer are, though the earlier plan is still allowed. With Sacaca instead, Puma Maki is exposed in its place. Should the smallest variety go first even when that costs two others?
- **"No room" can hide that a permission would save the variety.** A variety has two copies of 4 in one zone. Outside it are a permitted plot that holds 1, and an empty plot of 50 in another community. The report never names that community.
- **Seed can be sent 500 km when a plot 1 km away would do as well.** Exchanges ignore distance, so of two empty, permitted plots outside the zone, the one that's first in plots.csv gets the copy.
- **Two zones in one cell, or a ditto mark, make a new zone with no warning.** Put `Plateau frost; East hail`, or a properly quoted `"`, as the zone on line 3 of example/zones.csv, in the first case in place of line 6 too. Ruk'i and Yana Suytu then look safe. A sheet that lists the zones would catch these as well.
