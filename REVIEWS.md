# Reviews

## 2027-01-08, of commit 9ac82ec
No plan broke a rule of SPEC.md for the sheets as they were read, and nothing panicked. The bugs are in matching names and in speed.

### What was tried
- 4,800 drawn seasons, with and without `--resize`: up to 50 varieties, 14 plots, 9 overlapping zones and 7 copies, many ties, and from very crowded to roomy. Every report passed the audit in test/seasons.py. Every resized plan, first copies included, equaled that of a new model written from the rules in NOTES.md.
- Sheets that are empty, cut short, doubled, in other encodings or line endings, or have stray quotes, odd numbers and look-alike names. Stocks, capacities and copies of 2^56, and odd values of N.
- A linked folder, linked sheets (refused if they lead out of the folder), one season inside another, Python files among the sheets, six runs at once, and a full or closed output.
- Thirty large seasons, with up to 3,000 plots, 100 more zones, 999 copies or 4,000 tubers of a variety.

### Bugs, worst first
**1. Some ways of typing one zone's name split it with no warning, and hide exposed varieties.**
- Input: example/, with "Plateau frost" in zones.csv changed to `Q'asa` on line 2 and `Qꞌasa` on line 3. That apostrophe is U+A78C, and U+02B9, U+02BD and U+02C8 do the same. So does the likelier pair `Zona Nº 1` and `Zona N° 1`, the two usual ways to type "número".
- Right answer: one zone, with counts of 3 and 2, and Ruk'i and Yana Suytu listed as exposed. Failing that, the warning about nearly the same name. NOTES.md says that names match in any style of apostrophe, and README.md promises the warning for names that differ only in punctuation.
- The program exits with 0 and no warning. It shows two zones that wipe out nothing, and lists only Puka Huayro as exposed.

**2. A season takes one or two minutes if its varieties ask for many copies.**
- Input: `full_size(has_drought=True)` from test/speed.py, passed to `let_everything_grow_anywhere` from slow/shapes.py, with every variety's `copies` set to one number. That's 4,000 varieties in 600 plots, with up to 40 tubers of each. No option is given.
- Right answer: 4 to 15 seconds, which README.md gives for that size and seed, whatever the copies.
- The program took 29 s for 4 copies, 67 s for 10 and 117 s for 20. With the copies as drawn (1 to 4), it took 18 s on the same machine. With the usual permissions and altitudes, 20 copies took only 15 s.

**3. Some names that NOTES.md says match are refused or kept apart.** This is minor, since the program says so each time.
- Input: example/, with an invisible direction mark, as pasted text can have, inside "Plateau frost" on line 3 of zones.csv (U+200E, U+200F or U+202A). Or with `Wayqʻo` (U+02BB) or `Wayq′o` (U+2032) on line 5.
- Right answer: the usual report, since names match whatever their invisible characters or style of apostrophe.
- The program exits with 2, saying "can't hold a control character" or "there's no plot". Zones that differ in those apostrophes, in `«»` for quotes or in U+2212 for a dash are tested apart, with the warning.

### Gaps for the owner to decide
Each was tried, and could hurt a grower. All but the last are named in README.md or NOTES.md.
- **The limit on the counts can lose a variety for certain.** Take one plot of 10 places in one zone, and varieties of 10 and 5 tubers that each ask for one copy. With `--resize 3` the second stays unplanted, though cutting could make room. The ticket wants it planted, and SPEC.md's count forbids it. This is the first question in NOTES.md.
- **A wrong letter splits a zone with no warning.** "Plateau forst" on line 3 of example/zones.csv hides Ruk'i and Yana Suytu, as in bug 1. Should there be a sheet that lists the zones?
- **A mistyped community changes the plan with no warning.** "Amarú" for Qocha Pata in example/plots.csv takes that plot from every variety, and Puma Maki ends up exposed for "no room".
- **Thousands of tubers can take very long.** `full_size(most_tubers=4000, room=0.9, has_drought=True)` was stopped after 9 minutes, with nothing printed. The same shape with 1,300 varieties in 200 plots took 36 s.
- **"No room" can be said when an exchange would save the variety.** A has two copies of 4 in one zone. Its only plot outside holds B and C, with 2 each. Their only other plot holds D, with 4, and D could move to an empty plot. Those four moves harm nobody, but aren't found.
- **Resizing can leave much seed unplanted beside an empty plot.** A variety has two copies of 50 in one zone, and a plot of 3 outside it. `--resize 3` moves one copy there, so 47 tubers go unplanted and their old plot stays empty.
- **A row that's lost from zones.csv goes unnoticed if its plot is in another zone too.** Without line 3 of example/zones.csv, Ruk'i and Yana Suytu look safe. A file that's cut short can do that, and so can a lone `"` typed as a ditto mark in the notes of two rows, which CSV reads as one long note.
