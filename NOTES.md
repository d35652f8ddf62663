# Notes

## Open questions
- **Does a reserve save a variety?** We assume not, since a tuber doesn't keep past its season. A zone's loss wipes out a variety when all of its plantings are in that zone, whatever is in store.
- **Which number never rises?** It could be each zone's count, the worst zone's, or the count of varieties that some zone would wipe out. We keep all three. Nor is a planted variety ever exposed to a zone that it would have survived, so one is never put at risk to save two.
- **Did the old module respect permissions?** We assume so. If it didn't, no permitted plan could be sure to do as well as it does.
- **Is a plot in no zone safe?** We take the growers at their word, and no test loses it. The report names such plots, in case one was forgotten.

## Rules that must always hold
The new plan is the one that's printed, resized or not. N is the number that `--resize` is given.

1. No variety goes to a community without its guardians' permission.
2. Each variety's planted and reserved tubers add up exactly to its stock.
3. No plot is overfilled.
4. The number of varieties that one zone's loss would wipe out never rises from the old plan to the new. The counts include newly planted varieties, so a first copy may not raise one, even if its variety then stays unplanted.
5. No variety is planted where the old module finds the altitude unsuitable.
6. The exchanges never cost a variety a copy or a planted tuber, and never touch its reserve.
7. Resizing never costs a variety a copy, gives it more than were asked for, cuts a copy below N, or plants the reserve that was asked for.
8. Resizing exposes no planted variety to a zone that it would have survived without resizing. This doesn't cover one that the old plan left unplanted.
9. A variety that one move into empty places would make safe, at the start of its turn at the exchanges, ends safe.
10. Names that match, as README.md describes, give the same plan and counts however each row types them.

Rules 1, 3, 5 and 7 cover first copies too, and the cuts that make room for them.

## Other rules
- The old module splits a variety's seed evenly among its copies, and gives every variety a first copy before any gets a second. Varieties with the fewest permitted, suitable plots go first.
- A copy goes to the nearest plot that holds all of it, or else as much as fits goes to the roomiest. Seed that finds no room is added to the reserve.
- Both ends of a variety's range of altitudes are suitable.
- In the exchanges, varieties take turns at scarce room, those with the smallest average planting first, and each makes exchanges until it finds none that gets it out of a zone. Those with one copy wait until no other can be helped.
- Fractions of a tuber count in an average planting, and equal averages go in sheet order. The smallest variety goes first even when that costs two others.
- Whenever a variety in its turn can leave a zone by moving one whole copy into empty places, it takes the move that leaves it exposed to the fewest zones, and to no new one. Lone copies do so too. On a tie, the copy that the old plan planted last moves, to the first such plot in the sheet. Other plantings make room only if there's no such move.
- In the exchanges, a planting moves only to get its variety out of a zone, or to make room for one that does. Each exchange leaves out any move that it doesn't need, but a planting isn't sent back if a later exchange frees its old room. Exchanges take no account of distance.
- The exchanges run until nothing helps, with no time limit.
- An exposed variety is given one reason for each zone, the first of these that applies: no seed or one tuber, one copy asked for, too little seed for a second copy (only with `--resize`), room for its spare seed, room that only a trade of one zone for another could use, no room in the permitted plots, no permission, no plot at the right altitude. A plot of capacity 0 is ignored. Each variety is looked at alone, so two may be pointed to the same room.
- "Needs permission" names communities whose plots are full or too small too.
- No sheet lists the zones, and none is wanted. Those whose names differ only in accents, spaces or punctuation get a warning, and are still tested apart. A mistyped community in plots.csv gets a planting list of its own, and none of the other's permissions.
- No two varieties may have names that match, and nor may two plots, even in different communities.
- A name with a control character or a direction mark, such as U+200E, is refused, though other invisible characters are ignored.
- An unknown column is refused, and so is a row that names an unknown variety, an unknown plot or a community with no plot. A repeated row of permissions or zones is ignored.

## Rules of resizing
With `--resize N`, rescues, first copies and then topping up follow the exchanges. Spare seed is a variety's unplanted seed beyond the reserve asked for, and "first" means in the sheets.
- N is a whole number of at least 1, however large. Anything else exits with 2, and prints no plan.
- Planted varieties take turns in sheet order, each making every rescue it can, until a whole round makes none. A rescue puts a copy in a permitted, suitable plot where the variety has none. It gets the variety out of a zone, and exposes it to no new one.
- A variety with fewer copies than asked for may add one of N tubers, from its spare seed, and then by cutting its own copies. One with two or more copies may move one, which arrives with N tubers, or whole if it's smaller. The rest becomes spare seed.
- The copy takes the plot's empty places, and then room made by cutting the copies there, whose tubers become their varieties' spare seed. Cutting takes just what's needed, a tuber at a time from the largest copy (on a tie, the first variety or plot), and never takes a copy below N.
- Among possible rescues, the order of preference is: the fewest zones still exposed to, adding over moving, the fewest tubers cut from other varieties, the first plot to go to, moving the smallest copy, the first plot to leave.
- After the rescues, each unplanted variety that has spare seed takes one turn, in sheet order. It plants a first copy of N tubers, or of all its spare seed if that's less, in a permitted, suitable plot, and gets the room as a rescue does. It then makes every rescue it can, and from then on is a planted variety like any other.
- Among the plots that can make room for a first copy, the order of preference is: in the fewest zones, the fewest tubers cut from other varieties, the first plot.
- A plot is passed over if the turn, with its rescues, would end with any zone's count or the total exposed above the old plan's. So what the exchanges and rescues took off the counts goes to exposed first copies, in sheet order.
- In topping up, each variety has one turn, fewest planted tubers first, ties in sheet order. It plants its spare seed a tuber at a time, in its smallest copy whose plot has an empty place (on a tie, the first plot).
- Huge stocks don't slow any stage.
- The reasons describe the final plan. Only unplanted varieties get the one about spare seed. For a planted variety, room means room for a rescue's copy, counting what cutting could free, and the first plot that has it is named. So a variety with one copy needs room for N, even if that copy is smaller.
- If a plot could make room for an unplanted variety's first copy, the reason is that planting it would raise the number wiped out, and the first such plot is named. That comes before the reason about spare seed, which is left for empty places that are too few for a first copy.
