# Notes

## Open questions
- **Does a reserve save a variety?** We assume not, since a tuber doesn't keep past its season. A zone's loss wipes out a variety when all of its plantings are in that zone, whatever is in store.
- **Which number never rises?** It could be each zone's count, the worst zone's, or the count of varieties that some zone would wipe out. We keep all three, by never exposing a variety to a zone that it would have survived. So one variety is never put at risk to save two.
- **Did the old module respect permissions?** We assume so. If it didn't, no permitted plan could be sure to do as well as it does.
- **May the new plan split a planting, or plant from the reserve?** We assume not, since the spec only speaks of exchanges. A variety that the old plan leaves unplanted stays so. It's listed as exposed, and counted under no zone.
- **Is a plot in no zone safe?** We take the growers at their word, and no test loses it. The report names such plots, in case one was forgotten.

## Rules that must always hold
1. No variety goes to a community without its guardians' permission.
2. Each variety's planted and reserved tubers add up exactly to its stock.
3. No plot is overfilled.
4. The number of varieties that one zone's loss would wipe out never rises from the old plan to the new.
5. No variety is planted where the old module finds the altitude unsuitable.
6. Spreading never costs a variety a copy or a planted tuber, and never touches its reserve.

## Other rules
