# Notes

## Open questions
- **Does a reserve save a variety?** We assume not, since a tuber doesn't keep past its season. A zone's loss wipes out a variety when all of its plantings are in that zone, whatever is in store.
- **Which number never rises?** It could be each zone's count, the worst zone's, or the count of varieties that some zone would wipe out. We keep all three, by never exposing a variety to a zone that it would have survived. So one variety is never put at risk to save two.
- **Did the old module respect permissions?** We assume so. If it didn't, no permitted plan could be sure to do as well as it does.
- **May the new plan split a planting, or plant from the reserve?** We assume not, since the spec only speaks of exchanges. A variety that the old plan leaves unplanted stays so. It's listed as exposed, and counted under no zone. If the exchanges leave room for an exposed variety's spare seed, the report names the plot, and leaves the choice to the growers. This can cost a variety: one with two copies of 50 stays exposed, with "no room", beside an empty safe plot that holds 49.
- **Should seed that the old module leaves over top up a copy?** We assume not. Given 100 tubers, two copies, and plots that hold 1,000 and 5, it plants 50 and 5, and the other 45 go to the reserve. Only the table of stock shows it.
- **Should "needs permission" leave out communities whose plots are full or too small?** We name them all, since a new permission changes the old plan too, and so the room. The growers may then ask the guardians in vain.
- **Is a plot in no zone safe?** We take the growers at their word, and no test loses it. The report names such plots, in case one was forgotten.
- **Should there be a list of zones to check their names against?** No other sheet lists them, so a mistyped name splits a zone in two, which can hide an exposed variety. The report warns of zones whose names differ only in accents, spaces or punctuation, such as "Río" and "Rio", and still prints its plan, since they may really be two. A wrong letter, as in "Forst", only shows as an extra row in the first table. A mistyped community in plots.csv gets a planting list of its own, and none of the other's permissions.
- **Should the search give up after a set time?** We assume that a saved variety is worth a wait, so it runs until nothing helps. With 4,000 varieties of thousands of tubers each, in full plots, that takes from two to fifteen minutes.

## Rules that must always hold
1. No variety goes to a community without its guardians' permission.
2. Each variety's planted and reserved tubers add up exactly to its stock.
3. No plot is overfilled.
4. The number of varieties that one zone's loss would wipe out never rises from the old plan to the new.
5. No variety is planted where the old module finds the altitude unsuitable.
6. Spreading never costs a variety a copy or a planted tuber, and never touches its reserve.

## Other rules
- The old module splits a variety's seed evenly among its copies, and gives every variety a first copy before any gets a second. Varieties with the fewest permitted, suitable plots go first.
- A copy goes to the nearest plot that holds all of it, or else as much as fits goes to the roomiest. Seed that finds no room is added to the reserve.
- Both ends of a variety's range of altitudes are suitable.
- Varieties take turns at scarce room, those with the smallest average planting first, and each gets out of as many zones as it can in its turn. Those with one copy wait until no other can be helped.
- A planting moves only to get its variety out of a zone, or to make room for one that does. Each exchange leaves out any move that it doesn't need, but a planting isn't sent back if a later exchange frees its old room. Exchanges take no account of distance.
- An exposed variety is given one reason for each zone, the first of these that applies: no seed or one tuber, one copy asked for, room for its spare seed, room that only a trade of one zone for another could use, no room in the permitted plots, no permission, no plot at the right altitude. A plot of capacity 0 is ignored. Each variety is looked at alone, so two may be pointed to the same room.
- Names match whatever their case, surrounding or repeated spaces, invisible characters, style of apostrophe, quote or dash, or way of typing an accent. No two plots may share a name, even in different communities.
- An unknown column is refused, and so is a row that names an unknown variety, an unknown plot or a community with no plot. A repeated row of permissions or zones is ignored.
