# Notes
README.md explains the terms. N is the number that `--resize` is given, and "first" means first in the sheets.

## Rules that must always hold
They hold of the plan that's printed, resized or not.

1. No variety goes to a community without its guardians' permission, or to a plot whose altitude the old module finds unsuitable.
2. Each variety's planted and reserved tubers add up exactly to its stock.
3. No plot is overfilled.
4. No zone's count rises from the old plan to the new, and nor does the total exposed to any zone. Newly planted varieties count too, so a first copy passes over any plot where its turn, rescues included, would end with a count above the old plan's. That holds even if the variety then stays unplanted.
5. The exchanges expose no variety to a zone that it would have survived in the old plan, even to save two others. Resizing exposes none to a zone that it would have survived without resizing. This doesn't cover a variety that the old plan left unplanted.
6. The exchanges never cost a variety a copy or a planted tuber, and never touch its reserve.
7. Resizing never costs a variety a copy, gives it more than were asked for, cuts a copy below N, or plants the reserve that was asked for.
8. A variety that one move into empty places would make safe, at the start of its turn at the exchanges, ends safe.
9. Names that match give the same plan and counts, however each row types them.

## Other rules
### Input
- An unknown column is refused, and so is a row that names an unknown variety, an unknown plot or a community with no plot. A repeated row of permissions or zones is ignored.
- No two varieties may have names that match, and nor may two plots, even in different communities. A name with a control character is refused.
- No sheet lists the zones, and none is wanted. A mistyped community in plots.csv gets a planting list of its own, and none of the other's permissions.
- N is a whole number of at least 1, however large.

### The old module
- It splits a variety's seed evenly among its copies, and gives every variety a first copy before any gets a second. Varieties with the fewest permitted, suitable plots go first.
- A copy goes to the nearest plot that holds all of it, or else as much as fits goes to the roomiest. Seed that finds no room is added to the reserve.
- Both ends of a variety's range of altitudes are suitable.

### Exchanges
- Fractions of a tuber count in an average planting, and equal averages go in sheet order. Varieties with one copy wait until no other can be helped.
- In its turn, a variety makes exchanges until it finds none that gets it out of a zone. The turns go on until nothing helps, with no time limit.
- Among equally good moves into empty places, the copy that the old plan planted last moves, to the first such plot.
- A planting moves only to get its variety out of a zone, or to make room for one that does. Each exchange leaves out any move that it doesn't need, but a planting isn't sent back if a later exchange frees its old room.
- Exchanges take no account of distance.

### Resizing
- Planted varieties take turns in sheet order, each making every rescue it can, until a whole round makes none.
- An added copy comes from the variety's spare seed, and then from cutting its own copies. Only a variety with two or more copies may move one. It arrives whole if it's smaller than N.
- A rescue gets its variety out of a zone, and exposes it to no new one, even if the variety is newly planted.
- A copy goes to a plot where its variety has none. It takes the empty places, and then room made by cutting the copies there.
- Cutting takes just what's needed, a tuber at a time from the largest copy (on a tie, the first variety or plot). Cut tubers become their variety's spare seed.
- Among possible rescues, the order of preference is: the fewest zones still exposed to, adding over moving, the fewest tubers cut from other varieties, the first plot to go to, moving the smallest copy, the first plot to leave.
- Each unplanted variety that has spare seed gets one turn at a first copy, in sheet order, which is therefore the order in which they use up what rule 4 allows. From then on it's a planted variety like any other.
- Among plots in equally few zones, a first copy prefers the fewest tubers cut from other varieties, and then the first plot.
- In topping up, each variety has one turn, fewest planted tubers first, with ties in sheet order. It plants a tuber at a time, and on a tie between its copies, the first plot gets it.

### Reasons
- The reasons describe the final plan. Each variety is looked at alone, so two may be pointed to the same room.
- A variety gets the first of these that applies: no seed or one tuber, one copy asked for, too little seed for a second copy, a first copy that would raise a count, room for its spare seed, room that only a trade of one zone for another could use, no room, no permission, no plot at the right altitude.
- With `--resize`, a variety with one copy needs room for N, even if that copy is smaller.
