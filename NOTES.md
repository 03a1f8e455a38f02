# Notes

## Open questions about the spec
- **Which positions match?** All those of a subscribed species, inside the area or not, since only a position outside it shows that a bird has left.
- **Does a change send history again?** No. "Exactly once" is taken to hold over a subscription's whole life, so a new area corrects the notices and repeats no position.
- **Who enters and leaves, a species or a bird?** Each tagged bird has visits of its own.
- **What shape is an area?** A box of latitudes and longitudes.
- **What if one bird has two positions at the same time?** Both are kept, and the more southern, or else the more western, counts as the earlier. So the order of imports never matters.

## Rules that must always hold
1. I get every position of my species exactly once, whenever I subscribed and whatever I changed since.
2. Once I've had them all, my notices add up to the visits that a fresh calculation gives, in whatever order the positions came.
3. Somebody's full, broken or busy inbox never stops my import, or another researcher's deliveries.
4. My inbox never holds more than I allowed, and when it's full I can see that it has fallen behind.
5. An import that has reported success is never lost, and importing the same positions again adds nothing.
6. Killing any process, or cutting the power, breaks none of these.
