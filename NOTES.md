# Notes

## Open questions
None.

## Rules that must always hold
1. The ship weighs the same whole number of kilograms by system as by compartment, and the rows inside a group add up to that group's row.
2. A weighed assembly replaces the estimates for its parts. Nothing is counted twice, nothing is left out, and parts are never replaced by 0 kg.
3. Dividing a long item among compartments neither loses nor adds a kilogram, and doesn't move the ship's center of gravity. What any compartment gains or loses by rounding, at any level and in either table, doesn't grow with the number of items.
4. The shift beside a row is how far the whole ship's center of gravity would move without that row, whatever is filtered out.
5. The filter for guesses shows every guess that still counts, and nothing else.
6. A file with a mistake in it is refused, with its line. No row is skipped or filled in by guessing, and a ditto mark never loses a row unnoticed. A stray quote before a word can still pass for the start of a note.
7. An assembly that hasn't been weighed never counts for less than its own figure, unless a weighed one around it replaces it. Adding a new row for a part never makes the ship lighter.
8. On a screen of any size, a figure is shown whole or not at all.
9. Unfiltered, by system or by compartment, the changes since an earlier revision add up to exactly today's whole kilograms less the earlier ship's, and a group's rows add up to its row.
10. Before they're rounded, the unfiltered effects add up to how far the ship's center really moved.
11. Every changed item is accounted for, and no unchanged one is blamed.
12. A margin never makes the ship lighter, and never alters a weighed mass.

## Other rules
These are the ones that neither SPEC.md nor README.md gives.

**The files**
- Positions are rounded to the millimeter, and must be within 10 km of the origin. A file's masses may add up to 10^12 kg.
- Names and ids are case-sensitive, and headings aren't. In a name or an id, a run of spaces, tabs and line breaks counts as one space.
- A row whose cells are all blank is passed over. Any other needs as many cells as the header.
- A `part_of` that names no item, or leads round in a circle, is a mistake. So is an assembly that's weighed at 0 kg, even if its parts weigh nothing or it's inside another weighed one.
- The rule on line breaks also covers the header, and a row that's otherwise blank. A CR by itself is a line break, and a tab or a no-break space is a space. That mistake is reported before any other in its row, on the line where the row begins.
- Loading stops at the first mistake, and exits with 1. In the items and then in the compartments, it looks for bytes that aren't UTF-8, then at each row in turn, then for an unknown `part_of`, and then for a circle. Next come the earliest assembly that's weighed at 0 kg, and whether the margin passes the limit. An earlier revision is checked last, in the same order.

**Masses**
- A weighed assembly counts at its own position and in its own system, and replaces even weighed parts that come to more.
- Within README.md's limits on rounding, the odd kilograms may fall anywhere, and centers, shifts, effects and percentages ignore them. So a light cable may show 0 kg in a compartment, two alike may be divided differently, and adding or sorting rows can move a few kilograms between compartments. The changes are rounded afresh, so a compartment's can be a few kilograms from the difference between its ordinary rows, and a change's card a kilogram from the ordinary card. The row of an assembly that newly replaces long parts is within a kilogram of each basis in a cabin, but in a whole deck's list of items those errors can add up, though the Total is right.
- A guess that doesn't count gets no margin, on a card or toward the limit on a file's masses. That's one inside a weighed assembly, or an assembly whose parts come to at least its figure with the margin.

**The rows**
- Replaced parts are never rows, and an unweighed assembly with parts is a row only as its rest. A group with nothing to show under the filter isn't listed.
- Under a filter, a row's mass, center and shift are those of just the matching items. The two lines at the top always describe the whole ship, or its whole change.
- A row with no mass has no center, and one that's the whole ship has no shift. Both show dashes, and the second ranks first by pull or by any shift.
- Names are compared from the left, with A to Z as small letters, runs of the digits 0 to 9 as whole numbers of any length, and all else by character codes. A name that ends first comes first. Those that still tie go by character codes alone, so Hull comes before hull, and Cabin 02 before Cabin 2.
- A percentage is 0% or 100% only when that's exact, and is otherwise <1% or >99%. A group with no mass is 0% guessed.

**The changes**
- A rest is matched by its assembly's id. Revisions are compared after the margin, so a rest has changed if the margin on its parts has. Swapping an item's ends is a change, and a new `part_of` by itself isn't.
- A group or an item is listed wherever it has a share that's taken away or added, even if its figures come to zero. A group, and Total, say how many rows their list of items would have.
- An item has the name that it counts under today, or else the one that it counted under earlier. It's `new` or `gone` if its id is in only one file, and otherwise `changed`. A replaced part that keeps its own row says what replaces it.

**Keys and cards**
- Each view remembers the group that it was in. The filter, the ranking and the list of items carry over. `c` keeps all of these and the view, even if there's then nothing to show, and selects the first row.
- While a card is open, the keys only scroll it, close it or quit.
- A card lists the unweighed assemblies around its item, and says which have a rest. A rest's card gives its assembly's id and own figure, and what the parts came to, with any inner rests.
- With a margin, a card gives a guess's mass in the file even if the margin rounds to nothing, and does so for each revision of a change. For a rest, that's its assembly's mass.

**Fitting the screen**
- Text that's too long ends in an ellipsis, and so does a screen that's too short. Either cut takes the whole of any number that it would touch, even in a name, and of a word of two letters after a number. So Cabin 1000 becomes `Cabin …`, and 137.4 mm never becomes `137.4 m…`. A card is as wide as the screen and its lines wrap, but it leaves out a number that's wider than a line. A tall one may cover the margin's label.
- Names keep room for ten letters. If the figures don't fit beside that, the centers lose decimals, and then the shifts. Next, columns go with their headings, in this order: the three centers, Guessed, the shifts in TCG, LCG and VCG, and the mass. Those that remain get back the decimals that fit. Total shows as many of them as it has room for. The table of changes gives the centers' room to its names, and drops Status before any decimals.
- From about 110 columns, each row has a bar for its pull.
- With an earlier revision, the help has shorter words below 86 columns, so that it's one line at 80.
