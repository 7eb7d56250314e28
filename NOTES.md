# Notes

## Open questions
None.

## Rules that must always hold
1. The ship weighs the same whole number of kilograms by system as by compartment, and the rows inside a group add up to that group's row.
2. A weighed assembly replaces the estimates for its parts. Nothing is counted twice, nothing is left out, and parts are never replaced by 0 kg.
3. Dividing a long item among compartments neither loses nor adds a kilogram, and doesn't move the ship's center of gravity. What any compartment gains or loses by rounding, at any level and in either table, doesn't grow with the number of items.
4. The shift beside a row is how far the whole ship's center of gravity would move without that row, whatever is filtered out.
5. The filter for guesses shows every guess that still counts, and nothing else.
6. A file with a mistake in it is refused, with its line. No row is skipped or filled in by guessing, and a ditto mark never loses a row unnoticed. A stray quote before a word can still pass for the start of a note.
7. An assembly that hasn't been weighed never counts for less than its own figure, unless a weighed one around it replaces it. Adding a new row for a part never makes the ship lighter.
8. On a screen of any size, a figure is shown whole or not at all.
9. Unfiltered, by system or by compartment, the changes since an earlier revision add up to exactly today's whole kilograms less the earlier ship's, and a group's rows add up to its row.
10. Before they're rounded, the unfiltered effects add up to how far the ship's center really moved.
11. Every changed item is accounted for, and no unchanged one is blamed.
12. A margin never makes the ship lighter, and never alters a weighed mass.

## Other rules
- A mass that's a fraction or negative is refused.
- An item that's weighed at 0 kg and has any part is a mistake, whatever the parts weigh, and even inside another weighed assembly. With no parts it loads. An assembly that's weighed above 0 replaces its parts, even weighed ones that come to more.
- A weighed assembly is at its own position, and in its own system. Those of its parts are set aside along with their masses.
- A deck or a bulkhead that lies exactly between two compartments goes to the first one listed.
- A long item is cut at a wall to the nearest billionth of its length.
- A divided item's shares are rounded up or down to whole kilograms, along with those of all the other items of its basis. At every level of compartment, an item's part is out by less than 1 kg, and so is the mass of each basis. So a compartment's row is out by less than 3 kg. Centers, shifts and percentages use the unrounded shares.
- Within those limits, the odd kilograms may fall anywhere. So a light cable may show 0 kg in a compartment that it crosses, two alike may be divided differently, and adding or sorting rows can move a few kilograms between compartments.
- Positions are rounded to the millimeter as they're read.
- A position must be within 10 km of the origin, and the masses in a file may add up to 10^12 kg. That's what keeps the arithmetic exact.
- Ids must be unique. A `part_of` that names no item, or leads round in a circle, is a mistake. Loading stops at the first mistake that it finds, and exits with 1. In the items and then in the compartments, it looks for bytes that aren't UTF-8, then at each row in turn, then for an unknown `part_of`, and then for a circle. Then it looks for the earliest line with an assembly that's weighed at 0 kg, and then at whether a margin takes the items past the limit. Last of all, an earlier revision is checked in the same way. Rows whose cells are all blank are passed over, however many cells they have. Any other row needs as many cells as the header, which can't repeat a name.
- A cell that may have joined rows is reported before any other mistake in its row's cells, on the line where that row begins. The header's own cells are held to the same rules, and so is a row that's blank but for a line break in a cell. A CR by itself counts as a line break, and a tab or a no-break space as a space.
- Names and ids are case-sensitive. Spaces, tabs and line breaks inside them count as one space.
- Parts that were replaced are never rows, and an unweighed assembly with parts is a row only as its rest. They're on the cards of the items that count instead, which say which assemblies have a rest.
- A rest's card gives its assembly's id, the assembly's own figure, and what its parts came to, which includes the rests of inner assemblies.
- A system or a compartment with nothing to show under the current filter isn't listed.
- Under a filter, a row's mass, center and shift are those of just the matching items. The two lines at the top always describe the whole ship, or its whole change.
- A row with no mass has no center, and one that's the whole ship has no shift. Both show dashes, and the second ranks first by pull or by any shift. Ties are ranked by name.
- Names rank as in a dictionary. They're compared from the left, with A to Z as small letters. Where both have a run of the digits 0 to 9, the runs compare as whole numbers, however long. All else goes by character codes, and a name that ends first comes first. Names that still tie go by character codes alone, so Hull comes before hull, and Cabin 02 before Cabin 2.
- A percentage is 0% or 100% only when that's exact. Otherwise it's <1% or >99%. A group with no mass at all is 0% guessed.
- While a card is open, the keys only scroll it, close it or quit.
- Each view remembers the group that it was in. The filter, the ranking and the list of items carry over from one to the other.
- Text that's too long for its place ends in an ellipsis, and loses the whole of any number that the cut would touch. That includes numbers in names, so Cabin 1000 becomes `Cabin …` and never `Cabin 1…`. A word of two letters after a number isn't cut either, so 137.4 mm never becomes `137.4 m…`.
- A screen that's too short ends in an ellipsis, and its last line is cut before that in the same way.
- A card is as wide as the screen, so that it can't hide part of a figure. Its lines wrap, and a number that's wider than a whole line is left out.
- The Total row shows as many of the rows' decimals as fit in each column, and gets no extra room for them.
- Names keep room for at least ten letters. If the figures don't fit beside that, the centers lose decimals, and then the shifts.
- If that isn't enough, columns are left out with their headings, in this order: the three centers together, Guessed, the shifts in TCG, LCG and VCG, and the mass. Those that remain get back the decimals that then fit.
- From about 110 columns, each row also has a bar for its pull.
- Items are matched with an earlier revision's by id, and a rest by its assembly's. One has changed if it counts in only one revision, or if what counts of it differs in mass, basis, system or the position of either end, even if the ends are only swapped. Its name, its `part_of` and its place in the file make no difference by themselves.
- A changed item takes away its earlier shares and adds today's, each under the system, compartment and basis that it had in its own revision. An unchanged item adds nothing, even if its odd kilograms now fall differently.
- The shares that are taken away and added are rounded afresh, all together, and within the same limits. So a compartment's change is less than 3 kg from what its unrounded shares come to, and can be a few kilograms from the difference between its two ordinary rows. The card of a change has the same shares as its table, which can be a kilogram from those on the ordinary card.
- A row of the changes can have the shares of many parts, if it's an assembly's. In the compartment that they're directly in, it's out by less than a kilogram of each basis. In the list of items for a whole deck, those errors can add up, though the deck's Total is right.
- What a newly replaced part takes away goes in the row of the weighed assembly that now counts for it, unless that assembly is unchanged. Then the part keeps a row of its own, which says what replaces it.
- The table of changes lists a group or an item wherever it has such a share, even if its figures come to zero. A group, and Total, say how many rows their list of items would have.
- There an item has the name that it counts under today, or else the one that it counted under earlier. It's `new` or `gone` if its id is in only one file, and otherwise `changed`.
- An effect is the sum, over a row's unrounded shares, of signed mass times distance from the earlier ship's center, divided by today's whole mass. If either ship has no mass, effects are dashes, and rank by name.
- Changes rank by the size of their effect or of their mass, whether that's a gain or a loss.
- `c` keeps the view, the place, the filter, the ranking and the list of items, even if the other table has nothing to show there. It selects the first row.
- The table of changes gives the centers' room to the names. On a narrow screen it leaves out the word or count before any decimals, and then goes on as the ordinary table does.
- With an earlier revision, the help has shorter words below 86 columns, so that it's still one line at 80.
- A margin is added to each guessed figure in the file, an assembly's own too, and rounded, before rests are worked out and long items are divided. Revisions are compared after that, so a rest has changed if the margin on its parts has.
- A guess that doesn't count gets no margin, on a card or toward the limit on a file's masses. That's one inside a weighed assembly, or an assembly whose parts come to at least its figure with the margin.
- The margin is named in the rule below the two lines at the top. A tall card may cover it.
- With a margin, a guess's card gives the mass in the file, even if the margin rounds to nothing. So does each revision on the card of a change. For a rest, that's its assembly's mass.
