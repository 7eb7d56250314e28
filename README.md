# Where the Ship Balances

Drills into a ship's weight estimate by system or by compartment. Each row shows its own center of gravity, and how the whole ship's would shift without it. The rows that pull hardest come first.

    stet build
    tmp/main sample/items.csv sample/compartments.csv

Press `i` and then `g`, to see which of the sample's remaining guesses matter most:

    Whole ship  248,421 kg   LCG 20.146  TCG -0.031  VCG 3.187 m
                18% guessed   63% calculated   19% weighed
    ────────────────────────────────────────────────────────────────────────────────
    By system                                         guesses only  17 items by pull
                                           Its own center, m  Shift without it, mm
      Name                   kg Guessed     LCG   TCG    VCG     LCG    TCG    VCG
      Stern A-frame       7,500 guessed    0.00  0.00   7.60  +627.2   -1.0 -137.4
      Deck crane          4,400 guessed   13.00  3.40   7.40  +128.8  -61.9  -76.0
      Insulation          4,700 guessed   28.00  0.00   5.20  -151.5   -0.6  -38.8
      Ventilation ducts   2,100 guessed   27.00  0.80   6.40   -58.4   -7.1  -27.4
      Mast                1,450 guessed   25.70  0.00  12.60   -32.6   -0.2  -55.3
      Main cable run      3,850 guessed   19.50 -3.80   3.90   +10.2  +59.3  -11.2
      Total              44,770    100%   17.11 -0.32   5.05  +666.5  +63.2 -409.4
    ────────────────────────────────────────────────────────────────────────────────
    Stern A-frame: 3% of the ship, guessed
    Without it the ship balances 627.2 mm forward, 0.977 mm starboard, 137.4 mm down
    enter open  left back  v view  i items  r rank  g guesses  f filter  q quit

| Key | What it does |
|-|-|
| Up, Down, Page Up, Page Down, Home, End | Select a row |
| Enter, Right | Go into a group, or open an item's card, which shows how it's divided and what it replaces |
| Left, Backspace, Esc | Go back |
| `v` | View by system, or by compartment |
| `i` | List every item below here, or go back to groups |
| `r` | Rank by pull (the length of the shift), by the shift in LCG, TCG or VCG, by mass, or by name |
| `g` | Show only the guesses, or everything |
| `f` | Go round all the filters: guessed, guessed or calculated, calculated, weighed, everything |
| `c` | With `--since`, show the table of changes, or the ordinary one |
| `q` | Quit |

Names rank as in a dictionary, with numbers in order: anchor, Deck 2, Deck 10, Zinc. Rows that tie under another ranking go by name too.

On a narrow screen the table shows fewer decimals, and then fewer columns. The name, the mass and the shifts are the last to go, and no figure is ever shown in part.

## What has changed since an earlier revision
`--since` names an earlier file of items. It's checked like today's, and laid out in the same compartments.

    tmp/main sample/items.csv sample/compartments.csv --since sample/earlier.csv

Press `c` and then `i`, to see why the sample got heavier and its center rose:

    Whole ship  248,421 kg   LCG 20.146  TCG -0.031  VCG 3.187 m
    Change      +5,350 kg   LCG -71.56  TCG +51.38  VCG +96.55 mm
    ────────────────────────────────────────────────────────────────────────────────
    Changes by system                                                7 items by pull
                                                                Effect on ship, mm
      Name                                       kg   Status     LCG    TCG    VCG
      Deck crane                             +4,400      new  -127.8  +61.7  +76.3
      Battery bank                                0  changed   +58.0    0.0    0.0
      Stores davit                             -950     gone   +27.6  -13.3  -11.9
      Trawl winch                              +780  changed   -28.9   +0.3   +6.3
      Mast                                     +350  changed    +7.5   +0.1  +16.7
      Wheelhouse module                        +440  changed    +1.8   +0.1  +10.0
      Main engine port                         +330  changed    -9.7   +2.5   -0.9
      Total                                  +5,350  7 items   -71.6  +51.4  +96.5
    ────────────────────────────────────────────────────────────────────────────────
    Deck crane: adds 4,400 kg, new in this revision
    It moves the ship's center 127.8 mm aft, 61.69 mm port, 76.34 mm up
    enter open  left back  v view  i list  r rank  g guess  f filter  c diff  q quit

- Items are matched by id. One has changed if it counts in only one revision, or if what counts of it differs in mass, basis, system or the position of either end. A new name or a new order of rows is no change.
- A changed item takes away its earlier shares and adds today's. A filter takes each by the basis that it had in its own revision, so under guesses, one that has since been weighed is a loss.
- A weighing is one net figure, like the wheelhouse's. The parts that it newly replaces are taken away in its row, though under their own systems and compartments. A part that's moved into an assembly which hasn't changed keeps its own row.
- A row's effect is its signed mass times its distance from the earlier ship's center, divided by today's whole mass. So the effects add up to the movement on the second line. They're dashes if either ship has no mass.
- Every key works here too. Rows rank by the size of their change, whether it's a gain or a loss, and a card shows an item as it was and as it is.

## A margin on the guesses
`--margin` takes a whole percentage from 0 to 100, and makes every guess that counts that much heavier.

    tmp/main sample/items.csv sample/compartments.csv --margin 10

Every figure, percentage and ranking then goes by the heavier masses, and both tables say so:

    Whole ship  253,160 kg   LCG 20.084  TCG -0.038  VCG 3.218 m
                20% guessed   62% calculated   18% weighed
    ── margin 10% ──────────────────────────────────────────────────────────────────

- Each guess is rounded to the nearest kilogram, with a half going up. It keeps its position, system and basis, and its card also gives the mass in the file. What's calculated or weighed gets no margin.
- **A rest is worked out after the margin,** so that listing a part never makes the ship lighter. At 10%, an engine that's guessed at 8,000 kg counts for at least 8,800, and with a calculated block of 7,000 its rest is 1,800. In a calculated assembly, the margin on a guessed part comes out of the rest for as long as there is one.
- With `--since`, both revisions get the same margin.
- Any other value is refused with exit code 2. A margin that would take a file's masses past 10^12 kg is refused with exit code 1.

## The two files
Both are UTF-8 CSV with commas, and are only read. Positions are in meters from any origin: x (LCG) runs forward, y (TCG) to port and z (VCG) up. Every column below has to be there, in any order, and others are ignored. Put `>` between the levels of a system or a compartment.

Don't type a ditto mark ("), since CSV reads all that's between two of them as one cell. So in any column of either file, **a cell that holds a line break is a mistake** if either of these is true:
- It begins, after any spaces, with a comma or a line break. So a real note of several lines can't begin that way.
- It has at least as many commas as stand between the header's cells. A real note like that has to lose its line breaks or some commas.

A stray quote before a word can still pass for the start of a note, and then the rows up to the next quote are read as one.

**Items:**

    id,name,system,part_of,kg,basis,x,y,z,x2,y2,z2
    E,Main engine,Propulsion > Engines,,8720,weighed,12.1,1.9,1.85,,,
    E1,Starter motor,Electrical,E,90,guessed,11,2.3,1.4,,,
    P,Fire main,Piping,,1460,calculated,2,3.7,3.8,39,,

- `kg` is a whole number, and `basis` is `guessed`, `calculated` or `weighed`.
- **A mass can't end in a point and exactly three digits,** since `8.000` is 8 in some countries and 8,000 in others. Write the kilograms without a point. In a position, a point always marks the decimals.
- `part_of` is blank, or the id of the assembly that the item belongs to. A weighed assembly counts in place of everything inside it.
- An assembly that isn't weighed never counts for less than its own figure. Its parts count, and if all that counts inside it weighs less, the difference counts too, as an item such as `Rest of Main engine`. That has the assembly's system, basis and position, and counts toward any assembly around it.
- The file can't say whether a parts list is complete. **Once it is, set the assembly's own mass to 0,** and only its parts count. Keep its basis `guessed` or `calculated`. An item that's `weighed` at 0 kg and has any part is refused, since it would take its parts off the ship.
- A long item is spread evenly along the straight line from `x,y,z` to `x2,y2,z2`. A blank there means "the same", so leave all three blank for a compact item. Give a bent pipe a row for each leg.

**Compartments:**

    compartment,x_min,x_max,y_min,y_max,z_min,z_max
    Tanks > Day tank,9,10.5,2.5,4.5,2.5,4.2
    Engine room,4,18,-4.5,4.5,0,4.2

- Each row is a box. Repeat a name to build another shape.
- Where boxes touch or overlap, the first one listed gets the space. So list a tank before the room around it.
- Whatever is in no box is listed as `(in no compartment)`.

## What's proved
The proofs start after the files are read, and stop at the rows, before anything is drawn. They cover calculations that finish. That none overflows is checked at run time, and tested at the largest values that the files allow.

Below, a *share* is what an item or a rest has in one compartment.

**What counts**
- The ship's whole number of kilograms is the sum of the items that count and the rests. The rows by system add up to it, and so do the rows by compartment. The rows inside a group add up to that group's row.
- An item and a part inside it never both count in full. Nothing inside a weighed assembly counts. An item with no parts either counts, or is inside a weighed assembly that does.
- A weighed assembly that replaces parts counts for its own mass, even if they came to more. That this mass isn't 0 kg is checked on every load.
- An assembly never counts for less than its own figure, unless it's inside a weighed one. Its rest makes up the difference and no more, and has its system, basis and position.
- Adding a new item never makes the ship lighter, whichever assembly it's a part of. That doesn't cover putting existing items inside the new one.

**Long items**
- Dividing an item doesn't move the ship's center of gravity. Centers, shifts and effects use the unrounded shares.
- Whatever counts has one share in each compartment that it crosses, and none in any other. A share has the mass and the center of just the part that lies there, with the item cut to the nearest billionth of its length.
- An item's shares are never negative, add up to its mass exactly, and are each changed by less than 1 kg by rounding. Odd kilograms are then moved between shares, and that each move keeps this true is checked on every load.
- At every level, rounding changes a compartment's mass of each basis by less than 1 kg. **That's checked on every load,** and the program stops if it fails. It's proved from this that under any filter, a compartment's row is out by less than 3 kg.

**The rows**
- The rows are always those for the current place, filter and ranking. Each group or item with something to show has exactly one row, which holds just its own shares, and there are no other rows.
- The rows are in the order of their ranking. Those that tie go by name, as in a dictionary, with numbers in order.
- A row's guessed, calculated and weighed masses are those of its unrounded shares with that basis, and add up to its unrounded mass. By system, each is exactly what the row's items of that basis count for. The Total row and the whole ship get theirs from their shares in the same way.
- A row's center is where its mass balances. Its shift leads from the whole ship's center to where the ship would balance without that row, under any filter. Both points are right to the nearest nanometer.
- A filter lets no mass of another basis into any row. The whole ship's list of items has every item and rest that counts and passes the filter, with all that it counts for, even if that's 0 kg. Under guesses, the top rows add up to all the guesses that count.

**Changes since an earlier revision**

That each revision's ids are unique is checked whenever two are compared.
- Unfiltered, by system or by compartment, the changes add up to today's whole kilograms less the earlier ship's. The rows inside a group add up to that group's row.
- Before they're rounded, the unfiltered effects add up to how far the ship's center moved. Each row's effect is less than a nanometer from its exact value.
- Each earlier share of a changed item is taken away once, and each of today's is added once, with its own system, compartment and basis. Nothing else is taken away or added.
- Their odd kilograms are moved afresh, with the same checks on every load. So each item is taken away or added for exactly its mass, and at any level and under any filter, a compartment's change is less than 3 kg from what its unrounded shares come to.
- Those shares go in the item's own row, or in that of the changed assembly that now replaces it. No unchanged item has a row.
- As in the ordinary table, each group or item with something to show has one row of just its own shares, there are no others, and they're in order.

**With a margin that's accepted**
- Each guessed mass in the file is heavier by the percentage, to the nearest kilogram with a half going up, unless it's inside a weighed assembly. No other mass in the file changes, and nor does any position, system or basis.
- All of the above then holds of the heavier masses, so adding a new item still never makes the ship lighter. Rests are worked out from those masses, so a guessed rest can grow by more than the percentage, and a calculated rest can shrink.
- The ship is no lighter than without the margin, though it may be no heavier. Each weighed item counts for just what it did.

## What's only tested
Most of this is compared with a separate model, on generated ships of up to 12 items, with positions to the millimeter, and with and without a margin.
- Reading the files. Ships are written with their rows and columns shuffled, a mistake is put in each column, thousands are marked in five ways, ids are repeated, assemblies are put inside their own parts, and items are weighed at 0 kg. Ditto marks and stray quotes are put in each column of any two lines, ditto marks in every pattern over three rows and three columns and among inch marks and missing cells, and notes get up to 16 commas and two line breaks. Other faults in the CSV itself have only examples.
- That a new row in the file leaves the other items in the same order, which the proof that it never lightens the ship relies on. The test is that the ship gets no lighter.
- That the odd kilograms always pass those checks, and that an item's part of a whole deck is within a kilogram too. The ships have up to 255 cables in three levels of compartments, or 60 copies of each of the model's items, and the large ones below pass too. The model takes the odd kilograms from the program, after checking them against the rule.
- All that's drawn: the names, each figure under its heading, its rounding, the percentages, the bars, the lines above and below the table, and the cards. These are read back from screens of 20 to 140 columns, except that the lines around the table are only compared from 100 columns, and a card's lines before they're wrapped.
- For changes, which name a row has, whether it says `new`, `gone` or `changed`, a group's count of items, the second line and the cards. Revisions are generated by editing a ship's masses, bases, systems, ends, assemblies, names and ids, and dropping rows. The words on why an item has changed have only examples.
- For a margin, that it leaves each weighed item's whole kilograms in the same compartments, its label and the mass in the file on a card. Which margins are refused, and that both revisions get the same one, have only examples.
- What each key does, in generated sequences. Page Up, Page Down and the color of each basis have only examples, and the other colors aren't tested.
- Which decimals and columns a narrow table gives up, on examples.
- That no figure is shown in part. Every number, with any unit, is read back from generated screens of up to 140 columns. Screens of only a few rows are also read at the widths that their last line just fills, and the sample's at every width up to 100.
- Size: 100,000 items in 1,000 compartments, a tenth of them long, load in about a second and 350 MB, and then take up to a quarter of a second for a key. If all of them run between random points of the ship, that's 6 seconds, 1.7 GB and 1.6 seconds. With an earlier revision of the same size in which everything differs, loading takes about twice as long, and 600 MB or 3 GB. Keys take no longer, unless the list of changes has more rows than the ship has items: with 200,000 it's 0.4 seconds. A margin adds nothing noticeable.
