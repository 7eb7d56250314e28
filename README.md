# Where the Ship Balances

This is a terminal program for a naval architect who has a ship's weight estimate, and wants to know what decides where the ship balances. It reads the estimate's items and the ship's compartments from two CSV files. You browse them by system or by compartment, and the rows that move the center of gravity most come first.

## The words that it uses
- **LCG, TCG and VCG** are the longitudinal, transverse and vertical positions of a center of gravity. LCG runs forward, TCG to port and VCG up.
- An item's **basis** says whether its mass was guessed, calculated or weighed.
- A row's **shift** is how far the whole ship's center of gravity would move without that row. Its **pull** is the length of that shift, in any direction.
- An **assembly** is an item that others are parts of. Once it's weighed, it counts in place of them.
- A **rest** is what's left of an unweighed assembly's own figure after its parts. An engine of 8,000 kg whose only listed part is a block of 7,000 has a rest of 1,000.
- A **share** is what an item or a rest has in one compartment. A long item, such as a pipe, has one in each compartment that it crosses.

## Finding the guesses that matter
Build the program, and open the sample ship:

    stet build
    tmp/main sample/items.csv sample/compartments.csv

Press `i` to list the items, and then `g` to keep only the guesses. A terminal of 80 columns by 24 rows then shows the first 13 of the 17:

    Whole ship  248,421 kg   LCG 20.146  TCG -0.031  VCG 3.187 m
                18% guessed   63% calculated   19% weighed
    ────────────────────────────────────────────────────────────────────────────────
    By system                                         guesses only  17 items by pull
                                           Its own center, m  Shift without it, mm
      Name                   kg Guessed     LCG   TCG    VCG     LCG    TCG    VCG
      Stern A-frame       7,500 guessed    0.00  0.00   7.60  +627.2   -1.0 -137.4 ┃
      Deck crane          4,400 guessed   13.00  3.40   7.40  +128.8  -61.9  -76.0 ┃
      Insulation          4,700 guessed   28.00  0.00   5.20  -151.5   -0.6  -38.8 ┃
      Ventilation ducts   2,100 guessed   27.00  0.80   6.40   -58.4   -7.1  -27.4 ┃
      Mast                1,450 guessed   25.70  0.00  12.60   -32.6   -0.2  -55.3 ┃
      Main cable run      3,850 guessed   19.50 -3.80   3.90   +10.2  +59.3  -11.2 ┃
      Gearbox starboard   1,400 guessed   10.00 -1.90   1.50   +57.5  +10.6   +9.6 ┃
      Battery bank        3,600 guessed   20.00 -3.20   1.80    +2.1  +46.6  +20.4 ┃
      Exhaust uptakes     1,900 guessed   15.75  0.00   7.00   +33.9   -0.2  -29.4 ┃
      Multibeam sonar       780 guessed   31.00  0.00  -0.30   -34.2   -0.1  +11.0
      Laboratory bench…   1,900 guessed   21.25 -1.00   4.90    -8.5   +7.5  -13.2
      Bilge main          1,175 guessed   19.00  0.40   0.60    +5.4   -2.1  +12.3
      Riser to wheelho…     430 guessed   25.00 -2.00   6.35    -8.4   +3.4   -5.5
      Total              44,770    100%   17.11 -0.32   5.05  +666.5  +63.2 -409.4
    ────────────────────────────────────────────────────────────────────────────────
    Stern A-frame: 3% of the ship, guessed
    Without it the ship balances 627.2 mm forward, 0.977 mm starboard, 137.4 mm down
    enter open  left back  v view  i items  r rank  g guesses  f filter  q quit

The stern A-frame pulls hardest, so it's the first thing to weigh. Without it, the ship would balance 627 mm further forward.

| Key | What it does |
|-|-|
| Up, Down, Page Up, Page Down, Home, End | Select a row |
| Enter, Right | Go into a group, or open an item's card, which shows how it's divided and what it replaces |
| Left, Backspace, Esc | Go back |
| `v` | View by system, or by compartment |
| `i` | List every item below here, or go back to groups |
| `r` | Rank by pull, by the shift in LCG, TCG or VCG, by mass, or by name |
| `g` | Show only the guesses, or everything |
| `f` | Go round all the filters: guessed, guessed or calculated, calculated, weighed, everything |
| `c` | With `--since`, show the table of changes, or the ordinary one |
| `q` | Quit |

Names rank as in a dictionary, with numbers in order: anchor, Deck 2, Deck 10, Zinc. Rows that tie under another ranking go by name too.

On a narrow screen the table shows fewer decimals, and then fewer columns. The name, the mass and the shifts are the last to go, and no figure is ever shown in part.

## What has changed since an earlier revision
`--since` names an earlier file of items. It's checked like today's, and laid out in the same compartments.

    tmp/main sample/items.csv sample/compartments.csv --since sample/earlier.csv

Press `c` and then `i`, to see why the sample got heavier and its center rose. This is the same terminal:

    Whole ship  248,421 kg   LCG 20.146  TCG -0.031  VCG 3.187 m
    Change      +5,350 kg   LCG -71.56  TCG +51.38  VCG +96.55 mm
    ────────────────────────────────────────────────────────────────────────────────
    Changes by system                                                7 items by pull
                                                                Effect on ship, mm
      Name                                       kg   Status     LCG    TCG    VCG
      Deck crane                             +4,400      new  -127.8  +61.7  +76.3
      Battery bank                                0  changed   +58.0    0.0    0.0
      Stores davit                             -950     gone   +27.6  -13.3  -11.9
      Trawl winch                              +780  changed   -28.9   +0.3   +6.3
      Mast                                     +350  changed    +7.5   +0.1  +16.7
      Wheelhouse module                        +440  changed    +1.8   +0.1  +10.0
      Main engine port                         +330  changed    -9.7   +2.5   -0.9






      Total                                  +5,350  7 items   -71.6  +51.4  +96.5
    ────────────────────────────────────────────────────────────────────────────────
    Deck crane: adds 4,400 kg, new in this revision
    It moves the ship's center 127.8 mm aft, 61.69 mm port, 76.34 mm up
    enter open  left back  v view  i list  r rank  g guess  f filter  c diff  q quit

- Items are matched by id. One has changed if it counts in only one revision, or if what counts of it differs in mass, basis, system or the position of either end. A new name or a new order of rows is no change.
- A changed item takes away its earlier shares and adds today's. A filter takes each by the basis that it had in its own revision, so under guesses, one that has since been weighed is a loss.
- A weighing is one net figure, like the wheelhouse's. The parts that it newly replaces are taken away in its row, though under their own systems and compartments. A part that's moved into an assembly which hasn't changed keeps its own row.
- A row's **effect** is its signed mass times its distance from the earlier ship's center, divided by today's whole mass. So the effects add up to the movement on the second line, and here a pull is the length of an effect. They're dashes if either ship has no mass.
- Every key works here too. Rows rank by the size of their change, whether it's a gain or a loss, and a card shows an item as it was and as it is.

## A margin on the guesses
`--margin` takes a whole percentage from 0 to 100, and makes every guess that counts that much heavier.

    tmp/main sample/items.csv sample/compartments.csv --margin 10

Every figure, percentage and ranking then goes by the heavier masses, and the third line of either table says so. The screen begins like this:

    Whole ship  253,160 kg   LCG 20.084  TCG -0.038  VCG 3.218 m
                20% guessed   62% calculated   18% weighed
    ── margin 10% ──────────────────────────────────────────────────────────────────

- Each guess is rounded to the nearest kilogram, with a half going up. It keeps its position, system and basis, and its card also gives the mass in the file. What's calculated or weighed gets no margin.
- **A rest is worked out after the margin,** so that listing a part never makes the ship lighter. At 10%, an engine that's guessed at 8,000 kg counts for at least 8,800, and with a calculated block of 7,000 its rest is 1,800. In a calculated assembly, the margin on a guessed part comes out of the rest for as long as there is one.
- With `--since`, both revisions get the same margin.
- Any other value is refused with exit code 2. A margin that would take a file's masses past 10^12 kg is refused with exit code 1.

## The two files
Both are UTF-8 CSV with commas, and are only read. Positions are in meters from any origin, with x forward, y to port and z up. Every column below has to be there, in any order. Other columns are ignored, but **two columns with the same name are refused,** even `note` and `Note`. Blank headings may repeat. Put `>` between the levels of a system or a compartment.

Don't type a ditto mark ("), since CSV reads all that's between two of them as one cell. So in any column of either file, **a cell that holds a line break is a mistake** if either of these is true:
- It begins, after any spaces, with a comma or a line break. So a real note of several lines can't begin that way.
- It has at least as many commas as stand between the header's cells. A real note like that has to lose its line breaks or some commas.

A stray quote before a word can still pass for the start of a note, and then the rows up to the next quote are read as one.

**Items:**

    id,name,system,part_of,kg,basis,x,y,z,x2,y2,z2
    E,Main engine,Propulsion > Engines,,8720,weighed,12.1,1.9,1.85,,,
    E1,Starter motor,Electrical,E,90,guessed,11,2.3,1.4,,,
    P,Fire main,Piping,,1460,calculated,2,3.7,3.8,39,,

- `kg` is a whole number that isn't negative, and `basis` is `guessed`, `calculated` or `weighed`.
- **A mass can't end in a point and exactly three digits,** since `8.000` is 8 in some countries and 8,000 in others. Write the kilograms without a point. In a position, a point always marks the decimals.
- `part_of` is blank, or the id of the assembly that the item belongs to. A weighed assembly counts in place of everything inside it.
- An assembly that isn't weighed never counts for less than its own figure. Its parts count, and if all that counts inside it weighs less, the difference counts too, as an item such as `Rest of Main engine`. That has the assembly's system, basis and position, and counts toward any assembly around it.
- The file can't say whether a parts list is complete. **Once it is, set the assembly's own mass to 0,** and only its parts count. Keep its basis `guessed` or `calculated`. An item that's `weighed` at 0 kg and has any part is refused, since it would take its parts off the ship.
- A long item is spread evenly along the straight line from `x,y,z` to `x2,y2,z2`. A blank there means "the same", so leave all three blank for a compact item. Give a bent pipe a row for each leg.

**Compartments:**

    compartment,x_min,x_max,y_min,y_max,z_min,z_max
    Tanks > Day tank,9,10.5,2.5,4.5,2.5,4.2
    Engine room,4,18,-4.5,4.5,0,4.2

- Each row is a box. Repeat a name to build another shape.
- Where boxes touch or overlap, the first one listed gets the space. So list a tank before the room around it.
- Whatever is in no box is listed as `(in no compartment)`.

## What's proved
These hold for every ship that loads. The proofs start after the files are read, and stop before anything is drawn.

- **The totals agree.** By system or by compartment, the rows add up to the same whole kilograms, which are those of the items and rests that count. A group's rows add up to that group.
- **Nothing is counted twice or left out.** A weighed assembly replaces all that's inside it. Any other counts for at least its own figure, unless a weighed one replaces it.
- **Listing one more item never makes the ship lighter,** so long as the others stay in their assemblies.
- **Dividing a long item doesn't move the ship's center.** Before it's rounded, each share is just the part that lies in its compartment, to a billionth of the item's length.
- **Centers, shifts and effects are right** to about a nanometer, under any filter.
- **A list has the right rows, in the order of its ranking.** A filter keeps all the mass of its own bases, and nothing else. In the ordinary table, each row has the right mass of each basis.
- **The changes explain the difference.** Unfiltered, they add up to the change in mass, and their unrounded effects to the movement of the center. Every changed item is accounted for, and no unchanged one is blamed.
- **A margin adds its percentage to the file's guessed masses, and to no others,** leaving out those inside a weighed assembly. It never makes the ship lighter or alters a weighed mass, and all of the above still holds.

## What's checked as the files load
These aren't proved of every ship. The program checks them on yours, and stops if one fails. The proofs rely on that.

- Rounding to whole kilograms leaves each item its exact mass, and each share within 1 kg.
- Rounding changes a compartment's mass of each basis by less than 1 kg. It's proved from this that a compartment's row is out by less than 3 kg, at any level and in either table.
- No assembly is weighed at 0 kg, and no id is repeated.

The arithmetic is also checked for overflow, whenever it's done.

## What's only tested
Most of this is compared with a separate, simpler model of the program, on generated ships of up to 12 items.

- The files are read correctly, and their mistakes are refused. A new row leaves the others in the same order, which the proof about listing one more item assumes.
- The rounding always passes its checks, and an item's part of a whole deck is within 1 kg too.
- The screens and cards show the right names, words and figures, and never show part of a figure. Of the colors, only those for the bases are tested.
- Each key does what the table above says.
- Both revisions get the same margin, and it moves no weighed kilogram to another compartment.
- The largest masses and distances that the files allow don't overflow.
- Large ships work. 100,000 items in 1,000 compartments, a tenth of them long, load in about a second and 350 MB, and a key takes under half a second. If all of them are long, that's 6 seconds, 1.7 GB and about 2 seconds. An earlier revision can double the loading time and the memory.

NOTES.md has the finer rules, and AGENTS.md has a map of the code.
