# Reviews

## 2027-01-09, at 4401b91
I ran the built program in a terminal, and found two bugs.

### What I tried
- 300 random pairs of revisions, with nested assemblies, overlapping boxes and margins, against a model in exact fractions. All 9,181 top rows agreed, in both tables, both views and every filter. A compartment's mass was allowed 4 kg for rounding.
- Odd files: a byte order mark, UTF-16, CR line ends, no rows, the same rows twice, a row cut short, inch marks, control characters, and odd numbers. Also links, pipes, and odd values of `--margin`. Each was read rightly or refused, apart from question 1.
- Keys typed ahead, long and wrapped cards, resizing with a card open, and screens of 1 to 11 rows.
- 100,000 items in one chain of assemblies, in one assembly and in a circle, each of which took under a second. In 10,000 compartments they took 8 seconds to load, and 0.7 for a key.

### Bug 1: in the table of changes, a compartment's rounding grows with the number of items
The compartments are `Aft,0,10,-5,5,0,5` and `Fore,10,30,-5,5,0,5`. The earlier file has these two rows for each N from 1 to 1,000, in this order. Each cable lies half in Aft and half in Fore.

    PN,Power N,Electrical,,3,guessed,5,0,3,15,,
    DN,Data N,Electrical,,3,guessed,5,0,3,15,,

Today's file is the same, except that the data cables are `calculated`. Run it with `--since`, and press `c` and `v`.

- **Right:** 0 kg for both compartments, or within a few kilograms. Nothing has moved or changed its mass, and each file's ordinary table has 3,000 kg in each. Rule 3 in NOTES.md says that what a compartment gains or loses by rounding doesn't grow with the number of items, and a later line allows a change to be "a few kilograms" from the difference between the ordinary rows.
- **Seen:** Aft is **+500 kg** and Fore is **-500 kg**, with "Aft: adds 500 kg, from 1,000 items". With 10 pairs it's 5 kg, and with 100 it's 50.

New items show it too. If the earlier file has only the power cables, and today's has both kinds as guesses, each compartment goes from 1,500 kg to 3,000. The changes say +1,000 and +2,000. With 10,000 cables of random masses and lengths, of which a random half were new, Aft was out by 30 kg. The Total row was right.

### Bug 2: on a short screen, the last cell cuts a number or its unit
This is minor, and the last ticket's closing note mentioned the first case. Rule 8 says that on a screen of any size a figure is shown whole or not at all. NOTES.md also rules out both `137.4 m…` and `Cabin 1…`.

- Open the sample with `--since sample/earlier.csv` at 61 columns and 2 rows, and press `c`. **Right:** `VCG +96.55 mm`, or no unit or figure. **Seen:** `VCG +96.55 m…`.
- The earlier file has the rows below, and today the pump's `part_of` is `M`. At 50 columns and 7 rows, press `c` and `i`. **Right:** the last line ends in `Module 150` or `Module …`. **Seen:** `now replaced by Module 15…`.

      H,Hull,Hull,,90000,calculated,12,0,2,,,
      M,Module 150,Hull,,500,weighed,1,0,1,,,
      P,Pump,Hull,,90,guessed,1,0,1,,,

### For the owner to decide
README.md or NOTES.md names each of these, so I don't count them as bugs. I saw each one, and each can give too light a ship with no warning.

1. **Should a ditto mark in a short row be refused?** These two rows load as one item of 700 kg, with a garbled name, and the 500 kg is lost. The first only lacks its last three commas, which is easy to do by hand.

       A,",Piping,,500,guessed,1,0,4
       B,",Piping,,700,guessed,1,0,4,,,

2. **Should a margin on a guessed part make its calculated assembly heavier?** With a guessed block of 7,000 kg in a calculated engine of 8,000, `--margin 10` adds nothing to the ship. The block is 7,700, and the calculated rest falls from 1,000 to 300. The other way round, a guessed rest of 1,000 becomes 1,800, where the ticket asks for 1,100. Both are open questions in NOTES.md.
3. **Should a weighed assembly be allowed to weigh less than its weighed parts?** An engine that's weighed at 8 kg, as when tonnes are typed by mistake, replaces its block that was weighed at 7,000. The ship has 8 kg for both.

## 2027-01-09, second review, at 5769617
I ran the built program in a terminal, looked where the review above didn't, and found two more bugs. The code hasn't changed since that review, so its bugs and questions still stand.

### What I tried
- 12,000 files with ditto marks in several rows and columns, half of them with inch marks too. Ditto marks alone never lost a row. With inch marks, 11 files did (bug 3).
- 600 files with a mistake among blank rows and notes of several lines, with LF or CRLF. Each named the right line.
- Rounding in the ordinary table. With 100,000 light cables through seven compartments, each was within a kilogram. A compartment with others inside it wasn't (bug 4).
- A file replaced while it's open, which changes nothing, and one cut short. That's refused unless the cut is in a row's last cell or between rows, which no program could tell.
- Clicks, the wheel, a paste, Ctrl-Z, four signals, other settings of TERM and the locale, no terminal, repeated options, and names in Japanese, Arabic and emoji.
- Every card among the sample's changes with a margin, a card of 100,000 parts, and Down held in a list of 100,000 items, which kept up.

### Bug 3: ditto marks and an inch mark let one complete row swallow another
The compartments are `Aft,0,10,-5,5,0,5` and `Fore,10,30,-5,5,0,5`. The items have one extra column, which is allowed, and each row has all 13 cells.

    id,name,system,maker,part_of,kg,basis,x,y,z,x2,y2,z2
    V1,Sea chest,Piping,Acme,,300,weighed,4,0,1,,,
    V2,Strainer,",Brown,,500,weighed,6,0,1,,,
    V3,Gate valve 6",",",,700,weighed,20,0,1,,,

- **Right:** the file is refused at line 3, with exit code 1. Rule 6 in NOTES.md says that one complete row never silently swallows another, and README.md says that complete rows joined by several ditto marks are refused. The rows come to 1,500 kg at LCG 12.133.
- **Seen:** it loads with no warning, as **1,000 kg at LCG 15.200.** V3 is gone, and Strainer has its 700 kg and its position, in a system called `,Brown,,500,weighed,6,0,1,,, V3,Gate valve 6`. The file is also accepted after `--since`. With `6 in` for `6"`, it's refused.

This isn't question 1 above, since no row is short. It can happen without an extra column too, though less naturally. These rows load as 700 kg:

    A,",Piping,,500,guessed,1,0,4,,,
    B6",",",,700,guessed,1,0,4,,,

### Bug 4: in the ordinary table, rounding piles up in a compartment that has others inside it
For each N from 1 to 100, there are two cabins, one above the other, and a 3 kg riser that lies half in each. These are the rows for N = 7, and the others differ only in N and in x. Press `v`.

    Deck 1 > Cabin 7,7,8,-5,5,0,3
    Deck 2 > Cabin 7,7,8,-5,5,3,6

    R7,Riser 7,Electrical,,3,guessed,7.5,0,2,,,4

- **Right:** 150 kg for each deck, or within a few kilograms. A deck is a level of compartment, and rule 3 says that what a compartment gains or loses by rounding doesn't grow with the number of items. README.md allows a row to be "a little out", and gives 6 kg for a deck of 100.
- **Seen:** Deck 1 is **200 kg** and Deck 2 is **100 kg**, while the line below calls Deck 1 "50% of the ship". With 10 risers each deck is out by 5 kg, and with 500 by 250 kg. Writing the risers from the top down swaps the two figures. It doesn't need a tie: risers from z 1.8 to 3.8 also give 200 and 100, for 180 and 120.

One item can show it. A 50 kg cable that runs evenly through 50 bays of Aft and then 50 of Fore gives Aft 50 kg and Fore 0 kg. In these cases each cabin or bay is within a kilogram, and the Total, centers and shifts are right. Unlike bug 1, it needs no `--since`.

### For the owner to decide
4. **Should the margin stay in sight while a card is open?** At 80 by 24, a card of 17 lines or more covers `margin 10%`, and leaves the whole ship's heavier mass showing. Only a guess's card names the margin itself. Take an assembly of 0 kg with eight guessed parts of 1,000 kg, which has since been weighed. With `--margin 10`, the card of that change lists each part as `1,100 kg`, and the word "margin" is nowhere on the screen. The ticket only asks for it on the tables, but says that you mustn't mistake these figures for the bare ones.
5. **Should a mass such as `8.000` be refused?** It's read as 8 kg, though in much of Europe it means 8,000. `8.720` is a fraction, so a file like that only gets through if all its masses from a tonne up are whole tonnes.
