# Reviews

## 2027-01-09, at 4401b91
I ran the built program in a terminal, and found two bugs.

### What I tried
- 300 random pairs of revisions, with nested assemblies, overlapping boxes and margins, against a model in exact fractions. All 9,181 top rows agreed, in both tables, both views and every filter. A compartment's mass was allowed 4 kg for rounding.
- Odd files: a byte order mark, UTF-16, CR line ends, no rows, the same rows twice, a row cut short, inch marks, control characters, and odd numbers. Also links, pipes, and odd values of `--margin`. Each was read rightly or refused, apart from question 1.
- Keys typed ahead, long and wrapped cards, resizing with a card open, and screens of 1 to 11 rows.
- 100,000 items in one chain of assemblies, in one assembly and in a circle, each of which took under a second. In 10,000 compartments they took 8 seconds to load, and 0.7 for a key.

### Bug 1: in the table of changes, a compartment's rounding grows with the number of items
The compartments are `Aft,0,10,-5,5,0,5` and `Fore,10,30,-5,5,0,5`. The earlier file has these two rows for each N from 1 to 1,000, in this order. Each cable lies half in Aft and half in Fore.

    PN,Power N,Electrical,,3,guessed,5,0,3,15,,
    DN,Data N,Electrical,,3,guessed,5,0,3,15,,

Today's file is the same, except that the data cables are `calculated`. Run it with `--since`, and press `c` and `v`.

- **Right:** 0 kg for both compartments, or within a few kilograms. Nothing has moved or changed its mass, and each file's ordinary table has 3,000 kg in each. Rule 3 in NOTES.md says that what a compartment gains or loses by rounding doesn't grow with the number of items, and a later line allows a change to be "a few kilograms" from the difference between the ordinary rows.
- **Seen:** Aft is **+500 kg** and Fore is **-500 kg**, with "Aft: adds 500 kg, from 1,000 items". With 10 pairs it's 5 kg, and with 100 it's 50.

New items show it too. If the earlier file has only the power cables, and today's has both kinds as guesses, each compartment goes from 1,500 kg to 3,000. The changes say +1,000 and +2,000. With 10,000 cables of random masses and lengths, of which a random half were new, Aft was out by 30 kg. The Total row was right.

### Bug 2: on a short screen, the last cell cuts a number or its unit
This is minor, and the last ticket's closing note mentioned the first case. Rule 8 says that on a screen of any size a figure is shown whole or not at all. NOTES.md also rules out both `137.4 m…` and `Cabin 1…`.

- Open the sample with `--since sample/earlier.csv` at 61 columns and 2 rows, and press `c`. **Right:** `VCG +96.55 mm`, or no unit or figure. **Seen:** `VCG +96.55 m…`.
- The earlier file has the rows below, and today the pump's `part_of` is `M`. At 50 columns and 7 rows, press `c` and `i`. **Right:** the last line ends in `Module 150` or `Module …`. **Seen:** `now replaced by Module 15…`.

      H,Hull,Hull,,90000,calculated,12,0,2,,,
      M,Module 150,Hull,,500,weighed,1,0,1,,,
      P,Pump,Hull,,90,guessed,1,0,1,,,

### For the owner to decide
README.md or NOTES.md names each of these, so I don't count them as bugs. I saw each one, and each can give too light a ship with no warning.

1. **Should a ditto mark in a short row be refused?** These two rows load as one item of 700 kg, with a garbled name, and the 500 kg is lost. The first only lacks its last three commas, which is easy to do by hand.

       A,",Piping,,500,guessed,1,0,4
       B,",Piping,,700,guessed,1,0,4,,,

2. **Should a margin on a guessed part make its calculated assembly heavier?** With a guessed block of 7,000 kg in a calculated engine of 8,000, `--margin 10` adds nothing to the ship. The block is 7,700, and the calculated rest falls from 1,000 to 300. The other way round, a guessed rest of 1,000 becomes 1,800, where the ticket asks for 1,100. Both are open questions in NOTES.md.
3. **Should a weighed assembly be allowed to weigh less than its weighed parts?** An engine that's weighed at 8 kg, as when tonnes are typed by mistake, replaces its block that was weighed at 7,000. The ship has 8 kg for both.
