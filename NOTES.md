# Notes

## Open questions
- **What counts when an assembly hasn't been weighed, but has its own estimate and parts too?** The spec only covers weighed ones. Here the parts count and the assembly's figure is set aside, since adding them would count the same steel twice. So a half-finished list of parts makes the ship too light.
- **May a mass be a fraction, or negative?** The spec asks for whole kilograms, so 0.4 is refused and not rounded away. A deduction, written as a negative mass, is refused too.
- **Where is a weighed assembly?** At its own position, and in its own system. Those of its parts are set aside along with their masses.

## Rules that must always hold
1. The ship weighs the same whole number of kilograms by system as by compartment, and the rows inside a group add up to that group's row.
2. A weighed assembly replaces the estimates for its parts. Nothing is counted twice, and nothing is left out.
3. Dividing a long item among compartments neither loses nor adds a kilogram, and doesn't move the ship's center of gravity.
4. The shift beside a row is how far the whole ship's center of gravity would move without that row, whatever is filtered out.
5. The filter for guesses shows every guess that still counts, and nothing else.
6. A file with a mistake in it is refused, with its line. No row is skipped or filled in by guessing.
