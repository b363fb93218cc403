# Notes

## Open questions
- **In what order does the report list annotations that are between chambers?** The owner's case of two chests in a hall lists West chest's `a` before East chest's `b`. But with no hall the report has to stay as it was, which is `b` first. Both hold if the lines go by each annotation's deepest candidate, even one that gave way, and then by its name, so they do. The tables go by the chamber where it's filed, and the report could too, if that case's order wasn't meant.
- **Can a chamber that only touches another be inside it?** It can, if all its corners and the middles of its walls are within the margin of the other, as for a false door 40 mm deep that's drawn against its hall's wall. The owner's definition of inside was taken to outrank "chambers that only touch are treated as before", so the false door gets the annotations within the margin of it.

## Rules that must always hold
1. Two annotations of one scan are as far apart in the archive as they were in the scan, to within 0.2 mm.
2. No scene comes out mirrored.
3. Every annotation is exported once or listed as unplaced, and never both.
4. A scan with no chain to a fixed marker is never given a site position, and nor are its annotations.
5. Every other scan is placed by its most trustworthy chain.
6. No link is dropped silently: each is used, checked against the chosen chains, or rejected with a reason.
7. The archive's folder appears whole or not at all, and nothing that was there is overwritten.
8. An annotation is never filed in a chamber while it's in, or within the margin of, a chamber that's inside that one.
9. Where no chamber is inside another, each annotation is filed in its deepest candidate, and all the others are named.
10. The order of rows never matters.

## Other rules
- The survey and the archive are folders of CSV tables, as README.md describes them.
- The most trustworthy chain is the one with the least combined error. Errors of angle aren't weighed, so a long, precise link with a poor bearing needs a larger stated error.
- Of two chains with the same error, the one with fewer links wins, and then the one whose last link's name sorts first.
- A marker is level, has a heading, and never moves. A link between two markers is only checked.
- A disagreement is reported, and not averaged away: the scan stays where its chain put it.
- One limit on a gap holds for all links, whatever their own errors. So a tape that's good to 50 mm disagrees at 11 mm, and a link that's good to 0.1 mm agrees at 9 mm.
- A link's gap is measured at its scan's origin. It's rounded to 0.1 mm and 0.001 degrees, and a depth to 0.1 mm, before it's compared. A value that equals its limit is within it.
- A link is rejected if it names an unknown scan or marker, or the same one at both ends. Its numbers aren't read then.
- A matrix within 0.001 of a rotation is corrected to one, and one that's more than 0.004 away is rejected. In between, it may be either. That's measured over all nine numbers together, so three decimal places are enough, though they can turn a scan by about 0.1 degrees.
- A chamber's floor and ceiling are flat. A sloping corridor is given its lowest floor and highest ceiling.
- A chamber is inside another if its volume is smaller, and each of its corners and the middle of each of its walls, at both floor and ceiling, is in the other or within the margin of it. That's measured and rounded as an annotation's depth is.
- Volumes are compared exactly, from the corners and the height rounded to 0.001 mm. Of two chambers with the same volume, neither is inside the other.
- Each pair of chambers is judged by itself. A chest that sticks out of its niche, which sticks out of its hall, can be inside the niche and not inside the hall.
- An annotation's candidates are the chambers that it's in or within the margin of. A candidate gives way if another is inside it, even one that gives way itself. The deepest that doesn't give way wins, and a tie goes to the first by name.
- The other candidates are named, except one that has a chamber inside it in which the annotation is more than the margin deep, whether or not it's filed there. It's only between chambers if some other candidate is named.
- An annotation is unplaced if its scan is unknown or unanchored, a coordinate is blank, or it's outside every chamber by more than the margin. Only the last kind has a site position. If its scan is unknown or a coordinate is blank, its numbers aren't read. An annotation may name a marker in place of a scan.
- Any other fault in a table stops the run at the first one, with its file and line. That includes a repeated name, a marker named like a scan, and an outline that crosses or touches itself.
- A cell in quotes, such as a note, may have several lines. But stray quotes, such as two ditto marks, would merge rows into one such cell. So the run stops if two of a row's lines, or one of the headings', could be rows by themselves: with enough commas, and with coordinates, a unit or an outline in their columns, or blanks there. A real note that looks like that has to be reworded.
- The stated rounding is of site positions to 0.1 mm. Coordinates, and the ends of chains, have to be within 10,000 km of their origin along each axis, so that it holds. Angles are from -360 to 360, and a link's error is at least 0.001 mm. It's rounded to 0.001 mm before chains are compared, and a chain's error is written to 0.001 mm.
- Names are case-sensitive, and have no control characters. Headings, units and axes may be in either case. Spaces around any of these are ignored, even no-break ones, and so are empty rows, of any length and even above the headings.
- Names aren't normalized, so ḥ as one character doesn't match h with a dot added, and a link or an annotation that mixes them is reported as naming an unknown scan. A direction mark, which Arabic text may have, counts as a control character and stops the run.
- An annotation's cells are written back unchanged, even one that starts with `=`, as transliterations do. So import the tables into a spreadsheet as text. Its headings are put in lower case, and in both tables `chamber`, `reason`, `east`, `north` and `up` get `source_` in front.
- report.txt counts all the annotations near a boundary, but only names those between chambers. Being near a boundary doesn't change the exit code.
