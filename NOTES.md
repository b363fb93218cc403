# Notes

## Open questions
None.

## Rules that must always hold
1. Two annotations of one scan are as far apart in the archive as they were in the scan, to within 0.2 mm.
2. No scene comes out mirrored.
3. Every annotation is exported once or listed as unplaced, and never both.
4. A scan with no chain to a fixed marker is never given a site position, and nor are its annotations.
5. Every other scan is placed by its most trustworthy chain, of the links that aren't rejected or discarded.
6. No link is dropped silently: each is listed once, and is used, checked against the chosen chains, unanchored, or rejected or discarded with a reason.
7. The archive's folder appears whole or not at all, and nothing that was there is overwritten.
8. An annotation is never filed in a chamber while it's in, or within the margin of, a chamber that's inside that one, whatever was chosen.
9. Where no chamber is inside another, each annotation is filed in its chosen chamber if that's a candidate, and otherwise in its deepest candidate. All the others are named.
10. The order of rows never matters.
11. Vetting never leaves a scan unanchored that had a chain.
12. Where the markers and all links but one fit exactly, none of those links is outvoted.
13. Scans and annotations are placed as if the discarded links' rows weren't there.
14. A choice of chamber never changes a site position, or where any other annotation is filed.
15. The report names every annotation that's filed anywhere but in its chosen chamber.
16. A survey with no `chosen_chamber` column is converted as if nobody had chosen, unless a fault stops the run, as a nearly right heading does.
17. Ditto marks never lose a row, or give it another's numbers. Either every row is read, or nothing is written.
18. Unless its choice is followed, an annotation leaves its deepest candidate only for a chamber inside that one, or inside that in turn.

## Other rules
- The survey and the archive are folders of CSV tables, as README.md describes them.
- The most trustworthy chain is the one with the least combined error. Errors of angle aren't weighed, so a long, precise link with a poor bearing needs a larger stated error.
- Of two chains with the same error, the one with fewer links wins, and then the one whose last link's name sorts first.
- A marker is level, has a heading, and never moves. A link between two markers is only checked.
- A disagreement is reported, and not averaged away: the scan stays where its chain put it.
- Without `--vet`, one limit on a gap holds for all links, whatever their own errors. So a tape that's good to 50 mm disagrees at 11 mm, and a link that's good to 0.1 mm agrees at 9 mm.
- A link's gap is measured at its scan's origin. It's rounded to 0.1 mm and 0.001 degrees, and a depth to 0.1 mm, before it's compared. A value that equals its limit is within it.
- With `--vet`, the limits for two routes are 3 mm and 0.03 degrees for each millimetre of their combined error, or `--max-shift` and `--max-turn`, whichever is more. A widened limit isn't rounded, so a gap of 13.5 mm exceeds one of 13.48 mm. The report's heading still gives the options' limits.
- With `--vet`, an unused link's error is combined with those of both its ends' chains, leaving out the links that they share.
- With `--vet`, a link is outvoted if it conflicts with both its witnesses, and they don't conflict with each other. Links are tried from the largest error down, rounded as for chains, and then by name. An outvoted one is discarded at once, and rounds repeat until one discards nothing. Unanchored links, and links between two markers, are never tried.
- The first witness is the most trustworthy other route between a link's ends, and the second is the most trustworthy that shares no link with the first. The first is never changed to make room for a second. A tie goes to fewer links, and then by the links' names from the scan's end. A route may pass between markers with no link and no error.
- An outvoted link's gap and witnesses are those of the moment when it was discarded, so they may name a link that was discarded later. It's never brought back. A witness's links are all named, however many there are, but the markers that it passes between aren't.
- A link with more than spaces in `discard_reason` is discarded before anything is vetted. It still needs a name of its own, but its ends needn't exist, and its numbers aren't read.
- The archive's links.csv has the kept links, then the discarded and then the rejected, each by name.
- A link is rejected if it names an unknown scan or marker, or the same one at both ends. Its numbers aren't read then.
- A matrix within 0.001 of a rotation is corrected to one, and one that's more than 0.004 away is rejected. In between, it may be either. That's measured over all nine numbers together, so three decimal places are enough, though they can turn a scan by about 0.1 degrees.
- A chamber's floor and ceiling are flat. A sloping corridor is given its lowest floor and highest ceiling.
- A chamber is inside another if its volume is smaller, and each of its corners and the middle of each of its walls, at both floor and ceiling, is in the other or within the margin of it. That's measured and rounded as an annotation's depth is.
- A chamber that only touches another may be inside it, as a false door is that's 40 mm deep and drawn against its hall's wall.
- Volumes are compared exactly, from the corners and the height rounded to 0.001 mm. Of two chambers with the same volume, neither is inside the other.
- Each pair of chambers is judged by itself. A chest that sticks out of its niche, which sticks out of its hall, can be inside the niche and not inside the hall.
- An annotation's candidates are the chambers that it's in or within the margin of. A candidate gives way if another is inside it, even one that gives way itself. The chosen chamber wins if it's a candidate that doesn't give way. Otherwise filing starts from the deepest of all the candidates, and moves to the deepest inside that, until one doesn't give way. At each step a tie goes to the first by name.
- `chosen_chamber` is matched like any other name, and a blank is no choice. It's carried along as it was written.
- A choice isn't followed if no chamber has that name, if that chamber isn't a candidate, or if it gives way. The annotation is then filed and reported as if it had no choice, and the exit code is 1. The report's last section lists these by the annotation's name, with the reason. For a chamber that gives way, that's like `it's in or near Shrine, which is inside Hall`, and names the first such candidate by name.
- An unplaced annotation stays unplaced whatever its choice, and is only listed as unplaced.
- The other candidates are named, except one that has a chamber inside it in which the annotation is more than the margin deep, whether or not it's filed there. It's only between chambers if some other candidate is named.
- An annotation is unplaced if its scan is unknown or unanchored, a coordinate is blank, or it's outside every chamber by more than the margin. Only the last kind has a site position. If its scan is unknown or a coordinate is blank, its numbers aren't read. An annotation may name a marker in place of a scan.
- Any other fault in a table stops the run at the first one, with its file and line. That includes a repeated name, a marker named like a scan, and an outline that crosses or touches itself. For a table that isn't UTF-8, the line is that of the first such byte, even in a cell of several lines.
- A quoted cell of several lines stops the run if the next thing after its opening quote, apart from spaces, is a comma or the end of the line. That goes for headings too, but not for an empty row. The message is about a stray quote, and has the line where the row starts, unless it's about another fault in that row.
- A quote that's left open before a word may go unnoticed. The run may also stop, with that same message, where a row's lines look like rows by themselves, but that's only a guess.
- In a nearly right heading, spaces are of any kind, including tabs and line breaks, and hyphens include U+2010 and U+2011, but not dashes. It stops the run even if its table has no rows.
- The stated rounding is of site positions to 0.1 mm. Coordinates, and the ends of chains, have to be within 10,000 km of their origin along each axis, so that it holds. Angles are from -360 to 360, and a link's error is at least 0.001 mm. It's rounded to 0.001 mm before chains are compared, and a chain's error is written to 0.001 mm.
- Names are case-sensitive, and have no control characters. Headings, units and axes may be in either case. Spaces around any of these are ignored, even no-break ones, and so are empty rows, of any length and even above the headings.
- Names aren't normalized, so ḥ as one character doesn't match h with a dot added, and a link or an annotation that mixes them is reported as naming an unknown scan. A direction mark, which Arabic text may have, counts as a control character and stops the run.
- An annotation's cells are written back unchanged, even one that starts with `=`, as transliterations do. So import the tables into a spreadsheet as text. Its headings are put in lower case, and in both tables `chamber`, `reason`, `east`, `north` and `up` get `source_` in front.
- report.txt counts all the annotations near a boundary, but only names those between chambers, by the chamber where they're filed and then by name. It leaves out one whose choice was followed, even if it would have been filed there anyway. Being near a boundary doesn't change the exit code.
