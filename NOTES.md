# Notes

## Rules that must always hold
1. Two annotations of one scan are as far apart in the archive as they were in the scan, to within 0.2 mm.
2. No scene comes out mirrored.
3. Every annotation is exported once or listed as unplaced, and never both.
4. A scan with no chain to a fixed marker is never given a site position, and nor are its annotations.
5. Every other scan is placed by its most trustworthy chain. Scans and annotations are placed as if the rejected and discarded links' rows weren't there.
6. No link is dropped silently: each is listed once, and is used, checked against the chosen chains, unanchored, or rejected or discarded with a reason.
7. Vetting never leaves a scan unanchored that had a chain.
8. Where the markers and all links but one fit exactly, none of those links is outvoted.
9. An annotation is never filed in a chamber while it's in, or within the margin of, a chamber that's inside that one, whatever was chosen.
10. An annotation is filed in its chosen chamber if that's a candidate that doesn't give way. Otherwise it goes to its deepest candidate, and leaves that only for a chamber inside it, or inside that in turn. Every other candidate is named, unless the annotation is more than the margin deep in a chamber inside that candidate.
11. A choice of chamber never changes a site position, or where any other annotation is filed.
12. The report names every annotation that's filed anywhere but in its chosen chamber.
13. The order of rows never matters.
14. Ditto marks never lose a row, or give it another's numbers. Either every row is read, or nothing is written.
15. The archive's folder appears whole or not at all, and nothing that was there is overwritten.

## Other rules
These are the ones that neither SPEC.md nor README.md gives.

### Reading
- Names are case-sensitive, in `chosen_chamber` too, and a row's own name has no control characters. Units and axes may be in either case. Spaces around any of these are ignored, even no-break ones, and so are empty rows, of any length and even above the headings.
- Names aren't normalized, so ḥ as one character doesn't match h with a dot added, and a link or an annotation that mixes them is reported as naming an unknown scan. A direction mark, which Arabic text may have, counts as a control character and stops the run.
- Coordinates, and the ends of chains, have to be within 10,000 km of their origin along each axis, so that the stated rounding holds. Angles are from -360 to 360, and a link's error is at least 0.001 mm.
- A fault that doesn't just reject a link or leave an annotation unplaced stops the run at the first one, with its file and line. That includes a repeated name, a marker named like a scan, and an outline that crosses or touches itself. For a table that isn't UTF-8, the line is that of the first such byte, even in a cell of several lines.
- The message about a stray quote has the line where the row starts. Another fault in that row may be reported in its place.
- In a nearly right heading, spaces are of any kind, including tabs and line breaks, and hyphens include U+2010 and U+2011, but not dashes. It stops the run even if its table has no rows.

### Links and chains
- A link is rejected if it names an unknown scan or marker, or the same one at both ends. Its numbers aren't read then.
- A matrix within 0.001 of a rotation is corrected to one, and one that's more than 0.004 away is rejected. In between, it may be either. That's measured over all nine numbers together, so three decimal places are enough, though they can turn a scan by about 0.1 degrees.
- A link that's discarded by hand still needs a name of its own, but its ends needn't exist. It's gone before anything is vetted.
- Errors of angle aren't weighed, so a long, precise link with a poor bearing needs a larger stated error.
- A link's error is rounded to 0.001 mm before chains are compared. Of two chains with the same error, the one with fewer links wins, and then the one whose last link's name sorts first.
- A link between two markers is only checked.
- A gap is rounded to 0.1 mm and 0.001 degrees, and a depth to 0.1 mm, before it's compared. A value that equals its limit is within it.

### Vetting
- A widened limit isn't rounded, so a gap of 13.5 mm exceeds one of 13.48 mm. The report's heading still gives the options' limits.
- An unused link's loop leaves out the links that its ends' chains share.
- Links with the same rounded error are tried in order of name. An outvoted one is discarded at once, and is never brought back. Unanchored links, and links between two markers, are never tried.
- The first witness is never changed to make room for a second. A tie between routes goes to fewer links, and then by the links' names from the scan's end. Passing between markers adds no link and no error.
- An outvoted link's gap and witnesses are those of the moment when it was discarded, so they may name a link that was discarded later. The markers that a witness passes between aren't named.

### Chambers and annotations
- A chamber's floor and ceiling are flat. A sloping corridor is given its lowest floor and highest ceiling.
- To tell whether a chamber is inside another, its points are measured and rounded as an annotation's depth is. Volumes are compared exactly, from the corners and the height rounded to 0.001 mm.
- Each pair of chambers is judged by itself. A chest that sticks out of its niche, which sticks out of its hall, can be inside the niche and not inside the hall. The hall still gives way to the niche, though that gives way itself.
- An annotation may name a marker in place of a scan.
- An unplaced annotation only has a site position if its reason is that it's outside every chamber. If its scan is unknown or a coordinate is blank, its numbers aren't read.

### The archive and the report
- The archive's links.csv has the kept links, then the discarded and then the rejected, each by name. In scans.csv, a chain's error is written to 0.001 mm.
- An annotation's cells are written back unchanged, even one that starts with `=`, as transliterations do. So import the tables into a spreadsheet as text. Its headings are put in lower case, and in both tables `chamber`, `reason`, `east`, `north` and `up` get `source_` in front.
- report.txt counts all the annotations near a boundary, but only names those between chambers, by the chamber where they're filed and then by name. It leaves out one whose choice was followed, even if it would have been filed there anyway.
- An annotation is only between chambers if some other candidate is named. Being near a boundary doesn't change the exit code.
- Choices that weren't followed are listed by the annotation's name. If the chosen chamber gives way, the reason names the first candidate by name that's inside it.
