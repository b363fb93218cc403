# Notes

## Open questions
SPEC.md is a brief, so these were decided here. The owner may want them otherwise.
- **What are the team's and the archive's formats?** Neither is given. Both are folders of CSV tables, which README.md describes.
- **What makes a chain trustworthy?** Each link states its error, and the chain with the least combined error wins. Errors of angle aren't weighed, so a long, precise link with a poor bearing needs a larger stated error.
- **What is "the stated rounding"?** Site positions are rounded to 0.1 mm, so a distance changes by at most 0.2 mm.
- **Is a marker enough to orient a scan?** A point alone isn't, so a marker has a heading too, and is level.
- **Is a chamber's floor flat?** It's taken to be. A sloping corridor is given its lowest floor and highest ceiling, and where that overlaps another chamber, its annotations are reported as between chambers.
- **May one chamber lie inside another?** The deepest wins, so a niche or a shrine that's drawn inside its hall loses its annotations to the hall. They're reported as between chambers. The smaller chamber could win instead.
- **Are two Unicode spellings one name?** They aren't, so ḥ as one character doesn't match h with a dot added, and a link or an annotation that mixes them is reported as naming an unknown scan. A direction mark, which Arabic text may have, counts as a control character and stops the run. Names could be normalized instead.
- **May a note have several lines?** It may, so rows that stray quotes have merged can only be told by how they look (see below). Refusing every line break in a cell would make that certain.
- **Should a link's own error set how far it may disagree?** It doesn't. One limit holds for all, so a tape that's good to 50 mm disagrees at 11 mm, and a link that's good to 0.1 mm agrees at 9 mm.

## Rules that must always hold
1. Two annotations of one scan are as far apart in the archive as they were in the scan, to within 0.2 mm.
2. No scene comes out mirrored.
3. Every annotation is exported once or listed as unplaced, and never both.
4. A scan with no chain to a fixed marker is never given a site position, and nor are its annotations.
5. Every other scan is placed by its most trustworthy chain.
6. No link is dropped silently: each is used, checked against the chosen chains, or rejected with a reason.
7. The archive's folder appears whole or not at all, and nothing that was there is overwritten.

## Other rules
- Of two chains with the same error, the one with fewer links wins, and then the one whose last link's name sorts first. Of two chambers at the same depth, the first by name wins. The order of rows never matters.
- A marker never moves. A link between two markers is only checked.
- A disagreement is reported, and not averaged away: the scan stays where its chain put it.
- A link's gap is measured at its scan's origin. It's rounded to 0.1 mm and 0.001 degrees, and a depth to 0.1 mm, before it's compared. A value that equals its limit is within it.
- A link is rejected if it names an unknown scan or marker, or the same one at both ends. Its numbers aren't read then.
- A matrix within 0.001 of a rotation is corrected to one, and one that's more than 0.004 away is rejected. In between, it may be either. That's measured over all nine numbers together, so three decimal places are enough, though they can turn a scan by about 0.1 degrees.
- An annotation is unplaced if its scan is unknown or unanchored, a coordinate is blank, or it's outside every chamber by more than the margin. Only the last kind has a site position. If its scan is unknown or a coordinate is blank, its numbers aren't read. An annotation may name a marker in place of a scan.
- Any other fault in a table stops the run at the first one, with its file and line. That includes a repeated name, a marker named like a scan, and an outline that crosses or touches itself.
- A cell in quotes may have several lines. But stray quotes, such as two ditto marks, would merge rows into one such cell. So the run stops if two of a row's lines, or one of the headings', could be rows by themselves: with enough commas, and with coordinates, a unit or an outline in their columns, or blanks there. A real note that looks like that has to be reworded.
- Coordinates, and the ends of chains, have to be within 10,000 km of their origin along each axis, so that the stated rounding holds. Angles are from -360 to 360, and a link's error is at least 0.001 mm. It's rounded to 0.001 mm before chains are compared, and a chain's error is written to 0.001 mm.
- Names are case-sensitive, and have no control characters. Headings, units and axes may be in either case. Spaces around any of these are ignored, even no-break ones, and so are empty rows, of any length and even above the headings.
- An annotation's cells are written back unchanged, even one that starts with `=`, as transliterations do. So import the tables into a spreadsheet as text. Its headings are put in lower case, and in both tables `chamber`, `reason`, `east`, `north` and `up` get `source_` in front.
- report.txt counts all the annotations near a boundary, but only names those between chambers. Being near a boundary doesn't change the exit code.
