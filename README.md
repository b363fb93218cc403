# tombframe

Converts scans that were positioned relative to one another into one site frame. It places each scan by its most trustworthy chain of links to a fixed marker, checks the other links against those chains, and files the annotations by chamber.

    stet build -o tmp/tombframe
    tmp/tombframe example tmp/archive

That reads the survey in example/, writes the new folder tmp/archive, and prints a report. The example has a few mistakes on purpose, so it exits with 1.

| Option | Default | Sets |
|-|-|-|
| `--max-shift N` | 10 | how far an unused link may be from the chains, in millimetres |
| `--max-turn N` | 0.1 | how far it may be turned from them, in degrees |
| `--margin N` | 50 | how close to a chamber's boundary counts as near it, in millimetres |
| `--vet` | off | whether links' errors widen the first two limits, and outvoted links are discarded (see Vetting) |

| Exit code | Means |
|-|-|
| 0 | The archive was written. |
| 1 | It was written, but has an unanchored scan, a disagreeing, outvoted or rejected link, an unplaced annotation, or a choice of chamber that wasn't followed. |
| 2 | The input or the command line is invalid, and nothing was written. |
| 3 | The archive couldn't be saved, or it was saved but the report couldn't be printed. The message says which. |
| 141 | It was written, but the report's pipe was closed, as by `head`. |

The archive's folder has to be new or empty, in a folder that exists, and can't be `.` or a symbolic link. A table can't be a symbolic link that leads out of the survey's folder.

## The survey
A folder of five CSV tables in UTF-8, each with a heading row. The site frame is east, north and up, in metres.

| Table | Columns |
|-|-|
| scans.csv | `scan`, `unit`, `axes` |
| markers.csv | `marker`, `east`, `north`, `up`, `heading` |
| links.csv | `link`, `scan`, `reference`, `x`, `y`, `z`, `rotation`, `error_mm`, and optionally `discard_reason` |
| chambers.csv | `chamber`, `floor`, `ceiling`, `outline` |
| annotations.csv | `annotation`, `scan`, `x`, `y`, `z`, optionally `chosen_chamber`, and any others. All are carried along. |

- **A scan's** `unit` is `m`, `cm`, `mm`, `ft` or `in`. Its `axes` say where x, y and z point, by three of the letters R, L, F, B, U and D (right, left, forward, back, up and down). Many scanners use `RFU`, OpenGL uses `RUB`, and Unity, which is left-handed, uses `RUF`. They're taken on trust: a wrong hand mirrors the scan, and links that give angles can't reveal that.
- **A marker** is like a level scan in `m` and `RFU`. Its forward is `heading` degrees clockwise from north.
- **A link** says where `scan` stands as seen from `reference`. Either may be a scan or a marker, and a chain may follow it either way.
  - `x`, `y` and `z` are the scan's origin, in the reference's unit and axes.
  - `rotation` is three angles in degrees, as in `90 0 0`. Starting out aligned with the reference's right, forward and up, the scan turns to the right by the first, lifts its front by the second, and lowers its right side by the third.
  - Or it's a matrix of nine numbers, row by row, that takes directions in the scan's own axes to the reference's. One that would mirror or stretch the scene is rejected.
  - `error_mm` is the link's uncertainty. A chain's error is the square root of the sum of its links' squared errors, and the least wins.
  - Anything but spaces in `discard_reason` **discards the link by hand.** It's kept on record, but its numbers aren't read, and it's never rejected. That doesn't itself change the exit code, though it may leave scans unanchored.
- **A chamber** is an `outline` of east and north corners, as in `0 0; 4 0; 4 3; 0 3`, between two heights.
  - It's **inside** another if its volume is smaller, and each of its corners and the middle of each of its walls, at both floor and ceiling, is in the other or within the margin of it. There may be any number of levels.
  - **Only those points are looked at.** So a chamber counts as inside even if a wall sticks out between them, as it may across a gap in a U-shaped hall.
- **An annotation's** `x`, `y` and `z` are in its scan's unit and axes. Its candidates are the chambers that it's in or within the margin of, since a note on a wall may fall just outside. A candidate gives way if another is inside it. The annotation starts in the deepest of all its candidates. If that gives way, it moves to the deepest of those inside it, and so on, and is filed in the first that doesn't give way. A tie goes to the first by name. So a note on a shrine's outer face goes to the shrine, and not to its hall or the room next door.
  - A name in `chosen_chamber` **files it in that chamber,** if that's a candidate, even if it's deeper in another. The report then doesn't list it as near a second chamber. A blank is no choice.
  - **A chamber that gives way can't be chosen,** so the note on the shrine stays there even if its choice is the hall.
  - If a choice isn't followed, the annotation is filed as if it had none, and the report's last section says why. An unplaced annotation stays unplaced, and isn't listed there.

### Headings
Case, and spaces around a heading, are ignored. **A nearly right heading stops the run,** even if the right one is there too. That's one in links.csv that differs from `discard_reason` only by spaces, hyphens and underscores, as `Discard reason` does, or one in annotations.csv that so differs from `chosen_chamber`. **Any other spelling is an ordinary column,** so `discard_reasons` discards nothing, and gets no warning.

### Quotes
A cell in quotes may have several lines, so CSV takes all that's between two `"` ditto marks for one cell. To catch that, **a quoted cell of several lines stops the run if the next thing after its opening quote, apart from spaces, is a comma or the end of the line.** That holds in every table and its headings, but an empty row is ignored. A ditto mark that a spreadsheet saved as `""""` is just a cell with a quote in it.
- **A real note that begins that way has to be reworded.** So may one whose lines look like rows of its table.
- **A quote that's left open before a word may still go unnoticed.** The rows up to the next quote are then lost, and the first may get the last one's numbers.

## Vetting
`--vet` weighs the links' errors, and looks for the link that's at fault.
- **Conflicts.** Two routes' combined error is the square root of the sum of all their links' squared errors. They conflict if their gap is more than 3 mm or 0.03 degrees for each millimetre of that, and also more than `--max-shift` or `--max-turn`. An unused link only disagrees if it conflicts with the rest of its loop.
- **Witnesses.** A link's first witness is the most trustworthy other route between its ends, and its second is the most trustworthy that shares no link with the first. A route may pass from any marker to any other.
- **A link is outvoted,** and discarded, if it conflicts with both witnesses and they don't conflict with each other. Without two witnesses, it stays. The poorest links are tried first, and rounds repeat until nothing more is discarded. Chains are then chosen from the links that remain.
- **A right link can be outvoted** by a wrong marker, by drift, or by links that share a mistake. So check an outvoted link's witnesses before you blame it.

## The archive
| File | Has |
|-|-|
| scans.csv | Each placed scan's transform and chain. A point p, as the scan writes it, is at (`east`, `north`, `up`) + `metres_per_unit` × R p, where R is `r11` to `r33`. |
| unanchored.csv | The scans with no chain to a marker. |
| links.csv | Every link's status: `used`, `agrees`, `disagrees`, `unanchored`, `discarded` or `rejected`. A discarded link's `detail` is its reason, or else all the links of the two witnesses that outvoted it, from scan to reference, and then its gap is from the first. One that disagrees names the other links and markers of its loop, any of which may be the one at fault. After 50 links it says `the used links between` two frames, which `placed_from` and `by_link` in scans.csv trace back until they meet or reach their markers. |
| annotations.csv | The filed annotations, by chamber. **Site positions are rounded to 0.1 mm.** |
| unplaced.csv | The other annotations, each with the reason. |
| boundaries.csv | The filed annotations that are `just inside` or `just outside` their chamber, or `between chambers`. `depth_mm` is the depth in that chamber, and is negative outside. `other_chambers` names the other candidates, but leaves one out if the annotation is more than the margin deep in a chamber inside it. So a note in the middle of a shrine has no row, and one on its wall names the hall. |
| report.txt | The report that was printed. |

## What's proved, checked and tested
**The proofs take a table's rows as CSV defines them.** A quote that's left open before a word can merge several rows into one, and may go unnoticed (see Quotes). That ditto marks never lose a row is only tested.

**Proved,** of every run that gets as far as saving:
- **Units and axes.** Converting a point's unit and axes leaves it as far right, forward and up of its scan as it was written. An annotation is read in its scan's unit and axes, and a link's position in its reference's.
- **Distances.** Two points of one scan are the same distance apart in the site as in the scan, to within 0.2 mm.
- **No mirrors,** if the scans' `axes` are right. A scan's matrix in scans.csv flips left-handed axes, and no others. Its formula is within 0.051 mm, along each axis, of where any of its points is put.
- **Positions.** A marker stays where it was put. A scan has a position exactly when it has a chain, and stands where that chain's links put it, one after another from the marker. The arithmetic of following one link is only tested.
- **Scans.** Each scan has one row. If it has a chain, that's in scans.csv, with its own origin, matrix, marker and last link. Otherwise it's in unanchored.csv, with only its name.
- **Links.** Each link has one row in the archive, with its status and any gap. No chain has a discarded or rejected link.
  - Any other link is `used` exactly when a chain uses it, and `unanchored` exactly when neither end has a position.
  - Each of the rest `agrees` if its gap is within the limits, and `disagrees` if not. The limits are the options', widened with `--vet` by the error of the link's loop.
  - Only tested: measuring the gap, adding up the loop's error, and which links are rejected for their matrices or discarded by hand.
- **Vetting.** It only discards a link that conflicts with two routes that don't conflict with each other.
  - Only tested: finding and measuring those routes, that they're the most trustworthy ones left, and that they're the ones named. So is that every outvoted link is found, and that vetting runs just with `--vet`, by the options' limits.
- **Annotations.** Each one has exactly one row, in annotations.csv or in unplaced.csv. The row's position is the one that its own scan gives it, and is blank if that scan has no chain. It's only unplaced for a true reason: its scan is unknown or unanchored, a coordinate is blank, or no chamber was found within the margin.
- **Filing.** An annotation is filed in its chosen chamber, if that's a candidate that doesn't give way. Otherwise it's filed where moving inward from its deepest candidate ends, with the deepest taken at each step.
  - Unless its choice is followed, it leaves its deepest candidate only for a chamber that was found to be inside that one, or inside that in turn.
  - Whatever was chosen, it's never filed in a hall while it's in or near a chamber that was found to be inside that hall.
  - It has a row in boundaries.csv, unless it's more than the margin inside its chamber and there's no other candidate to name.
  - Only tested: finding which chambers a point is in or near, and how deep, and which chambers are inside others. So is putting the chambers in order of name, which settles ties, and all that a row of boundaries.csv says after the annotation's name.
- **Choices.** No choice changes a position, or where any other annotation is filed. If an annotation is filed anywhere but in its chosen chamber, it's where it would be with no choice, and a line that names it is made for the report.
  - Only tested: reading the choice from its cell, the reason that the line prints, and putting those lines in order and into the report.
- **Saving.** A table's CSV text reads back as exactly its rows. The command changes files only by saving the archive's folder, once, and never asks to replace what's there.

**Checked on every run,** which stops without writing if a check fails:
- Each scan's rotation neither stretches nor mirrors. The proofs about distances and mirrors rely on this.
- The chosen chains are consistent with every link. It's proved that chains which pass this check really lead to a marker, that no other chain has less error, and that no scan which could be anchored is left out.
- With `--vet`, the same scans are anchored afterward as before. Each witness joins its link's ends, and shares no link with it or with the other witness.

**Only tested,** besides what's named above:
- Reading: that a valid survey is accepted, that ditto marks and nearly right headings stop the run, the line that a message gives, what a cell's unit, axes, angles, matrix or error means, a marker's position, the chambers and their outlines, and that what's read from a row stays with that row's name.
- Chains: which one wins a tie, and the loop that a disagreeing link names.
- Vetting: the order of its trials, that one wrong link never gets another outvoted, and that the archive is placed as if the discarded rows weren't there. It's compared with a plain model that lists every route.
- Writing: turning a position or any other number into digits, a reason's words, the headings, the cells that aren't named above, the report and the exit code.
- Saving: that each table's text goes into its file, and that the folder appears whole or not at all, despite a crash, a failing disk or a second run.

test/known_tomb.py invents 20,000 scans in every convention, and compares the archive with the true positions. Run with 200,000 scans and a million annotations, the command took 3 to 8 seconds and 1.4 GB. Finding which chambers are inside others grows as the square of the levels or the corners: 5,000 levels took 4 seconds, and so did two outlines of 20,000 corners each.

The same script vets 5,000 scans with 15,000 links, and finds just the 99 that have slips, which takes 0.1 seconds. Long loops cost more: with thousands of links that each span the tomb, that size took 5 to 15 seconds and up to 450 MB. Vetting the 200,000 scans took 100 seconds.
