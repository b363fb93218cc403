# tombframe

A team that scans a tomb often positions each scan relative to an earlier one, and its scanners may use different units and axes. An archive wants everything in one site frame, with the team's annotations filed by chamber. tombframe is a command that makes that conversion.

You give it a folder of CSV tables, called the **survey**. Each **link** in it says where one scan stands as seen from another, or from a fixed **marker**. tombframe places each scan by its most trustworthy **chain** of links to a marker, and checks the other links against those chains. It then writes a new folder of tables, called the **archive**, and prints a report of what someone should look at.

## Try it
Run these two commands at the top of the project. The first builds the program, and the second converts the small survey in example/ into the new folder tmp/archive.

    stet build -o tmp/tombframe
    tmp/tombframe example tmp/archive

The example has a few mistakes on purpose, so the command exits with 1, and prints this report:

    Scans: 4 placed, 1 unanchored
    Links: 4 used, 1 agreeing, 1 disagreeing, 0 unanchored, 1 rejected
    Annotations: 5 filed (2 near a boundary), 1 unplaced
    Annotation positions are in metres, rounded to 0.1 mm.

    Unanchored scans, which have no site position:
      annexe

    Links that disagree by more than 10.0 mm or 0.100 degrees:
      L6: 42.0 mm and 0.300 degrees, against link L4, link L3

    Rejected links:
      L7: its matrix would mirror the scan, so check the axes of both ends

    Unplaced annotations:
      A6: unanchored scan

    Annotations within 50.0 mm of a second chamber:
      A4: filed in Burial chamber, but also near Antechamber

The archive has been written, but three things are worth a look. You can try these remedies on a copy of example/.

1. **The annexe has no position, and nor does its annotation A6,** because its only link, L7, was rejected. Check L7's matrix, and the axes of its two scans. If the annexe's x axis really points left, change its `axes` in scans.csv to `LFU`. A6 is then outside every chamber, so add the row `Annexe,170,172.5,484 996; 488 996; 488 1000; 484 1000` to chambers.csv.
2. **L6 puts the treasury 42 mm from where L4 and L3 put it.** Nothing is averaged, so the scan stays where its chain put it. Any of the three links may be wrong, so check them all against your records. If L6 is wrong and you can't correct it, add a column `discard_reason` to links.csv. Write the reason in L6's row, and give the other rows an empty cell.
3. **A4 is on a doorway, so it could belong to either chamber.** That isn't a mistake, and you may leave it. To settle it, add a column `chosen_chamber` to annotations.csv in the same way, and write `Antechamber` or `Burial chamber` in A4's row.

Then run the command on your copy, with a new name for the archive, since it never replaces an earlier one. With all of those changes, it files all six annotations and exits with 0.

## Running it
    tombframe SURVEY ARCHIVE [options]

The archive's folder has to be new or empty, in a folder that exists, and can't be `.` or a symbolic link. A table can't be a symbolic link that leads out of the survey's folder.

| Option | Default | What it does |
|-|-|-|
| `--max-shift N` | 10 | An unused link may be this many millimetres from the chains, and still agree with them. |
| `--max-turn N` | 0.1 | It may be turned from them by this many degrees. |
| `--margin N` | 50 | A point within this many millimetres of a chamber's boundary counts as near it. |
| `--vet` | off | The links' errors widen the first two limits, and outvoted links are discarded. See Vetting the links. |

| Exit code | What it means |
|-|-|
| 0 | The archive was written. |
| 1 | It was written, but has an unanchored scan, a disagreeing, outvoted or rejected link, an unplaced annotation, or a choice of chamber that wasn't followed. |
| 2 | The input or the command line is invalid, and nothing was written. |
| 3 | The archive couldn't be saved, or it was saved but the report couldn't be printed. The message says which. |
| 141 | It was written, but the report's pipe was closed, as by `head`. |

## Writing a survey
A survey has five CSV tables in UTF-8, each with a heading row. The site frame is east, north and up, in metres.

| Table | Columns |
|-|-|
| scans.csv | `scan`, `unit`, `axes` |
| markers.csv | `marker`, `east`, `north`, `up`, `heading` |
| links.csv | `link`, `scan`, `reference`, `x`, `y`, `z`, `rotation`, `error_mm`, and optionally `discard_reason` |
| chambers.csv | `chamber`, `floor`, `ceiling`, `outline` |
| annotations.csv | `annotation`, `scan`, `x`, `y`, `z`, optionally `chosen_chamber`, and any others |

### Scans and markers
A scan's `unit` is `m`, `cm`, `mm`, `ft` or `in`. Its `axes` say where x, y and z point, by three of the letters R, L, F, B, U and D, for right, left, forward, back, up and down. Many scanners use `RFU`, OpenGL uses `RUB`, and Unity, which is left-handed, uses `RUF`.

A marker is like a level scan in `m` and `RFU`, whose place in the site is known. Its forward is `heading` degrees clockwise from north.

### Links
A link says where `scan` stands as seen from `reference`. Either may be a scan or a marker, and a chain may follow the link either way.
- `x`, `y` and `z` give the scan's origin, in the reference's unit and axes.
- `rotation` may be three angles in degrees, as in `90 0 0`. The scan starts out aligned with the reference's right, forward and up. It turns to the right by the first angle, lifts its front by the second, and lowers its right side by the third.
- `rotation` may instead be a matrix of nine numbers, row by row, that takes directions in the scan's own axes to the reference's. The link is rejected if its matrix would mirror or stretch the scene.
- `error_mm` is the link's uncertainty. A chain's error is the square root of the sum of its links' squared errors, and the chain with the least is the most trustworthy.
- Anything but spaces in `discard_reason` discards the link by hand. It's kept on record, but its numbers aren't read, and it's never rejected. That doesn't itself change the exit code, though it may leave scans unanchored.

### Chambers and annotations
A chamber's `outline` lists its corners by east and north, as in `0 0; 4 0; 4 3; 0 3`. Its `floor` and `ceiling` are heights in the site frame.

An annotation's `x`, `y` and `z` are in its scan's unit and axes. All of its columns are carried along into the archive.

### Headings
Case, and spaces around a heading, are ignored. A nearly right heading stops the run, even if the right one is there too. That's one in links.csv that differs from `discard_reason` only by spaces, hyphens and underscores, as `Discard reason` does, or one in annotations.csv that differs in that way from `chosen_chamber`.

### Quotes
Don't type a bare `"` as a ditto mark, because CSV takes all the lines between two of them for one cell. To catch that, a quoted cell of several lines stops the run if the next thing after its opening quote, apart from spaces, is a comma or the end of the line. That holds in every table and its headings, but an empty row is ignored.

A real note that begins that way has to be reworded, and so may one whose lines look like rows of its table. A ditto mark that a spreadsheet saved as `""""` is safe, and is just a cell with a quote in it.

## How an annotation is filed
A note on a wall may fall just outside its chamber. So an annotation's **candidates** are all the chambers that it's in, or within the margin of. It usually goes to the one that it's deepest in, and a tie goes to the first by name.

One chamber may be inside another, as a shrine is inside its hall, to any number of levels. It counts as inside if its volume is smaller, and each of its corners and the middle of each of its walls, at both floor and ceiling, is in the other or within the margin of it. A candidate **gives way** if another candidate is inside it. If the deepest candidate gives way, the annotation moves to the deepest of those inside it, and so on, until it reaches one that doesn't. So a note on a shrine's outer face goes to the shrine, and not to its hall or the room next door.

To decide for yourself, write a chamber's name in `chosen_chamber`. A blank is no choice. The annotation is filed there if that's a candidate that doesn't give way, and the report then doesn't list it as near a second chamber. So you can choose either side of a doorway, but you can't choose the hall for a note on its shrine.

If a choice isn't followed, the annotation is filed as if it had none, and the report's last section says why. An unplaced annotation stays unplaced whatever its choice, and isn't listed in that section.

## Vetting the links
Ordinarily the same limits hold for every link, whatever its stated error, and the report leaves you to find which link is at fault. With `--vet`, the program weighs the errors, and looks for that link itself.

Two routes of links **conflict** if the gap between them is more than 3 mm or 0.03 degrees for each millimetre of their combined error, and also more than `--max-shift` or `--max-turn`. Their combined error is the square root of the sum of all their links' squared errors. An unused link then only disagrees if it conflicts with the rest of its loop.

A link's first **witness** is the most trustworthy other route between its ends, and its second is the most trustworthy that shares no link with the first. A route may pass from any marker to any other. The link is **outvoted**, and discarded, if it conflicts with both witnesses and they don't conflict with each other. Without two witnesses, it stays. The poorest links are tried first, and rounds repeat until nothing more is discarded. Chains are then chosen from the links that remain.

## Reading the archive
| File | What it has |
|-|-|
| scans.csv | It gives each placed scan's transform and chain. |
| unanchored.csv | It names the scans that have no chain to a marker. |
| links.csv | It gives every link's status, which is `used`, `agrees`, `disagrees`, `unanchored`, `discarded` or `rejected`. |
| annotations.csv | It lists the filed annotations by chamber. Their site positions are rounded to 0.1 mm. |
| unplaced.csv | It lists the other annotations, each with the reason. |
| boundaries.csv | It lists the filed annotations that are `just inside` or `just outside` their chamber, or `between chambers`. |
| report.txt | It's a copy of the report that was printed. |

To place a scan's own points, use its row in **scans.csv**. A point p, as the scan writes it, is at (`east`, `north`, `up`) + `metres_per_unit` × R p, where R is the matrix `r11` to `r33`.

In **links.csv**, `shift_mm` and `turn_degrees` give a checked link's gap from the chains. If it disagrees, its `detail` names the other links and markers of its loop, any of which may be the one at fault. After 50 links it says `the used links between` two scans or markers. To find those, follow `placed_from` and `by_link` in scans.csv back from both, until they meet or reach their markers. A rejected link's `detail` is the reason, and so is that of one that was discarded by hand. An outvoted link's names all the links of its two witnesses, from scan to reference, and its gap is from the first witness.

In **boundaries.csv**, `depth_mm` is the annotation's depth in its chamber, and is negative outside it. `other_chambers` names the other candidates, but leaves one out if the annotation is more than the margin deep in a chamber inside it. So a note in the middle of a shrine has no row, and one on its wall names the hall.

## Limits
### In reading a survey
- A scan's `axes` are taken on trust. A wrong hand mirrors the scan, and links that give angles can't reveal that.
- Even `no` or `NA` in `discard_reason` discards the link. Leave the cell empty to keep it.
- A misspelt heading that isn't nearly right is an ordinary column. So `discard_reasons` discards nothing, and gets no warning.
- A quote that's left open before a word may go unnoticed. The rows up to the next quote are then lost, and the first may get the last one's numbers.

### In checking links
- A link's gap is measured at its scan's origin, so far annotations may differ by more. Two links that differ by 0.1 degrees agree, though they put a note that's 30 m away in places 52 mm apart.
- For the same reason, it matters which end of a link is written as its `scan`. One measurement may agree when it's written one way round, and disagree the other way.
- With `--vet`, a right link can be outvoted by a wrong marker, by drift, or by links that share a mistake. So check an outvoted link's witnesses before you blame it.

### In filing
- A thin doorway can count as inside its hall, and so can a false door that's drawn against the hall's wall. It then takes the notes that are near it, even if their choice is the hall.
- A sarcophagus that's sunk into the floor by more than the margin doesn't count as inside its hall. A note in it goes to the hall if it's deeper in that, unless you choose the sarcophagus.
- Only a chamber's corners and the middles of its walls are looked at. So it counts as inside even if a wall sticks out between them, as it may across a gap in a U-shaped hall.
- A chain's error doesn't widen the margin. A note that's 100 mm from the next chamber isn't reported as near it, even if its scan is only placed to within 500 mm. Look at `error_mm` in the archive's scans.csv.

### In saving
- An empty folder that was made for sharing may lose its group's right to write, once the archive is saved in it.

### In size
- A survey of 200,000 scans and a million annotations took 3 to 8 seconds and 1.4 GB.
- The time to find which chambers are inside others grows as the square of the levels or the corners. It took 4 seconds for 5,000 levels, and the same for two outlines of 20,000 corners each.
- Vetting 5,000 scans with 15,000 links took 0.1 seconds, but long loops cost more. With thousands of links that each span the tomb, that size took 5 to 15 seconds and up to 450 MB. Vetting the 200,000 scans took 100 seconds.

## What's proved, and what's only tested
A proof covers every input, while a test only covers the cases that it tries.

### Proved
These hold for every run that gets as far as saving. The proofs take a table's rows as CSV defines them, so they don't cover a row that an open quote has swallowed.
- **Units and axes are converted rightly.** A converted point is as far right, forward and up of its scan as it was written. An annotation is read in its scan's unit and axes, and a link's position in its reference's.
- **Distances are kept.** Two points of one scan are the same distance apart in the site as in the scan, to within 0.2 mm.
- **Nothing is mirrored,** if the scans' `axes` are right. A scan's matrix in scans.csv flips left-handed axes, and no others. Its formula is within 0.051 mm, along each axis, of where any of its points is put.
- **A scan has a position exactly when it has a chain.** It stands where that chain's links put it, one after another from the marker, and a marker stays where it was put.
- **Each scan has one row.** If it has a chain, that row is in scans.csv, with its own origin, matrix, marker and last link. Otherwise it's in unanchored.csv, with only its name.
- **Each link has one row,** with its status and any gap. No chain has a discarded or rejected link. Any other link is `used` exactly when a chain uses it, and `unanchored` exactly when neither end has a position. Each of the rest `agrees` if the gap that was measured is within the limits, and `disagrees` if not. The limits are the options', widened with `--vet` by the error that was found for the link's loop.
- **Vetting needs two witnesses.** It only discards a link that conflicts with two routes that don't conflict with each other, as those were measured.
- **Each annotation has exactly one row,** in annotations.csv or in unplaced.csv. The row's position is the one that its own scan gives it, and is blank if that scan has no chain. It's only unplaced if its scan is unknown or unanchored, a coordinate is blank, or no chamber was found within the margin.
- **Filing follows its rules, among the candidates that were found.** An annotation is filed in its chosen chamber, if that's a candidate that doesn't give way. Otherwise it's filed where moving inward from its deepest candidate ends, with the deepest taken at each step, so it never moves next door. Whatever was chosen, it's never filed in a hall while it's in or near a chamber that was found to be inside that hall.
- **A doubtful chamber is listed.** A filed annotation has a row in boundaries.csv, unless it was found to be more than the margin inside its chamber and there's no other candidate to name.
- **A choice only affects its own annotation.** No choice changes a position, or where any other annotation is filed. If an annotation is filed anywhere but in its chosen chamber, it's where it would be with no choice, and a line that names it is made for the report.
- **Only the archive is saved.** The command changes files only by saving the archive's folder, once, and never asks to replace what's there. A table's CSV text reads back as exactly its rows.

### Checked on every run
The program checks these answers of its own, and stops without writing if a check fails.
- Each scan's rotation neither stretches nor mirrors. The proofs about distances and mirrors rely on this.
- The chosen chains are consistent with every link. It's proved that chains which pass this check really lead to a marker, that no other chain has less error, and that no scan which could be anchored is left out.
- With `--vet`, the same scans are anchored afterward as before. Each witness joins its link's ends, and shares no link with it or with the other witness.

### Only tested
- **Reading.** Tests check that a valid survey is accepted, that ditto marks never lose a row, that they and nearly right headings stop the run, and that a message gives the right line. They check what a cell's unit, axes, angles, matrix or error means, how markers, chambers and choices are read, and that what's read from a row stays with that row's name.
- **Chains and links.** Tests check the arithmetic of following one link, which chain wins a tie, and which links are rejected for their matrices or discarded by hand. They also cover measuring a gap, adding up a loop's error, and naming a disagreeing link's loop.
- **Vetting.** It's compared with a plain model that lists every route. That checks how witnesses are found, measured and named, that they're the most trustworthy routes left, the order of the trials, and that every outvoted link is found. Other tests check that vetting runs just with `--vet` and by the options' limits, that one wrong link never gets another outvoted, and that the archive is placed as if the discarded rows weren't there.
- **Filing.** Tests check which chambers a point is in or near, how deep it is, and which chambers are inside others. They also cover putting the chambers in order of name, which settles ties, and all that a row of boundaries.csv says after the annotation's name.
- **Writing.** Tests cover turning numbers into digits, the words of each reason, the headings, the cells that aren't named under Proved, and the exit code. They also cover the report, including its list of the choices that weren't followed.
- **Saving.** Tests check that each table's text goes into its file, and that the folder appears whole or not at all, despite a crash, a failing disk or a second run.

## Working on the code
To check a change, run `stet prove --thorough`, and then `stet test --thorough --scripts`. NOTES.md has the rules that must always hold, and the finer ones that this page leaves out.

Start reading at `convert` in src/conversion.stet, which calls each stage in turn. Only src/main.stet uses files. A function's claims are at its top, and the longer specs and proofs are in src/proofs/. A module's tests are beside it, src/samples.tests builds surveys for them, and the tests in src/end_to_end/ run the whole command on a simulated machine.

The scripts in test/ run the built program. One of them, known_tomb.py, invents 20,000 scans in every convention, and compares the archive with the true positions. It also vets 15,000 links, and expects to find just the 99 that have slips.
