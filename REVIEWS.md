# Reviews

## 2027-01-08, at 68d90db
One bug was found, which loses a row and gives a wrong position without warning.

### What was tried
- **2,500 random surveys** against a model written in Python for this review, each twice with its rows shuffled. They had every unit and set of axes, angles and matrices, UTM coordinates, ties, discarded links, `--vet`, nested chambers and choices. All agreed on positions, statuses, witnesses, chambers, boundaries and the report's last two lists.
- **Choices** at the margin and 0.1 mm past it, on unplaced annotations, and with odd spaces, case and control characters.
- **Odd tables:** empty, cut short, with a row twice, CR line ends, clashing headings, stray quotes, `nan` and huge numbers.
- **Saving** onto, inside and from an existing folder, through links, by four runs at once, and with nowhere to print the report.
- **Size:** a million annotations with choices in 500 chambers took 5 s, and 100,000 in an outline of 20,000 corners took 10 s. Vetting one loop of 5,000 scans took 2 s, and one of 20,000 took 30 s.

The cases below change one or two tables of this survey:

    scans.csv        s,m,RFU
    markers.csv      M,0,0,0,0
    links.csv        L1,s,M,0,0,0,0 0 0,1
    chambers.csv     Hall,0,3,0 0;4 0;4 4;0 4
                     Annexe,0,3,4 0;7 0;7 4;4 4
    annotations.csv  A1,s,1,1,1

### Bug 1: ditto marks and a note with a comma lose one row, and give its numbers to another
With this annotations.csv:

    annotation,type,scan,x,y,z,text
    A1,Furniture,s,1,2,1,Stool
    A2,",s,2,2,1,Bed
    A3,",s,5,2,1,"Couch, gilded"

**The right answer** is to stop with exit code 2, as the program does if the note is `"Couch gilded"`. NOTES.md says that the run stops if two of a row's lines could be rows by themselves, and both of these have all their cells, with coordinates in their columns. README.md warns that some merged rows may be missed, but these are within that rule. SPEC.md says that every annotation is exported once or listed as unplaced.

**The program** exits with 0, and reports `2 filed (0 near a boundary), 0 unplaced`. A3 has no row in any table. A2, which is in Hall at 2, 2, 1, is filed in Annexe at 5, 2, 1, with A3's text.

Each of these should stop too, and exits with 0:

- links.csv. L2 isn't listed, and s is placed 500 mm out by the tape's numbers, under L1's name. With initials in place of the marks, L1 places s and L2 disagrees.

      link,by,scan,reference,x,y,z,rotation,error_mm,note
      L1,",s,M,0,0,0,0 0 0,1,total station
      L2,",s,M,0.5,0,0,0 0 0,50,"tape, rough"

- chambers.csv. An annotation at 5, 1, 1, a metre inside Annexe, is filed in Hall.

      chamber,level,floor,ceiling,outline,note
      Hall,",0,3,0 0;4 0;4 4;0 4,
      Annexe,",0,3,4 0;7 0;7 4;4 4,"robbed, resealed"

- annotations.csv, with the marks in the last column and commas on both sides of the coordinates. A2 has no row.

      annotation,title,scan,x,y,z,text,by
      A1,"Couch, gilded",s,1,2,1,"wood, gold","
      A2,Bed,s,2,2,1,wood,"

### For the owner to decide
Each of these was seen, and is allowed by README.md or NOTES.md, but could hurt a user. The first four give no warning, and exit with 0.
1. **Ditto marks also hide a row whose coordinates aren't numbers.** After `A2,s,2,2,1,"`, the row `A3,lost,?,?,?,"` is neither filed nor unplaced. Without the marks it's accepted, and listed as `unknown scan`.
2. **A misspelt optional heading is ignored.** Under `chosen chamber` no choice is followed, and under `discard reason` a link marked `tripod moved` is still used.
3. **Links can agree while their annotations don't.** Two links that differ by 0.1 degrees agree, with a shift of 0.0 mm, though they put a note that's 30 m away 52 mm apart. That's more than the margin.
4. **A wrong hand in `axes` mirrors the scan,** if its links give angles. `LFU` for `RFU` moves a note from 1 m west to 1 m east.
5. **A note in the hall can go to the room next door, and choosing the hall doesn't help.** Add `Shrine,0,2,3 1;3.92 1;3.92 2;3 2`. A note at 3.965, 1.5, 1 is 35 mm inside Hall, and outside the other two. With the choice `Hall`, it's filed in Annexe, and the choice is reported as not followed. This bears on the open question in NOTES.md, which only tells of the note staying in the shrine.
6. **A neighbour can count as inside the hall,** and then takes the notes on the hall's side of their wall, whatever was chosen. That happened with a doorway 80 mm thick, and with a room that's open on one side and has the hall wrapped around its corners and the middles of its walls.
7. **A chamber that sticks out of another loses its own notes.** A note in a sarcophagus that's sunk 100 mm into Hall's floor was filed in Hall. One on a crypt's wall was filed in the sloping corridor that passes above it. The report lists both as near a second chamber.
8. **`--vet` can discard the one right link.** A 1 mm link was outvoted by one wrong 5 mm measurement that was entered under two names, and also by two links to one wrong marker. The scan moved 500 mm each time. The report names the witnesses.

## 2027-01-08, second review, at 912dfc5
The code hasn't changed since the review above, so its bug is still open. Two more were found. One loses a link without warning, and the other is only a poor message.

### What was tried
- **Vetting on 400 larger networks,** of 64 to 150 scans in grids and corridors, with many ties, against a new model in Python. All 1,823 outvoted links and their witnesses agreed. So did the 3,737 loops that disagreeing links named, with 32 that were too long to name in full, and rule 13 held.
- **2,400 random outlines,** many of them concave or touching themselves, at the origin, in UTM and near 10,000 km. Each was accepted or refused as a model said, and depths agreed, even in line with a corner.
- **77,000 matrices** with three decimal places, including the worst-rounded of three million. None was rejected, or turned its scan by more than about 0.1 degrees.
- **Odd input:** options, paths, spellings of numbers, encodings, hieroglyphs, control characters, two tables run together, the archive's annotations fed back in, and ditto marks beside discarded links and cells of several lines.
- **Saving** while interrupted or killed, with a limit on file size, and with a file put in the empty folder meanwhile. No partial archive appeared, and nothing was overwritten. An interrupted run leaves a hidden folder, which the next one removes.
- **Size:** 16,384 columns, a million empty rows, a 50 MB note, 10,000 chambers with 200,000 annotations, and vetting a chain of 20,000 scans or 60,000 links to three markers. Each took under 6 s.

The cases below change the same survey as above.

### Bug 2: ditto marks can put a discarded link back in use, and lose the link that replaced it
This needs no comma in any note, unlike bug 1. With this links.csv:

    link,by,scan,reference,x,y,z,rotation,error_mm,discard_reason
    L1,",s,M,?,?,?,?,?,tripod moved
    L2,",s,M,0,0,0,0 0 0,1,

**The right answer** is to stop with exit code 2, as the program does if the two rows are swapped. NOTES.md says that the run stops if two of a row's lines could be rows by themselves, and that "in a link that's discarded by hand, enough commas will do". L1 is discarded by hand and has enough commas, and L2 is a whole link. Rule 6 says that no link is dropped silently, and rule 10 that the order of rows never matters. With initials in place of the marks, L2 is `used` and L1 is `discarded`.

**The program** exits with 0, and reports one used link and none discarded. The archive's links.csv has only `L1,s,M,used,,,`, and scans.csv says that L1 placed s, though the numbers are L2's. Neither L2 nor `tripod moved` is anywhere in the archive.

This should stop too. It exits with 0, and L2 and its reason aren't in the archive or the report:

    link,scan,reference,x,y,z,rotation,error_mm,discard_reason,by
    L1,s,M,0,0,0,0 0 0,1,,"
    L2,s,M,?,?,?,?,?,tripod moved,"

### Bug 3 (minor): a letter that isn't UTF-8 is reported without its line
Save this annotations.csv as Windows-1252, as Excel's plain CSV does, so that `è` is the byte E8:

    annotation,scan,x,y,z,text
    A1,s,1,1,1,Stool
    A2,s,2,1,1,Stèle

**The right answer** is to stop and name line 3. NOTES.md says that any other fault in a table stops the run "with its file and line".

**The program** stops with exit code 2 and writes nothing, but only gives the file's path and `it isn't UTF-8 text`. One such letter is hard to find in a long table.

### For the owner to decide
Each of these was seen, and README.md and NOTES.md don't rule it out, but it could hurt a user. They're numbered on from the list above.

9. **Ditto marks also hide a row if a cell has several lines,** since neither of those lines has enough commas to be a row. Here L2 isn't listed, s is placed 500 mm out by L2's numbers under L1's name, and the exit code is 0. An annotation was lost in the same way, after one with a note of two lines. With bugs 1 and 2 and item 1, that's four ways past the check for merged rows.

       link,by,scan,reference,x,y,z,rotation,error_mm
       L1,",s,M,0,0,0,0 0 0,1
       L2,",s,M,0.5,0,0,"1 0 0
       0 1 0
       0 0 1",50

10. **A poor chain doesn't make a chamber doubtful.** With L1's error at 500 mm, a note that's 100 mm from Annexe is filed in Hall, has no row in boundaries.csv, and the exit code is 0. Only scans.csv shows the error.
11. **`no` or `NA` in `discard_reason` discards the link,** and so does a zero-width space. With `no` beside a 1 mm link, a 50 mm tape placed the scan 500 mm away, and the exit code was 0. The report does list it, as `L1: no`.
12. **Whether a link agrees can depend on which end is written as its scan.** With s 10 m from M, a second link that's turned by 0.09 degrees agrees, with a shift of 0.0 mm. The same measurement written as M seen from s disagrees, by 15.7 mm.
13. **An empty folder that was made for sharing loses its group's rights.** One with mode 2775 was 755 once the archive was saved in it, under a umask of 022. A private one stayed private.
