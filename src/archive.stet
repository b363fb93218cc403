// Writes the archive's tables as CSV.
import csv
import ./chains { Chain }
import ./checks { Verdict }
import ./conventions { Point, Unit }
import ./conversion { Conversion }
import ./filing { Filed, Unplaced }
import ./loops { describe_loop }
import ./measures { Gap }
import ./sites { Site }
import ./survey { DiscardedLink, RejectedLink, Survey }

// These are decimal places. The spec functions repeat them as numbers, so that a slip is caught.
const position_places = 4  // An annotation's position has been rounded to 0.1 mm.
const origin_places = 6    // A micrometre, so that a scan's formula adds little to that rounding.
const matrix_places = 14   // Even a point that's 10,000 km away moves by less than a micrometre.
const error_places = 3     // It's in millimetres, and a link's error is read to the micrometre.

type Row = List<Text>

// A row with no cells would be written as a blank line, which readers skip.
pub data Table { name: Str, columns: List<Text>, rows: List<Row> }
  where columns.size > 0, every row in rows { row.size > 0 }

pub spec fn Table.rows_named(self, name: Str) -> Int { @rows.count(row => row.first() == name) }

pub fn tables(done: Conversion) -> List<Table> {
  claim result.size == 6
  spec scans = result[0]
  spec unanchored = result[1]
  spec links = result[2]
  spec filed = result[3]
  spec unplaced = result[4]
  spec boundaries = result[5]
  claim scans.name == "scans.csv", unanchored.name == "unanchored.csv", links.name == "links.csv"
  claim filed.name == "annotations.csv", unplaced.name == "unplaced.csv"

  // A scan has a row in scans.csv if it has a chain, and otherwise only its name is listed.
  claim every name: Text { scans.rows_named(name) == scans_named(done.site, name, true) }
  claim every name: Text {
    unanchored.rows_named(name) == scans_named(done.site, name, false)
  }

  claim every row in scans.rows {
    any frame in 0..done.site.anchors.size { shows_scan(done.site, frame, row) }
  }

  claim every row in unanchored.rows { row.size == 1 }

  // Every link has a row, which says what became of it.
  claim every name: Text { links.rows_named(name) == done.site.survey.links_named(name) }
  claim shows_links(done.site.survey, done.verdicts, links.rows)

  // Every annotation has one row in one of these two tables, and nothing else has any.
  claim every name: Text {
    filed.rows_named(name) + unplaced.rows_named(name) == done.notes.named(name)
  }

  claim every note in done.notes.all {
    filed.rows_named(note.name) + unplaced.rows_named(note.name) == 1
  }

  // A row's only position is the one that its annotation's anchored scan gives it.
  claim filed.rows.size == done.filing.filed.size, unplaced.rows.size == done.filing.unplaced.size
  claim every at, row in filed.rows { shows_filed(done, done.filing.filed[at], row) }
  claim every at, row in unplaced.rows { shows_unplaced(done, done.filing.unplaced[at], row) }

  // Every filed annotation that's near a boundary is reported, and no other.
  claim boundaries.name == "boundaries.csv"
  claim every name: Text {
    boundaries.rows_named(name) == near_boundary(done, done.filing.filed, name)
  }

  [
    scan_table(done.site),
    unanchored_table(done.site),
    link_table(done.site, done.verdicts),
    annotation_table(done),
    unplaced_table(done),
    boundary_table(done),
  ]
}

pub fn Table.text(self) -> Text {
  // The text reads back as the heading and exactly these rows, whatever their cells hold.
  spec lines = [@columns] + @rows
  claim csv.is_written_table(result, lines, ',', false)

  var writer = csv.Writer.for_programs(',', line_ending: :lf)
  writer.write_row(@columns)
  proof csv.written_table_grows(writer.pending_text(), "", lines, 0, writer)
  for at, row in @rows {
    // What's been written so far is the heading and the earlier rows.
    invariant csv.is_written_table(writer.pending_text(), lines[..at + 1], ',', false)

    spec before = writer.pending_text()
    writer.write_row(row)
    proof csv.written_table_grows(writer.pending_text(), before, lines, at + 1, writer)
  }

  writer.take_text()
}

fn scan_table(site: Site) -> Table {
  claim every name: Text { result.rows_named(name) == scans_named(site, name, true) }
  claim every row in result.rows {
    any frame in 0..site.anchors.size { shows_scan(site, frame, row) }
  }

  columns = names(
    "scan,east,north,up,metres_per_unit,r11,r12,r13,r21,r22,r23,r31,r32,r33,"
      + "marker,placed_from,by_link,chain_length,error_mm"
  )
  var rows = List<Row>()
  for number in 0..site.anchors.size {
    invariant every name: Text {
      rows.count(row => row.first() == name)
        == range_list(0, number).count(frame => is_scan_named(site, frame, name, true))
    }

    invariant every row in rows {
      any frame in 0..site.anchors.size { shows_scan(site, frame, row) }
    }

    if scan_row(site, number) is some(row) { rows.push(row) }
  }

  Table { name: "scans.csv", columns, rows }
}

spec fn scans_named(site: Site, name: Str, has_chain: Bool) -> Int {
  range_list(0, site.anchors.size).count(frame => is_scan_named(site, frame, name, has_chain))
}

spec fn is_scan_named(site: Site, number: Int, name: Str, has_chain: Bool) -> Bool {
  frame = site.survey.frames.get(number) else return false
  frame.name == name and frame.fixed is none and (site.anchors[number] is not none) == has_chain
}

// Whether the row has the scan's name, its origin, its unit, its matrix row by row, and its chain.
spec fn shows_scan(site: Site, number: Int, row: [Text]) -> Bool {
  some(some(anchor)) = site.anchors.get(number) else return false
  frame = site.survey.frames[number]
  columns = anchor.placement.matrix_for(frame.convention.axes)
  row.first() == frame.name
    and shows_point(row, 1, anchor.placement.origin, places: 6)
    and row.get(4) == unit_cell(frame.convention.unit)
    and shows_point(row, 5, Point { x: columns.x.x, y: columns.y.x, z: columns.z.x }, places: 14)
    and shows_point(row, 8, Point { x: columns.x.y, y: columns.y.y, z: columns.z.y }, places: 14)
    and shows_point(row, 11, Point { x: columns.x.z, y: columns.y.z, z: columns.z.z }, places: 14)
    and shows_chain(site.survey, anchor.chain, row)
}

spec fn shows_chain(survey: Survey, chain: Chain, row: [Text]) -> Bool {
  step = chain.last else return false
  row.size > 16
    and survey.frames.get(chain.marker)?.name == row[14]
    and survey.frames.get(step.previous)?.name == row[15]
    and survey.links.get(step.edge)?.name == row[16]
}

// Returns none for a marker or an unanchored scan.
fn scan_row(site: Site, number: Int) -> Row? {
  claim (result is not none)
    == (site.anchors[number] is not none and site.survey.frames[number].fixed is none)
  claim if result is some(row) { shows_scan(site, number, row) }

  anchor = try site.anchors[number]
  step = try anchor.chain.last
  frame = site.survey.frames[number]
  matrix = anchor.placement.matrix_for(frame.convention.axes).transpose()
  [frame.name]
    + point_cells(anchor.placement.origin, origin_places)
    + [unit_cell(frame.convention.unit)]
    + point_cells(matrix.x, matrix_places)
    + point_cells(matrix.y, matrix_places)
    + point_cells(matrix.z, matrix_places)
    + [
      site.survey.frames[anchor.chain.marker].name,
      site.survey.frames[step.previous].name,
      site.survey.links[step.edge].name,
      "{anchor.chain.length}",
      fixed(anchor.error_mm(), error_places),
    ]
}

fn unit_cell(unit: Unit) -> Text { "{unit.metres}" }

fn unanchored_table(site: Site) -> Table {
  claim every name: Text { result.rows_named(name) == scans_named(site, name, false) }

  rows = site.unanchored_scans().map(name => List.filled(1, name))
  Table { name: "unanchored.csv", columns: ["scan"], rows }
}

fn link_table(site: Site, verdicts: [Verdict]) -> Table {
  claim every name: Text { result.rows_named(name) == site.survey.links_named(name) }
  claim shows_links(site.survey, verdicts, result.rows)

  columns = names(link_headings)
  var rows =
    List.filled_by(site.survey.links.size, number => link_row(site, number, verdicts[number]))
  rows.append(site.survey.discarded.map(discarded_row))
  rows.append(site.survey.rejected.map(rejected_row))
  Table { name: "links.csv", columns, rows }
}

// Whether the rows are the kept links with their verdicts, then the discarded and the rejected.
spec fn shows_links(survey: Survey, verdicts: [Verdict], rows: [Row]) -> Bool {
  rows.size == survey.links.size + survey.discarded.size + survey.rejected.size
    and (every at, link in survey.links {
      verdicts.get(at) is some(verdict) and shows_verdict(link.name, verdict, rows[at])
    })
    and (every at, link in survey.discarded { shows_discard(link, rows[survey.links.size + at]) })
    and every at, link in survey.rejected {
      shows_link(link.name, "rejected", rows[survey.links.size + survey.discarded.size + at])
    }
}

spec fn shows_discard(link: DiscardedLink, row: [Text]) -> Bool {
  shows_link(link.name, "discarded", row) and match link.reason {
    :by_hand(reason) => row.get(4) == "" and row.get(5) == "" and row.get(6) == reason
    :outvoted(gap, detail) => {
      row.get(4) == gap.shift.text() and row.get(5) == gap.turn.text() and row.get(6) == detail
    }
  }
}

spec fn shows_link(name: Str, status: Str, row: [Text]) -> Bool {
  row.first() == name and row.get(3) == status
}

spec fn shows_verdict(name: Str, verdict: Verdict, row: [Text]) -> Bool {
  shows_link(name, status_of(verdict), row) and match verdict {
    :agrees(gap) | :disagrees(gap) => {
      row.get(4) == gap.shift.text() and row.get(5) == gap.turn.text()
    }
    :used | :unanchored => row.get(4) == "" and row.get(5) == ""
  }
}

spec fn status_of(verdict: Verdict) -> Str {
  match verdict {
    :used => "used"
    :agrees(_) => "agrees"
    :disagrees(_) => "disagrees"
    :unanchored => "unanchored"
  }
}

// What became of a link.
data Outcome { status: Text, gap: Gap? = none, detail: Text = "" }

const link_headings = "link,scan,reference,status,shift_mm,turn_degrees,detail"

fn link_cells(name: Str, scan: Str, reference: Str, take outcome: Outcome) -> Row {
  shift = outcome.gap.map(gap => "{gap.shift}") else ""
  turn = outcome.gap.map(gap => "{gap.turn}") else ""
  [name, scan, reference, outcome.status, shift, turn, outcome.detail]
}

fn link_row(site: Site, number: Int, verdict: Verdict) -> Row {
  claim shows_verdict(site.survey.links[number].name, verdict, result)

  (link, frames) = (site.survey.links[number], site.survey.frames)
  outcome = match verdict {
    :used => Outcome { status: "used" }
    :agrees(gap) => Outcome { status: "agrees", gap }
    :disagrees(gap) => Outcome { status: "disagrees", gap, detail: describe_loop(site, number) }
    :unanchored => Outcome { status: "unanchored" }
  }

  link_cells(link.name, frames[link.scan].name, frames[link.reference].name, outcome)
}

fn discarded_row(link: DiscardedLink) -> Row {
  claim shows_discard(link, result)

  outcome = match link.reason {
    :by_hand(reason) => Outcome { status: "discarded", detail: reason }
    :outvoted(gap, detail) => Outcome { status: "discarded", gap, detail }
  }

  link_cells(link.name, link.scan, link.reference, outcome)
}

fn rejected_row(link: RejectedLink) -> Row {
  outcome = Outcome { status: "rejected", detail: link.reason.text() }
  link_cells(link.name, link.scan, link.reference, outcome)
}

const filed_columns = "annotation,chamber,east,north,up"
const unplaced_columns = "annotation,reason,east,north,up"

fn annotation_table(done: Conversion) -> Table {
  claim result.rows.size == done.filing.filed.size
  claim every at, row in result.rows { shows_filed(done, done.filing.filed[at], row) }
  claim every name: Text {
    result.rows_named(name)
      == done.filing.filed.count(one => done.notes.all.get(one.annotation)?.name == name)
  }

  columns = names(filed_columns) + carried_columns(done.notes.columns)
  rows = done.filing.filed.map(filed => annotation_row(done, filed))
  Table { name: "annotations.csv", columns, rows }
}

spec fn shows_filed(done: Conversion, filed: Filed, row: [Text]) -> Bool {
  shows_annotation(done, filed.annotation, row)
    and done.rooms.get(filed.home.chamber)?.name == row[1]
    and shows_position(done, filed.annotation, row)
}

// Whether the row starts with the annotation's name, and ends with its own cells.
spec fn shows_annotation(done: Conversion, number: Int, row: [Text]) -> Bool {
  note = done.notes.all.get(number) else return false
  row.size >= 5 and row[0] == note.name and row[5..] == note.cells
}

// An annotation's position is blank unless it has a point in a scan that has a chain.
spec fn shows_position(done: Conversion, number: Int, row: [Text]) -> Bool {
  if done.notes.all.get(number)?.source is some(:point(frame, point))
      and done.site.anchors.get(frame) is some(some(anchor)) {
    shows_point(row, 2, anchor.placement.locate(point), places: 4)
  } else {
    row.get(2) == "" and row.get(3) == "" and row.get(4) == ""
  }
}

spec fn shows_point(row: [Text], at: Int, point: Point, places: u8) -> Bool {
  row.get(at) == fixed(point.x, places)
    and row.get(at + 1) == fixed(point.y, places)
    and row.get(at + 2) == fixed(point.z, places)
}

fn annotation_row(done: Conversion, filed: Filed) -> Row {
  proved require filing.is_position_of(done.notes.all, done.site, filed.annotation, filed.position)
  claim shows_filed(done, filed, result)

  note = done.notes.all[filed.annotation]
  [note.name, done.rooms[filed.home.chamber].name]
    + point_cells(filed.position, position_places)
    + note.cells
}

fn unplaced_table(done: Conversion) -> Table {
  claim result.rows.size == done.filing.unplaced.size
  claim every at, row in result.rows { shows_unplaced(done, done.filing.unplaced[at], row) }
  claim every name: Text {
    result.rows_named(name)
      == done.filing.unplaced.count(one => done.notes.all.get(one.annotation)?.name == name)
  }

  columns = names(unplaced_columns) + carried_columns(done.notes.columns)
  rows = done.filing.unplaced.map(unplaced => unplaced_row(done, unplaced))
  Table { name: "unplaced.csv", columns, rows }
}

spec fn shows_unplaced(done: Conversion, unplaced: Unplaced, row: [Text]) -> Bool {
  shows_annotation(done, unplaced.annotation, row)
    and row[1] == unplaced.reason.text()
    and shows_position(done, unplaced.annotation, row)
}

fn unplaced_row(done: Conversion, unplaced: Unplaced) -> Row {
  proved require filing.is_true_reason(
    done.notes.all, done.site, done.rooms, done.tolerances.margin, unplaced,
  )
  claim shows_unplaced(done, unplaced, result)

  note = done.notes.all[unplaced.annotation]
  position: Row = if unplaced.reason is :outside_chambers(at) {
    point_cells(at, position_places)
  } else {
    ["", "", ""]
  }

  [note.name, unplaced.reason.text()] + position + note.cells
}

spec fn near_boundary(done: Conversion, filed: [Filed], name: Str) -> Int {
  filed.count(
    one => done.notes.all.get(one.annotation)?.name == name
      and one.boundary(done.tolerances.margin) is not none
  )
}

fn boundary_table(done: Conversion) -> Table {
  claim every name: Text {
    result.rows_named(name) == near_boundary(done, done.filing.filed, name)
  }

  var rows = List<Row>()
  for at, filed in done.filing.filed {
    invariant every name: Text {
      rows.count(row => row.first() == name) == near_boundary(done, done.filing.filed[..at], name)
    }

    boundary = filed.boundary(done.tolerances.margin) else continue
    rows.push([
      done.notes.all[filed.annotation].name,
      done.rooms[filed.home.chamber].name,
      boundary.text,
      "{filed.home.depth}",
      done.other_chambers(filed),
    ])
  }

  columns = names("annotation,chamber,where,depth_mm,other_chambers")
  Table { name: "boundaries.csv", columns, rows }
}

// Renames any of the team's columns whose name either table of annotations has taken.
fn carried_columns(carried: [Text]) -> List<Text> {
  own = names(filed_columns) + names(unplaced_columns)
  carried.map(column => {
    var name = copy column
    if own.has(name) {
      while own.has(name) or carried.has(name) { name = "source_{name}" }
    }

    name
  })
}

fn names(columns: Str) -> List<Text> { columns.split(',').map(column => "{column}") }

fn point_cells(point: Point, places: Int) -> List<Text> {
  [fixed(point.x, places), fixed(point.y, places), fixed(point.z, places)]
}

// Adding zero turns -0 into 0.
fn fixed(number: F64, places: Int) -> Text { (number.round_to(places) + 0.0).to_fixed(places) }
