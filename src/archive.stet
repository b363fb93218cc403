// Writes the archive's tables as CSV.
import csv
import ./checks { Verdict }
import ./conventions { Point }
import ./conversion { Conversion }
import ./filing { Filed, Unplaced }
import ./sites { Site }

type Row = List<Text>
pub data Table { name: Str, columns: List<Text>, rows: List<Row> }

pub spec fn Table.rows_named(self, name: Str) -> Int { @rows.count(row => row.first() == name) }

pub fn tables(done: Conversion) -> List<Table> {
  claim result.size == 6
  spec filed = result[3]
  spec unplaced = result[4]
  claim filed.name == "annotations.csv", unplaced.name == "unplaced.csv"

  // Every annotation has one row in one of these two tables, and nothing else has any.
  claim every name: Text {
    filed.rows_named(name) + unplaced.rows_named(name) == done.notes.named(name)
  }

  claim every note in done.notes.all {
    filed.rows_named(note.name) + unplaced.rows_named(note.name) == 1
  }

  // A row's only position is the one that its annotation's anchored scan gives it.
  claim filed.rows.size == done.filing.filed.size, unplaced.rows.size == done.filing.unplaced.size
  claim every at, row in filed.rows { shows_filed(done, done.filing.filed[at], row) }
  claim every at, row in unplaced.rows { shows_unplaced(done, done.filing.unplaced[at], row) }

  [
    scan_table(done.site),
    unanchored_table(done.site),
    link_table(done.site, done.verdicts),
    annotation_table(done),
    unplaced_table(done),
    boundary_table(done),
  ]
}

pub fn Table.text(self) -> Text {
  var writer = csv.Writer.for_programs(',', line_ending: :lf)
  writer.write_row(@columns)
  for row in @rows { writer.write_row(row) }
  writer.take_text()
}

fn scan_table(site: Site) -> Table {
  columns = names(
    "scan,east,north,up,metres_per_unit,r11,r12,r13,r21,r22,r23,r31,r32,r33,"
      + "marker,placed_from,by_link,chain_length,error_mm"
  )
  var rows = List<Row>()
  for number, frame in site.survey.frames {
    anchor = site.anchors[number] else continue
    step = anchor.chain.last else continue  // It's a marker.

    matrix = anchor.placement.matrix_for(frame.convention.axes).transpose()
    rows.push(
      [frame.name]
        + point_cells(anchor.placement.origin, 6)
        + ["{frame.convention.unit.metres}"]
        + [matrix.x, matrix.y, matrix.z].flat_map(row => point_cells(row, 14))
        + [
          site.survey.frames[anchor.chain.marker].name,
          site.survey.frames[step.previous].name,
          site.survey.links[step.edge].name,
          "{anchor.chain.length}",
          fixed(anchor.error_mm(), 1),
        ]
    )
  }

  Table { name: "scans.csv", columns, rows }
}

fn unanchored_table(site: Site) -> Table {
  rows = site.unanchored_scans().map(name => List.filled(1, name))
  Table { name: "unanchored.csv", columns: ["scan"], rows }
}

fn link_table(site: Site, verdicts: [Verdict]) -> Table {
  columns = names("link,scan,reference,status,shift_mm,turn_degrees,detail")
  var rows = List<Row>()
  for number, link in site.survey.links {
    outcome: List<Text> = match verdicts[number] {
      :used => ["used", "", "", ""]
      :agrees(gap) => ["agrees", "{gap.shift}", "{gap.turn}", ""]
      :disagrees(gap) => ["disagrees", "{gap.shift}", "{gap.turn}", checks.rival(site, number)]
      :unanchored => ["unanchored", "", "", ""]
    }

    ends = [link.scan, link.reference].map(frame => site.survey.frames[frame].name)
    rows.push([link.name] + ends + outcome)
  }

  for link in site.survey.rejected {
    rows.push([link.name, link.scan, link.reference, "rejected", "", "", link.reason.text()])
  }

  Table { name: "links.csv", columns, rows }
}

fn annotation_table(done: Conversion) -> Table {
  claim result.rows.size == done.filing.filed.size
  claim every at, row in result.rows { shows_filed(done, done.filing.filed[at], row) }
  claim every name: Text {
    result.rows_named(name)
      == done.filing.filed.count(one => done.notes.all.get(one.annotation)?.name == name)
  }

  columns = with_carried("annotation,chamber,east,north,up", done.notes.columns)
  rows = done.filing.filed.map(filed => annotation_row(done, filed))
  Table { name: "annotations.csv", columns, rows }
}

spec fn shows_filed(done: Conversion, filed: Filed, row: [Text]) -> Bool {
  shows_annotation(done, filed.annotation, row)
    and done.rooms.get(filed.home.chamber)?.name == row[1]
    and shows_position(done, filed.annotation, row)
}

// Whether the row starts with the annotation's name, and ends with its own cells.
spec fn shows_annotation(done: Conversion, number: Int, row: [Text]) -> Bool {
  note = done.notes.all.get(number) else return false
  row.size >= 5 and row[0] == note.name and row[5..] == note.cells
}

// An annotation's position is blank unless it has a point in a scan that has a chain.
spec fn shows_position(done: Conversion, number: Int, row: [Text]) -> Bool {
  if done.notes.all.get(number)?.source is some(:point(frame, point))
      and done.site.anchors.get(frame) is some(some(anchor)) {
    shows_point(row, 2, anchor.placement.locate(point), 4)
  } else {
    row.get(2) == "" and row.get(3) == "" and row.get(4) == ""
  }
}

spec fn shows_point(row: [Text], at: Int, point: Point, places: u8) -> Bool {
  row.get(at) == fixed(point.x, places)
    and row.get(at + 1) == fixed(point.y, places)
    and row.get(at + 2) == fixed(point.z, places)
}

fn annotation_row(done: Conversion, filed: Filed) -> Row {
  proved require filing.is_position_of(done.notes.all, done.site, filed.annotation, filed.position)
  claim shows_filed(done, filed, result)

  note = done.notes.all[filed.annotation]
  [note.name, done.rooms[filed.home.chamber].name] + point_cells(filed.position, 4) + note.cells
}

fn unplaced_table(done: Conversion) -> Table {
  claim result.rows.size == done.filing.unplaced.size
  claim every at, row in result.rows { shows_unplaced(done, done.filing.unplaced[at], row) }
  claim every name: Text {
    result.rows_named(name)
      == done.filing.unplaced.count(one => done.notes.all.get(one.annotation)?.name == name)
  }

  columns = with_carried("annotation,reason,east,north,up", done.notes.columns)
  rows = done.filing.unplaced.map(unplaced => unplaced_row(done, unplaced))
  Table { name: "unplaced.csv", columns, rows }
}

spec fn shows_unplaced(done: Conversion, unplaced: Unplaced, row: [Text]) -> Bool {
  shows_annotation(done, unplaced.annotation, row)
    and row[1] == unplaced.reason.text()
    and shows_position(done, unplaced.annotation, row)
}

fn unplaced_row(done: Conversion, unplaced: Unplaced) -> Row {
  proved require filing.is_true_reason(
    done.notes.all, done.site, done.rooms, done.tolerances.margin, unplaced,
  )
  claim shows_unplaced(done, unplaced, result)

  note = done.notes.all[unplaced.annotation]
  position: Row = if unplaced.reason is :outside_chambers(at) {
    point_cells(at, 4)
  } else {
    ["", "", ""]
  }

  [note.name, unplaced.reason.text()] + position + note.cells
}

fn boundary_table(done: Conversion) -> Table {
  var rows = List<Row>()
  for filed in done.filing.filed {
    boundary = filed.boundary(done.tolerances.margin) else continue
    rows.push([
      done.notes.all[filed.annotation].name,
      done.rooms[filed.home.chamber].name,
      boundary.text,
      "{filed.home.depth}",
      done.other_chambers(filed),
    ])
  }

  columns = names("annotation,chamber,where,depth_mm,other_chambers")
  Table { name: "boundaries.csv", columns, rows }
}

// Adds the team's columns after the archive's, and renames any whose name the archive has taken.
fn with_carried(own: Str, carried: [Text]) -> List<Text> {
  var columns = names(own)
  for column in carried {
    var name = copy column
    if not name.is_empty() and columns.has(name) {
      while columns.has(name) or carried.has(name) { name = "source_{name}" }
    }

    columns.push(name)
  }

  columns
}

fn names(columns: Str) -> List<Text> { columns.split(',').map(column => "{column}") }

fn point_cells(point: Point, places: Int) -> List<Text> {
  [fixed(point.x, places), fixed(point.y, places), fixed(point.z, places)]
}

// Adding zero turns -0 into 0.
fn fixed(number: F64, places: Int) -> Text { (number.round_to(places) + 0.0).to_fixed(places) }
