// Writes the archive's tables as CSV.
import csv
import ./checks { Verdict }
import ./conventions { Point }
import ./sites { Anchor, Site }

pub data File { name: Text, contents: Text }

pub fn tables(site: Site, verdicts: [Verdict]) -> List<File> {
  [scan_table(site), unanchored_table(site), link_table(site, verdicts)]
}

fn scan_table(site: Site) -> File {
  var rows = start(
    "scan,east,north,up,metres_per_unit,r11,r12,r13,r21,r22,r23,r31,r32,r33,"
      + "marker,placed_from,by_link,chain_length,error_mm"
  )
  for number, frame in site.survey.frames {
    anchor = site.anchors[number] else continue
    step = anchor.chain.last else continue  // It's a marker.

    // The matrix applies to the scan's coordinates as they're written, so it includes their axes.
    matrix = anchor.placement.rotation.times(frame.convention.axes.matrix()).transpose()
    rows.write_row(
      [frame.name]
        + point_cells(anchor.placement.origin, 6)
        + ["{frame.convention.unit.metres}"]
        + [matrix.x, matrix.y, matrix.z].flat_map(row => point_cells(row, 14))
        + [
          site.survey.frames[anchor.chain.marker].name,
          site.survey.frames[step.previous].name,
          site.survey.links[step.edge].name,
          "{anchor.chain.length}",
          fixed(anchor.error_mm(), 1),
        ]
    )
  }

  File { name: "scans.csv", contents: rows.take_text() }
}

fn unanchored_table(site: Site) -> File {
  var rows = start("scan")
  for name in site.unanchored_scans() { rows.write_row([name]) }
  File { name: "unanchored.csv", contents: rows.take_text() }
}

fn link_table(site: Site, verdicts: [Verdict]) -> File {
  var rows = start("link,scan,reference,status,shift_mm,turn_degrees,detail")
  for number, link in site.survey.links {
    outcome: List<Text> = match verdicts[number] {
      :used => ["used", "", "", ""]
      :agrees(gap) => ["agrees", "{gap.shift}", "{gap.turn}", ""]
      :disagrees(gap) => ["disagrees", "{gap.shift}", "{gap.turn}", checks.rival(site, number)]
      :unanchored => ["unanchored", "", "", ""]
    }

    ends = [link.scan, link.reference].map(frame => site.survey.frames[frame].name)
    rows.write_row([link.name] + ends + outcome)
  }

  for link in site.survey.rejected {
    rows.write_row([link.name, link.scan, link.reference, "rejected", "", "", link.reason.text()])
  }

  File { name: "links.csv", contents: rows.take_text() }
}

fn start(columns: Str) -> csv.Writer {
  var rows = csv.Writer.for_programs(',', line_ending: :lf)
  rows.write_row(columns.split(',').map(column => "{column}"))
  rows
}

fn point_cells(point: Point, places: Int) -> List<Text> {
  [fixed(point.x, places), fixed(point.y, places), fixed(point.z, places)]
}

// Adding zero turns -0 into 0.
fn fixed(number: F64, places: Int) -> Text { (number.round_to(places) + 0.0).to_fixed(places) }
