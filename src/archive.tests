import ./conversion { Inputs }
import ./samples { Sketch, archived, converted, link_columns, output_of, sample, two_scans }

type Tenths = Int where -410_000_000_000 <= it <= 410_000_000_000  // of a millimetre

// The claims on rows stop at `fixed`, so this is what ties a cell's digits to its position.
test "a rounded position is written exactly" (tenths: Tenths) {
  sign = if tenths < 0 { "-" } else { "" }
  expect fixed(F64(tenths) / 10_000.0, 4)
    == "{sign}{tenths.abs() / 10_000}.{(tenths.abs() % 10_000).zero_pad(4)}"
}

test "a number that rounds to zero has no sign" {
  expect fixed(each(-0.0, -0.00004, 1e-320), 4) == "0.0000"
}

test "each unit is written as its length in metres" {
  expect Unit.all.map(unit_cell) == ["1", "0.01", "0.001", "0.3048", "0.0254"]
}

fn position_of(column: Str, written: Table) -> Size {
  written.columns.find(column) else panic("{written.name} has {column}")
}

fn columns_after(column: Str, written: Table) -> List<Text> {
  written.columns[position_of(column, written) + 1..]
}

test "the team's columns have the same headings in both tables, and none is the archive's" {
  own = ["annotation", "chamber", "reason", "east", "north", "up"]
  choices = ["chamber", "reason", "east", "north", "up", "source_chamber", "source_reason", "text"]
  for chosen in 0..1 << choices.size {
    var headings = "annotation,scan,x,y,z"
    for bit, column in choices {
      if (chosen >> bit) & 1 == 1 { headings.add(",{column}") }
    }

    done = converted(Inputs { ..sample(), annotations: headings })
    carried = columns_after("up", archived(done, "annotations.csv"))
    expect columns_after("up", archived(done, "unplaced.csv")) == carried
    expect Set.of(carried).size == carried.size
    expect not carried.any(column => own.has(column))
    expect carried.join(",").replace("source_", "")
      == headings.trim_prefix("annotation,").replace("source_", "")
  }
}

type Micrometres = Int where 1 <= it <= 10_000_000_000_000

test "a chain of one link has the error that the link states" (error: Micrometres) {
  stated = "{error / 1000}.{(error % 1000).zero_pad(3)}"
  done = converted(Inputs { ..sample(), links: link_columns + "1,A,M,0,0,0,0 0 0,{stated}" })
  placed = archived(done, "scans.csv")
  [row] = placed.rows else panic("only A has a chain")
  expect row[position_of("error_mm", placed)].to_float() == stated.to_float()
}

// Two corridors of scans, in which each scan has a link that disagrees and a stray annotation.
fn output_size(length: Int, second_marker: Str, checked_against: Str) -> Int {
  var survey = Sketch { scans: [], markers: two_scans.markers, links: [], chambers: [] }
  for (side, marker) in [("P", "M"), ("Q", second_marker)] {
    var previous = "{marker}"
    for n in 1000..1000 + length {
      scan = "{side}{n}"
      survey.scans.push("{scan},m,RFU")
      survey.links.push("L{scan},{scan},{previous},0,1,0,0 0 0,0.1")
      survey.links.push("X{scan},{scan},{checked_against.replace("#", "{n}")},5,0,0,0 0 0,99")
      survey.annotations.push("{scan},{scan},0,0,0")
      previous = scan
    }
  }

  output_of(survey.inputs()).size
}

test "twice the survey gives about twice the archive, however much of it disagrees" {
  (marker, against) = (each("M", "N"), each("M", "P1000", "P#"))
  expect output_size(1000, marker, against) * 10 <= output_size(500, marker, against) * 22
}
