// Builds and converts small surveys for other modules' tests.
import ./archive
import ./conversion { Conversion, Inputs, Tolerances }
import ./measures { Gap }
import ./report
import ./sites { Site }
import ./survey { Survey }

// B is as Unity would write it, and the marker M faces east.
pub const scans = "scan,unit,axes\nA,m,RFU\nB,cm,RUF\nC,mm,RUB\nD,ft,RFU\n"
pub const markers = "marker,east,north,up,heading\nM,100,200,10,90\nN,110,200,10,0\n"
pub const link_columns = "link,scan,reference,x,y,z,rotation,error_mm\n"
pub const columns_with_reason = "link,scan,reference,x,y,z,rotation,error_mm,discard_reason\n"
pub const columns_with_choice = "annotation,scan,x,y,z,chosen_chamber\n"

pub fn site_with(links: [Str]) -> Site {
  Site.solve(Survey.read(scans, markers, link_columns + links.join("\n")))
}

// The hall and the crypt share a wall, and the pit is below the hall.
pub const chamber_table = """
  chamber,floor,ceiling,outline
  hall,10,13,110 200; 114 200; 114 204; 110 204
  crypt,10,13,114 200; 118 200; 118 204; 114 204
  pit,5,9,110 200; 114 200; 114 204; 110 204
  """

// A survey's rows, for a test that only gives the tables that it's about. Unless it says otherwise,
// the one scan stands on a marker at the site's origin, and looks down a corridor.
pub data Sketch {
  scans: List<Text> = ["s,m,RFU"],
  markers: List<Text> = ["M,0,0,0,0"],
  link_headings: Text = link_columns,
  links: List<Text> = ["L,s,M,0,0,0,0 0 0,1"],
  chambers: List<Text> = ["Corridor,0,3,-1 0; 1 0; 1 20; -1 20"],
  annotation_headings: Text = "annotation,scan,x,y,z\n",
  annotations: List<Text> = [],
}

pub fn Sketch.inputs(self) -> Inputs {
  Inputs {
    scans: "scan,unit,axes\n" + as_lines(@scans),
    markers: "marker,east,north,up,heading\n" + as_lines(@markers),
    links: @link_headings + as_lines(@links),
    chambers: "chamber,floor,ceiling,outline\n" + as_lines(@chambers),
    annotations: @annotation_headings + as_lines(@annotations),
  }
}

fn as_lines(rows: [Text]) -> Text { rows.map(row => "{row}\n").join("") }

pub fn in_metres(names: [Str]) -> List<Text> { names.map(name => "{name},m,RFU") }

// The chambers share a wall, and each has one annotation.
pub const two_scans = Sketch {
  scans: ["A,m,RFU", "B,cm,RUF"],
  markers: ["M,100,200,10,90", "N,110,200,10,0"],
  links: ["L1,A,M,0,2,0,0 0 0,3", "L2,B,A,1,0,0,90 0 0,4"],
  chambers: [
    "west,9,13,100 195; 102 195; 102 205; 100 205",
    "east,9,13,102 195; 106 195; 106 205; 102 205",
  ],
  annotation_headings: "annotation,scan,x,y,z,text\n",
  annotations: ["N1,A,0,-1,1,stair", "N2,B,-100,50,0,door"],
}

pub const hall = "Hall,0,4,0 0; 10 0; 10 6; 0 6"
pub const shrine = "Shrine,0,2.7,3 1.5; 8 1.5; 8 4.8; 3 4.8"

pub const hall_and_annexe: List<Text> = [
  "Hall,0,3,0 0; 4 0; 4 4; 0 4",
  "Annexe,0,3,4 0; 7 0; 7 4; 4 4",
]

pub const stray_quote_message = "a quoted cell seems to hold another row, so look for a stray quote"

// It has ties between links, between markers and between chambers.
pub fn sample() -> Inputs {
  links = """
    1,A,N,0,0,0,0 0 0,1
    2,A,N,0.5,0,0,0 0 0,1
    3,A,M,0,10,0,-90 0 0,1
    4,B,A,1,1,1,1 0 0 0 0 1 0 1 0,2
    5,C,X,0,0,0,0 0 0,1
    """
  notes = "annotation,scan,x,y,z\na,A,4,2,1\nb,B,10,20,30\nc,C,1,1,1\nd,A,-9,0,0"
  Inputs {
    scans,
    markers,
    links: link_columns + links,
    chambers: chamber_table,
    annotations: notes,
  }
}

// The survey's tables.
pub table Input | file: Str {
  scans         | "scans.csv"
  markers       | "markers.csv"
  links         | "links.csv"
  chambers      | "chambers.csv"
  annotations   | "annotations.csv"
}

pub fn text_of(inputs: Inputs, input: Input) -> Text {
  match input {
    :scans => inputs.scans
    :markers => inputs.markers
    :links => inputs.links
    :chambers => inputs.chambers
    :annotations => inputs.annotations
  }
}

pub fn cells_of(text: Str) -> List<List<Text>> {
  text.lines().map(line => line.split(',').map(cell => "{cell}"))
}

// Returns the survey with these rows of cells in place of one of its tables.
pub fn with_rows(inputs: Inputs, input: Input, rows: [List<Text>], line_end: Str = "\n") -> Inputs {
  text = rows.map(cells => cells.join(",")).join(line_end)
  match input {
    :scans => Inputs { ..inputs, scans: text }
    :markers => Inputs { ..inputs, markers: text }
    :links => Inputs { ..inputs, links: text }
    :chambers => Inputs { ..inputs, chambers: text }
    :annotations => Inputs { ..inputs, annotations: text }
  }
}

pub fn converted(inputs: Inputs, vet: Bool = false) -> Conversion {
  conversion.convert(inputs, Tolerances { gap: Gap { shift: 10.0, turn: 0.1 }, margin: 50.0, vet })
}

pub fn archived(done: Conversion, file: Str) -> archive.Table {
  archive.tables(done).first_where(each => each.name == file) else panic("the archive has {file}")
}

pub fn output_of(inputs: Inputs, vet: Bool = false) -> Text {
  done = converted(inputs, vet)
  archive.tables(done).map(each => each.text()).join("") + report.text(done)
}

// Converts the sample, with these rows in place of one of its tables.
pub fn output_with(input: Input, rows: [List<Text>], vet: Bool = false) -> Text {
  output_of(with_rows(sample(), input, rows), vet)
}
