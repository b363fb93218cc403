import random
import ./archive
import ./report
import ./samples { chamber_table, link_columns, markers, scans }

const tolerances = Tolerances { gap: Gap { shift: 10.0, turn: 0.1 }, margin: 50.0 }

fn output_of(tables: [Text]) -> Text {
  inputs = Inputs {
    scans: tables[0],
    markers: tables[1],
    links: tables[2],
    chambers: tables[3],
    annotations: tables[4],
  }

  done = convert(inputs, tolerances)
  archive.tables(done).map(each => each.text()).join("") + report.text(done)
}

// It has ties between links, between markers and between chambers.
fn sample() -> List<Text> {
  links = """
    1,A,N,0,0,0,0 0 0,1
    2,A,N,0.5,0,0,0 0 0,1
    3,A,M,0,10,0,-90 0 0,1
    4,B,A,1,1,1,1 0 0 0 0 1 0 1 0,2
    5,C,X,0,0,0,0 0 0,1
    """
  notes = "annotation,scan,x,y,z\na,A,4,2,1\nb,B,10,20,30\nc,C,1,1,1\nd,A,-9,0,0"
  [scans, markers, link_columns + links, chamber_table, notes]
}

test "the order of the rows makes no difference" (seed: u32) {
  var rng = random.new(seed), shuffled = List<Text>()
  for text in sample() {
    var lines = text.lines()
    rng.shuffle(edit lines[1..])
    shuffled.push(lines.join("\n"))
  }

  expect output_of(shuffled) == output_of(sample())
}

const odd_cells = ["", "0", "-0", "1e7", "-1e7", "1e308", "1e-320", "nan", "A", "M", "\"", "0 0"]

test "an odd cell anywhere is converted or refused, and never crashes" {
  for number, text in sample() {
    rows = text.lines().map(line => line.split(',').map(cell => "{cell}"))
    for row in 0..rows.size {
      for column in 0..rows[row].size {
        for cell in odd_cells {
          var changed = copy rows, tables = sample()
          changed[row][column] = cell
          tables[number] = changed.map(cells => cells.join(",")).join("\n")
          _ = output_of(tables) catch invalid { expect invalid.message.contains(".csv") }
        }
      }
    }
  }
}

test "tables with no rows give an empty archive" {
  expect output_of(sample().map(text => "{text.lines()[0]}")).contains("0 placed, 0 unanchored")
}
