import random
import unicode
import ./archive
import ./report
import ./samples {
  Sketch, chamber_table, columns_with_choice, link_columns, markers, scans, two_scans,
}

const tolerances = Tolerances { gap: Gap { shift: 10.0, turn: 0.1 }, margin: 50.0 }

// The survey's tables.
table Input   | file: Str {
  scans       | "scans.csv"
  markers     | "markers.csv"
  links       | "links.csv"
  chambers    | "chambers.csv"
  annotations | "annotations.csv"
}

fn text_of(inputs: Inputs, input: Input) -> Text {
  match input {
    :scans => inputs.scans
    :markers => inputs.markers
    :links => inputs.links
    :chambers => inputs.chambers
    :annotations => inputs.annotations
  }
}

// Returns the survey with these rows of cells in place of one of its tables.
fn with_rows(inputs: Inputs, input: Input, rows: [List<Text>], line_end: Str = "\n") -> Inputs {
  text = rows.map(cells => cells.join(",")).join(line_end)
  match input {
    :scans => Inputs { ..inputs, scans: text }
    :markers => Inputs { ..inputs, markers: text }
    :links => Inputs { ..inputs, links: text }
    :chambers => Inputs { ..inputs, chambers: text }
    :annotations => Inputs { ..inputs, annotations: text }
  }
}

fn converted(inputs: Inputs, vet: Bool = false) -> Conversion {
  convert(inputs, Tolerances { ..tolerances, vet })
}

pub fn archived(done: Conversion, file: Str) -> archive.Table {
  archive.tables(done).first_where(each => each.name == file) else panic("the archive has {file}")
}

fn output_of(inputs: Inputs, vet: Bool = false) -> Text {
  done = converted(inputs, vet)
  archive.tables(done).map(each => each.text()).join("") + report.text(done)
}

// It has ties between links, between markers and between chambers.
fn sample() -> Inputs {
  links = """
    1,A,N,0,0,0,0 0 0,1
    2,A,N,0.5,0,0,0 0 0,1
    3,A,M,0,10,0,-90 0 0,1
    4,B,A,1,1,1,1 0 0 0 0 1 0 1 0,2
    5,C,X,0,0,0,0 0 0,1
    """
  notes = "annotation,scan,x,y,z\na,A,4,2,1\nb,B,10,20,30\nc,C,1,1,1\nd,A,-9,0,0"
  Inputs {
    scans,
    markers,
    links: link_columns + links,
    chambers: chamber_table,
    annotations: notes,
  }
}

test "the order of the rows makes no difference" (seed: u32) {
  var rng = random.new(seed), shuffled = sample()
  for input in Input.all {
    var rows = cells_of(text_of(shuffled, input))
    rng.shuffle(edit rows[1..])
    shuffled = with_rows(shuffled, input, rows)
  }

  vet = each(false, true)
  expect output_of(shuffled, vet) == output_of(sample(), vet)
}

fn cells_of(text: Str) -> List<List<Text>> {
  text.lines().map(line => line.split(',').map(cell => "{cell}"))
}

// Converts the sample, with these rows in place of one of its tables.
fn output_with(input: Input, rows: [List<Text>], vet: Bool = false) -> Text {
  output_of(with_rows(sample(), input, rows), vet)
}

const odd_cells = ["", "0", "-0", "1e7", "-1e7", "1e308", "1e-320", "nan", "A", "M", "\"", "0 0"]

test "an odd cell anywhere is converted or refused, and never crashes" {
  vet = each(false, true)
  for input in Input.all {
    rows = cells_of(text_of(sample(), input))
    for row in 0..rows.size {
      for column in 0..rows[row].size {
        for cell in odd_cells {
          var changed = copy rows
          changed[row][column] = cell
          _ = output_with(input, changed, vet) catch invalid {
            expect invalid.message.contains(".csv")
          }
        }
      }
    }
  }
}

// Adds a column of remarks to a table, before the column `at`, and returns its cells.
fn with_remarks(text: Str, at: Int, remark: Str) -> List<List<Text>> {
  var rows = cells_of(text)
  for row in 0..rows.size {
    rows[row].insert(at, if row == 0 { "remark" } else { remark })
  }

  rows
}

test "stray quotes never hide a row, in any table or column" {
  (opening, closing) = each((`"`, `"`), (`"Couch, gilded`, `a crack of 12"`))
  for input in Input.all {
    text = text_of(sample(), input)
    width = cells_of(text)[0].size + 1
    for at in 0..width {
      rows = with_remarks(text, at, "jar")
      for columns in 1..1 << width {  // Each bit is a column that has the quotes.
        for last in 1..rows.size {
          for first in 0..last {
            var changed = copy rows
            for column in 0..width {
              if (columns >> column) & 1 == 0 { continue }
              changed[first][column] = opening
              changed[last][column] = closing
            }

            expect output_with(input, changed) fails sheets.Invalid { .. }
          }
        }
      }
    }
  }
}

// This changes if a row is lost or gets another's numbers, but not with a column of remarks.
fn Conversion.essentials(self) -> ([Int; 3], List<Text>, List<Filed>) {
  counts = [@site.survey.frames.size, @rooms.size, @notes.all.size]
  scans_and_links =
    ["scans.csv", "unanchored.csv", "links.csv"].map(file => archived(self, file).text())
  (counts, scans_and_links, @filing.filed)
}

fn sample_with_unread_numbers() -> Inputs {
  var inputs = sample()
  inputs.links = inputs.links.replace("\n", ",\n").replace("error_mm,", "error_mm,discard_reason")
  inputs.links.add(",\n6,A,M,?,?,?,?,?,tripod moved\n7,A,X,?,?,?,?,?,")
  inputs.annotations.add("\ne,lost,?,?,?\nf,A,,?,?")
  inputs
}

const awkward_remarks = ["jar", "", `"Couch, gilded"`, "\"bread,\nbeer\"", `""""`, `", and lid"`]

test "every row of an awkward table is read, and ditto marks anywhere stop the run" (seed: u32) {
  var rng = random.new(seed)
  inputs = sample_with_unread_numbers()
  expected = converted(inputs).essentials()
  line_end = ["\n", "\r\n"][rng.below(2)]
  for input in Input.all {
    var rows = cells_of(text_of(inputs, input))
    for heading in ["title", "by", "note"] {
      at = rng.below(rows[0].size + 1)
      for edit row in rows {
        row.insert(at, awkward_remarks[rng.below(awkward_remarks.size)])
      }

      rows[0][at] = heading
    }

    expect converted(with_rows(inputs, input, rows, line_end)).essentials() == expected
    for column in 0..rows[0].size {
      var marked = copy rows
      for _ in 0..2 + rng.below(3) {
        at = if rng.below(4) == 0 { rng.below(rows[0].size) } else { column }
        marked[rng.below(rows.size)][at] = if rng.below(4) == 0 { `" ` } else { `"` }
      }

      expect converted(with_rows(inputs, input, marked, line_end)) fails sheets.Invalid { .. }
    }
  }
}

test "a remark may have several lines with commas and quotes, unless the first is empty" {
  lines = ["", "Isis, Neith", "a, b, c, d, e, f", "PM I, 2, 569, pl. 3, 12\"\", a, b, c, d, e"]
  first = each(lines)
  remark = "\"{first}\n{each(lines)}\""
  for input in Input.all {
    text = text_of(sample(), input)
    for at in 0..=cells_of(text)[0].size {
      rows = with_remarks(text, at, remark)
      if first == "" {
        expect output_with(input, rows) fails sheets.Invalid { .. }
        continue
      }

      output = output_with(input, rows)
      expect output.replace(",{remark}", "").replace(",remark", "") == output_of(sample())
    }
  }
}

const optional_columns = [(Input.links, "discard_reason"), (Input.annotations, "chosen_chamber")]

// Adds columns to one of the sample's tables. "hall" serves as a reason or as a choice.
fn with_columns(input: Input, headings: [Text]) -> List<List<Text>> {
  var rows = cells_of(text_of(sample(), input))
  for heading in headings {
    for row in 0..rows.size {
      rows[row].push(if row == 0 { heading } else { "hall" })
    }
  }

  rows
}

fn respelt(column: Str, edit rng: random.Rng) -> Text {
  gaps = [" ", "-", "_", "\t", "\u{a0}", "\u{2010}", "\u{2011}"]
  var heading = ""
  for letter in column.chars {
    while rng.below(8) == 0 { heading.add(gaps[rng.below(gaps.size)]) }
    if letter == '_' and rng.below(2) == 0 { continue }
    heading.add(if rng.below(4) == 0 { "{letter}".upper_ascii() } else { "{letter}" })
  }

  heading + gaps[rng.below(gaps.size)]
}

test "however an optional heading is spaced, it's obeyed or the run stops" (seed: u32) {
  var rng = random.new(seed)
  for (input, column) in optional_columns {
    heading = respelt(column, edit rng)
    if unicode.trim(heading).lower_ascii() == column {
      expect output_with(input, with_columns(input, [heading]))
        == output_with(input, with_columns(input, [column]))
      continue
    }

    alone = with_columns(input, [heading])
    for rows in [alone, copy alone[..1], with_columns(input, [column, heading])] {
      message = output_with(input, cells_of(",,") + rows) catch invalid { invalid.message }
      expect message.starts_with("{input.file} line 2: ")
        and message.ends_with("should be \"{column}\"")
    }
  }
}

test "any other spelling is an ordinary column, and so is the other table's" {
  (input, heading) = each(
    (Input.links, "discard reasons"),
    (Input.links, "discard.reason"),
    (Input.links, "chosen chamber"),
    (Input.annotations, "chosen"),
    (Input.annotations, "chamber chosen"),
    (Input.annotations, "discard reason"),
  )
  expect output_with(input, with_columns(input, [heading])).replace(",{heading}\n", ",remark\n")
    == output_with(input, with_columns(input, ["remark"]))
}

fn position_of(column: Str, written: archive.Table) -> Size {
  written.columns.find(column) else panic("{written.name} has {column}")
}

fn columns_after(column: Str, written: archive.Table) -> List<Text> {
  written.columns[position_of(column, written) + 1..]
}

test "the team's columns have the same headings in both tables, and none is the archive's" {
  own = ["annotation", "chamber", "reason", "east", "north", "up"]
  choices = ["chamber", "reason", "east", "north", "up", "source_chamber", "source_reason", "text"]
  for chosen in 0..1 << choices.size {
    var headings = "annotation,scan,x,y,z"
    for bit, column in choices {
      if (chosen >> bit) & 1 == 1 { headings.add(",{column}") }
    }

    done = converted(Inputs { ..sample(), annotations: headings })
    carried = columns_after("up", archived(done, "annotations.csv"))
    expect columns_after("up", archived(done, "unplaced.csv")) == carried
    expect Set.of(carried).size == carried.size
    expect not carried.any(column => own.has(column))
    expect carried.join(",").replace("source_", "")
      == headings.trim_prefix("annotation,").replace("source_", "")
  }
}

type Micrometres = Int where 1 <= it <= 10_000_000_000_000

test "a chain of one link has the error that the link states" (error: Micrometres) {
  stated = "{error / 1000}.{(error % 1000).zero_pad(3)}"
  done = converted(Inputs { ..sample(), links: link_columns + "1,A,M,0,0,0,0 0 0,{stated}" })
  placed = archived(done, "scans.csv")
  [row] = placed.rows else panic("only A has a chain")
  expect row[position_of("error_mm", placed)].to_float() == stated.to_float()
}

// Two corridors of scans, in which each scan has a link that disagrees and a stray annotation.
fn output_size(length: Int, second_marker: Str, checked_against: Str) -> Int {
  var survey = Sketch { scans: [], markers: two_scans.markers, links: [], chambers: [] }
  for (side, marker) in [("P", "M"), ("Q", second_marker)] {
    var previous = "{marker}"
    for n in 1000..1000 + length {
      scan = "{side}{n}"
      survey.scans.push("{scan},m,RFU")
      survey.links.push("L{scan},{scan},{previous},0,1,0,0 0 0,0.1")
      survey.links.push("X{scan},{scan},{checked_against.replace("#", "{n}")},5,0,0,0 0 0,99")
      survey.annotations.push("{scan},{scan},0,0,0")
      previous = scan
    }
  }

  output_of(survey.inputs()).size
}

test "twice the survey gives about twice the archive, however much of it disagrees" {
  (marker, against) = (each("M", "N"), each("M", "P1000", "P#"))
  expect output_size(1000, marker, against) * 10 <= output_size(500, marker, against) * 22
}

test "tables with no rows give an empty archive" {
  var inputs = sample()
  for input in Input.all {
    inputs = with_rows(inputs, input, cells_of(text_of(inputs, input)).first_items(1))
  }

  expect output_of(inputs).contains("0 placed, 0 unanchored")
}

// The model below has chambers that are boxes on a grid of 25 mm, so that the margin is two steps.
// It works in whole numbers, from the rules in README.md and NOTES.md.
data Block { name: Text, low: List<Int>, high: List<Int> }

fn Block.volume(self) -> Int {
  (@high[0] - @low[0]) * (@high[1] - @low[1]) * (@high[2] - @low[2])
}

// The square of the depth, which is negative outside.
fn Block.squared_depth(self, point: [Int]) -> Int {
  depths = [0, 1, 2].map(axis => min(point[axis] - @low[axis], @high[axis] - point[axis]))
  least = depths.min() else panic("there are three")
  if least >= 0 { least * least } else { -depths.sum(depth => min(depth, 0).pow(2)) }
}

// No middle of a wall is further out of a box than both of that wall's corners.
fn Block.is_inside(self, outer: Block) -> Bool {
  corners = List.filled_by(8, bits => [0, 1, 2].map(axis => if (bits >> axis) & 1 == 0 {
    @low[axis]
  } else {
    @high[axis]
  }))

  @volume() < outer.volume() and corners.all(corner => outer.squared_depth(corner) >= -4)
}

// Returns the point's chamber and the others that are named. The blocks are in order of their
// names.
fn model_filing(blocks: [Block], point: [Int], choice: Str = "") -> (Text, Text)? {
  candidates = blocks.filter(block => block.squared_depth(point) >= -4)
  staying = candidates.filter(block => not candidates.any(inner => inner.is_inside(block)))
  var home = try candidates.max_by(block => block.squared_depth(point))
  while not staying.has(home) {
    inner = candidates.filter(block => block.is_inside(home))
    home = inner.max_by(block => block.squared_depth(point)) else panic("it gives way")
  }

  if staying.first_where(block => block.name == choice) is some(chosen) { home = chosen }
  others = candidates.filter(
    block => block != home
      and not blocks.any(inner => inner.is_inside(block) and inner.squared_depth(point) > 4)
  )
  (home.name, others.map(block => block.name).join(", "))
}

fn metres(steps: Int) -> F64 { F64(steps) / 40.0 }

fn Block.row(self) -> Text {
  (west, south, east, north) =
    (metres(@low[0]), metres(@low[1]), metres(@high[0]), metres(@high[1]))
  "{@name},{metres(@low[2])},{metres(@high[2])},"
    + "{west} {south}; {east} {south}; {east} {north}; {west} {north}"
}

data Scene { blocks: List<Block>, points: List<List<Int>> }

fn Scene.random(edit rng: random.Rng) -> Scene {
  var blocks = List<Block>(), points = List<List<Int>>()
  for name in ["a", "b", "c", "d", "e", "f"] {
    inset = rng.below(7)  // The blocks are around one centre, so that many are inside others.
    low = List.filled_by(3, _ => inset + rng.below(4))
    high = List.filled_by(3, _ => 20 - inset - rng.below(4))
    blocks.push(Block { name, low, high })
  }

  for _ in 0..40 { points.push(List.filled_by(3, _ => rng.below(16) - 1)) }
  Scene { blocks, points }
}

fn note_name(at: Int) -> Text { at.zero_pad(2) }

// The rows are shuffled. With no choices, there's no column for them.
fn Scene.converted(self, edit rng: random.Rng, choices: [Text] = []) -> Conversion {
  var rooms = @blocks.map(block => block.row())
  var notes = List.filled_by(
    @points.size,
    at => "{note_name(at)},M," + @points[at].map(steps => "{metres(steps)}").join(","),
  )
  for at, choice in choices { notes[at].add(",{choice}") }
  rng.shuffle(edit rooms)
  rng.shuffle(edit notes)

  var survey = Sketch { scans: [], links: [], chambers: rooms, annotations: notes }
  if not choices.is_empty() { survey.annotation_headings = columns_with_choice }
  converted(survey.inputs())
}

fn Conversion.filed_note(self, at: Int) -> Filed? {
  @filing.filed.first_where(one => @notes.all[one.annotation].name == note_name(at))
}

fn Conversion.chambers_of(self, at: Int) -> (Text, Text)? {
  @filed_note(at).map(one => (@rooms[one.home.chamber].name, @other_chambers(one)))
}

test "filing matches a plain model, in any order of rows" (seed: u32) {
  var rng = random.new(seed)
  scene = Scene.random(edit rng)
  done = scene.converted(edit rng)
  for at, point in scene.points {
    expect done.chambers_of(at) == model_filing(scene.blocks, point)
  }
}

// Returns why a filed point's choice isn't followed, or none if it is or there's no choice.
fn model_refusal(blocks: [Block], point: [Int], choice: Str) -> Text? {
  if choice == "" { return none }
  chosen =
    blocks.first_where(block => block.name == choice) else return "no chamber is named {choice}"
  if chosen.squared_depth(point) < -4 { return "it isn't in or near {choice}" }
  inner =
    try blocks.first_where(block => block.is_inside(chosen) and block.squared_depth(point) >= -4)
  "it's in or near {inner.name}, which is inside {choice}"
}

fn random_choices(edit rng: random.Rng, count: Size) -> List<Text> {
  names: List<Text> = ["", "A", "a", "b", "c", "d", "e", "f"]
  List.filled_by(count, _ => names[rng.below(names.size)])
}

// The lines of the report's section whose title starts with these words.
fn section_of(done: Conversion, title: Str) -> List<Text> {
  text = report.text(done)
  section = text.split_text("\n\n").first_where(part => part.starts_with(title)) else return []
  section.lines()[1..].map(line => "{line.trim()}")
}

test "choices are followed and reported as a plain model says" (seed: u32) {
  var rng = random.new(seed), contested = List<(Text, Text)>(), refused = List<Text>()
  scene = Scene.random(edit rng)
  choices = random_choices(edit rng, scene.points.size)
  done = scene.converted(edit rng, choices)
  for at, point in scene.points {
    expected = model_filing(scene.blocks, point, choices[at])
    expect done.chambers_of(at) == expected
    (home, others) = expected else continue
    if others != "" and home != choices[at] {
      contested.push((home, "{note_name(at)}: filed in {home}, but also near {others}"))
    }

    if model_refusal(scene.blocks, point, choices[at]) is some(reason) {
      refused.push("{note_name(at)}: {reason}")
    }
  }

  expect section_of(done, "Annotations within") == contested.sorted().map(each => each.1)
  expect section_of(done, "Chamber choices") == refused
}

test "a choice moves nothing, and only refiles its own annotation or else is reported" (seed: u32) {
  var rng = random.new(seed)
  scene = Scene.random(edit rng)
  choices = random_choices(edit rng, scene.points.size)
  plain = scene.converted(edit rng)
  done = scene.converted(edit rng, choices)
  listed = section_of(done, "Chamber choices")
  expect done.filing.unplaced == plain.filing.unplaced
  for at, choice in choices {
    expect done.filed_note(at)?.position == plain.filed_note(at)?.position
    (home, _) = done.chambers_of(at) else continue
    if home == choice { continue }
    expect done.chambers_of(at) == plain.chambers_of(at)
    expect listed.count(line => line.starts_with("{note_name(at)}: ")) == Int(choice != "")
  }
}

// Whether this is `outer`, or is inside it, or inside that in turn.
fn Block.is_within(self, outer: Block, blocks: [Block]) -> Bool {
  self == outer or blocks.any(next => @is_inside(next) and next.is_within(outer, blocks))
}

test "only a choice takes an annotation anywhere but into its deepest candidate" (seed: u32) {
  var rng = random.new(seed)
  scene = Scene.random(edit rng)
  choices = random_choices(edit rng, scene.points.size)
  done = scene.converted(edit rng, choices)
  for at, point in scene.points {
    filed = done.filed_note(at) else continue
    home = scene.blocks[filed.home.chamber]
    deepest = scene.blocks.max_by(block => block.squared_depth(point)) else panic("there are six")
    expect home.name == choices[at] or home.is_within(deepest, scene.blocks)
  }
}
