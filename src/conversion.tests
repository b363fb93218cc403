import random
import unicode
import ./archive
import ./report
import ./samples { chamber_table, link_columns, markers, scans }

const tolerances = Tolerances { gap: Gap { shift: 10.0, turn: 0.1 }, margin: 50.0 }

fn converted(tables: [Text], vet: Bool = false) -> Conversion {
  inputs = Inputs {
    scans: tables[0],
    markers: tables[1],
    links: tables[2],
    chambers: tables[3],
    annotations: tables[4],
  }

  convert(inputs, Tolerances { ..tolerances, vet })
}

fn output_of(tables: [Text], vet: Bool = false) -> Text {
  done = converted(tables, vet)
  archive.tables(done).map(each => each.text()).join("") + report.text(done)
}

// It has ties between links, between markers and between chambers.
fn sample() -> List<Text> {
  links = """
    1,A,N,0,0,0,0 0 0,1
    2,A,N,0.5,0,0,0 0 0,1
    3,A,M,0,10,0,-90 0 0,1
    4,B,A,1,1,1,1 0 0 0 0 1 0 1 0,2
    5,C,X,0,0,0,0 0 0,1
    """
  notes = "annotation,scan,x,y,z\na,A,4,2,1\nb,B,10,20,30\nc,C,1,1,1\nd,A,-9,0,0"
  [scans, markers, link_columns + links, chamber_table, notes]
}

test "the order of the rows makes no difference" (seed: u32) {
  var rng = random.new(seed), shuffled = List<Text>()
  for text in sample() {
    var lines = text.lines()
    rng.shuffle(edit lines[1..])
    shuffled.push(lines.join("\n"))
  }

  vet = each(false, true)
  expect output_of(shuffled, vet) == output_of(sample(), vet)
}

fn cells_of(text: Str) -> List<List<Text>> {
  text.lines().map(line => line.split(',').map(cell => "{cell}"))
}

// Converts the sample, with these rows in place of one of its tables.
fn output_with(number: Int, rows: [List<Text>], vet: Bool = false) -> Text {
  var tables = sample()
  tables[number] = rows.map(cells => cells.join(",")).join("\n")
  output_of(tables, vet)
}

const odd_cells = ["", "0", "-0", "1e7", "-1e7", "1e308", "1e-320", "nan", "A", "M", "\"", "0 0"]

test "an odd cell anywhere is converted or refused, and never crashes" {
  vet = each(false, true)
  for number, text in sample() {
    rows = cells_of(text)
    for row in 0..rows.size {
      for column in 0..rows[row].size {
        for cell in odd_cells {
          var changed = copy rows
          changed[row][column] = cell
          _ = output_with(number, changed, vet) catch invalid {
            expect invalid.message.contains(".csv")
          }
        }
      }
    }
  }
}

// Adds a column of remarks to a table, before the column `at`, and returns its cells.
fn with_remarks(text: Str, at: Int, remark: Str) -> List<List<Text>> {
  var rows = cells_of(text)
  for row in 0..rows.size {
    rows[row].insert(at, if row == 0 { "remark" } else { remark })
  }

  rows
}

test "stray quotes never hide a row, in any table or column" {
  (opening, closing) = each((`"`, `"`), (`"Couch, gilded`, `a crack of 12"`))
  for number, text in sample() {
    width = cells_of(text)[0].size + 1
    for at in 0..width {
      rows = with_remarks(text, at, "jar")
      for columns in 1..1 << width {  // Each bit is a column that has the quotes.
        for last in 1..rows.size {
          for first in 0..last {
            var changed = copy rows
            for column in 0..width {
              if (columns >> column) & 1 == 0 { continue }
              changed[first][column] = opening
              changed[last][column] = closing
            }

            expect output_with(number, changed) fails sheets.Invalid { .. }
          }
        }
      }
    }
  }
}

// This changes if a row is lost or gets another's numbers, but not with a column of remarks.
fn Conversion.essentials(self) -> ([Int; 3], List<Text>, List<Filed>) {
  counts = [@site.survey.frames.size, @rooms.size, @notes.all.size]
  scans_and_links = archive.tables(self)[..3].map(each => each.text())
  (counts, scans_and_links, @filing.filed)
}

fn sample_with_unread_numbers() -> List<Text> {
  var tables = sample()
  tables[2] = tables[2].replace("\n", ",\n").replace("error_mm,", "error_mm,discard_reason")
  tables[2].add(",\n6,A,M,?,?,?,?,?,tripod moved\n7,A,X,?,?,?,?,?,")
  tables[4].add("\ne,lost,?,?,?\nf,A,,?,?")
  tables
}

const awkward_remarks = ["jar", "", `"Couch, gilded"`, "\"bread,\nbeer\"", `""""`, `", and lid"`]

test "every row of an awkward table is read, and ditto marks anywhere stop the run" (seed: u32) {
  var rng = random.new(seed)
  tables = sample_with_unread_numbers()
  expected = converted(tables).essentials()
  line_end = ["\n", "\r\n"][rng.below(2)]
  for number, text in tables {
    var rows = cells_of(text), changed = copy tables
    for heading in ["title", "by", "note"] {
      at = rng.below(rows[0].size + 1)
      for edit row in rows {
        row.insert(at, awkward_remarks[rng.below(awkward_remarks.size)])
      }

      rows[0][at] = heading
    }

    changed[number] = rows.map(cells => cells.join(",")).join(line_end)
    expect converted(changed).essentials() == expected
    for column in 0..rows[0].size {
      var marked = copy rows
      for _ in 0..2 + rng.below(3) {
        at = if rng.below(4) == 0 { rng.below(rows[0].size) } else { column }
        marked[rng.below(rows.size)][at] = if rng.below(4) == 0 { `" ` } else { `"` }
      }

      changed[number] = marked.map(cells => cells.join(",")).join(line_end)
      expect converted(changed) fails sheets.Invalid { .. }
    }
  }
}

test "a remark may have several lines with commas and quotes, unless the first is empty" {
  lines = ["", "Isis, Neith", "a, b, c, d, e, f", "PM I, 2, 569, pl. 3, 12\"\", a, b, c, d, e"]
  first = each(lines)
  remark = "\"{first}\n{each(lines)}\""
  for number, text in sample() {
    for at in 0..=cells_of(text)[0].size {
      rows = with_remarks(text, at, remark)
      if first == "" {
        expect output_with(number, rows) fails sheets.Invalid { .. }
        continue
      }

      output = output_with(number, rows)
      expect output.replace(",{remark}", "").replace(",remark", "") == output_of(sample())
    }
  }
}

// Each optional column, with its table's number and file.
const optional_columns = [
  (2, "links.csv", "discard_reason"),
  (4, "annotations.csv", "chosen_chamber"),
]

// Adds columns to one of the sample's tables. "hall" serves as a reason or as a choice.
fn with_columns(number: Int, headings: [Text]) -> List<List<Text>> {
  var rows = cells_of(sample()[number])
  for heading in headings {
    for row in 0..rows.size {
      rows[row].push(if row == 0 { heading } else { "hall" })
    }
  }

  rows
}

fn respelt(column: Str, edit rng: random.Rng) -> Text {
  gaps = [" ", "-", "_", "\t", "\u{a0}", "\u{2010}", "\u{2011}"]
  var heading = ""
  for letter in column.chars {
    while rng.below(8) == 0 { heading.add(gaps[rng.below(gaps.size)]) }
    if letter == '_' and rng.below(2) == 0 { continue }
    heading.add(if rng.below(4) == 0 { "{letter}".upper_ascii() } else { "{letter}" })
  }

  heading + gaps[rng.below(gaps.size)]
}

test "however an optional heading is spaced, it's obeyed or the run stops" (seed: u32) {
  var rng = random.new(seed)
  for (number, file, column) in optional_columns {
    heading = respelt(column, edit rng)
    if unicode.trim(heading).lower_ascii() == column {
      expect output_with(number, with_columns(number, [heading]))
        == output_with(number, with_columns(number, [column]))
      continue
    }

    alone = with_columns(number, [heading])
    for rows in [alone, copy alone[..1], with_columns(number, [column, heading])] {
      message = output_with(number, cells_of(",,") + rows) catch invalid { invalid.message }
      expect message.starts_with("{file} line 2: ") and message.ends_with("should be \"{column}\"")
    }
  }
}

test "any other spelling is an ordinary column, and so is the other table's" {
  (number, heading) = each(
    (2, "discard reasons"),
    (2, "discard.reason"),
    (2, "chosen chamber"),
    (4, "chosen"),
    (4, "chamber chosen"),
    (4, "discard reason"),
  )
  expect output_with(number, with_columns(number, [heading])).replace(",{heading}\n", ",remark\n")
    == output_with(number, with_columns(number, ["remark"]))
}

test "the team's columns have the same headings in both tables, and none is the archive's" {
  own = ["annotation", "chamber", "reason", "east", "north", "up"]
  choices = ["chamber", "reason", "east", "north", "up", "source_chamber", "source_reason", "text"]
  for chosen in 0..1 << choices.size {
    var tables = sample()
    tables[4] = "annotation,scan,x,y,z"
    for bit, column in choices {
      if (chosen >> bit) & 1 == 1 { tables[4].add(",{column}") }
    }

    written = archive.tables(converted(tables))
    carried = written[3].columns[5..]
    expect written[4].columns[5..] == carried and Set.of(carried).size == carried.size
    expect not carried.any(column => own.has(column))
    expect carried.join(",").replace("source_", "")
      == tables[4].trim_prefix("annotation,").replace("source_", "")
  }
}

type Micrometres = Int where 1 <= it <= 10_000_000_000_000

test "a chain of one link has the error that the link states" (error: Micrometres) {
  stated = "{error / 1000}.{(error % 1000).zero_pad(3)}"
  var tables = sample()
  tables[2] = link_columns + "1,A,M,0,0,0,0 0 0,{stated}"
  done = converted(tables)
  expect archive.tables(done)[0].rows[0][18].to_float() == stated.to_float()
}

// Two corridors of scans, in which each scan has a link that disagrees and a stray annotation.
fn output_size(length: Int, second_marker: Str, checked_against: Str) -> Int {
  var tables = sample().map(text => "{text.lines()[0]}\n")
  tables[1] = markers
  for (side, marker) in [("P", "M"), ("Q", second_marker)] {
    var previous = "{marker}"
    for n in 1000..1000 + length {
      scan = "{side}{n}"
      tables[0].add("{scan},m,RFU\n")
      tables[2].add("L{scan},{scan},{previous},0,1,0,0 0 0,0.1\n")
      tables[2].add("X{scan},{scan},{checked_against.replace("#", "{n}")},5,0,0,0 0 0,99\n")
      tables[4].add("{scan},{scan},0,0,0\n")
      previous = scan
    }
  }

  output_of(tables).size
}

test "twice the survey gives about twice the archive, however much of it disagrees" {
  (marker, against) = (each("M", "N"), each("M", "P1000", "P#"))
  expect output_size(1000, marker, against) * 10 <= output_size(500, marker, against) * 22
}

test "tables with no rows give an empty archive" {
  expect output_of(sample().map(text => "{text.lines()[0]}")).contains("0 placed, 0 unanchored")
}

// The model below has chambers that are boxes on a grid of 25 mm, so that the margin is two steps.
// It works in whole numbers, from the rules in README.md and NOTES.md.
data Block { name: Text, low: List<Int>, high: List<Int> }

fn Block.volume(self) -> Int {
  (@high[0] - @low[0]) * (@high[1] - @low[1]) * (@high[2] - @low[2])
}

// The square of the depth, which is negative outside.
fn Block.squared_depth(self, point: [Int]) -> Int {
  depths = [0, 1, 2].map(axis => min(point[axis] - @low[axis], @high[axis] - point[axis]))
  least = depths.min() else panic("there are three")
  if least >= 0 { least * least } else { -depths.sum(depth => min(depth, 0).pow(2)) }
}

// No middle of a wall is further out of a box than both of that wall's corners.
fn Block.is_inside(self, outer: Block) -> Bool {
  corners = List.filled_by(8, bits => [0, 1, 2].map(axis => if (bits >> axis) & 1 == 0 {
    @low[axis]
  } else {
    @high[axis]
  }))

  @volume() < outer.volume() and corners.all(corner => outer.squared_depth(corner) >= -4)
}

// Returns the point's chamber and the others that are named. The blocks are in order of their
// names.
fn model_filing(blocks: [Block], point: [Int], choice: Str = "") -> (Text, Text)? {
  candidates = blocks.filter(block => block.squared_depth(point) >= -4)
  staying = candidates.filter(block => not candidates.any(inner => inner.is_inside(block)))
  var home = try candidates.max_by(block => block.squared_depth(point))
  while not staying.has(home) {
    inner = candidates.filter(block => block.is_inside(home))
    home = inner.max_by(block => block.squared_depth(point)) else panic("it gives way")
  }

  if staying.first_where(block => block.name == choice) is some(chosen) { home = chosen }
  others = candidates.filter(
    block => block != home
      and not blocks.any(inner => inner.is_inside(block) and inner.squared_depth(point) > 4)
  )
  (home.name, others.map(block => block.name).join(", "))
}

fn metres(steps: Int) -> F64 { F64(steps) / 40.0 }

fn Block.row(self) -> Text {
  (west, south, east, north) =
    (metres(@low[0]), metres(@low[1]), metres(@high[0]), metres(@high[1]))
  "{@name},{metres(@low[2])},{metres(@high[2])},"
    + "{west} {south}; {east} {south}; {east} {north}; {west} {north}"
}

data Scene { blocks: List<Block>, points: List<List<Int>> }

fn Scene.random(edit rng: random.Rng) -> Scene {
  var blocks = List<Block>(), points = List<List<Int>>()
  for name in ["a", "b", "c", "d", "e", "f"] {
    inset = rng.below(7)  // The blocks are around one centre, so that many are inside others.
    low = List.filled_by(3, _ => inset + rng.below(4))
    high = List.filled_by(3, _ => 20 - inset - rng.below(4))
    blocks.push(Block { name, low, high })
  }

  for _ in 0..40 { points.push(List.filled_by(3, _ => rng.below(16) - 1)) }
  Scene { blocks, points }
}

fn note_name(at: Int) -> Text { at.zero_pad(2) }

// The rows are shuffled. With no choices, there's no column for them.
fn Scene.converted(self, edit rng: random.Rng, choices: [Text] = []) -> Conversion {
  var rooms = @blocks.map(block => block.row())
  var notes = List.filled_by(
    @points.size,
    at => "{note_name(at)},O," + @points[at].map(steps => "{metres(steps)}").join(","),
  )
  for at, choice in choices { notes[at].add(",{choice}") }
  rng.shuffle(edit rooms)
  rng.shuffle(edit notes)

  var tables = sample().map(text => "{text.lines()[0]}\n")
  if not choices.is_empty() { tables[4] = "annotation,scan,x,y,z,chosen_chamber\n" }
  tables[1].add("O,0,0,0,0")
  tables[3].add(rooms.join("\n"))
  tables[4].add(notes.join("\n"))
  converted(tables)
}

fn Conversion.filed_note(self, at: Int) -> Filed? {
  @filing.filed.first_where(one => @notes.all[one.annotation].name == note_name(at))
}

fn Conversion.chambers_of(self, at: Int) -> (Text, Text)? {
  @filed_note(at).map(one => (@rooms[one.home.chamber].name, @other_chambers(one)))
}

test "filing matches a plain model, in any order of rows" (seed: u32) {
  var rng = random.new(seed)
  scene = Scene.random(edit rng)
  done = scene.converted(edit rng)
  for at, point in scene.points {
    expect done.chambers_of(at) == model_filing(scene.blocks, point)
  }
}

// Returns why a filed point's choice isn't followed, or none if it is or there's no choice.
fn model_refusal(blocks: [Block], point: [Int], choice: Str) -> Text? {
  if choice == "" { return none }
  chosen =
    blocks.first_where(block => block.name == choice) else return "no chamber is named {choice}"
  if chosen.squared_depth(point) < -4 { return "it isn't in or near {choice}" }
  inner =
    try blocks.first_where(block => block.is_inside(chosen) and block.squared_depth(point) >= -4)
  "it's in or near {inner.name}, which is inside {choice}"
}

fn random_choices(edit rng: random.Rng, count: Size) -> List<Text> {
  names: List<Text> = ["", "A", "a", "b", "c", "d", "e", "f"]
  List.filled_by(count, _ => names[rng.below(names.size)])
}

// The lines of the report's section whose title starts with these words.
fn section_of(done: Conversion, title: Str) -> List<Text> {
  text = report.text(done)
  section = text.split_text("\n\n").first_where(part => part.starts_with(title)) else return []
  section.lines()[1..].map(line => "{line.trim()}")
}

test "choices are followed and reported as a plain model says" (seed: u32) {
  var rng = random.new(seed), contested = List<(Text, Text)>(), refused = List<Text>()
  scene = Scene.random(edit rng)
  choices = random_choices(edit rng, scene.points.size)
  done = scene.converted(edit rng, choices)
  for at, point in scene.points {
    expected = model_filing(scene.blocks, point, choices[at])
    expect done.chambers_of(at) == expected
    (home, others) = expected else continue
    if others != "" and home != choices[at] {
      contested.push((home, "{note_name(at)}: filed in {home}, but also near {others}"))
    }

    if model_refusal(scene.blocks, point, choices[at]) is some(reason) {
      refused.push("{note_name(at)}: {reason}")
    }
  }

  expect section_of(done, "Annotations within") == contested.sorted().map(each => each.1)
  expect section_of(done, "Chamber choices") == refused
}

test "a choice moves nothing, and only refiles its own annotation or else is reported" (seed: u32) {
  var rng = random.new(seed)
  scene = Scene.random(edit rng)
  choices = random_choices(edit rng, scene.points.size)
  plain = scene.converted(edit rng)
  done = scene.converted(edit rng, choices)
  listed = section_of(done, "Chamber choices")
  expect done.filing.unplaced == plain.filing.unplaced
  for at, choice in choices {
    expect done.filed_note(at)?.position == plain.filed_note(at)?.position
    (home, _) = done.chambers_of(at) else continue
    if home == choice { continue }
    expect done.chambers_of(at) == plain.chambers_of(at)
    expect listed.count(line => line.starts_with("{note_name(at)}: ")) == Int(choice != "")
  }
}

// Whether this is `outer`, or is inside it, or inside that in turn.
fn Block.is_within(self, outer: Block, blocks: [Block]) -> Bool {
  self == outer or blocks.any(next => @is_inside(next) and next.is_within(outer, blocks))
}

test "only a choice takes an annotation anywhere but into its deepest candidate" (seed: u32) {
  var rng = random.new(seed)
  scene = Scene.random(edit rng)
  choices = random_choices(edit rng, scene.points.size)
  done = scene.converted(edit rng, choices)
  for at, point in scene.points {
    filed = done.filed_note(at) else continue
    home = scene.blocks[filed.home.chamber]
    deepest = scene.blocks.max_by(block => block.squared_depth(point)) else panic("there are six")
    expect home.name == choices[at] or home.is_within(deepest, scene.blocks)
  }
}
