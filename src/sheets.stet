// Reads one of the survey's CSV tables a row at a time, with messages that give the file and line.
import csv
import unicode
import ./quotes { Clue }

pub data Invalid { message: Text }

pub fn decode(file: Str, take bytes: List<u8>) -> Text {
  if bytes.find_invalid_utf8() is some(at) {
    fail problem_at(file, bytes[..at].count(byte => byte == '\n') + 1, "it isn't UTF-8 text")
  }

  bytes.into_text() else panic("the bytes are all UTF-8")
}

// The first required column holds the row's name, which no other row may have.
pub type Sheet {
  file: Str,
  columns: List<Text>,
  headings_line: Size,
  name_at: Size,
  clue: Clue,
  reader: csv.Reader,
  seen: Set<Text> = Set(),
}
  claim @reader.separator_byte() == ',' and not @reader.is_exact()

// How many rows of a table's text have this name in the column with this heading.
pub spec fn rows_named(text: [u8], column: [u8], name: [u8]) -> Int {
  rows = filled_rows(csv.without_bom(text, true))
  headings = rows.first() else return 0
  at = headings.find_where(heading => unicode.lower(trimmed(heading)) == column) else return 0
  count_named(rows[1..], at, name)
}

// How many of the rows that are still to be read have this name.
pub spec fn Sheet.rows_left(self, name: [u8]) -> Int {
  count_named(filled_rows(@reader.remaining()), @name_at, name)
}

pub spec fn Sheet.has_seen(self, name: Str) -> Bool { @seen.has(name) }

spec fn count_named(rows: [List<List<u8>>], at: Int, name: [u8]) -> Int {
  rows.count(row => row.get(at) is some(cell) and trimmed(cell) == name)
}

// Only a proof can have a cell that's too long for a Str, or that isn't UTF-8.
spec fn trimmed(cell: [u8]) -> Str {
  if cell.size > Size.max_items() { return "" }
  unicode.trim(cell.utf8() else "")
}

spec fn filled_rows(text: [u8]) -> [List<List<u8>>] {
  csv.table_of(text, ',').filter(row => not is_empty_row(row))
}

spec fn is_empty_row(row: [List<u8>]) -> Bool {
  every cell in row {
    every char in utf8_chars(cell) { is_blank_char(char) }
  }
}

pub fn Sheet.open(file: Str, text: Str, required: [Str], take clue: Clue) -> Sheet {
  claim if succeeds {
    every name: Text {
      result.rows_left(name) == rows_named(text, required[0], name) and not result.has_seen(name)
    }
  }

  // csv.named_reader would refuse an empty row that's shorter or longer than the heading row.
  var reader = csv.reader(text, ',')
  has_headings = next_filled_row(file, edit reader)
  if not has_headings { fail missing_column(file, required[0]) }
  columns = reader.row.map(heading => unicode.lower(unicode.trim(heading)))
  named = columns.filter(column => not column.is_empty())
  if Set.of(named).size < named.size {
    fail malformed(file, csv.ParseError { line: reader.line, kind: :duplicate_column })
  }

  for column in required {
    if not columns.any(name => name == column) { fail missing_column(file, column) }
  }

  name_at = columns.find_where(name => name == required[0]) else panic("it's required")
  spec rows = filled_rows(csv.without_bom(text, true))
  prove rows.size > 0 and rows[1..] == filled_rows(reader.remaining())
  prove every at in 0..columns.size { columns[at] == unicode.lower(trimmed(rows[0][at])) }
  prove rows[0].find_where(heading => unicode.lower(trimmed(heading)) == required[0]) == name_at
  if quotes.headings_hide_a_row(reader.row, columns, clue) { fail stray_quote(file, reader.line) }
  Sheet { file, columns, headings_line: reader.line, name_at, clue, reader }
}

// Skips rows of empty cells, which spreadsheets leave behind.
fn next_filled_row(file: Str, edit reader: csv.Reader) -> Bool {
  proved require reader.separator_byte() == ',' and not reader.is_exact()

  spec rows = filled_rows((old reader).remaining())
  claim reader.separator_byte() == ',' and not reader.is_exact()
  claim if succeeds { result == (rows.size > 0) }
  claim if succeeds and result {
    rows[1..] == filled_rows(reader.remaining())
      and reader.row.size == rows[0].size
      and every at, cell in reader.row { cell == rows[0][at] }
  }

  while (reader.next() catch e { fail malformed(file, e) }) {
    invariant filled_rows(reader.remaining()) == rows

    if reader.row.all(cell => cell.is_blank()) { continue }
    if quotes.has_ditto_mark(reader.row) { fail stray_quote(file, reader.line) }
    return true
  }

  false
}

fn problem_at(file: Str, line: Int, message: Str) -> Invalid {
  Invalid { message: "{file} line {line}: {message}" }
}

fn stray_quote(file: Str, line: Int) -> Invalid {
  problem_at(file, line, "a quoted cell seems to hold another row, so look for a stray quote")
}

fn missing_column(file: Str, column: Str) -> Invalid {
  Invalid { message: "{file}: there is no column \"{column}\"" }
}

fn malformed(file: Str, error: csv.ParseError) -> Invalid {
  problem_at(file, error.line, "{error.kind.message()}")
}

// Moves to the next row that isn't empty.
pub fn Sheet.next(edit self) -> Bool {
  // No other row is skipped, and no name is given twice.
  claim if succeeds {
    every each: Text {
      (old self).rows_left(each) == if result { @rows_left(each) + Int(each == @name()) } else { 0 }
    }
  }

  claim if succeeds {
    every each: Text {
      Int(@has_seen(each)) == Int((old self).has_seen(each)) + Int(result and each == @name())
    }
  }

  has_row = next_filled_row(@file, edit @reader)
  if not has_row { return false }
  if @reader.row.size != @columns.size {
    fail malformed(@file, csv.ParseError { line: @reader.line, kind: :wrong_cell_count })
  }

  if quotes.hides_a_row(@reader.row, @columns, @clue) { fail stray_quote(@file, @reader.line) }
  column = @columns[@name_at]
  name = @name()
  if name.is_empty() { fail @invalid(column, "a name") }
  if name.char_list().any(char => char.is_unsafe_to_print()) {
    fail @invalid(column, "a name with no control characters")
  }

  if @seen.has(name) { fail @problem("{column} \"{name}\" is listed twice") }

  // This is the weakest of the guesses, so a fault in the name is reported first.
  if quotes.unread_row_hides_another(@reader.row, @columns, @clue) {
    fail stray_quote(@file, @reader.line)
  }

  @seen.add(name)
  true
}

pub fn Sheet.name(self) -> Text { unicode.trim(@reader.row[@name_at]) }

pub fn Sheet.cell(self, column: Str) -> Str { unicode.trim(@reader.row[@position_of(column)]) }

// Only `Sheet.optional_column` makes one, so none is read without its check of the headings.
pub type OptionalColumn { at: Size? }

// Refuses a heading that's nearly right, since its column would be ignored without warning.
pub fn Sheet.optional_column(self, column: Str) -> OptionalColumn {
  for heading in @columns {
    if heading != column and without_spacing(heading) == without_spacing(column) {
      fail problem_at(@file, @headings_line, "the heading \"{heading}\" should be \"{column}\"")
    }
  }

  OptionalColumn { at: @columns.find_where(name => name == column) }
}

// U+2010 and U+2011 are the hyphens that a word processor may write.
fn without_spacing(heading: Str) -> Text {
  unicode
    .split_where(heading, char => char.is_space() or char is '_' | '-' | '\u{2010}' | '\u{2011}')
    .join("")
}

// A column that the table doesn't have is blank in every row.
pub fn Sheet.optional_cell(self, column: OptionalColumn) -> Str {
  if column.at is some(at) { unicode.trim(@reader.row[at]) } else { "" }
}

fn Sheet.position_of(self, column: Str) -> Size {
  @columns.find_where(name => name == column) else panic("only required columns are read")
}

// These two return every column but the name's, with its cell as it was written.
pub fn Sheet.other_columns(self) -> List<Text> { @without_name(@columns) }
pub fn Sheet.other_cells(self) -> List<Text> { @without_name(@reader.row) }

fn Sheet.without_name(self, cells: [Text]) -> List<Text> {
  cells[..@name_at] + cells[@name_at + 1..]
}

pub fn Sheet.number(self, column: Str) -> F64 {
  @cell(column).to_float() else fail @invalid(column, "a number")
}

// Reads a cell of numbers with spaces between them, or returns none.
pub fn numbers(text: Str) -> List<F64>? {
  var found = List<F64>()
  for word in text.words() { found.push(try word.to_float()) }
  found
}

pub fn Sheet.invalid(self, column: Str, expected: Str) -> Invalid {
  @problem("{column} should be {expected}, not \"{@cell(column)}\"")
}

pub fn Sheet.problem(self, message: Str) -> Invalid { problem_at(@file, @reader.line, message) }
