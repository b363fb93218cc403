// Reads one of the survey's CSV tables a row at a time, with messages that give the file and line.
import csv

pub data Invalid { message: Text }

// The first required column holds the row's name, which no other row may have.
pub type Sheet {
  file: Str,
  name_column: Str,
  name_at: Size,
  reader: csv.Reader,
  seen: Set<Text> = Set(),
}
  claim @reader.separator_byte() == ',' and not @reader.is_exact()

// How many rows of a table's text have this name in the column with this heading.
pub spec fn rows_named(text: [u8], column: [u8], name: [u8]) -> Int {
  rows = csv.table_of(csv.without_bom(text, true), ',')
  headings = rows.first() else return 0
  at = headings.find_where(heading => heading.trim().lower_ascii() == column) else return 0
  count_named(rows[1..], at, name)
}

// How many of the rows that are still to be read have this name.
pub spec fn Sheet.rows_left(self, name: [u8]) -> Int {
  count_named(csv.table_of(@reader.remaining(), ','), @name_at, name)
}

pub spec fn Sheet.has_seen(self, name: Str) -> Bool { @seen.has(name) }

spec fn count_named(rows: [List<List<u8>>], at: Int, name: [u8]) -> Int {
  rows.count(row => not is_empty_row(row) and row.get(at) is some(cell) and cell.trim() == name)
}

spec fn is_empty_row(row: [List<u8>]) -> Bool {
  every cell in row {
    every char in utf8_chars(cell) { is_blank_char(char) }
  }
}

pub fn Sheet.open(file: Str, text: Str, required: [Str]) -> Sheet {
  claim if succeeds {
    every name: Text {
      result.rows_left(name) == rows_named(text, required[0], name) and not result.has_seen(name)
    }
  }

  var reader = csv.named_reader(text, ',') catch e { fail malformed(file, e) }
  spec rows = csv.table_of(csv.without_bom(text, true), ',')
  spec headings = reader.names
  spec rest = reader.remaining()
  proof csv.table_splits_at_first_record(headings, csv.without_bom(text, true), ',')
  reader.rename_columns(name => name.trim().lower_ascii()) catch e { fail malformed(file, e) }
  prove reader.remaining() == rest
  prove reader.names.size == headings.size
  prove every at in 0..headings.size { reader.names[at] == headings[at].trim().lower_ascii() }
  for column in required {
    if not reader.names.any(name => name == column) {
      fail Invalid { message: "{file}: there is no column \"{column}\"" }
    }
  }

  name_column = required[0]
  name_at = reader.names.find_where(name => name == name_column) else panic("it's required")
  prove rows.size > 0 and rows[1..] == csv.table_of(rest, ',')
  prove rows[0].size == headings.size
    and every at in 0..headings.size { rows[0][at] == headings[at] }
  prove every at in 0..headings.size { reader.names[at] == rows[0][at].trim().lower_ascii() }
  prove rows[0].find_where(heading => heading.trim().lower_ascii() == name_column) == name_at
  Sheet { file, name_column, name_at, reader }
}

fn malformed(file: Str, error: csv.ParseError) -> Invalid {
  Invalid { message: "{file} line {error.line}: {error.kind.message()}" }
}

// Moves to the next row. It skips rows of empty cells, which spreadsheets leave behind.
pub fn Sheet.next(edit self) -> Bool {
  // No other row is skipped, and no name is given twice.
  claim if succeeds {
    every each: Text {
      (old self).rows_left(each) == if result { @rows_left(each) + Int(each == @name()) } else { 0 }
    }
  }

  claim if succeeds {
    every each: Text {
      Int(@has_seen(each)) == Int((old self).has_seen(each)) + Int(result and each == @name())
    }
  }

  loop {
    invariant every each: Text { @rows_left(each) == (old self).rows_left(each) }

    has_row = @reader.next() catch e { fail malformed(@file, e) }
    if not has_row { return false }
    if not @reader.row.all(cell => cell.is_blank()) { break }
  }

  name = @name()
  if name.is_empty() { fail @invalid(@name_column, "a name") }
  if name.char_list().any(char => char.is_unsafe_to_print()) {
    fail @invalid(@name_column, "a name with no control characters")
  }

  if @seen.has(name) { fail @problem("{@name_column} \"{name}\" is listed twice") }
  @seen.add(name)
  true
}

pub fn Sheet.name(self) -> Text { @reader.row[@name_at].trim() }

pub fn Sheet.cell(self, column: Str) -> Str {
  cell = @reader.get(column) else panic("only required columns are read")
  cell.trim()
}

// These two return every column but the name's, with its cell as it was written.
pub fn Sheet.other_columns(self) -> List<Text> { @without_name(@reader.names) }
pub fn Sheet.other_cells(self) -> List<Text> { @without_name(@reader.row) }

fn Sheet.without_name(self, cells: [Text]) -> List<Text> {
  cells[..@name_at] + cells[@name_at + 1..]
}

pub fn Sheet.number(self, column: Str) -> F64 {
  @cell(column).to_float() else fail @invalid(column, "a number")
}

// Reads a cell of numbers with spaces between them, or returns none.
pub fn numbers(text: Str) -> List<F64>? {
  var found = List<F64>()
  for word in text.words() { found.push(try word.to_float()) }
  found
}

pub fn Sheet.invalid(self, column: Str, expected: Str) -> Invalid {
  @problem("{column} should be {expected}, not \"{@cell(column)}\"")
}

pub fn Sheet.problem(self, message: Str) -> Invalid {
  Invalid { message: "{@file} line {@reader.line}: {message}" }
}
