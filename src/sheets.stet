// Reads one of the survey's CSV tables a row at a time, with messages that give the file and line.
import csv

pub data Invalid { message: Text }

// The first required column holds the row's name, which no other row may have.
pub type Sheet { file: Str, name_column: Str, reader: csv.Reader, seen: Set<Text> = Set() }

pub fn Sheet.open(file: Str, text: Str, required: [Str]) -> Sheet {
  var reader = csv.named_reader(text, ',') catch e { fail malformed(file, e) }
  reader.rename_columns(name => name.trim().lower_ascii()) catch e { fail malformed(file, e) }
  for column in required {
    if not reader.names.any(name => name == column) {
      fail Invalid { message: "{file}: there is no column \"{column}\"" }
    }
  }

  Sheet { file, name_column: required[0], reader }
}

fn malformed(file: Str, error: csv.ParseError) -> Invalid {
  Invalid { message: "{file} line {error.line}: {error.kind.message()}" }
}

// Moves to the next row. It skips rows of empty cells, which spreadsheets leave behind.
pub fn Sheet.next(edit self) -> Bool {
  loop {
    has_row = @reader.next() catch e { fail malformed(@file, e) }
    if not has_row { return false }
    if not @reader.row.all(cell => cell.is_blank()) { break }
  }

  name = @name()
  if name.is_empty() { fail @invalid(@name_column, "a name") }
  if name.char_list().any(char => char.is_unsafe_to_print()) {
    fail @invalid(@name_column, "a name with no control characters")
  }

  if @seen.has(name) { fail @problem("{@name_column} \"{name}\" is listed twice") }
  @seen.add(name)
  true
}

pub fn Sheet.name(self) -> Text { @cell(@name_column) }

pub fn Sheet.cell(self, column: Str) -> Str {
  cell = @reader.get(column) else panic("only required columns are read")
  cell.trim()
}

// These two return every column but the name's, with its cell as it was written.
pub fn Sheet.other_columns(self) -> List<Text> { @without_name(@reader.names) }
pub fn Sheet.other_cells(self) -> List<Text> { @without_name(@reader.row) }

fn Sheet.without_name(self, cells: [Text]) -> List<Text> {
  at = @reader.names.find_where(name => name == @name_column) else panic("it's required")
  cells[..at] + cells[at + 1..]
}

pub fn Sheet.number(self, column: Str) -> F64 {
  @cell(column).to_float() else fail @invalid(column, "a number")
}

// Reads a cell of numbers with spaces between them, or returns none.
pub fn numbers(text: Str) -> List<F64>? {
  var found = List<F64>()
  for word in text.words() { found.push(try word.to_float()) }
  found
}

pub fn Sheet.invalid(self, column: Str, expected: Str) -> Invalid {
  @problem("{column} should be {expected}, not \"{@cell(column)}\"")
}

pub fn Sheet.problem(self, message: Str) -> Invalid {
  Invalid { message: "{@file} line {@reader.line}: {message}" }
}
