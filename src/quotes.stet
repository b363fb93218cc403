// Finds stray quotes in a table. CSV takes a quote at the start of a cell to open it, and then
// swallows the lines up to the next quote, so several rows become one. Three checks look for that,
// and each catches what the ones before it miss:
//
// 1. `has_ditto_mark` finds every ditto mark, by how the cell starts.
// 2. A quote that's left open before a word starts like a real note, so `hides_a_row` has to guess.
//    It looks for lines that could be rows by themselves: they have enough commas, and fit the
//    table's clue. The clue is what spares a real note with many commas.
// 3. A discarded link isn't read, so its cells needn't fit the clue. For such a row,
//    `unread_row_hides_another` goes by the commas alone.
import unicode

// Tells a row from a line of a note: in a row, `columns` are blank or hold something that fits,
// unless the table has the column `unread_if`, and the row has something in it.
pub data Clue { columns: List<Text>, fits: fn(Str) -> Bool = is_number, unread_if: Text? = none }

fn is_number(cell: Str) -> Bool { cell.to_float() is not none }

pub fn has_ditto_mark(row: [Text]) -> Bool { row.any(cell => is_opened_by_ditto(cell)) }

// A ditto mark is a quote that's alone in its cell, so a comma or the end of the line comes next.
fn is_opened_by_ditto(cell: Str) -> Bool {
  (first_line, some(_)) = cell.cut('\n') else return false
  unicode.trim(first_line.cut(',').0).is_empty()
}

// One line that looks like a row is the row's own, so it takes a second to show a stray quote.
pub fn hides_a_row(row: [Text], headings: [Text], clue: Clue) -> Bool {
  lines_like_rows(row, headings, clue) > 1
}

// The headings' own line has words that don't fit the clue, so any line that fits is one too many.
pub fn headings_hide_a_row(as_written: [Text], headings: [Text], clue: Clue) -> Bool {
  lines_like_rows(as_written, headings, clue) > 0
}

pub fn unread_row_hides_another(row: [Text], headings: [Text], clue: Clue) -> Bool {
  column = clue.unread_if else return false
  at = headings.find(column) else return false
  not unicode.trim(row[at]).is_empty() and hides_a_row(row, headings, Clue { columns: [] })
}

// Counts the lines of a row that could be rows by themselves, if it has several.
fn lines_like_rows(row: [Text], headings: [Text], clue: Clue) -> Int {
  if not row.any(cell => cell.has('\n')) { return 0 }
  note_at = row.find_where(cell => cell.has(',')) else return 0
  unquoted = row.join(",")
  unquoted.lines().count(line => could_be_row(line, note_at, headings, clue))
}

// Any extra commas are taken to be those of a note at `note_at`, and shift the cells that follow.
fn could_be_row(line: Str, note_at: Size, headings: [Text], clue: Clue) -> Bool {
  cells = line.split(',').list()
  extra = cells.size - headings.size
  if extra < 0 { return false }
  clue.columns.all(column => {
    at = headings.find(column) else panic("a clue's columns are required")
    cell = unicode.trim(cells[if at > note_at { at + extra } else { at }])
    cell.is_empty() or clue.fits(cell)
  })
}
