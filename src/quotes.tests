// Puts quotes in every table and column of a whole survey.
import random
import ./conversion { Conversion, Inputs }
import ./filing { Filed }
import ./samples {
  Input, archived, cells_of, converted, output_of, output_with, sample, text_of, with_rows,
}
import ./sheets

// Adds a column of remarks to a table, before the column `at`, and returns its cells.
fn with_remarks(text: Str, at: Int, remark: Str) -> List<List<Text>> {
  var rows = cells_of(text)
  for row in 0..rows.size {
    rows[row].insert(at, if row == 0 { "remark" } else { remark })
  }

  rows
}

test "stray quotes never hide a row, in any table or column" {
  (opening, closing) = each((`"`, `"`), (`"Couch, gilded`, `a crack of 12"`))
  for input in Input.all {
    text = text_of(sample(), input)
    width = cells_of(text)[0].size + 1
    for at in 0..width {
      rows = with_remarks(text, at, "jar")
      for columns in 1..1 << width {  // Each bit is a column that has the quotes.
        for last in 1..rows.size {
          for first in 0..last {
            var changed = copy rows
            for column in 0..width {
              if (columns >> column) & 1 == 0 { continue }
              changed[first][column] = opening
              changed[last][column] = closing
            }

            expect output_with(input, changed) fails sheets.Invalid { .. }
          }
        }
      }
    }
  }
}

// This changes if a row is lost or gets another's numbers, but not with a column of remarks.
fn Conversion.essentials(self) -> ([Int; 3], List<Text>, List<Filed>) {
  counts = [@site.survey.frames.size, @rooms.size, @notes.all.size]
  scans_and_links =
    ["scans.csv", "unanchored.csv", "links.csv"].map(file => archived(self, file).text())
  (counts, scans_and_links, @filing.filed)
}

fn sample_with_unread_numbers() -> Inputs {
  var inputs = sample()
  inputs.links = inputs.links.replace("\n", ",\n").replace("error_mm,", "error_mm,discard_reason")
  inputs.links.add(",\n6,A,M,?,?,?,?,?,tripod moved\n7,A,X,?,?,?,?,?,")
  inputs.annotations.add("\ne,lost,?,?,?\nf,A,,?,?")
  inputs
}

const awkward_remarks = ["jar", "", `"Couch, gilded"`, "\"bread,\nbeer\"", `""""`, `", and lid"`]

test "every row of an awkward table is read, and ditto marks anywhere stop the run" (seed: u32) {
  var rng = random.new(seed)
  inputs = sample_with_unread_numbers()
  expected = converted(inputs).essentials()
  line_end = ["\n", "\r\n"][rng.below(2)]
  for input in Input.all {
    var rows = cells_of(text_of(inputs, input))
    for heading in ["title", "by", "note"] {
      at = rng.below(rows[0].size + 1)
      for edit row in rows {
        row.insert(at, awkward_remarks[rng.below(awkward_remarks.size)])
      }

      rows[0][at] = heading
    }

    expect converted(with_rows(inputs, input, rows, line_end)).essentials() == expected
    for column in 0..rows[0].size {
      var marked = copy rows
      for _ in 0..2 + rng.below(3) {
        at = if rng.below(4) == 0 { rng.below(rows[0].size) } else { column }
        marked[rng.below(rows.size)][at] = if rng.below(4) == 0 { `" ` } else { `"` }
      }

      expect converted(with_rows(inputs, input, marked, line_end)) fails sheets.Invalid { .. }
    }
  }
}

test "a remark may have several lines with commas and quotes, unless the first is empty" {
  lines = ["", "Isis, Neith", "a, b, c, d, e, f", "PM I, 2, 569, pl. 3, 12\"\", a, b, c, d, e"]
  first = each(lines)
  remark = "\"{first}\n{each(lines)}\""
  for input in Input.all {
    text = text_of(sample(), input)
    for at in 0..=cells_of(text)[0].size {
      rows = with_remarks(text, at, remark)
      if first == "" {
        expect output_with(input, rows) fails sheets.Invalid { .. }
        continue
      }

      output = output_with(input, rows)
      expect output.replace(",{remark}", "").replace(",remark", "") == output_of(sample())
    }
  }
}
