// Tries spellings of the optional headings, which `Sheet.optional_column` checks.
import random
import unicode
import ./samples { Input, cells_of, output_with, sample, text_of }

const optional_columns = [(Input.links, "discard_reason"), (Input.annotations, "chosen_chamber")]

// Adds columns to one of the sample's tables. "hall" serves as a reason or as a choice.
fn with_columns(input: Input, headings: [Text]) -> List<List<Text>> {
  var rows = cells_of(text_of(sample(), input))
  for heading in headings {
    for row in 0..rows.size {
      rows[row].push(if row == 0 { heading } else { "hall" })
    }
  }

  rows
}

fn respelt(column: Str, edit rng: random.Rng) -> Text {
  gaps = [" ", "-", "_", "\t", "\u{a0}", "\u{2010}", "\u{2011}"]
  var heading = ""
  for letter in column.chars {
    while rng.below(8) == 0 { heading.add(gaps[rng.below(gaps.size)]) }
    if letter == '_' and rng.below(2) == 0 { continue }
    heading.add(if rng.below(4) == 0 { "{letter}".upper_ascii() } else { "{letter}" })
  }

  heading + gaps[rng.below(gaps.size)]
}

test "however an optional heading is spaced, it's obeyed or the run stops" (seed: u32) {
  var rng = random.new(seed)
  for (input, column) in optional_columns {
    heading = respelt(column, edit rng)
    if unicode.trim(heading).lower_ascii() == column {
      expect output_with(input, with_columns(input, [heading]))
        == output_with(input, with_columns(input, [column]))
      continue
    }

    alone = with_columns(input, [heading])
    for rows in [alone, copy alone[..1], with_columns(input, [column, heading])] {
      message = output_with(input, cells_of(",,") + rows) catch invalid { invalid.message }
      expect message.starts_with("{input.file} line 2: ")
        and message.ends_with("should be \"{column}\"")
    }
  }
}

test "any other spelling is an ordinary column, and so is the other table's" {
  (input, heading) = each(
    (Input.links, "discard reasons"),
    (Input.links, "discard.reason"),
    (Input.links, "chosen chamber"),
    (Input.annotations, "chosen"),
    (Input.annotations, "chamber chosen"),
    (Input.annotations, "discard reason"),
  )
  expect output_with(input, with_columns(input, [heading])).replace(",{heading}\n", ",remark\n")
    == output_with(input, with_columns(input, ["remark"]))
}
