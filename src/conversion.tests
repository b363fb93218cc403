import random
import ./samples { Input, cells_of, output_of, output_with, sample, text_of, with_rows }

test "the order of the rows makes no difference" (seed: u32) {
  var rng = random.new(seed), shuffled = sample()
  for input in Input.all {
    var rows = cells_of(text_of(shuffled, input))
    rng.shuffle(edit rows[1..])
    shuffled = with_rows(shuffled, input, rows)
  }

  vet = each(false, true)
  expect output_of(shuffled, vet) == output_of(sample(), vet)
}

const odd_cells = ["", "0", "-0", "1e7", "-1e7", "1e308", "1e-320", "nan", "A", "M", "\"", "0 0"]

test "an odd cell anywhere is converted or refused, and never crashes" {
  vet = each(false, true)
  for input in Input.all {
    rows = cells_of(text_of(sample(), input))
    for row in 0..rows.size {
      for column in 0..rows[row].size {
        for cell in odd_cells {
          var changed = copy rows
          changed[row][column] = cell
          _ = output_with(input, changed, vet) catch invalid {
            expect invalid.message.contains(".csv")
          }
        }
      }
    }
  }
}

test "tables with no rows give an empty archive" {
  var inputs = sample()
  for input in Input.all {
    inputs = with_rows(inputs, input, cells_of(text_of(inputs, input)).first_items(1))
  }

  expect output_of(inputs).contains("0 placed, 0 unanchored")
}
