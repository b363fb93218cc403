import ./samples { stray_quote_message }

fn sizes_in(text: Str) -> List<(Text, F64)> {
  var sheet = Sheet.open("t.csv", text, ["item", "size"], Clue { columns: ["size"] })
  var sizes = List<(Text, F64)>()
  while sheet.next() { sizes.push((sheet.name(), sheet.number("size"))) }
  sizes
}

fn problem_in(text: Str) -> Text {
  _ = sizes_in(text) catch e { return e.message }
  "no problem"
}

test "reads a table as a spreadsheet saves it" {
  expect sizes_in("\u{feff}Size, Item ,note\r\n 1.5 ,\"a, b\",x\r\n,,\r\n\r\n-2e1,c,\r\n")
    == [("a, b", 1.5), ("c", -20.0)]
}

test "each problem names its file and line" {
  expect problem_in("") == `t.csv: there is no column "item"`
  expect problem_in("item\n") == `t.csv: there is no column "size"`
  expect problem_in("item,size\na,1\n a,2") == `t.csv line 3: item "a" is listed twice`
  expect problem_in("item,size\n,1") == `t.csv line 2: item should be a name, not ""`
  expect problem_in("item,size\na,nan") == `t.csv line 2: size should be a number, not "nan"`
  expect problem_in("item,size\n\"a\nb\",1").contains("no control characters")
  expect problem_in("item,size\na,\"1") == "t.csv line 2: a quote isn't closed"
  expect problem_in("item,size,SIZE\n").starts_with("t.csv line 1: ")
  expect problem_in("item,size\na,1,5").starts_with("t.csv line 2: ")
}

test "an empty row is ignored wherever it is, and however many cells it has" {
  empty = each("", "  ", "\t", ",", ",,,", " , ", `""`)
  expect sizes_in("{empty}\nitem,size\na,1\n{empty}\nb,2\n{empty}") == [("a", 1.0), ("b", 2.0)]
  expect problem_in("{empty}\nitem,size\n{empty}\na")
    == "t.csv line 4: a row has a different number of cells than the header"
}

test "only a heading that's blank may be repeated" {
  expect sizes_in("item,,size, \na,x,1,y") == [("a", 1.0)]
  expect problem_in("item,size,note, Note\n") == problem_in("item,size,size\n")
}

test "a space of any kind is ignored around a heading, a name or a number" {
  space = each("\u{a0}", "\u{2009}", "\u{202f}", "\u{3000}", " \u{a0} ")
  expect sizes_in("item{space},{space}size\n{space}a{space},{space}1{space}") == [("a", 1.0)]
  expect problem_in("item,size\na,1\na{space},2") == `t.csv line 3: item "a" is listed twice`
  expect problem_in("item,size\n{space},1") == `t.csv line 2: item should be a name, not ""`
}

test "a heading is put in lower case, whatever its letters" {
  sheet = Sheet.open("t.csv", "ITEM,\u{c9}TAT", ["item"], Clue { columns: ["item"] })
  expect sheet.other_columns() == ["\u{e9}tat"]
}

test "a cell of several lines can't start with a comma or the end of its line" {
  cell = "\"{each("", "  ", "\t", "\u{a0}")}{each(", lid\n", "\n", "\r\n")}jar\""
  expect problem_in("\nitem,{cell}") == "t.csv line 2: {stray_quote_message}"
  expect problem_in("item,size,title,note\n\na,1,\"two\nlines\",{cell}")
    == "t.csv line 3: {stray_quote_message}"
}

test "any other quoted cell is read" {
  cell = each(", lid", " ", "lid,\njar", " lid\n,jar", "lid\n\n", "\"\",\njar", "\"\"\njar")
  expect sizes_in("item,size,note\na,1,\"{cell}\"") == [("a", 1.0)]
}

test "an empty row is ignored even if it has several lines" {
  empty = each("\"\n\"", ",\" \r\n \",")
  expect sizes_in("{empty}\nitem,size\n{empty}\na,1") == [("a", 1.0)]
}
