import ./samples { link_columns, stray_quote_message }

const scans = "scan,unit,axes\nS2,m,RFU\nS1,cm,RUF\n"
const markers = "marker,east,north,up,heading\nM,10,20,30,90\n"

fn with_link(link: Str) -> Survey { Survey.read(scans, markers, link_columns + link) }

fn rejection_of(link: Str) -> Rejection? { with_link(link).rejected.first()?.reason }

fn problem_in(scan: Str = "", marker: Str = "", link: Str = "") -> Text {
  _ = Survey.read(scans + scan, markers + marker, link_columns + link) catch e { return e.message }
  "no problem"
}

test "a link's position is in its reference's unit and axes" {
  link = with_link("L,S2,S1,100,300,200,0 0 0,1.5").links[0]
  expect link.pose.at == vec3(1.0, 2.0, 3.0) and link.error_micrometres == 1500
  expect link.scan == 2 and link.reference == 1
}

test "a link that doesn't join two known frames is rejected" {
  expect rejection_of("L,S9,S1,0,0,0,0 0 0,1") == :unknown_name("S9")
  expect rejection_of("L,S1,m,0,0,0,0 0 0,1") == :unknown_name("m")
  expect rejection_of("L,S1,S1,0,0,0,0 0 0,1") == :joins_itself
}

test "a matrix takes the scan's own axes to its reference's" {
  // Both say that S1, whose y is up, is turned 90 degrees to the right of S2.
  links = with_link("A,S1,S2,0,0,0,90 0 0,1\nB,S1,S2,0,0,0,0 0 1 -1 0 0 0 1 0,1").links
  point = vec3(1.0, 2.0, 3.0)
  expect (links[0].pose.turn.rotate(point) - links[1].pose.turn.rotate(point)).length() < 1e-12
}

test "a matrix that would mirror its scan is rejected" {
  expect rejection_of("L,S2,M,0,0,0,1 0 0 0 1 0 0 0 -1,1") == :mirrors
  expect rejection_of("L,S2,M,0,0,0,1 0 0 0 1 0 0 0 1,1") is none

  // S1 is left-handed and M is right-handed, so here it's the identity that mirrors.
  expect rejection_of("L,S1,M,0,0,0,1 0 0 0 1 0 0 0 1,1") == :mirrors
}

test "a matrix may be rounded, but may not stretch or shear" {
  expect rejection_of("L,S2,M,0,0,0,0.7071 -0.7071 0 0.7071 0.7071 0 0 0 1,1") is none
  matrix = each(
    "1.01 0 0 0 1 0 0 0 1",
    "1 0.01 0 0 1 0 0 0 1",
    "0 0 0 0 0 0 0 0 0",
    "1e308 1e308 0 -1e308 1e308 0 0 0 1e308",
  )
  expect rejection_of("L,S2,M,0,0,0,{matrix},1") == :distorts
}

test "a unit or axes are never guessed" {
  expect problem_in(scan: "S3,,RFU")
    == `scans.csv line 4: unit should be m, cm, mm, ft or in, not ""`
  expect problem_in(scan: "S3,m,XYZ").starts_with("scans.csv line 4: axes should be")
}

test "a marker needs its own name, a position in range and a heading" {
  expect problem_in(marker: "S1,0,0,0,0") == `markers.csv line 3: "S1" is also the name of a scan`
  expect problem_in(marker: "N,0,1e8,0,0") == "markers.csv line 3: a coordinate is beyond 10,000 km"
  expect problem_in(marker: "N,0,0,0,400").starts_with("markers.csv line 3: heading should be")
}

test "a link needs a rotation and an error" {
  rotation = each("", "90", "0 0 x", "0 0 361", "0 0 0 1")
  expect problem_in(link: "L,S1,M,0,0,0,{rotation},1").starts_with("links.csv line 2: rotation")
  error = each("", "0", "-1", "1e300")
  expect problem_in(link: "L,S1,M,0,0,0,0 0 0,{error}").starts_with("links.csv line 2: error_mm")
}

fn all_axes() -> List<Text> {
  orders = ["RFU", "RUF", "FRU", "FUR", "URF", "UFR"]
  var all: List<Text> = orders.map(order => "{order}")
  for (letter, opposite) in [("R", "L"), ("F", "B"), ("U", "D")] {
    all.append(all.map(axes => axes.replace(letter, opposite)))
  }

  all
}

// Writes the matrix between two frames that face the same way. With `up: -1`, it's their mirror.
fn aligned(scan: Str, reference: Str, up: Int) -> Text {
  var numbers = List<Text>()
  for row in reference.bytes {
    for column in scan.bytes {
      is_parallel = ["RL", "FB", "UD"].any(line => line.bytes.has(row) and line.bytes.has(column))
      sign = if row == column { 1 } else if is_parallel { -1 } else { 0 }
      numbers.push("{if row is 'U' | 'D' { sign * up } else { sign }}")
    }
  }

  numbers.join(" ")
}

test "between any two sets of axes, a true matrix is kept and its mirror is rejected" {
  table = "scan,unit,axes\n" + all_axes().map(axes => "{axes},m,{axes}\n").join("")
  scan = each(all_axes())
  var links: Text = link_columns
  for reference in all_axes() {
    links.add("true {reference},S,{reference},0,0,0,{aligned(scan, reference, 1)},1\n")
    links.add("mirror {reference},S,{reference},0,0,0,{aligned(scan, reference, -1)},1\n")
  }

  survey = Survey.read("{table}S,m,{scan}", markers, links)
  expect survey.links.size == 48 and survey.rejected.size == 48
  expect survey.rejected.all(link => link.name.starts_with("mirror") and link.reason is :mirrors)
  expect survey.links.all(link => link.pose.turn.rotate(vec3(1.0, 2.0, 3.0)) == vec3(1.0, 2.0, 3.0))
}

test "a matrix within 0.001 of a rotation is kept, and one over 0.004 away is rejected" {
  (at, sign) = (each(0..9), each(1.0, -1.0))
  (error, rejection) = each((0.00099, none), (0.0058, some(Rejection.distorts)))
  var numbers = [0.6, -0.8, 0.0, 0.8, 0.6, 0.0, 0.0, 0.0, 1.0]

  // A turn can take up part of one number's error, but at least 1 / sqrt(2) of it is left.
  numbers[at] += sign * error
  expect rejection_of("L,S2,M,0,0,0,{numbers.map(number => "{number}").join(" ")},1") == rejection
}

test "any rotation that's written to three places is kept, and barely turned" (angles: [i16; 3]) {
  turn = poses.rotation_from_angles(F64(angles[0]), F64(angles[1]), F64(angles[2]))
  rows = Mat3.from_quat(turn).transpose()
  numbers = [rows.x, rows.y, rows.z].map(
    row => "{row.x.to_fixed(3)} {row.y.to_fixed(3)} {row.z.to_fixed(3)}"
  )
  links = with_link("L,S2,M,0,0,0,{numbers.join(" ")},1").links
  expect links.size == 1
  expect turn.inverse().times(links[0].pose.turn).to_rotation_vector().length() < 0.002
}

fn with_reasons(links: Str) -> Survey {
  Survey.read(scans, markers, link_columns.replace("\n", ", Discard_Reason\n") + links)
}

test "a discarded link is never rejected, and its numbers aren't read" {
  link = each(
    "L,S9,S1,0,0,0,0 0 0,1",
    "L,S1,S1,0,0,0,0 0 0,1",
    "L,S2,M,0,0,0,1 0 0 0 1 0 0 0 -1,1",
    "L,S2,M,?,1e99,,north,-1",
  )
  survey = with_reasons("{link},\u{a0}Lost ")
  expect survey.links.is_empty() and survey.rejected.is_empty()
  expect survey.discarded.map(each => each.reason) == [:by_hand("Lost")]
}

test "a reason of only spaces discards nothing" {
  expect with_reasons("L,S2,M,0,0,0,0 0 0,1,{each("", "  ", "\u{a0}")}").links.size == 1
}

test "a discarded link still needs its own name" {
  expect with_reasons("L,S2,M,0,0,0,0 0 0,1,\nL,,,,,,,,Lost") fails sheets.Invalid {
    message: `links.csv line 3: link "L" is listed twice`,
  }
}

test "a reason may have several lines" {
  expect with_reasons("L,S1,M,?,?,?,?,?,\"Lost,\nwith 1, 2, 3\"").discarded.size == 1
}

test "ditto marks for a reason don't merge their rows, whatever their numbers are" {
  numbers = [",,,,", "0,0,0,0 0 0,1", "?,?,?,?,?"]
  links = "A,S1,M,,,,,,Lost\nB,S1,M,{each(numbers)},\"\nC,S2,M,{each(numbers)},\"\n"
  expect with_reasons(links) fails sheets.Invalid {
    message: "links.csv line 3: {stray_quote_message}",
  }
}

test "a reason whose quote is left open doesn't hide the next link" {
  links = "A,S1,M,?,?,?,?,?,\"Lost\nB,S2,M,?,?,?,?,?,Out by 2\"\n"
  expect with_reasons(links) fails sheets.Invalid {
    message: "links.csv line 2: {stray_quote_message}",
  }
}

test "a discarded link's bad name is reported before its open quote, unless its numbers fit" {
  expect with_reasons(
    ",S1,M,?,?,?,?,?,\"Lost\nB,S2,M,?,?,?,?,?,Out by 2\"\n"
  ) fails sheets.Invalid { message: `links.csv line 2: link should be a name, not ""` }

  expect with_reasons(
    ",S1,M,0,0,0,?,?,\"Lost\nB,S2,M,0,0,0,?,?,Out by 2\"\n"
  ) fails sheets.Invalid { message: "links.csv line 2: {stray_quote_message}" }
}
