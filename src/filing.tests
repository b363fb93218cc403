import vectors { vec3 }
import ./annotations { Annotations }
import ./samples { chamber_table, site_with }
import ./sheets

const margin: Millimetres = 50.0

// The scans A and B both stand at the corner of the hall, and C is unanchored.
fn filing_of(rows: Str) -> Filing {
  site = site_with(["1,A,N,0,0,0,0 0 0,1", "2,B,A,0,0,0,0 0 0,1"])
  notes = Annotations.read("annotation,scan,x,y,z\n{rows}", site.survey)
  file_all(notes.all, site, chambers.read_chambers(chamber_table), margin)
}

fn filed_at(point: Str) -> (Str, Boundary?)? {
  filed = try filing_of("n,A,{point}").filed.first()
  (["crypt", "hall", "pit"][filed.home.chamber], filed.boundary(margin))
}

test "an annotation's point is in its scan's unit and axes" {
  expect filing_of("n,B,100,150,200").filed[0].position == vec3(111.0, 202.0, 11.5)
}

test "an annotation is filed in the chamber that it's in" {
  expect filed_at("2,2,1") == ("hall", none)
  expect filed_at("6,2,1") == ("crypt", none)
  expect filed_at("2,2,-3") == ("pit", none)
}

test "the margin reaches the same distance to each side of a wall" {
  expect filed_at("0.0501,2,1") == ("hall", none)
  expect filed_at(each("0.05,2,1", "0,2,1", "2,2,2.95")) == ("hall", :just_inside)
  expect filed_at(each("-0.0001,2,1", "-0.05,2,1", "2,2,-0.05")) == ("hall", :just_outside)
  expect filed_at(each("-0.0501,2,1", "-0.04,-0.04,1")) is none
}

test "near a shared wall the deeper chamber wins, and on it the first by name" {
  expect filed_at("3.99,2,1") == ("hall", :between)
  expect filed_at(each("4,2,1", "4.01,2,1")) == ("crypt", :between)
}

test "an annotation that can't be filed says why" {
  filing = filing_of("1,Z,1,1,1\n2,A,1,,1\n3,C,1,1,1\n4,A,2,2,-0.5")
  expect filing.filed.is_empty()
  expect filing.unplaced.map(each => each.reason) == [
    :unknown_scan,
    :no_coordinates,
    :unanchored_scan,
    :outside_chambers(vec3(112.0, 202.0, 9.5)),
  ]
}

test "a coordinate that isn't a number is refused" {
  expect filing_of("n,A,1,one,1") fails sheets.Invalid { .. }
}
