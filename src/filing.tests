import vectors { vec3 }
import ./annotations { Annotations }
import ./samples { chamber_table, site_with }
import ./sheets

const margin: Millimetres = 50.0

// The scans A and B both stand at the corner of the hall, and C is unanchored.
fn filing_of(rows: Str) -> Filing {
  site = site_with(["1,A,N,0,0,0,0 0 0,1", "2,B,A,0,0,0,0 0 0,1"])
  notes = Annotations.read("annotation,scan,x,y,z\n{rows}", site.survey)
  file_all(notes.all, site, chambers.read_chambers(chamber_table), margin)
}

fn filed_at(point: Str) -> (Str, Boundary?)? {
  filed = try filing_of("n,A,{point}").filed.first()
  (["crypt", "hall", "pit"][filed.home.chamber], filed.boundary(margin))
}

test "an annotation's point is in its scan's unit and axes" {
  expect filing_of("n,B,100,150,200").filed[0].position == vec3(111.0, 202.0, 11.5)
}

test "an annotation is filed in the chamber that it's in" {
  expect filed_at("2,2,1") == ("hall", none)
  expect filed_at("6,2,1") == ("crypt", none)
  expect filed_at("2,2,-3") == ("pit", none)
}

test "the margin reaches the same distance to each side of a wall" {
  expect filed_at("0.0501,2,1") == ("hall", none)
  expect filed_at(each("0.05,2,1", "0,2,1", "2,2,2.95")) == ("hall", :just_inside)
  expect filed_at(each("-0.0001,2,1", "-0.05,2,1", "2,2,-0.05")) == ("hall", :just_outside)
  expect filed_at(each("-0.0501,2,1", "-0.04,-0.04,1")) is none
}

test "near a shared wall the deeper chamber wins, and on it the first by name" {
  expect filed_at("3.99,2,1") == ("hall", :between)
  expect filed_at(each("4,2,1", "4.01,2,1")) == ("crypt", :between)
}

test "an annotation that can't be filed says why" {
  filing = filing_of("1,Z,1,1,1\n2,A,1,,1\n3,C,1,1,1\n4,A,2,2,-0.5")
  expect filing.filed.is_empty()
  expect filing.unplaced.map(each => each.reason) == [
    :unknown_scan,
    :no_coordinates,
    :unanchored_scan,
    :outside_chambers(vec3(112.0, 202.0, 9.5)),
  ]
}

test "a coordinate that isn't a number is refused" {
  expect filing_of("n,A,1,one,1") fails sheets.Invalid { .. }
}

// Files a point of the site among these chambers, and returns the names of its home and its others.
fn filed_among(rows: [Str], point: Point, chosen: Str = "") -> (Text, Text) {
  rooms = chambers.read_chambers("chamber,floor,ceiling,outline\n" + rows.join("\n"))
  var nested = Nesting(rooms, margin)
  one = file_one(0, point, chosen, edit nested) else panic("the point is near a chamber")
  (rooms[one.home.chamber].name, one.others.map(other => rooms[other.chamber].name).join(" "))
}

const hall = "hall,0,4,0 0; 10 0; 10 6; 0 6"
const shrine = "shrine,0,2.7,3 1.5; 8 1.5; 8 4.8; 3 4.8"

test "a chamber inside another takes the annotations that are in it or near it" {
  expect filed_among([hall, shrine], vec3(each(5.0, 3.0, 2.95), 3.0, 1.0)).0 == "shrine"
  expect filed_among([hall, shrine], vec3(2.9499, 3.0, 1.0)).0 == "hall"
}

// The chest is inside the niche, and the niche inside the hall. The chest sticks out of the hall by
// 80 mm, so it isn't inside that.
const niche = "niche,1,3,8 1; 10.04 1; 10.04 4; 8 4"
const chest = "chest,1,2,9 2; 10.08 2; 10.08 3; 9 3"

test "a chamber gives way even to one that gives way itself" {
  expect filed_among([hall, niche, chest], vec3(9.2, 2.5, 1.5)).0 == "chest"
  expect filed_among([hall, chest], vec3(9.2, 2.5, 1.5)).0 == "hall"
}

test "a chamber that only overlaps competes with the hall, and not with the hall's shrine" {
  pit = "pit,-1,1,2 2; 4 2; 4 4; 2 4"
  expect filed_among([hall, shrine, pit], vec3(3.1, 3.0, 0.4999)).0 == "pit"
  expect filed_among([hall, shrine, pit], vec3(each(3.1, 3.9), 3.0, each(0.5, 0.6))).0 == "shrine"
}

test "an annotation moves inward a step at a time, and a tie at any step goes to the first by name" {
  rooms = [
    hall,
    "east,0,2,5 2; 7 2; 7 4; 5 4",
    "west,0,2,3 2; 5 2; 5 4; 3 4",
    "vase,0,2,5.04 2.5; 6 2.5; 6 3.5; 5.04 3.5",
    "jar,0,2,4 2.5; 4.99 2.5; 4.99 3.5; 4 3.5",
  ]
  expect filed_among(rooms, vec3(each(5.0, 5.01), 3.0, 1.0)) == ("vase", "east hall jar west")
  expect filed_among(rooms, vec3(4.9999, 3.0, 1.0)) == ("jar", "east hall vase west")
}

test "a chamber is left out by any that's inside it, wherever the annotation is filed" {
  pit = "pit,-1,1,2 2; 4 2; 4 4; 2 4"
  expect filed_among([hall, shrine, pit], vec3(3.1, 3.0, 0.4)) == ("pit", "shrine")
  expect filed_among([hall, shrine, pit], vec3(3.05, 3.0, 0.4)) == ("pit", "hall shrine")
  expect filed_among([hall, shrine, pit], vec3(3.1, 3.0, 0.5)) == ("shrine", "pit")
  expect filed_among([hall, shrine, pit], vec3(3.05, 3.0, 0.5)) == ("shrine", "hall pit")
}

test "a chamber isn't left out by one that's only inside a third" {
  expect filed_among([hall, niche, chest], vec3(9.2, 2.5, 1.5)) == ("chest", "")
  expect filed_among([hall, niche, chest], vec3(9.97, 2.5, 1.5)) == ("chest", "")
  expect filed_among([hall, niche, chest], vec3(9.99, 2.5, 1.5)) == ("chest", "hall")
}

test "a chosen chamber wins over a deeper one, from as far away as the margin" {
  annexe = "annexe,0,4,10 0; 13 0; 13 6; 10 6"
  expect filed_among([hall, annexe], vec3(each(9.95, 9.98), 3.0, 1.0), "annexe")
    == ("annexe", "hall")
  expect filed_among([hall, annexe], vec3(10.0, 3.0, 1.0), "hall") == ("hall", "annexe")
  expect filed_among([hall, annexe], vec3(9.9499, 3.0, 1.0), "annexe") == ("hall", "")
}

test "a choice never takes an annotation from a chamber that's inside the chosen one" {
  expect filed_among([hall, shrine], vec3(each(5.0, 3.0, 2.95), 3.0, 1.0), "hall").0 == "shrine"
  expect filed_among([hall, shrine], vec3(2.9499, 3.0, 1.0), "hall").0 == "hall"
}

test "a chosen chamber may overlap an inner one, and the same others are left out" {
  pit = "pit,-1,1,2 2; 4 2; 4 4; 2 4"
  expect filed_among([hall, shrine, pit], vec3(3.9, 3.0, 0.5), "pit") == ("pit", "shrine")
  expect filed_among([hall, shrine, pit], vec3(3.05, 3.0, each(0.4, 0.5)), "shrine")
    == ("shrine", "hall pit")
}
