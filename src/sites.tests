import vectors { vec3 }
import ./conventions { Point }
import ./samples { site_with }

fn Site.anchor_of(self, name: Str) -> Anchor? { @anchors[try @survey.find(name)] }

// Returns the site position of the point that's a metre in front of the scan.
fn Site.ahead_of(self, name: Str) -> Point? {
  @anchor_of(name).map(anchor => anchor.placement.locate(vec3(0.0, 1.0, 0.0)))
}

test "a chain passes through scans of different conventions" {
  site = site_with(["1,C,B,0,-50,300,0 0 0,4", "2,B,M,0,2,0,90 0 0,3"])
  expect site.ahead_of("B") == vec3(102.0, 199.0, 10.0)
  expect site.ahead_of("C") == vec3(102.0, 196.0, 9.5)
  expect site.anchor_of("C").map(anchor => anchor.error_mm()) == 5.0
}

test "a link is followed backward to a scan that saw the marker" {
  site = site_with(["1,N,A,0,5,0,90 0 0,1"])
  expect site.ahead_of("A") == vec3(114.0, 200.0, 10.0)
}

test "the better marker places the scan" {
  site = site_with(["1,A,M,0,0,0,0 0 0,3", "2,A,N,0,0,0,0 0 0,2"])
  expect site.ahead_of("A") == vec3(110.0, 201.0, 10.0)
}

test "scans that don't reach a marker have no position" {
  site = site_with(["1,A,M,0,0,0,0 0 0,1", "2,B,C,0,0,0,0 0 0,1", "3,C,X,0,0,0,0 0 0,1"])
  expect site.anchor_of(each("B", "C", "D")) is none
}

test "a chain that leaves the range is refused" {
  expect site_with(["1,A,M,0,9e6,0,0 0 0,1", "2,B,A,0,9e6,0,0 0 0,1"]) fails Invalid {
    message: `links.csv: the chain to "B" ends beyond 10,000 km`,
  }
}

test "a marker stays where it was put, however good a link that says otherwise" {
  site = site_with(["1,N,M,5,5,5,45 0 0,0.001", "2,A,M,0,0,0,0 0 0,1", "3,M,A,7,7,7,0 0 0,1"])
  expect site.ahead_of("M") == vec3(101.0, 200.0, 10.0)
  expect site.ahead_of("N") == vec3(110.0, 201.0, 10.0)
}

test "errors add up as squares, and a tie goes to the link whose name sorts first" {
  two_steps = ["1,A,N,0,1,0,0 0 0,3", "2,D,A,0,1,0,0 0 0,4"]
  expect site_with(two_steps + ["3,D,N,0,7,0,0 0 0,5.001"]).ahead_of("D")?.y == 203.0
  expect site_with(two_steps + ["3,D,N,0,7,0,0 0 0,5"]).ahead_of("D")?.y == 208.0
  expect site_with(["b,A,N,0,1,0,0 0 0,1", "a,A,N,0,2,0,0 0 0,1"]).ahead_of("A")?.y == 203.0
}
