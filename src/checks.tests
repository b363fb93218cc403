import ./loops { describe_loop }
import ./measures { Degrees, Millimetres }
import ./samples { site_with }

const allowed = Gap { shift: 10.0, turn: 0.1 }

// Checks a link from C to B, when the chains put C a metre to the right of B.
fn verdict_on(position: Str, rotation: Str) -> Verdict {
  site = site_with([
    "1,A,M,0,2,0,0 0 0,1",
    "2,B,A,0,1,0,0 0 0,1",
    "3,C,A,1,1,0,0 0 0,1",
    "4,C,B,{position},{rotation},5",
  ])
  verdicts = check_links(site, allowed)
  expect verdicts[..3].all(verdict => verdict is :used)
  expect describe_loop(site, 3) == "link 3, link 2"
  verdicts[3]
}

test "a link agrees up to the allowed shift and turn" {
  expect verdict_on("100,0,0", "0 0 0") == :agrees(Gap { shift: 0.0, turn: 0.0 })
  expect verdict_on("100,0.6,0.8", "0.1 0 0") == :agrees(allowed)
  expect verdict_on("100,0,0", "360 0 0") == :agrees(Gap { shift: 0.0, turn: 0.0 })
}

test "either a shift or a turn is enough to disagree" {
  expect verdict_on("101.01,0,0", "0 0 0") == :disagrees(Gap { shift: 10.1, turn: 0.0 })
  expect verdict_on("100,0,0", "0 0 -0.101") == :disagrees(Gap { shift: 0.0, turn: 0.101 })
  expect verdict_on("100,0,0", "180 0 0") == :disagrees(Gap { shift: 0.0, turn: 180.0 })
}

test "chains to different markers are checked against each other" {
  site = site_with(["1,A,M,0,2,0,0 0 0,1", "2,N,A,0,8.05,0,-90 0 0,2", "3,N,M,0,10,0,-90 0 0,1"])
  expect check_links(site, allowed)
    == [:used, :disagrees(Gap { shift: 50.0, turn: 0.0 }), :agrees(Gap { shift: 0.0, turn: 0.0 })]
  expect describe_loop(site, 1) == "link 1, marker N, marker M"
    and describe_loop(site, 2) == "marker N, marker M"
}

test "a link between unanchored scans can't be checked" {
  expect check_links(site_with(["1,A,B,0,0,0,0 0 0,1"]), allowed) == [:unanchored]
}

test "a link's gap is measured at its scan's origin" {
  // Both say that A is 5 m from N, turned 90 degrees. Seen from A, that swings N by 7 m.
  site = site_with(["1,A,N,0,5,0,0 0 0,1", "2,A,N,0,5,0,90 0 0,2", "3,N,A,5,0,0,-90 0 0,2"])
  expect check_links(site, allowed)[1..]
    == [:disagrees(Gap { shift: 0.0, turn: 90.0 }), :disagrees(Gap { shift: 7071.1, turn: 90.0 })]
}

fn conflicts(shift: Millimetres, turn: Degrees, squared_mm: Int) -> Bool {
  is_conflict(Gap { shift, turn }, allowed, squared_mm * 1_000_000)
}

test conflicts {
  15.0, 0.15, 25  => false
  15.1, 0.0, 25   => true
  0.0, 0.151, 25  => true
  10.0, 0.1, 1    => false  // The options' limits are never narrowed.
  10.1, 0.0, 1    => true
  14.6, 0.146, 24 => false  // The limits are 14.697 mm and 0.14697 degrees.
  14.7, 0.0, 24   => true
  0.0, 0.147, 24  => true
}

test "each limit is widened by itself" {
  wide = Gap { shift: 100.0, turn: 0.1 }
  expect not is_conflict(Gap { shift: 100.0, turn: 0.15 }, wide, 25_000_000)
  expect is_conflict(Gap { shift: 100.0, turn: 0.151 }, wide, 25_000_000)
}
