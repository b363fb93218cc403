import ./samples { site_with }
import ./survey { Survey }

test "a loop's links are named in order, from the scan to the reference" {
  site = site_with([
    "1,A,M,0,0,0,0 0 0,1",
    "2,B,A,0,0,0,0 0 0,1",
    "3,C,M,0,0,0,0 0 0,1",
    "4,D,C,0,0,0,0 0 0,1",
    "5,B,D,1,0,0,0 0 0,9",
  ])
  expect describe_loop(site, 4) == "link 2, link 1, link 3, link 4"
}

// Says what a link to the marker disagrees with, at the end of a chain of this many links.
fn loop_after(length: Int) -> Text {
  var scans = "scan,unit,axes\n", links = samples.link_columns + "X,S{length},M,1,0,0,0 0 0,99\n"
  for n in 1..=length {
    scans.add("S{n},m,RFU\n")
    links.add("{n},S{n},{if n == 1 { "M" } else { "S{n - 1}" }},0,0,0,0 0 0,1\n")
  }

  describe_loop(Site.solve(Survey.read(scans, samples.markers, links)), length)
}

fn fifty_links_from(last: Int) -> Text { List.filled_by(50, n => "link {last - n}").join(", ") }

test "a long loop names 50 links, and says where the rest are" {
  expect loop_after(50) == fifty_links_from(50)
  expect loop_after(300) == "{fifty_links_from(300)}, the used links between S250 and M"
}

test "a loop's error leaves out what the chains share" {
  site = site_with([
    "1,A,M,0,0,0,0 0 0,100",
    "2,B,A,0,0,0,0 0 0,1",
    "3,C,A,0,0,0,0 0 0,2",
    "4,D,N,0,0,0,0 0 0,30",
    "5,B,C,0,0,0,0 0 0,4",
    "6,A,B,0,0,0,0 0 0,5",
    "7,D,B,0,0,0,0 0 0,200",
    "8,M,N,0,0,0,0 0 0,6",
  ])
  expect [4, 5, 6, 7].map(number => loop_variance(site, number) / 1_000_000)
    == [16 + 1 + 4, 25 + 1, 40_000 + 900 + 1 + 10_000, 36]
}
