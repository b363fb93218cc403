// An unused link closes a loop with the chains of its two ends. This walks that loop, to add up its
// error, or to put it into words.
import ./chains { Chain, Step, Variance }
import ./sites { Site }

// The variance of an unused link and the rest of its loop, without what its ends' chains share.
pub fn loop_variance(site: Site, number: Int) -> Variance {
  link = site.survey.links[number]
  var ends = [link.scan, link.reference], variance = link.variance()
  while step_back(site, ends) is some((side, step)) {
    variance += site.survey.links[step.edge].variance()
    ends[side] = step.previous
  }

  variance
}

// Says what a link disagrees with. The mistake is in the link, or in something that this names.
pub fn describe_loop(site: Site, number: Int) -> Text {
  link = site.survey.links[number]
  var names = name_used_links(site, number)
  markers = [link.scan, link.reference].map(frame => chain_of(site, frame).marker)
  if markers[0] != markers[1] {
    names.append(markers.map(marker => "marker {site.survey.frames[marker].name}"))
  }

  names.join(", ")
}

// One wrong link can be in the loop of every later scan, and naming each loop in full would make
// the archive grow as the square of the survey.
const max_named_links = 50

// Names the used links that an unused one was checked against, in order from its scan to its
// reference. Whatever the two chains share is left out, since it can't cause a disagreement.
fn name_used_links(site: Site, number: Int) -> List<Text> {
  (links, frames) = (site.survey.links, site.survey.frames)
  var ends = [links[number].scan, links[number].reference], routes = [List<Text>(), List<Text>()]
  while step_back(site, ends) is some((side, step)) {
    if routes[0].size + routes[1].size == max_named_links {
      routes[0].push("the used links between {frames[ends[0]].name} and {frames[ends[1]].name}")
      break
    }

    routes[side].push("link {links[step.edge].name}")
    ends[side] = step.previous
  }

  routes[0] + routes[1].reversed()
}

// Says which of two frames has the longer chain, and gives that chain's last step. Returns none
// once the chains have met, or have ended at different markers.
fn step_back(site: Site, ends: [Size; 2]) -> (Int, Step)? {
  if ends[0] == ends[1] { return none }
  side = if chain_of(site, ends[0]).length >= chain_of(site, ends[1]).length { 0 } else { 1 }
  (side, try chain_of(site, ends[side]).last)
}

fn chain_of(site: Site, frame: Int) -> Chain {
  site.anchors[frame]?.chain else panic("a checked link and its chains are anchored")
}
