// Checks the links that no chain used against the positions that the chains gave.
import ./chains { Chain, Step, Variance }
import ./measures { Gap, gap_between }
import ./poses
import ./sites { Site }

// A link is unanchored if no chain reaches its ends, so that there's nothing to check it against.
pub type Verdict = used | agrees(Gap) | disagrees(Gap) | unanchored

// Returns a verdict for each of the survey's links. With `vet`, their errors widen the limits.
pub fn check_links(site: Site, allowed: Gap, vet: Bool = false) -> List<Verdict> {
  claim result.size == site.survey.links.size
  claim every number in 0..result.size { is_verdict_on(site, number, allowed, vet, result[number]) }

  // No link is said to disagree if its gap is within the options' limits, and only vetting lets a
  // larger one agree.
  claim every verdict in result {
    match verdict {
      :agrees(gap) => vet or (gap.shift <= allowed.shift and gap.turn <= allowed.turn)
      :disagrees(gap) => not (gap.shift <= allowed.shift and gap.turn <= allowed.turn)
      :used | :unanchored => true
    }
  }

  List.filled_by(site.survey.links.size, number => check_link(site, number, allowed, vet))
}

// A link only goes unchecked if it placed a scan, or if neither of its ends has a position.
pub spec fn is_verdict_on(
  site: Site,
  number: Int,
  allowed: Gap,
  vet: Bool,
  verdict: Verdict,
) -> Bool {
  link = site.survey.links.get(number) else return false
  if site.anchors.any(anchor => anchor?.chain.last?.edge == number) { return verdict is :used }
  match (site.anchors[link.scan], site.anchors[link.reference]) {
    (none, none) => verdict is :unanchored
    (some(scan), some(reference)) => {
      gap = gap_between(scan.pose, poses.compose(reference.pose, link.pose))
      is_within = if vet {
        is_explained(gap, allowed, loop_variance(site, number))
      } else {
        gap.shift <= allowed.shift and gap.turn <= allowed.turn
      }

      if is_within { verdict == :agrees(gap) } else { verdict == :disagrees(gap) }
    }
    else => false
  }
}

fn check_link(site: Site, number: Int, allowed: Gap, vet: Bool) -> Verdict {
  claim is_verdict_on(site, number, allowed, vet, result)

  link = site.survey.links[number]
  scan = site.anchors[link.scan] else return :unanchored
  reference = site.anchors[link.reference] else panic("a chain that reaches one end reaches both")
  if scan.chain.last?.edge == number or reference.chain.last?.edge == number { return :used }
  gap = gap_between(scan.pose, poses.compose(reference.pose, link.pose))
  if gap.shift <= allowed.shift and gap.turn <= allowed.turn { return :agrees(gap) }
  if vet and not is_conflict(gap, allowed, loop_variance(site, number)) { return :agrees(gap) }
  :disagrees(gap)
}

// Whether two routes with this gap conflict, if `variance` is the square of their combined error.
pub fn is_conflict(gap: Gap, allowed: Gap, variance: Variance) -> Bool {
  require variance >= 0
  claim result == not is_explained(gap, allowed, variance)

  // Each micrometre of error allows 0.03 of a unit, both of Millimetres and of Degrees. Comparing
  // the squares is exact, where a square root would be rounded.
  widened = 9 * variance / 10_000
  (gap.shift > allowed.shift and squared(gap.shift.units) > widened)
    or (gap.turn > allowed.turn and squared(gap.turn.units) > widened)
}

fn squared(units: Int) -> i128 { i128(units) * i128(units) }

// Whether the shift and the turn are each within the option's limit, or else within 3 mm or 0.03
// degrees for each millimetre of error.
pub spec fn is_explained(gap: Gap, allowed: Gap, variance: Int) -> Bool {
  (micrometres, microdegrees) = (gap.shift.units * 100, gap.turn.units * 1000)
  (gap.shift <= allowed.shift or micrometres * micrometres <= 3 * 3 * variance)
    and (gap.turn <= allowed.turn or microdegrees * microdegrees <= 30 * 30 * variance)
}

// The variance of an unused link and the rest of its loop, without what its ends' chains share.
fn loop_variance(site: Site, number: Int) -> Variance {
  link = site.survey.links[number]
  var ends = [link.scan, link.reference], variance = link.variance()
  while step_back(site, ends) is some((side, step)) {
    variance += site.survey.links[step.edge].variance()
    ends[side] = step.previous
  }

  variance
}

// Says what a link disagrees with. The mistake is in the link, or in something that this names.
pub fn rival(site: Site, number: Int) -> Text {
  link = site.survey.links[number]
  var names = other_route(site, number)
  markers = [link.scan, link.reference].map(frame => chain_of(site, frame).marker)
  if markers[0] != markers[1] {
    names.append(markers.map(marker => "marker {site.survey.frames[marker].name}"))
  }

  names.join(", ")
}

// One wrong link can be in the loop of every later scan, and naming each loop in full would make
// the archive grow as the square of the survey.
const max_named_links = 50

// Names the used links that an unused one was checked against, in order from its scan to its
// reference. Whatever the two chains share is left out, since it can't cause a disagreement.
fn other_route(site: Site, number: Int) -> List<Text> {
  (links, frames) = (site.survey.links, site.survey.frames)
  var ends = [links[number].scan, links[number].reference], routes = [List<Text>(), List<Text>()]
  while step_back(site, ends) is some((side, step)) {
    if routes[0].size + routes[1].size == max_named_links {
      routes[0].push("the used links between {frames[ends[0]].name} and {frames[ends[1]].name}")
      break
    }

    routes[side].push("link {links[step.edge].name}")
    ends[side] = step.previous
  }

  routes[0] + routes[1].reversed()
}

// Says which of two frames has the longer chain, and gives that chain's last step. Returns none
// once the chains have met, or have ended at different markers.
fn step_back(site: Site, ends: [Size; 2]) -> (Int, Step)? {
  if ends[0] == ends[1] { return none }
  side = if chain_of(site, ends[0]).length >= chain_of(site, ends[1]).length { 0 } else { 1 }
  (side, try chain_of(site, ends[side]).last)
}

fn chain_of(site: Site, frame: Int) -> Chain {
  site.anchors[frame]?.chain else panic("a checked link and its chains are anchored")
}
