// Checks the links that no chain used against the positions that the chains gave.
import ./chains { Variance }
import ./loops { loop_variance }
import ./measures { Gap, gap_between }
import ./poses
import ./sites { Site }

// A link is unanchored if no chain reaches its ends, so that there's nothing to check it against.
pub type Verdict = used | agrees(Gap) | disagrees(Gap) | unanchored

// Returns a verdict for each of the survey's links. With `vet`, their errors widen the limits.
pub fn check_links(site: Site, allowed: Gap, vet: Bool = false) -> List<Verdict> {
  claim result.size == site.survey.links.size
  claim every number in 0..result.size { is_verdict_on(site, number, allowed, vet, result[number]) }

  // No link is said to disagree if its gap is within the options' limits, and only vetting lets a
  // larger one agree.
  claim every verdict in result {
    match verdict {
      :agrees(gap) => vet or (gap.shift <= allowed.shift and gap.turn <= allowed.turn)
      :disagrees(gap) => not (gap.shift <= allowed.shift and gap.turn <= allowed.turn)
      :used | :unanchored => true
    }
  }

  List.filled_by(site.survey.links.size, number => check_link(site, number, allowed, vet))
}

// A link only goes unchecked if it placed a scan, or if neither of its ends has a position.
pub spec fn is_verdict_on(
  site: Site,
  number: Int,
  allowed: Gap,
  vet: Bool,
  verdict: Verdict,
) -> Bool {
  link = site.survey.links.get(number) else return false
  if site.anchors.any(anchor => anchor?.chain.last?.edge == number) { return verdict is :used }
  match (site.anchors[link.scan], site.anchors[link.reference]) {
    (none, none) => verdict is :unanchored
    (some(scan), some(reference)) => {
      gap = gap_between(scan.pose, poses.compose(reference.pose, link.pose))
      is_within = if vet {
        is_explained(gap, allowed, loop_variance(site, number))
      } else {
        gap.shift <= allowed.shift and gap.turn <= allowed.turn
      }

      if is_within { verdict == :agrees(gap) } else { verdict == :disagrees(gap) }
    }
    else => false
  }
}

fn check_link(site: Site, number: Int, allowed: Gap, vet: Bool) -> Verdict {
  claim is_verdict_on(site, number, allowed, vet, result)

  link = site.survey.links[number]
  scan = site.anchors[link.scan] else return :unanchored
  reference = site.anchors[link.reference] else panic("a chain that reaches one end reaches both")
  if scan.chain.last?.edge == number or reference.chain.last?.edge == number { return :used }
  gap = gap_between(scan.pose, poses.compose(reference.pose, link.pose))
  if gap.shift <= allowed.shift and gap.turn <= allowed.turn { return :agrees(gap) }
  if vet and not is_conflict(gap, allowed, loop_variance(site, number)) { return :agrees(gap) }
  :disagrees(gap)
}

// Whether two routes with this gap conflict, if `variance` is the square of their combined error.
pub fn is_conflict(gap: Gap, allowed: Gap, variance: Variance) -> Bool {
  require variance >= 0
  claim result == not is_explained(gap, allowed, variance)

  // Each micrometre of error allows 0.03 of a unit, both of Millimetres and of Degrees. Comparing
  // the squares is exact, where a square root would be rounded.
  widened = 9 * variance / 10_000
  (gap.shift > allowed.shift and squared(gap.shift.units) > widened)
    or (gap.turn > allowed.turn and squared(gap.turn.units) > widened)
}

fn squared(units: Int) -> i128 { i128(units) * i128(units) }

// Whether the shift and the turn are each within the option's limit, or else within 3 mm or 0.03
// degrees for each millimetre of error.
pub spec fn is_explained(gap: Gap, allowed: Gap, variance: Int) -> Bool {
  (micrometres, microdegrees) = (gap.shift.units * 100, gap.turn.units * 1000)
  (gap.shift <= allowed.shift or micrometres * micrometres <= 3 * 3 * variance)
    and (gap.turn <= allowed.turn or microdegrees * microdegrees <= 30 * 30 * variance)
}
