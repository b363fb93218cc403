// Discards each link that two other routes between its ends, its witnesses, outvote.
import ./chains { Variance }
import ./checks { is_conflict, is_explained }
import ./measures { Gap, gap_between }
import ./poses { Pose }
import ./routes { Network }
import ./sites { edges, marker_flags }
import ./survey { Discard, Link, Survey }

// Returns the survey with its outvoted links discarded.
pub fn vet(take survey: Survey, allowed: Gap) -> Survey {
  claim every name: Text { result.links_named(name) == (old survey).links_named(name) }
  claim identical(result.frames, (old survey).frames)

  // No scan loses its chain.
  claim anchored_frames(result) == anchored_frames(old survey)

  // A link is only lost if it's outvoted.
  claim every number, link in (old survey).links {
    result.links.any(kept => identical(kept, link))
      or any vote: Vote { is_outvoted(old survey, number, vote, allowed) }
  }

  anchored = anchored_frames(survey)
  votes = find_votes(survey, anchored, allowed)
  reasons: List<Discard?> = votes.map(vote => vote.map(cast => cast.reason(survey)))
  var vetted = survey
  vetted.discard(reasons)
  if anchored_frames(vetted) != anchored { panic("a witness takes a discarded link's place") }
  vetted
}

fn anchored_frames(survey: Survey) -> List<Bool> {
  chains.choose(marker_flags(survey), edges(survey)).map(chain => chain is not none)
}

// Returns the vote against each link that's outvoted, and none for each that stays.
fn find_votes(survey: Survey, anchored: [Bool], allowed: Gap) -> List<Vote?> {
  claim result.size == survey.links.size
  claim every number, vote in result {
    if vote is some(cast) { is_outvoted(survey, number, cast, allowed) }
  }

  var network = Network(marker_flags(survey), edges(survey))
  var votes: List<Vote?> = List.filled(survey.links.size, none)
  var witnesses: List<List<Size>?> = List.filled(survey.links.size, none)
  order = trial_order(survey, anchored)
  loop {
    var is_settled = true
    for number in order {
      if votes[number] is not none { continue }

      // Discarding other links can't improve on a witness, so the link would stay again.
      if witnesses[number] is some(links) and not links.any(link => network.is_closed[link]) {
        continue
      }

      match try_link(survey, number, allowed, edit network) {
        :stays(links) => witnesses[number] = links
        :outvoted(vote) => {
          votes[number] = vote
          network.close(number)
          is_settled = false
        }
      }
    }

    if is_settled { return votes }
  }
}

// The largest error comes first. The links are in order of their names, which breaks a tie.
fn trial_order(survey: Survey, anchored: [Bool]) -> List<Size> {
  numbers: List<Size> = List.filled_by(survey.links.size, number => number)
  numbers
    .filter(number => {
      link = survey.links[number]
      anchored[link.scan] and not are_markers(survey, link.scan, link.reference)
    })
    .sorted_by(number => -survey.links[number].error_micrometres)
}

fn are_markers(survey: Survey, a: Size, b: Size) -> Bool {
  survey.frames[a].fixed is not none and survey.frames[b].fixed is not none
}

// The witnesses that outvoted a link, from its scan to its reference, and its gap from the first.
data Vote { gap: Gap, first: List<Size>, second: List<Size> }

// The link conflicts with two witnesses, which don't conflict, and which share no link with it or
// with each other.
spec fn is_outvoted(survey: Survey, number: Int, vote: Vote, allowed: Gap) -> Bool {
  link = survey.links.get(number) else return false
  (first, second) =
    (sighting_along(survey, link, vote.first), sighting_along(survey, link, vote.second))
  variance = link.error_micrometres * link.error_micrometres
  vote.gap == gap_between(link.pose, first.pose)
    and not is_explained(vote.gap, allowed, variance + first.variance)
    and not is_explained(gap_between(link.pose, second.pose), allowed, variance + second.variance)
    and is_explained(
      gap_between(first.pose, second.pose),
      allowed,
      first.variance + second.variance,
    )
    and (every other in vote.first { other != number })
    and every other in vote.second { other != number and not vote.first.has(other) }
}

fn Vote.reason(self, survey: Survey) -> Discard {
  :outvoted(@gap, "outvoted by {names_of(survey, @first)} and by {names_of(survey, @second)}")
}

fn names_of(survey: Survey, route: [Size]) -> Text {
  route.map(number => "link {survey.links[number].name}").join(", ")
}

// A link that stays has the links of the witnesses that were needed to decide that.
type Outcome = stays(List<Size>) | outvoted(Vote)

fn try_link(survey: Survey, number: Size, allowed: Gap, edit network: Network) -> Outcome {
  claim if result is :outvoted(vote) { is_outvoted(survey, number, vote, allowed) }

  link = survey.links[number]
  own = Sighting { pose: link.pose, variance: link.variance() }
  first = network.best_route(link.scan, link.reference, [number]) else return :stays([])
  by_first = sighting_along(survey, link, first)
  if not own.conflicts_with(by_first, allowed) { return :stays(first) }

  second = network.best_route(link.scan, link.reference, first + [number]) else return :stays(first)
  by_second = sighting_along(survey, link, second)
  if not own.conflicts_with(by_second, allowed) or by_first.conflicts_with(by_second, allowed) {
    return :stays(first + second)
  }

  :outvoted(Vote { gap: gap_between(own.pose, by_first.pose), first, second })
}

// Where a route says that a link's scan stands, as seen from the link's reference.
data Sighting { pose: Pose, variance: Variance }

fn Sighting.conflicts_with(self, other: Sighting, allowed: Gap) -> Bool {
  is_conflict(gap_between(@pose, other.pose), allowed, @variance + other.variance)
}

// The route leads from the link's scan to its reference.
fn sighting_along(survey: Survey, link: Link, route: [Size]) -> Sighting {
  var frame = link.scan, pose = Pose.identity(), variance: Variance = 0
  for number in route {
    step = survey.links[number]
    (near, far, across) = if step.scan == frame or are_markers(survey, step.scan, frame) {
      (step.scan, step.reference, step.pose)
    } else {
      (step.reference, step.scan, step.pose.inverse())
    }

    pose = poses.compose(across, seen_from(survey, near, frame, pose))
    frame = far
    variance += step.variance()
  }

  Sighting { pose: seen_from(survey, link.reference, frame, pose), variance }
}

// Takes a pose in `frame` to `viewer`, which is either that frame or, like it, a marker.
fn seen_from(survey: Survey, viewer: Size, frame: Size, pose: Pose) -> Pose {
  if viewer == frame { return pose }
  (some(to), some(from)) = (survey.frames[viewer].fixed, survey.frames[frame].fixed)
    else panic("a route only passes between markers without a link")
  poses.compose(poses.compose(to.inverse(), from), pose)
}
