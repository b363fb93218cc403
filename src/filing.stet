// Gives each annotation a site position and a chamber, or a reason why it has none.
part proofs/filing_rules, proofs/filing

import ./annotations { Annotation, Source }
import ./chambers { Chamber, depth_if_near }
import ./conventions { Point }
import ./measures { Millimetres }
import ./nesting { Nesting, holds }
import ./sites { Site }

// A chamber that a point is in, or within the margin of. The depth is negative outside it.
pub data Nearby { chamber: Size, depth: Millimetres }

// `annotation` is an index into the annotations. `others` are the other chambers to report.
pub data Filed {
  annotation: Size,
  position: Point,
  home: Nearby,
  others: List<Nearby>,
  choice: Choice,
}

// What became of the team's choice of chamber.
pub type Choice = not_made | followed(Nearby) | refused(Refusal)

// `outer` is the chosen chamber, and `inner` is one inside it that the annotation is in or near.
pub type Refusal = unknown_chamber | too_far | gives_way(outer: Size, inner: Size)

pub data Unplaced { annotation: Size, reason: Reason }
pub type Reason = unknown_scan | no_coordinates | unanchored_scan | outside_chambers(Point)

pub fn Reason.text(self) -> Text {
  match self {
    :unknown_scan => "unknown scan"
    :no_coordinates => "missing coordinates"
    :unanchored_scan => "unanchored scan"
    :outside_chambers(_) => "outside every chamber"
  }
}

// `filed` is in order of the chambers.
pub data Filing { filed: List<Filed>, unplaced: List<Unplaced> }

pub fn file_all(all: [Annotation], site: Site, rooms: [Chamber], margin: Millimetres) -> Filing {
  // Every annotation is filed once or listed once as unplaced, and nothing else is.
  claim every number in 0..all.size { times_listed(result.filed, result.unplaced, number) == 1 }
  claim result.filed.size + result.unplaced.size == all.size
  claim every name: Text {
    times_named(all, result.filed, result.unplaced, name) == all.count(each => each.name == name)
  }

  // The only position that an annotation can have is the one that its scan's anchor gives it.
  claim every one in result.filed { is_position_of(all, site, one.annotation, one.position) }
  claim every one in result.unplaced {
    if one.reason is :outside_chambers(at) { is_position_of(all, site, one.annotation, at) }
  }

  // An annotation is only unplaced for a reason that's true, and otherwise is in the right chamber.
  claim every one in result.unplaced { is_true_reason(all, site, rooms, margin, one) }
  claim every one in result.filed { is_rightly_filed(all, rooms, margin, one) }
  claim every at in 1..result.filed.size {
    result.filed[at - 1].home.chamber <= result.filed[at].home.chamber
  }

  var filed = List<Filed>(), unplaced = List<Unplaced>(), nested = Nesting(rooms, margin)
  for annotation, each in all {
    invariant identical(nested.rooms, rooms) and nested.margin == margin
    invariant every one in filed { is_rightly_filed(all, rooms, margin, one) }
    invariant every number in 0..all.size {
      times_listed(filed, unplaced, number) == if number < annotation { 1 } else { 0 }
    }

    invariant every name: Text {
      times_named(all, filed, unplaced, name) == all[..annotation].count(done => done.name == name)
    }

    match locate(each.source, site) {
      :nowhere(reason) => unplaced.push(Unplaced { annotation, reason })
      :at(position) => {
        if file_one(annotation, position, each.chosen, edit nested) is some(one) {
          filed.push(one)
        } else {
          unplaced.push(Unplaced { annotation, reason: :outside_chambers(position) })
        }
      }
    }
  }

  spec unsorted = filed
  filed.sort_by(each => each.home.chamber)
  proof permutation_all(filed, unsorted, one => is_rightly_filed(all, rooms, margin, one))
  Filing { filed, unplaced }
}

type Location = at(Point) | nowhere(Reason)

fn locate(source: Source, site: Site) -> Location {
  match source {
    :unknown_scan => :nowhere(:unknown_scan)
    :no_coordinates => :nowhere(:no_coordinates)
    :point(frame, point) => {
      anchor = site.anchors[frame] else return :nowhere(:unanchored_scan)
      :at(anchor.placement.locate(point))
    }
  }
}

fn file_one(annotation: Size, position: Point, chosen: Str, edit nested: Nesting) -> Filed? {
  claim identical(nested.rooms, old nested.rooms), nested.margin == old nested.margin
  claim if result is some(one) {
    one.annotation == annotation
      and identical(one.position, position)
      and is_in_right_chamber(nested.rooms, nested.margin, chosen, one)
      and is_true_outcome(nested.rooms, nested.margin, chosen, position, one.home, one.choice)
  } else {
    every room in nested.rooms { depth_if_near(room, position, nested.margin) is none }
  }

  nearby = chambers_near(position, nested.rooms, nested.margin)
  if nearby.is_empty() { return none }
  prove are_candidates(nested.rooms, nested.margin, position, nearby)

  // This path is only for speed. Most annotations have one candidate, which can't give way, and
  // `look_into` would compare it with every chamber of the survey for nothing.
  if nearby is [only] {
    prove is_way_inward(nested.rooms, nested.margin, position, Way { steps: [only] })
    choice = judge_choice(chosen, nearby, proof_only(position), nested)
    return Filed { annotation, position, home: only, others: [], choice }
  }

  for near in nearby { nested.look_into(near.chamber) }
  choice = judge_choice(chosen, nearby, proof_only(position), nested)
  home = match choice {
    :followed(near) => near
    :not_made | :refused(_) => move_inward(nearby, proof_only(position), nested)
  }

  others = others_to_name(home, nearby, proof_only(position), nested)
  Filed { annotation, position, home, others, choice }
}

fn chambers_near(position: Point, rooms: [Chamber], margin: Millimetres) -> List<Nearby> {
  claim every near in result { is_measured(rooms, margin, position, near) }
  claim every chamber, room in rooms {
    if depth_if_near(room, position, margin) is some(depth) {
      result.has(Nearby { chamber, depth })
    }
  }

  var nearby = List<Nearby>()
  for chamber, room in rooms {
    depth = depth_if_near(room, position, margin) else continue
    nearby.push(Nearby { chamber, depth })
  }

  nearby
}

// A choice is followed if it names a candidate that doesn't give way.
fn judge_choice(
  chosen: Str,
  nearby: [Nearby],
  position: ProofOnly<Point>,
  nested: Nesting,
) -> Choice {
  proved require are_candidates(nested.rooms, nested.margin, position, nearby)
  claim is_right_judgement(nested.rooms, nested.margin, chosen, position, nearby, result)

  if chosen.is_empty() { return :not_made }
  var refusal: Refusal? = none
  for at, near in nearby {
    invariant if refusal is some(found) {
      is_true_refusal(nested.rooms, nested.margin, chosen, position, found)
    } else {
      every earlier in nearby[..at] { not is_chosen(nested.rooms, chosen, earlier.chamber) }
    }

    if nested.rooms[near.chamber].name != chosen { continue }
    if nearby.size == 1 { return :followed(near) }  // A lone candidate hasn't been looked into.
    inner = first_inside(near.chamber, nearby, nested) else return :followed(near)
    refusal = :gives_way(near.chamber, inner.chamber)
  }

  if refusal is some(found) { return :refused(found) }
  is_known = nested.rooms.any(room => room.name == chosen)
  :refused(if is_known { :too_far } else { :unknown_chamber })
}

fn first_inside(outer: Size, candidates: [Nearby], nested: Nesting) -> Nearby? {
  claim if result is some(near) {
    candidates.has(near) and holds(nested.rooms, nested.margin, outer, near.chamber)
  } else {
    every near in candidates { not holds(nested.rooms, nested.margin, outer, near.chamber) }
  }

  inner = nested.inner[outer]
  if inner.is_empty() { return none }
  candidates.first_where(near => inner.has(near.chamber))
}

// Moves from the deepest candidate to the deepest inside it, and so on, until one doesn't give way.
fn move_inward(nearby: [Nearby], position: ProofOnly<Point>, nested: Nesting) -> Nearby {
  proved require are_candidates(nested.rooms, nested.margin, position, nearby)
  proved require not nearby.is_empty()
  claim is_measured(nested.rooms, nested.margin, position, result)
  claim ends_up_in(nested.rooms, nested.margin, position, result)
  claim not gives_way(nested.rooms, nested.margin, position, result.chamber)

  var deepest_last = nearby.sorted_by(near => (near.depth, -near.chamber))
  var home = deepest_last[deepest_last.size - 1]
  spec var way = Way { steps: [home] }
  loop {
    invariant keeps_smaller(nested.rooms, home.chamber, nearby, deepest_last)
    invariant is_way_inward(nested.rooms, nested.margin, position, way) and way.steps.last() == home

    home = last_inside(home.chamber, edit deepest_last, nested) else return home
    spec way = Way { steps: way.steps + [home] }
  }
}

// Finds the last candidate that's inside `outer`. On the way it drops those that are no smaller,
// since no later move can go to them, and with many levels each move would pass them all again.
fn last_inside(outer: Size, edit candidates: List<Nearby>, nested: Nesting) -> Nearby? {
  proved require are_deepest_last(candidates)
  claim are_deepest_last(candidates)
  claim keeps_smaller(nested.rooms, outer, old candidates, candidates)
  claim if result is some(best) {
    (old candidates).has(best) and holds(nested.rooms, nested.margin, outer, best.chamber)
  }

  claim every near in old candidates {
    if holds(nested.rooms, nested.margin, outer, near.chamber) {
      result is some(best) and not is_ahead(near, best)
    }
  }

  inner = nested.inner[outer]
  for at in reverse 0..candidates.size {
    invariant at <= candidates.size and candidates[..at] == (old candidates)[..at]

    near = candidates[at]
    if inner.has(near.chamber) { return near }
    if nested.rooms[near.chamber].volume.compare(nested.rooms[outer].volume) >= 0 {
      candidates.remove(at)
    }
  }

  none
}

// Picks the other candidates to report. A hall is left out if the annotation is well inside one of
// its inner chambers, since there's then no doubt between the two.
fn others_to_name(
  home: Nearby,
  nearby: [Nearby],
  position: ProofOnly<Point>,
  nested: Nesting,
) -> List<Nearby> {
  proved require are_candidates(nested.rooms, nested.margin, position, nearby)
  claim every near: Nearby {
    result.has(near)
      == (nearby.has(near)
        and near.chamber != home.chamber
        and not is_left_out(nested.rooms, nested.margin, position, near.chamber))
  }

  well_inside = nearby.filter(near => near.depth > nested.margin)

  // With many levels, this order lets each search end at once.
  innermost_first = well_inside.sorted_by(each => nested.inner[each.chamber].size)
  nearby.filter(
    near => near.chamber != home.chamber
      and first_inside(near.chamber, innermost_first, nested) is none
  )
}

// Why an annotation's chamber may be in doubt.
pub table Boundary | text: Str {
  between          | "between chambers"
  just_outside     | "just outside"
  just_inside      | "just inside"
}

pub fn Filed.boundary(self, margin: Millimetres) -> Boundary? {
  // An annotation only goes unreported if it's well inside its chamber, and no other is named.
  claim (result is none) == (@others.is_empty() and @home.depth > margin and @home.depth >= 0)

  if not @others.is_empty() { return :between }
  if @home.depth < 0 { return :just_outside }
  if @home.depth <= margin { :just_inside } else { none }
}
