// Gives each annotation a site position and a chamber, or a reason why it has none.
import ./annotations { Annotation, Source }
import ./chambers { Chamber }
import ./checks { Millimetres }
import ./conventions { Point }
import ./sites { Site }

// A chamber that a point is in, or within the margin of. The depth is negative outside it.
pub data Nearby { chamber: Size, depth: Millimetres }

// `annotation` is an index into the annotations. `others` are the chambers that weren't chosen.
pub data Filed { annotation: Size, position: Point, home: Nearby, others: List<Nearby> }
pub data Unplaced { annotation: Size, reason: Reason }
pub type Reason = unknown_scan | no_coordinates | unanchored_scan | outside_chambers(Point)

pub fn Reason.text(self) -> Text {
  match self {
    :unknown_scan => "unknown scan"
    :no_coordinates => "missing coordinates"
    :unanchored_scan => "unanchored scan"
    :outside_chambers(_) => "outside every chamber"
  }
}

// `filed` is in order of the chambers.
pub data Filing { filed: List<Filed>, unplaced: List<Unplaced> }

pub fn file_all(all: [Annotation], site: Site, rooms: [Chamber], margin: Millimetres) -> Filing {
  // Every annotation is filed once or listed once as unplaced, and nothing else is.
  claim every number in 0..all.size { times_listed(result.filed, result.unplaced, number) == 1 }
  claim result.filed.size + result.unplaced.size == all.size

  // The only position that an annotation can have is the one that its scan's anchor gives it.
  claim every one in result.filed { is_position_of(all, site, one.annotation, one.position) }
  claim every one in result.unplaced {
    if one.reason is :outside_chambers(at) { is_position_of(all, site, one.annotation, at) }
  }

  var filed = List<Filed>(), unplaced = List<Unplaced>()
  for annotation, each in all {
    invariant every number in 0..all.size {
      times_listed(filed, unplaced, number) == if number < annotation { 1 } else { 0 }
    }

    match locate(each.source, site) {
      :nowhere(reason) => unplaced.push(Unplaced { annotation, reason })
      :at(position) => {
        nearby = chambers_near(position, rooms, margin)
        if deepest(nearby) is some(home) {
          others = nearby.filter(other => other.chamber != home.chamber)
          filed.push(Filed { annotation, position, home, others })
        } else {
          unplaced.push(Unplaced { annotation, reason: :outside_chambers(position) })
        }
      }
    }
  }

  filed.sort_by(each => each.home.chamber)
  Filing { filed, unplaced }
}

pub spec fn times_listed(filed: [Filed], unplaced: [Unplaced], number: Int) -> Int {
  filed.count(one => one.annotation == number) + unplaced.count(one => one.annotation == number)
}

pub spec fn is_position_of(all: [Annotation], site: Site, number: Int, position: Point) -> Bool {
  all.get(number) is some(annotation)
    and annotation.source is :point(frame, point)
    and site.anchors.get(frame) is some(some(anchor))
    and identical(position, anchor.placement.locate(point))
}

type Location = at(Point) | nowhere(Reason)

fn locate(source: Source, site: Site) -> Location {
  match source {
    :unknown_scan => :nowhere(:unknown_scan)
    :no_coordinates => :nowhere(:no_coordinates)
    :point(frame, point) => {
      anchor = site.anchors[frame] else return :nowhere(:unanchored_scan)
      :at(anchor.placement.locate(point))
    }
  }
}

// Most annotations are on a wall, and so fall a little to either side of the outline. That's why a
// chamber also takes those that are outside it by no more than the margin.
fn chambers_near(position: Point, rooms: [Chamber], margin: Millimetres) -> List<Nearby> {
  reach = F64(margin.units) / 10_000.0 + 0.001  // in metres, with room for the depth's rounding
  var nearby = List<Nearby>()
  for chamber, room in rooms {
    if room.is_far_from(position, reach) { continue }
    depth = checks.to_millimetres(room.depth(position))
    if depth >= -margin { nearby.push(Nearby { chamber, depth }) }
  }

  nearby
}

// A tie goes to the first.
fn deepest(nearby: [Nearby]) -> Nearby? {
  claim (result is none) == nearby.is_empty()
  claim if result is some(home) {
    nearby.has(home) and every other in nearby { other.depth <= home.depth }
  }

  nearby.min_by(each => -each.depth)
}

// Why an annotation's chamber may be in doubt.
pub table Boundary | text: Str {
  between          | "between chambers"
  just_outside     | "just outside"
  just_inside      | "just inside"
}

pub fn Filed.boundary(self, margin: Millimetres) -> Boundary? {
  if not @others.is_empty() { return :between }
  if @home.depth < 0 { return :just_outside }
  if @home.depth <= margin { :just_inside } else { none }
}
