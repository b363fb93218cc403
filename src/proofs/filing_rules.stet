// The rules of filing, in the terms that its claims use. They're written apart from the code, so
// that a slip in either is caught.
part of filing

pub spec fn times_listed(filed: [Filed], unplaced: [Unplaced], number: Int) -> Int {
  filed.count(one => one.annotation == number) + unplaced.count(one => one.annotation == number)
}

pub spec fn times_named(all: [Annotation], filed: [Filed], unplaced: [Unplaced], name: Str) -> Int {
  filed.count(one => all.get(one.annotation)?.name == name)
    + unplaced.count(one => all.get(one.annotation)?.name == name)
}

pub spec fn is_position_of(all: [Annotation], site: Site, number: Int, position: Point) -> Bool {
  all.get(number) is some(annotation)
    and annotation.source is :point(frame, point)
    and site.anchors.get(frame) is some(some(anchor))
    and identical(position, anchor.placement.locate(point))
}

pub spec fn is_true_reason(
  all: [Annotation],
  site: Site,
  rooms: [Chamber],
  margin: Millimetres,
  one: Unplaced,
) -> Bool {
  source = all.get(one.annotation)?.source else return false
  match one.reason {
    :unknown_scan => source is :unknown_scan
    :no_coordinates => source is :no_coordinates
    :unanchored_scan => source is :point(frame, _) and site.anchors.get(frame) is some(none)
    :outside_chambers(at) => {
      is_position_of(all, site, one.annotation, at)
        and every room in rooms { depth_if_near(room, at, margin) is none }
    }
  }
}

// Of all the annotations' choices, only its own counts.
pub spec fn is_rightly_filed(
  all: [Annotation],
  rooms: [Chamber],
  margin: Millimetres,
  one: Filed,
) -> Bool {
  all.get(one.annotation) is some(note)
    and is_in_right_chamber(rooms, margin, note.chosen, one)
    and is_true_outcome(rooms, margin, note.chosen, one.position, one.home, one.choice)
}

spec fn is_true_outcome(
  rooms: [Chamber],
  margin: Millimetres,
  chosen: Str,
  position: Point,
  home: Nearby,
  choice: Choice,
) -> Bool {
  opaque

  (choice is :not_made) == (chosen == "")
    and (choice is :followed(_)) == is_chosen(rooms, chosen, home.chamber)
    and if choice is :refused(refusal) { is_true_refusal(rooms, margin, chosen, position, refusal) }
}

spec fn is_true_refusal(
  rooms: [Chamber],
  margin: Millimetres,
  chosen: Str,
  position: Point,
  refusal: Refusal,
) -> Bool {
  opaque

  match refusal {
    :unknown_chamber => every room in rooms { room.name != chosen }
    :too_far => {
      (any room in rooms { room.name == chosen }) and every room in rooms {
        if room.name == chosen { depth_if_near(room, position, margin) is none }
      }
    }
    :gives_way(outer, inner) => {
      rooms.get(inner) is some(room)
        and depth_if_near(room, position, margin) is not none
        and is_chosen(rooms, chosen, outer)
        and holds(rooms, margin, outer, inner)
    }
  }
}

// Its candidates are the chambers that it's in or near. One is its home, and its others are the
// rest of them that aren't left out.
pub spec fn is_in_right_chamber(
  rooms: [Chamber],
  margin: Millimetres,
  chosen: Str,
  one: Filed,
) -> Bool {
  opaque

  is_right_home(rooms, margin, chosen, one.position, one.home)
    and (every other in one.others {
      is_measured(rooms, margin, one.position, other)
        and other.chamber != one.home.chamber
        and not is_left_out(rooms, margin, one.position, other.chamber)
    })
    and every chamber, room in rooms {
      if chamber != one.home.chamber and depth_if_near(room, one.position, margin) is some(depth) {
        one.others.has(Nearby { chamber, depth })
          or is_left_out(rooms, margin, one.position, chamber)
      }
    }
}

// It's the chosen candidate, unless that gives way, or else where moving inward ends.
spec fn is_right_home(
  rooms: [Chamber],
  margin: Millimetres,
  chosen: Str,
  position: Point,
  home: Nearby,
) -> Bool {
  is_measured(rooms, margin, position, home)
    and not gives_way(rooms, margin, position, home.chamber)
    and if not is_chosen(rooms, chosen, home.chamber) {
      ends_up_in(rooms, margin, position, home) and every chamber, room in rooms {
        if is_chosen(rooms, chosen, chamber) and depth_if_near(room, position, margin) is not none {
          gives_way(rooms, margin, position, chamber)
        }
      }
    }
}

// The chambers that an annotation passes through as it's filed.
spec data Way { steps: List<Nearby> }

spec fn ends_up_in(rooms: [Chamber], margin: Millimetres, position: Point, home: Nearby) -> Bool {
  opaque

  any way: Way {
    is_way_inward(rooms, margin, position, way) and way.steps.last() == home
  }
}

// It starts at the deepest candidate, and each step is to the deepest of those inside the last.
spec fn is_way_inward(rooms: [Chamber], margin: Millimetres, position: Point, way: Way) -> Bool {
  every step, near in way.steps {
    depth_at_step(rooms, margin, position, way, step, near.chamber) == near.depth
      and every chamber in 0..rooms.size {
        if depth_at_step(rooms, margin, position, way, step, chamber) is some(depth) {
          not is_ahead(Nearby { chamber, depth }, near)
        }
      }
  }
}

// A chamber's depth, if it's a candidate that this step of the way may go to. It asks whether each
// call returns, since `ends_up_in` needs a value for every way, even one that the code never takes.
spec fn depth_at_step(
  rooms: [Chamber],
  margin: Millimetres,
  position: Point,
  way: Way,
  step: Int,
  chamber: Int,
) -> Millimetres? {
  room = try rooms.get(chamber)
  if way.steps.get(step - 1) is some(from) {
    outer = try rooms.get(from.chamber)
    if not (chambers.is_inside(room, outer, margin) returns _) { return none }
    if not chambers.is_inside(room, outer, margin) { return none }
  }

  if depth_if_near(room, position, margin) returns depth { return depth }
  none
}

spec fn is_ahead(one: Nearby, other: Nearby) -> Bool {
  one.depth > other.depth or (one.depth == other.depth and one.chamber < other.chamber)
}

spec fn is_chosen(rooms: [Chamber], chosen: Str, chamber: Int) -> Bool {
  chosen != "" and rooms.get(chamber)?.name == chosen
}

spec fn gives_way(rooms: [Chamber], margin: Millimetres, position: Point, outer: Int) -> Bool {
  any inner, room in rooms {
    holds(rooms, margin, outer, inner) and depth_if_near(room, position, margin) is not none
  }
}

spec fn is_left_out(rooms: [Chamber], margin: Millimetres, position: Point, outer: Int) -> Bool {
  any inner, room in rooms {
    holds(rooms, margin, outer, inner)
      and depth_if_near(room, position, margin) is some(depth)
      and depth > margin
  }
}

spec fn is_measured(rooms: [Chamber], margin: Millimetres, position: Point, near: Nearby) -> Bool {
  rooms.get(near.chamber) is some(room) and depth_if_near(room, position, margin) == near.depth
}
