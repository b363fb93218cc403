// Shows what follows from the rules in filing_rules.stet, and has the terms that only the proofs of
// filing's helpers need.
part of filing

// No chamber takes an annotation from one that's inside it, whatever was chosen.
pub proof fn inner_chambers_lose_nothing(
  rooms: [Chamber],
  margin: Millimetres,
  chosen: Str,
  one: Filed,
) {
  require is_in_right_chamber(rooms, margin, chosen, one)
  claim every room in rooms {
    if chambers.is_inside(room, rooms[one.home.chamber], margin) {
      depth_if_near(room, one.position, margin) is none
    }
  }
}

// Only a choice can take an annotation from its deepest candidate to the room next door.
pub proof fn nothing_moves_next_door(
  rooms: [Chamber],
  margin: Millimetres,
  chosen: Str,
  one: Filed,
  start: Nearby,
) {
  require is_in_right_chamber(rooms, margin, chosen, one)
  require is_measured(rooms, margin, one.position, start)
  require every chamber, room in rooms {
    if depth_if_near(room, one.position, margin) is some(depth) {
      not is_ahead(Nearby { chamber, depth }, start)
    }
  }

  claim is_chosen(rooms, chosen, one.home.chamber) or any way: Way {
    way.steps.first() == start
      and way.steps.last() == one.home
      and every step in 1..way.steps.size {
        holds(rooms, margin, way.steps[step - 1].chamber, way.steps[step].chamber)
      }
  }
}

// Where no chamber is inside another, the deepest candidate wins unless another was chosen, and all
// the others are named.
pub proof fn otherwise_depth_decides(
  rooms: [Chamber],
  margin: Millimetres,
  chosen: Str,
  one: Filed,
) {
  require is_in_right_chamber(rooms, margin, chosen, one)
  require every outer in rooms {
    every room in rooms { not chambers.is_inside(room, outer, margin) }
  }

  claim every chamber, room in rooms {
    if chamber != one.home.chamber and depth_if_near(room, one.position, margin) is some(depth) {
      beats(rooms, chosen, one.home, chamber, depth) and one.others.has(Nearby { chamber, depth })
    }
  }
}

spec fn beats(rooms: [Chamber], chosen: Str, home: Nearby, rival: Int, depth: Millimetres) -> Bool {
  is_chosen(rooms, chosen, home.chamber)
    or (not is_chosen(rooms, chosen, rival)
      and (depth < home.depth or (depth == home.depth and rival > home.chamber)))
}

// An annotation's position and its own choice settle its chamber, so no other's choice can move it.
pub proof fn own_choice_decides(
  rooms: [Chamber],
  margin: Millimetres,
  chosen: Str,
  one: Filed,
  again: Filed,
) {
  require is_in_right_chamber(rooms, margin, chosen, one)
  require is_in_right_chamber(rooms, margin, chosen, again)
  require identical(one.position, again.position)
  claim rooms[one.home.chamber].name == rooms[again.home.chamber].name

  prove every way: Way {
    every other: Way {
      if is_way_inward(rooms, margin, one.position, way)
          and is_way_inward(rooms, margin, one.position, other)
          and 0 < way.steps.size <= other.steps.size {
        way.steps.last() == other.steps.last()
          or gives_way(rooms, margin, one.position, way.steps[way.steps.size - 1].chamber)
      }
    }
  } by {
    ways_inward_agree(rooms, margin, one.position, way, other, way.steps.size - 1)
    prove if way.steps.size < other.steps.size {
      holds(
        rooms,
        margin,
        way.steps[way.steps.size - 1].chamber,
        other.steps[way.steps.size].chamber,
      ) and is_measured(rooms, margin, one.position, other.steps[way.steps.size])
    }
  }
}

proof fn ways_inward_agree(
  rooms: [Chamber],
  margin: Millimetres,
  position: Point,
  way: Way,
  other: Way,
  step: Int,
) {
  require is_way_inward(rooms, margin, position, way), is_way_inward(rooms, margin, position, other)
  require 0 <= step < min(way.steps.size, other.steps.size)
  claim way.steps[step] == other.steps[step]

  if step > 0 {
    ways_inward_agree(rooms, margin, position, way, other, step - 1)
  }
}

// An annotation that isn't in its chosen chamber is where it would be with no choice.
pub proof fn refused_choices_change_nothing(
  rooms: [Chamber],
  margin: Millimetres,
  chosen: Str,
  one: Filed,
) {
  require is_in_right_chamber(rooms, margin, chosen, one)
  require rooms[one.home.chamber].name != chosen
  claim is_in_right_chamber(rooms, margin, "", one)
}

spec fn are_candidates(
  rooms: [Chamber],
  margin: Millimetres,
  position: Point,
  nearby: [Nearby],
) -> Bool {
  (every near in nearby { is_measured(rooms, margin, position, near) })
    and every chamber, room in rooms {
      if depth_if_near(room, position, margin) is some(depth) {
        nearby.has(Nearby { chamber, depth })
      }
    }
}

spec fn is_right_judgement(
  rooms: [Chamber],
  margin: Millimetres,
  chosen: Str,
  position: Point,
  nearby: [Nearby],
  choice: Choice,
) -> Bool {
  match choice {
    :not_made => chosen == ""
    :followed(home) => {
      nearby.has(home)
        and is_chosen(rooms, chosen, home.chamber)
        and not gives_way(rooms, margin, position, home.chamber)
    }
    :refused(refusal) => {
      chosen != ""
        and is_true_refusal(rooms, margin, chosen, position, refusal)
        and are_all_refused(rooms, margin, chosen, position, nearby)
    }
  }
}

// Each of these candidates that has the chosen name gives way.
spec fn are_all_refused(
  rooms: [Chamber],
  margin: Millimetres,
  chosen: Str,
  position: Point,
  nearby: [Nearby],
) -> Bool {
  every near in nearby {
    if is_chosen(rooms, chosen, near.chamber) { gives_way(rooms, margin, position, near.chamber) }
  }
}

spec fn are_deepest_last(nearby: [Nearby]) -> Bool {
  every later in 0..nearby.size {
    every at in 0..later { not is_ahead(nearby[at], nearby[later]) }
  }
}

// `kept` is part of `all`, and has each of its chambers that's smaller than `outer`.
spec fn keeps_smaller(rooms: [Chamber], outer: Int, all: [Nearby], kept: [Nearby]) -> Bool {
  (every near in kept { all.has(near) }) and every near in all {
    if is_smaller(rooms, near.chamber, outer) { kept.has(near) }
  }
}

spec fn is_smaller(rooms: [Chamber], one: Int, other: Int) -> Bool {
  0 <= one < rooms.size
    and 0 <= other < rooms.size
    and rooms[one].volume.value() < rooms[other].volume.value()
}
