// Which chambers are inside which. A chamber's are only looked for when an annotation needs them,
// since comparing every pair would slow down a survey with many chambers.
import ./chambers { Chamber, is_inside }
import ./measures { Millimetres }

// Chambers go by their indexes in `rooms`.
pub type Nesting {
  pub readonly rooms: [Chamber],
  pub readonly margin: Millimetres,
  pub readonly inner: Map<Size, Set<Size>>,
}
  claim every outer, found in @inner {
    every chamber: Size { found.has(chamber) == holds(@rooms, @margin, outer, chamber) }
  }

pub spec fn holds(rooms: [Chamber], margin: Millimetres, outer: Int, inner: Int) -> Bool {
  0 <= outer < rooms.size
    and 0 <= inner < rooms.size
    and is_inside(rooms[inner], rooms[outer], margin)
}

pub fn Nesting.new(rooms: [Chamber], margin: Millimetres) -> Nesting {
  Nesting { rooms, margin, inner: Map() }
}

// Adds the chambers that are inside `outer` to `inner`, unless they're there already.
pub fn Nesting.look_into(edit self, outer: Size) {
  claim identical(@rooms, old @rooms), @margin == old @margin
  claim every each: Size {
    @inner.has(each) == (each == outer or (old @inner).has(each))
  }

  if @inner.has(outer) { return }
  var found = Set<Size>()
  for chamber, room in @rooms {
    invariant every each: Size {
      found.has(each) == (each < chamber and holds(@rooms, @margin, outer, each))
    }

    if is_inside(room, @rooms[outer], @margin) { found.add(chamber) }
  }

  @inner[outer] = found
}
