// The team's scans, markers and links, read from their tables into the standard convention. Each
// list is sorted by name, so that no result depends on the order of the rows.
import vectors { vec3 }
import extra/space { Mat3, Quat }
import ./chains { Variance }
import ./conventions { Axes, Convention, Point, Unit }
import ./measures { Gap }
import ./placements { max_coordinate }
import ./poses { Pose, Rotation }
import ./quotes { Clue }
import ./sheets { Sheet, rows_named }

// A scan or a marker. Only a marker has a fixed pose in the site.
pub data Frame { name: Text, convention: Convention, fixed: Pose? }

// Says that the frame `scan` stands at `pose` in the frame `reference`.
pub data Link { name: Text, scan: Size, reference: Size, pose: Pose, error_micrometres: Int }
  where error_micrometres > 0

pub fn Link.variance(self) -> Variance { i128(@error_micrometres) * i128(@error_micrometres) }

pub spec fn Link.joins(self, one: Int, other: Int) -> Bool {
  (@scan == one and @reference == other) or (@scan == other and @reference == one)
}

// A row of links.csv that can't be part of any chain.
pub data RejectedLink { name: Text, scan: Text, reference: Text, reason: Rejection }
pub type Rejection = unknown_name(Text) | joins_itself | mirrors | distorts

pub fn Rejection.text(self) -> Text {
  match self {
    :unknown_name(name) => "no scan or marker is named \"{name}\""
    :joins_itself => "both of its ends are the same"
    :mirrors => "its matrix would mirror the scan, so check the axes of both ends"
    :distorts => "its matrix would stretch or shear the scan"
  }
}

// A row of links.csv that was set aside, and is only kept on record.
pub data DiscardedLink { name: Text, scan: Text, reference: Text, reason: Discard }

// An outvoted link's gap is from its first witness.
pub type Discard = by_hand(reason: Text) | outvoted(gap: Gap, detail: Text)

pub type Survey {
  pub readonly frames: List<Frame>,
  pub readonly links: List<Link> = [],
  pub readonly discarded: List<DiscardedLink> = [],
  pub readonly rejected: List<RejectedLink> = [],
  numbers: Map<Text, Size>,
}
  claim every name: Text { @frames.count(frame => frame.name == name) <= 1 }
  claim every frame in @frames { @numbers.has(frame.name) }
  claim every name, number in @numbers { number < @frames.size and @frames[number].name == name }

// How many links have this name, whether they were kept, discarded or rejected.
pub spec fn Survey.links_named(self, name: Str) -> Int {
  @links.count(link => link.name == name)
    + @discarded.count(link => link.name == name)
    + @rejected.count(link => link.name == name)
}

pub fn Survey.read(scans: Str, markers: Str, links: Str) -> Survey {
  // Each row of links.csv is kept, discarded or rejected, and each scan and marker becomes a frame.
  claim if succeeds {
    every name: Text { result.links_named(name) == rows_named(links, "link", name) }
  }

  claim if succeeds {
    every name: Text {
      result.frames.count(frame => frame.name == name)
        == rows_named(scans, "scan", name) + rows_named(markers, "marker", name)
    }
  }

  // Only the markers are fixed.
  claim if succeeds {
    every frame in result.frames {
      (frame.fixed is not none) == (rows_named(markers, "marker", frame.name) > 0)
    }
  }

  var frames = read_scans(scans)
  frames.append(read_markers(markers, Set.of(frames.map(scan => scan.name))))
  frames.sort_by(frame => frame.name[..])

  var numbers = Map<Text, Size>()
  for number, frame in frames { numbers[frame.name] = number }

  var survey = Survey { frames, numbers }
  survey.add_links(links)
  survey
}

pub fn Survey.find(self, name: Str) -> Size? {
  claim if result is some(number) {
    number < @frames.size and @frames[number].name == name
  } else {
    every frame in @frames { frame.name != name }
  }

  @numbers.get(name)
}

// Discards each link that has a reason at its place in `reasons`.
pub fn Survey.discard(edit self, reasons: [Discard?]) {
  require reasons.size == @links.size
  claim every name: Text { @links_named(name) == (old self).links_named(name) }
  claim identical(@links, (old self).links_without(reasons))
  claim identical(@frames, old @frames), @rejected == old @rejected

  var kept = List<Link>()
  for number, link in @links {
    invariant every name: Text {
      kept.count(each => each.name == name) + @discarded.count(each => each.name == name)
        == @links[..number].count(each => each.name == name)
          + (old @discarded).count(each => each.name == name)
    }

    if reasons[number] is some(reason) {
      (scan, reference) = (@frames[link.scan].name, @frames[link.reference].name)
      @discarded.push(DiscardedLink { name: link.name, scan, reference, reason })
    } else {
      kept.push(link)
    }
  }

  @links = kept
  @discarded.sort_by(link => link.name[..])
}

// The links that have no reason at their place in `reasons`, in their order.
pub spec fn Survey.links_without(self, reasons: [Discard?]) -> [Link] {
  reason = reasons.last() else return []
  earlier = @links_without(reasons[..reasons.size - 1])
  if reason is none and @links.get(reasons.size - 1) is some(link) {
    earlier + [link]
  } else {
    earlier
  }
}

fn read_scans(text: Str) -> List<Frame> {
  claim if succeeds {
    every frame in result { frame.fixed is none }
  }

  claim if succeeds {
    every name: Text {
      result.count(frame => frame.name == name) == rows_named(text, "scan", name)
        and rows_named(text, "scan", name) <= 1
    }
  }

  clue = Clue { columns: ["unit"], fits: is_unit }
  var sheet = Sheet.open("scans.csv", text, ["scan", "unit", "axes"], clue), scans = List<Frame>()
  while sheet.next() {
    invariant every each: Text {
      scans.count(frame => frame.name == each) == Int(sheet.has_seen(each))
        and Int(sheet.has_seen(each)) + sheet.rows_left(each) == rows_named(text, "scan", each)
    }

    unit = Unit.read(sheet.cell("unit")) else fail sheet.invalid("unit", "m, cm, mm, ft or in")
    axes = Axes.read(sheet.cell("axes"))
      else fail sheet.invalid("axes", "one each of R or L, F or B, and U or D")
    scans.push(Frame { name: sheet.name(), convention: Convention { unit, axes }, fixed: none })
  }

  scans
}

fn is_unit(cell: Str) -> Bool { Unit.read(cell) is not none }

fn read_markers(text: Str, scan_names: Set<Text>) -> List<Frame> {
  claim if succeeds {
    every frame in result { frame.fixed is not none and not scan_names.has(frame.name) }
  }

  claim if succeeds {
    every name: Text {
      result.count(frame => frame.name == name) == rows_named(text, "marker", name)
        and rows_named(text, "marker", name) <= 1
    }
  }

  clue = Clue { columns: ["east", "north", "up"] }
  var sheet = Sheet.open("markers.csv", text, ["marker", "east", "north", "up", "heading"], clue)
  var markers = List<Frame>()
  while sheet.next() {
    invariant every each: Text {
      markers.count(frame => frame.name == each) == Int(sheet.has_seen(each))
        and Int(sheet.has_seen(each)) + sheet.rows_left(each) == rows_named(text, "marker", each)
    }

    name = sheet.name()
    if scan_names.has(name) { fail sheet.problem("\"{name}\" is also the name of a scan") }
    at = read_point(sheet, ["east", "north", "up"], conventions.standard)
    heading = sheet.number("heading")
    if not is_angle(heading) { fail sheet.invalid("heading", "from -360 to 360") }
    turn = poses.rotation_from_angles(heading, 0.0, 0.0)
    markers.push(Frame { name, convention: conventions.standard, fixed: Pose { turn, at } })
  }

  markers
}

fn Survey.add_links(edit self, text: Str) {
  claim if succeeds {
    every name: Text {
      @links_named(name) == (old self).links_named(name) + rows_named(text, "link", name)
    }
  }

  columns = ["link", "scan", "reference", "x", "y", "z", "rotation", "error_mm"]
  clue = Clue { columns: ["x", "y", "z"], unread_if: "discard_reason" }
  var sheet = Sheet.open("links.csv", text, columns, clue)
  reason_column = sheet.optional_column("discard_reason")
  while sheet.next() {
    invariant every name: Text {
      @links_named(name) + sheet.rows_left(name)
        == (old self).links_named(name) + rows_named(text, "link", name)
    }

    (scan, reference) = (sheet.cell("scan"), sheet.cell("reference"))
    reason = sheet.optional_cell(reason_column)
    if not reason.is_empty() {
      @discarded.push(DiscardedLink {
        name: sheet.name(),
        scan,
        reference,
        reason: :by_hand(reason),
      })

      continue
    }

    link = @read_link(sheet) catch Rejection(rejection) {
      @rejected.push(RejectedLink { name: sheet.name(), scan, reference, reason: rejection })
      continue
    }

    @links.push(link)
  }

  @links.sort_by(link => link.name[..])
  @discarded.sort_by(link => link.name[..])
  @rejected.sort_by(link => link.name[..])
}

fn Survey.read_link(self, sheet: Sheet) -> Link {
  // A link joins the frames that its row names, and its position is read in its reference's terms.
  claim if succeeds {
    result.name == sheet.name()
      and @find(sheet.cell("scan")) == result.scan
      and @find(sheet.cell("reference")) == result.reference
      and is_point_in(sheet, @frames[result.reference].convention, result.pose.at)
  }

  // It's only rejected for its ends if they're unknown or the same.
  claim if fails :unknown_name(name) {
    (name == sheet.cell("scan") or name == sheet.cell("reference")) and @find(name) is none
  }

  claim if fails :joins_itself { sheet.cell("scan") == sheet.cell("reference") }

  (scan_name, reference_name) = (sheet.cell("scan"), sheet.cell("reference"))
  scan = @find(scan_name) else fail Rejection.unknown_name(scan_name)
  reference = @find(reference_name) else fail Rejection.unknown_name(reference_name)
  if scan == reference { fail Rejection.joins_itself }

  at = read_point(sheet, ["x", "y", "z"], @frames[reference].convention)
  error_micrometres = read_error(sheet)
  turn = read_rotation(sheet, @frames[scan].convention.axes, @frames[reference].convention.axes)
  Link { name: sheet.name(), scan, reference, pose: Pose { turn, at }, error_micrometres }
}

fn read_rotation(sheet: Sheet, scan: Axes, reference: Axes) -> Rotation {
  match sheets.numbers(sheet.cell("rotation")) {
    some([heading, pitch, roll]) if [heading, pitch, roll].all(is_angle) => {
      poses.rotation_from_angles(heading, pitch, roll)
    }
    some([a, b, c, d, e, f, g, h, i]) => {
      by_columns = Mat3 { x: vec3(a, d, g), y: vec3(b, e, h), z: vec3(c, f, i) }
      rotation_from_matrix(reference.matrix().times(by_columns).times(scan.matrix().transpose()))
    }
    else => fail sheet.invalid("rotation", "three angles from -360 to 360, or nine numbers")
  }
}

// The matrix is between standard axes, so it has no reason to flip, whatever its ends' handedness.
fn rotation_from_matrix(matrix: Mat3<F64>) -> Rotation {
  if matrix.determinant() < 0.0 { fail Rejection.mirrors }
  poses.normalized(Quat.from_mat3(matrix) else fail Rejection.distorts)
}

fn is_angle(degrees: F64) -> Bool { degrees.abs() <= 360.0 }

fn read_error(sheet: Sheet) -> Int {
  millimetres = sheet.number("error_mm")
  if not 0.001 <= millimetres <= max_coordinate * 1000.0 {
    fail sheet.invalid("error_mm", "from 0.001 mm to 10,000 km")
  }

  (millimetres * 1000.0).round().to_int() else panic("the error is in range")
}

// Reads a point that's written in the given convention, and returns it in the standard one.
pub fn read_point(sheet: Sheet, columns: [Str; 3], convention: Convention) -> Point {
  written = vec3(sheet.number(columns[0]), sheet.number(columns[1]), sheet.number(columns[2]))
  point = convention.to_standard(written)
  if not placements.is_in_range(point) { fail sheet.problem("a coordinate is beyond 10,000 km") }
  point
}

// Whether the row's x, y and z are this point, when they're read in the convention.
pub spec fn is_point_in(sheet: Sheet, convention: Convention, point: Point) -> Bool {
  sheet.cell("x").to_float() is some(x)
    and sheet.cell("y").to_float() is some(y)
    and sheet.cell("z").to_float() is some(z)
    and identical(point, convention.to_standard(vec3(x, y, z)))
    and placements.is_in_range(point)
}
