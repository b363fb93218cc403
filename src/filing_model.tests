// Compares filing with a plain model of the rules in README.md and NOTES.md. The model's chambers
// are boxes on a grid of 25 mm, so that the margin is two steps, and it only needs whole numbers.
import random
import ./conversion { Conversion }
import ./filing { Filed }
import ./report
import ./samples { Sketch, columns_with_choice, converted }

data Block { name: Text, low: List<Int>, high: List<Int> }

fn Block.volume(self) -> Int {
  (@high[0] - @low[0]) * (@high[1] - @low[1]) * (@high[2] - @low[2])
}

// The square of the depth, which is negative outside.
fn Block.squared_depth(self, point: [Int]) -> Int {
  depths = [0, 1, 2].map(axis => min(point[axis] - @low[axis], @high[axis] - point[axis]))
  least = depths.min() else panic("there are three")
  if least >= 0 { least * least } else { -depths.sum(depth => min(depth, 0).pow(2)) }
}

// No middle of a wall is further out of a box than both of that wall's corners.
fn Block.is_inside(self, outer: Block) -> Bool {
  corners = List.filled_by(8, bits => [0, 1, 2].map(axis => if (bits >> axis) & 1 == 0 {
    @low[axis]
  } else {
    @high[axis]
  }))

  @volume() < outer.volume() and corners.all(corner => outer.squared_depth(corner) >= -4)
}

// Returns the point's chamber and the others that are named. The blocks are in order of their
// names.
fn model_filing(blocks: [Block], point: [Int], choice: Str = "") -> (Text, Text)? {
  candidates = blocks.filter(block => block.squared_depth(point) >= -4)
  staying = candidates.filter(block => not candidates.any(inner => inner.is_inside(block)))
  var home = try candidates.max_by(block => block.squared_depth(point))
  while not staying.has(home) {
    inner = candidates.filter(block => block.is_inside(home))
    home = inner.max_by(block => block.squared_depth(point)) else panic("it gives way")
  }

  if staying.first_where(block => block.name == choice) is some(chosen) { home = chosen }
  others = candidates.filter(
    block => block != home
      and not blocks.any(inner => inner.is_inside(block) and inner.squared_depth(point) > 4)
  )
  (home.name, others.map(block => block.name).join(", "))
}

fn metres(steps: Int) -> F64 { F64(steps) / 40.0 }

fn Block.row(self) -> Text {
  (west, south, east, north) =
    (metres(@low[0]), metres(@low[1]), metres(@high[0]), metres(@high[1]))
  "{@name},{metres(@low[2])},{metres(@high[2])},"
    + "{west} {south}; {east} {south}; {east} {north}; {west} {north}"
}

data Scene { blocks: List<Block>, points: List<List<Int>> }

fn Scene.random(edit rng: random.Rng) -> Scene {
  var blocks = List<Block>(), points = List<List<Int>>()
  for name in ["a", "b", "c", "d", "e", "f"] {
    inset = rng.below(7)  // The blocks are around one centre, so that many are inside others.
    low = List.filled_by(3, _ => inset + rng.below(4))
    high = List.filled_by(3, _ => 20 - inset - rng.below(4))
    blocks.push(Block { name, low, high })
  }

  for _ in 0..40 { points.push(List.filled_by(3, _ => rng.below(16) - 1)) }
  Scene { blocks, points }
}

fn note_name(at: Int) -> Text { at.zero_pad(2) }

// The rows are shuffled. With no choices, there's no column for them.
fn Scene.converted(self, edit rng: random.Rng, choices: [Text] = []) -> Conversion {
  var rooms = @blocks.map(block => block.row())
  var notes = List.filled_by(
    @points.size,
    at => "{note_name(at)},M," + @points[at].map(steps => "{metres(steps)}").join(","),
  )
  for at, choice in choices { notes[at].add(",{choice}") }
  rng.shuffle(edit rooms)
  rng.shuffle(edit notes)

  var survey = Sketch { scans: [], links: [], chambers: rooms, annotations: notes }
  if not choices.is_empty() { survey.annotation_headings = columns_with_choice }
  converted(survey.inputs())
}

fn Conversion.filed_note(self, at: Int) -> Filed? {
  @filing.filed.first_where(one => @notes.all[one.annotation].name == note_name(at))
}

fn Conversion.chambers_of(self, at: Int) -> (Text, Text)? {
  @filed_note(at).map(one => (@rooms[one.home.chamber].name, @other_chambers(one)))
}

test "filing matches a plain model, in any order of rows" (seed: u32) {
  var rng = random.new(seed)
  scene = Scene.random(edit rng)
  done = scene.converted(edit rng)
  for at, point in scene.points {
    expect done.chambers_of(at) == model_filing(scene.blocks, point)
  }
}

// Returns why a filed point's choice isn't followed, or none if it is or there's no choice.
fn model_refusal(blocks: [Block], point: [Int], choice: Str) -> Text? {
  if choice == "" { return none }
  chosen =
    blocks.first_where(block => block.name == choice) else return "no chamber is named {choice}"
  if chosen.squared_depth(point) < -4 { return "it isn't in or near {choice}" }
  inner =
    try blocks.first_where(block => block.is_inside(chosen) and block.squared_depth(point) >= -4)
  "it's in or near {inner.name}, which is inside {choice}"
}

fn random_choices(edit rng: random.Rng, count: Size) -> List<Text> {
  names: List<Text> = ["", "A", "a", "b", "c", "d", "e", "f"]
  List.filled_by(count, _ => names[rng.below(names.size)])
}

// The lines of the report's section whose title starts with these words.
fn section_of(done: Conversion, title: Str) -> List<Text> {
  text = report.text(done)
  section = text.split_text("\n\n").first_where(part => part.starts_with(title)) else return []
  section.lines()[1..].map(line => "{line.trim()}")
}

test "choices are followed and reported as a plain model says" (seed: u32) {
  var rng = random.new(seed), contested = List<(Text, Text)>(), refused = List<Text>()
  scene = Scene.random(edit rng)
  choices = random_choices(edit rng, scene.points.size)
  done = scene.converted(edit rng, choices)
  for at, point in scene.points {
    expected = model_filing(scene.blocks, point, choices[at])
    expect done.chambers_of(at) == expected
    (home, others) = expected else continue
    if others != "" and home != choices[at] {
      contested.push((home, "{note_name(at)}: filed in {home}, but also near {others}"))
    }

    if model_refusal(scene.blocks, point, choices[at]) is some(reason) {
      refused.push("{note_name(at)}: {reason}")
    }
  }

  expect section_of(done, "Annotations within") == contested.sorted().map(each => each.1)
  expect section_of(done, "Chamber choices") == refused
}

test "a choice moves nothing, and only refiles its own annotation or else is reported" (seed: u32) {
  var rng = random.new(seed)
  scene = Scene.random(edit rng)
  choices = random_choices(edit rng, scene.points.size)
  plain = scene.converted(edit rng)
  done = scene.converted(edit rng, choices)
  listed = section_of(done, "Chamber choices")
  expect done.filing.unplaced == plain.filing.unplaced
  for at, choice in choices {
    expect done.filed_note(at)?.position == plain.filed_note(at)?.position
    (home, _) = done.chambers_of(at) else continue
    if home == choice { continue }
    expect done.chambers_of(at) == plain.chambers_of(at)
    expect listed.count(line => line.starts_with("{note_name(at)}: ")) == Int(choice != "")
  }
}

// Whether this is `outer`, or is inside it, or inside that in turn.
fn Block.is_within(self, outer: Block, blocks: [Block]) -> Bool {
  self == outer or blocks.any(next => @is_inside(next) and next.is_within(outer, blocks))
}

test "only a choice takes an annotation anywhere but into its deepest candidate" (seed: u32) {
  var rng = random.new(seed)
  scene = Scene.random(edit rng)
  choices = random_choices(edit rng, scene.points.size)
  done = scene.converted(edit rng, choices)
  for at, point in scene.points {
    filed = done.filed_note(at) else continue
    home = scene.blocks[filed.home.chamber]
    deepest = scene.blocks.max_by(block => block.squared_depth(point)) else panic("there are six")
    expect home.name == choices[at] or home.is_within(deepest, scene.blocks)
  }
}
