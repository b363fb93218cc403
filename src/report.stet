// The summary for people: what was converted, and what someone should look at.
import printf
import ./conversion { Conversion }
import ./filing { Filed }
import ./loops { describe_loop }

pub fn text(done: Conversion) -> Text {
  allowed = done.tolerances.gap
  [
    summary(done),
    section("Unanchored scans, which have no site position", done.site.unanchored_scans()),
    section(
      "Links that disagree by more than {allowed.shift} mm or {allowed.turn} degrees",
      disagreements(done),
    ),
    section("Discarded links", discards(done)),
    section(
      "Rejected links",
      done.site.survey.rejected.map(link => "{link.name}: {link.reason.text()}"),
    ),
    section("Unplaced annotations", unplaced(done)),
    section("Annotations within {done.tolerances.margin} mm of a second chamber", contested(done)),
    section("Chamber choices that weren't followed", refused_choices(done)),
  ].join("")
}

fn summary(done: Conversion) -> Text {
  (survey, verdicts, filed) = (done.site.survey, done.verdicts, done.filing.filed)
  unanchored = done.site.unanchored_scans().size
  placed = survey.frames.count(frame => frame.fixed is none) - unanchored
  near = filed.count(each => each.boundary(done.tolerances.margin) is not none)
  discarded = if survey.discarded.is_empty() { "" } else { ", {survey.discarded.size} discarded" }
  "Scans: {placed} placed, {unanchored} unanchored\n"
    + "Links: {verdicts.count(verdict => verdict is :used)} used, "
    + "{verdicts.count(verdict => verdict is :agrees(_))} agreeing, "
    + "{verdicts.count(verdict => verdict is :disagrees(_))} disagreeing, "
    + "{verdicts.count(verdict => verdict is :unanchored)} unanchored, "
    + "{survey.rejected.size} rejected{discarded}\n"
    + "Annotations: {filed.size} filed ({near} near a boundary), "
    + "{done.filing.unplaced.size} unplaced\n"
    + "Annotation positions are in metres, rounded to 0.1 mm.\n"
}

fn section(title: Str, lines: [Text]) -> Text {
  if lines.is_empty() { return "" }
  "\n{title}:\n" + lines.map(line => "  {printf.replace_control_chars(line)}\n").join("")
}

fn disagreements(done: Conversion) -> List<Text> {
  var lines = List<Text>()
  for number, link in done.site.survey.links {
    :disagrees(gap) = done.verdicts[number] else continue
    rest_of_loop = describe_loop(done.site, number)
    lines.push("{link.name}: {gap.shift} mm and {gap.turn} degrees, against {rest_of_loop}")
  }

  lines
}

fn discards(done: Conversion) -> List<Text> {
  done.site.survey.discarded.map(link => match link.reason {
    :by_hand(reason) => "{link.name}: {reason}"
    :outvoted(gap, detail) => "{link.name}: {gap.shift} mm and {gap.turn} degrees, {detail}"
  })
}

fn unplaced(done: Conversion) -> List<Text> {
  done.filing.unplaced.map(each => "{done.notes.all[each.annotation].name}: {each.reason.text()}")
}

// The rest of those near a boundary are left to boundaries.csv, as that's most of a painted tomb.
fn contested(done: Conversion) -> List<Text> {
  between = done.filing.filed.filter(
    filed => not filed.others.is_empty() and filed.choice is not :followed(_)
  )
  between.map(filed => {
    (name, home) = (done.notes.all[filed.annotation].name, done.rooms[filed.home.chamber].name)
    "{name}: filed in {home}, but also near {done.other_chambers(filed)}"
  })
}

fn refused_choices(done: Conversion) -> List<Text> {
  // Every annotation that's filed anywhere but in its chosen chamber has a line, and no other does.
  claim result.size == done.filing.filed.count(one => done.is_filed_against_choice(one))
  claim every one in done.filing.filed {
    if done.is_filed_against_choice(one) {
      any line in result { line.starts_with("{done.notes.all[one.annotation].name}: ") }
    }
  }

  proof conversion.refusals_are_against_choice(done)
  refused = done.filing.filed.filter(filed => filed.choice is :refused(_))
  refused.sorted_by(filed => filed.annotation).map(filed => refusal_line(done, filed))
}

fn refusal_line(done: Conversion, filed: Filed) -> Text {
  claim result.starts_with("{done.notes.all[filed.annotation].name}: ")

  :refused(refusal) = filed.choice else panic("its choice was refused")
  note = done.notes.all[filed.annotation]
  reason = match refusal {
    :unknown_chamber => "no chamber is named {note.chosen}"
    :too_far => "it isn't in or near {note.chosen}"
    :gives_way(outer, inner) => {
      "it's in or near {done.rooms[inner].name}, which is inside {done.rooms[outer].name}"
    }
  }

  "{note.name}: {reason}"
}
