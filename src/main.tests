// Runs the real main on a simulated machine. The tests here are of its options and of saving, and
// those in end_to_end/ use these helpers for everything else, by subject.
import server/scenarios {
  CommandResult, check_all_or_nothing, check_concurrent, read_file, run_command, write_file,
}
import ./samples { Sketch, two_scans }

// Plays a scene on a machine that has the survey in the folder "in".
pub fn with_survey(survey: Sketch, scene: fn()) {
  inputs = survey.inputs()
  scenarios.run(
    main,
    autostart: false,
    files: [
      ("in/scans.csv", inputs.scans),
      ("in/markers.csv", inputs.markers),
      ("in/links.csv", inputs.links),
      ("in/chambers.csv", inputs.chambers),
      ("in/annotations.csv", inputs.annotations),
    ],
    scene,
  )
}

pub fn lines_of(name: Str) -> List<Text> {
  text = read_file("out/{name}") else panic("{name} was written")
  text.lines().map(line => "{line}")
}

// Returns a table's rows, without its heading.
pub fn rows_of(name: Str) -> List<Text> { lines_of(name)[1..] }

// The report's three lines of counts, and the lines of the sections that follow its summary.
data Report { scans: Text, links: Text, annotations: Text, sections: List<Text> }

fn run_for_report(exit_code: Int, options: Str) -> Report {
  result = run_command("in out {options}")
  expect result.exit_code == exit_code
  (counts, some(rest)) = result.stdout.cut_text(
    "Annotation positions are in metres, rounded to 0.1 mm.\n"
  ) else panic("the summary ends with the rounding")
  [scans, links, annotations] = counts.lines() else panic("the summary has three lines of counts")
  Report { scans, links, annotations, sections: rest.lines().map(line => "{line}") }
}

// Runs the survey, and returns the report's count of links, and then its sections.
pub fn link_report(exit_code: Int, options: Str) -> List<Text> {
  printed = run_for_report(exit_code, options)
  [printed.links] + printed.sections
}

// The same for annotations, in a survey that has one scan and one link.
pub fn annotation_report(exit_code: Int, options: Str = "") -> List<Text> {
  printed = run_for_report(exit_code, options)
  expect printed.scans == "Scans: 1 placed, 0 unanchored"
  expect printed.links == "Links: 1 used, 0 agreeing, 0 disagreeing, 0 unanchored, 0 rejected"
  [printed.annotations] + printed.sections
}

test "a clean survey's report is only its summary" with scenarios {
  with_survey(two_scans, () => {
    stdout = """
      Scans: 2 placed, 0 unanchored
      Links: 2 used, 0 agreeing, 0 disagreeing, 0 unanchored, 0 rejected
      Annotations: 2 filed (0 near a boundary), 0 unplaced
      Annotation positions are in metres, rounded to 0.1 mm.

      """
    expect run_command("in out") == CommandResult { stdout }
    expect read_file("out/report.txt") == stdout
  })
}

test "the options set how far a link may disagree" with scenarios {
  survey = Sketch { ..two_scans, links: two_scans.links + ["L3,B,M,1,2.02,0,90.5 0 0,9"] }
  with_survey(survey, () => {
    expect run_command("in a --max-shift 20").exit_code == 1
    expect run_command("in b --max-turn 0.5").exit_code == 1
    expect run_command("in c --max-shift 20 --max-turn 0.5").exit_code == 0
    expect run_command("in d --max-shift -1").exit_code == 2
  })
}

test "the survey can't be overwritten" with scenarios {
  with_survey(two_scans, () => {
    expect run_command("in in").exit_code == 3
    expect read_file("in/scans.csv") == two_scans.inputs().scans
  })
}

test "an earlier archive is never replaced" with scenarios {
  with_survey(two_scans, () => {
    expect run_command("in out").exit_code == 0
    write_file("in/scans.csv", two_scans.inputs().scans + "C,m,RFU\n")
    expect run_command("in out").exit_code == 3
    expect rows_of("unanchored.csv").is_empty()
  })
}

test "whatever fails, the archive is whole or absent" with scenarios {
  with_survey(two_scans, () => check_all_or_nothing("in out"))
}

test "two runs at once don't mix their archives" with scenarios {
  with_survey(two_scans, () => check_concurrent("in out", "in out", busy: ["in progress"]))
}
