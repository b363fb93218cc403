// Runs the command with --vet.
import server/scenarios { CommandResult, run_command }
import ../main { link_report, rows_of, with_survey }
import ../samples { Sketch, columns_with_reason, in_metres }

test "vetting widens the limits by the errors of a link's loop" with scenarios {
  survey = Sketch {
    scans: in_metres(["a", "b", "c", "d"]),
    links: [
      "A1,a,M,0,4,0,0 0 0,3",
      "A2,a,M,0.015,4,0,0.15 0 0,4",
      "B1,b,a,0,4,0,0 0 0,3",
      "B2,b,a,0.0151,4,0,0 0 0,4",
      "C1,c,M,0,2,0,0 0 0,3",
      "C2,c,M,0,2,0,0.151 0 0,4",
      "D1,d,M,0,1,0,0 0 0,1",
      "D2,d,M,0.01,1,0,0.1 0 0,2",
    ],
  }

  with_survey(survey, () => {
    expect run_command("in plain").stdout.contains("1 agreeing, 3 disagreeing")
    expect link_report(1, "--vet") == [
      "Links: 4 used, 2 agreeing, 2 disagreeing, 0 unanchored, 0 rejected",
      "",
      "Links that disagree by more than 10.0 mm or 0.100 degrees:",
      "  B2: 15.1 mm and 0.000 degrees, against link B1",
      "  C2: 0.0 mm and 0.151 degrees, against link C1",
    ]
  })
}

test "poor links that are within their errors of a good one agree with it" with scenarios {
  survey = Sketch {
    links: ["L1,s,M,0,4,0,0 0 0,1", "L2,s,M,0.04,4,0,1 0 0,50", "L3,s,M,0.04,4,0,1 0 0,50"],
  }

  with_survey(survey, () => {
    expect link_report(0, "--vet")
      == ["Links: 1 used, 2 agreeing, 0 disagreeing, 0 unanchored, 0 rejected"]
  })
}

const slipped: List<Text> = [
  "L1,a,M,0,4,0,0 0 0,2",
  "L2,b,a,0.09,4,0,0 0 0,2",
  "L3,c,b,0,4,0,0 0 0,2",
  "L4,b,M,0,8,0,0 0 0,4",
  "L5,c,a,0,8,0,0 0 0,4",
]

test "a trusted link with a slip is outvoted, and places nothing" with scenarios {
  survey = Sketch { scans: in_metres(["a", "b", "c"]), links: slipped, annotations: ["n,c,1,0,1"] }
  with_survey(survey, () => {
    stdout = """
      Scans: 3 placed, 0 unanchored
      Links: 3 used, 1 agreeing, 0 disagreeing, 0 unanchored, 0 rejected, 1 discarded
      Annotations: 1 filed (1 near a boundary), 0 unplaced
      Annotation positions are in metres, rounded to 0.1 mm.

      Discarded links:
        L2: 90.0 mm and 0.000 degrees, outvoted by link L3, link L5 and by link L4, link L1

      """
    expect run_command("in out --vet") == CommandResult { exit_code: 1, stdout }
    expect rows_of("links.csv")[4..]
      == [`L2,b,a,discarded,90.0,0.000,"outvoted by link L3, link L5 and by link L4, link L1"`]
    expect rows_of("annotations.csv") == ["n,Corridor,1.0000,12.0000,1.0000,c,1,0,1"]
    expect not run_command("in plain").stdout.contains("discarded")
    expect run_command("in loose --vet --max-shift 90").stdout.lines()[1]
      == "Links: 3 used, 2 agreeing, 0 disagreeing, 0 unanchored, 0 rejected"
  })
}

test "a link may be outvoted once a faulty witness has gone" with scenarios {
  survey = Sketch {
    scans: in_metres(["a", "b", "c"]),
    links: slipped + ["L6,b,M,-0.2,8,0,0 0 0,5"],
  }

  with_survey(survey, () => {
    expect link_report(1, "--vet") == [
      "Links: 3 used, 1 agreeing, 0 disagreeing, 0 unanchored, 0 rejected, 2 discarded",
      "",
      "Discarded links:",
      "  L2: 90.0 mm and 0.000 degrees, outvoted by link L3, link L5 and by link L4, link L1",
      "  L6: 200.0 mm and 0.000 degrees, outvoted by link L4 and by link L3, link L5, link L1",
    ]
  })
}

test "a link whose first witness leaves no second is tried again when that changes" with scenarios {
  survey = Sketch {
    scans: in_metres(["a", "b", "s"]),
    links: [
      "A,s,a,0,0,0,0 0 0,1",
      "B,a,b,0.09,0,0,0 0 0,1",
      "C,b,M,0,0,0,0 0 0,1",
      "D,s,b,0,0,0,0 0 0,3",
      "E,a,M,0,0,0,0 0 0,3",
      "X,s,M,0.3,0,0,0 0 0,9",
    ],
  }

  with_survey(survey, () => {
    expect link_report(1, "--vet") == [
      "Links: 3 used, 1 agreeing, 0 disagreeing, 0 unanchored, 0 rejected, 2 discarded",
      "",
      "Discarded links:",
      "  B: 90.0 mm and 0.000 degrees, outvoted by link A, link D and by link E, link C",
      "  X: 300.0 mm and 0.000 degrees, outvoted by link A, link E and by link D, link C",
    ]
  })
}

test "a witness may pass between markers, but a link between two is never tried" with scenarios {
  survey = Sketch {
    scans: ["s,cm,RUB"],
    markers: ["M1,0,0,0,0", "M2,10,0,0,90", "M3,0,10,0,180"],
    links: [
      "L1,s,M1,4,3,0,2 0 0,1",
      "L2,s,M2,-3,-6,0,-90 0 0,2",
      "L3,M3,s,-400,0,-700,180 0 0,3",
      "L4,M2,M1,10.5,0,0,90 0 0,5",
    ],
  }

  with_survey(survey, () => {
    expect link_report(1, "--vet") == [
      "Links: 1 used, 1 agreeing, 1 disagreeing, 0 unanchored, 0 rejected, 1 discarded",
      "",
      "Links that disagree by more than 10.0 mm or 0.100 degrees:",
      "  L4: 500.0 mm and 0.000 degrees, against marker M2, marker M1",
      "",
      "Discarded links:",
      "  L1: 0.0 mm and 2.000 degrees, outvoted by link L2 and by link L3",
    ]
  })
}

test "a link stays if its witnesses conflict, or if it's unanchored" with scenarios {
  survey = Sketch {
    scans: in_metres(["s", "u", "v"]),
    links: [
      "L1,s,M,0,4,0,0 0 0,1",
      "L2,s,M,0.1,4,0,0 0 0,2",
      "L3,s,M,0.2,4,0,0 0 0,2",
      "U1,u,v,0.5,4,0,0 0 0,1",
      "U2,u,v,0,4,0,0 0 0,2",
      "U3,u,v,0,4,0,0 0 0,2",
    ],
  }

  with_survey(survey, () => {
    expect link_report(1, "--vet") == [
      "Links: 1 used, 0 agreeing, 2 disagreeing, 3 unanchored, 0 rejected",
      "",
      "Unanchored scans, which have no site position:",
      "  u",
      "  v",
      "",
      "Links that disagree by more than 10.0 mm or 0.100 degrees:",
      "  L2: 100.0 mm and 0.000 degrees, against link L1",
      "  L3: 200.0 mm and 0.000 degrees, against link L1",
    ]
  })
}

test "a link that's discarded by hand or rejected is no witness" with scenarios {
  survey = Sketch {
    scans: in_metres(["a", "b"]),
    link_headings: columns_with_reason,
    links: [
      "L1,a,M,0,4,0,0 0 0,1,",
      "L2,a,M,0.1,4,0,0 0 0,2,",
      "L3,a,M,0.1,4,0,0 0 0,2,Copied from L2",
      "L4,b,a,0,4,0,0 0 0,2,Wrong target",
      "L5,b,a,0,4,0,-1 0 0 0 1 0 0 0 1,2,",
    ],
    annotations: ["n,b,0,0,1"],
  }

  with_survey(survey, () => {
    expect link_report(1, "--vet") == [
      "Links: 1 used, 0 agreeing, 1 disagreeing, 0 unanchored, 1 rejected, 2 discarded",
      "",
      "Unanchored scans, which have no site position:",
      "  b",
      "",
      "Links that disagree by more than 10.0 mm or 0.100 degrees:",
      "  L2: 100.0 mm and 0.000 degrees, against link L1",
      "",
      "Discarded links:",
      "  L3: Copied from L2",
      "  L4: Wrong target",
      "",
      "Rejected links:",
      "  L5: its matrix would mirror the scan, so check the axes of both ends",
      "",
      "Unplaced annotations:",
      "  n: unanchored scan",
    ]
  })
}

test "an outvoted link can't put a chain out of range" with scenarios {
  good: List<Text> = ["L1,a,M,0,9e6,0,0 0 0,1", "L3,b,a,0,9,0,0 0 0,2", "L4,b,a,0,9,0,0 0 0,2"]
  survey = Sketch { scans: in_metres(["a", "b"]), links: good + ["L2,b,a,0,9e6,0,0 0 0,1"] }
  with_survey(survey, () => {
    expect run_command("in plain").exit_code == 2
    expect link_report(1, "--vet").last()
      == "  L2: 8999991000.0 mm and 0.000 degrees, outvoted by link L3 and by link L4"
  })
}
