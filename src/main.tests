// These tests run the real main on a simulated machine.
import random
import server/scenarios {
  CommandResult, check_all_or_nothing, check_concurrent, read_file, run_command, write_file,
}
import ./samples {
  Sketch, columns_with_choice, columns_with_reason, in_metres, link_columns, stray_quote_message,
}

// The chambers share a wall, and each has one annotation.
const two_scans = Sketch {
  scans: ["A,m,RFU", "B,cm,RUF"],
  markers: ["M,100,200,10,90", "N,110,200,10,0"],
  links: ["L1,A,M,0,2,0,0 0 0,3", "L2,B,A,1,0,0,90 0 0,4"],
  chambers: [
    "west,9,13,100 195; 102 195; 102 205; 100 205",
    "east,9,13,102 195; 106 195; 106 205; 102 205",
  ],
  annotation_headings: "annotation,scan,x,y,z,text\n",
  annotations: ["N1,A,0,-1,1,stair", "N2,B,-100,50,0,door"],
}

// Plays a scene on a machine that has the survey in the folder "in".
fn with_survey(survey: Sketch, scene: fn()) {
  inputs = survey.inputs()
  scenarios.run(
    main,
    autostart: false,
    files: [
      ("in/scans.csv", inputs.scans),
      ("in/markers.csv", inputs.markers),
      ("in/links.csv", inputs.links),
      ("in/chambers.csv", inputs.chambers),
      ("in/annotations.csv", inputs.annotations),
    ],
    scene,
  )
}

fn lines_of(name: Str) -> List<Text> {
  text = read_file("out/{name}") else panic("{name} was written")
  text.lines().map(line => "{line}")
}

// Returns a table's rows, without its heading.
fn rows_of(name: Str) -> List<Text> { lines_of(name)[1..] }

test "each table has its heading" with scenarios {
  with_survey(two_scans, () => {
    expect run_command("in out").exit_code == 0
    for (name, heading) in [
      ("unanchored", "scan"),
      ("links", "link,scan,reference,status,shift_mm,turn_degrees,detail"),
      ("annotations", "annotation,chamber,east,north,up,scan,x,y,z,text"),
      ("unplaced", "annotation,reason,east,north,up,scan,x,y,z,text"),
      ("boundaries", "annotation,chamber,where,depth_mm,other_chambers"),
    ] {
      expect lines_of("{name}.csv")[0] == heading
    }

    expect lines_of("scans.csv")[0]
      == "scan,east,north,up,metres_per_unit,r11,r12,r13,r21,r22,r23,r31,r32,r33,"
        + "marker,placed_from,by_link,chain_length,error_mm"
  })
}

test "writes each scan's transform and chain" with scenarios {
  with_survey(two_scans, () => {
    expect run_command("in out").exit_code == 0
    expect rows_of("scans.csv").map(row => row.replace(".00000000000000", "")) == [
      "A,102.000000,200.000000,10.000000,1,0,1,0,-1,0,0,0,0,1,M,M,L1,1,3.000",
      "B,102.000000,199.000000,10.000000,0.01,-1,0,0,0,0,-1,0,1,0,M,A,L2,2,5.000",
    ]
    expect rows_of("unanchored.csv").is_empty()
  })
}

test "a precise chain isn't said to have no error" with scenarios {
  survey = Sketch { ..two_scans, links: ["L1,A,M,0,2,0,0 0 0,0.03", "L2,B,A,1,0,0,90 0 0,0.04"] }
  with_survey(survey, () => {
    expect run_command("in out").exit_code == 0
    expect rows_of("scans.csv")[0].ends_with(",L1,1,0.030")
    expect rows_of("scans.csv")[1].ends_with(",L2,2,0.050")
  })
}

test "an unanchored scan is listed, and gets no position" with scenarios {
  survey = Sketch { ..two_scans, scans: two_scans.scans + ["C,m,RFU"] }
  with_survey(survey, () => {
    expect run_command("in out").exit_code == 1
    expect rows_of("unanchored.csv") == ["C"] and rows_of("scans.csv").size == 2
  })
}

test "every link is listed with what became of it" with scenarios {
  survey = Sketch {
    ..two_scans,
    links: two_scans.links + ["L3,B,M,1,2.02,0,90 0 0,9", "L0,B,X,0,0,0,0 0 0,1"],
  }

  with_survey(survey, () => {
    expect run_command("in out").exit_code == 1
    expect rows_of("links.csv") == [
      "L1,A,M,used,,,",
      "L2,B,A,used,,,",
      `L3,B,M,disagrees,20.0,0.000,"link L2, link L1"`,
      `L0,B,X,rejected,,,"no scan or marker is named ""X"""`,
    ]
  })
}

test "a rejected link is enough to need attention" with scenarios {
  survey = Sketch { ..two_scans, links: two_scans.links + ["L3,A,M,0,2,0,2 0 0 0 2 0 0 0 2,1"] }
  with_survey(survey, () => {
    expect run_command("in out").exit_code == 1
    expect rows_of("links.csv")[2] == "L3,A,M,rejected,,,its matrix would stretch or shear the scan"
  })
}

test "a mirrored link anchors nothing, and nor do the links beyond it" with scenarios {
  survey = Sketch {
    ..two_scans,
    links: ["L1,A,M,0,2,0,-1 0 0 0 1 0 0 0 1,3", "L2,B,A,1,0,0,90 0 0,4"],
  }

  with_survey(survey, () => {
    result = run_command("in out")
    expect result.exit_code == 1
      and result.stdout.lines()[..3] == [
        "Scans: 0 placed, 2 unanchored",
        "Links: 0 used, 0 agreeing, 0 disagreeing, 1 unanchored, 1 rejected",
        "Annotations: 0 filed (0 near a boundary), 2 unplaced",
      ]
    expect rows_of("scans.csv").is_empty() and rows_of("annotations.csv").is_empty()
    expect rows_of("unanchored.csv") == ["A", "B"]
    expect rows_of("links.csv")[0] == "L2,B,A,unanchored,,,"
    expect rows_of("unplaced.csv")
      == ["N1,unanchored scan,,,,A,0,-1,1,stair", "N2,unanchored scan,,,,B,-100,50,0,door"]
  })
}

test "the options set how far a link may disagree" with scenarios {
  survey = Sketch { ..two_scans, links: two_scans.links + ["L3,B,M,1,2.02,0,90.5 0 0,9"] }
  with_survey(survey, () => {
    expect run_command("in a --max-shift 20").exit_code == 1
    expect run_command("in b --max-turn 0.5").exit_code == 1
    expect run_command("in c --max-shift 20 --max-turn 0.5").exit_code == 0
    expect run_command("in d --max-shift -1").exit_code == 2
  })
}

test "annotations are written by chamber, with their own cells as they were" with scenarios {
  survey = Sketch {
    ..two_scans,
    annotations: two_scans.annotations + ["N3,A,0,-0.01,1.0,\"=f, \"\"\u{1e25}tp\"\"\n \""],
  }

  with_survey(survey, () => {
    expect run_command("in out").exit_code == 0
    expect read_file("out/annotations.csv")
      == "annotation,chamber,east,north,up,scan,x,y,z,text\n"
        + "N2,east,103.0000,199.0000,10.5000,B,-100,50,0,door\n"
        + "N1,west,101.0000,200.0000,11.0000,A,0,-1,1,stair\n"
        + "N3,west,101.9900,200.0000,11.0000,A,0,-0.01,1.0,\"=f, \"\"\u{1e25}tp\"\"\n \"\n"
    expect rows_of("boundaries.csv") == ["N3,west,between chambers,10.0,east"]
    expect run_command("in narrow --margin 9.9").exit_code == 0
    expect read_file("narrow/boundaries.csv")
      == "annotation,chamber,where,depth_mm,other_chambers\n"
  })
}

test "boundaries.csv says which side an annotation is on, within 50 mm" with scenarios {
  // These name the marker, which is on the west wall and faces east.
  survey = Sketch {
    ..two_scans,
    annotations: two_scans.annotations + ["N3,M,0,0.05,1,", "N4,M,0,-0.05,1,", "N5,M,0,0.0501,1,"],
  }

  with_survey(survey, () => {
    result = run_command("in out")
    expect result.exit_code == 0 and result.stdout.contains("5 filed (2 near a boundary)")
    expect rows_of("boundaries.csv") == ["N3,west,just inside,50.0,", "N4,west,just outside,-50.0,"]
  })
}

test "an unplaced annotation keeps its cells" with scenarios {
  survey = Sketch {
    ..two_scans,
    annotations: two_scans.annotations + ["N3,Z,1,2,3,lost", "N4,A,0,0,9,high"],
  }

  with_survey(survey, () => {
    expect run_command("in out").exit_code == 1
    expect rows_of("unplaced.csv") == [
      "N3,unknown scan,,,,Z,1,2,3,lost",
      "N4,outside every chamber,102.0000,200.0000,19.0000,A,0,0,9,high",
    ]
  })
}

test "a column of the team's can't be mistaken for one of the archive's" with scenarios {
  survey = Sketch {
    ..two_scans,
    annotation_headings: "Chamber,scan,x,y,z,annotation,source_chamber\n",
    annotations: [],
  }

  with_survey(survey, () => {
    expect run_command("in out").exit_code == 0
    expect read_file("out/annotations.csv")
      == "annotation,chamber,east,north,up,source_source_chamber,scan,x,y,z,source_chamber\n"
  })
}

test "an unplaced annotation doesn't seem to have a chamber" with scenarios {
  survey = Sketch {
    ..two_scans,
    annotation_headings: "annotation,scan,x,y,z,chamber\n",
    annotations: ["N1,Z,0,0,0,west"],
  }

  with_survey(survey, () => {
    expect run_command("in out").exit_code == 1
    expect lines_of("unplaced.csv")[0]
      == "annotation,reason,east,north,up,scan,x,y,z,source_chamber"
  })
}

test "a clean survey's report is only its summary" with scenarios {
  with_survey(two_scans, () => {
    stdout = """
      Scans: 2 placed, 0 unanchored
      Links: 2 used, 0 agreeing, 0 disagreeing, 0 unanchored, 0 rejected
      Annotations: 2 filed (0 near a boundary), 0 unplaced
      Annotation positions are in metres, rounded to 0.1 mm.

      """
    expect run_command("in out") == CommandResult { stdout }
    expect read_file("out/report.txt") == stdout
  })
}

test "a name in a rejected link can't control the terminal" with scenarios {
  survey = Sketch { ..two_scans, links: two_scans.links + ["L3,A,\u{1b}[2J,0,0,0,0 0 0,1"] }
  with_survey(survey, () => {
    stdout = run_command("in out").stdout
    expect stdout.contains("L3: no scan or marker") and not stdout.contains("\u{1b}")
  })
}

test "invalid input writes nothing" with scenarios {
  survey = Sketch { ..two_scans, scans: two_scans.scans + ["A,m,RFU"] }
  with_survey(survey, () => {
    expect run_command("in out") == CommandResult {
      exit_code: 2,
      stderr: "tombframe: scans.csv line 4: scan \"A\" is listed twice\n",
    }

    expect run_command("nowhere out").exit_code == 2
    expect read_file("out/scans.csv") is none
  })
}

test "two ditto marks don't merge their rows into one annotation" with scenarios {
  survey = Sketch {
    ..two_scans,
    annotations: two_scans.annotations + [`N3,A,0,1,1,"`, "N4,A,0,2,1,lid", `N5,A,0,3,1,"`],
  }

  with_survey(survey, () => {
    expect run_command("in out") == CommandResult {
      exit_code: 2,
      stderr: "tombframe: annotations.csv line 4: {stray_quote_message}\n",
    }
  })
}

test "the survey can't be overwritten" with scenarios {
  with_survey(two_scans, () => {
    expect run_command("in in").exit_code == 3
    expect read_file("in/scans.csv") == two_scans.inputs().scans
  })
}

test "an earlier archive is never replaced" with scenarios {
  with_survey(two_scans, () => {
    expect run_command("in out").exit_code == 0
    write_file("in/scans.csv", two_scans.inputs().scans + "C,m,RFU\n")
    expect run_command("in out").exit_code == 3
    expect rows_of("unanchored.csv").is_empty()
  })
}

test "whatever fails, the archive is whole or absent" with scenarios {
  with_survey(two_scans, () => check_all_or_nothing("in out"))
}

test "two runs at once don't mix their archives" with scenarios {
  with_survey(two_scans, () => check_concurrent("in out", "in out", busy: ["in progress"]))
}

// The report's three lines of counts, and the lines of the sections that follow its summary.
data Report { scans: Text, links: Text, annotations: Text, sections: List<Text> }

fn run_for_report(exit_code: Int, options: Str) -> Report {
  result = run_command("in out {options}")
  expect result.exit_code == exit_code
  (counts, some(rest)) = result.stdout.cut_text(
    "Annotation positions are in metres, rounded to 0.1 mm.\n"
  ) else panic("the summary ends with the rounding")
  [scans, links, annotations] = counts.lines() else panic("the summary has three lines of counts")
  Report { scans, links, annotations, sections: rest.lines().map(line => "{line}") }
}

// Runs the survey, and returns the report's count of links, and then its sections.
fn link_report(exit_code: Int, options: Str) -> List<Text> {
  printed = run_for_report(exit_code, options)
  [printed.links] + printed.sections
}

// The same for annotations, in a survey that has one scan and one link.
fn annotation_report(exit_code: Int, options: Str = "") -> List<Text> {
  printed = run_for_report(exit_code, options)
  expect printed.scans == "Scans: 1 placed, 0 unanchored"
  expect printed.links == "Links: 1 used, 0 agreeing, 0 disagreeing, 0 unanchored, 0 rejected"
  [printed.annotations] + printed.sections
}

const hall = "Hall,0,4,0 0; 10 0; 10 6; 0 6"
const shrine = "Shrine,0,2.7,3 1.5; 8 1.5; 8 4.8; 3 4.8"

test "a shrine inside its hall keeps its annotations" with scenarios {
  survey = Sketch { chambers: [hall, shrine], annotations: ["a,s,5,3,1", "b,s,1,1,1"] }
  with_survey(survey, () => {
    expect annotation_report(0) == ["Annotations: 2 filed (0 near a boundary), 0 unplaced"]
    expect rows_of("annotations.csv")
      == ["b,Hall,1.0000,1.0000,1.0000,s,1,1,1", "a,Shrine,5.0000,3.0000,1.0000,s,5,3,1"]
    expect rows_of("boundaries.csv").is_empty()
  })
}

test "a note on a shrine's wall is the shrine's, and names the hall" with scenarios {
  survey = Sketch {
    chambers: [hall, shrine],
    annotations: ["a,s,2.95,3,1", "b,s,2.9499,3,1", "c,s,3.05,3,1", "d,s,3.0501,3,1"],
  }

  with_survey(survey, () => {
    expect annotation_report(0) == [
      "Annotations: 4 filed (2 near a boundary), 0 unplaced",
      "",
      "Annotations within 50.0 mm of a second chamber:",
      "  a: filed in Shrine, but also near Hall",
      "  c: filed in Shrine, but also near Hall",
    ]
    expect rows_of("boundaries.csv")
      == ["a,Shrine,between chambers,-50.0,Hall", "c,Shrine,between chambers,50.0,Hall"]
  })
}

test "chambers may be inside one another to several levels" with scenarios {
  survey = Sketch {
    chambers: [shrine, "Sarcophagus,0.5,1.5,4 2.5; 7 2.5; 7 3.5; 4 3.5", hall],
    annotations: ["a,s,5,3,1", "b,s,3.99,3,1", "c,s,3.5,3,1"],
  }

  with_survey(survey, () => {
    expect annotation_report(0) == [
      "Annotations: 3 filed (1 near a boundary), 0 unplaced",
      "",
      "Annotations within 50.0 mm of a second chamber:",
      "  b: filed in Sarcophagus, but also near Shrine",
    ]
  })
}

test "a chamber that sticks out by more than the margin only overlaps" with scenarios {
  survey = Sketch {
    chambers: [
      hall,
      "Niche,1,2,9 1; 10.05 1; 10.05 1.6; 9 1.6",
      "Recess,1,2,9 4; 10.0501 4; 10.0501 4.6; 9 4.6",
      "Pit,-1,0.5,4 2; 6 2; 6 4; 4 4",
    ],
    annotations: ["a,s,9.5,1.3,1.5", "b,s,9.5,4.3,1.5", "c,s,5,3,0.4"],
  }

  with_survey(survey, () => {
    expect annotation_report(0) == [
      "Annotations: 3 filed (2 near a boundary), 0 unplaced",
      "",
      "Annotations within 50.0 mm of a second chamber:",
      "  b: filed in Hall, but also near Recess",
      "  c: filed in Hall, but also near Pit",
    ]
  })
}

test "of two inner chambers the deeper wins, and then the first by name" with scenarios {
  survey = Sketch {
    chambers: [hall, "East chest,0,1,5 2; 6 2; 6 3; 5 3", "West chest,0,1,3 2; 5 2; 5 3; 3 3"],
    annotations: ["a,s,4.98,2.5,0.5", "b,s,5,2.5,0.5"],
  }

  with_survey(survey, () => {
    expect annotation_report(0) == [
      "Annotations: 2 filed (2 near a boundary), 0 unplaced",
      "",
      "Annotations within 50.0 mm of a second chamber:",
      "  b: filed in East chest, but also near Hall, West chest",
      "  a: filed in West chest, but also near East chest, Hall",
    ]
  })
}

test "the report goes by chamber, and then by name" with scenarios {
  survey = Sketch {
    chambers: ["East chest,0,1,5 2; 6 2; 6 3; 5 3", "West chest,0,1,3 2; 5 2; 5 3; 3 3"],
    annotations: ["c,s,5.02,2.5,0.5", "a,s,4.98,2.5,0.5", "b,s,5,2.5,0.5"],
  }

  with_survey(survey, () => {
    expect annotation_report(0) == [
      "Annotations: 3 filed (3 near a boundary), 0 unplaced",
      "",
      "Annotations within 50.0 mm of a second chamber:",
      "  b: filed in East chest, but also near West chest",
      "  c: filed in East chest, but also near West chest",
      "  a: filed in West chest, but also near East chest",
    ]
  })
}

test "a store that the hall wraps around isn't inside it" with scenarios {
  survey = Sketch {
    chambers: ["Hall,0,4,0 0; 10 0; 10 6; 6 6; 6 3; 4 3; 4 6; 0 6", "Store,0,4,4 3; 6 3; 6 6; 4 6"],
    annotations: ["a,s,3.98,4,1"],
  }

  with_survey(survey, () => {
    expect annotation_report(0) == [
      "Annotations: 1 filed (1 near a boundary), 0 unplaced",
      "",
      "Annotations within 50.0 mm of a second chamber:",
      "  a: filed in Hall, but also near Store",
    ]
  })
}

test "an outline that's drawn twice isn't inside itself" with scenarios {
  survey = Sketch {
    chambers: [hall, "Hall again,0,4,10 6; 10 0; 0 0; 0 6"],
    annotations: ["a,s,5,3,1"],
  }

  with_survey(survey, () => {
    expect annotation_report(0) == [
      "Annotations: 1 filed (1 near a boundary), 0 unplaced",
      "",
      "Annotations within 50.0 mm of a second chamber:",
      "  a: filed in Hall, but also near Hall again",
    ]
  })
}

test "with no margin, only a note exactly on a shrine's wall names the hall" with scenarios {
  survey = Sketch {
    chambers: [hall, shrine],
    annotations: ["a,s,3,3,1", "b,s,2.9999,3,1", "c,s,3.0001,3,1"],
  }

  with_survey(survey, () => {
    expect annotation_report(0, "--margin 0") == [
      "Annotations: 3 filed (1 near a boundary), 0 unplaced",
      "",
      "Annotations within 0.0 mm of a second chamber:",
      "  a: filed in Shrine, but also near Hall",
    ]
  })
}

test "a link with a reason is discarded, and needs no attention" with scenarios {
  survey = Sketch {
    scans: in_metres(["a", "b", "c"]),
    link_headings: columns_with_reason,
    links: [
      "L6,gone,a,,,,,,Scan was lost",
      "L1,a,M,0,4,0,0 0 0,2,",
      "L2,b,a,0.09,4,0,0 0 0,2, Tripod was knocked ",
      "L3,c,b,0,4,0,0 0 0,2,  ",
      "L4,b,M,0,8,0,0 0 0,4,",
      "L5,c,a,0,8,0,0 0 0,4,",
    ],
    annotations: ["n,c,1,0,1"],
  }

  with_survey(survey, () => {
    stdout = """
      Scans: 3 placed, 0 unanchored
      Links: 3 used, 1 agreeing, 0 disagreeing, 0 unanchored, 0 rejected, 2 discarded
      Annotations: 1 filed (1 near a boundary), 0 unplaced
      Annotation positions are in metres, rounded to 0.1 mm.

      Discarded links:
        L2: Tripod was knocked
        L6: Scan was lost

      """
    expect run_command("in out") == CommandResult { stdout }
    expect rows_of("links.csv")[4..]
      == ["L2,b,a,discarded,,,Tripod was knocked", "L6,gone,a,discarded,,,Scan was lost"]
    expect rows_of("annotations.csv") == ["n,Corridor,1.0000,12.0000,1.0000,c,1,0,1"]
  })
}

test "a reason is archived as it was written, but can't control the terminal" with scenarios {
  reason = "\"Knocked,\ntwice\u{1b}[2J\""
  survey = Sketch {
    scans: in_metres(["a"]),
    link_headings: columns_with_reason,
    links: ["L1,a,M,0,4,0,0 0 0,2,{reason}"],
  }

  with_survey(survey, () => {
    result = run_command("in out")
    expect result.exit_code == 1 and rows_of("unanchored.csv") == ["a"]
    expect result.stdout.ends_with("\n  L1: Knocked,\u{fffd}twice\u{fffd}[2J\n")
    expect rows_of("links.csv").join("\n") == "L1,a,M,discarded,,,{reason}"
  })
}

test "vetting widens the limits by the errors of a link's loop" with scenarios {
  survey = Sketch {
    scans: in_metres(["a", "b", "c", "d"]),
    links: [
      "A1,a,M,0,4,0,0 0 0,3",
      "A2,a,M,0.015,4,0,0.15 0 0,4",
      "B1,b,a,0,4,0,0 0 0,3",
      "B2,b,a,0.0151,4,0,0 0 0,4",
      "C1,c,M,0,2,0,0 0 0,3",
      "C2,c,M,0,2,0,0.151 0 0,4",
      "D1,d,M,0,1,0,0 0 0,1",
      "D2,d,M,0.01,1,0,0.1 0 0,2",
    ],
  }

  with_survey(survey, () => {
    expect run_command("in plain").stdout.contains("1 agreeing, 3 disagreeing")
    expect link_report(1, "--vet") == [
      "Links: 4 used, 2 agreeing, 2 disagreeing, 0 unanchored, 0 rejected",
      "",
      "Links that disagree by more than 10.0 mm or 0.100 degrees:",
      "  B2: 15.1 mm and 0.000 degrees, against link B1",
      "  C2: 0.0 mm and 0.151 degrees, against link C1",
    ]
  })
}

test "poor links that are within their errors of a good one agree with it" with scenarios {
  survey = Sketch {
    links: ["L1,s,M,0,4,0,0 0 0,1", "L2,s,M,0.04,4,0,1 0 0,50", "L3,s,M,0.04,4,0,1 0 0,50"],
  }

  with_survey(survey, () => {
    expect link_report(0, "--vet")
      == ["Links: 1 used, 2 agreeing, 0 disagreeing, 0 unanchored, 0 rejected"]
  })
}

const slipped: List<Text> = [
  "L1,a,M,0,4,0,0 0 0,2",
  "L2,b,a,0.09,4,0,0 0 0,2",
  "L3,c,b,0,4,0,0 0 0,2",
  "L4,b,M,0,8,0,0 0 0,4",
  "L5,c,a,0,8,0,0 0 0,4",
]

test "a trusted link with a slip is outvoted, and places nothing" with scenarios {
  survey = Sketch { scans: in_metres(["a", "b", "c"]), links: slipped, annotations: ["n,c,1,0,1"] }
  with_survey(survey, () => {
    stdout = """
      Scans: 3 placed, 0 unanchored
      Links: 3 used, 1 agreeing, 0 disagreeing, 0 unanchored, 0 rejected, 1 discarded
      Annotations: 1 filed (1 near a boundary), 0 unplaced
      Annotation positions are in metres, rounded to 0.1 mm.

      Discarded links:
        L2: 90.0 mm and 0.000 degrees, outvoted by link L3, link L5 and by link L4, link L1

      """
    expect run_command("in out --vet") == CommandResult { exit_code: 1, stdout }
    expect rows_of("links.csv")[4..]
      == [`L2,b,a,discarded,90.0,0.000,"outvoted by link L3, link L5 and by link L4, link L1"`]
    expect rows_of("annotations.csv") == ["n,Corridor,1.0000,12.0000,1.0000,c,1,0,1"]
    expect not run_command("in plain").stdout.contains("discarded")
    expect run_command("in loose --vet --max-shift 90").stdout.lines()[1]
      == "Links: 3 used, 2 agreeing, 0 disagreeing, 0 unanchored, 0 rejected"
  })
}

test "a link may be outvoted once a faulty witness has gone" with scenarios {
  survey = Sketch {
    scans: in_metres(["a", "b", "c"]),
    links: slipped + ["L6,b,M,-0.2,8,0,0 0 0,5"],
  }

  with_survey(survey, () => {
    expect link_report(1, "--vet") == [
      "Links: 3 used, 1 agreeing, 0 disagreeing, 0 unanchored, 0 rejected, 2 discarded",
      "",
      "Discarded links:",
      "  L2: 90.0 mm and 0.000 degrees, outvoted by link L3, link L5 and by link L4, link L1",
      "  L6: 200.0 mm and 0.000 degrees, outvoted by link L4 and by link L3, link L5, link L1",
    ]
  })
}

test "a witness may pass between markers, but a link between two is never tried" with scenarios {
  survey = Sketch {
    scans: ["s,cm,RUB"],
    markers: ["M1,0,0,0,0", "M2,10,0,0,90", "M3,0,10,0,180"],
    links: [
      "L1,s,M1,4,3,0,2 0 0,1",
      "L2,s,M2,-3,-6,0,-90 0 0,2",
      "L3,M3,s,-400,0,-700,180 0 0,3",
      "L4,M2,M1,10.5,0,0,90 0 0,5",
    ],
  }

  with_survey(survey, () => {
    expect link_report(1, "--vet") == [
      "Links: 1 used, 1 agreeing, 1 disagreeing, 0 unanchored, 0 rejected, 1 discarded",
      "",
      "Links that disagree by more than 10.0 mm or 0.100 degrees:",
      "  L4: 500.0 mm and 0.000 degrees, against marker M2, marker M1",
      "",
      "Discarded links:",
      "  L1: 0.0 mm and 2.000 degrees, outvoted by link L2 and by link L3",
    ]
  })
}

test "a link stays if its witnesses conflict, or if it's unanchored" with scenarios {
  survey = Sketch {
    scans: in_metres(["s", "u", "v"]),
    links: [
      "L1,s,M,0,4,0,0 0 0,1",
      "L2,s,M,0.1,4,0,0 0 0,2",
      "L3,s,M,0.2,4,0,0 0 0,2",
      "U1,u,v,0.5,4,0,0 0 0,1",
      "U2,u,v,0,4,0,0 0 0,2",
      "U3,u,v,0,4,0,0 0 0,2",
    ],
  }

  with_survey(survey, () => {
    expect link_report(1, "--vet") == [
      "Links: 1 used, 0 agreeing, 2 disagreeing, 3 unanchored, 0 rejected",
      "",
      "Unanchored scans, which have no site position:",
      "  u",
      "  v",
      "",
      "Links that disagree by more than 10.0 mm or 0.100 degrees:",
      "  L2: 100.0 mm and 0.000 degrees, against link L1",
      "  L3: 200.0 mm and 0.000 degrees, against link L1",
    ]
  })
}

test "a link that's discarded by hand or rejected is no witness" with scenarios {
  survey = Sketch {
    scans: in_metres(["a", "b"]),
    link_headings: columns_with_reason,
    links: [
      "L1,a,M,0,4,0,0 0 0,1,",
      "L2,a,M,0.1,4,0,0 0 0,2,",
      "L3,a,M,0.1,4,0,0 0 0,2,Copied from L2",
      "L4,b,a,0,4,0,0 0 0,2,Wrong target",
      "L5,b,a,0,4,0,-1 0 0 0 1 0 0 0 1,2,",
    ],
    annotations: ["n,b,0,0,1"],
  }

  with_survey(survey, () => {
    expect link_report(1, "--vet") == [
      "Links: 1 used, 0 agreeing, 1 disagreeing, 0 unanchored, 1 rejected, 2 discarded",
      "",
      "Unanchored scans, which have no site position:",
      "  b",
      "",
      "Links that disagree by more than 10.0 mm or 0.100 degrees:",
      "  L2: 100.0 mm and 0.000 degrees, against link L1",
      "",
      "Discarded links:",
      "  L3: Copied from L2",
      "  L4: Wrong target",
      "",
      "Rejected links:",
      "  L5: its matrix would mirror the scan, so check the axes of both ends",
      "",
      "Unplaced annotations:",
      "  n: unanchored scan",
    ]
  })
}

test "an outvoted link can't put a chain out of range" with scenarios {
  good: List<Text> = ["L1,a,M,0,9e6,0,0 0 0,1", "L3,b,a,0,9,0,0 0 0,2", "L4,b,a,0,9,0,0 0 0,2"]
  survey = Sketch { scans: in_metres(["a", "b"]), links: good + ["L2,b,a,0,9e6,0,0 0 0,1"] }
  with_survey(survey, () => {
    expect run_command("in plain").exit_code == 2
    expect link_report(1, "--vet").last()
      == "  L2: 8999991000.0 mm and 0.000 degrees, outvoted by link L3 and by link L4"
  })
}

test "a link whose first witness leaves no second is tried again when that changes" with scenarios {
  survey = Sketch {
    scans: in_metres(["a", "b", "s"]),
    links: [
      "A,s,a,0,0,0,0 0 0,1",
      "B,a,b,0.09,0,0,0 0 0,1",
      "C,b,M,0,0,0,0 0 0,1",
      "D,s,b,0,0,0,0 0 0,3",
      "E,a,M,0,0,0,0 0 0,3",
      "X,s,M,0.3,0,0,0 0 0,9",
    ],
  }

  with_survey(survey, () => {
    expect link_report(1, "--vet") == [
      "Links: 3 used, 1 agreeing, 0 disagreeing, 0 unanchored, 0 rejected, 2 discarded",
      "",
      "Discarded links:",
      "  B: 90.0 mm and 0.000 degrees, outvoted by link A, link D and by link E, link C",
      "  X: 300.0 mm and 0.000 degrees, outvoted by link A, link E and by link D, link C",
    ]
  })
}

const hall_and_annexe: List<Text> = ["Hall,0,3,0 0; 4 0; 4 4; 0 4", "Annexe,0,3,4 0; 7 0; 7 4; 4 4"]

test "a seal on a doorway is filed in its chosen chamber" with scenarios {
  survey = Sketch {
    chambers: hall_and_annexe,
    annotation_headings: columns_with_choice,
    annotations: ["A1,s,3.98,2,1,Annexe"],
  }

  with_survey(survey, () => {
    expect annotation_report(0) == ["Annotations: 1 filed (1 near a boundary), 0 unplaced"]
    expect lines_of("annotations.csv") == [
      "annotation,chamber,east,north,up,scan,x,y,z,chosen_chamber",
      "A1,Annexe,3.9800,2.0000,1.0000,s,3.98,2,1,Annexe",
    ]
    expect rows_of("boundaries.csv") == ["A1,Annexe,between chambers,-20.0,Hall"]
  })
}

test "spaces around a choice are ignored, and a blank is no choice" with scenarios {
  survey = Sketch {
    chambers: hall_and_annexe,
    annotation_headings: columns_with_choice,
    annotations: ["A1,s,3.98,2,1, Hall ", "A2,s,3.98,3,1,  "],
  }

  with_survey(survey, () => {
    expect annotation_report(0) == [
      "Annotations: 2 filed (2 near a boundary), 0 unplaced",
      "",
      "Annotations within 50.0 mm of a second chamber:",
      "  A2: filed in Hall, but also near Annexe",
    ]
    expect rows_of("annotations.csv") == [
      "A1,Hall,3.9800,2.0000,1.0000,s,3.98,2,1, Hall ",
      "A2,Hall,3.9800,3.0000,1.0000,s,3.98,3,1,  ",
    ]
  })
}

test "a wider margin lets a choice reach further" with scenarios {
  survey = Sketch {
    chambers: hall_and_annexe,
    annotation_headings: columns_with_choice,
    annotations: ["A1,s,3.95,2,1,Annexe", "A2,s,3.9499,2,1,Annexe"],
  }

  with_survey(survey, () => {
    expect annotation_report(0, "--margin 100")
      == ["Annotations: 2 filed (2 near a boundary), 0 unplaced"]
    expect rows_of("boundaries.csv")
      == ["A1,Annexe,between chambers,-50.0,Hall", "A2,Annexe,between chambers,-50.1,Hall"]
  })
}

test "an unplaced annotation stays unplaced whatever its choice, and is listed once"
    with scenarios {
  survey = Sketch {
    scans: in_metres(["s", "u"]),
    chambers: hall_and_annexe,
    annotation_headings: columns_with_choice,
    annotations: ["A1,s,-0.2,2,1,Hall", "A2,u,2,2,1,Hall", "A3,s,2,,1,Crypt"],
  }

  with_survey(survey, () => {
    stdout = """
      Scans: 1 placed, 1 unanchored
      Links: 1 used, 0 agreeing, 0 disagreeing, 0 unanchored, 0 rejected
      Annotations: 0 filed (0 near a boundary), 3 unplaced
      Annotation positions are in metres, rounded to 0.1 mm.

      Unanchored scans, which have no site position:
        u

      Unplaced annotations:
        A1: outside every chamber
        A2: unanchored scan
        A3: missing coordinates

      """
    expect run_command("in out") == CommandResult { exit_code: 1, stdout }
  })
}

test "a choice that names no chamber is reported, and otherwise counts as none" with scenarios {
  survey = Sketch {
    chambers: hall_and_annexe,
    annotation_headings: columns_with_choice,
    annotations: ["A1,s,3.98,2,1,annexe"],
  }

  with_survey(survey, () => {
    expect annotation_report(1) == [
      "Annotations: 1 filed (1 near a boundary), 0 unplaced",
      "",
      "Annotations within 50.0 mm of a second chamber:",
      "  A1: filed in Hall, but also near Annexe",
      "",
      "Chamber choices that weren't followed:",
      "  A1: no chamber is named annexe",
    ]
  })
}

test "a choice reaches as far as the margin, and no further" with scenarios {
  survey = Sketch {
    chambers: hall_and_annexe,
    annotation_headings: columns_with_choice,
    annotations: ["A1,s,3.95,2,1,Annexe", "A2,s,3.9499,2,1,Annexe"],
  }

  with_survey(survey, () => {
    expect annotation_report(1) == [
      "Annotations: 2 filed (1 near a boundary), 0 unplaced",
      "",
      "Chamber choices that weren't followed:",
      "  A2: it isn't in or near Annexe",
    ]
    expect rows_of("annotations.csv") == [
      "A1,Annexe,3.9500,2.0000,1.0000,s,3.95,2,1,Annexe",
      "A2,Hall,3.9499,2.0000,1.0000,s,3.9499,2,1,Annexe",
    ]
  })
}

test "choices that weren't followed go by name, and not by chamber" with scenarios {
  survey = Sketch {
    chambers: hall_and_annexe,
    annotation_headings: "annotation,Chosen_Chamber,scan,x,y,z,text\n",
    annotations: ["A3,Hall,s,2,2,1,Jar", "A2,Hall,s,6,2,1,Bed", "A1,Crypt,s,1,2,1,Couch"],
  }

  with_survey(survey, () => {
    expect annotation_report(1) == [
      "Annotations: 3 filed (0 near a boundary), 0 unplaced",
      "",
      "Chamber choices that weren't followed:",
      "  A1: no chamber is named Crypt",
      "  A2: it isn't in or near Hall",
    ]
  })
}

test "choosing the hall for a note in or on its shrine is reported, and not followed"
    with scenarios {
  survey = Sketch {
    chambers: [hall, shrine],
    annotation_headings: columns_with_choice,
    annotations: [
      "a,s,5,3,1,Hall",
      "b,s,2.95,3,1,Hall",
      "c,s,2.9499,3,1,Hall",
      "d,s,2.95,3,1,Shrine",
    ],
  }

  with_survey(survey, () => {
    expect annotation_report(1) == [
      "Annotations: 4 filed (2 near a boundary), 0 unplaced",
      "",
      "Annotations within 50.0 mm of a second chamber:",
      "  b: filed in Shrine, but also near Hall",
      "",
      "Chamber choices that weren't followed:",
      "  a: it's in or near Shrine, which is inside Hall",
      "  b: it's in or near Shrine, which is inside Hall",
    ]
    expect rows_of("boundaries.csv")
      == ["b,Shrine,between chambers,-50.0,Hall", "d,Shrine,between chambers,-50.0,Hall"]
  })
}

test "a choice can't control the terminal" with scenarios {
  survey = Sketch {
    chambers: hall_and_annexe,
    annotation_headings: columns_with_choice,
    annotations: ["A1,s,2,2,1,\"Hall\nor\u{1b}[2J\""],
  }

  with_survey(survey, () => {
    expect annotation_report(1).last() == "  A1: no chamber is named Hall\u{fffd}or\u{fffd}[2J"
  })
}

// Runs a survey that has to be refused, and returns the message.
fn refusal() -> Text {
  result = run_command("in out")
  expect result.exit_code == 2 and result.stdout == "" and read_file("out/report.txt") is none
  result.stderr.trim_prefix("tombframe: ").trim_suffix("\n")
}

test "ditto marks stop the run, whatever else is in their rows" with scenarios {
  (file, line, rows) = each(
    (
      "annotations.csv",
      3,
      """
        annotation,type,scan,x,y,z,text
        A1,Furniture,s,1,2,1,Stool
        A2,",s,2,2,1,Bed
        A3,",s,5,2,1,"Couch, gilded"
        """,
    ),
    (
      "annotations.csv",
      2,
      """
        annotation,scan,x,y,z,text
        A2,s,2,2,1,"
        A3,lost,?,?,?,"
        """,
    ),
    (
      "links.csv",
      2,
      """
        link,by,scan,reference,x,y,z,rotation,error_mm,discard_reason
        L1,",s,M,?,?,?,?,?,tripod moved
        L2,",s,M,0,0,0,0 0 0,1,
        """,
    ),
    (
      "links.csv",
      2,
      """
        link,by,scan,reference,x,y,z,rotation,error_mm
        L1,",s,M,0,0,0,0 0 0,1
        L2,",s,M,0.5,0,0,"1 0 0
        0 1 0
        0 0 1",50
        """,
    ),
    (
      "chambers.csv",
      2,
      """
        chamber,level,floor,ceiling,outline,note
        Hall,",0,3,0 0;4 0;4 4;0 4,
        Annexe,",0,3,4 0;7 0;7 4;4 4,"robbed, resealed"
        """,
    ),
  )
  survey = Sketch { chambers: hall_and_annexe, annotations: ["A1,s,1,1,1"] }
  with_survey(survey, () => {
    write_file("in/{file}", "{rows}\n")
    expect refusal() == "{file} line {line}: {stray_quote_message}"
  })
}

test "a spreadsheet's ditto marks and other cells of several lines are read" with scenarios {
  survey = Sketch {
    link_headings: "link,by,scan,reference,x,y,z,rotation,error_mm,reason\n",
    links: ["L1,\"\"\"\",s,M,0,0,0,\"1 0 0\n0 1 0\n0 0 1\",1,first setup"],
    chambers: hall_and_annexe,
    annotation_headings: "annotation,scan,x,y,z,text\n",
    annotations: [
      "A1,s,1,1,1,\"Offerings:\nbread, beer, oxen, fowl, alabaster, linen\"",
      `A2,s,2,1,1,""""`,
      `A3,s,2,2,1,""""`,
      `A4,s,3,2,1,", and its lid"`,
    ],
  }

  with_survey(survey, () => {
    expect annotation_report(0) == ["Annotations: 4 filed (0 near a boundary), 0 unplaced"]
  })
}

test "a nearly right heading stops the run, and is told its spelling" with scenarios {
  chosen = Sketch {
    chambers: hall_and_annexe,
    annotation_headings: "annotation,scan,x,y,z,chosen-chamber\n",
    annotations: ["A1,s,3.98,2,1,Annexe"],
  }

  with_survey(chosen, () => {
    expect refusal()
      == `annotations.csv line 1: the heading "chosen-chamber" should be "chosen_chamber"`
  })

  discarded = Sketch {
    link_headings: link_columns.replace("\n", ",Discard reason\n"),
    links: ["L1,s,M,0.5,0,0,0 0 0,1,tripod moved"],
    annotations: ["A1,s,1,1,1"],
  }

  with_survey(discarded, () => {
    expect refusal() == `links.csv line 1: the heading "discard reason" should be "discard_reason"`
  })
}

test "a note between a shrine and its hall's wall isn't filed next door" with scenarios {
  survey = Sketch {
    chambers: hall_and_annexe + ["Shrine,0,2,3 1;3.92 1;3.92 2;3 2"],
    annotation_headings: columns_with_choice,
    annotations: [
      "A1,s,3.965,1.5,1,",
      "A2,s,3.965,1.5,1,Hall",
      "A3,s,3.965,1.5,1,Annexe",
      "A4,s,3.975,1.5,1,",
      "A5,s,4.02,1.5,1,",
    ],
  }

  with_survey(survey, () => {
    expect annotation_report(1) == [
      "Annotations: 5 filed (5 near a boundary), 0 unplaced",
      "",
      "Annotations within 50.0 mm of a second chamber:",
      "  A5: filed in Annexe, but also near Hall",
      "  A4: filed in Hall, but also near Annexe",
      "  A1: filed in Shrine, but also near Annexe, Hall",
      "  A2: filed in Shrine, but also near Annexe, Hall",
      "",
      "Chamber choices that weren't followed:",
      "  A2: it's in or near Shrine, which is inside Hall",
    ]
    expect rows_of("boundaries.csv").has(`A1,Shrine,between chambers,-45.0,"Annexe, Hall"`)
    expect rows_of("boundaries.csv").has(`A3,Annexe,between chambers,-35.0,"Hall, Shrine"`)
  })
}

test "a letter that isn't UTF-8 is reported with its line" with scenarios {
  with_survey(two_scans, () => {
    start = "annotation,scan,x,y,z,text\nA1,A,1,1,1,Stool\nA2,A,2,1,1,St"
    write_file("in/annotations.csv", concat([start.bytes, [0xe8], "le\n"]))
    expect refusal() == "annotations.csv line 3: it isn't UTF-8 text"
  })
}

test "any table's first byte that isn't UTF-8 is reported with its line" (seed: u32)
    with scenarios {
  var rng = random.new(seed)
  file = ["scans", "markers", "links", "chambers", "annotations"][rng.below(5)]
  lines = ["\n", "a,b\r\n", "\u{feff}St\u{e8}le\n", "\"\u{13080}\n"]
  earlier = List.filled_by(rng.below(6), _ => lines[rng.below(lines.size)])

  // These are Windows-1252, UTF-16, a character that's cut short, and half of a surrogate pair.
  faults: List<List<u8>> = [[0xe8], [0xff, 0xfe], [0xf0, 0x93], [0xed, 0xa0, 0x80]]
  fault = faults[rng.below(faults.size)]
  var bytes = concat([earlier.join("").bytes, "x".repeat(rng.below(2)).bytes, fault])
  if rng.below(2) == 0 { bytes.extend(concat(["\n", fault])) }
  with_survey(two_scans, () => {
    write_file("in/{file}.csv", bytes)
    expect refusal() == "{file}.csv line {earlier.size + 1}: it isn't UTF-8 text"
  })
}

test "a chain through mixed units and axes places an annotation, and checks other links"
    with scenarios {
  survey = Sketch {
    scans: ["a,ft,RFU", "b,cm,RUF", "c,mm,RUB"],
    markers: ["M,100,200,10,90"],
    links: [
      "L1,a,M,0,2,0,0 0 0,1",
      "L2,b,a,10,0,0,0 0 1 -1 0 0 0 1 0,1",
      "L3,c,b,0,-100,300,0 -90 0,1",
      "L4,c,M,6.048,2,-1,90 -90 0,5",
      "L5,c,M,6.048,2,-1.02,90 -90 0,5",
    ],
    chambers: [
      "Pit,6,9.5,100 193.3; 101.02 193.3; 101.02 193.6; 100 193.6",
      "Niche,6.9,7.1,101.02 193.3; 103 193.3; 103 193.6; 101.02 193.6",
    ],
    annotations: ["n,c,1000,500,-2000"],
  }

  with_survey(survey, () => {
    stdout = """
      Scans: 3 placed, 0 unanchored
      Links: 3 used, 1 agreeing, 1 disagreeing, 0 unanchored, 0 rejected
      Annotations: 1 filed (1 near a boundary), 0 unplaced
      Annotation positions are in metres, rounded to 0.1 mm.

      Links that disagree by more than 10.0 mm or 0.100 degrees:
        L5: 20.0 mm and 0.000 degrees, against link L3, link L2, link L1

      Annotations within 50.0 mm of a second chamber:
        n: filed in Pit, but also near Niche

      """
    expect run_command("in out") == CommandResult { exit_code: 1, stdout }
  })
}

test "a tie between chains goes to fewer links, and then by name, under any limits" with scenarios {
  survey = Sketch {
    scans: in_metres(["a", "b", "c"]),
    links: [
      "L1,a,M,0,1,0,0 0 0,3",
      "L2,b,a,0,1,0,0 0 0,4",
      "L3,b,M,0.0201,2,0,0 0 0,5",
      "L6,c,M,0,3,0,0.501 0 0,2",
      "L5,c,M,0.02,3,0,0.5 0 0,2",
      "L4,c,M,0,3,0,0 0 0,2",
    ],
  }

  with_survey(survey, () => {
    stdout = """
      Scans: 3 placed, 0 unanchored
      Links: 3 used, 1 agreeing, 2 disagreeing, 0 unanchored, 0 rejected
      Annotations: 0 filed (0 near a boundary), 0 unplaced
      Annotation positions are in metres, rounded to 0.1 mm.

      Links that disagree by more than 20.0 mm or 0.500 degrees:
        L2: 20.1 mm and 0.000 degrees, against link L3, link L1
        L6: 0.0 mm and 0.501 degrees, against link L4

      """
    expect run_command("in out --max-shift 20 --max-turn 0.5")
      == CommandResult { exit_code: 1, stdout }
  })
}

test "the report says why each link was rejected, without reading an unknown scan's numbers"
    with scenarios {
  survey = Sketch {
    links: [
      "L4,s,M,0,0,0,1.01 0 0 0 1 0 0 0 1,0.5",
      "L3,s,s,?,?,?,?,?",
      "L2,s,m,?,?,?,?,?",
      "L1,s,M,0,0,0,0 0 0,1",
    ],
    chambers: [hall],
    annotations: ["A1,M,1,1,1", "A2,lost,?,?,?"],
  }

  with_survey(survey, () => {
    stdout = """
      Scans: 1 placed, 0 unanchored
      Links: 1 used, 0 agreeing, 0 disagreeing, 0 unanchored, 3 rejected
      Annotations: 1 filed (0 near a boundary), 1 unplaced
      Annotation positions are in metres, rounded to 0.1 mm.

      Rejected links:
        L2: no scan or marker is named "m"
        L3: both of its ends are the same
        L4: its matrix would stretch or shear the scan

      Unplaced annotations:
        A2: unknown scan

      """
    expect run_command("in out") == CommandResult { exit_code: 1, stdout }
  })
}

test "the report names 50 links of a long loop, and says where the rest are" with scenarios {
  chain = List.filled_by(51, n => "L{n + 2},S{n + 2},S{n + 1},0,1,0,0 0 0,1")
  survey = Sketch {
    scans: List.filled_by(52, n => "S{n + 1},m,RFU"),
    links: chain + ["L1,S1,M,0,1,0,0 0 0,1", "X,S52,M,0.09,52,0,0 0 0,20"],
  }

  with_survey(survey, () => {
    fifty_links = List.filled_by(50, n => "link L{52 - n}").join(", ")
    stdout = """
      Scans: 52 placed, 0 unanchored
      Links: 52 used, 0 agreeing, 1 disagreeing, 0 unanchored, 0 rejected
      Annotations: 0 filed (0 near a boundary), 0 unplaced
      Annotation positions are in metres, rounded to 0.1 mm.

      Links that disagree by more than 10.0 mm or 0.100 degrees:
        X: 90.0 mm and 0.000 degrees, against {fifty_links}, the used links between S2 and M

      """
    expect run_command("in out") == CommandResult { exit_code: 1, stdout }
  })
}

test "among several levels, a refused choice names the first chamber that's inside it"
    with scenarios {
  survey = Sketch {
    chambers: [
      hall,
      shrine,
      "Sarcophagus,0.5,1.5,4 2.5; 7 2.5; 7 3.5; 4 3.5",
      "Pit,-1,1,2 2; 4 2; 4 4; 2 4",
    ],
    annotation_headings: columns_with_choice,
    annotations: [
      "a,s,5,3,1,Hall",
      "b,s,5,3,1,Shrine",
      "c,s,3.1,3,0.4,",
      "d,s,3.1,3,0.6,",
      "e,s,3.1,3,0.6,Pit",
    ],
  }

  with_survey(survey, () => {
    expect annotation_report(1) == [
      "Annotations: 5 filed (3 near a boundary), 0 unplaced",
      "",
      "Annotations within 50.0 mm of a second chamber:",
      "  c: filed in Pit, but also near Shrine",
      "  d: filed in Shrine, but also near Pit",
      "",
      "Chamber choices that weren't followed:",
      "  a: it's in or near Sarcophagus, which is inside Hall",
      "  b: it's in or near Sarcophagus, which is inside Shrine",
    ]
  })
}

test "a quote that's left open before a word stops the run, if it hides what looks like a row"
    with scenarios {
  (file, line, rows) = each(
    (
      "annotations.csv",
      2,
      """
        annotation,scan,x,y,z,text
        A1,s,1,1,1,"Couch, gilded
        A2,s,2,1,1,A crack of 12"
        """,
    ),
    (
      "annotations.csv",
      1,
      """
        annotation,scan,x,y,z,"text, in English
        A1,s,2,1,1,A crack of 12"
        """,
    ),
    (
      "links.csv",
      3,
      """
        link,scan,reference,x,y,z,rotation,error_mm,discard_reason
        L1,s,M,0,0,0,0 0 0,1,
        L2,s,M,?,?,?,?,?,"Tripod moved
        L3,s,M,?,?,?,?,?,Out by 2"
        """,
    ),
  )
  survey = Sketch { chambers: [hall] }
  with_survey(survey, () => {
    write_file("in/{file}", "{rows}\n")
    expect refusal() == "{file} line {line}: {stray_quote_message}"
  })
}
