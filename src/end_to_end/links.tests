// Runs the command on links that are used, checked, rejected or discarded by hand.
import server/scenarios { CommandResult, run_command }
import ../main { rows_of, with_survey }
import ../samples { Sketch, columns_with_reason, hall, in_metres, two_scans }

test "every link is listed with what became of it" with scenarios {
  survey = Sketch {
    ..two_scans,
    links: two_scans.links + ["L3,B,M,1,2.02,0,90 0 0,9", "L0,B,X,0,0,0,0 0 0,1"],
  }

  with_survey(survey, () => {
    expect run_command("in out").exit_code == 1
    expect rows_of("links.csv") == [
      "L1,A,M,used,,,",
      "L2,B,A,used,,,",
      `L3,B,M,disagrees,20.0,0.000,"link L2, link L1"`,
      `L0,B,X,rejected,,,"no scan or marker is named ""X"""`,
    ]
  })
}

test "a chain through mixed units and axes places an annotation, and checks other links"
    with scenarios {
  survey = Sketch {
    scans: ["a,ft,RFU", "b,cm,RUF", "c,mm,RUB"],
    markers: ["M,100,200,10,90"],
    links: [
      "L1,a,M,0,2,0,0 0 0,1",
      "L2,b,a,10,0,0,0 0 1 -1 0 0 0 1 0,1",
      "L3,c,b,0,-100,300,0 -90 0,1",
      "L4,c,M,6.048,2,-1,90 -90 0,5",
      "L5,c,M,6.048,2,-1.02,90 -90 0,5",
    ],
    chambers: [
      "Pit,6,9.5,100 193.3; 101.02 193.3; 101.02 193.6; 100 193.6",
      "Niche,6.9,7.1,101.02 193.3; 103 193.3; 103 193.6; 101.02 193.6",
    ],
    annotations: ["n,c,1000,500,-2000"],
  }

  with_survey(survey, () => {
    stdout = """
      Scans: 3 placed, 0 unanchored
      Links: 3 used, 1 agreeing, 1 disagreeing, 0 unanchored, 0 rejected
      Annotations: 1 filed (1 near a boundary), 0 unplaced
      Annotation positions are in metres, rounded to 0.1 mm.

      Links that disagree by more than 10.0 mm or 0.100 degrees:
        L5: 20.0 mm and 0.000 degrees, against link L3, link L2, link L1

      Annotations within 50.0 mm of a second chamber:
        n: filed in Pit, but also near Niche

      """
    expect run_command("in out") == CommandResult { exit_code: 1, stdout }
  })
}

test "a tie between chains goes to fewer links, and then by name, under any limits" with scenarios {
  survey = Sketch {
    scans: in_metres(["a", "b", "c"]),
    links: [
      "L1,a,M,0,1,0,0 0 0,3",
      "L2,b,a,0,1,0,0 0 0,4",
      "L3,b,M,0.0201,2,0,0 0 0,5",
      "L6,c,M,0,3,0,0.501 0 0,2",
      "L5,c,M,0.02,3,0,0.5 0 0,2",
      "L4,c,M,0,3,0,0 0 0,2",
    ],
  }

  with_survey(survey, () => {
    stdout = """
      Scans: 3 placed, 0 unanchored
      Links: 3 used, 1 agreeing, 2 disagreeing, 0 unanchored, 0 rejected
      Annotations: 0 filed (0 near a boundary), 0 unplaced
      Annotation positions are in metres, rounded to 0.1 mm.

      Links that disagree by more than 20.0 mm or 0.500 degrees:
        L2: 20.1 mm and 0.000 degrees, against link L3, link L1
        L6: 0.0 mm and 0.501 degrees, against link L4

      """
    expect run_command("in out --max-shift 20 --max-turn 0.5")
      == CommandResult { exit_code: 1, stdout }
  })
}

test "the report names 50 links of a long loop, and says where the rest are" with scenarios {
  chain = List.filled_by(51, n => "L{n + 2},S{n + 2},S{n + 1},0,1,0,0 0 0,1")
  survey = Sketch {
    scans: List.filled_by(52, n => "S{n + 1},m,RFU"),
    links: chain + ["L1,S1,M,0,1,0,0 0 0,1", "X,S52,M,0.09,52,0,0 0 0,20"],
  }

  with_survey(survey, () => {
    fifty_links = List.filled_by(50, n => "link L{52 - n}").join(", ")
    stdout = """
      Scans: 52 placed, 0 unanchored
      Links: 52 used, 0 agreeing, 1 disagreeing, 0 unanchored, 0 rejected
      Annotations: 0 filed (0 near a boundary), 0 unplaced
      Annotation positions are in metres, rounded to 0.1 mm.

      Links that disagree by more than 10.0 mm or 0.100 degrees:
        X: 90.0 mm and 0.000 degrees, against {fifty_links}, the used links between S2 and M

      """
    expect run_command("in out") == CommandResult { exit_code: 1, stdout }
  })
}

test "a rejected link is enough to need attention" with scenarios {
  survey = Sketch { ..two_scans, links: two_scans.links + ["L3,A,M,0,2,0,2 0 0 0 2 0 0 0 2,1"] }
  with_survey(survey, () => {
    expect run_command("in out").exit_code == 1
    expect rows_of("links.csv")[2] == "L3,A,M,rejected,,,its matrix would stretch or shear the scan"
  })
}

test "the report says why each link was rejected, without reading an unknown scan's numbers"
    with scenarios {
  survey = Sketch {
    links: [
      "L4,s,M,0,0,0,1.01 0 0 0 1 0 0 0 1,0.5",
      "L3,s,s,?,?,?,?,?",
      "L2,s,m,?,?,?,?,?",
      "L1,s,M,0,0,0,0 0 0,1",
    ],
    chambers: [hall],
    annotations: ["A1,M,1,1,1", "A2,lost,?,?,?"],
  }

  with_survey(survey, () => {
    stdout = """
      Scans: 1 placed, 0 unanchored
      Links: 1 used, 0 agreeing, 0 disagreeing, 0 unanchored, 3 rejected
      Annotations: 1 filed (0 near a boundary), 1 unplaced
      Annotation positions are in metres, rounded to 0.1 mm.

      Rejected links:
        L2: no scan or marker is named "m"
        L3: both of its ends are the same
        L4: its matrix would stretch or shear the scan

      Unplaced annotations:
        A2: unknown scan

      """
    expect run_command("in out") == CommandResult { exit_code: 1, stdout }
  })
}

test "a mirrored link anchors nothing, and nor do the links beyond it" with scenarios {
  survey = Sketch {
    ..two_scans,
    links: ["L1,A,M,0,2,0,-1 0 0 0 1 0 0 0 1,3", "L2,B,A,1,0,0,90 0 0,4"],
  }

  with_survey(survey, () => {
    result = run_command("in out")
    expect result.exit_code == 1
      and result.stdout.lines()[..3] == [
        "Scans: 0 placed, 2 unanchored",
        "Links: 0 used, 0 agreeing, 0 disagreeing, 1 unanchored, 1 rejected",
        "Annotations: 0 filed (0 near a boundary), 2 unplaced",
      ]
    expect rows_of("scans.csv").is_empty() and rows_of("annotations.csv").is_empty()
    expect rows_of("unanchored.csv") == ["A", "B"]
    expect rows_of("links.csv")[0] == "L2,B,A,unanchored,,,"
    expect rows_of("unplaced.csv")
      == ["N1,unanchored scan,,,,A,0,-1,1,stair", "N2,unanchored scan,,,,B,-100,50,0,door"]
  })
}

test "a name in a rejected link can't control the terminal" with scenarios {
  survey = Sketch { ..two_scans, links: two_scans.links + ["L3,A,\u{1b}[2J,0,0,0,0 0 0,1"] }
  with_survey(survey, () => {
    stdout = run_command("in out").stdout
    expect stdout.contains("L3: no scan or marker") and not stdout.contains("\u{1b}")
  })
}

test "a link with a reason is discarded, and needs no attention" with scenarios {
  survey = Sketch {
    scans: in_metres(["a", "b", "c"]),
    link_headings: columns_with_reason,
    links: [
      "L6,gone,a,,,,,,Scan was lost",
      "L1,a,M,0,4,0,0 0 0,2,",
      "L2,b,a,0.09,4,0,0 0 0,2, Tripod was knocked ",
      "L3,c,b,0,4,0,0 0 0,2,  ",
      "L4,b,M,0,8,0,0 0 0,4,",
      "L5,c,a,0,8,0,0 0 0,4,",
    ],
    annotations: ["n,c,1,0,1"],
  }

  with_survey(survey, () => {
    stdout = """
      Scans: 3 placed, 0 unanchored
      Links: 3 used, 1 agreeing, 0 disagreeing, 0 unanchored, 0 rejected, 2 discarded
      Annotations: 1 filed (1 near a boundary), 0 unplaced
      Annotation positions are in metres, rounded to 0.1 mm.

      Discarded links:
        L2: Tripod was knocked
        L6: Scan was lost

      """
    expect run_command("in out") == CommandResult { stdout }
    expect rows_of("links.csv")[4..]
      == ["L2,b,a,discarded,,,Tripod was knocked", "L6,gone,a,discarded,,,Scan was lost"]
    expect rows_of("annotations.csv") == ["n,Corridor,1.0000,12.0000,1.0000,c,1,0,1"]
  })
}

test "a reason is archived as it was written, but can't control the terminal" with scenarios {
  reason = "\"Knocked,\ntwice\u{1b}[2J\""
  survey = Sketch {
    scans: in_metres(["a"]),
    link_headings: columns_with_reason,
    links: ["L1,a,M,0,4,0,0 0 0,2,{reason}"],
  }

  with_survey(survey, () => {
    result = run_command("in out")
    expect result.exit_code == 1 and rows_of("unanchored.csv") == ["a"]
    expect result.stdout.ends_with("\n  L1: Knocked,\u{fffd}twice\u{fffd}[2J\n")
    expect rows_of("links.csv").join("\n") == "L1,a,M,discarded,,,{reason}"
  })
}
