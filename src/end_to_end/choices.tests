// Runs the command on annotations that have a chosen chamber.
import server/scenarios { CommandResult, run_command }
import ../main { annotation_report, lines_of, rows_of, with_survey }
import ../samples { Sketch, columns_with_choice, hall, hall_and_annexe, in_metres, shrine }

test "a seal on a doorway is filed in its chosen chamber" with scenarios {
  survey = Sketch {
    chambers: hall_and_annexe,
    annotation_headings: columns_with_choice,
    annotations: ["A1,s,3.98,2,1,Annexe"],
  }

  with_survey(survey, () => {
    expect annotation_report(0) == ["Annotations: 1 filed (1 near a boundary), 0 unplaced"]
    expect lines_of("annotations.csv") == [
      "annotation,chamber,east,north,up,scan,x,y,z,chosen_chamber",
      "A1,Annexe,3.9800,2.0000,1.0000,s,3.98,2,1,Annexe",
    ]
    expect rows_of("boundaries.csv") == ["A1,Annexe,between chambers,-20.0,Hall"]
  })
}

test "spaces around a choice are ignored, and a blank is no choice" with scenarios {
  survey = Sketch {
    chambers: hall_and_annexe,
    annotation_headings: columns_with_choice,
    annotations: ["A1,s,3.98,2,1, Hall ", "A2,s,3.98,3,1,  "],
  }

  with_survey(survey, () => {
    expect annotation_report(0) == [
      "Annotations: 2 filed (2 near a boundary), 0 unplaced",
      "",
      "Annotations within 50.0 mm of a second chamber:",
      "  A2: filed in Hall, but also near Annexe",
    ]
    expect rows_of("annotations.csv") == [
      "A1,Hall,3.9800,2.0000,1.0000,s,3.98,2,1, Hall ",
      "A2,Hall,3.9800,3.0000,1.0000,s,3.98,3,1,  ",
    ]
  })
}

test "a choice reaches as far as the margin, and no further" with scenarios {
  survey = Sketch {
    chambers: hall_and_annexe,
    annotation_headings: columns_with_choice,
    annotations: ["A1,s,3.95,2,1,Annexe", "A2,s,3.9499,2,1,Annexe"],
  }

  with_survey(survey, () => {
    expect annotation_report(1) == [
      "Annotations: 2 filed (1 near a boundary), 0 unplaced",
      "",
      "Chamber choices that weren't followed:",
      "  A2: it isn't in or near Annexe",
    ]
    expect rows_of("annotations.csv") == [
      "A1,Annexe,3.9500,2.0000,1.0000,s,3.95,2,1,Annexe",
      "A2,Hall,3.9499,2.0000,1.0000,s,3.9499,2,1,Annexe",
    ]
  })
}

test "a wider margin lets a choice reach further" with scenarios {
  survey = Sketch {
    chambers: hall_and_annexe,
    annotation_headings: columns_with_choice,
    annotations: ["A1,s,3.95,2,1,Annexe", "A2,s,3.9499,2,1,Annexe"],
  }

  with_survey(survey, () => {
    expect annotation_report(0, "--margin 100")
      == ["Annotations: 2 filed (2 near a boundary), 0 unplaced"]
    expect rows_of("boundaries.csv")
      == ["A1,Annexe,between chambers,-50.0,Hall", "A2,Annexe,between chambers,-50.1,Hall"]
  })
}

test "a choice that names no chamber is reported, and otherwise counts as none" with scenarios {
  survey = Sketch {
    chambers: hall_and_annexe,
    annotation_headings: columns_with_choice,
    annotations: ["A1,s,3.98,2,1,annexe"],
  }

  with_survey(survey, () => {
    expect annotation_report(1) == [
      "Annotations: 1 filed (1 near a boundary), 0 unplaced",
      "",
      "Annotations within 50.0 mm of a second chamber:",
      "  A1: filed in Hall, but also near Annexe",
      "",
      "Chamber choices that weren't followed:",
      "  A1: no chamber is named annexe",
    ]
  })
}

test "choosing the hall for a note in or on its shrine is reported, and not followed"
    with scenarios {
  survey = Sketch {
    chambers: [hall, shrine],
    annotation_headings: columns_with_choice,
    annotations: [
      "a,s,5,3,1,Hall",
      "b,s,2.95,3,1,Hall",
      "c,s,2.9499,3,1,Hall",
      "d,s,2.95,3,1,Shrine",
    ],
  }

  with_survey(survey, () => {
    expect annotation_report(1) == [
      "Annotations: 4 filed (2 near a boundary), 0 unplaced",
      "",
      "Annotations within 50.0 mm of a second chamber:",
      "  b: filed in Shrine, but also near Hall",
      "",
      "Chamber choices that weren't followed:",
      "  a: it's in or near Shrine, which is inside Hall",
      "  b: it's in or near Shrine, which is inside Hall",
    ]
    expect rows_of("boundaries.csv")
      == ["b,Shrine,between chambers,-50.0,Hall", "d,Shrine,between chambers,-50.0,Hall"]
  })
}

test "among several levels, a refused choice names the first chamber that's inside it"
    with scenarios {
  survey = Sketch {
    chambers: [
      hall,
      shrine,
      "Sarcophagus,0.5,1.5,4 2.5; 7 2.5; 7 3.5; 4 3.5",
      "Pit,-1,1,2 2; 4 2; 4 4; 2 4",
    ],
    annotation_headings: columns_with_choice,
    annotations: [
      "a,s,5,3,1,Hall",
      "b,s,5,3,1,Shrine",
      "c,s,3.1,3,0.4,",
      "d,s,3.1,3,0.6,",
      "e,s,3.1,3,0.6,Pit",
    ],
  }

  with_survey(survey, () => {
    expect annotation_report(1) == [
      "Annotations: 5 filed (3 near a boundary), 0 unplaced",
      "",
      "Annotations within 50.0 mm of a second chamber:",
      "  c: filed in Pit, but also near Shrine",
      "  d: filed in Shrine, but also near Pit",
      "",
      "Chamber choices that weren't followed:",
      "  a: it's in or near Sarcophagus, which is inside Hall",
      "  b: it's in or near Sarcophagus, which is inside Shrine",
    ]
  })
}

test "choices that weren't followed go by name, and not by chamber" with scenarios {
  survey = Sketch {
    chambers: hall_and_annexe,
    annotation_headings: "annotation,Chosen_Chamber,scan,x,y,z,text\n",
    annotations: ["A3,Hall,s,2,2,1,Jar", "A2,Hall,s,6,2,1,Bed", "A1,Crypt,s,1,2,1,Couch"],
  }

  with_survey(survey, () => {
    expect annotation_report(1) == [
      "Annotations: 3 filed (0 near a boundary), 0 unplaced",
      "",
      "Chamber choices that weren't followed:",
      "  A1: no chamber is named Crypt",
      "  A2: it isn't in or near Hall",
    ]
  })
}

test "an unplaced annotation stays unplaced whatever its choice, and is listed once"
    with scenarios {
  survey = Sketch {
    scans: in_metres(["s", "u"]),
    chambers: hall_and_annexe,
    annotation_headings: columns_with_choice,
    annotations: ["A1,s,-0.2,2,1,Hall", "A2,u,2,2,1,Hall", "A3,s,2,,1,Crypt"],
  }

  with_survey(survey, () => {
    stdout = """
      Scans: 1 placed, 1 unanchored
      Links: 1 used, 0 agreeing, 0 disagreeing, 0 unanchored, 0 rejected
      Annotations: 0 filed (0 near a boundary), 3 unplaced
      Annotation positions are in metres, rounded to 0.1 mm.

      Unanchored scans, which have no site position:
        u

      Unplaced annotations:
        A1: outside every chamber
        A2: unanchored scan
        A3: missing coordinates

      """
    expect run_command("in out") == CommandResult { exit_code: 1, stdout }
  })
}

test "a choice can't control the terminal" with scenarios {
  survey = Sketch {
    chambers: hall_and_annexe,
    annotation_headings: columns_with_choice,
    annotations: ["A1,s,2,2,1,\"Hall\nor\u{1b}[2J\""],
  }

  with_survey(survey, () => {
    expect annotation_report(1).last() == "  A1: no chamber is named Hall\u{fffd}or\u{fffd}[2J"
  })
}
