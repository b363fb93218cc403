// Runs the command on chambers that touch, overlap or are inside one another.
import server/scenarios
import ../main { annotation_report, rows_of, with_survey }
import ../samples { Sketch, columns_with_choice, hall, hall_and_annexe, shrine }

test "a shrine inside its hall keeps its annotations" with scenarios {
  survey = Sketch { chambers: [hall, shrine], annotations: ["a,s,5,3,1", "b,s,1,1,1"] }
  with_survey(survey, () => {
    expect annotation_report(0) == ["Annotations: 2 filed (0 near a boundary), 0 unplaced"]
    expect rows_of("annotations.csv")
      == ["b,Hall,1.0000,1.0000,1.0000,s,1,1,1", "a,Shrine,5.0000,3.0000,1.0000,s,5,3,1"]
    expect rows_of("boundaries.csv").is_empty()
  })
}

test "a note on a shrine's wall is the shrine's, and names the hall" with scenarios {
  survey = Sketch {
    chambers: [hall, shrine],
    annotations: ["a,s,2.95,3,1", "b,s,2.9499,3,1", "c,s,3.05,3,1", "d,s,3.0501,3,1"],
  }

  with_survey(survey, () => {
    expect annotation_report(0) == [
      "Annotations: 4 filed (2 near a boundary), 0 unplaced",
      "",
      "Annotations within 50.0 mm of a second chamber:",
      "  a: filed in Shrine, but also near Hall",
      "  c: filed in Shrine, but also near Hall",
    ]
    expect rows_of("boundaries.csv")
      == ["a,Shrine,between chambers,-50.0,Hall", "c,Shrine,between chambers,50.0,Hall"]
  })
}

test "with no margin, only a note exactly on a shrine's wall names the hall" with scenarios {
  survey = Sketch {
    chambers: [hall, shrine],
    annotations: ["a,s,3,3,1", "b,s,2.9999,3,1", "c,s,3.0001,3,1"],
  }

  with_survey(survey, () => {
    expect annotation_report(0, "--margin 0") == [
      "Annotations: 3 filed (1 near a boundary), 0 unplaced",
      "",
      "Annotations within 0.0 mm of a second chamber:",
      "  a: filed in Shrine, but also near Hall",
    ]
  })
}

test "chambers may be inside one another to several levels" with scenarios {
  survey = Sketch {
    chambers: [shrine, "Sarcophagus,0.5,1.5,4 2.5; 7 2.5; 7 3.5; 4 3.5", hall],
    annotations: ["a,s,5,3,1", "b,s,3.99,3,1", "c,s,3.5,3,1"],
  }

  with_survey(survey, () => {
    expect annotation_report(0) == [
      "Annotations: 3 filed (1 near a boundary), 0 unplaced",
      "",
      "Annotations within 50.0 mm of a second chamber:",
      "  b: filed in Sarcophagus, but also near Shrine",
    ]
  })
}

test "of two inner chambers the deeper wins, and then the first by name" with scenarios {
  survey = Sketch {
    chambers: [hall, "East chest,0,1,5 2; 6 2; 6 3; 5 3", "West chest,0,1,3 2; 5 2; 5 3; 3 3"],
    annotations: ["a,s,4.98,2.5,0.5", "b,s,5,2.5,0.5"],
  }

  with_survey(survey, () => {
    expect annotation_report(0) == [
      "Annotations: 2 filed (2 near a boundary), 0 unplaced",
      "",
      "Annotations within 50.0 mm of a second chamber:",
      "  b: filed in East chest, but also near Hall, West chest",
      "  a: filed in West chest, but also near East chest, Hall",
    ]
  })
}

test "a note between a shrine and its hall's wall isn't filed next door" with scenarios {
  survey = Sketch {
    chambers: hall_and_annexe + ["Shrine,0,2,3 1;3.92 1;3.92 2;3 2"],
    annotation_headings: columns_with_choice,
    annotations: [
      "A1,s,3.965,1.5,1,",
      "A2,s,3.965,1.5,1,Hall",
      "A3,s,3.965,1.5,1,Annexe",
      "A4,s,3.975,1.5,1,",
      "A5,s,4.02,1.5,1,",
    ],
  }

  with_survey(survey, () => {
    expect annotation_report(1) == [
      "Annotations: 5 filed (5 near a boundary), 0 unplaced",
      "",
      "Annotations within 50.0 mm of a second chamber:",
      "  A5: filed in Annexe, but also near Hall",
      "  A4: filed in Hall, but also near Annexe",
      "  A1: filed in Shrine, but also near Annexe, Hall",
      "  A2: filed in Shrine, but also near Annexe, Hall",
      "",
      "Chamber choices that weren't followed:",
      "  A2: it's in or near Shrine, which is inside Hall",
    ]
    expect rows_of("boundaries.csv").has(`A1,Shrine,between chambers,-45.0,"Annexe, Hall"`)
    expect rows_of("boundaries.csv").has(`A3,Annexe,between chambers,-35.0,"Hall, Shrine"`)
  })
}

test "a chamber that sticks out by more than the margin only overlaps" with scenarios {
  survey = Sketch {
    chambers: [
      hall,
      "Niche,1,2,9 1; 10.05 1; 10.05 1.6; 9 1.6",
      "Recess,1,2,9 4; 10.0501 4; 10.0501 4.6; 9 4.6",
      "Pit,-1,0.5,4 2; 6 2; 6 4; 4 4",
    ],
    annotations: ["a,s,9.5,1.3,1.5", "b,s,9.5,4.3,1.5", "c,s,5,3,0.4"],
  }

  with_survey(survey, () => {
    expect annotation_report(0) == [
      "Annotations: 3 filed (2 near a boundary), 0 unplaced",
      "",
      "Annotations within 50.0 mm of a second chamber:",
      "  b: filed in Hall, but also near Recess",
      "  c: filed in Hall, but also near Pit",
    ]
  })
}

test "a store that the hall wraps around isn't inside it" with scenarios {
  survey = Sketch {
    chambers: ["Hall,0,4,0 0; 10 0; 10 6; 6 6; 6 3; 4 3; 4 6; 0 6", "Store,0,4,4 3; 6 3; 6 6; 4 6"],
    annotations: ["a,s,3.98,4,1"],
  }

  with_survey(survey, () => {
    expect annotation_report(0) == [
      "Annotations: 1 filed (1 near a boundary), 0 unplaced",
      "",
      "Annotations within 50.0 mm of a second chamber:",
      "  a: filed in Hall, but also near Store",
    ]
  })
}

test "an outline that's drawn twice isn't inside itself" with scenarios {
  survey = Sketch {
    chambers: [hall, "Hall again,0,4,10 6; 10 0; 0 0; 0 6"],
    annotations: ["a,s,5,3,1"],
  }

  with_survey(survey, () => {
    expect annotation_report(0) == [
      "Annotations: 1 filed (1 near a boundary), 0 unplaced",
      "",
      "Annotations within 50.0 mm of a second chamber:",
      "  a: filed in Hall, but also near Hall again",
    ]
  })
}

test "the report goes by chamber, and then by name" with scenarios {
  survey = Sketch {
    chambers: ["East chest,0,1,5 2; 6 2; 6 3; 5 3", "West chest,0,1,3 2; 5 2; 5 3; 3 3"],
    annotations: ["c,s,5.02,2.5,0.5", "a,s,4.98,2.5,0.5", "b,s,5,2.5,0.5"],
  }

  with_survey(survey, () => {
    expect annotation_report(0) == [
      "Annotations: 3 filed (3 near a boundary), 0 unplaced",
      "",
      "Annotations within 50.0 mm of a second chamber:",
      "  b: filed in East chest, but also near West chest",
      "  c: filed in East chest, but also near West chest",
      "  a: filed in West chest, but also near East chest",
    ]
  })
}
