// Runs the command, and reads the archive's tables of scans and annotations.
import server/scenarios { read_file, run_command }
import ../main { lines_of, rows_of, with_survey }
import ../samples { Sketch, two_scans }

test "each table has its heading" with scenarios {
  with_survey(two_scans, () => {
    expect run_command("in out").exit_code == 0
    for (name, heading) in [
      ("unanchored", "scan"),
      ("links", "link,scan,reference,status,shift_mm,turn_degrees,detail"),
      ("annotations", "annotation,chamber,east,north,up,scan,x,y,z,text"),
      ("unplaced", "annotation,reason,east,north,up,scan,x,y,z,text"),
      ("boundaries", "annotation,chamber,where,depth_mm,other_chambers"),
    ] {
      expect lines_of("{name}.csv")[0] == heading
    }

    expect lines_of("scans.csv")[0]
      == "scan,east,north,up,metres_per_unit,r11,r12,r13,r21,r22,r23,r31,r32,r33,"
        + "marker,placed_from,by_link,chain_length,error_mm"
  })
}

test "writes each scan's transform and chain" with scenarios {
  with_survey(two_scans, () => {
    expect run_command("in out").exit_code == 0
    expect rows_of("scans.csv").map(row => row.replace(".00000000000000", "")) == [
      "A,102.000000,200.000000,10.000000,1,0,1,0,-1,0,0,0,0,1,M,M,L1,1,3.000",
      "B,102.000000,199.000000,10.000000,0.01,-1,0,0,0,0,-1,0,1,0,M,A,L2,2,5.000",
    ]
    expect rows_of("unanchored.csv").is_empty()
  })
}

test "a precise chain isn't said to have no error" with scenarios {
  survey = Sketch { ..two_scans, links: ["L1,A,M,0,2,0,0 0 0,0.03", "L2,B,A,1,0,0,90 0 0,0.04"] }
  with_survey(survey, () => {
    expect run_command("in out").exit_code == 0
    expect rows_of("scans.csv")[0].ends_with(",L1,1,0.030")
    expect rows_of("scans.csv")[1].ends_with(",L2,2,0.050")
  })
}

test "an unanchored scan is listed, and gets no position" with scenarios {
  survey = Sketch { ..two_scans, scans: two_scans.scans + ["C,m,RFU"] }
  with_survey(survey, () => {
    expect run_command("in out").exit_code == 1
    expect rows_of("unanchored.csv") == ["C"] and rows_of("scans.csv").size == 2
  })
}

test "annotations are written by chamber, with their own cells as they were" with scenarios {
  survey = Sketch {
    ..two_scans,
    annotations: two_scans.annotations + ["N3,A,0,-0.01,1.0,\"=f, \"\"\u{1e25}tp\"\"\n \""],
  }

  with_survey(survey, () => {
    expect run_command("in out").exit_code == 0
    expect read_file("out/annotations.csv")
      == "annotation,chamber,east,north,up,scan,x,y,z,text\n"
        + "N2,east,103.0000,199.0000,10.5000,B,-100,50,0,door\n"
        + "N1,west,101.0000,200.0000,11.0000,A,0,-1,1,stair\n"
        + "N3,west,101.9900,200.0000,11.0000,A,0,-0.01,1.0,\"=f, \"\"\u{1e25}tp\"\"\n \"\n"
    expect rows_of("boundaries.csv") == ["N3,west,between chambers,10.0,east"]
    expect run_command("in narrow --margin 9.9").exit_code == 0
    expect read_file("narrow/boundaries.csv")
      == "annotation,chamber,where,depth_mm,other_chambers\n"
  })
}

test "boundaries.csv says which side an annotation is on, within 50 mm" with scenarios {
  // These name the marker, which is on the west wall and faces east.
  survey = Sketch {
    ..two_scans,
    annotations: two_scans.annotations + ["N3,M,0,0.05,1,", "N4,M,0,-0.05,1,", "N5,M,0,0.0501,1,"],
  }

  with_survey(survey, () => {
    result = run_command("in out")
    expect result.exit_code == 0 and result.stdout.contains("5 filed (2 near a boundary)")
    expect rows_of("boundaries.csv") == ["N3,west,just inside,50.0,", "N4,west,just outside,-50.0,"]
  })
}

test "an unplaced annotation keeps its cells" with scenarios {
  survey = Sketch {
    ..two_scans,
    annotations: two_scans.annotations + ["N3,Z,1,2,3,lost", "N4,A,0,0,9,high"],
  }

  with_survey(survey, () => {
    expect run_command("in out").exit_code == 1
    expect rows_of("unplaced.csv") == [
      "N3,unknown scan,,,,Z,1,2,3,lost",
      "N4,outside every chamber,102.0000,200.0000,19.0000,A,0,0,9,high",
    ]
  })
}

test "a column of the team's can't be mistaken for one of the archive's" with scenarios {
  survey = Sketch {
    ..two_scans,
    annotation_headings: "Chamber,scan,x,y,z,annotation,source_chamber\n",
    annotations: [],
  }

  with_survey(survey, () => {
    expect run_command("in out").exit_code == 0
    expect read_file("out/annotations.csv")
      == "annotation,chamber,east,north,up,source_source_chamber,scan,x,y,z,source_chamber\n"
  })
}

test "an unplaced annotation doesn't seem to have a chamber" with scenarios {
  survey = Sketch {
    ..two_scans,
    annotation_headings: "annotation,scan,x,y,z,chamber\n",
    annotations: ["N1,Z,0,0,0,west"],
  }

  with_survey(survey, () => {
    expect run_command("in out").exit_code == 1
    expect lines_of("unplaced.csv")[0]
      == "annotation,reason,east,north,up,scan,x,y,z,source_chamber"
  })
}
