// Runs the command on surveys that it has to refuse, and on one that only looks like them.
import random
import server/scenarios { CommandResult, read_file, run_command, write_file }
import ../main { annotation_report, with_survey }
import ../samples { Sketch, hall, hall_and_annexe, link_columns, stray_quote_message, two_scans }

// Runs a survey that has to be refused, and returns the message.
fn refusal() -> Text {
  result = run_command("in out")
  expect result.exit_code == 2 and result.stdout == "" and read_file("out/report.txt") is none
  result.stderr.trim_prefix("tombframe: ").trim_suffix("\n")
}

test "invalid input writes nothing" with scenarios {
  survey = Sketch { ..two_scans, scans: two_scans.scans + ["A,m,RFU"] }
  with_survey(survey, () => {
    expect run_command("in out") == CommandResult {
      exit_code: 2,
      stderr: "tombframe: scans.csv line 4: scan \"A\" is listed twice\n",
    }

    expect run_command("nowhere out").exit_code == 2
    expect read_file("out/scans.csv") is none
  })
}

test "a nearly right heading stops the run, and is told its spelling" with scenarios {
  chosen = Sketch {
    chambers: hall_and_annexe,
    annotation_headings: "annotation,scan,x,y,z,chosen-chamber\n",
    annotations: ["A1,s,3.98,2,1,Annexe"],
  }

  with_survey(chosen, () => {
    expect refusal()
      == `annotations.csv line 1: the heading "chosen-chamber" should be "chosen_chamber"`
  })

  discarded = Sketch {
    link_headings: link_columns.replace("\n", ",Discard reason\n"),
    links: ["L1,s,M,0.5,0,0,0 0 0,1,tripod moved"],
    annotations: ["A1,s,1,1,1"],
  }

  with_survey(discarded, () => {
    expect refusal() == `links.csv line 1: the heading "discard reason" should be "discard_reason"`
  })
}

test "a letter that isn't UTF-8 is reported with its line" with scenarios {
  with_survey(two_scans, () => {
    start = "annotation,scan,x,y,z,text\nA1,A,1,1,1,Stool\nA2,A,2,1,1,St"
    write_file("in/annotations.csv", concat([start.bytes, [0xe8], "le\n"]))
    expect refusal() == "annotations.csv line 3: it isn't UTF-8 text"
  })
}

test "any table's first byte that isn't UTF-8 is reported with its line" (seed: u32)
    with scenarios {
  var rng = random.new(seed)
  file = ["scans", "markers", "links", "chambers", "annotations"][rng.below(5)]
  lines = ["\n", "a,b\r\n", "\u{feff}St\u{e8}le\n", "\"\u{13080}\n"]
  earlier = List.filled_by(rng.below(6), _ => lines[rng.below(lines.size)])

  // These are Windows-1252, UTF-16, a character that's cut short, and half of a surrogate pair.
  faults: List<List<u8>> = [[0xe8], [0xff, 0xfe], [0xf0, 0x93], [0xed, 0xa0, 0x80]]
  fault = faults[rng.below(faults.size)]
  var bytes = concat([earlier.join("").bytes, "x".repeat(rng.below(2)).bytes, fault])
  if rng.below(2) == 0 { bytes.extend(concat(["\n", fault])) }
  with_survey(two_scans, () => {
    write_file("in/{file}.csv", bytes)
    expect refusal() == "{file}.csv line {earlier.size + 1}: it isn't UTF-8 text"
  })
}

test "two ditto marks don't merge their rows into one annotation" with scenarios {
  survey = Sketch {
    ..two_scans,
    annotations: two_scans.annotations + [`N3,A,0,1,1,"`, "N4,A,0,2,1,lid", `N5,A,0,3,1,"`],
  }

  with_survey(survey, () => {
    expect run_command("in out") == CommandResult {
      exit_code: 2,
      stderr: "tombframe: annotations.csv line 4: {stray_quote_message}\n",
    }
  })
}

test "ditto marks stop the run, whatever else is in their rows" with scenarios {
  (file, line, rows) = each(
    (
      "annotations.csv",
      3,
      """
        annotation,type,scan,x,y,z,text
        A1,Furniture,s,1,2,1,Stool
        A2,",s,2,2,1,Bed
        A3,",s,5,2,1,"Couch, gilded"
        """,
    ),
    (
      "annotations.csv",
      2,
      """
        annotation,scan,x,y,z,text
        A2,s,2,2,1,"
        A3,lost,?,?,?,"
        """,
    ),
    (
      "links.csv",
      2,
      """
        link,by,scan,reference,x,y,z,rotation,error_mm,discard_reason
        L1,",s,M,?,?,?,?,?,tripod moved
        L2,",s,M,0,0,0,0 0 0,1,
        """,
    ),
    (
      "links.csv",
      2,
      """
        link,by,scan,reference,x,y,z,rotation,error_mm
        L1,",s,M,0,0,0,0 0 0,1
        L2,",s,M,0.5,0,0,"1 0 0
        0 1 0
        0 0 1",50
        """,
    ),
    (
      "chambers.csv",
      2,
      """
        chamber,level,floor,ceiling,outline,note
        Hall,",0,3,0 0;4 0;4 4;0 4,
        Annexe,",0,3,4 0;7 0;7 4;4 4,"robbed, resealed"
        """,
    ),
  )
  survey = Sketch { chambers: hall_and_annexe, annotations: ["A1,s,1,1,1"] }
  with_survey(survey, () => {
    write_file("in/{file}", "{rows}\n")
    expect refusal() == "{file} line {line}: {stray_quote_message}"
  })
}

test "a quote that's left open before a word stops the run, if it hides what looks like a row"
    with scenarios {
  (file, line, rows) = each(
    (
      "annotations.csv",
      2,
      """
        annotation,scan,x,y,z,text
        A1,s,1,1,1,"Couch, gilded
        A2,s,2,1,1,A crack of 12"
        """,
    ),
    (
      "annotations.csv",
      1,
      """
        annotation,scan,x,y,z,"text, in English
        A1,s,2,1,1,A crack of 12"
        """,
    ),
    (
      "links.csv",
      3,
      """
        link,scan,reference,x,y,z,rotation,error_mm,discard_reason
        L1,s,M,0,0,0,0 0 0,1,
        L2,s,M,?,?,?,?,?,"Tripod moved
        L3,s,M,?,?,?,?,?,Out by 2"
        """,
    ),
  )
  survey = Sketch { chambers: [hall] }
  with_survey(survey, () => {
    write_file("in/{file}", "{rows}\n")
    expect refusal() == "{file} line {line}: {stray_quote_message}"
  })
}

test "a spreadsheet's ditto marks and other cells of several lines are read" with scenarios {
  survey = Sketch {
    link_headings: "link,by,scan,reference,x,y,z,rotation,error_mm,reason\n",
    links: ["L1,\"\"\"\",s,M,0,0,0,\"1 0 0\n0 1 0\n0 0 1\",1,first setup"],
    chambers: hall_and_annexe,
    annotation_headings: "annotation,scan,x,y,z,text\n",
    annotations: [
      "A1,s,1,1,1,\"Offerings:\nbread, beer, oxen, fowl, alabaster, linen\"",
      `A2,s,2,1,1,""""`,
      `A3,s,2,2,1,""""`,
      `A4,s,3,2,1,", and its lid"`,
    ],
  }

  with_survey(survey, () => {
    expect annotation_report(0) == ["Annotations: 4 filed (0 near a boundary), 0 unplaced"]
  })
}
