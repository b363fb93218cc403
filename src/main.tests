// These tests run the real main on a simulated machine.
import server/scenarios {
  CommandResult, check_all_or_nothing, check_concurrent, read_file, run_command, write_file,
}
import ./samples { link_columns, markers }

const scans = "scan,unit,axes\nA,m,RFU\nB,cm,RUF\n"
const links = link_columns + "L1,A,M,0,2,0,0 0 0,3\nL2,B,A,1,0,0,90 0 0,4\n"

fn with_survey(scene: fn()) {
  scenarios.run(
    main,
    autostart: false,
    files: [("in/scans.csv", scans), ("in/markers.csv", markers), ("in/links.csv", links)],
    scene,
  )
}

// Returns a table's rows, without its heading.
fn rows_of(name: Str) -> List<Text> {
  text = read_file("out/{name}") else panic("{name} was written")
  text.lines()[1..].map(line => "{line}")
}

test "writes each scan's transform and chain" with scenarios {
  with_survey(() => {
    expect run_command("in out").exit_code == 0
    expect rows_of("scans.csv").map(row => row.replace(".00000000000000", "")) == [
      "A,102.000000,200.000000,10.000000,1,0,1,0,-1,0,0,0,0,1,M,M,L1,1,3.0",
      "B,102.000000,199.000000,10.000000,0.01,-1,0,0,0,0,-1,0,1,0,M,A,L2,2,5.0",
    ]
    expect rows_of("unanchored.csv").is_empty()
  })
}

test "an unanchored scan is listed, and gets no position" with scenarios {
  with_survey(() => {
    write_file("in/scans.csv", scans + "C,m,RFU\n")
    expect run_command("in out").exit_code == 1
    expect rows_of("unanchored.csv") == ["C"] and rows_of("scans.csv").size == 2
  })
}

test "every link is listed with what became of it" with scenarios {
  with_survey(() => {
    write_file("in/links.csv", links + "L3,B,M,1,2.02,0,90 0 0,9\nL0,B,X,0,0,0,0 0 0,1\n")
    expect run_command("in out").exit_code == 1
    expect rows_of("links.csv") == [
      "L1,A,M,used,,,",
      "L2,B,A,used,,,",
      `L3,B,M,disagrees,20.0,0.000,"link L2, link L1"`,
      `L0,B,X,rejected,,,"no scan or marker is named ""X"""`,
    ]
  })
}

test "the options set how far a link may disagree" with scenarios {
  with_survey(() => {
    write_file("in/links.csv", links + "L3,B,M,1,2.02,0,90.5 0 0,9\n")
    expect run_command("in a --max-shift 20").exit_code == 1
    expect run_command("in b --max-turn 0.5").exit_code == 1
    expect run_command("in c --max-shift 20 --max-turn 0.5").exit_code == 0
    expect run_command("in d --max-shift -1").exit_code == 2
  })
}

test "invalid input writes nothing" with scenarios {
  with_survey(() => {
    write_file("in/scans.csv", scans + "A,m,RFU\n")
    expect run_command("in out") == CommandResult {
      exit_code: 2,
      stderr: "tombframe: scans.csv line 4: scan \"A\" is listed twice\n",
    }

    expect run_command("nowhere out").exit_code == 2
    expect read_file("out/scans.csv") is none
  })
}

test "the survey can't be overwritten" with scenarios {
  with_survey(() => {
    expect run_command("in in").exit_code == 3
    expect read_file("in/scans.csv") == scans
  })
}

test "whatever fails, the archive is whole or absent" with scenarios {
  with_survey(() => check_all_or_nothing("in out"))
}

test "two runs at once don't mix their archives" with scenarios {
  with_survey(() => check_concurrent("in out", "in out", busy: ["in progress"]))
}
