// The team's annotations, each at a point in one scan.
import ./conventions { Point }
import ./placements
import ./quotes { Clue }
import ./sheets { Sheet }
import ./survey { Survey }

// A point is in its frame's standard convention.
pub type Source = point(frame: Size, point: Point) | unknown_scan | no_coordinates

// `cells` is the rest of the annotation's row, which is carried into the archive as it was written.
// `chosen` is the name of the chamber that the team wants it in, or is empty.
pub data Annotation { name: Text, source: Source, chosen: Text, cells: List<Text> }

// `columns` names each annotation's cells. The annotations are in order of their names.
pub data Annotations { columns: List<Text>, all: List<Annotation> }

pub spec fn Annotations.named(self, name: Str) -> Int { @all.count(each => each.name == name) }

pub fn Annotations.read(text: Str, scans: Survey) -> Annotations {
  // Each row of the table becomes one annotation, and no two have the same name.
  claim if succeeds {
    every name: Text {
      result.named(name) == sheets.rows_named(text, "annotation", name) and result.named(name) <= 1
    }
  }

  // The proofs about distances and mirrors need this of a point.
  claim if succeeds {
    every each in result.all {
      if each.source is :point(_, point) { placements.is_in_range(point) }
    }
  }

  clue = Clue { columns: ["x", "y", "z"] }
  var sheet = Sheet.open("annotations.csv", text, ["annotation", "scan", "x", "y", "z"], clue)
  choice_column = sheet.optional_column("chosen_chamber")
  var all = List<Annotation>()
  while sheet.next() {
    invariant every name: Text {
      all.count(each => each.name == name) == Int(sheet.has_seen(name))
        and Int(sheet.has_seen(name)) + sheet.rows_left(name)
          == sheets.rows_named(text, "annotation", name)
    }

    source = read_source(sheet, scans)
    chosen = sheet.optional_cell(choice_column)
    all.push(Annotation { name: sheet.name(), source, chosen, cells: sheet.other_cells() })
  }

  all.sort_by(annotation => annotation.name[..])
  Annotations { columns: sheet.other_columns(), all }
}

fn read_source(sheet: Sheet, scans: Survey) -> Source {
  // The point is read in the unit and axes of the scan that the row names.
  claim if succeeds {
    match result {
      :unknown_scan => scans.find(sheet.cell("scan")) is none
      :no_coordinates => sheet.cell("x") == "" or sheet.cell("y") == "" or sheet.cell("z") == ""
      :point(frame, point) => {
        scans.find(sheet.cell("scan")) == frame
          and survey.is_point_in(sheet, scans.frames[frame].convention, point)
      }
    }
  }

  frame = scans.find(sheet.cell("scan")) else return :unknown_scan
  if ["x", "y", "z"].any(column => sheet.cell(column).is_empty()) { return :no_coordinates }
  :point(frame, survey.read_point(sheet, ["x", "y", "z"], scans.frames[frame].convention))
}
