// The whole job, from the text of the survey's tables to all that the archive is told.
import ./annotations { Annotations }
import ./chambers { Chamber }
import ./checks { Gap, Millimetres, Verdict }
import ./filing { Filed, Filing }
import ./sites { Site }
import ./survey { Survey }

pub data Inputs { scans: Text, markers: Text, links: Text, chambers: Text, annotations: Text }
pub data Tolerances { gap: Gap, margin: Millimetres }

pub type Conversion {
  pub readonly tolerances: Tolerances,
  pub readonly site: Site,
  pub readonly verdicts: List<Verdict>,
  pub readonly rooms: List<Chamber>,
  pub readonly notes: Annotations,
  pub readonly filing: Filing,
}

pub fn convert(inputs: Inputs, tolerances: Tolerances) -> Conversion {
  site = Site.solve(Survey.read(inputs.scans, inputs.markers, inputs.links))
  rooms = chambers.read_chambers(inputs.chambers)
  notes = Annotations.read(inputs.annotations, site.survey)
  verdicts = checks.check_links(site, tolerances.gap)
  filed = filing.file_all(notes.all, site, rooms, tolerances.margin)
  Conversion { tolerances, site, verdicts, rooms, notes, filing: filed }
}

// Nearly every tomb has annotations near a boundary, so those don't count.
pub fn Conversion.needs_attention(self) -> Bool {
  not @site.unanchored_scans().is_empty()
    or not @site.survey.rejected.is_empty()
    or @verdicts.any(verdict => verdict is :disagrees(_))
    or not @filing.unplaced.is_empty()
}

pub fn Conversion.other_chambers(self, filed: Filed) -> Text {
  filed.others.map(other => @rooms[other.chamber].name).join(", ")
}
