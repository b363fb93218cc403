// The whole job, from the text of the survey's tables to all that the archive is told.
import ./annotations { Annotations }
import ./chambers { Chamber }
import ./checks { Verdict }
import ./filing { Filed, Filing }
import ./measures { Gap, Millimetres }
import ./sheets { rows_named }
import ./sites { Site }
import ./survey { Survey }
import ./vetting

pub data Inputs { scans: Text, markers: Text, links: Text, chambers: Text, annotations: Text }
pub data Tolerances { gap: Gap, margin: Millimetres, vet: Bool = false }

pub type Conversion {
  pub readonly tolerances: Tolerances,
  pub readonly site: Site,
  pub readonly verdicts: List<Verdict>,
  pub readonly rooms: List<Chamber>,
  pub readonly notes: Annotations,
  pub readonly filing: Filing,
}
  // Each part was made from the others, so what's proved of it holds for the archive's writers.
  claim @verdicts.size == @site.survey.links.size
  claim every number, verdict in @verdicts {
    checks.is_verdict_on(@site, number, @tolerances.gap, @tolerances.vet, verdict)
  }
  claim every name: Text {
    filing.times_named(@notes.all, @filing.filed, @filing.unplaced, name) == @notes.named(name)
      and @notes.named(name) <= 1
  }
  claim every one in @filing.filed {
    filing.is_position_of(@notes.all, @site, one.annotation, one.position)
      and filing.is_rightly_filed(@notes.all, @rooms, @tolerances.margin, one)
  }
  claim every one in @filing.unplaced {
    filing.is_true_reason(@notes.all, @site, @rooms, @tolerances.margin, one)
  }

pub fn convert(inputs: Inputs, tolerances: Tolerances) -> Conversion {
  // No scan, marker, link or annotation of the survey is lost or made up.
  claim if succeeds {
    every name: Text {
      result.notes.named(name) == rows_named(inputs.annotations, "annotation", name)
        and result.site.survey.links_named(name) == rows_named(inputs.links, "link", name)
        and result.site.survey.frames.count(frame => frame.name == name)
          == rows_named(inputs.scans, "scan", name) + rows_named(inputs.markers, "marker", name)
    }
  }

  claim if succeeds { result.tolerances == tolerances }

  given = Survey.read(inputs.scans, inputs.markers, inputs.links)
  site = Site.solve(if tolerances.vet { vetting.vet(given, tolerances.gap) } else { given })
  rooms = chambers.read_chambers(inputs.chambers)
  notes = Annotations.read(inputs.annotations, site.survey)
  verdicts = checks.check_links(site, tolerances.gap, tolerances.vet)
  filed = filing.file_all(notes.all, site, rooms, tolerances.margin)
  Conversion { tolerances, site, verdicts, rooms, notes, filing: filed }
}

// Nearly every tomb has annotations near a boundary, so those don't count.
pub fn Conversion.needs_attention(self) -> Bool {
  claim (not result)
    == (@site.anchors.all(anchor => anchor is not none)
      and @site.survey.rejected.is_empty()
      and @site.survey.discarded.all(link => link.reason is :by_hand(_))
      and @verdicts.all(verdict => verdict is :used | :agrees(_))
      and @filing.unplaced.is_empty()
      and every one in @filing.filed { not @is_filed_against_choice(one) })

  proof refusals_are_against_choice(self)
  not @site.unanchored_scans().is_empty()
    or not @site.survey.rejected.is_empty()
    or @site.survey.discarded.any(link => link.reason is :outvoted(_, _))
    or @verdicts.any(verdict => verdict is :disagrees(_))
    or not @filing.unplaced.is_empty()
    or @filing.filed.any(one => one.choice is :refused(_))
}

// Whether the annotation has a choice, and is filed anywhere else.
pub spec fn Conversion.is_filed_against_choice(self, one: Filed) -> Bool {
  @notes.all.get(one.annotation) is some(note)
    and note.chosen != ""
    and @rooms.get(one.home.chamber)?.name != note.chosen
}

pub proof fn refusals_are_against_choice(done: Conversion) {
  claim every one in done.filing.filed {
    (one.choice is :refused(_)) == done.is_filed_against_choice(one)
  }
}

pub fn Conversion.other_chambers(self, filed: Filed) -> Text {
  filed.others.map(other => @rooms[other.chamber].name).join(", ")
}
