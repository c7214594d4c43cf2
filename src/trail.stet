// The steps of a journey, and which of them have been told.
import ./scans { Scan }

// A late step is a movement that a late scan brought to light, which goes out in a correction.
pub type Status = untold | late | told

pub data Step { scan: Scan, status: Status }

fn Step.is_untold_report(self) -> Bool { @status is :untold and not @scan.is_movement() }

// The two bookmarks keep a long journey from being read again after each scan. The steps only
// change by the methods here, which move the bookmarks too.
pub type Trail {
  pub readonly steps: List<Step> = [],
  // Where to start looking for a late step, and for an untold delivery or damage.
  pub readonly first_late: Size = 0,
  pub readonly first_report: Size = 0,
}
  claim @first_late <= @steps.size and @first_report <= @steps.size
  claim every position, step in @steps {
    (position >= @first_late or step.status is not :late)
      and (position >= @first_report or not step.is_untold_report())
  }

pub fn Trail.new() -> Trail { Trail {} }

pub fn Trail.set_status(edit self, position: Size, status: Status) {
  @steps[position].status = status
  if status is :late { @first_late = min(@first_late, position) }
  if @steps[position].is_untold_report() { @first_report = min(@first_report, position) }
  @pass_what_is_settled()
}

// Keeps that many steps, and puts `rest` after them.
pub fn Trail.replace_from(edit self, kept: Size, take rest: List<Step>) {
  proved require kept <= @steps.size
  claim @steps == (old @steps)[..kept] + old rest

  @steps.truncate(kept)
  @steps.append(rest)
  @first_late = min(@first_late, kept)
  @first_report = min(@first_report, kept)
  @pass_what_is_settled()
}

fn Trail.pass_what_is_settled(edit self) {
  claim @steps == old @steps

  while @first_late < @steps.size and @steps[@first_late].status is not :late { @first_late += 1 }
  while @first_report < @steps.size and not @steps[@first_report].is_untold_report() {
    @first_report += 1
  }
}
