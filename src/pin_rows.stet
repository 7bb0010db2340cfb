// The rows of a pinned record and its sums, which the board, the office and the closing page share.
import extra/tui { Run }
import ./handbook
import ./look { run }
import ./records { Minute, Record }
import ./workings { Step, Working }

// Draws a pinned record, below the waits that lead to it.
pub fn draw(file: [Record], working: Working, marks_broken: Bool) {
  for row in sum_rows(file, working, marks_broken) { look.line(row) }
  look.line(record_row(file, working.at))
}

pub fn sum_rows(file: [Record], working: Working, marks_broken: Bool) -> List<List<Run>> {
  working.steps.map(step => if marks_broken and step.shortfall(file[working.at]) is some(minutes) {
    [run(" ✗ {step_text(file, step)}, {minutes} min short", look.alarm)]
  } else {
    [run(" │ {step_text(file, step)}", look.muted)]
  })
}

pub fn record_row(file: [Record], at: Size) -> List<Run> {
  [run(" ● ", look.pinned)] + look.record_runs(file, at)
}

fn step_text(file: [Record], step: Step) -> Text {
  thing = step.start.thing
  rule = handbook.rule_for(thing).number()
  wait = "{thing.title()} needs {step.start.wait} min after {records.reference(file, step.from)} (rule {rule})"
  if step.ready is some(time) { "{wait}: {records.clock(Minute(time))} at best" } else { wait }
}
