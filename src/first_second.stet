// The first second of an evening's report, in which it neither offers Enter nor takes it. Enter
// also swaps, so someone who's still pressing it as the day ends mustn't lose the report.
import extra/term_ui as ui

// A timer counts from the start of the event that set it, and the event that ends a day includes
// its save. So the second is timed from a later event, or a slow disk would use it up.
type Stage =
  | unpainted  // the day has just ended, and the report may be waiting for its save
  | running    // the report is on the screen, and the second is being timed
  | over       // the report has been up for a second

pub type FirstSecond { stage: Stage }

pub fn FirstSecond.new() -> FirstSecond { FirstSecond { stage: :unpainted } }

pub fn FirstSecond.is_over(self) -> Bool { @stage is :over }

// Call this on each pass that shows the report. A pass without it drops the timer, so a report
// that's hidden during its second gets a whole one when it's back.
pub fn FirstSecond.keep_time(edit self) {
  match @stage {
    :unpainted => if ui.after("painted", 1ms) { @stage = :running }
    :running => if ui.after("first second", 1s) { @stage = :over }
    :over => {}
  }
}
