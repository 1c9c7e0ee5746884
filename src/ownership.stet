// Whose week is in the save. The file doesn't say who wrote it, so a game remembers what it may
// have left there, and takes any other week for another game's.
import ./week { Logbook }

// `logbooks` are those that this game would take for its own if it found them in the file.
// `is_week_new` holds from the start of a week until one of its saves has read the file.
pub type Ownership { logbooks: List<Logbook> = [], is_week_new: Bool = false }

pub fn Ownership.new() -> Ownership { Ownership {} }

// What a game learns as it loads and saves. A save goes through these in order, and may fail at any
// point.
pub type Step =
  | week_begun                                  // only if the save is a week's first
  | offered(ours: Logbook)                      // the file is about to be read
  | replacing(saved: Logbook, merged: Logbook)  // it's been read, and is about to get our week
  | overtaken                                   // it's been read, and keeps another game's week
  | on_disk(Logbook)                            // it's been loaded, or written with our week

// Every change to an Ownership is made here.
pub fn Ownership.note(edit self, step: Step) {
  match step {
    :week_begun => @is_week_new = true

    // If this save fails, its week is still ours, should another game save the very same one.
    :offered(ours) => @logbooks.push_unique(ours)

    // A write that fails may still have reached the disk, so the file could have either of these.
    :replacing(saved, merged) => self = Ownership { logbooks: [saved, merged] }

    // Nothing that this game has loaded or saved so far is its own any more.
    :overtaken => self = Ownership { logbooks: [] }
    :on_disk(logbook) => self = Ownership { logbooks: [logbook] }
  }
}

// Whether this game may put its week in a file that holds `saved`.
fn Ownership.covers(self, saved: Logbook) -> Bool {
  if saved.week is not none { return @logbooks.any(own => own.week == saved.week) }

  // Finishing a week leaves just a best, which doesn't say whose week it was.
  saved.best is none or @is_week_new or @logbooks.has(saved)
}

// What a save leaves in the file. A game is overtaken if that doesn't have its week.
pub data Merged { logbook: Logbook, is_overtaken: Bool }

// Returns what to write over `saved`, which another game may have changed.
pub fn Ownership.merge(edit self, saved: Logbook, ours: Logbook) -> Merged {
  // The best is replaced exactly when ours is better.
  claim result.logbook.best == match (saved.best, ours.best) {
    (some(older), some(newer)) if newer.tally.beats(older.tally) => ours.best
    (none, _) => ours.best
    else => saved.best
  }

  // No day that another game saved is lost.
  claim if saved.week is not none {
    result.logbook.week
      == if (old @logbooks).any(own => own.week == saved.week) { ours.week } else { saved.week }
  }

  // An empty save takes any week, and a new week is saved over a finished one.
  claim if saved == Logbook {} or saved.week is none and old @is_week_new {
    result.logbook.week == ours.week
  }

  // A week that was in the save and has since been finished doesn't come back, now or next time.
  claim if saved.week is none and saved.best is not none and (old self).is_mid_week() {
    result.logbook.week is none and (ours.week is none or @is_mid_week())
  }

  var logbook = saved
  if @covers(saved) { logbook.week = ours.week }
  if ours.best is some(best) { logbook.keep_if_best(best) }
  is_overtaken = logbook.week != ours.week
  @note(if is_overtaken { :overtaken } else { :replacing(saved, logbook) })
  Merged { logbook, is_overtaken }
}

// This holds once a week has been loaded, saved or overtaken, and until it ends.
spec fn Ownership.is_mid_week(self) -> Bool {
  not @is_week_new and every own in @logbooks { own.week is not none }
}
