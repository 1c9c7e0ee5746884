// Keeps the logbook in a file.
import io
import json
import settings
import ./week { Logbook, Week }

// A real save is a few kilobytes. This stops `--save` on the wrong file from filling the memory.
const max_bytes = 100_000

// The screen is frozen while this game waits for another one to finish saving.
const patience = 2s

pub table Trouble | message: Str {
  unreadable      | "The save can't be read. It's left as it is, and play goes on unsaved."
  unwritable      | "The save can't be written, so play goes on unsaved."
  overtaken       | "Another game has saved its own week, so play goes on unsaved."
}

// The game makes its own folder, but not one that the player names.
pub type Place = file(Path) | own_folder(Path) | nowhere

pub fn usual_place() -> Place {
  folder = (settings.path("XDG_STATE_HOME/mailboat")
      else settings.path("HOME/.local/state/mailboat")) catch _ {
    none
  }

  :own_folder(folder else return :nowhere)
}

fn Place.path(self) -> Path {
  match self {
    :file(path) => path
    :own_folder(folder) => "{folder}/week.json"
    :nowhere => fail Trouble.unwritable
  }
}

// How a game tells its own week from another's. `logbooks` are the last that it read or saved, and
// any that it has tried to save since, because a save that fails may still have reached the disk.
// A week is new until one of its saves has read the file.
data Ownership { logbooks: List<Logbook> = [], is_week_new: Bool = false }

// `unsaved` is what the latest save was given, if it failed.
pub type SaveFile { place: Place, own: Ownership = Ownership {}, unsaved: Logbook? = none }

pub fn SaveFile.new(take place: Place) -> SaveFile { SaveFile { place } }

fn decode(contents: [u8]) -> Logbook {
  json.decode_saved<Logbook>(contents) catch _ { fail Trouble.unreadable }
}

pub fn SaveFile.load(edit self) -> Logbook fails Trouble {
  claim never uses files except [files.read]

  path = @place.path()
  contents = io.read(path, max_bytes) catch e {
    if e.reason is :missing { return Logbook {} }
    fail Trouble.unreadable
  }

  logbook = decode(contents)
  @own = Ownership { logbooks: [logbook] }
  logbook
}

fn Ownership.covers(self, saved: Logbook) -> Bool {
  if saved.week is not none { return @logbooks.any(own => own.week == saved.week) }

  // Finishing a week leaves just a best, which doesn't say whose week it was.
  saved.best is none or @is_week_new or @logbooks.has(saved)
}

// Returns what to write over `saved`, which another game may have changed.
fn Ownership.merge(edit self, saved: Logbook, ours: Logbook) -> Logbook {
  // The best is replaced exactly when ours is better.
  claim result.best == match (saved.best, ours.best) {
    (some(older), some(newer)) if newer.tally.beats(older.tally) => ours.best
    (none, _) => ours.best
    else => saved.best
  }

  // No day that another game saved is lost.
  claim if saved.week is not none {
    result.week
      == if (old @logbooks).any(own => own.week == saved.week) { ours.week } else { saved.week }
  }

  // An empty save takes any week, and a new week is saved over a finished one.
  claim if saved == Logbook {} or saved.week is none and old @is_week_new {
    result.week == ours.week
  }

  // A week that was in the save and has since been finished doesn't come back, now or next time.
  claim if saved.week is none and saved.best is not none and (old self).is_mid_week() {
    result.week is none and (ours.week is none or @is_mid_week())
  }

  var merged = saved
  if @covers(saved) { merged.week = ours.week }
  if ours.best is some(best) { merged.keep_if_best(best) }
  self = Ownership { logbooks: if merged.week == ours.week { [saved, merged] } else { [] } }
  merged
}

// This holds once a week has been loaded, saved or overtaken, and until it ends.
spec fn Ownership.is_mid_week(self) -> Bool {
  not @is_week_new and every own in @logbooks { own.week is not none }
}

// Returns what's now in the file, whose week differs from `logbook`'s if this game was overtaken.
pub fn SaveFile.store(edit self, logbook: Logbook) -> Logbook fails Trouble {
  @own.logbooks.push_unique(logbook)
  if logbook.week?.day is some(:monday) { @own.is_week_new = true }
  @write(logbook)
}

// This doesn't go through `store`, where a Monday would count as a week begun afresh.
pub fn SaveFile.retry_if_failed(edit self) fails Trouble {
  if @unsaved is some(logbook) { _ = @write(logbook) }
}

// However this is stopped, the file is the old one or the new one, and never a part.
fn SaveFile.write(edit self, logbook: Logbook) -> Logbook fails Trouble {
  @unsaved = logbook
  path = @place.path()
  var merged = Logbook {}
  {
    if @place is :own_folder(folder) { io.make_private_folders(folder) }
    io.update(path, max_bytes, patience, contents => {
      saved = if contents is some(bytes) { decode(bytes) } else { Logbook {} }
      merged = @own.merge(saved, logbook)
      json.encode(merged).into_bytes()
    })
  } catch io.Error(_) {
    fail Trouble.unwritable
  }

  @unsaved = none
  if merged.week == logbook.week { @own.logbooks = [merged] }
  merged
}
