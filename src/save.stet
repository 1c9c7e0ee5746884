// Keeps the logbook in a file.
import io
import json
import settings
import ./week { Logbook, Week }

// A real save is a few kilobytes. This stops `--save` on the wrong file from filling the memory.
const max_bytes = 100_000

// The screen is frozen while this game waits for another one to finish saving.
const patience = 2s

pub table Trouble | message: Str {
  unreadable      | "The save can't be read. It's left as it is, and play goes on unsaved."
  unwritable      | "The save can't be written, so play goes on unsaved."
  overtaken       | "Another game has saved its own week, so play goes on unsaved."
}

// The game makes its own folder, but not one that the player names.
pub type Place = file(Path) | own_folder(Path) | nowhere

pub fn usual_place() -> Place {
  folder = (settings.path("XDG_STATE_HOME/mailboat")
      else settings.path("HOME/.local/state/mailboat")) catch _ {
    none
  }

  :own_folder(folder else return :nowhere)
}

fn Place.path(self) -> Path {
  match self {
    :file(path) => path
    :own_folder(folder) => "{folder}/week.json"
    :nowhere => fail Trouble.unwritable
  }
}

// `own_weeks` are those that this game may overwrite: the last that it read or saved, and any that
// it has tried to save since, because a save that fails may still have reached the disk.
pub type SaveFile { place: Place, own_weeks: List<Week?> = [] }

pub fn SaveFile.new(take place: Place) -> SaveFile { SaveFile { place } }

fn decode(contents: [u8]) -> Logbook {
  json.decode_saved<Logbook>(contents) catch _ { fail Trouble.unreadable }
}

pub fn SaveFile.load(edit self) -> Logbook fails Trouble {
  claim never uses files except [files.read]

  path = @place.path()
  contents = io.read(path, max_bytes) catch e {
    if e.reason is :missing { return Logbook {} }
    fail Trouble.unreadable
  }

  logbook = decode(contents)
  @own_weeks = [logbook.week]
  logbook
}

// Returns what to write over `saved`, which another game may have changed.
fn merge(saved: Logbook, ours: Logbook, own_weeks: [Week?]) -> Logbook {
  // The best is replaced exactly when ours is better.
  claim result.best == match (saved.best, ours.best) {
    (some(older), some(newer)) if newer.tally.beats(older.tally) => ours.best
    (none, _) => ours.best
    else => saved.best
  }

  // No day that another game saved is lost.
  claim result.week
    == if saved.week is none or own_weeks.has(saved.week) { ours.week } else { saved.week }

  var merged = saved
  if saved.week is none or own_weeks.has(saved.week) { merged.week = ours.week }
  if ours.best is some(best) { merged.keep_if_best(best) }
  merged
}

// However this is stopped, the file is the old one or the new one, and never a part.
pub fn SaveFile.store(edit self, logbook: Logbook) fails Trouble {
  path = @place.path()
  @own_weeks.push_unique(logbook.week)
  var is_overtaken = false
  {
    if @place is :own_folder(folder) { io.make_private_folders(folder) }
    io.update(path, max_bytes, patience, contents => {
      saved = if contents is some(bytes) { decode(bytes) } else { Logbook {} }
      merged = merge(saved, logbook, @own_weeks)
      is_overtaken = merged.week != logbook.week
      json.encode(merged).into_bytes()
    })
  } catch io.Error(_) {
    fail Trouble.unwritable
  }

  if is_overtaken { fail Trouble.overtaken }
  @own_weeks = [logbook.week]
}
