// Keeps the logbook in a file.
import io
import json
import settings
import ./ownership { Merged, Ownership }
import ./week { Logbook }

// A real save is a few kilobytes. This stops `--save` on the wrong file from filling the memory.
const max_bytes = 100_000

// The screen is frozen while this game waits for another one to finish saving.
const patience = 2s

// Why a load or a save failed.
pub type Trouble = unreadable | unwritable

// Why play goes on unsaved. A save that's overtaken hasn't failed, so it isn't tried again.
pub type Warning = failed(Trouble) | overtaken

pub fn Warning.message(self) -> Str {
  match self {
    :failed(:unreadable) => "The save can't be read. It's left as it is, and play goes on unsaved."
    :failed(:unwritable) => "The save can't be written, so play goes on unsaved."
    :overtaken => "Another game has saved its own week, so play goes on unsaved."
  }
}

// The game makes its own folder, but not one that the player names.
pub type Place = file(Path) | own_folder(Path) | nowhere

pub fn usual_place() -> Place {
  folder = (settings.path("XDG_STATE_HOME/mailboat")
      else settings.path("HOME/.local/state/mailboat")) catch _ {
    none
  }

  :own_folder(folder else return :nowhere)
}

fn Place.path(self) -> Path {
  match self {
    :file(path) => path
    :own_folder(folder) => "{folder}/week.json"
    :nowhere => fail Trouble.unwritable
  }
}

// `unsaved` is what the latest save was given, if it failed.
pub type SaveFile { place: Place, own: Ownership = Ownership.new(), unsaved: Logbook? = none }

pub fn SaveFile.new(take place: Place) -> SaveFile { SaveFile { place } }

fn decode(contents: [u8]) -> Logbook {
  json.decode_saved<Logbook>(contents) catch _ { fail Trouble.unreadable }
}

pub fn SaveFile.load(edit self) -> Logbook fails Trouble {
  claim never uses files except [files.read]

  path = @place.path()
  contents = io.read(path, max_bytes) catch e {
    if e.reason is :missing { return Logbook {} }
    fail Trouble.unreadable
  }

  logbook = decode(contents)
  @own.note(:on_disk(logbook))
  logbook
}

// However this is stopped, the file is the old one or the new one, and never a part.
pub fn SaveFile.store(edit self, logbook: Logbook, begins_week: Bool = false) -> Merged
    fails Trouble {
  if begins_week { @own.note(:week_begun) }
  @own.note(:offered(logbook))
  @unsaved = logbook
  path = @place.path()
  var merged = Merged { logbook: Logbook {}, is_overtaken: false }
  {
    if @place is :own_folder(folder) { io.make_private_folders(folder) }
    io.update(path, max_bytes, patience, contents => {
      saved = if contents is some(bytes) { decode(bytes) } else { Logbook {} }
      merged = @own.merge(saved, logbook)
      json.encode(merged.logbook).into_bytes()
    })
  } catch io.Error(_) {
    fail Trouble.unwritable
  }

  @unsaved = none
  if not merged.is_overtaken { @own.note(:on_disk(merged.logbook)) }
  merged
}

pub fn SaveFile.retry_if_failed(edit self) fails Trouble {
  if @unsaved is some(logbook) { _ = @store(logbook) }
}
