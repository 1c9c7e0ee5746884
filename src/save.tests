import sim
import system { FakeDisk, FakeLog }
import tasks
import ./app { App }
import ./route { RouteNumber }
import ./week { FinishedWeek, Tally, Week }

with Fs, Disk, FileInfo, FileControl = FakeDisk.new(), Log = FakeLog.new()

fn new_file() -> SaveFile { SaveFile.new(:file("week.json")) }

// Returns what a game that started now would find.
fn on_disk() -> Logbook {
  var file = new_file()
  file.load()
}

fn best_of(delivered: Int) -> FinishedWeek { FinishedWeek { route: 7, tally: Tally { delivered } } }

// Returns a logbook after so many days of staying aboard.
fn after_days(days: Int) -> Logbook {
  var logbook = Logbook { week: Week.new(1), best: best_of(40) }
  for _ in 0..days {
    morning = logbook.week else panic("a week has five days")
    logbook.end_day(morning, morning.morning())
  }

  logbook
}

test "a missing save is a fresh start, and reading it makes nothing" {
  expect on_disk() == Logbook {} and Fs.files.is_empty()
}

test "each day of a week reads back as it was saved" {
  var file = new_file()
  for days in 0..=5 {
    _ = file.store(after_days(days), begins_week: days == 0)
    expect on_disk() == after_days(days)
  }
}

test "a save that's junk, or whose mail doesn't add up, can't be read and is left alone" {
  good = json.encode(after_days(1))
  bad = each(
    "junk",
    "",
    good.first_bytes(100),
    `{"name":"someone else's file"}`,
    good.replace(`"delivered":0`, `"delivered":1`),
    good.replace(`"delivered":40`, `"delivered":51`),
    good.replace(`"collected":0`, `"collected":9223372036854775807`),
    good.replace(`"times_fished_out":0`, `"times_fished_out":9223372036854775807`),
    good.replace(`"parcel":[1,`, `"parcel":[0,`),
    good.replace(`"parcel":[1,`, `"parcel":[10,`),
    good.replace(`"parcel":[1,"monday"]`, `"parcel":[1,"tuesday"]`),
    good.replace(`"box":1`, `"box":2`),
    good.replace(`"route":1`, `"route":0`),
  )

  Fs.files["week.json"] = copy bad.bytes
  var file = new_file()
  expect file.load() fails :unreadable
  expect file.store(after_days(0), begins_week: true) fails :unreadable
  expect io.read_text("week.json") == bad
}

test "a save that can't be written is left alone, and the next one is still tried" {
  var file = new_file()
  _ = file.store(after_days(0), begins_week: true)
  Fs.free_bytes = 0
  expect file.store(after_days(1)) fails :unwritable
  expect on_disk() == after_days(0)
  Fs.free_bytes = 1_000_000
  _ = file.store(after_days(2))
  expect on_disk() == after_days(2)
}

test "a game that has been overtaken keeps the other's days, and still adds a better week" {
  var first = new_file(), second = new_file()
  _ = first.store(after_days(0), begins_week: true)
  _ = second.load()
  _ = first.store(after_days(3))
  expect second.store(after_days(1)) == Merged { logbook: after_days(3), is_overtaken: true }
  expect on_disk() == after_days(3)
  expect second.store(Logbook { best: best_of(45) }).logbook
    == Logbook { ..after_days(3), best: best_of(45) }
  _ = first.store(after_days(4))
  expect on_disk() == Logbook { ..after_days(4), best: best_of(45) }
}

// An unconfirmed save replaces the file, and then fails.
type Fault = junk | full | unconfirmed

fn with_fault(fault: Fault?, attempt: fn()) {
  good = copy Fs.files.get("week.json")
  match fault {
    some(:junk) => Fs.files["week.json"] = copy "junk".bytes
    some(:full) => Fs.free_bytes = 0
    some(:unconfirmed) => Fs.syncs_before_failure = 1
    none => {}
  }

  attempt()
  Fs.free_bytes = 1_000_000
  Fs.syncs_before_failure = none
  if fault is some(:junk) {
    if good is some(bytes) { Fs.files["week.json"] = bytes } else { io.remove("week.json") }
  }
}

data OpenGame { file: SaveFile, logbook: Logbook, is_warned: Bool = false }

fn open_game() -> OpenGame {
  var file = new_file()
  logbook = file.load()
  OpenGame { file, logbook }
}

fn OpenGame.save(edit self, fault: Fault?, begins_week: Bool = false) {
  var app = App.new(1, @logbook)
  with_fault(fault, () => {
    app.note_save(@file.store(@logbook, begins_week)) catch e { app.note_failure(e) }
  })

  @is_warned = app.save_warning is not none
}

fn OpenGame.begin_week(edit self, route: RouteNumber, fault: Fault? = none) {
  @logbook.week = Week.new(route)
  @save(fault, begins_week: true)
}

fn OpenGame.end_day(edit self, has_swim: Bool = false, fault: Fault? = none) {
  morning = @logbook.week else panic("there's no week to play")
  var today = morning.morning()
  if has_swim { _ = today.obey(:jump) }
  while not today.carrier.is_aboard() { _ = today.tick() }
  @logbook.end_day(morning, today)
  @save(fault)
}

fn OpenGame.finish_week(edit self) {
  while @logbook.week is not none { @end_day() }
}

type Opening = carry_on | replace_week | restart | delete_save

// A turn is one save, or all that's left of a week. A game that has no week begins one.
data Turn { opening: Opening, goes_to_friday: Bool, fault: Fault? }

// No two weeks are alike here, since each has its own route, and only the second game swims.
test "a week is saved unless the other game has saved or finished one since" (turns: [Turn; 12]) {
  io.save("week.json", json.encode(after_days(1)))
  var games = [open_game(), open_game()], is_behind = [false, false]
  for number, turn in turns {
    seat = number % 2
    edit game = games[seat]
    match turn.opening {
      :carry_on => {}
      :replace_week => game.logbook.week = none
      :restart => (game, is_behind[seat]) = (open_game(), false)
      :delete_save => io.remove("week.json")
    }

    loop {
      (earlier, begins) = (on_disk().week, game.logbook.week is none)
      has_room = not is_behind[seat] or not io.exists("week.json") or begins and earlier is none
      fault = if begins { none } else { turn.fault }
      if begins { game.begin_week(number + 2) } else { game.end_day(seat == 1, fault) }

      is_saved = has_room and fault is not some(:junk | :full)
      if is_saved { (is_behind[seat], is_behind[1 - seat]) = (false, true) }
      expect on_disk().week == if is_saved { game.logbook.week } else { earlier }
      if fault is none {
        expect game.is_warned == (on_disk().week != game.logbook.week)
      }

      if game.logbook.week is none or not turn.goes_to_friday { break }
    }
  }
}

test "a week that's finished doesn't come back over a new one that looks like its Monday" {
  var first = open_game()
  first.begin_week(1)
  var second = open_game()
  first.finish_week()
  second.end_day()
  first.begin_week(1)
  second.end_day()
  expect second.is_warned and on_disk().week == Week.new(1)
}

test "a week whose first save failed is saved later, over a week that was finished before it" {
  var first = open_game(), second = open_game()
  first.begin_week(1)
  first.finish_week()
  second.begin_week(1, each(Fault.all))
  second.end_day(fault: each(Fault.all))
  second.end_day()
  expect not second.is_warned and on_disk().week == second.logbook.week
}

test "a week whose first save was unconfirmed stays finished too" {
  var first = open_game()
  first.begin_week(1, :unconfirmed)
  expect first.is_warned
  var second = open_game()
  second.finish_week()
  first.end_day()
  expect first.is_warned and on_disk().week is none
}

test "a week that's finished just as another game saves a day of it stays finished" {
  io.save("week.json", json.encode(after_days(1)))
  games = [open_game(), open_game()]
  simulate(() => {
    _ = tasks.map([0, 1], seat => {
      var file = copy games[seat].file
      days = if seat == 0 { 5 } else { 2 }
      saved = file.store(after_days(days)) catch _ { return }
      if days == 5 and saved.logbook.week is none { Log.line("5") }
    })
  })

  expect last_logged() != 5 or on_disk().week is none
}

test "games that finish at the same time leave the best of their weeks" {
  simulate(() => {
    saved = tasks.map([41, 43, 42], delivered => {
      var file = new_file()
      _ = file.store(Logbook { best: best_of(delivered) }) catch _ { return 0 }
      delivered
    })

    Log.line("{saved.max() else 0}")
  })

  expect (on_disk().best?.tally.delivered else 0) >= last_logged()
}

fn last_logged() -> Int { Log.lines.filter_map(line => line.to_int()).last() else 0 }

test "crashes, a failing disk and a power cut lose neither the best nor a day that was saved" {
  var first = new_file()
  _ = first.store(after_days(0), begins_week: true)
  simulate(() => sim.with_crashes(() => {
    var file = new_file()
    logbook = file.load() catch _ { return }
    day = logbook.week?.day else return
    for days in Int(day) + 1..=5 {
      saved = file.store(after_days(days)) catch trouble {
        expect trouble is :unwritable
        continue
      }

      expect saved == Merged { logbook: after_days(days), is_overtaken: false }
      Log.line("{days}")
    }
  }))

  Disk.restart(Sim.below(9))
  found = on_disk()
  expect [0, 1, 2, 3, 4, 5].any(days => days >= last_logged() and found == after_days(days))
}

test "a power cut in the middle of a save leaves the old one or the new one" {
  var file = new_file()
  _ = file.store(after_days(1))
  Disk.power_loss_after = each(0..12)
  is_saved = {
    _ = file.store(after_days(2))
    true
  } catch _ {
    false
  }

  Disk.restart(each(0..10))
  expect on_disk() == after_days(2) or not is_saved and on_disk() == after_days(1)
}
