import sim
import system { FakeDisk, FakeLog }
import tasks
import ./week { FinishedWeek, Tally }

with Fs, Disk, FileInfo, FileControl = FakeDisk.new(), Log = FakeLog.new()

fn new_file() -> SaveFile { SaveFile.new(:file("week.json")) }

// Returns what a game that started now would find.
fn on_disk() -> Logbook {
  var file = new_file()
  file.load()
}

fn best_of(delivered: Int) -> FinishedWeek { FinishedWeek { route: 7, tally: Tally { delivered } } }

// Returns a logbook after so many days of staying aboard.
fn after_days(days: Int) -> Logbook {
  var logbook = Logbook { week: Week.new(1), best: best_of(40) }
  for _ in 0..days {
    morning = logbook.week else panic("a week has five days")
    logbook.end_day(morning, morning.morning())
  }

  logbook
}

test "a missing save is a fresh start, and reading it makes nothing" {
  expect on_disk() == Logbook {} and Fs.files.is_empty()
}

test "each day of a week reads back as it was saved" {
  var file = new_file()
  for days in 0..=5 {
    file.store(after_days(days))
    expect on_disk() == after_days(days)
  }
}

test "a save that's junk, or whose mail doesn't add up, can't be read and is left alone" {
  good = json.encode(after_days(1))
  bad = each(
    "junk",
    "",
    good.first_bytes(100),
    `{"name":"someone else's file"}`,
    good.replace(`"delivered":0`, `"delivered":1`),
    good.replace(`"delivered":40`, `"delivered":51`),
    good.replace(`"collected":0`, `"collected":9223372036854775807`),
    good.replace(`"times_fished_out":0`, `"times_fished_out":9223372036854775807`),
    good.replace(`"parcel":[1,`, `"parcel":[0,`),
    good.replace(`"parcel":[1,`, `"parcel":[10,`),
    good.replace(`"parcel":[1,"monday"]`, `"parcel":[1,"tuesday"]`),
    good.replace(`"box":1`, `"box":2`),
    good.replace(`"route":1`, `"route":0`),
  )

  Fs.files["week.json"] = copy bad.bytes
  var file = new_file()
  expect file.load() fails :unreadable
  expect file.store(after_days(0)) fails :unreadable
  expect io.read_text("week.json") == bad
}

test "a save that can't be written is left alone, and the next one is still tried" {
  var file = new_file()
  file.store(after_days(0))
  Fs.free_bytes = 0
  expect file.store(after_days(1)) fails :unwritable
  expect on_disk() == after_days(0)
  Fs.free_bytes = 1_000_000
  file.store(after_days(2))
  expect on_disk() == after_days(2)
}

test "a game that has been overtaken keeps the other's days, and still adds a better week" {
  var first = new_file(), second = new_file()
  first.store(after_days(0))
  _ = second.load()
  first.store(after_days(3))
  expect second.store(after_days(1)) fails :overtaken
  expect on_disk() == after_days(3)
  expect second.store(Logbook { best: best_of(45) }) fails :overtaken
  first.store(after_days(4))
  expect on_disk() == Logbook { ..after_days(4), best: best_of(45) }
}

test "games that finish at the same time leave the best of their weeks" {
  simulate(() => {
    saved = tasks.map([41, 43, 42], delivered => {
      var file = new_file()
      file.store(Logbook { best: best_of(delivered) }) catch _ { return 0 }
      delivered
    })

    Log.line("{saved.max() else 0}")
  })

  expect (on_disk().best?.tally.delivered else 0) >= last_logged()
}

fn last_logged() -> Int { Log.lines.filter_map(line => line.to_int()).last() else 0 }

test "crashes, a failing disk and a power cut lose neither the best nor a day that was saved" {
  var first = new_file()
  first.store(after_days(0))
  simulate(() => sim.with_crashes(() => {
    var file = new_file()
    logbook = file.load() catch _ { return }
    day = logbook.week?.day else return
    for days in Int(day) + 1..=5 {
      file.store(after_days(days)) catch trouble {
        expect trouble is :unwritable
        continue
      }

      Log.line("{days}")
    }
  }))

  Disk.restart(Sim.below(9))
  found = on_disk()
  expect [0, 1, 2, 3, 4, 5].any(days => days >= last_logged() and found == after_days(days))
}

test "a power cut in the middle of a save leaves the old one or the new one" {
  var file = new_file()
  file.store(after_days(1))
  Disk.power_loss_after = each(0..12)
  is_saved = {
    file.store(after_days(2))
    true
  } catch _ {
    false
  }

  Disk.restart(each(0..10))
  expect on_disk() == after_days(2) or not is_saved and on_disk() == after_days(1)
}
