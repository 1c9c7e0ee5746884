// Tests that run several games, one after another or at once, on a simulated machine.
import tasks
import server/scenarios { HostProcess, read_file, write_file }
import ./game { Game }
import ./helpers/machine {
  Exit, leave, on_a_machine, perfect_until_friday, press, ride_out, ride_to_report, screen_of,
  start_game, type_along, wait_for, Fault, with_fault, save_a_tuesday,
}
import ./helpers/pilot { Pilot }
import ./helpers/route_1 { holt }
import ./week { Logbook, Week }

test "quitting goes back to the morning, and a kill as the report appears keeps the day"
    with scenarios {
  set_time_limit(300s)
  on_a_machine(() => {
    first = start_game("--route 1")
    _ = press(first, "w", until: "Delivered")
    var game = Week.new(1).morning(), logbook = Logbook {}
    type_along(first, edit game, Pilot { passes: [holt] }, now => now.is_over())
    _ = wait_for(first, "Route 1, Monday")
    _ = tasks.sleep(500ms)
    first.type_text("\r")  // This is too soon.
    _ = tasks.sleep(2s)
    expect screen_of(first).contains("Route 1, Monday") and screen_of(first).contains("cast off")
    morning = press(first, "\r", until: "Delivered")
    expect morning.contains("Holt ×2") and morning.contains("Delivered 0/11")
    logbook.end_day(Week.new(1), game)
    tuesday = logbook.week else panic("Monday leads to Tuesday")
    game = tuesday.morning()
    type_along(first, edit game, Pilot {}, now => now.mail.delivered() == 1)
    expect screen_of(first).contains("Delivered 1/11")
    first.type_text("q")
    expect first.wait_for_exit(1s) == 0

    second = start_game("--route 77")
    expect screen_of(second).contains("c Continue route 1's Tuesday")
    expect press(second, "c", until: "Delivered") == morning
    game = tuesday.morning()
    type_along(second, edit game, Pilot {}, now => now.is_over())
    _ = wait_for(second, "20 of 20 delivered, 19 on time")
    second.signal(:kill)
    expect press(start_game(""), "c", until: "Delivered").starts_with(" Wednesday ")
  })
}

test "a kill as a skip brings up the report keeps the day" with scenarios {
  set_time_limit(300s)
  on_a_machine(() => {
    process = start_game("--route 1")
    _ = press(process, "w", until: "Delivered")
    var game = Week.new(1).morning()
    type_along(
      process,
      edit game,
      Pilot {},
      now => now.mail.delivered() == 10 and now.carrier.is_aboard(),
    )
    screen = press(process, "f", until: "10 of 10 delivered")
    process.signal(:kill)
    expect screen.contains("7 of 7 collected, 0 fished out")
    morning = press(start_game(""), "c", until: "Delivered")
    expect morning.starts_with(" Tuesday ") and morning.contains("Delivered 0/10   Collected 0/7")
  })
}

test "a slow save doesn't use up the second in which the report ignores Enter" with scenarios {
  set_time_limit(300s)
  on_a_machine(() => {
    process = start_game("--route 1 --save mine")
    _ = press(process, "w", until: "Delivered")

    // Each pier is out of reach within six seconds of the skip to it.
    for _ in Week.new(1).morning().route.piers {
      process.type_text("f")
      _ = tasks.sleep(6s)
    }

    // The save syncs twice, so it takes 1.2 seconds.
    scenarios.set_disk_fault(:slow(600ms))
    process.type_text("f")
    _ = tasks.sleep(1100ms)
    expect not screen_of(process).contains("Route 1, Monday")
    process.type_text("\r")  // This waits for the save, and reaches the report as it appears.
    _ = wait_for(process, "Route 1, Monday")
    _ = tasks.sleep(990ms)
    process.type_text("\r")
    _ = tasks.sleep(5ms)
    expect not screen_of(process).contains("cast off")
    expect wait_for(process, "cast off").contains("Route 1, Monday")
  })
}

test "a week is saved as it begins, where README.md says" with scenarios {
  (setting, arguments, path) = each(
    ("OTHER=1", "", "/home/ada/.local/state/mailboat/week.json"),
    ("XDG_STATE_HOME=/state", "", "/state/mailboat/week.json"),
    ("OTHER=1", "--save mine", "mine"),
  )

  on_a_machine(["HOME=/home/ada", setting], () => {
    process = start_game("--route 5 {arguments}")
    expect not press(process, "w", until: "Monday").contains("Can't save")
    process.signal(:kill)
    expect read_file(path) is not none
    expect screen_of(start_game(arguments)).contains("c Continue route 5's Monday")
  })
}

test "a single route saves nothing" with scenarios {
  set_time_limit(300s)
  on_a_machine(() => {
    process = start_game("--save mine")
    process.type_text("3")
    _ = tasks.sleep(130s)
    expect screen_of(process).contains("Letters delivered")
    process.type_text("nq")
    expect process.wait_for_exit(1s) == 0 and read_file("mine") is none
  })
}

test "after Friday, a fresh start shows the best and has nothing to continue" with scenarios {
  set_time_limit(300s)
  on_a_machine(() => {
    write_file("mine", perfect_until_friday)
    process = start_game("--save mine")
    _ = press(process, "c", until: "Delivered")
    var game = Game.new(1, :express, :friday)
    type_along(process, edit game, Pilot {}, now => now.is_over())
    _ = wait_for(process, "The whole week")
    process.signal(:kill)
    best = "Best week: 50 delivered, 50 on time, 35 collected, 0 fished out, route 1"
    next = start_game("--save mine")
    expect screen_of(next).contains(best) and not screen_of(next).contains("Continue")
    _ = press(next, "w", until: "Monday")
    expect screen_of(start_game("--save mine")).contains(best)
  })
}

test "with junk for a save, the title says so, and Monday leads to Tuesday" with scenarios {
  set_time_limit(300s)
  on_a_machine(() => {
    write_file("mine", "junk")
    process = start_game("--route 1 --save mine")
    expect screen_of(process).contains("The save can't be read")
    process.type_text("w")
    _ = tasks.sleep(190s)
    screen = screen_of(process)
    expect screen.contains("Route 1, Monday") and screen.contains("The save can't be read")
    expect press(process, "\r", until: "Delivered").starts_with(" Tuesday   Can't save")
      and read_file("mine") == "junk"
  })
}

test "with nowhere to save, the week says so as it begins, and goes on" with scenarios {
  on_a_machine([], () => {
    process = start_game(each("--save no/such/folder", ""))
    expect press(process, "w", until: "Monday").starts_with(" Monday   Can't save")
    screen = press(process, "pn", until: "Cast off")
    expect screen.contains("The save can't be written") and screen.contains("c Continue")
  })
}

test "a game that was already open doesn't replace another's week unasked" with scenarios {
  on_a_machine(() => {
    (first, second) = (start_game("--route 1"), start_game("--route 2"))
    _ = press(first, "w", until: "Monday")
    expect press(second, "wpn", until: "Continue").contains("Another game has saved its own week")
    expect screen_of(start_game("")).contains("c Continue route 1's Monday")
  })
}

fn best_with_no_mail(swims: Int, route: Int) -> Text {
  "Best week: 0 delivered, 0 on time, 0 collected, {swims} fished out, route {route}"
}

test "a week that another game has finished goes unsaved, but counts for the best" with scenarios {
  set_time_limit(300s)
  warning = "Another game has saved its own week, so play goes on unsaved."
  on_a_machine(() => {
    first = start_game("--route 1")
    first.type_text("w")
    _ = ride_out(first)
    second = start_game("--route 1")
    _ = ride_out(first)
    first.type_text(" ")
    _ = ride_out(first, days: 3)
    leave(first, :q)

    second.type_text("c")
    for _ in 0..2 { expect ride_out(second).contains(warning) }
    var title = screen_of(start_game(""))
    expect title.contains(best_with_no_mail(swims: 1, route: 1)) and not title.contains("Continue")

    _ = ride_out(second, days: 2)
    title = screen_of(start_game(""))
    expect title.contains(best_with_no_mail(swims: 0, route: 1)) and not title.contains("Continue")
    expect not press(second, "w", until: "Delivered").contains("Can't save")
    expect screen_of(start_game("")).contains("c Continue route 1's Monday")
  })
}

test "the title shows another game's week as the best, unless it's been beaten" with scenarios {
  set_time_limit(300s)
  on_a_machine(() => {
    (first, second) = (start_game("--route 1"), start_game("--route 2"))
    first.type_text("w")
    _ = ride_out(first, days: 5)
    leave(first, :q)
    second.type_text(each("w ", "w"))
    _ = ride_out(second, days: 5)
    expect wait_for(second, "Best week").contains(best_with_no_mail(swims: 0, route: 1))
  })
}

// Rides out Friday with junk in the save, and stops at its report.
fn at_unsaved_friday() -> HostProcess {
  write_file("mine", perfect_until_friday)
  process = start_game("--save mine")
  process.type_text("c")
  write_file("mine", "junk")
  expect ride_to_report(process).contains("The save can't be read")
  process
}

test "a Friday that couldn't be saved is saved as the game ends" with scenarios {
  set_time_limit(300s)
  on_a_machine(() => {
    process = at_unsaved_friday()
    write_file("mine", perfect_until_friday)
    _ = press(process, "\r", until: "Cast off")
    leave(process, each(Exit.all))
    title = screen_of(start_game("--save mine"))
    best = "Best week: 40 delivered, 40 on time, 28 collected, 0 fished out, route 1"
    expect title.contains(best) and not title.contains("Continue")
  })
}

test "quitting leaves junk alone, and makes no file if only the first read failed" with scenarios {
  set_time_limit(300s)
  on_a_machine(() => {
    leave(at_unsaved_friday(), :q)
    expect read_file("mine") == "junk"
    process = start_game("--save mine")
    scenarios.remove_file("mine")
    leave(process, :q)
    expect read_file("mine") is none
  })
}

fn offer_on(title: Str) -> Text? { (try title.cut_text("c Continue ").1).cut('\n').0.trim() }

test "however and wherever the game ends, it saves exactly if the latest save failed" (
  faults: [Fault?; 2],
  screen: u8,
  exit: Exit,
) with scenarios {
  on_a_machine(() => {
    write_file("mine", perfect_until_friday)
    process = start_game("--save mine")
    for fault in faults {
      with_fault(fault, () => { _ = press(process, "wy", until: "Delivered") })
      _ = press(process, "pn", until: "Continue")
    }

    offer = offer_on(screen_of(process))
    process.type_text(["", "c", "cp", "w", "3"][screen % 5])
    if faults[1] is none { scenarios.remove_file("mine") }
    leave(process, exit)
    if faults[1] is none {
      expect read_file("mine") is none
    } else {
      expect offer_on(screen_of(start_game("--save mine"))) == offer
    }
  })
}

test "quitting mid-day after a failed save keeps that morning" with scenarios {
  set_time_limit(300s)
  on_a_machine(() => {
    process = start_game("--route 1 --save mine")
    _ = press(process, "w", until: "Delivered")
    with_fault(:full_disk, () => { expect ride_out(process).contains("can't be written") })
    _ = press(process, " ", until: "SPLASH!")
    leave(process, :q)
    morning = press(start_game("--save mine"), "c", until: "Delivered")
    expect morning.starts_with(" Tuesday ") and morning.contains("0/14   Fished out 0")
  })
}

test "quitting after a failed save leaves alone what another game has saved since" with scenarios {
  on_a_machine(() => {
    write_file("mine", perfect_until_friday)
    process = start_game("--route 1 --save mine")
    with_fault(:full_disk, () => { _ = press(process, "wy", until: "Can't save") })
    finished = `{"best":{"route":1,"tally":{"delivered":40}}}`
    write_file("mine", each(perfect_until_friday.replace(`"route":1`, `"route":2`), finished))
    title = screen_of(start_game("--route 1 --save mine"))
    leave(process, :q)
    expect screen_of(start_game("--route 1 --save mine")) == title
  })
}

test "a save that fails after a signal has come is tried again too" with scenarios {
  on_a_machine(() => {
    (stuck, process) = (start_game("--route 1 --save mine"), start_game("--route 2 --save mine"))

    // The first game holds the file for longer than the second will wait, and then dies.
    scenarios.set_disk_fault(:slow(10s))
    stuck.type_text("w")
    _ = tasks.sleep(100ms)
    scenarios.set_disk_fault(:ok)
    process.type_text("w")
    _ = tasks.sleep(1s)
    process.signal(:term)
    expect process.wait_for_exit(2s) is none and read_file("mine") is none
    stuck.signal(:kill)
    expect process.wait_for_exit(1s) == Exit.sigterm.code
    expect screen_of(start_game("--save mine")).contains("c Continue route 2's Monday")
  })
}

fn expect_varied_routes(titles: [Text]) {
  routes = titles.filter_map(title => (try title.cut_text("Route ").1).cut('\n').0.trim().to_int())
  expect routes.size == titles.size and routes.all(route => 1 <= route <= 9999)
  expect Set.of(routes).size > 1
}

test "twenty starts without --route don't all show the same route" with scenarios {
  on_a_machine(() => expect_varied_routes(List.filled_by(20, _ => screen_of(start_game("")))))
}

test "twenty uses of n don't all show the same route" with scenarios {
  on_a_machine(() => {
    process = start_game(each("", "--route 1"))
    titles = List.filled_by(20, _ => {
      _ = press(process, "1p", until: "Paused")
      press(process, "n", until: "Cast off")
    })

    expect_varied_routes(titles)
  })
}

test "the question names both routes, and Esc keeps the saved week" with scenarios {
  set_time_limit(300s)
  on_a_machine(() => {
    saved = save_a_tuesday()
    process = start_game("--route 77 --save mine")
    title = screen_of(process)
    expect title.contains("Route 77") and title.contains("c Continue route 1's Tuesday")
    question = press(process, "w", until: "Replace your unfinished week?")
    expect question.contains("│ You'd lose route 1's Tuesday, and begin again  │")
    expect question.contains("│ on route 77.  ")
    process.type_text("\x1b")
    _ = tasks.sleep(1s)
    expect screen_of(process) == title
    leave(process, :q)
    expect read_file("mine") == saved
  })
}

test "a save of 100,000 bytes is read, and a larger one is left alone" with scenarios {
  set_time_limit(300s)
  on_a_machine(() => {
    saved = save_a_tuesday()
    write_file("mine", saved.pad_end(100_000))
    expect screen_of(start_game("--save mine")).contains("c Continue route 1's Tuesday")

    write_file("mine", saved.pad_end(100_001))
    process = start_game("--save mine")
    title = screen_of(process)
    expect not title.contains("Continue")
    expect title.contains("The save can't be read. It's left as it is, and play goes on unsaved.")
    expect press(process, "w", until: "Delivered").starts_with(" Monday   Can't save")
    leave(process, :q)
    expect read_file("mine") == saved.pad_end(100_001)
  })
}
