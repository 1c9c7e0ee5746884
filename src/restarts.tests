// What the real game saves and when, and what the next one finds there.
import tasks
import server/scenarios { read_file, write_file }
import ./game { Game }
import ./helpers/machine {
  leave, on_a_machine, perfect_until_friday, press, screen_of, start_game, type_along, wait_for,
  save_a_tuesday,
}
import ./helpers/pilot { Pilot }
import ./helpers/route_1 { holt }
import ./week { Logbook, Week }

test "quitting goes back to the morning, and a kill as the report appears keeps the day"
    with scenarios {
  set_time_limit(300s)
  on_a_machine(() => {
    first = start_game("--route 1")
    _ = press(first, "w", until: "Delivered")
    var game = Week.new(1).morning(), logbook = Logbook {}
    type_along(first, edit game, Pilot { passes: [holt] }, now => now.is_over())
    _ = wait_for(first, "Route 1, Monday")
    _ = tasks.sleep(500ms)
    first.type_text("\r")  // This is too soon.
    _ = tasks.sleep(2s)
    expect screen_of(first).contains("Route 1, Monday") and screen_of(first).contains("cast off")
    morning = press(first, "\r", until: "Delivered")
    expect morning.contains("Holt ×2") and morning.contains("Delivered 0/11")
    logbook.end_day(Week.new(1), game)
    tuesday = logbook.week else panic("Monday leads to Tuesday")
    game = tuesday.morning()
    type_along(first, edit game, Pilot {}, now => now.mail.delivered() == 1)
    expect screen_of(first).contains("Delivered 1/11")
    first.type_text("q")
    expect first.wait_for_exit(1s) == 0

    second = start_game("--route 77")
    expect screen_of(second).contains("c Continue route 1's Tuesday")
    expect press(second, "c", until: "Delivered") == morning
    game = tuesday.morning()
    type_along(second, edit game, Pilot {}, now => now.is_over())
    _ = wait_for(second, "20 of 20 delivered, 19 on time")
    second.signal(:kill)
    expect press(start_game(""), "c", until: "Delivered").starts_with(" Wednesday ")
  })
}

test "a kill as a skip brings up the report keeps the day" with scenarios {
  set_time_limit(300s)
  on_a_machine(() => {
    process = start_game("--route 1")
    _ = press(process, "w", until: "Delivered")
    var game = Week.new(1).morning()
    type_along(
      process,
      edit game,
      Pilot {},
      now => now.mail.delivered() == 10 and now.carrier.is_aboard(),
    )
    screen = press(process, "f", until: "10 of 10 delivered")
    process.signal(:kill)
    expect screen.contains("7 of 7 collected, 0 fished out")
    morning = press(start_game(""), "c", until: "Delivered")
    expect morning.starts_with(" Tuesday ") and morning.contains("Delivered 0/10   Collected 0/7")
  })
}

test "a week is saved as it begins, where README.md says" with scenarios {
  (setting, arguments, path) = each(
    ("OTHER=1", "", "/home/ada/.local/state/mailboat/week.json"),
    ("XDG_STATE_HOME=/state", "", "/state/mailboat/week.json"),
    ("OTHER=1", "--save mine", "mine"),
  )

  on_a_machine(["HOME=/home/ada", setting], () => {
    process = start_game("--route 5 {arguments}")
    expect not press(process, "w", until: "Monday").contains("Can't save")
    process.signal(:kill)
    expect read_file(path) is not none
    expect screen_of(start_game(arguments)).contains("c Continue route 5's Monday")
  })
}

test "a single route saves nothing" with scenarios {
  set_time_limit(300s)
  on_a_machine(() => {
    process = start_game("--save mine")
    process.type_text("3")
    _ = tasks.sleep(130s)
    expect screen_of(process).contains("Letters delivered")
    process.type_text("nq")
    expect process.wait_for_exit(1s) == 0 and read_file("mine") is none
  })
}

test "after Friday, a fresh start shows the best and has nothing to continue" with scenarios {
  set_time_limit(300s)
  on_a_machine(() => {
    write_file("mine", perfect_until_friday)
    process = start_game("--save mine")
    _ = press(process, "c", until: "Delivered")
    var game = Game.new(1, :express, :friday)
    type_along(process, edit game, Pilot {}, now => now.is_over())
    _ = wait_for(process, "The whole week")
    process.signal(:kill)
    best = "Best week: 50 delivered, 50 on time, 35 collected, 0 fished out, route 1"
    next = start_game("--save mine")
    expect screen_of(next).contains(best) and not screen_of(next).contains("Continue")
    _ = press(next, "w", until: "Monday")
    expect screen_of(start_game("--save mine")).contains(best)
  })
}

test "the question names both routes, and Esc keeps the saved week" with scenarios {
  set_time_limit(300s)
  on_a_machine(() => {
    saved = save_a_tuesday()
    process = start_game("--route 77 --save mine")
    title = screen_of(process)
    expect title.contains("Route 77") and title.contains("c Continue route 1's Tuesday")
    question = press(process, "w", until: "Replace your unfinished week?")
    expect question.contains("│ You'd lose route 1's Tuesday, and begin again  │")
    expect question.contains("│ on route 77.  ")
    process.type_text("\x1b")
    _ = tasks.sleep(1s)
    expect screen_of(process) == title
    leave(process, :q)
    expect read_file("mine") == saved
  })
}
