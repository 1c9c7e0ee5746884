// What the real game does with a save that it can't read or write, and its last try as it ends.
import tasks
import server/scenarios { HostProcess, read_file, write_file }
import ./helpers/machine {
  Exit, leave, on_a_machine, perfect_until_friday, press, ride_out, ride_to_report, screen_of,
  start_game, Fault, with_fault, save_a_tuesday,
}

test "with junk for a save, the title says so, and Monday leads to Tuesday" with scenarios {
  set_time_limit(300s)
  on_a_machine(() => {
    write_file("mine", "junk")
    process = start_game("--route 1 --save mine")
    expect screen_of(process).contains("The save can't be read")
    process.type_text("w")
    _ = tasks.sleep(190s)
    screen = screen_of(process)
    expect screen.contains("Route 1, Monday") and screen.contains("The save can't be read")
    expect press(process, "\r", until: "Delivered").starts_with(" Tuesday   Can't save")
      and read_file("mine") == "junk"
  })
}

test "a save of 100,000 bytes is read, and a larger one is left alone" with scenarios {
  set_time_limit(300s)
  on_a_machine(() => {
    saved = save_a_tuesday()
    write_file("mine", saved.pad_end(100_000))
    expect screen_of(start_game("--save mine")).contains("c Continue route 1's Tuesday")

    write_file("mine", saved.pad_end(100_001))
    process = start_game("--save mine")
    title = screen_of(process)
    expect not title.contains("Continue")
    expect title.contains("The save can't be read. It's left as it is, and play goes on unsaved.")
    expect press(process, "w", until: "Delivered").starts_with(" Monday   Can't save")
    leave(process, :q)
    expect read_file("mine") == saved.pad_end(100_001)
  })
}

test "with nowhere to save, the week says so as it begins, and goes on" with scenarios {
  on_a_machine([], () => {
    process = start_game(each("--save no/such/folder", ""))
    expect press(process, "w", until: "Monday").starts_with(" Monday   Can't save")
    screen = press(process, "pn", until: "Cast off")
    expect screen.contains("The save can't be written") and screen.contains("c Continue")
  })
}

// Rides out Friday with junk in the save, and stops at its report.
fn at_unsaved_friday() -> HostProcess {
  write_file("mine", perfect_until_friday)
  process = start_game("--save mine")
  process.type_text("c")
  write_file("mine", "junk")
  expect ride_to_report(process).contains("The save can't be read")
  process
}

test "a Friday that couldn't be saved is saved as the game ends" with scenarios {
  set_time_limit(300s)
  on_a_machine(() => {
    process = at_unsaved_friday()
    write_file("mine", perfect_until_friday)
    _ = press(process, "\r", until: "Cast off")
    leave(process, each(Exit.all))
    title = screen_of(start_game("--save mine"))
    best = "Best week: 40 delivered, 40 on time, 28 collected, 0 fished out, route 1"
    expect title.contains(best) and not title.contains("Continue")
  })
}

test "quitting leaves junk alone, and makes no file if only the first read failed" with scenarios {
  set_time_limit(300s)
  on_a_machine(() => {
    leave(at_unsaved_friday(), :q)
    expect read_file("mine") == "junk"
    process = start_game("--save mine")
    scenarios.remove_file("mine")
    leave(process, :q)
    expect read_file("mine") is none
  })
}

fn offer_on(title: Str) -> Text? { (try title.cut_text("c Continue ").1).cut('\n').0.trim() }

test "however and wherever the game ends, it saves exactly if the latest save failed" (
  faults: [Fault?; 2],
  screen: u8,
  exit: Exit,
) with scenarios {
  on_a_machine(() => {
    write_file("mine", perfect_until_friday)
    process = start_game("--save mine")
    for fault in faults {
      with_fault(fault, () => { _ = press(process, "wy", until: "Delivered") })
      _ = press(process, "pn", until: "Continue")
    }

    offer = offer_on(screen_of(process))
    process.type_text(["", "c", "cp", "w", "3"][screen % 5])
    if faults[1] is none { scenarios.remove_file("mine") }
    leave(process, exit)
    if faults[1] is none {
      expect read_file("mine") is none
    } else {
      expect offer_on(screen_of(start_game("--save mine"))) == offer
    }
  })
}

test "quitting mid-day after a failed save keeps that morning" with scenarios {
  set_time_limit(300s)
  on_a_machine(() => {
    process = start_game("--route 1 --save mine")
    _ = press(process, "w", until: "Delivered")
    with_fault(:full_disk, () => { expect ride_out(process).contains("can't be written") })
    _ = press(process, " ", until: "SPLASH!")
    leave(process, :q)
    morning = press(start_game("--save mine"), "c", until: "Delivered")
    expect morning.starts_with(" Tuesday ") and morning.contains("0/14   Fished out 0")
  })
}

test "a save that fails after a signal has come is tried again too" with scenarios {
  on_a_machine(() => {
    (stuck, process) = (start_game("--route 1 --save mine"), start_game("--route 2 --save mine"))

    // The first game holds the file for longer than the second will wait, and then dies.
    scenarios.set_disk_fault(:slow(10s))
    stuck.type_text("w")
    _ = tasks.sleep(100ms)
    scenarios.set_disk_fault(:ok)
    process.type_text("w")
    _ = tasks.sleep(1s)
    process.signal(:term)
    expect process.wait_for_exit(2s) is none and read_file("mine") is none
    stuck.signal(:kill)
    expect process.wait_for_exit(1s) == Exit.sigterm.code
    expect screen_of(start_game("--save mine")).contains("c Continue route 2's Monday")
  })
}
