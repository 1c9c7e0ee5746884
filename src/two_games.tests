// Two real games that share one save. The model of whose week is saved is in save.tests.
import server/scenarios { write_file }
import ./helpers/machine {
  leave, on_a_machine, perfect_until_friday, press, ride_out, screen_of, start_game, wait_for,
  with_fault,
}

test "a game that was already open doesn't replace another's week unasked" with scenarios {
  on_a_machine(() => {
    (first, second) = (start_game("--route 1"), start_game("--route 2"))
    _ = press(first, "w", until: "Monday")
    expect press(second, "wpn", until: "Continue").contains("Another game has saved its own week")
    expect screen_of(start_game("")).contains("c Continue route 1's Monday")
  })
}

fn best_with_no_mail(swims: Int, route: Int) -> Text {
  "Best week: 0 delivered, 0 on time, 0 collected, {swims} fished out, route {route}"
}

test "a week that another game has finished goes unsaved, but counts for the best" with scenarios {
  set_time_limit(300s)
  warning = "Another game has saved its own week, so play goes on unsaved."
  on_a_machine(() => {
    first = start_game("--route 1")
    first.type_text("w")
    _ = ride_out(first)
    second = start_game("--route 1")
    _ = ride_out(first)
    first.type_text(" ")
    _ = ride_out(first, days: 3)
    leave(first, :q)

    second.type_text("c")
    for _ in 0..2 { expect ride_out(second).contains(warning) }
    var title = screen_of(start_game(""))
    expect title.contains(best_with_no_mail(swims: 1, route: 1)) and not title.contains("Continue")

    _ = ride_out(second, days: 2)
    title = screen_of(start_game(""))
    expect title.contains(best_with_no_mail(swims: 0, route: 1)) and not title.contains("Continue")
    expect not press(second, "w", until: "Delivered").contains("Can't save")
    expect screen_of(start_game("")).contains("c Continue route 1's Monday")
  })
}

test "the title shows another game's week as the best, unless it's been beaten" with scenarios {
  set_time_limit(300s)
  on_a_machine(() => {
    (first, second) = (start_game("--route 1"), start_game("--route 2"))
    first.type_text("w")
    _ = ride_out(first, days: 5)
    leave(first, :q)
    second.type_text(each("w ", "w"))
    _ = ride_out(second, days: 5)
    expect wait_for(second, "Best week").contains(best_with_no_mail(swims: 0, route: 1))
  })
}

test "quitting after a failed save leaves alone what another game has saved since" with scenarios {
  on_a_machine(() => {
    write_file("mine", perfect_until_friday)
    process = start_game("--route 1 --save mine")
    with_fault(:full_disk, () => { _ = press(process, "wy", until: "Can't save") })
    finished = `{"best":{"route":1,"tally":{"delivered":40}}}`
    write_file("mine", each(perfect_until_friday.replace(`"route":1`, `"route":2`), finished))
    title = screen_of(start_game("--route 1 --save mine"))
    leave(process, :q)
    expect screen_of(start_game("--route 1 --save mine")) == title
  })
}
