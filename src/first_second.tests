// An evening's report ignores Enter for its first second.
import tasks
import server/scenarios
import ./day { Day }
import ./helpers/machine { on_a_machine, press, screen_of, start_game, wait_for }
import ./helpers/player { Player, after_pressing }
import ./week { Week }

// Returns a player whose report has just appeared, by a skip or by itself.
fn at_fresh_report(day: Day) -> Player {
  var player = after_pressing("w")
  player.stay_aboard_for(Int(day))
  if each(true, false) {
    player.play_until(none, game => game.pier_ahead() is none)
    player.press("f")
  } else {
    player.play_until(none, _ => false)
  }

  expect player.screen().contains("Route 1, {day.title}")
  expect not player.screen().contains("enter")
  player.press("\r")
  player.paint_report()
  player
}

test "for a second, a report neither offers Enter nor takes it, nor remembers it" {
  (day, offer, next) = each(
    (Day.monday, "enter cast off", " Tuesday "),
    (:tuesday, "enter cast off", " Wednesday "),
    (:friday, "enter back to the title", "THE MAIL BOAT JUMPER"),
  )

  var player = at_fresh_report(day)
  fresh = player.screen()
  expect not fresh.lower_ascii().contains("enter") and fresh.contains("n new route")
  for pause in [0ms, 500ms, 499ms] {
    player.session.advance(pause)
    player.press("\r")
    expect player.screen() == fresh
  }

  player.session.advance(1ms)
  expect player.screen().contains(offer)
  player.wait(40)
  expect player.screen().contains(offer) and player.app.screen is :report
  player.press("\r")
  expect player.app.screen is not :report and player.screen().contains(next)
}

test "a report's other keys work at once" {
  var player = at_fresh_report(each(:monday, :friday))
  key = each("n", "q")
  player.press(key)
  expect if key == "n" { player.app.screen is :title } else { player.session.has_quit() }
}

test "a report that's hidden in its first second gets a whole one when it's back" {
  var player = at_fresh_report(:monday)
  player.wait(10)
  player.session.resize((79, 24))
  player.wait(40)
  player.session.resize((80, 24))
  _ = player.screen()
  player.wait(19)
  expect not player.screen().contains("cast off")
  player.wait(1)
  expect player.screen().contains("cast off")
}

test "a slow save doesn't use up the second in which the report ignores Enter" with scenarios {
  set_time_limit(300s)
  on_a_machine(() => {
    process = start_game("--route 1 --save mine")
    _ = press(process, "w", until: "Delivered")

    // Each pier is out of reach within six seconds of the skip to it.
    for _ in Week.new(1).morning().route.piers {
      process.type_text("f")
      _ = tasks.sleep(6s)
    }

    // The save syncs twice, so it takes 1.2 seconds.
    scenarios.set_disk_fault(:slow(600ms))
    process.type_text("f")
    _ = tasks.sleep(1100ms)
    expect not screen_of(process).contains("Route 1, Monday")
    process.type_text("\r")  // This waits for the save, and reaches the report as it appears.
    _ = wait_for(process, "Route 1, Monday")
    _ = tasks.sleep(990ms)
    process.type_text("\r")
    _ = tasks.sleep(5ms)
    expect not screen_of(process).contains("cast off")
    expect wait_for(process, "cast off").contains("Route 1, Monday")
  })
}
