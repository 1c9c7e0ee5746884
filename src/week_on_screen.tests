// Beginning, continuing and finishing a week by its keys. Its mail and counts are in week.tests.
import ./helpers/pilot { careful }
import ./helpers/player { Player, after_pressing, on_tuesday }
import ./week { Week }

test "w plays five named days, each with its report, and the title then shows the best" {
  var player = after_pressing("w")
  days = [
    ("Monday", "Tomorrow is Tuesday: fair, with a dog on every pier."),
    ("Tuesday", "Tomorrow is Wednesday: rain, and every pier wet."),
    ("Wednesday", "Tomorrow is Thursday: fog."),
    ("Thursday", "Tomorrow is Friday: rain and a dog on every pier, at express pace."),
    ("Friday", "The whole week:"),
  ]

  for done, (name, outlook) in days {
    expect player.screen().starts_with(" {name} ")
    screen = player.finish_day(careful)
    expect screen.contains("Route 1, {name}") and screen.contains(outlook)
    expect screen.contains("delivered    10 of 10, 10 on time")
      and screen.contains("collected   7 of 7")
    (parcels, letters) = (10 * (done + 1), 7 * (done + 1))
    expect screen.contains("{parcels} of {parcels} delivered, {parcels} on time, ")
    expect screen.contains("{letters} of {letters} collected, 0 fished out")
    player.press("\r")
  }

  expect player.screen()
    .contains("Best week: 50 delivered, 50 on time, 35 collected, 0 fished out, route 1")
  expect not player.screen().contains("Continue")
  player.press("c")
  expect player.app.screen is :title
}

// Plays on from an evening's report, and returns Friday's.
fn Player.finish_week(edit self) -> Text {
  while @app.game.day is not :friday {
    @press("\r")
    _ = @finish_day(careful)
  }

  @screen()
}

test "a finished day can't be replayed" {
  var player = after_pressing("w")
  _ = player.finish_day(none)
  screen = if each(true, false) { player.finish_week() } else { player.screen() }
  player.press("r")
  expect player.screen() == screen and not screen.contains("start again")
}

test "r goes back to the morning, and so does c after n, or after a single route" {
  var player = on_tuesday()
  morning = player.screen()
  expect morning.contains("Delivered 0/11   Collected 0/8")
  player.play_until(careful, game => game.mail.delivered() > 0)
  way = each("r", "n", "n2")
  player.press("p{way}")
  if way == "n2" {
    expect player.screen().contains("Weekday round") and player.screen().contains("Delivered 0/10")
    expect not player.finish_day(careful).contains("The week")
    player.press("n")
  }

  if way != "r" {
    expect player.screen().contains("c Continue route 1's Tuesday")
    player.press("c")
  }

  expect player.screen() == morning
}

test "w asks before it replaces an unfinished week, and only y agrees" {
  var player = on_tuesday()
  player.press("pn")
  (logbook, title_screen) = (copy player.app.logbook, player.screen())
  number = player.app.game.route.number
  player.press("ww\r 1")
  expect player.screen().contains("Replace your unfinished week?")
  player.press("n")
  expect player.app.logbook == logbook and player.screen() == title_screen
  player.press("wy")
  expect player.app.logbook.week == Week.new(number) and player.screen().starts_with(" Monday ")
}
