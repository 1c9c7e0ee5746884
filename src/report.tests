// What the report says, after a single route or a day of a week.
import ./helpers/pilot { Pilot, careful }
import ./helpers/player { after_pressing }
import ./helpers/route_1 { holt, lindgren }
import ./route { RouteNumber }

test "the route ends with its three counts, and can be run again" {
  var player = after_pressing("3 ")
  while not player.app.game.is_over() { player.app.tick() }
  screen = player.screen()
  expect screen.contains("Letters delivered    0 of 10")
  expect screen.contains("Outgoing collected   0 of 7")
  expect screen.contains("Times fished out     1")
  player.press("r")
  expect player.app.screen is :playing and player.app.game.ticks == 0
  expect player.app.game.pace is :express and player.app.game.route.number == 1
}

test "the three counts are each shown in their own place, during a run and after it" {
  // The run begins with a swim. Going back to the boat misses both lighthouses, and their letters.
  (stays_ashore, delivered, collected, last_word) = each(
    (true, 10, 7, "The mail got through, if a little damp."),
    (false, 8, 5, "A fair day's work."),
  )

  var player = after_pressing("2 "), pilot = Pilot { stays_ashore }
  while player.app.game.mail.delivered() < delivered or not player.app.game.carrier.is_aboard() {
    expect player.app.screen is :playing
    pilot.play_app_tick(edit player.app)
  }

  expect player.screen()
    .contains("Delivered {delivered}/10   Collected {collected}/7   Fished out 1")
  while player.app.screen is :playing { player.app.tick() }
  screen = player.screen()
  expect screen.contains("Letters delivered    {delivered} of 10")
  expect screen.contains("Outgoing collected   {collected} of 7")
  expect screen.contains("Times fished out     1") and screen.contains(last_word)
}

fn verdict_on(take pilot: Pilot) -> Text {
  var game = Game.new(1, :weekday)
  while not game.is_over() { pilot.play_tick(edit game) }
  verdict(game)
}

test "the verdict tells a perfect run from a late one and from an abandoned one" {
  expect verdict_on(Pilot {}) == "A perfect run, and dry socks!"
  expect verdict_on(Pilot { stays_ashore: false }) == "A fair day's work."
  expect verdict_on(Pilot { hesitation: 5000 }) == "The boat came home without you."
}

test "with nothing delivered, the verdict is about the mail until the fourth swim" {
  (swims, last_word) =
    each((3, "The postmaster would like a word."), (4, "The fish are starting to know you."))

  var player = after_pressing("2")
  for swim in 1..=swims {
    player.press(" ")
    player.wait(62)
    expect player.app.game.times_fished_out == swim
    player.wait(32)
  }

  screen = player.finish_day(none)
  expect screen.contains("Letters delivered    0 of 10") and screen.contains(last_word)
}

test "a route's report names what's undelivered, in a wrong box and uncollected" {
  var player = after_pressing("2")
  screen = player.finish_day(Pilot { passes: [holt], mix_ups: [(lindgren, holt)] })
  expect screen.contains("Undelivered: Lindgren, Holt  ") and screen.contains("Uncollected: Holt  ")
  expect screen.contains("Holt's parcel is in Lindgren's box.  ")
}

test "a perfect route's report names nobody" {
  var player = after_pressing("2")
  screen = player.finish_day(Pilot {})
  expect not ["Undelivered", "box", "Uncollected"].any(word => screen.contains(word))
}

test "a letter that was left behind in the satchel is reported as uncollected" {
  var player = after_pressing("2")
  player.play_until(Pilot {}, game => game.mail.delivered() == 1)
  screen = player.finish_day(none)
  expect screen.contains("Undelivered: Holt, ") and screen.contains("Uncollected: Lindgren, Holt, ")
}

test "a report with every parcel in a wrong box fits the smallest window" (route: RouteNumber) {
  mix_ups = List.filled_by(10, box => (HouseId(box), HouseId((box + 5) % 10)))
  var player = after_pressing("w", route)
  screen = player.finish_day(Pilot { mix_ups })
  expect screen.count("box.") == 10 and not screen.contains("…")
  expect screen.contains("Letters delivered") and screen.contains("cast off")
}

test "each of a week's counts is shown in its own place" {
  // Monday has a swim, and Friday's lighthouses are missed.
  var player = after_pressing("w ")
  for pilot in [Pilot { passes: [holt] }, careful, careful, careful] {
    _ = player.finish_day(pilot)
    player.press("\r")
  }

  friday = player.finish_day(Pilot { stays_ashore: false })
  expect friday.contains("48 of 50 delivered, 47 on time, 33 of 35 collected, 1 fished out")
  player.press("n")
  expect player.screen().contains("48 delivered, 47 on time, 33 collected, 1 fished out, route 1")
}
