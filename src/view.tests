import ./carrier { Heading }
import ./helpers/pilot { Pilot, careful }
import ./helpers/player { Player, after_pressing, on_tuesday }
import ./helpers/route_1 { holt, lindgren }

test "the title waits for a pace to be chosen" {
  var player = after_pressing("")
  player.wait(5)
  expect player.screen().contains("THE MAIL BOAT JUMPER") and player.app.game.ticks == 0
  expect not player.screen().contains("…")
  (key, pace) = each(("1", Pace.sunday), ("2", :weekday), ("3", :express), ("\r", :sunday))
  player.press(key)
  player.wait(20)
  expect player.app.game.pace == pace and player.app.game.ticks == 20
}

test "the keys make a delivery" {
  var player = after_pressing("2")
  player.pack([lindgren])
  name = copy player.app.game.route.houses[lindgren].name
  expect player.screen().contains("Next: {name}") and player.screen().contains("Satchel: [{name}]")
  player.wait(228)
  player.press(" ")
  player.wait(40)
  player.press(each("\r", "e"))
  expect player.screen().contains("Delivered to {name}!") and player.screen().contains("+1 out")
  expect player.screen().contains("Time left ███████... 3.2s")
  player.press("\x1b[B")
  player.wait(38)
  player.press(" ")
  player.wait(12)
  expect player.app.game.mail.delivered() == 1 and player.app.game.mail.collected() == 1
  expect player.screen().contains("[✓]") and not player.screen().contains("[✓]►")
  expect player.screen().contains("Delivered 1/10   Collected 1/7   Fished out 0")
}

test "a sideways tap on the way down a pier doesn't spoil the leap for the deck" {
  var player = after_pressing("23f")
  player.wait(60)
  player.press(" ")
  player.wait(40)
  player.press("\r")
  player.wait(8)
  column = player.app.game.carrier.at.cell().column
  player.press("\x1b[B")
  player.wait(6)
  player.press(each("\x1b[C", "\x1b[D"))
  while not player.screen().contains("Space leaps for the deck!") { player.wait(1) }
  player.wait(8)
  expect player.app.game.carrier.at.cell().column == column
  expect player.app.game.carrier.stance is :standing
  player.press(" ")
  player.wait(62)
  expect player.screen().contains("Delivered 1/10   Collected 1/7   Fished out 0")
}

test "a leap that's just in time isn't called a miss on its way to the deck" {
  var player = after_pressing("2")
  player.wait(228)
  player.press(" ")
  player.wait(50)
  player.press("\x1b[B")
  player.wait(50)
  expect player.screen().contains("Space leaps for the deck!")
  player.press(" ")
  for _ in 0..12 {
    expect not player.screen().contains("Missed it!")
    expect not player.screen().contains("The stern has passed")
    player.wait(1)
  }

  expect player.screen().contains("Safe aboard!")
}

test "a jump into the lake isn't promised a landing" {
  var player = after_pressing("2 ")
  expect not player.screen().contains("You'll land running")
  player.wait(12)
  expect player.screen().contains("SPLASH!")
}

test "each arrow steers its own way" {
  var player = after_pressing("2 ")
  (key, heading) = each(("A", Heading.north), ("B", :south), ("C", :east), ("D", :west))
  player.press("\x1b[{key}")
  expect player.app.game.carrier.next_turn == some(heading)
}

test "the key beside a name in the rack packs that parcel" {
  var player = after_pressing("2")
  name = copy player.app.game.route.houses[each(0..10)].name
  rack = player.screen().lines()[21..23].join("\n")
  key = rack.cut_text(name).0.trim().last_bytes(1)
  player.press(key)
  expect player.screen().contains("Satchel: [{name}]")
}

test "at a box, the screen names the key for its parcel, and whose parcel was taken back" {
  // Packs Wrigley's and Ito's ahead of Lindgren's, and runs up Lindgren's pier.
  var player = after_pressing("2403")
  player.wait(228)
  player.press(" ")
  player.wait(40)
  expect player.screen().contains(" Press 3 to take Lindgren's parcel in hand.           Time left")
  player.press("\r")
  player.wait(30)
  player.press("\r")
  expect player.screen().contains("Took back Wrigley's parcel.")
  expect player.screen().contains("Satchel: [Ito] Lindgren Wrigley +1 out")
}

test "a key that's held down neither slows the boat nor hurries it" {
  var player = after_pressing("2")
  key = each(" ", "\r", "1", "\x1b[A", "\x1b[B", "\x1b[C", "\x1b[D", "r", "n", "x")

  // It repeats faster than the timer, at the same moments, or more slowly.
  repeat_ms = each(5, 30, 50, 70)
  for ms in 5..=1000 by 5 {
    player.session.advance(5ms)
    player.press(if ms % repeat_ms == 0 { key } else { "" })
    expect player.app.game.ticks == ms / 50
  }
}

test "a pause holds everything, and takes no commands" {
  var player = after_pressing("2p")
  player.press(" 1")
  player.wait(10)
  expect player.screen().contains("Paused") and player.app.game.ticks == 0
  expect player.app.game.carrier.is_aboard() and player.app.game.mail.satchel.is_empty()
  player.press("p")
  player.wait(10)
  expect player.app.game.ticks == 10
}

test "Esc pauses, and carries on" {
  var player = after_pressing("2")
  player.session.send_event(:key(:escape, :plain))
  expect player.screen().contains("Paused")
  player.session.send_event(:key(:escape, :plain))
  expect not player.screen().contains("Paused") and player.app.screen is :playing
}

test "a window that's too small pauses the run" {
  var player = after_pressing("2")
  player.session.resize(each((79, 24), (80, 23), (1, 1)))
  player.wait(10)
  player.session.resize((80, 24))
  expect player.screen().contains("Paused") and player.app.game.ticks <= 1
}

test "n goes back to the title with a fresh run" {
  var player = after_pressing("2")
  player.wait(3)
  player.press("pn")
  expect player.app.screen is :title and player.app.game.ticks == 0
}

test "q quits from the title, a run, a pause and a question" {
  expect after_pressing(each("q", "1q", "1pq", "wpnwq")).session.has_quit()
}

test "news gives way to the hint after a moment" {
  var player = after_pressing("21234")
  expect player.screen().contains("The satchel is full")
  player.wait(30)
  expect not player.screen().contains("The satchel is full")
}

test "the satchel isn't called full once a parcel has been unpacked" {
  var player = after_pressing("21234")
  player.press("1")
  expect not player.screen().contains("The satchel is full")
  player.press("4")
  expect player.app.game.mail.satchel.size == 3
  expect not player.screen().contains("The satchel is full")
}

test "once the carrier runs, news moves to the last row and stays there until it fades" {
  var player = after_pressing("23")
  player.wait(228)
  player.press(" ")
  player.wait(40)
  player.press("\r\x1b[C")
  player.wait(8)
  (news, keys) = player.lines()
  expect news == "Delivered to Lindgren!" and keys.starts_with("1-0 parcel")

  hint = "↓ down the pier, and Space at its end!"
  for _ in 0..21 {
    player.wait(1)
    expect player.lines() == (hint, news)
  }

  player.wait(1)
  expect player.app.game.carrier.stance is :standing and player.lines() == (hint, keys)
}

test "every part of a run can be drawn, in a window of any size" {
  var player = after_pressing("3"), pilot = Pilot { hesitation: each(0, 40) }
  player.session.resize(each((80, 24), (133, 47)))
  while player.app.screen is :playing {
    pilot.play_app_tick(edit player.app)
    if player.app.game.ticks % 16 == 0 { expect player.screen().contains("Delivered") }
  }

  expect player.screen().contains("Letters delivered    {player.app.game.mail.delivered()} of 10")
}

// Plays on from an evening's report, and returns Friday's.
fn Player.finish_week(edit self) -> Text {
  while @app.game.day is not :friday {
    @press("\r")
    _ = @finish_day(careful)
  }

  @screen()
}

test "w plays five named days, each with its report, and the title then shows the best" {
  var player = after_pressing("w")
  days = [
    ("Monday", "Tomorrow is Tuesday: fair, with a dog on every pier."),
    ("Tuesday", "Tomorrow is Wednesday: rain, and every pier wet."),
    ("Wednesday", "Tomorrow is Thursday: fog."),
    ("Thursday", "Tomorrow is Friday: rain and a dog on every pier, at express pace."),
    ("Friday", "The whole week:"),
  ]

  for done, (name, outlook) in days {
    expect player.screen().starts_with(" {name} ")
    screen = player.finish_day(careful)
    expect screen.contains("Route 1, {name}") and screen.contains(outlook)
    expect screen.contains("delivered    10 of 10, 10 on time")
      and screen.contains("collected   7 of 7")
    (parcels, letters) = (10 * (done + 1), 7 * (done + 1))
    expect screen.contains("{parcels} of {parcels} delivered, {parcels} on time, ")
    expect screen.contains("{letters} of {letters} collected, 0 fished out")
    player.press("\r")
  }

  expect player.screen()
    .contains("Best week: 50 delivered, 50 on time, 35 collected, 0 fished out, route 1")
  expect not player.screen().contains("Continue")
  player.press("c")
  expect player.app.screen is :title
}

test "a finished day can't be replayed" {
  var player = after_pressing("w")
  _ = player.finish_day(none)
  screen = if each(true, false) { player.finish_week() } else { player.screen() }
  player.press("r")
  expect player.screen() == screen and not screen.contains("start again")
}

test "r goes back to the morning, and so does c after n, or after a single route" {
  var player = on_tuesday()
  morning = player.screen()
  expect morning.contains("Delivered 0/11   Collected 0/8")
  player.play_until(careful, game => game.mail.delivered() > 0)
  way = each("r", "n", "n2")
  player.press("p{way}")
  if way == "n2" {
    expect player.screen().contains("Weekday round") and player.screen().contains("Delivered 0/10")
    expect not player.finish_day(careful).contains("The week")
    player.press("n")
  }

  if way != "r" {
    expect player.screen().contains("c Continue route 1's Tuesday")
    player.press("c")
  }

  expect player.screen() == morning
}

test "w asks before it replaces an unfinished week, and only y agrees" {
  var player = on_tuesday()
  player.press("pn")
  (logbook, title_screen) = (copy player.app.logbook, player.screen())
  number = player.app.game.route.number
  player.press("ww\r 1")
  expect player.screen().contains("Replace your unfinished week?")
  player.press("n")
  expect player.app.logbook == logbook and player.screen() == title_screen
  player.press("wy")
  expect player.app.logbook.week == Week.new(number) and player.screen().starts_with(" Monday ")
}

test "a bundle shows its size in the rack and the satchel, and one swap earns both points" {
  var player = on_tuesday()
  expect player.screen().contains("Holt ×2") and not player.screen().contains("×1")
  player.play_until(careful, game => game.box_in_reach() == some(holt))
  expect player.screen().contains("Satchel: [Holt ×2]") and player.screen().contains("Holt *")
  expect player.screen().contains("Delivered 1/11")
  player.press("\r")
  expect player.screen().contains("Delivered 3/11") and player.screen().contains("Holt ✓")
}

test "a house with a parcel still astray isn't ticked off, and isn't called next again" {
  var player = after_pressing("w")
  _ = player.finish_day(Pilot { passes: [lindgren], mix_ups: [(holt, lindgren)] })
  player.press("\r")
  player.play_until(careful, game => game.mail.delivered() == 1)
  screen = player.screen()
  expect screen.contains("[✓]") and screen.contains("Lindgren ?") and screen.contains("Next: -")
  expect not screen.lines()[1].contains("✓")
  report_screen = player.finish_day(careful)
  expect report_screen.contains("11 of 12") and report_screen.contains("Undelivered: Lindgren  ")
  player.press("\r")
  expect player.screen().contains("Lindgren ×2")
}

test "ten bundles of five fit the rack, and three fit the satchel" (route: RouteNumber) {
  var player = after_pressing("w", route)
  player.stay_aboard_for(4)
  screen = player.screen()
  expect screen.contains("Delivered 0/50   Collected 0/35")
  for house in player.app.game.route.houses { expect screen.contains("{house.name} ×5") }
  player.press("1234")
  expect player.app.game.mail.satchel.size == 15 and player.screen().contains("The satchel is full")
  player.press("1")
  expect not player.screen().contains("The satchel is full")
}

// Three are packed, and one is taken back from each box of a headland.
test "the satchel shows all of its bundles, up to the six that it can come to hold" (
  route: RouteNumber,
) {
  var player = after_pressing("w", route)
  player.stay_aboard_for(3)
  thursday =
    player.finish_day(Pilot { passes: [0, 1, 5, 6, 8, 9], mix_ups: [(2, 6), (3, 7), (4, 8)] })
  names = player.app.game.route.houses.map(house => copy house.name)
  expect thursday.contains("{names[6]} ×4 is in {names[2]}'s box.")
  player.press("\r")
  player.pack([0, 1, 5])
  for box in 2..=4 {
    player.play_until(
      Pilot { passes: [0, 1], mix_ups: [(box, 0)] },
      game => game.mail.stray_in(box) is none,
    )
    screen = player.screen()
    expect screen.contains("[{names[0]} ×5] {names[1]} ×5")and screen.contains("{names[5]} ×5")
    for taken_back in 6..=box + 4 { expect screen.contains("{names[taken_back]} ×4") }
    outgoing = player.app.game.mail.satchel.count(letter => letter is :outgoing(_, _))
    expect screen.contains("+{outgoing} out") == (outgoing > 0)
    expect screen.contains("Next: {names[2..5].join(", ")}") and screen.contains("{names[9]} ×5")
  }
}

test "the list of keys has f, and still fits" {
  var player = after_pressing("2")
  expect player.lines().1.ends_with("Enter swap   f skip   p pause   q quit")
}

test "Space on the title begins a Sunday cruise, and the hint follows a jump into the lake" {
  var player = after_pressing(" ")
  expect player.screen().starts_with(" Sunday cruise ")
  expect player.lines().0 == "Press the number of Lindgren's parcel."
  player.press("3")
  expect player.lines().0 == "Space jumps. Go early: you keep the boat's speed."
  player.press(" ")
  expect player.lines().0 == "Out over the water..."
  player.wait(50)
  expect player.lines().0 == "Hold on. The crew is fishing you out."
}

test "before a headland, the hint asks for all three parcels until they're packed" {
  var player = after_pressing("2")
  while not player.screen().contains("Next: Baxter, Ito, Wrigley") { player.wait(1) }
  for key in ["2", "0", "4"] {
    expect player.lines().0 == "A headland! Pack all three in order. Stay ashore."
    player.press(key)
  }

  expect player.lines().0 == "Space jumps. Go early: you keep the boat's speed."
}

test "an empty hand only collects, and someone who then waits is told that the stern has passed" {
  var player = after_pressing("2f")
  player.wait(60)
  player.press(" ")
  player.wait(40)
  player.press("\r")
  expect player.lines().0 == "Nothing delivered." and player.screen().contains("Satchel: +1 out")
  while player.screen().contains("Time left") { player.wait(1) }
  expect player.lines().0 == "Missed it! ↓ down the pier, to be fished out."
  expect player.screen().lines()[19].trim().ends_with("The stern has passed")
}

test "a window that's too small for the title says so, and takes only q" {
  var player = Player { app: App.new(1), session: ui.Session.new((79, 24)) }
  notice = "The lake needs a window of 80 by 24. Enlarge it, or press q to quit."
  expect player.screen().trim() == notice
  player.press("2")
  player.session.resize((80, 24))
  expect player.screen().contains("THE MAIL BOAT JUMPER") and player.app == App.new(1)
  player.session.resize((79, 24))
  expect player.screen().trim() == notice
  player.press("q")
  expect player.session.has_quit()
}
