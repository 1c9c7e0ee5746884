// The title, the keys of a run, pausing, quitting and the size of the window.
import ./carrier { Heading }
import ./helpers/pilot { Pilot }
import ./helpers/player { Player, after_pressing }
import ./helpers/route_1 { lindgren }

test "the title waits for a pace to be chosen" {
  var player = after_pressing("")
  player.wait(5)
  expect player.screen().contains("THE MAIL BOAT JUMPER") and player.app.game.ticks == 0
  expect not player.screen().contains("…")
  (key, pace) = each(("1", Pace.sunday), ("2", :weekday), ("3", :express), ("\r", :sunday))
  player.press(key)
  player.wait(20)
  expect player.app.game.pace == pace and player.app.game.ticks == 20
}

test "the first delivery in README.md works as it's told, give or take half a second" {
  var player = after_pressing("13f")
  player.wait(each(70, 80, 90))
  expect player.screen().contains("═×═")
  player.press(" ")
  while player.app.game.carrier.stance is not :standing { player.wait(1) }
  player.wait(10)
  player.press("\r")
  expect player.screen().contains("Delivered to Lindgren!")
  player.wait(10)
  player.press("\x1b[B")
  while not player.screen().contains("Space leaps for the deck!") { player.wait(1) }
  player.wait(10)
  player.press(" ")
  player.wait(12)
  expect player.screen().contains("Safe aboard!")
  expect player.screen().contains("Delivered 1/10   Collected 1/7   Fished out 0")
}

test "the keys make a delivery" {
  var player = after_pressing("2")
  player.pack([lindgren])
  name = copy player.app.game.route.houses[lindgren].name
  expect player.screen().contains("Next: {name}") and player.screen().contains("Satchel: [{name}]")
  player.wait(228)
  player.press(" ")
  player.wait(40)
  player.press(each("\r", "e"))
  expect player.screen().contains("Delivered to {name}!") and player.screen().contains("+1 out")
  expect player.screen().contains("Time left ███████... 3.2s")
  player.press("\x1b[B")
  player.wait(38)
  player.press(" ")
  player.wait(12)
  expect player.app.game.mail.delivered() == 1 and player.app.game.mail.collected() == 1
  expect player.screen().contains("[✓]") and not player.screen().contains("[✓]►")
  expect player.screen().contains("Delivered 1/10   Collected 1/7   Fished out 0")
}

test "a sideways tap on the way down a pier doesn't spoil the leap for the deck" {
  var player = after_pressing("23f")
  player.wait(60)
  player.press(" ")
  player.wait(40)
  player.press("\r")
  player.wait(8)
  column = player.app.game.carrier.at.cell().column
  player.press("\x1b[B")
  player.wait(6)
  player.press(each("\x1b[C", "\x1b[D"))
  while not player.screen().contains("Space leaps for the deck!") { player.wait(1) }
  player.wait(8)
  expect player.app.game.carrier.at.cell().column == column
  expect player.app.game.carrier.stance is :standing
  player.press(" ")
  player.wait(62)
  expect player.screen().contains("Delivered 1/10   Collected 1/7   Fished out 0")
}

test "each arrow steers its own way" {
  var player = after_pressing("2 ")
  (key, heading) = each(("A", Heading.north), ("B", :south), ("C", :east), ("D", :west))
  player.press("\x1b[{key}")
  expect player.app.game.carrier.next_turn == some(heading)
}

test "a key that's held down neither slows the boat nor hurries it" {
  var player = after_pressing("2")
  key = each(" ", "\r", "1", "\x1b[A", "\x1b[B", "\x1b[C", "\x1b[D", "r", "n", "x")

  // It repeats faster than the timer, at the same moments, or more slowly.
  repeat_ms = each(5, 30, 50, 70)
  for ms in 5..=1000 by 5 {
    player.session.advance(5ms)
    player.press(if ms % repeat_ms == 0 { key } else { "" })
    expect player.app.game.ticks == ms / 50
  }
}

test "a pause holds everything, and takes no commands" {
  var player = after_pressing("2p")
  player.press(" 1")
  player.wait(10)
  expect player.screen().contains("Paused") and player.app.game.ticks == 0
  expect player.app.game.carrier.is_aboard() and player.app.game.mail.satchel.is_empty()
  player.press("p")
  player.wait(10)
  expect player.app.game.ticks == 10
}

test "Esc pauses, and carries on" {
  var player = after_pressing("2")
  player.session.send_event(:key(:escape, :plain))
  expect player.screen().contains("Paused")
  player.session.send_event(:key(:escape, :plain))
  expect not player.screen().contains("Paused") and player.app.screen is :playing
}

test "n goes back to the title with a fresh run" {
  var player = after_pressing("2")
  player.wait(3)
  player.press("pn")
  expect player.app.screen is :title and player.app.game.ticks == 0
}

test "q quits from the title, a run, a pause and a question" {
  expect after_pressing(each("q", "1q", "1pq", "wpnwq")).session.has_quit()
}

test "a window that's too small pauses the run" {
  var player = after_pressing("2")
  player.session.resize(each((79, 24), (80, 23), (1, 1)))
  player.wait(10)
  player.session.resize((80, 24))
  expect player.screen().contains("Paused") and player.app.game.ticks <= 1
}

test "a window that's too small for the title says so, and takes only q" {
  var player = Player { app: App.new(1), session: ui.Session.new((79, 24)) }
  notice = "The lake needs a window of 80 by 24. Enlarge it, or press q to quit."
  expect player.screen().trim() == notice
  player.press("2")
  player.session.resize((80, 24))
  expect player.screen().contains("THE MAIL BOAT JUMPER") and player.app == App.new(1)
  player.session.resize((79, 24))
  expect player.screen().trim() == notice
  player.press("q")
  expect player.session.has_quit()
}

test "every part of a run can be drawn, in a window of any size" {
  var player = after_pressing("3"), pilot = Pilot { hesitation: each(0, 40) }
  player.session.resize(each((80, 24), (133, 47)))
  while player.app.screen is :playing {
    pilot.play_app_tick(edit player.app)
    if player.app.game.ticks % 16 == 0 { expect player.screen().contains("Delivered") }
  }

  expect player.screen().contains("Letters delivered    {player.app.game.mail.delivered()} of 10")
}
