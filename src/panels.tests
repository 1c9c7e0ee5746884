// The rows around the lake, as a player sees them: the hint, the news, the satchel and the rack.
import ./helpers/pilot { Pilot, careful }
import ./helpers/player { after_pressing, on_tuesday }
import ./helpers/route_1 { holt, lindgren }
import ./route { RouteNumber }

test "Space on the title begins a Sunday cruise, and the hint follows a jump into the lake" {
  var player = after_pressing(" ")
  expect player.screen().starts_with(" Sunday cruise ")
  expect player.lines().0 == "Press the number of Lindgren's parcel."
  player.press("3")
  expect player.lines().0 == "Space jumps. Go early: you keep the boat's speed."
  player.press(" ")
  expect player.lines().0 == "Out over the water..."
  player.wait(50)
  expect player.lines().0 == "Hold on. The crew is fishing you out."
}

test "before a headland, the hint asks for all three parcels until they're packed" {
  var player = after_pressing("2")
  while not player.screen().contains("Next: Baxter, Ito, Wrigley") { player.wait(1) }
  for key in ["2", "0", "4"] {
    expect player.lines().0 == "A headland! Pack all three in order. Stay ashore."
    player.press(key)
  }

  expect player.lines().0 == "Space jumps. Go early: you keep the boat's speed."
}

test "at a box, the screen names the key for its parcel, and whose parcel was taken back" {
  // Packs Wrigley's and Ito's ahead of Lindgren's, and runs up Lindgren's pier.
  var player = after_pressing("2403")
  player.wait(228)
  player.press(" ")
  player.wait(40)
  expect player.screen().contains(" Press 3 to take Lindgren's parcel in hand.           Time left")
  player.press("\r")
  player.wait(30)
  player.press("\r")
  expect player.screen().contains("Took back Wrigley's parcel.")
  expect player.screen().contains("Satchel: [Ito] Lindgren Wrigley +1 out")
}

test "a leap that's just in time isn't called a miss on its way to the deck" {
  var player = after_pressing("2")
  player.wait(228)
  player.press(" ")
  player.wait(50)
  player.press("\x1b[B")
  player.wait(50)
  expect player.screen().contains("Space leaps for the deck!")
  player.press(" ")
  for _ in 0..12 {
    expect not player.screen().contains("Missed it!")
    expect not player.screen().contains("The stern has passed")
    player.wait(1)
  }

  expect player.screen().contains("Safe aboard!")
}

test "a jump into the lake isn't promised a landing" {
  var player = after_pressing("2 ")
  expect not player.screen().contains("You'll land running")
  player.wait(12)
  expect player.screen().contains("SPLASH!")
}

test "an empty hand only collects, and someone who then waits is told that the stern has passed" {
  var player = after_pressing("2f")
  player.wait(60)
  player.press(" ")
  player.wait(40)
  player.press("\r")
  expect player.lines().0 == "Nothing delivered." and player.screen().contains("Satchel: +1 out")
  while player.screen().contains("Time left") { player.wait(1) }
  expect player.lines().0 == "Missed it! ↓ down the pier, to be fished out."
  expect player.screen().lines()[19].trim().ends_with("The stern has passed")
}

test "news gives way to the hint after a moment" {
  var player = after_pressing("21234")
  expect player.screen().contains("The satchel is full")
  player.wait(30)
  expect not player.screen().contains("The satchel is full")
}

test "the satchel isn't called full once a parcel has been unpacked" {
  var player = after_pressing("21234")
  player.press("1")
  expect not player.screen().contains("The satchel is full")
  player.press("4")
  expect player.app.game.mail.satchel.size == 3
  expect not player.screen().contains("The satchel is full")
}

test "once the carrier runs, news moves to the last row and stays there until it fades" {
  var player = after_pressing("23")
  player.wait(228)
  player.press(" ")
  player.wait(40)
  player.press("\r\x1b[C")
  player.wait(8)
  (news, keys) = player.lines()
  expect news == "Delivered to Lindgren!" and keys.starts_with("1-0 parcel")

  hint = "↓ down the pier, and Space at its end!"
  for _ in 0..21 {
    player.wait(1)
    expect player.lines() == (hint, news)
  }

  player.wait(1)
  expect player.app.game.carrier.stance is :standing and player.lines() == (hint, keys)
}

test "the list of keys has f, and still fits" {
  var player = after_pressing("2")
  expect player.lines().1.ends_with("Enter swap   f skip   p pause   q quit")
}

test "the key beside a name in the rack packs that parcel" {
  var player = after_pressing("2")
  name = copy player.app.game.route.houses[each(0..10)].name
  rack = player.screen().lines()[21..23].join("\n")
  key = rack.cut_text(name).0.trim().last_bytes(1)
  player.press(key)
  expect player.screen().contains("Satchel: [{name}]")
}

test "a bundle shows its size in the rack and the satchel, and one swap earns both points" {
  var player = on_tuesday()
  expect player.screen().contains("Holt ×2") and not player.screen().contains("×1")
  player.play_until(careful, game => game.box_in_reach() == some(holt))
  expect player.screen().contains("Satchel: [Holt ×2]") and player.screen().contains("Holt *")
  expect player.screen().contains("Delivered 1/11")
  player.press("\r")
  expect player.screen().contains("Delivered 3/11") and player.screen().contains("Holt ✓")
}

test "a house with a parcel still astray isn't ticked off, and isn't called next again" {
  var player = after_pressing("w")
  _ = player.finish_day(Pilot { passes: [lindgren], mix_ups: [(holt, lindgren)] })
  player.press("\r")
  player.play_until(careful, game => game.mail.delivered() == 1)
  screen = player.screen()
  expect screen.contains("[✓]") and screen.contains("Lindgren ?") and screen.contains("Next: -")
  expect not screen.lines()[1].contains("✓")
  report_screen = player.finish_day(careful)
  expect report_screen.contains("11 of 12") and report_screen.contains("Undelivered: Lindgren  ")
  player.press("\r")
  expect player.screen().contains("Lindgren ×2")
}

test "ten bundles of five fit the rack, and three fit the satchel" (route: RouteNumber) {
  var player = after_pressing("w", route)
  player.stay_aboard_for(4)
  screen = player.screen()
  expect screen.contains("Delivered 0/50   Collected 0/35")
  for house in player.app.game.route.houses { expect screen.contains("{house.name} ×5") }
  player.press("1234")
  expect player.app.game.mail.satchel.size == 15 and player.screen().contains("The satchel is full")
  player.press("1")
  expect not player.screen().contains("The satchel is full")
}

// Three are packed, and one is taken back from each box of a headland.
test "the satchel shows all of its bundles, up to the six that it can come to hold" (
  route: RouteNumber,
) {
  var player = after_pressing("w", route)
  player.stay_aboard_for(3)
  thursday =
    player.finish_day(Pilot { passes: [0, 1, 5, 6, 8, 9], mix_ups: [(2, 6), (3, 7), (4, 8)] })
  names = player.app.game.route.houses.map(house => copy house.name)
  expect thursday.contains("{names[6]} ×4 is in {names[2]}'s box.")
  player.press("\r")
  player.pack([0, 1, 5])
  for box in 2..=4 {
    player.play_until(
      Pilot { passes: [0, 1], mix_ups: [(box, 0)] },
      game => game.mail.stray_in(box) is none,
    )
    screen = player.screen()
    expect screen.contains("[{names[0]} ×5] {names[1]} ×5")and screen.contains("{names[5]} ×5")
    for taken_back in 6..=box + 4 { expect screen.contains("{names[taken_back]} ×4") }
    outgoing = player.app.game.mail.satchel.count(letter => letter is :outgoing(_, _))
    expect screen.contains("+{outgoing} out") == (outgoing > 0)
    expect screen.contains("Next: {names[2..5].join(", ")}") and screen.contains("{names[9]} ×5")
  }
}
