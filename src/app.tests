import ./helpers/pilot { Pilot }

test "casting off keeps the route that was chosen" (number: RouteNumber, pace: Pace) {
  var app = App.new(number)
  app.cast_off(pace)
  expect app.game.route.number == number and app.game == Game.new(number, pace)
}

fn App.check_news(self) {
  news = @fresh_news() else {
    expect not @is_hint_covered()
    return
  }

  if news.contains("aboard") or news.contains("unpack") { expect @game.carrier.is_aboard() }
  if news.contains("is full") { expect @game.mail.satchel.size == 3 }
  if news.contains("SPLASH") { expect @game.carrier.stance is :swimming(_) }
  for id, house in @game.route.houses {
    if news.contains("Delivered to {house.name}") { expect @game.mail.is_delivered(id) }
    if news.contains("isn't {house.name}'s") { expect @game.mail.stray_in(id) is not none }
  }
}

// Each burst of keys comes after a delay in ticks, during which the pilot plays.
type Bursts = List<(u8, List<Command>)> where it.size <= 16

test "whatever is pressed, news is shown only while it's true" (
  number: RouteNumber,
  pace: Pace,
  bursts: Bursts,
) {
  var app = App.new(number), pilot = Pilot {}
  app.cast_off(pace)
  for (delay, keys) in bursts {
    for _ in 0..delay {
      pilot.play_app_tick(edit app)
      app.check_news()
    }

    for key in keys {
      app.obey(key)
      app.check_news()
    }
  }
}
