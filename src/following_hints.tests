// Someone who only obeys the hints gets back aboard, on any route and on any day.
import ./advice
import ./app { App }
import ./boat { Pace }
import ./day { Day }
import ./helpers/follower { check_first_arrow, contents, follow_until, underfoot }
import ./helpers/pilot { Pilot }
import ./helpers/route_1 { holt, kowalski, lindgren, novak, okafor, wrigley }
import ./helpers/strays { FewStrays }
import ./mail { HouseId }
import ./route { RouteNumber }

test "someone who misses the boat while facing a house is told how to get back aboard" {
  // These houses have no lane to a later pier.
  house: HouseId = each(lindgren, holt, wrigley, okafor, novak, kowalski)
  var app = App.new(1), pilot = Pilot {}
  app.cast_off(each(Pace.all))
  while not app.game.mail.is_delivered(house) { pilot.play_app_tick(edit app) }
  while not app.line().starts_with("Missed") { app.tick() }
  follow_until(edit app, now => now.game.carrier.is_aboard())
  expect app.game.times_fished_out == 1
}

// The hints have to get the carrier aboard, by way of the lake if need be.
fn check_way_back(take app: App) {
  follow_until(edit app, now => now.game.carrier.is_aboard() or now.game.is_over())
}

// Short of a swim, the hints have to deliver every parcel whose house is here or further along the
// lane, before they lead aboard or say that the boat has been missed.
fn check_deliveries(take app: App) {
  before = copy app.game
  if not before.carrier.is_on_foot() { return }
  follow_until(
    edit app,
    now => now.game.carrier.is_aboard() or now.game.is_over() or now.line().starts_with("Missed"),
  )

  if app.game.times_fished_out > before.times_fished_out or app.game.is_over() { return }

  // From here it's the boat or the lake, whatever is pressed.
  if underfoot(before) is :wet_planks and before.carrier.heading is :south { return }

  // Someone who is just running out of a box's reach has no time for a key and then Enter.
  is_running_on = before.carrier.stance is :running and before.carrier.heading is :east
  column = before.carrier.at.cell().column + if is_running_on { 1 } else { 0 }
  for id in advice.houses_due(before) {
    is_ahead = before.route.houses[id].reach.right >= column
    for letter in before.mail.satchel {
      if is_ahead and letter.is_for(id) { expect contents(app, id).has(letter) }
    }
  }
}

// Each key comes after a delay, which is counted in ticks ashore.
fn check_hints_after_strays(take app: App, take pilot: Pilot, strays: FewStrays) {
  for (delay, stray) in strays {
    var ticks_ashore = 0
    while ticks_ashore <= delay and not app.game.is_over() {
      pilot.play_app_tick(edit app)
      if not app.game.carrier.is_aboard() { ticks_ashore += 1 }
    }

    if app.game.is_over() { return }
    app.obey(stray)
    app.tick()
    check_first_arrow(app.game)
    check_way_back(app)
    check_deliveries(app)
  }
}

test "on any route, and after any stray keys, following the hints never leaves me stuck" (
  number: RouteNumber,
  pace: Pace,
  houses_served: HouseId,
  strays: FewStrays,
) {
  set_time_limit(120s)
  var app = App.new(number), pilot = Pilot {}
  app.cast_off(pace)
  while app.game.mail.delivered() < houses_served { pilot.play_app_tick(edit app) }
  check_hints_after_strays(app, pilot, strays)
}

test "nor do they later in a week, with bundles aboard and in the wrong boxes" (
  number: RouteNumber,
  day: Day,
  mix_ups: List<(HouseId, HouseId)>,
  houses_passed: HouseId,
  strays: FewStrays,
) {
  set_time_limit(120s)
  var app = App.new(number)
  app.begin_week()
  while app.game.day != day {
    var careless = Pilot { mix_ups, leaves_strays_for_later: true }
    while app.screen is :playing { careless.play_app_tick(edit app) }
    app.continue_week()
  }

  var pilot = Pilot { leaves_strays_for_later: true }
  column = app.game.route.houses[houses_passed].box.column - 20
  while app.game.boat().bow.cell().column < column { pilot.play_app_tick(edit app) }
  check_hints_after_strays(app, pilot, strays)
}
