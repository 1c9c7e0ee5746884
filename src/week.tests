import ./helpers/keyboard { pick_for }
import ./helpers/pilot { Pilot }
import ./helpers/route_1 { holt, lindgren }
import ./helpers/strays { FewStrays, StrayKeys }
import ./mail { HouseId, Letter, bundle_size }

fn new_week() -> Logbook { Logbook { week: Week.new(1) } }

fn Logbook.unfinished(self) -> Week { @week else panic("the week is over") }

fn Logbook.morning(self) -> Game { @unfinished().morning() }

// Plays the rest of a day. With no pilot, nothing is pressed.
fn Logbook.finish_day(edit self, take game: Game, take pilot: Pilot?) -> Game {
  while not game.is_over() {
    if edit pilot is some(player) { player.play_tick(edit game) } else { _ = game.tick() }
  }

  @end_day(@unfinished(), game)
  game
}

fn Logbook.play_day(edit self, pilot: Pilot?) -> Game { @finish_day(@morning(), pilot) }

// Plays the remaining days perfectly, and returns the best week's counts.
fn Logbook.play_on(edit self) -> (Int, Int, Int, Int) {
  while @week is not none { _ = @play_day(Pilot { leaves_strays_for_later: true }) }
  tally = @best?.tally else panic("a week has been finished")
  (tally.delivered, tally.on_time, tally.collected, tally.times_fished_out)
}

fn Game.counts(self) -> Text {
  "{@mail.delivered()}/{@mail.parcel_total()} {@mail.collected()}/{@mail.outgoing_total()}"
}

test "a perfect week" {
  var logbook = new_week()
  for speed in [20, 25, 25, 25, 30] {
    game = logbook.play_day(Pilot {})
    expect game.counts() == "10/10 7/7" and game.pace.speed == speed
  }

  expect logbook.week is none and logbook.play_on() == (50, 50, 35, 0)
}

test "a week on any route can be perfect" (route: RouteNumber) {
  var logbook = Logbook { week: Week.new(route) }
  expect logbook.play_on() == (50, 50, 35, 0)
}

test "a house that's passed on Monday gets both parcels on Tuesday, one of them late" {
  var logbook = new_week()
  expect logbook.play_day(Pilot { passes: [holt] }).counts() == "9/10 6/7"
  tuesday = logbook.morning()
  expect tuesday.counts() == "0/11 0/8" and bundle_size(tuesday.mail.aboard, holt) == 2
  expect logbook.play_on() == (50, 49, 35, 0)
}

test "a parcel left in an earlier house's box is fetched and delivered the next day" {
  var logbook = new_week()
  monday = logbook.play_day(Pilot { passes: [holt], mix_ups: [(lindgren, holt)] })
  expect monday.counts() == "8/10 6/7" and monday.mail.stray_in(lindgren) == some(holt)
  var game = logbook.morning(), pilot = Pilot { leaves_strays_for_later: true }
  expect game.mail.parcel_total() == 12
  while game.mail.delivered() == 0 { pilot.play_tick(edit game) }
  expect game.mail.delivered() == 2 and game.mail.carried() == [holt]
  while not game.carrier.is_aboard() { pilot.play_tick(edit game) }
  expect bundle_size(game.mail.aboard, holt) == 2
  _ = logbook.finish_day(game, pilot)
  expect logbook.play_on() == (50, 48, 35, 0)
}

test "a parcel left in a later house's box takes two days to put right" {
  var logbook = new_week()
  _ = logbook.play_day(Pilot { passes: [lindgren], mix_ups: [(holt, lindgren)] })
  expect logbook.play_day(Pilot { leaves_strays_for_later: true }).counts() == "11/12 8/8"
  expect bundle_size(logbook.morning().mail.aboard, lindgren) == 2
  expect logbook.play_on() == (50, 48, 35, 0)
}

test "a carrier who was left behind begins at the bow, with the satchel put away" {
  var logbook = new_week(), game = logbook.morning(), pilot = Pilot {}
  for house in [lindgren, holt] { _ = game.obey(pick_for(game, house)) }
  while game.mail.delivered() == 0 { pilot.play_tick(edit game) }
  monday = logbook.finish_day(game, none)
  expect monday.counts() == "1/10 0/7" and monday.times_fished_out == 0
  tuesday = logbook.morning()
  expect tuesday.carrier.stance == :aboard(0) and tuesday.mail.satchel.is_empty()
  expect tuesday.counts() == "0/19 0/14" and bundle_size(tuesday.mail.aboard, holt) == 2
  expect tuesday.mail.posted.any(each => each.letter == :outgoing(lindgren, :monday))
}

test "a week's mail can all go on Friday, but doesn't beat a week with more on time" {
  var logbook = new_week(), better = new_week()
  for _ in 0..4 { _ = logbook.play_day(none) }
  friday = logbook.morning()
  expect friday.counts() == "0/50 0/35"
  for house in 0..10 { expect bundle_size(friday.mail.aboard, house) == 5 }

  _ = better.play_day(Pilot { passes: [holt] })
  _ = better.play_on()
  better.week = logbook.week
  expect logbook.play_on() == (50, 10, 35, 0) and better.play_on() == (50, 49, 35, 0)
}

fn finished(route: RouteNumber, counts: [Int]) -> FinishedWeek {
  [delivered, on_time, collected, times_fished_out] = counts else panic("a week has four counts")
  FinishedWeek { route, tally: Tally { delivered, on_time, collected, times_fished_out } }
}

test "weeks rank by delivered, on time, collected and swims, and a tie keeps the older" {
  var logbook = Logbook { best: finished(1, [40, 30, 20, 5]) }
  (counts, best_route) = each(
    ([41, 0, 0, 9], 2),
    ([40, 31, 0, 9], 2),
    ([40, 30, 21, 9], 2),
    ([40, 30, 20, 4], 2),
    ([40, 30, 20, 5], 1),
    ([40, 30, 20, 6], 1),
    ([39, 39, 35, 0], 1),
  )

  logbook.keep_if_best(finished(2, counts))
  expect logbook.best?.route == some(best_route)
}

// The strays' delays are in ticks ashore. The pilot presses nothing after `patience` ticks.
data Workday { strays: FewStrays, mix_ups: List<(HouseId, HouseId)>, patience: u16? }

test "whatever is pressed all week, each letter is counted once or is still in the game" (
  route: RouteNumber,
  days: [Workday; 5],
) {
  var logbook = Logbook { week: Week.new(route) }, tally = Tally {}
  var uncounted = Set<Letter>()
  for day in Day.all {
    workday = days[Int(day)]
    var game = logbook.morning()
    var pilot = Pilot { mix_ups: workday.mix_ups, leaves_strays_for_later: true }
    var keys = StrayKeys.new(workday.strays)
    for house in 0..10 { uncounted.add(:parcel(house, day)) }
    for house in game.route.senders { uncounted.add(:outgoing(house, day)) }
    letters = game.mail.aboard + game.mail.posted.map(each => each.letter)
    expect Set.of(letters) == uncounted and letters.size == uncounted.size

    while not game.is_over() {
      if keys.tick(counts: not game.carrier.is_aboard()) is some(stray) { _ = game.obey(stray) }
      if workday.patience is some(ticks) and game.ticks > ticks {
        _ = game.tick()
      } else {
        pilot.play_tick(edit game)
      }
    }

    for each in game.mail.posted {
      if each.letter is :parcel(to, sent) and to == each.box {
        expect uncounted.swap_remove(each.letter)
        tally.delivered += 1
        if sent == day { tally.on_time += 1 }
      }
    }

    for letter in game.mail.aboard.filter(each => each is :outgoing(_, _)) {
      expect uncounted.swap_remove(letter)
      tally.collected += 1
    }

    tally.times_fished_out += game.times_fished_out
    logbook.end_day(logbook.unfinished(), game)
  }

  expect logbook == Logbook { best: FinishedWeek { route, tally } }
}
