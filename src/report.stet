// What the report says once the boat is home.
import extra/term_ui as ui
import ./advice
import ./day { Day }
import ./game { Game }
import ./mail { HouseId, house_count }
import ./route { sender_count }
import ./week { Week }

pub fn day_counts(game: Game, is_in_a_week: Bool) {
  on_time = if is_in_a_week { ", {game.mail.on_time(game.day)} on time" } else { "" }
  ui.label("Letters delivered    {game.mail.delivered()} of {game.mail.parcel_total()}{on_time}")
  ui.label("Outgoing collected   {game.mail.collected()} of {game.mail.outgoing_total()}")
  ui.label("Times fished out     {game.times_fished_out}")
}

pub fn loose_ends(game: Game) {
  name_houses("Undelivered", game, house => game.mail.has_undelivered(house))
  var strays = List<Text>()
  for box in 0..house_count {
    if describe_stray(game, box) is some(sentence) { strays.push(sentence) }
  }

  if not strays.is_empty() { ui.text(strays.join(" ")) }
  name_houses("Uncollected", game, house => game.mail.has_uncollected(house))
}

fn name_houses(heading: Str, game: Game, is_named: fn(HouseId) -> Bool) {
  var names = List<Text>()
  for house in 0..house_count {
    if is_named(house) { names.push(game.route.houses[house].name) }
  }

  if not names.is_empty() { ui.text("{heading}: {names.join(", ")}") }
}

fn describe_stray(game: Game, box: HouseId) -> Text? {
  whose = try game.mail.stray_in(box)
  size = game.mail.posted.count(each => each.box == box and each.letter.is_for(whose))
  bundle = advice.bundle_name(game, whose, size)
  subject = if size == 1 { "{bundle}'s parcel" } else { bundle }
  "{subject} is in {game.route.houses[box].name}'s box."
}

table forecast(day: Day) -> Str {
  :monday    => "fair, at the Sunday cruise's pace"
  :tuesday   => "fair, with a dog on every pier"
  :wednesday => "rain, and every pier wet"
  :thursday  => "fog"
  :friday    => "rain and a dog on every pier, at express pace"
}

pub fn week_so_far(morning: Week, game: Game) {
  tally = morning.tally_with(game)
  days = Int(morning.day) + 1
  tomorrow = morning.day.next()
  counts: List<Text> = [
    "{tally.delivered} of {days * house_count} delivered",
    "{tally.on_time} on time",
    "{tally.collected} of {days * sender_count} collected",
    "{tally.times_fished_out} fished out",
  ]

  ui.label(if tomorrow is none { "The whole week:" } else { "The week so far:" })
  ui.label("  {counts.join(", ")}")
  if tomorrow is some(day) { ui.label("Tomorrow is {day.title}: {forecast(day)}.") }
}
