// The report that's shown once the boat is home, after a single route or a day of a week.
import extra/term_ui as ui
import ./app { App }
import ./day { Day }
import ./game { Game }
import ./mail { HouseId, house_count }
import ./route { sender_count }
import ./week { Week }
import ./widgets { heading_style, lake, leaving_keys, restart_keys, save_warning }
import ./words { bundle_name, name_of }

// The longest report needs this width to fit in the smallest window.
const report_width = 76

pub fn show(edit app: App) {
  lake(app)
  game = app.game
  ui.dialog(
    "report",
    "Route {game.route.number}, {app.run_title()}",
    width: :fixed(report_width),
    () => {
      day_counts(game, is_in_a_week: app.week is not none)
      loose_ends(game)
      ui.label("")
      ui.label(verdict(game), style: heading_style)
      if app.week is some(morning) {
        week_so_far(morning, game)
        save_warning(app)
      }

      ui.label("")
      if app.week is none { restart_keys(edit app) } else { evening_keys(edit app) }
    },
  )
}

// A finished day can't be started again, so these take the place of a single route's keys.
fn evening_keys(edit app: App) {
  if not app.first_second.is_over() {
    app.first_second.keep_time()
  } else if app.logbook.week is not none {
    if ui.is_pressed(:enter, help: "cast off") { app.continue_week() }
  } else if ui.is_pressed(:enter, help: "back to the title") {
    app.show_title(app.game.route.number)
  }

  leaving_keys(edit app)
}

fn day_counts(game: Game, is_in_a_week: Bool) {
  on_time = if is_in_a_week { ", {game.mail.on_time(game.day)} on time" } else { "" }
  ui.label("Letters delivered    {game.mail.delivered()} of {game.mail.parcel_total()}{on_time}")
  ui.label("Outgoing collected   {game.mail.collected()} of {game.mail.outgoing_total()}")
  ui.label("Times fished out     {game.times_fished_out}")
}

fn loose_ends(game: Game) {
  name_houses("Undelivered", game, house => game.mail.has_undelivered(house))
  var strays = List<Text>()
  for box in 0..house_count {
    if describe_stray(game, box) is some(sentence) { strays.push(sentence) }
  }

  if not strays.is_empty() { ui.text(strays.join(" ")) }
  name_houses("Uncollected", game, house => game.mail.has_uncollected(house))
}

fn name_houses(heading: Str, game: Game, is_named: fn(HouseId) -> Bool) {
  var names = List<Text>()
  for house in 0..house_count {
    if is_named(house) { names.push(name_of(game, house)) }
  }

  if not names.is_empty() { ui.text("{heading}: {names.join(", ")}") }
}

fn describe_stray(game: Game, box: HouseId) -> Text? {
  whose = try game.mail.stray_in(box)
  size = game.mail.posted.count(each => each.box == box and each.letter.is_for(whose))
  bundle = bundle_name(game, whose, size)
  subject = if size == 1 { "{bundle}'s parcel" } else { bundle }
  "{subject} is in {name_of(game, box)}'s box."
}

// The postmaster's last word.
fn verdict(game: Game) -> Str {
  missed = game.mail.parcel_total() - game.mail.delivered()
  if not game.carrier.is_aboard() { return "The boat came home without you." }
  if missed == 0 and game.times_fished_out == 0 { return "A perfect run, and dry socks!" }

  if missed == 0 { return "The mail got through, if a little damp." }
  if game.times_fished_out >= 4 { return "The fish are starting to know you." }
  if missed <= 3 { "A fair day's work." } else { "The postmaster would like a word." }
}

table forecast(day: Day) -> Str {
  :monday    => "fair, at the Sunday cruise's pace"
  :tuesday   => "fair, with a dog on every pier"
  :wednesday => "rain, and every pier wet"
  :thursday  => "fog"
  :friday    => "rain and a dog on every pier, at express pace"
}

fn week_so_far(morning: Week, game: Game) {
  tally = morning.tally_with(game)
  days = Int(morning.day) + 1
  tomorrow = morning.day.next()
  counts: List<Text> = [
    "{tally.delivered} of {days * house_count} delivered",
    "{tally.on_time} on time",
    "{tally.collected} of {days * sender_count} collected",
    "{tally.times_fished_out} fished out",
  ]

  ui.label(if tomorrow is none { "The whole week:" } else { "The week so far:" })
  ui.label("  {counts.join(", ")}")
  if tomorrow is some(day) { ui.label("Tomorrow is {day.title}: {forecast(day)}.") }
}
