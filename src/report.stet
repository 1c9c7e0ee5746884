// What the report says once the boat is home.
import extra/term_ui as ui
import ./advice
import ./game { Game }
import ./mail { HouseId, house_count }

pub fn day_counts(game: Game) {
  ui.label("Letters delivered    {game.mail.delivered()} of {game.mail.parcel_total()}")
  ui.label("Outgoing collected   {game.mail.collected()} of {game.mail.outgoing_total()}")
  ui.label("Times fished out     {game.times_fished_out}")
}

pub fn loose_ends(game: Game) {
  name_houses("Undelivered", game, house => game.mail.has_undelivered(house))
  var strays = List<Text>()
  for box in 0..house_count {
    if describe_stray(game, box) is some(sentence) { strays.push(sentence) }
  }

  if not strays.is_empty() { ui.text(strays.join(" ")) }
  name_houses("Uncollected", game, house => game.mail.has_uncollected(house))
}

fn name_houses(heading: Str, game: Game, is_named: fn(HouseId) -> Bool) {
  var names = List<Text>()
  for house in 0..house_count {
    if is_named(house) { names.push(game.route.houses[house].name) }
  }

  if not names.is_empty() { ui.text("{heading}: {names.join(", ")}") }
}

fn describe_stray(game: Game, box: HouseId) -> Text? {
  whose = try game.mail.stray_in(box)
  size = game.mail.posted.count(each => each.box == box and each.letter.is_for(whose))
  bundle = advice.bundle_name(game, whose, size)
  subject = if size == 1 { "{bundle}'s parcel" } else { bundle }
  "{subject} is in {game.route.houses[box].name}'s box."
}
