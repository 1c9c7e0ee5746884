// A working week: what one day hands on to the next, and how a finished week ranks.
import json { Json }
import ./day { Day }
import ./game { Game }
import ./mail { Leftovers, house_count, no_leftovers }
import ./route { RouteNumber, sender_count }

pub data Tally {
  delivered: Int = 0,
  on_time: Int = 0,
  collected: Int = 0,
  times_fished_out: Int = 0,
}

// Whether these counts are possible in so many days. A day is too short for 100 swims.
fn Tally.fits_in(self, days: u8) -> Bool {
  0 <= @on_time <= @delivered <= Int(days) * house_count
    and 0 <= @collected <= Int(days) * sender_count
    and 0 <= @times_fished_out <= Int(days) * 100
}

// A week as it stands on the morning of `day`. `tally` is that of the days before.
pub type Week {
  pub readonly route: RouteNumber,
  pub readonly day: Day,
  pub readonly tally: Tally,
  pub readonly leftovers: Leftovers,
} where adds_up(day, tally, leftovers), "the mail doesn't add up"

pub Week is Json

// Every letter of the earlier days has been counted or is left over, and none is both.
fn adds_up(day: Day, tally: Tally, leftovers: Leftovers) -> Bool {
  outgoing = leftovers.posted.count(each => each.letter is :outgoing(_, _))
  parcels = leftovers.aboard.size + leftovers.posted.size - outgoing
  tally.fits_in(u8(Int(day)))
    and leftovers.are_older_than(day)
    and tally.delivered + parcels == Int(day) * house_count
    and tally.collected + outgoing == Int(day) * sender_count
}

pub fn Week.new(route: RouteNumber) -> Week {
  Week { route, day: :monday, tally: Tally {}, leftovers: no_leftovers }
}

pub fn Week.morning(self) -> Game { Game.new(@route, @day.pace, @day, @leftovers) }

// Returns the week's counts, including those of today's game.
pub fn Week.tally_with(self, today: Game) -> Tally {
  Tally {
    delivered: @tally.delivered + today.mail.delivered(),
    on_time: @tally.on_time + today.mail.on_time(@day),
    collected: @tally.collected + today.mail.collected(),
    times_fished_out: @tally.times_fished_out + today.times_fished_out,
  }
}

pub data FinishedWeek { route: RouteNumber, tally: Tally } where tally.fits_in(5)

fn FinishedWeek.rank(self) -> (Int, Int, Int, Int) {
  (@tally.delivered, @tally.on_time, @tally.collected, -@tally.times_fished_out)
}

// The claims have their own order, so that a slip in `rank` can't change it too.
pub spec fn Tally.beats(self, other: Tally) -> Bool {
  if @delivered != other.delivered { return @delivered > other.delivered }
  if @on_time != other.on_time { return @on_time > other.on_time }
  if @collected != other.collected { return @collected > other.collected }
  @times_fished_out < other.times_fished_out
}

// All that outlasts a day: the week that's unfinished, and the best that's been finished.
pub data Logbook { week: Week? = none, best: FinishedWeek? = none }

pub Logbook is Json { is_saved = true }

// A restart changes nothing.
claim every logbook: Logbook { json.try_decode<Logbook>(json.encode(logbook)) == logbook }

pub fn Logbook.keep_if_best(edit self, finished: FinishedWeek) {
  claim @week == old @week

  // A tie keeps the older.
  claim @best
    == if old @best is some(best) and not finished.tally.beats(best.tally) {
      old @best
    } else {
      some(finished)
    }

  if @best is some(best) and finished.rank() <= best.rank() { return }
  @best = finished
}

// Moves on to the next morning, or finishes the week. `today` is the game that `week` began.
pub fn Logbook.end_day(edit self, week: Week, today: Game) {
  // The next morning is on the same route, with today counted once and its leftovers kept.
  claim if week.day is not :friday {
    @best == old @best
      and @week is some(next)
      and next.route == week.route
      and Int(next.day) == Int(week.day) + 1
      and next.tally == week.tally_with(today)
      and next.leftovers == today.mail.overnight()
  }

  // Friday leaves nothing to continue, and the best is then at least as good as this week.
  claim if week.day is :friday {
    @week is none and @best is some(best) and not week.tally_with(today).beats(best.tally)
  }

  // The best never gets worse.
  claim if old @best is some(was) { @best is some(now) and not was.tally.beats(now.tally) }

  tally = week.tally_with(today)
  if week.day.next() is some(day) {
    // allow(slow-guard): the mail is added up once a day
    @week = Week { route: week.route, day, tally, leftovers: today.mail.overnight() }
  } else {
    @week = none
    @keep_if_best(FinishedWeek { route: week.route, tally })
  }
}
