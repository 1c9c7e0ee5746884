// One run of a route: what the player's commands do, and what happens on each tick.
import ./boat { Boat, Pace }
import ./carrier { Carrier, Event, Heading, landing_from }
import ./day { Day }
import ./mail { HouseId, Leftovers, Mail, Posted, house_count, no_leftovers }
import ./route { Pier, Route, RouteNumber }
import ./space { Area }

// A skip leaves the bow this many columns west of a pier's first plank.
const approach_columns = 15

pub type Pigeonhole = Int where 0 <= it < house_count

pub type Command = pick(Pigeonhole) | steer(Heading) | jump | swap

// Something that the player should be told about.
pub type News =
  | moved(Event)
  | tripped
  | satchel_full
  | delivered(HouseId)
  | misdelivered(HouseId)
  | taken_back(whose: HouseId)
  | nothing_delivered

pub type Game {
  pub readonly route: Route,
  pub readonly day: Day,
  pub readonly pace: Pace,
  pub readonly ticks: Int = 0,
  pub readonly carrier: Carrier,
  pub readonly mail: Mail,
  pub readonly times_fished_out: Int = 0,
  pub readonly woken_dogs: List<Area> = [],
}

pub fn Game.new(
  number: RouteNumber,
  pace: Pace,
  day: Day = :monday,
  leftovers: Leftovers = no_leftovers,
) -> Game {
  // A run begins at the bow, with nothing counted.
  claim result.pace == pace and result.ticks == 0 and result.carrier.stance == :aboard(0)
  claim result.mail.delivered() == 0
    and result.mail.collected() == 0
    and result.times_fished_out == 0

  route = Route.on(number, day)
  carrier = Carrier.new(route.course.boat_at(0, pace))
  mail = Mail.new(route.senders, day, leftovers)
  Game { route, day, pace, carrier, mail }
}

// The boat isn't stored, so nothing but the count of ticks can move it or hold it back.
pub fn Game.distance(self) -> Int { @ticks * @pace.speed }

pub fn Game.boat(self) -> Boat {
  claim result.is_to_scale()

  @route.course.boat_at(@distance(), @pace)
}

// The velocity that a jump takes from the boat is how its bow really moves in the next tick. That's
// always onward: even on a detour's slope, three fifths of its speed is to the east.
pub proof fn the_boat_moves_at_its_velocity(now: Game, next: Game) {
  require next.route == now.route, next.pace == now.pace, next.ticks == now.ticks + 1

  claim if now.boat() returns here and next.boat() returns there {
    there.bow.x - here.bow.x == here.velocity.x and there.bow.y - here.bow.y == here.velocity.y
  }

  claim if now.boat() returns here {
    now.pace.speed * 3 / 5 <= here.velocity.x <= now.pace.speed and here.velocity.x > 0
  }
}

// A jump or a swim that's under way at the finish is seen through, so that it's counted.
pub fn Game.is_over(self) -> Bool {
  claim if @carrier.stance is :airborne(_, _) | :swimming(_) { not result }

  @distance() >= @route.course.distance_to(@route.finish_column)
    and @carrier.stance is not :airborne(_, _) | :swimming(_)
}

// Returns the box that the carrier could swap the mail at right now.
pub fn Game.box_in_reach(self) -> HouseId? {
  claim if @carrier.stance is :running | :standing {
    result == @route.box_in_reach(@carrier.at.cell())
  } else {
    result is none
  }

  if @carrier.is_on_foot() { @route.box_in_reach(@carrier.at.cell()) } else { none }
}

// Returns the first pier that's due a parcel, and that a jump from the bow could still reach.
pub fn Game.pier_ahead(self) -> Pier? {
  claim if result is some(pier) { @route.piers.has(pier) and @mail.is_due(pier.house) }

  // No pier that's due is overlooked, until the bow is beyond its first plank.
  claim every due in @route.piers {
    if @mail.is_due(due.house) and @boat().bow.cell().column <= due.area.left {
      result is some(pier) and pier.area.left <= due.area.left
    }
  }

  landing = landing_from(@boat()).cell()
  @route.piers.first_where(pier => pier.area.right >= landing.column and @mail.is_due(pier.house))
}

pub fn Game.obey(edit self, command: Command) -> News? {
  // No key holds the boat back.
  claim @ticks == old @ticks and @pace == old @pace and @route == old @route

  claim @times_fished_out == old @times_fished_out and @mail.manifest == old @mail.manifest

  // A jump from the bow has the boat's velocity, plus a spring straight towards the shore.
  claim if command is :jump and old @carrier.stance == :aboard(0) {
    @carrier.at == @boat().bow
      and @carrier.stance is :airborne(velocity, _)
      and velocity.x == @boat().velocity.x
      and velocity.y == @boat().velocity.y - 50
  }

  // A leap on foot starts where the carrier is, and goes the way that they face at a running pace.
  claim if old @carrier.stance is :running | :standing {
    @carrier.at == old @carrier.at
      and if @carrier.stance is :airborne(velocity, _) {
        (velocity.x, velocity.y) == match old @carrier.heading {
          :north => (0, -50)
          :south => (0, 50)
          :west => (-50, 0)
          :east => (50, 0)
        }
      }
  }

  // Every jump is the player's own, and lasts 12 ticks.
  claim if @carrier.stance is :airborne(_, ticks_left)
      and old @carrier.stance is not :airborne(_, _) {
    command is :jump and ticks_left == 12
  }

  // No key puts the carrier aboard or in the lake, and only a jump from the bow leaves the boat.
  claim (@carrier.stance is :swimming(_)) == (old @carrier.stance is :swimming(_))
  claim (@carrier.stance is :aboard(_))
    == (old @carrier.stance is :aboard(astern) and not (command is :jump and astern == 0))

  // No key steers a jump or cuts a swim short.
  claim if old @carrier.stance is :airborne(_, _) | :swimming(_) {
    @carrier.stance == old @carrier.stance and @carrier.at == old @carrier.at
  }

  // Only a swap changes what's in the boxes, and nothing passes between the boat and the shore.
  claim command is :swap or @mail.posted == old @mail.posted
  claim (old @carrier).is_aboard() or @mail.aboard == old @mail.aboard

  // No key collects a letter, or takes one off the count.
  claim @mail.collected() == (old @mail).collected()

  // A point is earned only at the parcel's own box, with that parcel in the satchel.
  claim every each: Posted {
    if each.letter.is_for(each.box) and @mail.posted.has(each) != (old @mail.posted).has(each) {
      @mail.posted.has(each)
        and (old self).box_in_reach() == some(each.box)
        and (old @mail.satchel).has(each.letter)
    }
  }

  // Enter takes out all that isn't addressed to the box in reach, and delivers its bundle if that's
  // in hand. Taking a wrong parcel back costs no other.
  claim if command is :swap and (old self).box_in_reach() is some(box) {
    (every each in old @mail.posted {
      if each.box == box and not each.letter.is_for(box) { @mail.satchel.has(each.letter) }
    })
      and (if (old @mail).has_in_hand(box) {
        @mail.is_delivered(box) and @mail.holds_its_bundle(box, old @mail.satchel)
      })
      and (if (old @mail).has_stray_in(box) {
        every letter in old @mail.satchel { letter.is_for(box) or @mail.satchel.has(letter) }
      })
  }

  // If it delivers or takes a parcel back, it leaves nobody else's mail there.
  claim if command is :swap
      and (old self).box_in_reach() is some(box)
      and ((old @mail).has_in_hand(box) or (old @mail).has_stray_in(box)) {
    @mail.holds_only_its_own(box)
  }

  // The news of a delivery is true.
  claim every house: HouseId {
    (result == some(News.delivered(house))) == any each in @mail.posted {
      each.box == house and each.letter.is_for(house) and not (old @mail.posted).has(each)
    }
  }

  // No other box is touched.
  claim every each: Posted {
    (old self).box_in_reach() == some(each.box)
      or @mail.posted.has(each) == (old @mail.posted).has(each)
  }

  match command {
    :pick(pigeonhole) => return @pick(@route.rack[pigeonhole])
    :steer(heading) => @carrier.steer(heading)
    :jump => @carrier.jump(@route, @boat())
    :swap => return @swap(try @box_in_reach())
  }

  none
}

fn Game.pick(edit self, house: HouseId) -> News? {
  if not @carrier.is_aboard() {
    @mail.take_in_hand(house)
  } else if not @mail.pack_or_unpack(house) {
    return :satchel_full
  }

  none
}

fn Game.swap(edit self, box: HouseId) -> News {
  @carrier.start_swap()
  stray = @mail.stray_in(box)
  if @mail.swap(box) is some(left) {
    return if left == box { :delivered(box) } else { :misdelivered(box) }
  }

  if stray is some(whose) { :taken_back(whose) } else { :nothing_delivered }
}

pub fn Game.tick(edit self) -> News? {
  // The boat goes on, whatever the carrier is doing.
  claim @distance() == (old self).distance() + @pace.speed
  claim @ticks == old @ticks + 1 and @pace == old @pace and @route == old @route

  // A jump keeps its velocity. It ends aboard exactly if the deck is under it once the boat has
  // moved.
  claim if old @carrier.stance is :airborne(velocity, ticks_left) {
    @carrier.at == (old @carrier.at).plus(velocity)
      and if ticks_left > 1 {
        @carrier.stance == :airborne(velocity, ticks_left - 1)
      } else {
        (@carrier.stance is :aboard(_)) == @boat().covers(@carrier.at)
      }
  }

  // Nobody who comes down on the deck or on a pier gets wet, and nobody walks on water.
  claim if old @carrier.stance is :airborne(_, ticks_left) and ticks_left <= 1 {
    (@carrier.stance is :swimming(_))
      == not (@boat().covers(@carrier.at) or @route.ground_at(@carrier.at.cell()).is_footing())
  }

  // Time alone starts no jump and takes nobody off the boat. The only ways aboard are to come down
  // on the deck and to be fished out.
  claim match old @carrier.stance {
    :aboard(_) => @carrier.stance is :aboard(_)
    :airborne(_, ticks_left) => (@carrier.stance is :airborne(_, _)) == (ticks_left > 1)
    :swimming(ticks_left) => (@carrier.stance is :aboard(_)) == (ticks_left <= 1)
    else => @carrier.stance is not :aboard(_) | :airborne(_, _)
  }

  // A swim begins only where there's no footing, and lasts 50 ticks.
  claim if @carrier.stance is :swimming(ticks_left) and old @carrier.stance is not :swimming(_) {
    ticks_left == 50 and not @route.ground_at(@carrier.at.cell()).is_footing()
  }

  // Every swim ends aboard and is counted then, and nothing else is counted.
  spec was_swimming = old @carrier.stance is :swimming(_)
  claim @times_fished_out
    == old @times_fished_out + if was_swimming and @carrier.is_aboard() { 1 } else { 0 }
  claim if old @carrier.stance is :swimming(ticks_left) {
    if ticks_left > 1 { @carrier.stance == :swimming(ticks_left - 1) } else { @carrier.is_aboard() }
  }

  // The lake takes no letters, and time alone delivers none.
  claim @mail.manifest == old @mail.manifest and @mail.posted == old @mail.posted

  // Coming aboard empties the satchel onto the boat, and that's when its outgoing letters are
  // collected. On any other tick, no letter moves.
  claim if @carrier.stance is :aboard(_) and old @carrier.stance is not :aboard(_) {
    @mail.satchel.is_empty()
      and @mail.aboard == old @mail.aboard + old @mail.satchel
      and @mail.collected()
        == (old @mail).collected() + (old @mail.satchel).count(letter => letter is :outgoing(_, _))
  } else {
    @mail == old @mail
  }

  @ticks += 1
  moved = @carrier.tick(@route, @boat())
  if @carrier.is_on_foot() and @sleeping_dog_underfoot() is some(dog) {
    @woken_dogs.push(dog)
    @carrier.trip()
    return :tripped
  }

  event = try moved
  if event is :fished_out { @times_fished_out += 1 }
  if event is :boarded | :fished_out { @mail.unload() }
  :moved(event)
}

// Lets the ride to the next pier go by, or to the post office if no pier is left. Returns false if
// there's no ride to skip.
pub fn Game.skip(edit self) -> Bool {
  // No letter moves and no count changes. Only the time and the carrier's place on deck do.
  claim self == Game { ..old self, ticks: @ticks, carrier: @carrier }
  claim if result { @ticks > old @ticks and @carrier.is_aboard() } else { self == old self }

  // From the boat, it ends with the bow 15 columns before the next pier, unless it's that near
  // already. With no pier left, it ends on the tick that the route does.
  spec from = (old self).boat().bow.cell().column
  claim if old @carrier.stance is not :aboard(_) {
    not result
  } else if (old self).pier_ahead() is some(pier) {
    result == (from < pier.area.left - 15)
      and if result { @boat().bow.cell().column == pier.area.left - 15 }
  } else {
    @is_over()
      and if result {
        @distance() - @pace.speed < @route.course.distance_to(@route.finish_column)
      }
  }

  // It never carries the bow past a pier that's still due a parcel, or even near one.
  claim every pier in @route.piers {
    if result and @mail.is_due(pier.house) and from <= pier.area.left {
      @boat().bow.cell().column <= pier.area.left - 15
    }
  }

  if not @carrier.is_aboard() { return false }
  started = @ticks
  if @pier_ahead() is some(pier) {
    stop_column = pier.area.left - approach_columns
    while @boat().bow.cell().column < stop_column {
      invariant @carrier.is_aboard() and @woken_dogs == old @woken_dogs

      // The bow goes less than a column in a tick, so it can't overshoot.
      invariant if @ticks > started {
        from < stop_column and @boat().bow.cell().column <= stop_column
      } else {
        self == old self
      }

      spec earlier = self
      _ = @tick()
      proof the_boat_moves_at_its_velocity(earlier, self)
    }
  } else {
    while not @is_over() { _ = @tick() }
  }

  @ticks > started
}

// A dog that's been woken keeps out of the way.
fn Game.sleeping_dog_underfoot(self) -> Area? {
  @route.dogs.first_where(dog => dog.has(@carrier.at.cell()) and not @woken_dogs.has(dog))
}
